import random
import ./model { grid }
import ./plans { bought, expect_no_more_widening }

test "nothing is bought unless the money covers a whole chain" {
  expect plan(grid(["123"]), 5) == :too_dear(6)
  expect plan(grid(["1.3"]), 99) == :no_chain
  expect bought(["123"], 6) == "###"
}

test "a plan is within its money, and what's left can't widen a narrowest part" (seed: u64) {
  var rng = random.new(seed)
  land = model.random_land(edit rng)
  money = rng.below(25)
  outcome = plan(land, money)
  expect (outcome is :corridor(_)) == (model.least_cost(land) is some(cost) and cost <= money)
  :corridor(corridor) = outcome else return

  left = money - corridor.bought.sum(plot => Int(land[plot].price))
  held = model.already_held(land) | model.set_of(corridor.bought)
  widths = model.widths(land)
  expect left >= 0 and corridor.width == widths[held] and corridor.width >= 1

  for extra in 0..widths.size {
    if model.price_of(land, extra) > left { continue }
    expect widths[held | extra] == corridor.width
    for plot in 0..land.size {
      others: Int = ~(1 << plot)
      expect widths[(held | extra) & others] == widths[held & others]
    }
  }
}

test "a plan that keeps its width drops a dead end, and spends the rest on widening" {
  rows = ["01.", "036", ".2.", "730", ".1."]
  expect bought(rows, 20) == "0#. 0## .#. 7#0 .1."
  expect bought(rows, 20, :covered([3, 4, 6, 7, 9])) == "0#. 0## .2. ##0 .1."
}

test "a plan only differs from a fresh one to keep the standing offers' width" (seed: u64) {
  var rng = random.new(seed)
  for _ in 0..20 {
    var land = model.random_ladder(edit rng).0, standing = List<Int>()
    for plot, edit site in land {
      if site.price < 9 and rng.below(4) > 0 { continue }
      if rng.below(3) == 0 { site.price = 0 } else { standing.push(plot) }
    }

    money = model.price_of(land, model.set_of(standing)) + rng.below(9)
    :corridor(fresh) = plan(land, money) else continue
    :corridor(corridor) =
      plan(land, money, :covered(standing)) else panic("the money covers a chain")
    (widths, free) = (model.widths(land), model.already_held(land))
    standing_width = widths[free | model.set_of(standing)]
    if fresh.width >= standing_width {
      expect corridor == fresh
      continue
    }

    paid_for = model.set_of(corridor.bought)
    expect corridor.width == widths[free | paid_for] and corridor.width >= standing_width
    expect paid_for & model.useful_plots(land, free | paid_for) == paid_for
    expect_no_more_widening(land, corridor, money - model.price_of(land, paid_for))
  }
}
