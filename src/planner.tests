import random
import ./model { grid }

// Draws the grid with a # for each plot that the plan buys.
fn bought(rows: [Str], money: Int, standing: Standing = :no_offers) -> Text {
  :corridor(corridor) = plan(grid(rows), money, standing) else return "nothing"
  var picture = "", plot = 0
  for cell in rows.join(" ").chars {
    picture.push_char(if cell.is_digit() and corridor.bought.has(plot) { '#' } else { cell })
    if cell.is_digit() { plot += 1 }
  }

  picture
}

test "nothing is bought unless the money covers a whole chain" {
  expect plan(grid(["123"]), 5) == :too_dear(6)
  expect plan(grid(["1.3"]), 99) == :no_chain
  expect bought(["123"], 6) == "###"
}

test "spare money buys a second lane before it buys detours" {
  rows = [".222..", "111111", "......", "222222"]
  expect bought(rows, 11) == ".222.. ###### ...... 222222"
  expect bought(rows, 17) == ".###.. ###### ...... 222222"
  expect bought(rows, 18) == ".222.. ###### ...... ######"
}

test "the cheaper of two detours is bought first" {
  expect bought(["33.22", "11111"], 11) == "33.## #####"
}

test "money goes to the narrowest part, though a wider one is cheaper to widen" {
  expect bought(["11...", "00050", "00000"], 5) == "11... 000#0 00000"
}

test "a gap that can't be widened doesn't stop the rest from being widened" {
  expect bought(["22222.", "111111", "22222."], 99) == "#####. ###### #####."
}

test "a dead end isn't bought" { expect bought([".1.", "111"], 99) == ".1. ###" }

test "a plan is within its money, and what's left can't widen a narrowest part" (seed: u64) {
  var rng = random.new(seed)
  land = model.random_land(edit rng)
  money = rng.below(25)
  outcome = plan(land, money)
  expect (outcome is :corridor(_)) == (model.least_cost(land) is some(cost) and cost <= money)
  :corridor(corridor) = outcome else return

  left = money - corridor.bought.sum(plot => Int(land[plot].price))
  held = model.already_held(land) | model.set_of(corridor.bought)
  widths = model.widths(land)
  expect left >= 0 and corridor.width == widths[held] and corridor.width >= 1

  for extra in 0..widths.size {
    if model.price_of(land, extra) > left { continue }
    expect widths[held | extra] == corridor.width
    for plot in 0..land.size {
      others: Int = ~(1 << plot)
      expect widths[(held | extra) & others] == widths[held & others]
    }
  }
}

// Returns some land, the plan for it, and the money that's left, or none if it has no corridor.
fn random_corridor(seed: u64) -> (List<Site>, Corridor, Int)? {
  var rng = random.new(seed)
  land = if rng.below(2) == 0 { model.random_land(edit rng) } else { model.random_grid(edit rng) }
  money = (try model.least_cost(land)) + rng.below(15)
  :corridor(corridor) = plan(land, money) else panic("the money covers a chain")
  left = money - model.price_of(land, model.set_of(corridor.bought))
  (land, corridor, left)
}

test "no money goes on a plot that widens nothing" (seed: u64) {
  (land, corridor, _) = random_corridor(seed) else return
  paid_for = model.set_of(corridor.bought)
  expect paid_for & model.useful_plots(land, model.already_held(land) | paid_for) == paid_for
}

test "past each narrowest part, what's left can't widen the next narrowest" (seed: u64) {
  (land, corridor, left) = random_corridor(seed) else return
  expect_no_more_widening(land, corridor, left)
}

fn expect_no_more_widening(land: [Site], corridor: Corridor, left: Int) {
  held = model.already_held(land) | model.set_of(corridor.bought)
  extras = List
    .filled_by(1 << land.size, set => set)
    .filter(set => (set & held) == 0 and model.price_of(land, set) <= left)

  var narrower = 0
  loop {
    widths = model.widths(land, spared: narrower)
    if widths[held] == model.unbreakable { return }
    expect extras.all(extra => widths[held | extra] == widths[held])

    earlier = narrower
    for plot in 0..land.size {
      others: Int = ~(1 << plot)
      if model.has(earlier, plot) or widths[held & others] == widths[held] { continue }
      expect extras.all(extra => widths[(held | extra) & others] < widths[held])
      narrower |= 1 << plot
    }
  }
}

test "a plan that keeps its width drops a dead end, and spends the rest on widening" {
  rows = ["01.", "036", ".2.", "730", ".1."]
  expect bought(rows, 20) == "0#. 0## .#. 7#0 .1."
  expect bought(rows, 20, :covered([3, 4, 6, 7, 9])) == "0#. 0## .2. ##0 .1."
}

test "a plan only differs from a fresh one to keep the standing offers' width" (seed: u64) {
  var rng = random.new(seed)
  for _ in 0..20 {
    var land = model.random_ladder(edit rng).0, standing = List<Int>()
    for plot, edit site in land {
      if site.price < 9 and rng.below(4) > 0 { continue }
      if rng.below(3) == 0 { site.price = 0 } else { standing.push(plot) }
    }

    money = model.price_of(land, model.set_of(standing)) + rng.below(9)
    :corridor(fresh) = plan(land, money) else continue
    :corridor(corridor) =
      plan(land, money, :covered(standing)) else panic("the money covers a chain")
    (widths, free) = (model.widths(land), model.already_held(land))
    standing_width = widths[free | model.set_of(standing)]
    if fresh.width >= standing_width {
      expect corridor == fresh
      continue
    }

    paid_for = model.set_of(corridor.bought)
    expect corridor.width == widths[free | paid_for] and corridor.width >= standing_width
    expect paid_for & model.useful_plots(land, free | paid_for) == paid_for
    expect_no_more_widening(land, corridor, money - model.price_of(land, paid_for))
  }
}

test "what's left can't widen the narrowest part that any plot is in" (seed: u64) {
  var rng = random.new(seed)
  link = rng.choice(["...", "?..", ".?.", "..?"]) else panic("there are four")
  land = model.random_grid_of(["###", link, ".??", "###", ".??"], edit rng)
  money = 10 + rng.below(15)
  :corridor(corridor) = plan(land, money) else return

  held = model.already_held(land) | model.set_of(corridor.bought)
  (left, crosses) = (money - model.price_of(land, held), model.crossings(land))
  widths = model.part_widths(land.size, crosses, held)
  for extra in 0..crosses.size {
    if (extra & held) != 0 or model.price_of(land, extra) > left { continue }
    wider = model.part_widths(land.size, crosses, held | extra)
    for plot, earlier in widths {
      if earlier is some(size) and wider[plot] is some(later) { expect later <= size }
    }
  }
}

test "a strip beside a corridor makes no difference to how it's widened" (seed: u64) {
  var rng = random.new(seed), land = model.random_grid_of(List.filled(4, "?????"), edit rng)

  // No two sets of plots cost the same.
  var extras = List.filled_by(land.size, plot => 1 << plot)
  rng.shuffle(edit extras)
  for plot, edit site in land { site.price = u32((1 << 24) + extras[plot]) }
  money = rng.below(land.size + 2) << 24
  :corridor(alone) = plan(land, money) else return

  land.push(Site { price: 0, neighbors: [], touches_first: true, touches_second: true })
  :corridor(beside) = plan(land, money) else panic("the strip is a chain")
  expect beside.bought.sorted() == alone.bought.sorted()
}

test "each of two blocks is widened as if the other weren't there" {
  rows = [".22", "111", "...", ".11", ".00", "000"]
  expect bought(rows, 7) == ".## ### ... .11 .00 000"
  expect bought(rows, 9) == ".## ### ... .## .00 000"
}

test "the map at the top of widening.stet is widened in the order that it gives" {
  rows = [".11", "111", "...", ".11", "111", ".22"]
  expect bought(rows, 6) == ".11 ### ... .11 ### .22"
  expect bought(rows, 13) == ".## ### ... .## ### .22"
  expect bought(rows, 14) == ".## ### ... .## ### .##"
}

test "all of a block is bought beside a strip, though it's entered through one plot" {
  rows = ["11111111", "........"][..]
    + List.filled(3, ".1111111"[..])
    + ["11111111"]
    + List.filled(3, ".1111111"[..])
  expect not bought(rows, 99).contains("1")
}

test "of two detours that cost the same, it buys the one that helps more, in any order of plots" (
  seed: u64,
) {
  var rng = random.new(seed), land = grid(["1111111", "...1111", ".111111", "1111111", ".999999"])
  var order = List.filled_by(land.size, plot => plot)
  rng.shuffle(edit order)
  land = order.map(plot => Site {
    ..land[plot],
    neighbors: land[plot].neighbors.map(other => order.find(other) else panic("it has every plot")),
  })

  :corridor(corridor) = plan(land, 24 + 3 * 9) else panic("the money covers a chain")
  expect corridor.bought.map(plot => order[plot]).sorted() == List.filled_by(27, plot => plot)
}
