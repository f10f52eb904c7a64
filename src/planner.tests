import random
import ./model { grid }

// Draws the grid with a # for each plot that the plan buys.
fn bought(rows: [Str], money: Int) -> Text {
  :corridor(corridor) = plan(grid(rows), money) else return "nothing"
  var picture = "", plot = 0
  for cell in rows.join(" ").chars {
    picture.push_char(if cell.is_digit() and corridor.bought.has(plot) { '#' } else { cell })
    if cell.is_digit() { plot += 1 }
  }

  picture
}

test "nothing is bought unless the money covers a whole chain" {
  expect plan(grid(["123"]), 5) == :too_dear(6)
  expect plan(grid(["1.3"]), 99) == :no_chain
  expect bought(["123"], 6) == "###"
}

test "spare money buys a second lane before it buys detours" {
  rows = [".222..", "111111", "......", "222222"]
  expect bought(rows, 11) == ".222.. ###### ...... 222222"
  expect bought(rows, 17) == ".###.. ###### ...... 222222"
  expect bought(rows, 18) == ".222.. ###### ...... ######"
}

test "the cheaper of two detours is bought first" {
  expect bought(["33.22", "11111"], 11) == "33.## #####"
}

test "money goes to the narrowest part, though a wider one is cheaper to widen" {
  expect bought(["11...", "00050", "00000"], 5) == "11... 000#0 00000"
}

test "a gap that can't be widened doesn't stop the rest from being widened" {
  expect bought(["22222.", "111111", "22222."], 99) == "#####. ###### #####."
}

test "a dead end isn't bought" { expect bought([".1.", "111"], 99) == ".1. ###" }

test "a plan is within its money, and what's left can't widen a narrowest part" (seed: u64) {
  var rng = random.new(seed)
  land = model.random_land(edit rng)
  money = rng.below(25)
  outcome = plan(land, money)
  expect (outcome is :corridor(_)) == (model.least_cost(land) is some(cost) and cost <= money)
  :corridor(corridor) = outcome else return

  left = money - corridor.bought.sum(plot => Int(land[plot].price))
  held = model.already_held(land) | model.set_of(corridor.bought)
  widths = model.widths(land)
  expect left >= 0 and corridor.width == widths[held] and corridor.width >= 1

  for extra in 0..widths.size {
    if model.price_of(land, extra) > left { continue }
    expect widths[held | extra] == corridor.width
    for plot in 0..land.size {
      others: Int = ~(1 << plot)
      expect widths[(held | extra) & others] == widths[held & others]
    }
  }
}
