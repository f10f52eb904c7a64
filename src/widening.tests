// What spare money buys: on maps drawn by hand, then against the model, and then in the server.
import random
import server/scenarios
import ./land { Site }
import ./model { grid }
import ./planner { Corridor, plan }
import ./plans { bought, expect_no_more_widening }
import ./scenes { closed_valley, drawn_auction, with_server }

test "the map at the top of widening.stet is widened in the order that it gives" {
  rows = [".11", "111", "...", ".11", "111", ".22"]
  expect bought(rows, 6) == ".11 ### ... .11 ### .22"
  expect bought(rows, 13) == ".## ### ... .## ### .22"
  expect bought(rows, 14) == ".## ### ... .## ### .##"
}

test "spare money buys a second lane before it buys detours" {
  rows = [".222..", "111111", "......", "222222"]
  expect bought(rows, 11) == ".222.. ###### ...... 222222"
  expect bought(rows, 17) == ".###.. ###### ...... 222222"
  expect bought(rows, 18) == ".222.. ###### ...... ######"
}

test "the cheaper of two detours is bought first" {
  expect bought(["33.22", "11111"], 11) == "33.## #####"
}

test "money goes to the narrowest part, though a wider one is cheaper to widen" {
  expect bought(["11...", "00050", "00000"], 5) == "11... 000#0 00000"
}

test "a gap that can't be widened doesn't stop the rest from being widened" {
  expect bought(["22222.", "111111", "22222."], 99) == "#####. ###### #####."
}

test "a dead end isn't bought" { expect bought([".1.", "111"], 99) == ".1. ###" }

test "each of two blocks is widened as if the other weren't there" {
  rows = [".22", "111", "...", ".11", ".00", "000"]
  expect bought(rows, 7) == ".## ### ... .11 .00 000"
  expect bought(rows, 9) == ".## ### ... .## .00 000"
}

test "all of a block is bought beside a strip, though it's entered through one plot" {
  rows = ["11111111", "........"][..]
    + List.filled(3, ".1111111"[..])
    + ["11111111"]
    + List.filled(3, ".1111111"[..])
  expect not bought(rows, 99).contains("1")
}

test "of two detours that cost the same, it buys the one that helps more, in any order of plots" (
  seed: u64,
) {
  var rng = random.new(seed), land = grid(["1111111", "...1111", ".111111", "1111111", ".999999"])
  var order = List.filled_by(land.size, plot => plot)
  rng.shuffle(edit order)
  land = order.map(plot => Site {
    ..land[plot],
    neighbors: land[plot].neighbors.map(other => order.find(other) else panic("it has every plot")),
  })

  :corridor(corridor) = plan(land, 24 + 3 * 9) else panic("the money covers a chain")
  expect corridor.bought.map(plot => order[plot]).sorted() == List.filled_by(27, plot => plot)
}

// Returns some land, the plan for it, and the money that's left, or none if it has no corridor.
fn random_corridor(seed: u64) -> (List<Site>, Corridor, Int)? {
  var rng = random.new(seed)
  land = if rng.below(2) == 0 { model.random_land(edit rng) } else { model.random_grid(edit rng) }
  money = (try model.least_cost(land)) + rng.below(15)
  :corridor(corridor) = plan(land, money) else panic("the money covers a chain")
  left = money - model.price_of(land, model.set_of(corridor.bought))
  (land, corridor, left)
}

test "no money goes on a plot that widens nothing" (seed: u64) {
  (land, corridor, _) = random_corridor(seed) else return
  paid_for = model.set_of(corridor.bought)
  expect paid_for & model.useful_plots(land, model.already_held(land) | paid_for) == paid_for
}

test "past each narrowest part, what's left can't widen the next narrowest" (seed: u64) {
  (land, corridor, left) = random_corridor(seed) else return
  expect_no_more_widening(land, corridor, left)
}

test "what's left can't widen the narrowest part that any plot is in" (seed: u64) {
  var rng = random.new(seed)
  link = rng.choice(["...", "?..", ".?.", "..?"]) else panic("there are four")
  land = model.random_grid_of(["###", link, ".??", "###", ".??"], edit rng)
  money = 10 + rng.below(15)
  :corridor(corridor) = plan(land, money) else return

  held = model.already_held(land) | model.set_of(corridor.bought)
  (left, crosses) = (money - model.price_of(land, held), model.crossings(land))
  widths = model.part_widths(land.size, crosses, held)
  for extra in 0..crosses.size {
    if (extra & held) != 0 or model.price_of(land, extra) > left { continue }
    wider = model.part_widths(land.size, crosses, held | extra)
    for plot, earlier in widths {
      if earlier is some(size) and wider[plot] is some(later) { expect later <= size }
    }
  }
}

test "a strip beside a corridor makes no difference to how it's widened" (seed: u64) {
  var rng = random.new(seed), land = model.random_grid_of(List.filled(4, "?????"), edit rng)

  // No two sets of plots cost the same.
  var extras = List.filled_by(land.size, plot => 1 << plot)
  rng.shuffle(edit extras)
  for plot, edit site in land { site.price = u32((1 << 24) + extras[plot]) }
  money = rng.below(land.size + 2) << 24
  :corridor(alone) = plan(land, money) else return

  land.push(Site { price: 0, neighbors: [], touches_first: true, touches_second: true })
  :corridor(beside) = plan(land, money) else panic("the strip is a chain")
  expect beside.bought.sorted() == alone.bought.sorted()
}

test "spare money widens the corridor" with scenarios {
  with_server(() => {
    (budget, width, offers) = each(
      (95, 1, "a:open b:open c:open d:open e:open"),
      (96, 2, "a:open b:open c:open d:open e:open f:open"),
    )

    auction = closed_valley(budget).0
    expect auction.offers() == offers and auction.corridor().int_at("width") == width
  })
}

test "beside a strip, spare money widens the next narrowest part" with scenarios {
  with_server(() => {
    auction =
      drawn_auction(["a:1 b:1 c:1", ". . .", ". d:2 e:2", "f:1 g:1 h:1", ". i:3 j:3"], 1_000).0
    _ = auction.close()
    expect auction.offers().count(":open") == 10
    expect auction.stage_and_total() == "awarded 16" and auction.width() == 2
  })
}

test "the last money goes to the narrowest part that it can widen" with scenarios {
  with_server(() => {
    rows = [
      "a1:1 a2:1 a3:1 a4:1 a5:1 a6:1 a7:1",
      ".    .    .    b4:1 b5:1 b6:1 b7:1",
      ".    c2:1 c3:1 c4:1 c5:1 c6:1 c7:1",
      "d1:1 d2:1 d3:1 d4:1 d5:1 d6:1 d7:1",
      ".    p:10 q:10 r:10 x:10 y:10 z:10",
    ]

    auction = drawn_auction(rows, 54).0
    _ = auction.close()
    expect auction.stage_and_total() == "awarded 54" and auction.offers().count(":open") == 27
    expect auction.offers().ends_with("d7:open p:open q:open r:open")
  })
}
