import random
import ./model { grid }

test "a long cheap chain beats a short dear one" {
  land = grid(["191", "111"])
  expect cheapest(land) == Trail { plots: [3, 4, 5], cost: 3 }
  expect cheapest(grid(["11911", ".111."])) == Trail { plots: [0, 1, 5, 6, 7, 3, 4], cost: 7 }
}

test "one plot may touch both forests" {
  expect cheapest(grid(["7", "3"])) == Trail { plots: [1], cost: 3 }
}

test "there's no chain across a gap, or over no land" {
  expect cheapest(grid(["1.1", "1.1"])) is none
  expect cheapest([]) is none
}

test "no set of plots joins the forests for less" (seed: u64) {
  var rng = random.new(seed)
  land = model.random_land(edit rng)
  found = cheapest(land)
  expect found?.cost == model.least_cost(land)
  if found is some(chain) {
    expect model.can_cross(land, model.set_of(chain.plots))
    expect model.price_of(land, model.set_of(chain.plots)) == chain.cost
  }
}
