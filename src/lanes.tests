import random
import ./model { grid }

test "a corridor is as wide as its narrowest part" {
  expect width(Basket(grid(["000", "000"]), 9)) == 2
  expect width(Basket(grid(["000", "010"]), 9)) == 1
  expect width(Basket(grid(["010", "010"]), 9)) == 0
}

test "the width is the fewest plots whose loss would break the corridor" (seed: u64) {
  var rng = random.new(seed)
  land = model.random_land(edit rng)
  var basket = Basket(land, 100)
  for plot in 0..land.size {
    if rng.below(4) > 0 { basket.buy([plot]) }
  }

  expect width(basket) == model.widths(land)[model.already_held(land) | model.set_of(basket.bought)]
}
