import ./model { grid }

test "a plot is only paid for once, and one that's already held isn't paid for" {
  var basket = Basket(grid(["305"]), 9)
  basket.buy([0, 1, 0])
  basket.buy([0, 2])
  expect basket.bought == [0, 2] and basket.left == 1
}
