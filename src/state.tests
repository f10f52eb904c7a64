// These tests break each rule in `State.rules` on purpose. The routes never do, so nothing else
// would notice if a rule were weakened or removed.

const terms = Terms {
  first_forest: "Baluran",
  second_forest: "Ijen",
  mature_age: 20,
  uncut_until: time.Date { year: 2040, month: 1, day: 1 },
}

// Ani has bid 10 for each plot in the row first forest, a, b, c, second forest.
fn bidding() -> State {
  var state = State {}
  state.auctions.put("x", Auction { terms, budget: 100 })
  add_plot(edit state, ("x", "a"), ["b"], [:first])
  add_plot(edit state, ("x", "b"), [], [])
  add_plot(edit state, ("x", "c"), ["b"], [:second])
  state
}

fn add_plot(edit state: State, key: PlotKey, neighbors: Neighbors, forests: Forests) {
  state.plots.put(key, Plot { grower: "ani", tree_age: 20, neighbors, forests })
  state.bids.put(key, sealed("ani", 10))
}

fn sealed(owner: Str, price: Price) -> Private<Price> { Private(owner, price) }

fn is_allowed(before: State, make_edit: fn(edit State)) -> Bool {
  var after = copy before, tx = saved_state.fake_tx("ani", Moment.epoch())
  make_edit(edit after)
  saved_state.run_rules(before, after, edit tx)
  tx.broken_rule is none
}

test "an auction's terms never change" {
  younger = Auction { terms: Terms { ..terms, mature_age: 5 }, budget: 100 }
  expect is_allowed(bidding(), state => state.auctions.put("x", Auction { terms, budget: 5 }))
  expect not is_allowed(bidding(), state => state.auctions.put("x", younger))
  expect not is_allowed(bidding(), state => state.auctions.remove("x"))
}

test "nobody names a price for someone else" {
  expect is_allowed(bidding(), state => state.bids.put(("x", "a"), sealed("ani", 5)))
  expect not is_allowed(bidding(), state => {
    _ = state.plots.update(("x", "a"), plot => plot.grower = "budi")
    state.bids.put(("x", "a"), sealed("budi", 5))
  })
}

test "a bid is from its plot's grower" {
  expect not is_allowed(bidding(), state => state.bids.put(("x", "z"), sealed("ani", 5)))
  expect not is_allowed(bidding(), state => state.plots.remove(("x", "a")))
  expect not is_allowed(bidding(), state => {
    _ = state.plots.update(("x", "a"), plot => plot.grower = "budi")
  })
}
