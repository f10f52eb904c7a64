// These tests break each rule in `State.rules` on purpose. The routes never do, so nothing else
// would notice if a rule were weakened or removed.

const terms = Terms {
  first_forest: "Baluran",
  second_forest: "Ijen",
  mature_age: 20,
  uncut_until: time.Date { year: 2040, month: 1, day: 1 },
}

fn bidding() -> State {
  var state = State {}
  state.auctions.put("x", Auction { terms, budget: 100 })
  state
}

fn is_allowed(before: State, make_edit: fn(edit State)) -> Bool {
  var after = copy before, tx = saved_state.fake_tx("ani", Moment.epoch())
  make_edit(edit after)
  saved_state.run_rules(before, after, edit tx)
  tx.broken_rule is none
}

test "an auction's terms never change" {
  younger = Auction { terms: Terms { ..terms, mature_age: 5 }, budget: 100 }
  expect is_allowed(bidding(), state => state.auctions.put("x", Auction { terms, budget: 5 }))
  expect not is_allowed(bidding(), state => state.auctions.put("x", younger))
  expect not is_allowed(bidding(), state => state.auctions.remove("x"))
}
