// These tests break each rule in `State.rules` on purpose. The routes never do, so nothing else
// would notice if a rule were weakened or removed.
import server/members

const terms = Terms {
  first_forest: "Baluran",
  second_forest: "Ijen",
  mature_age: 20,
  uncut_until: time.Date { year: 2040, month: 1, day: 1 },
}

// Ani has bid 10 for each plot in the row first forest, a, b, c, second forest.
fn bidding() -> State {
  var state = State {}
  state.auctions.put("x", Auction { terms, budget: 100 })
  add_plot(edit state, ("x", "a"), ["b"], [:first])
  add_plot(edit state, ("x", "b"), [], [])
  add_plot(edit state, ("x", "c"), ["b"], [:second])
  state
}

fn add_plot(edit state: State, key: PlotKey, neighbors: Neighbors, forests: Forests) {
  state.plots.put(key, Plot { grower: "ani", tree_age: 20, neighbors, forests })
  state.bids.put(key, sealed("ani", 10))
}

fn sealed(owner: Str, price: Price) -> Private<Price> { Private(owner, price) }

// Ani makes the change.
fn is_allowed(
  before: State,
  role: Int = grower_role,
  now: Moment = Moment.epoch(),
  make_edit: fn(edit State),
) -> Bool {
  var after = copy before, tx = saved_state.fake_tx("ani", now, role)
  make_edit(edit after)
  saved_state.run_rules(before, after, edit tx)
  tx.broken_rule is none
}

test "an auction's terms never change" {
  younger = Auction { terms: Terms { ..terms, mature_age: 5 }, budget: 100 }
  expect is_allowed(bidding(), state => state.auctions.put("x", Auction { terms, budget: 5 }))
  expect not is_allowed(bidding(), state => state.auctions.put("x", younger))
  expect not is_allowed(bidding(), state => state.auctions.remove("x"))
  expect not is_allowed(bidding(), state => {
    _ = state.auctions.update("x", auction => auction.terms.all_or_nothing = true)
  })
}

test "nobody names a price for someone else" {
  expect is_allowed(bidding(), state => state.bids.put(("x", "a"), sealed("ani", 5)))
  expect not is_allowed(bidding(), state => {
    _ = state.plots.update(("x", "a"), plot => plot.grower = "budi")
    state.bids.put(("x", "a"), sealed("budi", 5))
  })
}

test "a bid is from its plot's grower" {
  expect not is_allowed(bidding(), state => state.bids.put(("x", "z"), sealed("ani", 5)))
  expect not is_allowed(bidding(), state => state.plots.remove(("x", "a")))
  expect not is_allowed(bidding(), state => {
    _ = state.plots.update(("x", "a"), plot => plot.grower = "budi")
  })
}

test "a plot's id has one grower in all running auctions" {
  var before = bidding()
  before.auctions.put("y", Auction { terms, budget: 100 })
  plot = Plot { grower: each("ani", "budi"), tree_age: 20, neighbors: [], forests: [] }
  if each(false, true) { before.plots.put(("y", "a"), Plot { ..plot, tree_age: 5 }) }

  midnight = time.parse("2040-01-01T00:00:00Z") else panic("not a time")
  is_kept = is_allowed(before, now: midnight - 1ms, state => state.plots.put(("y", "a"), plot))
  expect is_kept == (plot.grower == "ani")
  expect is_allowed(before, now: midnight, state => state.plots.put(("y", "a"), plot))

  // A clash that's already saved stands in the way of nothing else.
  expect is_allowed(before, state => state.plots.put(("y", "z"), plot))
  expect is_allowed(before, state => state.plots.remove(("y", "a")))
}

fn set_offer(edit state: State, plot: Str, status: Status, amount: Price = 10) {
  state.offers.put(("x", plot), Offer { amount: sealed("ani", amount), status })
}

fn set_stage(edit state: State, stage: Stage) {
  _ = state.auctions.update("x", auction => auction.stage = stage)
}

// Ani has signed for a, and has offers for b and c.
fn awarded() -> State {
  var state = bidding()
  set_stage(edit state, :awarded(["a", "b", "c"], 1))
  set_offer(edit state, "a", :signed)
  for plot in ["b", "c"] { set_offer(edit state, plot, :open) }
  state
}

test "plots and bids never change while bidding is closed" {
  expect not is_allowed(awarded(), state => state.bids.put(("x", "b"), sealed("ani", 11)))
  expect not is_allowed(awarded(), state => {
    _ = state.plots.update(("x", "b"), plot => plot.tree_age = 1)
  })

  var closing = bidding()
  set_stage(edit closing, :closing)
  expect not is_allowed(closing, state => set_stage(edit state, :bidding))
}

test "an offer is for the price that its grower asked" {
  expect is_allowed(awarded(), state => set_offer(edit state, "b", :signed))
  expect not is_allowed(awarded(), state => set_offer(edit state, "b", :open, amount: 9))
}

test "a signed contract never changes" {
  expect not is_allowed(awarded(), state => set_offer(edit state, "a", :open))
}

// The corridor can do without plot d, so no other rule minds what becomes of its offer.
fn with_spare_plot(status: Status?, grower: Str = "ani") -> State {
  var state = awarded()
  key: PlotKey = ("x", "d")
  amount = sealed(grower, 10)
  state.plots.put(key, Plot { grower, tree_age: 20, neighbors: ["a", "c"], forests: [] })
  state.bids.put(key, amount)
  if status is some(known) { state.offers.put(key, Offer { amount, status: known }) }
  state
}

// No route does this, since terms never change.
fn all_or_nothing(take state: State) -> State {
  _ = state.auctions.update("x", auction => auction.terms.all_or_nothing = true)
  state
}

test "only a pending offer is settled, and only a withdrawn one is made again" {
  (earlier, allowed): (Status?, List<Text>) = each(
    (none, ["open"]),
    (:open, ["open", "pledged", "signed", "declined", "lapsed", "withdrawn"]),
    (:pledged, ["pledged", "signed", "declined", "withdrawn"]),
    (:signed, ["signed"]),
    (:declined, ["declined"]),
    (:lapsed, ["lapsed"]),
    (:withdrawn, ["open", "withdrawn"]),
  )

  // The chain is secured, so that a contract may be made in either kind of auction.
  var before = with_spare_plot(earlier)
  for plot in ["b", "c"] { set_offer(edit before, plot, :signed) }
  is_ordinary = earlier != Status.pledged and each(true, false)
  if not is_ordinary { before = all_or_nothing(before) }

  for later in Status.all {
    is_kept = is_allowed(before, role: staff_role, state => set_offer(edit state, "d", later))
    expect is_kept == (allowed.has(later.name) and not (is_ordinary and later is :pledged))
  }

  expect is_allowed(before, state => state.offers.remove(("x", "d"))) == (earlier is none)
}

test "nobody signs or declines for someone else" {
  (grower, answer) = (each("ani", "budi"), each(Status.signed, Status.declined))
  is_kept = is_allowed(
    with_spare_plot(:open, grower),
    role: each(grower_role, admin_role),
    state => {
      _ = state.offers.update(("x", "d"), offer => offer.status = answer)
    },
  )

  expect is_kept == (grower == "ani")
}

test "nobody makes or declines a pledge for someone else, but anyone's request may bind it" {
  (earlier, later, is_for_anyone) = each(
    (Status.open, Status.pledged, false),
    (Status.open, Status.signed, false),
    (Status.pledged, Status.declined, false),
    (Status.pledged, Status.signed, true),
  )

  grower = each("ani", "budi")
  var before = all_or_nothing(with_spare_plot(earlier, grower))
  for plot in ["b", "c"] { set_offer(edit before, plot, :signed) }
  is_kept = is_allowed(before, state => {
    _ = state.offers.update(("x", "d"), offer => offer.status = later)
  })

  expect is_kept == (is_for_anyone or grower == "ani")
}

test "a signature is for the amount that was offered" {
  (earlier, later) = each((Status.open, Status.pledged), (Status.pledged, Status.signed))
  var before = all_or_nothing(awarded())
  set_offer(edit before, "b", :signed)
  set_offer(edit before, "c", earlier, amount: 9)
  expect is_allowed(before, state => set_offer(edit state, "c", later, amount: 9))
  expect not is_allowed(before, state => set_offer(edit state, "c", later, amount: 10))
}

// Ani has pledged a, b and c, and the budget has just enough for them.
fn pledged() -> State {
  var state = all_or_nothing(awarded())
  set_budget(edit state, 30)
  for plot in ["a", "b", "c"] { set_offer(edit state, plot, :pledged) }
  state
}

test "an all-or-nothing auction's contracts make a whole corridor" {
  signed = ["a", "b", "c"].filter(_ => each(false, true))
  is_kept = is_allowed(pledged(), state => {
    for plot in signed { set_offer(edit state, plot, :signed) }
  })

  expect is_kept == (signed.size is 0 | 3)
}

test "a pledge counts in the budget, needs a corridor, and keeps its plot from other auctions" {
  var before = pledged()
  expect before.offers.has_conflict(("y", "b"), Offer { amount: sealed("ani", 10), status: :open })
  expect not is_allowed(before, state => set_stage(edit state, :no_chain))

  set_offer(edit before, "c", :open)
  expect is_allowed(before, state => set_offer(edit state, "c", :pledged))
  set_budget(edit before, 29)
  expect not is_allowed(before, state => set_offer(edit state, "c", :pledged))
}

test "only staff let an offer lapse" {
  before = with_spare_plot(:open)
  expect is_allowed(before, role: staff_role, state => set_offer(edit state, "d", :lapsed))
  expect not is_allowed(before, state => set_offer(edit state, "d", :lapsed))
}

test "a contract is signed before its last day" {
  midnight = time.parse("2040-01-01T00:00:00Z") else panic("not a time")
  (before, status) = each((awarded(), Status.signed), (all_or_nothing(awarded()), Status.pledged))
  expect is_allowed(before, now: midnight - 1ms, state => set_offer(edit state, "b", status))
  expect not is_allowed(before, now: midnight, state => set_offer(edit state, "b", status))
}

test "an offer is made while it can be signed" {
  before = with_spare_plot(each(none, some(Status.withdrawn)))
  midnight = time.parse("2040-01-01T00:00:00Z") else panic("not a time")
  expect is_allowed(before, now: midnight - 1ms, state => set_offer(edit state, "d", :open))
  expect not is_allowed(before, now: midnight, state => set_offer(edit state, "d", :open))
}

test "only a mature plot gets an offer" {
  var before = with_spare_plot(each(none, some(Status.withdrawn)))
  expect is_allowed(before, state => set_offer(edit state, "d", :open))
  _ = before.plots.update(("x", "d"), plot => plot.tree_age = 19)
  expect not is_allowed(before, state => set_offer(edit state, "d", :open))
}

fn set_budget(edit state: State, budget: Money) {
  _ = state.auctions.update("x", auction => auction.budget = budget)
}

test "offers and contracts are within the budget" {
  for budget in [Money(29), 30] {
    var before = awarded()
    set_budget(edit before, budget)
    set_offer(edit before, "c", :withdrawn)
    expect is_allowed(before, state => set_offer(edit state, "c", :open)) == (budget == 30)
  }

  expect is_allowed(awarded(), role: staff_role, state => set_budget(edit state, 30))
  expect not is_allowed(awarded(), role: staff_role, state => set_budget(edit state, 29))
}

test "a budget covers the signed contracts, even when there's no corridor" {
  var before = bidding()
  set_stage(edit before, each(Stage.over_budget(5), Stage.no_chain, Stage.expired))
  set_offer(edit before, "a", :signed)
  expect is_allowed(before, role: staff_role, state => set_budget(edit state, 10))
  expect not is_allowed(before, role: staff_role, state => set_budget(edit state, 9))
}

test "after closing, only staff change a budget" {
  var before = awarded()
  if each(false, true) {
    before = bidding()
    set_stage(edit before, each(Stage.closing, Stage.over_budget(5), Stage.no_chain, Stage.expired))
  }

  for budget in [Money(99), 101] {
    expect is_allowed(before, role: staff_role, state => set_budget(edit state, budget))
    expect not is_allowed(before, state => set_budget(edit state, budget))
  }
}

test "staff have no plots" {
  var tx = saved_state.fake_tx("fund", Moment.epoch(), admin_role)
  citra = members.add_account(edit tx, "citra", members.no_password(), database).id
  role = each(grower_role, staff_role)
  var with_plot = bidding()
  with_plot.plots.put(("x", "d"), Plot { grower: citra, tree_age: 20, neighbors: [], forests: [] })

  // She's given either the plot and the role, or just the role when she already has the plot.
  before = if each(true, false) { bidding() } else { copy with_plot }
  members.set_role(edit tx, citra, role, members.allowed_by_app(), database)
  saved_state.run_rules(before, with_plot, edit tx)
  expect (tx.broken_rule is none) == (role == grower_role)
}

test "only an admin makes a reset code, and not for an admin" {
  (maker, role) = (each(grower_role..=admin_role), each(grower_role..=admin_role))
  var tx = saved_state.fake_tx("fund", Moment.epoch(), maker), after = State {}
  citra = members.add_account(edit tx, "citra", members.no_password(), database).id
  members.set_role(edit tx, citra, role, members.allowed_by_app(), database)
  after.reset_codes.put(citra, ResetCode { hash: [0; 32], expires_at: Moment.epoch() + 24h })
  saved_state.run_rules(State {}, after, edit tx)
  expect (tx.broken_rule is none) == (maker == admin_role and role != admin_role)
}

test "offers are only open for a complete corridor" {
  expect not is_allowed(awarded(), state => set_offer(edit state, "b", :declined))
  expect not is_allowed(awarded(), state => set_stage(edit state, :no_chain))

  broken: List<List<Text>> = [[], ["a", "c"], ["a", "b"], ["b", "c"], ["a", "z", "c"]]
  for chain in broken {
    expect not is_allowed(awarded(), state => set_stage(edit state, :awarded(chain, 1)))
  }

  var too_young = awarded()
  _ = too_young.plots.update(("x", "b"), plot => plot.tree_age = 19)
  expect not is_allowed(too_young, state => set_offer(edit state, "c", :signed))
}

fn date(year: Int, month: Int, day: Int) -> time.Date {
  time.Date.of(year, month, day) else panic("not a date")
}

test "another auction's contract is part of a corridor only if it lasts as long" {
  (uncut_until, status, is_held) = each(
    (date(2040, 1, 1), Status.signed, true),
    (date(2040, 1, 2), Status.signed, true),
    (date(2039, 12, 31), Status.signed, false),
    (date(2040, 1, 1), Status.open, false),
  )

  var before = bidding()
  set_stage(edit before, :closing)
  before.auctions.put("y", Auction { terms: Terms { ..terms, uncut_until }, budget: 100 })
  before.offers.put(("y", "b"), Offer { amount: sealed("ani", 10), status })

  expect is_held == is_allowed(before, state => {
    set_stage(edit state, :awarded(["a", "b", "c"], 1))
    for plot in ["a", "c"] { set_offer(edit state, plot, :open) }
  })
}

test "a plot can't have open offers in two auctions" {
  expect awarded().offers
    .has_conflict(("y", "b"), Offer { amount: sealed("ani", 10), status: :open })
}

test "a plot is only offered or signed for once all of its contracts have ended" {
  (earlier, later): (Status?, Status) =
    each((none, :open), (:withdrawn, :open), (:open, :signed), (:open, :pledged))
  var before = with_spare_plot(earlier)
  if later is :pledged { before = all_or_nothing(before) }
  for (id, year) in each([("v", 2030), ("w", 2035)], [("v", 2035), ("w", 2030)]) {
    before.auctions.put(id, Auction {
      terms: Terms { ..terms, uncut_until: date(year, 1, 1) },
      budget: 100,
    })

    before.offers.put((id, "d"), Offer { amount: sealed("ani", 10), status: :signed })
  }

  midnight = time.parse("2035-01-01T00:00:00Z") else panic("not a time")
  expect not is_allowed(before, now: midnight - 1ms, state => set_offer(edit state, "d", later))
  expect is_allowed(before, now: midnight, state => set_offer(edit state, "d", later))
}

// Ani has declined b, which has left the auction at this stage.
fn without_corridor(stage: Stage = :no_chain) -> State {
  var state = all_or_nothing(bidding())
  set_stage(edit state, stage)
  set_offer(edit state, "a", :withdrawn)
  set_offer(edit state, "b", :declined)
  state
}

fn reopen(edit state: State) {
  set_stage(edit state, :bidding)
  for plot in ["a", "b"] { state.offers.remove(("x", plot)) }
  state.bids.remove(("x", "b"))
}

test "only staff reopen an auction, and only an all-or-nothing one with no corridor" {
  before = without_corridor(each(Stage.no_chain, Stage.over_budget(5)))
  midnight = time.parse("2040-01-01T00:00:00Z") else panic("not a time")
  expect is_allowed(before, staff_role, midnight - 1ms, state => reopen(edit state))
  expect not is_allowed(before, staff_role, midnight, state => reopen(edit state))
  expect not is_allowed(before, state => reopen(edit state))

  var ordinary = copy before
  _ = ordinary.auctions.update("x", auction => auction.terms.all_or_nothing = false)
  expect not is_allowed(ordinary, role: staff_role, state => reopen(edit state))
  for stage in [Stage.closing, :expired, :awarded(["a", "b", "c"], 1)] {
    expect not is_allowed(without_corridor(stage), role: staff_role, state => reopen(edit state))
  }
}

test "reopening clears every offer but no contract, and drops only the bids that were refused" {
  var before = without_corridor()
  expect not is_allowed(before, role: staff_role, state => state.bids.remove(("x", "b")))

  slip = each(0..3)
  expect not is_allowed(before, role: staff_role, state => {
    reopen(edit state)
    match slip {
      0 => set_offer(edit state, "a", :withdrawn)
      1 => state.bids.remove(("x", "a"))
      else => state.bids.put(("x", "b"), sealed("ani", 11))
    }
  })

  set_offer(edit before, "a", :signed)
  expect not is_allowed(before, role: staff_role, state => reopen(edit state))
}

test "only closing ends the bidding" {
  expect is_allowed(bidding(), state => set_stage(edit state, :closing))
  expect not is_allowed(
    bidding(),
    state => set_stage(edit state, each(Stage.no_chain, Stage.expired)),
  )
}
