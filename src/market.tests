import random
import time
import server/saved_state
import ./model { grid }
import ./state { Auction, Forest, PlotId, Status }

// Adds an auction whose bidding has closed. Plot i is called "i". One whose price is 0 has no bid.
fn add_auction(edit state: State, id: Str, land: [Site], budget: Int, until_year: Int = 2040) {
  uncut_until = time.Date.of(until_year, 1, 1) else panic("not a year")
  terms = Terms { first_forest: "Baluran", second_forest: "Ijen", mature_age: 20, uncut_until }
  state.auctions.put(id, Auction { terms, budget, stage: :closing })
  for plot, site in land {
    var forests = List<Forest>()
    if site.touches_first { forests.push(:first) }
    if site.touches_second { forests.push(:second) }

    // Each border is entered from one side only.
    neighbors = site.neighbors.filter(other => other < plot).map(other => PlotId("{other}"))
    state.plots.put((id, "{plot}"), Plot { grower: "ani", tree_age: 20, neighbors, forests })
    if Price.of(site.price) is some(price) { state.bids.put((id, "{plot}"), Private("ani", price)) }
  }
}

fn replan(edit state: State, id: Str) -> Stage {
  decision = decide(state, id)
  expect carry_out(edit state, id, decision)
  state.auction(id).stage
}

fn answer(edit state: State, id: Str, plot: Str, status: Status) {
  expect state.offers.update((id, plot), offer => offer.status = status)
}

fn plots_with(state: State, id: Str, status: Status) -> List<Text> {
  state.offers.all().under(id).to_list().filter(row => row.1.status == status).map(row => row.0.1)
}

test "a young plot, or one with no bid, is no part of a corridor" {
  var state = State {}
  add_auction(edit state, "x", grid(["1", "0", "5"]), 99)
  _ = state.plots.update(("x", "0"), plot => plot.tree_age = 19)
  expect replan(edit state, "x") == :awarded(["2"], 1)
  expect plots_with(state, "x", :open) == ["2"]
}

test "a decision is dropped if someone signed while it was being made" {
  var state = State {}
  add_auction(edit state, "x", grid(["11", "22"]), 4)
  _ = replan(edit state, "x")
  answer(edit state, "x", "0", :declined)
  decision = decide(state, "x")
  answer(edit state, "x", "1", :signed)
  expect not carry_out(edit state, "x", decision)
  expect replan(edit state, "x") == :over_budget(1)
}

test "another auction's plot is free once it's signed, if the contract lasts long enough" {
  var state = State {}
  add_auction(edit state, "x", grid(["4"]), 4)
  add_auction(edit state, "y", grid(["45"]), 5)
  add_auction(edit state, "z", grid(["45"]), 9, until_year: 2041)
  _ = replan(edit state, "x")
  expect replan(edit state, "y") == :no_chain

  answer(edit state, "x", "0", :signed)
  expect replan(edit state, "z") == :no_chain
  expect replan(edit state, "y") == :awarded(["0", "1"], 1)
  expect plots_with(state, "y", :open) == ["1"]
}

fn set_with(state: State, status: Status) -> Int { set_of(plots_with(state, "x", status)) }

fn set_of(plots: [Text]) -> Int {
  model.set_of(plots.map(plot => plot.to_int() else panic("not a number")))
}

test "however growers answer, each plan is the cheapest that keeps the contracts" (seed: u64) {
  var rng = random.new(seed), state = State {}, land = model.random_land(edit rng)
  for edit site in land { site.price += 1 }
  budget = rng.below(30)
  add_auction(edit state, "x", land, budget)

  var signed = 0, declined = 0
  loop {
    before = copy state
    stage = replan(edit state, "x")
    var tx = saved_state.fake_tx("ani", Moment.epoch())
    saved_state.run_rules(before, state, edit tx)
    expect tx.broken_rule is none
    expect set_with(state, :signed) == signed and set_with(state, :declined) == declined

    var totals = List<Int>()
    for set in 0..(1 << land.size) {
      if (set & declined) == 0 and model.can_cross(land, set) {
        totals.push(model.price_of(land, set | signed))
      }
    }

    offered = set_with(state, :open)
    :awarded(chain, _) = stage else {
      expect offered == 0
      expect stage
        == if totals.min() is some(least) { :over_budget(least - budget) } else { :no_chain }
      expect totals.all(total => total > budget)
      return
    }

    expect totals.min() == model.price_of(land, set_of(chain) | signed)
    expect model.can_cross(land, offered | signed)
    expect model.price_of(land, offered | signed) <= budget

    // One grower declines, and some of the others have signed by then.
    open = plots_with(state, "x", :open)
    refuser = rng.choice(open) else return
    for plot in open {
      if plot == refuser {
        answer(edit state, "x", plot, :declined)
        declined |= set_of([plot])
      } else if rng.below(3) == 0 {
        answer(edit state, "x", plot, :signed)
        signed |= set_of([plot])
      }
    }
  }
}
