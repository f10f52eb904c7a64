// Turns an auction's rows into a problem for the planner, and its plan back into offers. This
// module opens every bid, so its types keep their fields private.
import server/private_rows { Private }
import ./land { Site }
import ./planner { Plan }
import ./state { Offer, Plot, Price, Stage, State, Terms }

// All that a plan depends on. `codes[i]` is the id of the plot that's `land[i]`, and `money` is
// what the signed contracts leave of the budget.
data Market { codes: List<Text>, land: List<Site>, money: Int }

pub type Decision { market: Market, plan: Plan }

// This can take seconds, so call it outside a change.
pub fn decide(state: State, id: Str) -> Decision {
  market = market_of(state, id)
  Decision { plan: planner.plan(market.land, market.money), market }
}

// Makes the plan's offers, and withdraws every other unsigned one. If the auction has changed since
// the decision, this does nothing and returns false.
pub fn carry_out(edit state: State, id: Str, decision: Decision) -> Bool {
  if market_of(state, id) != decision.market { return false }

  for key in state.offers.all().under(id).keys() {
    if state.offers.get(key)?.status is some(:open) {
      _ = state.offers.update(key, offer => offer.status = :withdrawn)
    }
  }

  codes = decision.market.codes
  if decision.plan is :corridor(corridor) {
    for plot in corridor.bought {
      key = (id, codes[plot])
      asked = state.bids.get(key) else panic("only a plot that has a bid is for sale")
      state.offers.put(key, Offer { amount: asked, status: :open })
    }
  }

  stage: Stage = match decision.plan {
    :corridor(corridor) => :awarded(corridor.chain.map(plot => codes[plot]), corridor.width)
    :too_dear(cost) => :over_budget(cost - decision.market.money)
    :no_chain => :no_chain
  }

  _ = state.auctions.update(id, auction => auction.stage = stage)
  true
}

fn market_of(state: State, id: Str) -> Market {
  auction = state.auction(id)
  var usable = Map<Text, Plot>(), land = List<Site>()
  for ((_, code), plot) in state.plots.all().under(id).to_list() {
    if not plot.is_mature(auction.terms) { continue }
    price = price_to_use(state, id, auction.terms, code) else continue
    (touches_first, touches_second) = (plot.forests.has(:first), plot.forests.has(:second))
    land.push(Site { price, neighbors: [], touches_first, touches_second })
    usable[code] = plot
  }

  add_borders(edit land, usable)
  contracts = state.offers.all().under(id).values().filter(offer => offer.status is :signed)
  money = auction.budget - contracts.sum(contract => Int(unseal(contract.amount)))
  Market { codes: usable.keys(), land, money }
}

// What it would still cost to have a plot in this auction's corridor, or none if it can't be had.
fn price_to_use(state: State, id: Str, terms: Terms, code: Str) -> u32? {
  if state.offers.find(it => it.live_plot, code) is some(((holder, _), offer)) {
    if offer.status is :signed {
      lasts_long_enough = state.auction(holder).terms.uncut_until >= terms.uncut_until
      return if lasts_long_enough { 0 } else { none }
    }

    if holder != id { return none }
  }

  if state.offers.get((id, code))?.status is some(:declined | :lapsed) { return none }
  u32(unseal(try state.bids.get((id, code))))
}

// `plots` is in the same order as `land`.
fn add_borders(edit land: List<Site>, plots: Map<Text, Plot>) {
  var positions = Map<Text, Int>()
  for at, code in plots.keys() { positions[code] = at }
  for at, plot in plots.values() {
    for code in plot.neighbors {
      other = positions.get(code) else continue
      land[at].neighbors.push_unique(other)
      land[other].neighbors.push_unique(at)
    }
  }
}

fn unseal(price: Private<Price>) -> Price {
  price.read(private_rows.read_as(price.owner)) else panic("a price's owner can read it")
}
