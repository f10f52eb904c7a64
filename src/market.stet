// Turns an auction's rows into a problem for the planner, and its plan back into offers. This
// module opens every bid, so its types keep their fields private.
part market_rows

import server/private_rows { Private }
import ./award
import ./land { Site }
import ./planner { Plan }
import ./state { Offer, Plot, PlotId, Price, Stage, State, Terms }

// All that a plan depends on. `codes[i]` is the id of the plot that's `land[i]`, and `money` is
// what the signed contracts leave of the budget.
data Market { codes: List<Text>, land: List<Site>, money: Int }

pub type Decision { market: Market, plan: Plan }

// This can take seconds, so call it outside a change.
pub fn decide(state: State, id: Str) -> Decision {
  market = market_of(state, id)
  Decision { plan: planner.plan(market.land, market.money), market }
}

// Makes the plan's offers, and withdraws every other unsigned one. If the auction has changed since
// the decision, this does nothing and returns false.
pub fn carry_out(edit state: State, id: Str, decision: Decision) -> Bool {
  if market_of(state, id) != decision.market { return false }

  for key in state.offers.all().under(id).keys() {
    if state.offers.get(key)?.status is some(:open) {
      _ = state.offers.update(key, offer => offer.status = :withdrawn)
    }
  }

  codes = decision.market.codes
  if decision.plan is :corridor(corridor) {
    for plot in corridor.bought {
      key = (id, codes[plot])
      asked = state.bids.get(key) else panic("only a plot that has a bid is for sale")
      state.offers.put(key, Offer { amount: asked, status: :open })
    }
  }

  stage: Stage = match decision.plan {
    :corridor(corridor) => :awarded(corridor.chain.map(plot => codes[plot]), corridor.width)
    :too_dear(cost) => :over_budget(cost - decision.market.money)
    :no_chain => :no_chain
  }

  _ = state.auctions.update(id, auction => auction.stage = stage)
  true
}
