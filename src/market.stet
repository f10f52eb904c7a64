// Turns an auction's rows into a problem for the planner, and its plan back into offers. This
// module opens every bid, so its types keep their fields private.
part market_lemmas, market_rows

import server/private_rows { Private }
import ./award
import ./land { cost_of, is_chain, is_cheapest_chain, Site }
import ./planner { Plan, Standing }
import ./state { Offer, Plot, PlotId, PlotKey, Price, Stage, State, Terms }

// All that a plan depends on. `codes[i]` is the id of the plot that's `land[i]`, and `money` is
// what the signed contracts leave of the budget.
data Market { codes: List<Text>, land: List<Site>, money: Int, standing: Standing }

pub type Decision { market: Market, plan: Plan }
  claim @plan.is_sound(@market.land, @market.money)
  claim @plan.is_cheapest_inside(@market.land)
  claim @plan.is_cheapest_or_wider(@market.land, @market.money, @market.standing)

// This can take seconds, so call it outside a change.
pub fn decide(state: State, id: Str, now: Moment) -> Decision {
  market = market_of(state, id, now)
  Decision { plan: planner.plan(market.land, market.money, market.standing), market }
}

// Makes the plan's offers, keeps the pledges that it uses, and withdraws every other pending offer.
// If the auction has changed since the decision, or a plot's contract has ended, this does nothing
// and returns false.
pub fn carry_out(edit state: State, id: Str, now: Moment, decision: Decision) -> Bool {
  claim if fails or not result { identical(state, old state) }
  claim if succeeds and result {
    state.auctions.row(id) is some(auction)
      and award.is_due(old state, id, now, auction.stage)
      and award.offers_suit(old state, state, id, auction.stage)
      and award.is_cheapest_inside(old state, state, id, now, auction.stage)
  }

  claim if succeeds and result {
    every key: PlotKey { award.is_fair_change(old state, state, id, now, key) }
  }

  claim award.leaves_the_rest(old state, state, id)

  Decision { market, plan } = decision
  if market_of(state, id, now) != market { return false }

  // So the decision is as good as one made now.
  prove market.describes(state, id, now)

  stage = market.stage_for(plan)
  prove award.is_due(state, id, now, stage) by { stage_is_due(decision, state, id, now, stage) }

  bought = if plan is :corridor(corridor) { market.codes_of(corridor.bought) } else { List<Text>() }
  prove every code in bought {
    award.is_mature(state, id, code) and award.is_for_sale(state, id, now, code)
  }

  prove if stage is :awarded(chain, _) {
    every code in chain { award.is_held(state, id, code) or bought.has(code) }
  }

  prove every other: List<Text> {
    if stage is :awarded(chain, _)
        and award.joins_forests(state, id, now, other)
        and (every code in other { award.is_held(state, id, code) or bought.has(code) }) {
      award.total_price(state, id, chain) <= award.total_price(state, id, other)
    }
  } by {
    if stage is :awarded(chain, _) {
      stays_cheapest_inside(decision, state, id, now, chain, bought, other)
    }
  }

  withdraw_offers(edit state, id, kept_pledges: bought)
  make_offers(edit state, id, bought)
  _ = state.auctions.update(id, auction => auction.stage = stage)
  true
}

fn Market.codes_of(self, plots: [Int]) -> List<Text> {
  claim @translates(plots, result)

  plots.map(plot => @codes[plot])
}

fn Market.stage_for(self, plan: Plan) -> Stage {
  claim @is_stage_for(plan, result)

  match plan {
    :corridor(corridor) => :awarded(@codes_of(corridor.chain), corridor.width)
    :too_dear(cost) => :over_budget(cost - @money)
    :no_chain => :no_chain
  }
}

// Withdraws the auction's open offers, and its pledges for all but the listed plots.
pub fn withdraw_offers(edit state: State, id: Str, kept_pledges: [Text]) {
  claim identical(state, State { ..old state, offers: state.offers })
  claim every key: PlotKey {
    earlier = (old state).offers.row(key)
    state.offers.row(key)
      == if key.0 == id { withdrawn(earlier, kept_pledges.has(key.1)) } else { earlier }
  }

  keys = state.offers.all().under(id).keys()
  for done, key in keys {
    invariant every each: PlotKey {
      earlier = (old state).offers.row(each)
      state.offers.row(each)
        == if keys[..done].has(each) {
          withdrawn(earlier, kept_pledges.has(each.1))
        } else {
          earlier
        }
    }

    status = state.offers.get(key)?.status
    if status is some(:open) or (status is some(:pledged) and not kept_pledges.has(key.1)) {
      _ = state.offers.update(key, offer => offer.status = :withdrawn)
    }
  }
}

fn make_offers(edit state: State, id: Str, codes: [Text]) {
  claim identical(state, State { ..old state, offers: state.offers })
  claim every key: PlotKey {
    if key.0 == id
        and codes.has(key.1)
        and (old state).offers.row(key)?.status is not some(:pledged) {
      state.offers.row(key) is some(offer)
        and offer.status is :open
        and state.bids.row(key) == offer.amount
    } else {
      state.offers.row(key) == (old state).offers.row(key)
    }
  }

  for code in codes {
    if state.offers.get((id, code))?.status is some(:pledged) { continue }
    asked = state.bids.get((id, code)) else panic("only a plot that has a bid is for sale")
    state.offers.put((id, code), Offer { amount: asked, status: :open })
  }
}
