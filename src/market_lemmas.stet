// Carries what's proved of a plan, whose plots are positions in a list, over to the stored rows.
part of market

// `plots` and `codes` are the same plots, by position and by id.
spec fn Market.translates(self, plots: [Int], codes: [Text]) -> Bool {
  plots.size == codes.size
    and every i in 0..plots.size { 0 <= plots[i] < @codes.size and @codes[plots[i]] == codes[i] }
}

spec fn Market.is_stage_for(self, plan: Plan, stage: Stage) -> Bool {
  match plan {
    :corridor(corridor) => stage is :awarded(chain, width)
      and @translates(corridor.chain, chain)
      and width == corridor.width
    :too_dear(cost) => stage is :over_budget(shortfall) and shortfall == cost - @money
    :no_chain => stage is :no_chain
  }
}

// What becomes of an offer when the pending ones are withdrawn.
spec fn withdrawn(row: Offer?, keeps_pledge: Bool) -> Offer? {
  if row is some(offer)
      and (offer.status is :open or (offer.status is :pledged and not keeps_pledge)) {
    Offer { ..offer, status: :withdrawn }
  } else {
    row
  }
}

proof fn chains_agree(
  market: Market,
  state: State,
  id: Text,
  now: Moment,
  plots: [Int],
  chain: [Text],
) {
  require market.describes(state, id, now), market.translates(plots, chain)
  claim is_chain(market.land, plots) == award.joins_forests(state, id, now, chain)
}

proof fn costs_agree(
  market: Market,
  state: State,
  id: Text,
  now: Moment,
  plots: [Int],
  chain: [Text],
) {
  require market.describes(state, id, now), market.translates(plots, chain)
  claim cost_of(market.land, plots) == award.total_price(state, id, chain)

  if plots.size > 0 {
    costs_agree(market, state, id, now, plots[..plots.size - 1], chain[..chain.size - 1])
  }
}

// The planner could have chosen any chain of the stored map.
proof fn is_in_market(market: Market, state: State, id: Text, now: Moment, chain: List<Text>) {
  require market.describes(state, id, now), award.joins_forests(state, id, now, chain)
  claim any plots: List<Int> {
    is_chain(market.land, plots)
      and cost_of(market.land, plots) == award.total_price(state, id, chain)
  }

  plots = chain.map(code => market.codes.find(code) else 0)
  chains_agree(market, state, id, now, plots, chain)
  costs_agree(market, state, id, now, plots, chain)
}

proof fn stays_cheapest(
  market: Market,
  state: State,
  id: Text,
  now: Moment,
  plots: [Int],
  chain: [Text],
) {
  require market.describes(state, id, now), market.translates(plots, chain)
  require is_cheapest_chain(market.land, plots)
  claim award.is_cheapest(state, id, now, chain)
  claim award.total_price(state, id, chain) == cost_of(market.land, plots)

  chains_agree(market, state, id, now, plots, chain)
  costs_agree(market, state, id, now, plots, chain)
  prove every other: List<Text> {
    if award.joins_forests(state, id, now, other) {
      cost_of(market.land, plots) <= award.total_price(state, id, other)
    }
  } by {
    is_in_market(market, state, id, now, other)
  }
}

proof fn stays_cheapest_inside(
  decision: Decision,
  state: State,
  id: Text,
  now: Moment,
  chain: [Text],
  bought: [Text],
  other: List<Text>,
) {
  require decision.market.describes(state, id, now), award.joins_forests(state, id, now, other)
  require decision.plan is :corridor(corridor)
    and decision.market.translates(corridor.chain, chain)
    and decision.market.translates(corridor.bought, bought)
  require every code in other { award.is_held(state, id, code) or bought.has(code) }
  claim award.total_price(state, id, chain) <= award.total_price(state, id, other)

  market = decision.market
  if decision.plan is :corridor(corridor) {
    plots = other.map(code => {
      if bought.find(code) is some(at) {
        corridor.bought.get(at) else 0
      } else {
        market.codes.find(code) else 0
      }
    })

    chains_agree(market, state, id, now, plots, other)
    costs_agree(market, state, id, now, plots, other)
    costs_agree(market, state, id, now, corridor.chain, chain)
  }
}

proof fn stage_is_due(decision: Decision, state: State, id: Text, now: Moment, stage: Stage) {
  require decision.market.describes(state, id, now),
    decision.market.is_stage_for(decision.plan, stage)
  claim award.is_due(state, id, now, stage)

  market = decision.market
  match decision.plan {
    :corridor(corridor) => if stage is :awarded(chain, _) {
      chains_agree(market, state, id, now, corridor.chain, chain)
      costs_agree(market, state, id, now, corridor.chain, chain)
      if is_cheapest_chain(market.land, corridor.chain) {
        stays_cheapest(market, state, id, now, corridor.chain, chain)
      }
    }
    :too_dear(cost) => prove every plots: List<Int> {
      if is_cheapest_chain(market.land, plots) and cost_of(market.land, plots) == cost {
        award.is_due(state, id, now, stage)
      }
    } by {
      stays_cheapest(
        market,
        state,
        id,
        now,
        plots,
        plots.map(plot => market.codes.get(plot) else ""),
      )
    }
    :no_chain => prove every chain: List<Text> {
      if award.joins_forests(state, id, now, chain) { false }
    } by {
      is_in_market(market, state, id, now, chain)
    }
  }
}
