// What it means for an auction to be rightly awarded, in terms of the stored rows. Only claims use
// this, and it shares no code with the market or the planner.
import ./state { Forest, Offer, PlotKey, price_in, Stage, State, Status }

pub spec fn status_of(state: State, id: Text, code: Text) -> Status? {
  state.offers.row((id, code))?.status
}

// Whether a contract in some auction already keeps the plot uncut for as long as this one needs.
pub spec fn is_held(state: State, id: Text, code: Text) -> Bool {
  any holder: Text {
    status_of(state, holder, code) is some(:signed)
      and state.auctions.row(holder) is some(theirs)
      and state.auctions.row(id) is some(ours)
      and theirs.terms.uncut_until >= ours.terms.uncut_until
  }
}

// Whether the auction has an open offer or a pledge for the plot, or a contract that's still
// running.
pub spec fn ties_up(state: State, id: Text, now: Moment, code: Text) -> Bool {
  match status_of(state, id, code) {
    some(:open | :pledged) => true
    some(:signed) =>
      state.auctions.row(id) is some(auction) and now < auction.terms.uncut_until.start_of_day()
    else => false
  }
}

// It has a bid, it hasn't been declined or lapsed here, and no other offer or contract ties it up.
pub spec fn is_for_sale(state: State, id: Text, now: Moment, code: Text) -> Bool {
  state.bids.row((id, code)) is not none
    and status_of(state, id, code) is none | some(:open | :pledged | :withdrawn)
    and every other: Text { other == id or not ties_up(state, other, now, code) }
}

pub spec fn is_mature(state: State, id: Text, code: Text) -> Bool {
  state.plots.row((id, code)) is some(plot)
    and state.auctions.row(id) is some(auction)
    and plot.tree_age >= auction.terms.mature_age
}

pub spec fn is_usable(state: State, id: Text, now: Moment, code: Text) -> Bool {
  is_mature(state, id, code) and (is_held(state, id, code) or is_for_sale(state, id, now, code))
}

// What the fund would still have to pay for a usable plot.
pub spec fn price_of(state: State, id: Text, code: Text) -> Int {
  if is_held(state, id, code) { return 0 }
  bid = state.bids.row((id, code)) else return 0
  price_in(bid)
}

pub spec fn touches(state: State, id: Text, code: Text, forest: Forest) -> Bool {
  state.plots.row((id, code)) is some(plot) and plot.forests.has(forest)
}

pub spec fn lists(state: State, id: Text, code: Text, other: Text) -> Bool {
  state.plots.row((id, code)) is some(plot) and any neighbor in plot.neighbors { neighbor == other }
}

pub spec fn are_neighbors(state: State, id: Text, one: Text, other: Text) -> Bool {
  lists(state, id, one, other) or lists(state, id, other, one)
}

// Whether usable plots lead from the first forest to the second, each next to the one before.
pub spec fn joins_forests(state: State, id: Text, now: Moment, chain: [Text]) -> Bool {
  chain.size > 0
    and (every code in chain { is_usable(state, id, now, code) })
    and touches(state, id, chain[0], :first)
    and touches(state, id, chain[chain.size - 1], :second)
    and every i in 1..chain.size { are_neighbors(state, id, chain[i - 1], chain[i]) }
}

pub spec fn total_price(state: State, id: Text, chain: [Text]) -> Int {
  chain.sum(code => price_of(state, id, code))
}

// What the auction's signed contracts leave of its budget.
pub spec fn money_left(state: State, id: Text) -> Int {
  offers = state.offers.all().under(id).values()
  spent = offers.sum(offer => if offer.status is :signed { price_in(offer.amount) } else { 0 })
  (state.auctions.row(id)?.budget else 0) - spent
}

// What the auction's open offers and pledges come to.
pub spec fn pending_total(state: State, id: Text) -> Int {
  offers = state.offers.all().under(id).values()
  offers.sum(offer => if offer.status is :open | :pledged { price_in(offer.amount) } else { 0 })
}

// Whether this is the stage that the auction's rows call for. The cheapest chain is one lane, and
// can only give way to more, in an auction whose budget covers the offers and pledges that stand.
pub spec fn is_due(state: State, id: Text, now: Moment, stage: Stage) -> Bool {
  opaque
  money = money_left(state, id)
  match stage {
    :awarded(chain, width) => joins_forests(state, id, now, chain)
      and total_price(state, id, chain) <= money
      and (is_cheapest(state, id, now, chain)
        or (width >= 2 and 0 < pending_total(state, id) <= money))
    :over_budget(shortfall) => shortfall > 0 and any chain: List<Text> {
      is_cheapest(state, id, now, chain) and total_price(state, id, chain) == money + shortfall
    }
    :no_chain => every chain: List<Text> { not joins_forests(state, id, now, chain) }
    :bidding | :closing | :expired => false
  }
}

pub spec fn is_cheapest(state: State, id: Text, now: Moment, chain: [Text]) -> Bool {
  joins_forests(state, id, now, chain) and every other: List<Text> {
    if joins_forests(state, id, now, other) {
      total_price(state, id, chain) <= total_price(state, id, other)
    }
  }
}

// No chain is cheaper among the plots that the corridor uses.
pub spec fn is_cheapest_inside(
  before: State,
  after: State,
  id: Text,
  now: Moment,
  stage: Stage,
) -> Bool {
  if stage is :awarded(chain, _) {
    every other: List<Text> {
      if joins_forests(before, id, now, other) and uses_all(before, after, id, other) {
        total_price(before, id, chain) <= total_price(before, id, other)
      }
    }
  }
}

// Whether the plan leaves each of these plots under contract, under offer or pledged.
pub spec fn uses_all(before: State, after: State, id: Text, codes: [Text]) -> Bool {
  every code in codes {
    is_held(before, id, code) or status_of(after, id, code) is some(:open | :pledged)
  }
}

// Whether a new plan for this auction may do that to an offer. It may make one for a mature plot
// that's for sale, at the price that was bid, keep a pledge for such a plot as it is, or withdraw
// an open offer or a pledge. It leaves the rest alone.
pub spec fn is_fair_change(
  before: State,
  after: State,
  id: Text,
  now: Moment,
  key: PlotKey,
) -> Bool {
  (earlier, later) = (before.offers.row(key), after.offers.row(key))
  if key.0 == id and later is some(offer) and offer.status is :open {
    is_mature(before, id, key.1)
      and is_for_sale(before, id, now, key.1)
      and before.bids.row(key) == offer.amount
      and earlier?.status is not some(:pledged)
  } else if key.0 == id and later?.status is some(:pledged) {
    is_mature(before, id, key.1) and is_for_sale(before, id, now, key.1) and later == earlier
  } else if key.0 == id and earlier is some(offer) and offer.status is :open | :pledged {
    later == Offer { ..offer, status: :withdrawn }
  } else {
    later == earlier
  }
}

// Apart from offers, a plan changes only its own auction's stage. So it can't raise the budget.
pub spec fn leaves_the_rest(before: State, after: State, id: Text) -> Bool {
  identical(after, State { ..before, auctions: after.auctions, offers: after.offers })
    and after.auctions.differs_only_at(before.auctions, id)
    and after.auctions.row(id)?.terms == before.auctions.row(id)?.terms
    and after.auctions.row(id)?.budget == before.auctions.row(id)?.budget
}

// Each plot of an awarded chain is under contract, under offer or pledged. With no chain, nothing
// is offered or pledged.
pub spec fn offers_suit(before: State, after: State, id: Text, stage: Stage) -> Bool {
  if stage is :awarded(chain, _) {
    uses_all(before, after, id, chain)
  } else {
    every code: Text { status_of(after, id, code) is not some(:open | :pledged) }
  }
}

// Whether every plot of the auction's chain is under a contract that lasts long enough.
pub spec fn is_secured(state: State, id: Text) -> Bool {
  state.auctions.row(id)?.stage is some(:awarded(chain, _))
    and every code in chain { is_held(state, id, code) }
}

// Whether it's all-or-nothing, and every plot of its chain is pledged or under such a contract.
pub spec fn has_agreed(state: State, id: Text) -> Bool {
  state.auctions.row(id) is some(auction)
    and auction.terms.all_or_nothing
    and auction.stage is :awarded(chain, _)
    and every code in chain {
      status_of(state, id, code) is some(:pledged) or is_held(state, id, code)
    }
}

pub spec fn is_newly_signed(before: State, after: State, key: PlotKey) -> Bool {
  status_of(after, key.0, key.1) is some(:signed)
    and status_of(before, key.0, key.1) is not some(:signed)
}
