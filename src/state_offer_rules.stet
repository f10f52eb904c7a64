// The rules about offers, pledges and contracts. state_rules.stet says how rules are written.
part of state

// When an offer may be made, and how its status may change.
fn offer_rules(before: State, after: State, edit tx: Tx) {
  // The rule for a complete corridor only looks at the chain, and not at the plots that widen it.
  are_mature = after.offers.all_changes(before.offers, (key, _, later) => {
    later?.status != Status.open or after.is_mature(key)
  })

  kept_are_mature = tx.keeps_rule("only a mature plot gets an offer", are_mature)
  proved require kept_are_mature

  as_asked = after.offers.all_changes(before.offers, (key, earlier, later) => {
    later is none or later?.amount == earlier?.amount or later?.amount == after.bids.get(key)
  })

  kept_as_asked = tx.keeps_rule("an offer is for the price that its grower asked", as_asked)
  proved require kept_as_asked

  made_in_time = after.offers.all_changes(before.offers, ((id, _), _, later) => {
    later?.status != Status.open
      or (after.auctions.get(id) is some(auction) and not auction.terms.have_run_out(tx.now))
  })

  kept_made_in_time = tx.keeps_rule("an offer is made while it can be signed", made_in_time)
  proved require kept_made_in_time

  are_free = after.offers.all_changes(before.offers, ((_, plot), _, later) => {
    later?.status != Status.open or after.count_running_contracts(plot, tx.now) == 0
  })

  tx.guard_rule("a plot with a running contract gets no offer", are_free)

  status_in_order = after.offers.all_changes(before.offers, ((id, _), earlier, later) => {
    if later is some(offer) {
      may_follow(earlier?.status, offer.status)
    } else {
      after.is_bidding(id)
    }
  })

  kept_status_in_order = tx.keeps_rule(
    "only a pending offer is settled, and only a withdrawn one is made again",
    status_in_order,
  )
  proved require kept_status_in_order

  lapsed_by_staff = after.offers.all_changes(before.offers, (_, _, later) => {
    later?.status != Status.lapsed or tx.role >= staff_role
  })

  kept_lapsed_by_staff = tx.keeps_rule("only staff let an offer lapse", lapsed_by_staff)
  proved require kept_lapsed_by_staff
}

// `earlier` is none for an offer that's being made for the first time.
table may_follow(earlier: Status?, later: Status) -> Bool {
  none             | :open               => true
  some(:open)      | _                   => true
  some(:pledged)   | :open or :lapsed    => false
  some(:pledged)   | _                   => true
  some(:withdrawn) | :open or :withdrawn => true
  some(:signed)    | :signed             => true
  some(:declined)  | :declined           => true
  some(:lapsed)    | :lapsed             => true
  _                | _                   => false
}

fn State.is_mature(self, key: PlotKey) -> Bool {
  @plots.get(key) is some(plot)
    and @auctions.get(key.0) is some(auction)
    and plot.is_mature(auction.terms)
}

fn State.count_running_contracts(self, plot: Str, now: Moment) -> Int {
  @contracts_for(plot).count(contract => not contract.have_run_out(now))
}

// What a signature may do. A pledge also follows `may_follow`, counts as an offer in
// `corridor_rules`, and keeps its plot from other auctions by `OfferIndexes`.
fn pledge_and_contract_rules(before: State, after: State, changed: Set<Text>, edit tx: Tx) {
  // A pledge already has its grower's signature, so anyone's request may make it a contract.
  own_answer = after.offers.all_changes(before.offers, (_, earlier, later) => {
    later?.status is not some(:pledged | :signed | :declined)
      or later?.amount.owner == tx.user_id
      or (earlier?.status == Status.pledged and later?.status == Status.signed)
  })

  tx.guard_rule("nobody signs or declines for someone else", own_answer)

  as_offered = after.offers.all_changes(before.offers, (_, earlier, later) => {
    later?.status is not some(:pledged | :signed) or later?.amount == earlier?.amount
  })

  kept_as_offered = tx.keeps_rule("a signature is for the amount that was offered", as_offered)
  proved require kept_as_offered

  signed_in_time = after.offers.all_changes(before.offers, ((id, _), _, later) => {
    later?.status is not some(:pledged | :signed)
      or (after.auctions.get(id) is some(auction) and not auction.terms.have_run_out(tx.now))
  })

  kept_signed_in_time = tx.keeps_rule("a contract is signed before its last day", signed_in_time)
  proved require kept_signed_in_time

  pledges_belong = after.offers.all_changes(before.offers, ((id, _), _, later) => {
    later?.status != Status.pledged or after.is_all_or_nothing(id)
  })

  kept_pledges_belong = tx.keeps_rule("an ordinary auction has no pledges", pledges_belong)
  proved require kept_pledges_belong

  contracts_stand = after.offers.all_old_rows(before.offers, offer => offer.status is not :signed)
  kept_contracts_stand = tx.keeps_rule("a signed contract never changes", contracts_stand)
  proved require kept_contracts_stand

  // An honest signature breaks this if the clock has been set back into the last contract.
  are_apart = after.offers.all_changes(before.offers, ((_, plot), _, later) => match later?.status {
    some(:pledged) => after.count_running_contracts(plot, tx.now) == 0
    some(:signed) => after.count_running_contracts(plot, tx.now) <= 1
    else => true
  })

  tx.guard_rule(
    "a plot has one running contract at most",
    are_apart,
    message: "the plot's last contract is still running",
  )

  unsecured = changed.filter(id => after.is_all_or_nothing(id) and not after.is_secured(id))
  bind_together = after.offers.all_changes(before.offers, ((id, _), _, later) => {
    later?.status != Status.signed or not unsecured.has(id)
  })

  tx.guard_rule("an all-or-nothing auction's contracts make a whole corridor", bind_together)
}

// What `State.rules` proves of that last rule: no route makes a contract in an all-or-nothing
// auction while a plot of its chain is left without one.
spec fn binds_only_whole_chains(before: State, after: State) -> Bool {
  every key: PlotKey {
    if after.is_all_or_nothing(key.0) and award.is_newly_signed(before, after, key) {
      award.is_secured(after, key.0)
    }
  }
}

fn State.is_secured(self, id: Str) -> Bool {
  @auctions.get(id) is some(auction)
    and auction.stage is :awarded(chain, _)
    and @is_corridor(id, auction.terms, chain, counts_offers: false)
}

// What an auction's offers, pledges and contracts have to add up to.
fn corridor_rules(after: State, changed: Set<Text>, edit tx: Tx) {
  within_budget = changed.all(id => after.is_within_budget(id, sealed => {
    sealed.read(private_rows.read_as(sealed.owner)) else panic("a price's owner can read it")
  }))

  tx.guard_rule("offers and contracts are within the budget", within_budget)

  are_complete = changed.all(id => after.offers_are_complete(id))
  tx.guard_rule("offers are only open for a complete corridor", are_complete)

  start_afresh = changed.all(id => not after.is_bidding(id) or after.offers.count_under(id) == 0)
  tx.guard_rule("an auction that takes bids has no offers", start_afresh)
}

fn State.is_within_budget(self, id: Str, unseal: fn(Private<Price>) -> Price) -> Bool {
  auction = @auctions.get(id) else return false
  live = @offers.all().under(id).values().filter(offer => offer.is_live())
  live.sum(offer => Int(unseal(offer.amount))) <= auction.budget
}

fn State.offers_are_complete(self, id: Str) -> Bool {
  auction = @auctions.get(id) else return false
  if auction.stage is :awarded(chain, _) {
    return @is_corridor(id, auction.terms, chain, counts_offers: true)
  }

  @offers.all().under(id).values().all(offer => not offer.is_pending())
}

// Whether the chain leads from forest to forest through mature plots that are under contract for as
// long as the terms ask, or if it `counts_offers`, are under offer or pledged here. It reads the
// stored rows afresh, and trusts nothing of the planner's.
fn State.is_corridor(self, id: Str, terms: Terms, chain: [Text], counts_offers: Bool) -> Bool {
  var plots = List<Plot>()
  for at, code in chain {
    plot = @plots.get((id, code)) else return false
    is_held = @is_under_contract(code, terms.uncut_until)
      or (counts_offers and @offers.get((id, code)) is some(offer) and offer.is_pending())
    is_joined = at == 0 or plot.lists(chain[at - 1]) or plots[at - 1].lists(code)
    if not (plot.is_mature(terms) and is_held and is_joined) { return false }
    plots.push(plot)
  }

  plots.first() is some(start)
    and start.forests.has(:first)
    and plots.last() is some(end)
    and end.forests.has(:second)
}

fn Plot.lists(self, code: Str) -> Bool { @neighbors.any(neighbor => neighbor[..] == code) }

// The auctions whose own row or whose offers differ.
fn changed_auctions(before: State, after: State) -> Set<Text> {
  var ids = Set<Text>()
  _ = after.auctions.all_changes(before.auctions, (id, _, _) => {
    ids.add(id)
    true
  })

  _ = after.offers.all_changes(before.offers, ((id, _), _, _) => {
    ids.add(id)
    true
  })

  ids
}
