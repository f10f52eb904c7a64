// The stored data, and the rules that every change to it has to pass.
import error
import time
import server/private_rows { Private }
import server/saved_state { Tx }
import server/store
import ./award

// Anyone who signs up is a grower. An admin is staff, and also appoints staff.
pub const grower_role = 0
pub const staff_role = 1
pub const admin_role = 2

// The most plots in one auction. It keeps the slowest plan to about a minute.
pub const max_plots = 2_000

pub type Name = Text where 1 <= it.size <= 200
pub type Years = Int where 0 <= it <= 1_000

// Money is in whole rupiah. Every amount is small enough for JavaScript to read exactly.
pub type Money = Int where 0 <= it <= 1_000_000_000_000_000

// What a grower asks for one plot. It fits the u32 that the planner's searches use.
pub type Price = Int where 1 <= it <= 4_000_000_000

// What's under the seal. Only claims can call this.
pub spec fn price_in(sealed: Private<Price>) -> Int {
  sealed.read(private_rows.read_as(sealed.owner)) else 0
}

pub proof fn sealing_keeps_the_price(owner: Str, price: Price) {
  claim price_in(Private(owner, price)) == price
}

// What growers are asked to put a price on.
pub data Terms {
  first_forest: Name,
  second_forest: Name,
  mature_age: Years,
  uncut_until: time.Date,
  all_or_nothing: Bool = false,  // Nothing binds until a whole chain has agreed.
}

pub fn Terms.have_run_out(self, now: Moment) -> Bool { now >= @uncut_until.start_of_day() }

pub type Stage =
  | bidding
  | closing  // Bids are no longer taken, and the first plan hasn't been saved yet.
  | awarded(chain: List<Text>, width: Int)
  | over_budget(shortfall: Int)
  | no_chain
  | expired  // Its last day has come, so it makes no more offers.

pub fn Stage.label(self) -> Text {
  match self {
    :bidding => "bidding"
    :closing => "closing"
    :awarded(_, _) => "awarded"
    :over_budget(_) => "over_budget"
    :no_chain => "no_chain"
    :expired => "expired"
  }
}

pub data Auction { terms: Terms, budget: Money, stage: Stage = :bidding }

pub fn Auction.can_reopen(self, now: Moment) -> Bool {
  @terms.all_or_nothing and @stage is :over_budget(_) | :no_chain and not @terms.have_run_out(now)
}

// The fund's code for a piece of land, which is the same in every auction. It has no capitals, so
// that "A1" and "a1" can't be paid for as two plots.
pub type PlotId = Text where is_plot_id(it), "must be up to 64 of a-z, 0-9, '.' and '-'"

fn is_plot_id(text: Str) -> Bool {
  1 <= text.size <= 64 and text.bytes.all(byte => byte is 'a'..='z' | '0'..='9' | '.' | '-')
}

pub type Forest = first | second
pub type Forests = List<Forest> where it.size <= 2
pub type Neighbors = List<PlotId> where it.size <= 16

// `grower` is a member's id, and `forests` has those that the plot touches. Two plots are neighbors
// if either lists the other.
pub data Plot { grower: Text, tree_age: Years, neighbors: Neighbors, forests: Forests }

fn Plot.lists(self, code: Str) -> Bool { @neighbors.any(neighbor => neighbor[..] == code) }

pub fn Plot.is_mature(self, terms: Terms) -> Bool { @tree_age >= terms.mature_age }

// An auction's id, and a plot's.
pub type PlotKey = (Text, Text)

pub data PlotIndexes { grower: store.Index<Text>, code: store.Index<Text> }

pub PlotIndexes is store.Indexes<PlotKey, Plot> {
  fn add_keys(edit self, key: PlotKey, plot: Plot) {
    @grower.add(plot.grower)
    @code.add(key.1)
  }
}

// A grower declines an offer, staff let an unanswered one lapse, and a new plan withdraws one that
// it has no use for. Only a withdrawn offer can be made again. A pledge is a signature, in an
// all-or-nothing auction, that doesn't bind yet.
pub type Status = open | pledged | signed | declined | lapsed | withdrawn

// `earlier` is none for an offer that's being made for the first time.
table may_follow(earlier: Status?, later: Status) -> Bool {
  none             | :open               => true
  some(:open)      | _                   => true
  some(:pledged)   | :open or :lapsed    => false
  some(:pledged)   | _                   => true
  some(:withdrawn) | :open or :withdrawn => true
  some(:signed)    | :signed             => true
  some(:declined)  | :declined           => true
  some(:lapsed)    | :lapsed             => true
  _                | _                   => false
}

pub data Offer { amount: Private<Price>, status: Status }

// Whether it may yet become a contract.
pub fn Offer.is_pending(self) -> Bool { @status is :open | :pledged }

// Whether the fund's money is tied up in it.
pub fn Offer.is_live(self) -> Bool { @status is :open | :pledged | :signed }

pub data OfferIndexes { pending_plot: store.Index<Text>, signed_plot: store.Index<Text> }

pub OfferIndexes is store.Indexes<PlotKey, Offer> {
  // The store refuses a second pending offer for a plot, in whichever auction. A plot may have a
  // contract for each period, and `State.rules` keeps those apart.
  fn add_keys(edit self, key: PlotKey, offer: Offer) {
    if offer.is_pending() { @pending_plot.add_unique(key.1) }
    if offer.status is :signed { @signed_plot.add(key.1) }
  }
}

// A member's newest code for setting a new password. Only its SHA-256 hash is kept.
pub data ResetCode { hash: [u8; 32], expires_at: Moment }

pub data ResetCodeIndexes { hash: store.Index<[u8; 32]> }

pub ResetCodeIndexes is store.Indexes<Text, ResetCode> {
  fn add_keys(edit self, _member: Text, code: ResetCode) { @hash.add_unique(code.hash) }
}

// A `Private` price is sealed: any module can move it or compare it, but few may open it.
pub type State {
  pub auctions: store.Table<Text, Auction> = store.Table(),
  pub plots: store.Table<PlotKey, Plot, store.InMemory, PlotIndexes> = store.Table(),
  pub bids: store.Table<PlotKey, Private<Price>> = store.Table(),
  pub offers: store.Table<PlotKey, Offer, store.InMemory, OfferIndexes> = store.Table(),
  pub reset_codes: store.Table<Text, ResetCode, store.InMemory, ResetCodeIndexes> = store.Table(),

  // A hash of each admin's password, by their id. The account library can only compare one in a
  // request, so this is how a start tells whether ADMIN_PASSWORD has changed.
  pub admin_passwords: store.Table<Text, Text> = store.Table(),
}

pub State is store.Tables

pub fn State.auction(self, id: Str) -> Auction { error.found(@auctions.get(id)) }

pub fn State.is_bidding(self, id: Str) -> Bool { @auctions.get(id)?.stage is some(:bidding) }

pub fn State.is_closing(self, id: Str) -> Bool { @auctions.get(id)?.stage is some(:closing) }

pub fn State.is_all_or_nothing(self, id: Str) -> Bool {
  @auctions.get(id)?.terms.all_or_nothing == true
}

pub fn State.check_bidding(self, id: Str) {
  if @auction(id).stage is not :bidding {
    fail error.conflict("bidding has closed", code: "closed")
  }
}

// The neighbors that a plot lists, but that haven't been entered.
pub fn State.unknown_neighbors(self, id: Str, plot: Plot) -> List<PlotId> {
  plot.neighbors.filter(code => not @plots.has((id, code)))
}

// Whether another auction, before its last day, has this plot's id for a different grower.
pub fn State.is_id_in_use(self, key: PlotKey, grower: Str, now: Moment) -> Bool {
  claim result == any other: Text {
    other != key.0
      and @plots.row((other, key.1)) is some(plot)
      and plot.grower != grower
      and @auctions.row(other) is some(auction)
      and now < auction.terms.uncut_until.start_of_day()
  }

  @plots.all_with_key(it => it.code, key.1).to_list().any((((other, _), plot)) => {
    other != key.0
      and plot.grower != grower
      and @auctions.get(other) is some(auction)
      and not auction.terms.have_run_out(now)
  })
}

// The terms of each contract that has been signed for this plot, whether or not it has ended.
pub fn State.contracts_for(self, plot: Str) -> List<Terms> {
  claim every holder: Text {
    if @offers.row((holder, plot))?.status is some(:signed)
        and @auctions.row(holder) is some(auction) {
      result.has(auction.terms)
    }
  }

  claim every terms in result {
    any holder: Text {
      @offers.row((holder, plot))?.status is some(:signed) and @auctions.row(holder)?.terms == terms
    }
  }

  @offers
    .all_with_key(it => it.signed_plot, plot)
    .keys()
    .filter_map(((holder, _)) => @auctions.get(holder)?.terms)
}

fn State.count_running_contracts(self, plot: Str, now: Moment) -> Int {
  @contracts_for(plot).count(contract => not contract.have_run_out(now))
}

// Whether a signed contract, in any auction, keeps this plot uncut until that day or later.
pub fn State.is_under_contract(self, plot: Str, until: time.Date) -> Bool {
  @contracts_for(plot).any(contract => contract.uncut_until >= until)
}

pub const database = saved_state.Database<State>.new()

pub State is saved_state.Stored {
  keeps_members = true

  // This runs after every change, whichever route made it. If a rule is broken, nothing is saved.
  fn rules(before: State, after: State, edit tx: Tx) {
    // A new table won't compile until it's listed here.
    State { auctions, plots, bids, offers, reset_codes, admin_passwords: _ } = after

    terms_stand = auctions.all_changes(before.auctions, (_, earlier, later) => {
      earlier is none or earlier?.terms == later?.terms
    })

    kept_terms_stand = tx.keeps_rule("an auction's terms never change", terms_stand)
    proved require kept_terms_stand

    own_bids = bids.all_new_values(before.bids, bid => bid, bid => bid.owner == tx.user_id)
    kept_own_bids = tx.keeps_rule("nobody names a price for someone else", own_bids)
    proved require kept_own_bids

    bids_fit = bids.all_changes(before.bids, (key, _, _) => after.bid_fits_plot(key))
      and plots.all_changes(before.plots, (key, _, _) => after.bid_fits_plot(key))
    tx.guard_rule("a bid is from its plot's grower", bids_fit)

    ids_agree = plots.all_changes(before.plots, (key, _, later) => {
      if later is some(plot) { not after.is_id_in_use(key, plot.grower, tx.now) } else { true }
    })

    kept_ids_agree = tx.keeps_rule("a plot's id has one grower in all running auctions", ids_agree)
    proved require kept_ids_agree

    closing_is_final = plots.all_changes(before.plots, ((id, _), _, _) => before.is_bidding(id))
      and bids.all_changes(before.bids, (key, _, later) => {
        was_refused = before.offers.get(key)?.status is some(:declined | :lapsed)
        before.is_bidding(key.0) or (after.is_bidding(key.0) and was_refused and later is none)
      })

    kept_closing_is_final =
      tx.keeps_rule("plots and bids never change while bidding is closed", closing_is_final)
    proved require kept_closing_is_final

    rightly_reopened = auctions.all_changes(before.auctions, (id, earlier, _) => {
      earlier is none
        or before.is_bidding(id)
        or not after.is_bidding(id)
        or (tx.role >= staff_role and earlier is some(was) and was.can_reopen(tx.now))
    })

    kept_rightly_reopened = tx.keeps_rule(
      "only staff reopen an auction, and only an all-or-nothing one with no corridor",
      rightly_reopened,
    )
    proved require kept_rightly_reopened

    closed_first = auctions.all_changes(before.auctions, (id, _, later) => {
      not before.is_bidding(id) or later?.stage is some(:bidding | :closing)
    })

    tx.guard_rule("only closing ends the bidding", closed_first)

    budget_stands = auctions.all_changes(before.auctions, (id, earlier, later) => {
      earlier is none
        or before.is_bidding(id)
        or earlier?.budget == later?.budget
        or tx.role >= staff_role
    })

    kept_budget_stands = tx.keeps_rule("after closing, only staff change a budget", budget_stands)
    proved require kept_budget_stands

    growers_arent_staff =
      plots.all_new_values(before.plots, plot => plot.grower, grower => not is_staff(tx, grower))
    staff_arent_growers = tx.members.new_roles().all(given => {
      given.role < staff_role or plots.count_by(it => it.grower, given.id) == 0
    })

    tx.guard_rule("staff have no plots", growers_arent_staff and staff_arent_growers)

    made_by_admin = reset_codes.all_changes(before.reset_codes, (id, _, later) => {
      later is none
        or (tx.role >= admin_role
          and tx.members.get(id) is some(member)
          and member.role < admin_role)
    })

    tx.guard_rule("only an admin makes a reset code, and not for an admin", made_by_admin)

    // The rule for a complete corridor only looks at the chain, and not at the plots that widen it.
    are_mature = offers.all_changes(before.offers, (key, _, later) => {
      later?.status != Status.open or after.is_mature(key)
    })

    kept_are_mature = tx.keeps_rule("only a mature plot gets an offer", are_mature)
    proved require kept_are_mature

    as_asked = offers.all_changes(before.offers, (key, earlier, later) => {
      later is none or later?.amount == earlier?.amount or later?.amount == bids.get(key)
    })

    kept_as_asked = tx.keeps_rule("an offer is for the price that its grower asked", as_asked)
    proved require kept_as_asked

    contracts_stand = offers.all_old_rows(before.offers, offer => offer.status is not :signed)
    kept_contracts_stand = tx.keeps_rule("a signed contract never changes", contracts_stand)
    proved require kept_contracts_stand

    status_in_order = offers.all_changes(before.offers, ((id, _), earlier, later) => {
      if later is some(offer) {
        may_follow(earlier?.status, offer.status)
      } else {
        after.is_bidding(id)
      }
    })

    kept_status_in_order = tx.keeps_rule(
      "only a pending offer is settled, and only a withdrawn one reopens",
      status_in_order,
    )
    proved require kept_status_in_order

    // A pledge already has its grower's signature, so anyone's request may make it a contract.
    own_answer = offers.all_changes(before.offers, (_, earlier, later) => {
      later?.status is not some(:pledged | :signed | :declined)
        or later?.amount.owner == tx.user_id
        or (earlier?.status == Status.pledged and later?.status == Status.signed)
    })

    tx.guard_rule("nobody signs or declines for someone else", own_answer)

    as_offered = offers.all_changes(before.offers, (_, earlier, later) => {
      later?.status is not some(:pledged | :signed) or later?.amount == earlier?.amount
    })

    kept_as_offered = tx.keeps_rule("a signature is for the amount that was offered", as_offered)
    proved require kept_as_offered

    pledges_belong = offers.all_changes(before.offers, ((id, _), _, later) => {
      later?.status != Status.pledged or after.is_all_or_nothing(id)
    })

    kept_pledges_belong = tx.keeps_rule("an ordinary auction has no pledges", pledges_belong)
    proved require kept_pledges_belong

    lapsed_by_staff = offers.all_changes(before.offers, (_, _, later) => {
      later?.status != Status.lapsed or tx.role >= staff_role
    })

    kept_lapsed_by_staff = tx.keeps_rule("only staff let an offer lapse", lapsed_by_staff)
    proved require kept_lapsed_by_staff

    signed_in_time = offers.all_changes(before.offers, ((id, _), _, later) => {
      later?.status is not some(:pledged | :signed)
        or (auctions.get(id) is some(auction) and not auction.terms.have_run_out(tx.now))
    })

    kept_signed_in_time = tx.keeps_rule("a contract is signed before its last day", signed_in_time)
    proved require kept_signed_in_time

    made_in_time = offers.all_changes(before.offers, ((id, _), _, later) => {
      later?.status != Status.open
        or (auctions.get(id) is some(auction) and not auction.terms.have_run_out(tx.now))
    })

    kept_made_in_time = tx.keeps_rule("an offer is made while it can be signed", made_in_time)
    proved require kept_made_in_time

    are_free = offers.all_changes(before.offers, ((_, plot), _, later) => {
      later?.status != Status.open or after.count_running_contracts(plot, tx.now) == 0
    })

    tx.guard_rule("a plot with a running contract gets no offer", are_free)

    // An honest signature breaks this if the clock has been set back into the last contract.
    are_apart = offers.all_changes(before.offers, ((_, plot), _, later) => match later?.status {
      some(:pledged) => after.count_running_contracts(plot, tx.now) == 0
      some(:signed) => after.count_running_contracts(plot, tx.now) <= 1
      else => true
    })

    tx.guard_rule(
      "a plot has one running contract at most",
      are_apart,
      message: "the plot's last contract is still running",
    )

    changed = changed_auctions(before, after)
    within_budget = changed.all(id => after.is_within_budget(id, sealed => {
      sealed.read(private_rows.read_as(sealed.owner)) else panic("a price's owner can read it")
    }))

    tx.guard_rule("offers and contracts are within the budget", within_budget)

    are_complete = changed.all(id => after.offers_are_complete(id))
    tx.guard_rule("offers are only open for a complete corridor", are_complete)

    start_afresh = changed.all(id => not after.is_bidding(id) or offers.count_under(id) == 0)
    tx.guard_rule("an auction that takes bids has no offers", start_afresh)

    unsecured = changed.filter(id => after.is_all_or_nothing(id) and not after.is_secured(id))
    bind_together = offers.all_changes(before.offers, ((id, _), _, later) => {
      later?.status != Status.signed or not unsecured.has(id)
    })

    tx.guard_rule("an all-or-nothing auction's contracts make a whole corridor", bind_together)

    // No route can make such a contract while a plot of the chain is left without one.
    if not tx.skips_proof {
      proved require every key: PlotKey {
        if after.is_all_or_nothing(key.0) and award.is_newly_signed(before, after, key) {
          award.is_secured(after, key.0)
        }
      }
    }
  }
}

fn is_staff(tx: Tx, id: Str) -> Bool {
  tx.members.get(id) is some(member) and member.role >= staff_role
}

fn State.is_mature(self, key: PlotKey) -> Bool {
  @plots.get(key) is some(plot)
    and @auctions.get(key.0) is some(auction)
    and plot.is_mature(auction.terms)
}

fn State.is_within_budget(self, id: Str, unseal: fn(Private<Price>) -> Price) -> Bool {
  auction = @auctions.get(id) else return false
  live = @offers.all().under(id).values().filter(offer => offer.is_live())
  live.sum(offer => Int(unseal(offer.amount))) <= auction.budget
}

fn State.offers_are_complete(self, id: Str) -> Bool {
  auction = @auctions.get(id) else return false
  if auction.stage is :awarded(chain, _) {
    return @is_corridor(id, auction.terms, chain, counts_offers: true)
  }

  @offers.all().under(id).values().all(offer => not offer.is_pending())
}

fn State.is_secured(self, id: Str) -> Bool {
  @auctions.get(id) is some(auction)
    and auction.stage is :awarded(chain, _)
    and @is_corridor(id, auction.terms, chain, counts_offers: false)
}

fn State.bid_fits_plot(self, key: PlotKey) -> Bool {
  bid = @bids.get(key) else return true
  @plots.get(key)?.grower == bid.owner
}

// The auctions whose own row or whose offers differ.
fn changed_auctions(before: State, after: State) -> Set<Text> {
  var ids = Set<Text>()
  _ = after.auctions.all_changes(before.auctions, (id, _, _) => {
    ids.add(id)
    true
  })

  _ = after.offers.all_changes(before.offers, ((id, _), _, _) => {
    ids.add(id)
    true
  })

  ids
}

// Whether the chain leads from forest to forest through mature plots that are under contract for as
// long as the terms ask, or if it `counts_offers`, are under offer or pledged here. It reads the
// stored rows afresh, and trusts nothing of the planner's.
fn State.is_corridor(self, id: Str, terms: Terms, chain: [Text], counts_offers: Bool) -> Bool {
  var plots = List<Plot>()
  for at, code in chain {
    plot = @plots.get((id, code)) else return false
    is_held = @is_under_contract(code, terms.uncut_until)
      or (counts_offers and @offers.get((id, code)) is some(offer) and offer.is_pending())
    is_joined = at == 0 or plot.lists(chain[at - 1]) or plots[at - 1].lists(code)
    if not (plot.is_mature(terms) and is_held and is_joined) { return false }
    plots.push(plot)
  }

  plots.first() is some(start)
    and start.forests.has(:first)
    and plots.last() is some(end)
    and end.forests.has(:second)
}
