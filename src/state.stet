// The stored data. Its two parts have the rules that every change to it has to pass.
part state_offer_rules, state_rules

import error
import time
import server/private_rows { Private }
import server/saved_state { Tx }
import server/store
import ./award

// Anyone who signs up is a grower. An admin is staff, and also appoints staff.
pub const grower_role = 0
pub const staff_role = 1
pub const admin_role = 2

// The most plots in one auction. It keeps the slowest plan to about a minute.
pub const max_plots = 2_000

pub type Name = Text where 1 <= it.size <= 200
pub type Years = Int where 0 <= it <= 1_000

// Money is in whole rupiah. Every amount is small enough for JavaScript to read exactly.
pub type Money = Int where 0 <= it <= 1_000_000_000_000_000

// What a grower asks for one plot. It fits the u32 that the planner's searches use.
pub type Price = Int where 1 <= it <= 4_000_000_000

// What's under the seal. Only claims can call this.
pub spec fn price_in(sealed: Private<Price>) -> Int {
  sealed.read(private_rows.read_as(sealed.owner)) else 0
}

pub proof fn sealing_keeps_the_price(owner: Str, price: Price) {
  claim price_in(Private(owner, price)) == price
}

// What growers are asked to put a price on.
pub data Terms {
  first_forest: Name,
  second_forest: Name,
  mature_age: Years,
  uncut_until: time.Date,
  all_or_nothing: Bool = false,  // Nothing binds until a whole chain has agreed.
}

pub fn Terms.have_run_out(self, now: Moment) -> Bool { now >= @uncut_until.start_of_day() }

pub type Stage =
  | bidding
  | closing  // Bids are no longer taken, and the first plan hasn't been saved yet.
  | awarded(chain: List<Text>, width: Int)
  | over_budget(shortfall: Int)
  | no_chain
  | expired  // Its last day has come, so it makes no more offers.

pub fn Stage.label(self) -> Text {
  match self {
    :bidding => "bidding"
    :closing => "closing"
    :awarded(_, _) => "awarded"
    :over_budget(_) => "over_budget"
    :no_chain => "no_chain"
    :expired => "expired"
  }
}

pub data Auction { terms: Terms, budget: Money, stage: Stage = :bidding }

pub fn Auction.can_reopen(self, now: Moment) -> Bool {
  @terms.all_or_nothing and @stage is :over_budget(_) | :no_chain and not @terms.have_run_out(now)
}

// The fund's code for a piece of land, which is the same in every auction. It has no capitals, so
// that "A1" and "a1" can't be paid for as two plots.
pub type PlotId = Text where is_plot_id(it), "must be up to 64 of a-z, 0-9, '.' and '-'"

fn is_plot_id(text: Str) -> Bool {
  1 <= text.size <= 64 and text.bytes.all(byte => byte is 'a'..='z' | '0'..='9' | '.' | '-')
}

pub type Forest = first | second
pub type Forests = List<Forest> where it.size <= 2
pub type Neighbors = List<PlotId> where it.size <= 16

// `grower` is a member's id, and `forests` has those that the plot touches. Two plots are neighbors
// if either lists the other.
pub data Plot { grower: Text, tree_age: Years, neighbors: Neighbors, forests: Forests }

pub fn Plot.is_mature(self, terms: Terms) -> Bool { @tree_age >= terms.mature_age }

// An auction's id, and a plot's.
pub type PlotKey = (Text, Text)

pub data PlotIndexes { grower: store.Index<Text>, code: store.Index<Text> }

pub PlotIndexes is store.Indexes<PlotKey, Plot> {
  fn add_keys(edit self, key: PlotKey, plot: Plot) {
    @grower.add(plot.grower)
    @code.add(key.1)
  }
}

// A grower declines an offer, staff let an unanswered one lapse, and a new plan withdraws one that
// it has no use for. Only a withdrawn offer can be made again. A pledge is a signature, in an
// all-or-nothing auction, that doesn't bind yet.
pub type Status = open | pledged | signed | declined | lapsed | withdrawn

pub data Offer { amount: Private<Price>, status: Status }

// Whether it may yet become a contract.
pub fn Offer.is_pending(self) -> Bool { @status is :open | :pledged }

// Whether the fund's money is tied up in it.
pub fn Offer.is_live(self) -> Bool { @status is :open | :pledged | :signed }

pub data OfferIndexes { pending_plot: store.Index<Text>, signed_plot: store.Index<Text> }

pub OfferIndexes is store.Indexes<PlotKey, Offer> {
  // The store refuses a second pending offer for a plot, in whichever auction. A plot may have a
  // contract for each period, and `State.rules` keeps those apart.
  fn add_keys(edit self, key: PlotKey, offer: Offer) {
    if offer.is_pending() { @pending_plot.add_unique(key.1) }
    if offer.status is :signed { @signed_plot.add(key.1) }
  }
}

// A member's newest code for setting a new password. Only its SHA-256 hash is kept.
pub data ResetCode { hash: [u8; 32], expires_at: Moment }

pub data ResetCodeIndexes { hash: store.Index<[u8; 32]> }

pub ResetCodeIndexes is store.Indexes<Text, ResetCode> {
  fn add_keys(edit self, _member: Text, code: ResetCode) { @hash.add_unique(code.hash) }
}

// A `Private` price is sealed: any module can move it or compare it, but few may open it.
pub type State {
  pub auctions: store.Table<Text, Auction> = store.Table(),
  pub plots: store.Table<PlotKey, Plot, store.InMemory, PlotIndexes> = store.Table(),
  pub bids: store.Table<PlotKey, Private<Price>> = store.Table(),
  pub offers: store.Table<PlotKey, Offer, store.InMemory, OfferIndexes> = store.Table(),
  pub reset_codes: store.Table<Text, ResetCode, store.InMemory, ResetCodeIndexes> = store.Table(),

  // Each admin's startup hash, by their id. admins.stet says what it's for.
  pub admin_passwords: store.Table<Text, Text> = store.Table(),
}

pub State is store.Tables

pub fn State.auction(self, id: Str) -> Auction { error.found(@auctions.get(id)) }

pub fn State.is_bidding(self, id: Str) -> Bool { @auctions.get(id)?.stage is some(:bidding) }

pub fn State.is_closing(self, id: Str) -> Bool { @auctions.get(id)?.stage is some(:closing) }

pub fn State.is_all_or_nothing(self, id: Str) -> Bool {
  @auctions.get(id)?.terms.all_or_nothing == true
}

pub fn State.check_bidding(self, id: Str) {
  if @auction(id).stage is not :bidding {
    fail error.conflict("bidding has closed", code: "closed")
  }
}

// The neighbors that a plot lists, but that haven't been entered.
pub fn State.unknown_neighbors(self, id: Str, plot: Plot) -> List<PlotId> {
  plot.neighbors.filter(code => not @plots.has((id, code)))
}

// Whether another auction, before its last day, has this plot's id for a different grower.
pub fn State.is_id_in_use(self, key: PlotKey, grower: Str, now: Moment) -> Bool {
  claim result == any other: Text {
    other != key.0
      and @plots.row((other, key.1)) is some(plot)
      and plot.grower != grower
      and @auctions.row(other) is some(auction)
      and now < auction.terms.uncut_until.start_of_day()
  }

  @plots.all_with_key(it => it.code, key.1).to_list().any((((other, _), plot)) => {
    other != key.0
      and plot.grower != grower
      and @auctions.get(other) is some(auction)
      and not auction.terms.have_run_out(now)
  })
}

// The terms of each contract that has been signed for this plot, whether or not it has ended.
pub fn State.contracts_for(self, plot: Str) -> List<Terms> {
  claim every holder: Text {
    if @offers.row((holder, plot))?.status is some(:signed)
        and @auctions.row(holder) is some(auction) {
      result.has(auction.terms)
    }
  }

  claim every terms in result {
    any holder: Text {
      @offers.row((holder, plot))?.status is some(:signed) and @auctions.row(holder)?.terms == terms
    }
  }

  @offers
    .all_with_key(it => it.signed_plot, plot)
    .keys()
    .filter_map(((holder, _)) => @auctions.get(holder)?.terms)
}

// Whether a signed contract, in any auction, keeps this plot uncut until that day or later.
pub fn State.is_under_contract(self, plot: Str, until: time.Date) -> Bool {
  @contracts_for(plot).any(contract => contract.uncut_until >= until)
}

pub const database = saved_state.Database<State>.new()
