// The stored data, and the rules that every change to it has to pass.
import error
import time
import server/private_rows { Private }
import server/saved_state { Tx }
import server/store

pub const staff_role = 1

// The most plots in one auction. It keeps the slowest plan to some seconds.
pub const max_plots = 2_000

pub type Name = Text where 1 <= it.size <= 200
pub type Years = Int where 0 <= it <= 1_000

// Money is in whole rupiah. Every amount is small enough for JavaScript to read exactly.
pub type Money = Int where 0 <= it <= 1_000_000_000_000_000

// What a grower asks for one plot. It fits the u32 that the planner's searches use.
pub type Price = Int where 1 <= it <= 4_000_000_000

// What growers are asked to put a price on.
pub data Terms {
  first_forest: Name,
  second_forest: Name,
  mature_age: Years,
  uncut_until: time.Date,
}

pub data Auction { terms: Terms, budget: Money }

// The fund's code for a piece of land, which is the same in every auction. It has no capitals, so
// that "A1" and "a1" can't be paid for as two plots.
pub type PlotId = Text where is_plot_id(it), "must be up to 64 of a-z, 0-9, '.' and '-'"

fn is_plot_id(text: Str) -> Bool {
  1 <= text.size <= 64 and text.bytes.all(byte => byte is 'a'..='z' | '0'..='9' | '.' | '-')
}

pub type Forest = first | second
pub type Forests = List<Forest> where it.size <= 2
pub type Neighbors = List<PlotId> where it.size <= 16

// `grower` is a member's id, and `forests` has those that the plot touches. Two plots are neighbors
// if either lists the other.
pub data Plot { grower: Text, tree_age: Years, neighbors: Neighbors, forests: Forests }

pub fn Plot.is_mature(self, terms: Terms) -> Bool { @tree_age >= terms.mature_age }

// An auction's id, and a plot's.
pub type PlotKey = (Text, Text)

pub data PlotIndexes { grower: store.Index<Text> }

pub PlotIndexes is store.Indexes<PlotKey, Plot> {
  fn add_keys(edit self, _key: PlotKey, plot: Plot) { @grower.add(plot.grower) }
}

// A `Private` price is sealed: any module can move it or compare it, but few may open it.
pub type State {
  pub auctions: store.Table<Text, Auction> = store.Table(),
  pub plots: store.Table<PlotKey, Plot, store.InMemory, PlotIndexes> = store.Table(),
  pub bids: store.Table<PlotKey, Private<Price>> = store.Table(),
}

pub State is store.Tables

pub fn State.auction(self, id: Str) -> Auction { error.found(@auctions.get(id)) }

pub const database = saved_state.Database<State>.new()

pub State is saved_state.Stored {
  keeps_members = true

  // This runs after every change, whichever route made it. If a rule is broken, nothing is saved.
  fn rules(before: State, after: State, edit tx: Tx) {
    // A new table won't compile until it's listed here.
    State { auctions, plots, bids } = after

    terms_stand = auctions.all_changes(before.auctions, (_, earlier, later) => {
      earlier is none or earlier?.terms == later?.terms
    })

    tx.guard_rule("an auction's terms never change", terms_stand)

    own_bids = bids.all_new_values(before.bids, bid => bid, bid => bid.owner == tx.user_id)
    tx.guard_rule("nobody names a price for someone else", own_bids)

    bids_fit = bids.all_changes(before.bids, (key, _, _) => after.bid_fits_plot(key))
      and plots.all_changes(before.plots, (key, _, _) => after.bid_fits_plot(key))
    tx.guard_rule("a bid is from its plot's grower", bids_fit)
  }
}

fn State.bid_fits_plot(self, key: PlotKey) -> Bool {
  bid = @bids.get(key) else return true
  @plots.get(key)?.grower == bid.owner
}
