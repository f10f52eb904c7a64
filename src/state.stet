// The stored data, and the rules that every change to it has to pass.
import time
import server/saved_state { Tx }
import server/store

pub const staff_role = 1

pub type Name = Text where 1 <= it.size <= 200
pub type Years = Int where 0 <= it <= 1_000

// Money is in whole rupiah. Every amount is small enough for JavaScript to read exactly.
pub type Money = Int where 0 <= it <= 1_000_000_000_000_000

// What growers are asked to put a price on.
pub data Terms {
  first_forest: Name,
  second_forest: Name,
  mature_age: Years,
  uncut_until: time.Date,
}

pub data Auction { terms: Terms, budget: Money }

pub type State { pub auctions: store.Table<Text, Auction> = store.Table() }
pub State is store.Tables

pub const database = saved_state.Database<State>.new()

pub State is saved_state.Stored {
  keeps_members = true

  // This runs after every change, whichever route made it. If a rule is broken, nothing is saved.
  fn rules(before: State, after: State, edit tx: Tx) {
    // A new table won't compile until it's listed here.
    State { auctions } = after

    terms_stand = auctions.all_changes(before.auctions, (_, earlier, later) => {
      earlier is none or earlier?.terms == later?.terms
    })

    tx.guard_rule("an auction's terms never change", terms_stand)
  }
}
