// The routes for an auction as a whole.
import error
import json { Json }
import time
import server/http { Created, Reply, Request, Response, SignedIn, Staff }
import server/verbs { Verbs }
import ./access
import ./award
import ./paging { Wanted }
import ./replanning
import ./state { Auction, database, Money, Name, State, Terms, Years }
import ./turns

pub fn add_routes(edit router: http.Router<Text>) {
  router.read("GET /auctions", list)
  router.read("GET /auctions/:id", show)
  router.write("POST /auctions", create)
  router.with(turns.slow, group => group.write("PUT /auctions/:id/budget", set_budget))
}

data NewAuction is Json {
  first_forest: Name,
  second_forest: Name,
  mature_age: Years,
  uncut_until: time.Date,
  all_or_nothing: Bool = false,
  budget: Money,
}

// What every member may know of an auction. The budget and the outcome are left out, since
// together they'd say something of other growers' prices.
pub data Notice is Json {
  id: Text,
  first_forest: Text,
  second_forest: Text,
  mature_age: Int,
  uncut_until: time.Date,
  all_or_nothing: Bool,
  takes_bids: Bool,
}

fn notice(id: Str, auction: Auction) -> Notice {
  Terms { first_forest, second_forest, mature_age, uncut_until, all_or_nothing } = auction.terms
  Notice {
    id,
    first_forest,
    second_forest,
    mature_age,
    uncut_until,
    all_or_nothing,
    takes_bids: auction.stage is :bidding,
  }
}

data Notices is Json { auctions: List<Notice>, next: Text? }

fn list(_: SignedIn<Text>, request: Request, wanted: Wanted) -> Notices {
  database.read(request, state => {
    page = state.auctions.all()
      .reversed()
      .page(wanted.from, wanted.limit, (id, auction) => notice(id, auction))
    Notices { auctions: page.items, next: page.next }
  })
}

fn show(_: SignedIn<Text>, id: Str) -> Notice { notice_of(database.state(), id) }

// privacy.stet covers this, so put any new logic here and not in the handler.
pub fn notice_of(state: State, id: Str) -> Notice { notice(id, state.auction(id)) }

fn create(staff: Staff<Text>, request: Request, new: NewAuction) -> Response {
  database.write(request, staff, (state, tx) => {
    NewAuction { first_forest, second_forest, mature_age, uncut_until, all_or_nothing, budget } =
      new
    terms = Terms { first_forest, second_forest, mature_age, uncut_until, all_or_nothing }
    error.check(not terms.have_run_out(tx.now), "uncut_until has to be in the future")

    id = tx.new_id()
    auction = Auction { terms, budget }
    state.auctions.insert(id, auction)
    Created(notice(id, auction)).respond()
  })
}

data NewBudget is Json { budget: Money }

// After closing, the auction plans again with the new budget.
fn set_budget(staff: Staff<Text>, request: Request, id: Str, new: NewBudget) -> Response {
  // During bidding there's no plan to make, and so no turn to wait for.
  during_bidding = turns.try_write(request, staff, (state, _) => {
    if not state.is_bidding(id) { return :not_yet }
    change_budget(edit state, staff, id, new.budget)
    :ready
  })

  during_bidding else turns.hold_auction(id, () => {
    replanning.write(request, staff, id, state => change_budget(edit state, staff, id, new.budget))
  })
}

// A plan can withdraw offers and pledges to fit a budget, but it can't take back a contract.
fn change_budget(edit state: State, staff: Staff<Text>, id: Str, budget: Money) {
  claim succeeds
    == ((old state).auctions.row(id) is some(was)
      and budget >= was.budget - award.money_left(old state, id))

  claim if fails { identical(state, old state) }
  claim identical(state, State { ..old state, auctions: state.auctions })
  claim state.auctions.differs_only_at((old state).auctions, id)
  claim if succeeds {
    (old state).auctions.row(id) is some(was)
      and state.auctions.row(id) == Auction { ..was, budget }
  }

  // The fund never owes growers more than it has.
  claim if succeeds { award.money_left(state, id) >= 0 }

  auction = state.auction(id)
  offers = state.offers.all().under(id).values()
  spent = offers.sum(offer => if offer.status is :signed {
    Int(access.winning_price(staff, offer) else panic("staff see a contract's price"))
  } else {
    0
  })

  if budget < spent {
    fail error.conflict("the signed contracts cost more than that", code: "below_contracts")
  }

  state.auctions.put(id, Auction { ..auction, budget })
}
