// The route by which staff ask for a further round of bids.
import error
import server/http { Request, Response, Staff }
import server/verbs { Verbs }
import ./state { Auction, PlotKey, State }
import ./turns

pub fn add_routes(edit router: http.Router<Text>) {
  router.with(turns.slow, group => group.write("POST /auctions/:id/reopen", reopen))
}

fn reopen(staff: Staff<Text>, request: Request, id: Str) -> Response {
  turns.write(request, staff, (state, now) => start_round(edit state, id, now))
}

pub fn start_round(edit state: State, id: Str, now: Moment) {
  claim succeeds
    == ((old state).auctions.row(id) is some(auction)
      and auction.terms.all_or_nothing
      and auction.stage is :over_budget(_) | :no_chain
      and now < auction.terms.uncut_until.start_of_day())

  claim if fails { identical(state, old state) }
  claim identical(state, State {
    ..old state,
    auctions: state.auctions,
    bids: state.bids,
    offers: state.offers,
  })

  claim state.auctions.differs_only_at((old state).auctions, id)
  claim if succeeds {
    (old state).auctions.row(id) is some(was)
      and state.auctions.row(id) == Auction { ..was, stage: :bidding }
  }

  claim if succeeds {
    every key: PlotKey { is_cleared_if(key.0 == id, old state, state, key) }
  }

  if not state.auction(id).can_reopen(now) {
    fail error.conflict("the auction can't be reopened", code: "cannot_reopen")
  }

  keys = state.offers.all().under(id).keys()
  for done, key in keys {
    invariant every each: PlotKey {
      is_cleared_if(keys[..done].has(each), old state, state, each)
    }

    status = state.offers.get(key)?.status
    if status is some(:signed) {
      panic("an all-or-nothing auction with a contract has a corridor")
    }

    if status is some(:declined | :lapsed) { state.bids.remove(key) }
    state.offers.remove(key)
  }

  _ = state.auctions.update(id, auction => auction.stage = :bidding)
}

// A plot that's cleared loses its offer, and its bid too if that offer was declined or lapsed.
spec fn is_cleared_if(is_cleared: Bool, before: State, after: State, key: PlotKey) -> Bool {
  was_refused = before.offers.row(key)?.status is some(:declined | :lapsed)
  after.offers.row(key) == (if is_cleared { none } else { before.offers.row(key) })
    and after.bids.row(key)
      == (if is_cleared and was_refused { none } else { before.bids.row(key) })
}
