// The route by which staff ask for a further round of bids.
import error
import server/http { Request, Response, Staff }
import server/verbs { Verbs }
import ./state { database, State }
import ./turns

pub fn add_routes(edit router: http.Router<Text>) {
  router.with(turns.slow, group => group.write("POST /auctions/:id/reopen", reopen))
}

fn reopen(staff: Staff<Text>, request: Request, id: Str) -> Response {
  turns.run(
    request,
    staff,
    (state, now) => start_round(edit state, id, now),
    () => {
      database.write(request, staff, (state, tx) => {
        start_round(edit state, id, tx.now)
        http.empty(204)
      })
    },
  )
}

pub fn start_round(edit state: State, id: Str, now: Moment) {
  if not state.auction(id).can_reopen(now) {
    fail error.conflict("the auction can't be reopened", code: "cannot_reopen")
  }

  for key in state.offers.all().under(id).keys() {
    status = state.offers.get(key)?.status
    if status is some(:signed) {
      panic("an all-or-nothing auction with a contract has a corridor")
    }

    if status is some(:declined | :lapsed) { state.bids.remove(key) }
    state.offers.remove(key)
  }

  _ = state.auctions.update(id, auction => auction.stage = :bidding)
}
