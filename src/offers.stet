// The routes that settle an offer. A grower's handlers only pass their inputs to a function that
// privacy.stet covers, so put any new logic there.
import error
import server/http { Request, Response, SignedIn, Staff }
import server/verbs { Verbs }
import ./access
import ./pledges
import ./replanning
import ./state { PlotId, PlotKey, State, Status }
import ./turns

pub fn add_routes(edit router: http.Router<Text>) {
  router.with(turns.slow, group => {
    group.write("POST /auctions/:id/plots/:plot/sign", sign)
    group.write("POST /auctions/:id/plots/:plot/decline", decline)
    group.write("POST /auctions/:id/plots/:plot/lapse", lapse)
  })
}

fn sign(caller: SignedIn<Text>, request: Request, id: Str, plot: PlotId) -> Response {
  turns.write(request, caller, (state, now) => sign_own(edit state, caller, (id, plot), now))
}

pub fn sign_own(edit state: State, caller: SignedIn<Text>, key: PlotKey, now: Moment) {
  access.check_own_plot(state, caller, key)
  if state.auction(key.0).terms.have_run_out(now) {
    fail error.conflict("the contract's last day has come", code: "expired")
  }

  if not state.is_all_or_nothing(key.0) { return settle(edit state, key, :signed) }

  // If the auction is already secured, this pledge binds at once.
  settle(edit state, key, :pledged)
  pledges.bind(edit state, key.0)
}

fn decline(caller: SignedIn<Text>, request: Request, id: Str, plot: PlotId) -> Response {
  replanning.write(request, caller, id, state => decline_own(edit state, caller, (id, plot)))
}

pub fn decline_own(edit state: State, caller: SignedIn<Text>, key: PlotKey) {
  access.check_own_plot(state, caller, key)
  settle(edit state, key, :declined)
}

// Without this, a grower who never answers would hold up the corridor for ever.
fn lapse(staff: Staff<Text>, request: Request, id: Str, plot: PlotId) -> Response {
  replanning.write(request, staff, id, state => settle(edit state, (id, plot), :lapsed))
}

fn settle(edit state: State, key: PlotKey, status: Status) {
  earlier = error.found(state.offers.get(key)).status
  if not (earlier is :open or (earlier is :pledged and status is :declined)) {
    fail error.conflict("the offer is no longer open", code: "not_open")
  }

  _ = state.offers.update(key, offer => offer.status = status)
}
