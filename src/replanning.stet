// Saves a change together with the new plan that it calls for.
import error
import server/http { Request, Response }
import server/saved_state
import ./expiry
import ./market { Decision }
import ./pledges
import ./state { database, State }
import ./turns { not_yet }

// Makes `change` and plans the auction again, in one transaction, and responds with 204. From its
// last day, the auction is ended instead.
pub fn write(
  request: Request,
  caller: any saved_state.Author,
  id: Str,
  change: pure fn(edit State) fails error.Error,
) -> Response {
  turns.run(
    request,
    caller,
    (state, _) => change(edit state),
    () => { plan_and_save(request, caller, id, change) },
  )
}

// Every other writer would wait for a plan that was made inside the transaction. So it's made
// first, on a copy, and made again if something that it depends on has changed in the meantime.
// During a turn, that only happens if another auction's last day begins.
fn plan_and_save(
  request: Request,
  caller: any saved_state.Author,
  id: Str,
  change: pure fn(edit State) fails error.Error,
) -> Response {
  // No plan is made for a request that the store would refuse, or answer as a repeat.
  claim before saved_state.Database.read {
    last saved_state.Database.write returned response and response.status == not_yet
  }

  var decision: Decision? = none
  loop {
    response = database.write(request, caller, (state, tx) => {
      change(edit state)

      // The auction was reopened while this request waited for its turn.
      if state.is_bidding(id) { return http.empty(204) }

      if state.auction(id).terms.have_run_out(tx.now) {
        expiry.end(edit state, id)
        return http.empty(204)
      }

      expiry.free_plots(edit state, id, tx.now)
      if decision is some(made) and market.carry_out(edit state, id, tx.now, made) {
        pledges.bind(edit state, id)
        return http.empty(204)
      }

      tx.rollback()
      http.empty(not_yet)
    })

    if response.status != not_yet { return response }
    now = Clock.now()
    decision = database.read(request, state => decide_after(state, id, now, change))
  }
}

// Returns none if the change is refused. It's left to the write to say so, since only that knows
// whether the request repeats one that has already succeeded.
fn decide_after(
  state: State,
  id: Str,
  now: Moment,
  change: pure fn(edit State) fails error.Error,
) -> Decision? {
  var changed = copy state

  // allow(lost-edit): this is a dry run
  change(edit changed) catch _ { return none }
  expiry.free_plots(edit changed, id, now)
  market.decide(changed, id, now)
}
