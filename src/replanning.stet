// Saves a change together with the new plan that it calls for.
import error
import server/http { Request, Response }
import server/rules
import server/saved_state
import ./expiry
import ./market { Decision }
import ./pledges
import ./state { database, State }
import ./turns { not_yet }

// Makes `change` and plans the auction again, in one transaction, and responds with 204. From its
// last day, the auction is ended instead.
pub fn write(
  request: Request,
  caller: any saved_state.Author,
  id: Str,
  change: pure fn(edit State) fails error.Error,
) -> Response {
  turns.run(
    request,
    caller,
    (state, _) => change(edit state),
    () => { plan_and_save(request, caller, id, change) },
  )
}

// Every other writer would wait for a plan that was made inside the transaction. So it's made
// first, on a copy, and made again if something that it depends on has changed in the meantime.
// During a turn, that only happens if another auction's last day begins.
fn plan_and_save(
  request: Request,
  caller: any saved_state.Author,
  id: Str,
  change: pure fn(edit State) fails error.Error,
) -> Response {
  // No plan is made for a request that the store would refuse, or answer as a repeat.
  claim before saved_state.Database.read {
    last saved_state.Database.write returned response and response.status == not_yet
  }

  var decision: Decision? = none
  loop {
    response = database.write(request, caller, (state, tx) => {
      change(edit state)

      // The auction was reopened while this request waited for its turn.
      if state.is_bidding(id) { return http.empty(204) }
      if save_plan(edit state, id, tx.now, decision) { return http.empty(204) }
      tx.rollback()
      http.empty(not_yet)
    })

    if response.status != not_yet { return response }
    now = Clock.now()
    decision = database.read(request, state => decide_after(state, id, now, change))
  }
}

// Makes the first plan, if the auction is `closing`. The closing has already been accepted, so this
// is done in nobody's name, and a failure is never reported as a refusal.
pub fn finish_closing(request: Request, id: Str) {
  claim succeeds or fails error.Error { status: 503, .. }

  _ = turns.take_turn(
    () => if database.state().is_closing(id) { none } else { some(http.empty(204)) },
    () => {
      var decision: Decision? = none
      while not try_first_plan(id, decision) {
        now = Clock.now()
        decision = database.read(request, state => decide_after(state, id, now, _ => {}))
      }

      http.empty(204)
    },
  ) catch e {
    // The server would turn a plain 503 into a 500, since that says that nothing was saved.
    Log.line("a closing was cut short: {e}")
    fail error.outcome_unknown("the plan may not have been saved", :unknown, :app)
  }
}

fn try_first_plan(id: Str, decision: Decision?) -> Bool {
  database.change(rules.no_caller(), (state, tx) => {
    tx.allow_when_full()  // as a change by staff is
    is_done = not state.is_closing(id) or save_plan(edit state, id, tx.now, decision)
    if not is_done { tx.rollback() }
    is_done
  })
}

// From its last day, this ends the auction instead. Returns false if it needs a new decision, and
// the change then has to be rolled back.
inline fn save_plan(edit state: State, id: Str, now: Moment, decision: Decision?) -> Bool {
  if state.auction(id).terms.have_run_out(now) {
    expiry.end(edit state, id)
    return true
  }

  expiry.free_plots(edit state, id, now)
  made = decision else return false
  if not market.carry_out(edit state, id, now, made) { return false }
  pledges.bind(edit state, id)
  true
}

// Returns none if the change is refused. It's left to the write to say so, since only that knows
// whether the request repeats one that has already succeeded.
fn decide_after(
  state: State,
  id: Str,
  now: Moment,
  change: pure fn(edit State) fails error.Error,
) -> Decision? {
  var changed = copy state

  // allow(lost-edit): this is a dry run
  change(edit changed) catch _ { return none }
  expiry.free_plots(edit changed, id, now)
  market.decide(changed, id, now)
}
