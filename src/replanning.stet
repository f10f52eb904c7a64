// Saves a change together with the new plan that it calls for. turns.stet lists a request's steps.
import error
import server/http { Request, Response }
import server/rules
import server/saved_state
import ./expiry
import ./market { Decision }
import ./pledges
import ./state { database, State }
import ./turns { Readiness }

// Makes `change` and plans the auction again, in one transaction, and responds with 204. From its
// last day, the auction is ended instead.
pub fn write(
  request: Request,
  caller: any saved_state.Author,
  id: Str,
  change: pure fn(edit State) fails error.Error,
) -> Response {
  turns.rehearse(request, caller, (state, _) => change(edit state))
    else turns.take_turn(() => write_in_turn(request, caller, id, change))
}

fn write_in_turn(
  request: Request,
  caller: any saved_state.Author,
  id: Str,
  change: pure fn(edit State) fails error.Error,
) -> Response {
  // No plan is made for a request that the store would refuse, or answer as a repeat.
  claim before saved_state.Database.read {
    last saved_state.Database.write returned response and turns.was_rolled_back(response)
  }

  plan_until_saved(request, id, change, decision => {
    turns.try_write(request, caller, (state, now) => {
      change(edit state)

      // The auction was reopened while this request waited for its turn.
      if state.is_bidding(id) { return :ready }
      apply_plan(edit state, id, now, decision)
    })
  })
}

// Makes the first plan, if the auction is `closing`. The closing has already been accepted, so this
// is done in nobody's name, and a failure is never reported as a refusal.
pub fn finish_closing(request: Request, id: Str) {
  claim succeeds or fails error.Error { status: 503, .. }

  if not database.state().is_closing(id) { return }
  turns.take_turn(() => {
    plan_until_saved(request, id, _ => {}, decision => try_first_plan(id, decision))
  }) catch e {
    // The server would turn a plain 503 into a 500, since that says that nothing was saved.
    Log.line("a closing was cut short: {e}")
    fail error.outcome_unknown("the plan may not have been saved", :unknown, :app)
  }
}

// Like `turns.try_write`, this returns none if it was rolled back.
fn try_first_plan(id: Str, decision: Decision?) -> ()? {
  database.change(rules.no_caller(), (state, tx) => {
    tx.allow_when_full()  // as a change by staff is
    if state.is_closing(id) and apply_plan(edit state, id, tx.now, decision) is :not_yet {
      tx.rollback()
      return none
    }

    some(())
  })
}

// Calls `try_save` until it returns something. It gets no decision at first, since it may be
// refused or need none, and then one for the state as `change` leaves it. During a turn, a decision
// only goes stale if another auction's last day begins.
fn plan_until_saved<T: Owned>(
  request: Request,
  id: Str,
  change: pure fn(edit State) fails error.Error,
  try_save: fn(Decision?) -> T? fails error.Error,
) -> T {
  var decision: Decision? = none
  loop {
    if try_save(decision) is some(saved) { return saved }
    now = Clock.now()
    decision = database.read(request, state => decide_after(state, id, now, change))
  }
}

// From its last day, this ends the auction instead. Otherwise it needs a current decision.
inline fn apply_plan(edit state: State, id: Str, now: Moment, decision: Decision?) -> Readiness {
  if state.auction(id).terms.have_run_out(now) {
    expiry.end(edit state, id)
    return :ready
  }

  expiry.free_plots(edit state, id, now)
  made = decision else return :not_yet
  if not market.carry_out(edit state, id, now, made) { return :not_yet }
  pledges.bind(edit state, id)
  :ready
}

// Returns none if the change is refused. It's left to the write to say so, since only that knows
// whether the request repeats one that has already succeeded.
fn decide_after(
  state: State,
  id: Str,
  now: Moment,
  change: pure fn(edit State) fails error.Error,
) -> Decision? {
  var changed = copy state

  // allow(lost-edit): this is a dry run
  change(edit changed) catch _ { return none }
  expiry.free_plots(edit changed, id, now)
  market.decide(changed, id, now)
}
