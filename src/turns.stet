// Requests that change offers take turns, so that none spoils the plan that another is waiting for.
// All auctions share one queue, since a plan also depends on other auctions' offers for its plots.
import error
import server/http { Request, Response }
import server/saved_state
import server/slots
import ./state { database, State }

// The options for a route that takes a turn. Once a request has tried a write, it may compute for
// only 40 times `cpu`, so that has to cover the time limit.
pub const slow = http.Options { time_limit: 120s, cpu: 3s }

const longest_wait = 90s

// The status of a write that was rolled back, to be made again. No client is sent it.
pub const not_yet = 412

// Calls `save` in the request's turn. One whose `change` would be refused doesn't join the queue,
// so an outsider can neither lengthen it nor time a plan by it.
pub fn run(
  request: Request,
  caller: any saved_state.Author,
  change: pure fn(edit State, Moment) fails error.Error,
  save: fn() -> Response fails error.Error,
) -> Response {
  take_turn(() => rehearse(request, caller, change), save)
}

// Calls `save` in the request's turn, unless there's an early answer, which needs none.
pub fn take_turn(
  early_answer: fn() -> Response? fails error.Error,
  save: fn() -> Response fails error.Error,
) -> Response {
  early_answer() else one_at_a_time("offers", save)
}

// A closing stops the bidding before it has its turn. It holds the auction meanwhile, so that a new
// budget or a second closing comes after it, and doesn't take it for one that was cut short.
pub fn hold_auction(id: Str, act: fn() -> Response fails error.Error) -> Response {
  one_at_a_time("auction {id}", act)
}

fn one_at_a_time(queue: Str, act: fn() -> Response fails error.Error) -> Response {
  slots.run_when_free(queue, () => 1, longest_wait, act)
    else fail error.new(503, "a request didn't get its turn in time", code: "busy")
}

// Tries a change without saving it, and fails if it's refused. If the request repeats one that has
// succeeded, this returns that one's response.
fn rehearse(
  request: Request,
  caller: any saved_state.Author,
  change: pure fn(edit State, Moment) fails error.Error,
) -> Response? {
  response = database.write(request, caller, (state, tx) => {
    change(edit state, tx.now)
    tx.rollback()
    http.empty(not_yet)
  })

  if response.status == not_yet { none } else { response }
}
