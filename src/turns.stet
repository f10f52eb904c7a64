// Requests that change offers take turns, so that none spoils the plan that another is waiting for.
// All auctions share one queue, since a plan also depends on other auctions' offers for its plots.
//
// Such a request takes these steps:
//
// 1. Its change is rehearsed, and rolled back. A request that's refused, or that repeats one which
//    has succeeded, gets its answer here. So an outsider can neither lengthen the queue nor time a
//    plan by it.
// 2. It waits for its turn.
// 3. It makes its change again. A signature or a reopening is saved now, by `write`.
// 4. A change that calls for a plan is rolled back once more, since every other writer would wait
//    for a plan that was made inside the transaction. `replanning` makes the plan on a copy of the
//    state, and goes back to step 3 to save the two together.
//
// A closing and a new budget also hold their auction throughout. In place of step 1, a closing
// stops the bidding and saves that, so that only its plan is left for its turn.
import error
import server/http { Request, Response }
import server/saved_state
import server/slots
import ./state { database, State }

// The options for a route that takes a turn. Once a request has tried a write, it may compute for
// only 40 times `cpu`, so that has to cover the time limit.
pub const slow = http.Options { time_limit: 120s, cpu: 3s }

const longest_wait = 90s

// Saves a change that needs no plan, in the request's turn, and responds with 204.
pub fn write(
  request: Request,
  caller: any saved_state.Author,
  change: pure fn(edit State, Moment) fails error.Error,
) -> Response {
  rehearse(request, caller, change) else take_turn(() => {
    database.write(request, caller, (state, tx) => {
      change(edit state, tx.now)
      http.empty(204)
    })
  })
}

// Fails if the change is refused. If the request repeats one that has succeeded, this returns that
// one's response. It saves nothing.
pub fn rehearse(
  request: Request,
  caller: any saved_state.Author,
  change: pure fn(edit State, Moment) fails error.Error,
) -> Response? {
  try_write(request, caller, (state, now) => {
    change(edit state, now)
    :not_yet
  })
}

pub fn take_turn<T>(act: fn() -> T fails error.Error) -> T { one_at_a_time("offers", act) }

// A closing stops the bidding before it has its turn. It holds the auction meanwhile, so that a new
// budget or a second closing comes after it, and doesn't take it for one that was cut short.
pub fn hold_auction(id: Str, act: fn() -> Response fails error.Error) -> Response {
  one_at_a_time("auction {id}", act)
}

fn one_at_a_time<T>(queue: Str, act: fn() -> T fails error.Error) -> T {
  slots.run_when_free(queue, () => 1, longest_wait, act)
    else fail error.new(503, "a request didn't get its turn in time", code: "busy")
}

// Whether a change can be saved, or has to be rolled back and made again at a later step.
pub type Readiness = ready | not_yet

// A write has to end in a response, and the store only lets a request write again after one that
// was rolled back with a 4xx. No client is sent this.
const rolled_back_status = 412

pub spec fn was_rolled_back(response: Response) -> Bool { response.status == rolled_back_status }

// Saves the change and responds with 204 if it's ready, and otherwise rolls it back and returns
// none. A repeat of a request that has succeeded gets that one's response.
pub fn try_write(
  request: Request,
  caller: any saved_state.Author,
  change: pure fn(edit State, Moment) -> Readiness fails error.Error,
) -> Response? {
  response = database.write(request, caller, (state, tx) => {
    if change(edit state, tx.now) is :ready { return http.empty(204) }
    tx.rollback()
    http.empty(rolled_back_status)
  })

  if response.status == rolled_back_status { none } else { response }
}
