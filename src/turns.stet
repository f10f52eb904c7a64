// Requests that change offers take turns, so that none spoils the plan that another is waiting for.
// All auctions share one queue, since a plan also depends on other auctions' offers for its plots.
import error
import server/http { Response }
import server/slots

const longest_wait = 90s

pub fn run(request: fn() -> Response fails error.Error) -> Response {
  slots.run_when_free("offers", () => 1, longest_wait, request)
    else fail error.new(503, "a request didn't get its turn in time", code: "busy")
}
