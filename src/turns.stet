// Keeps one organization from taking all of the database's connections, which everyone shares. Its
// requests wait for their turn here, where they hold none.
import error
import server/http
import server/slots
import ./access { Identity }

pub const max_body = 1 << 20

// Reads and writes have separate turns, so members can still read while a conversion holds up their
// writes. The organization's lock lets only one write run, and the second is ready to follow it.
const reads_at_once = 4
const writes_at_once = 2

const longest_wait = 30s

pub data ByOrg {}

pub ByOrg is http.Order<Identity> {
  fn answer(
    self,
    edit arrived: http.Arrived<Identity>,
    steps: http.OrderSteps<Identity>,
  ) -> http.Response {
    arrived.require_path()
    route = arrived.require_route()
    some(:member(token)) = arrived.caller() else return arrived.run(steps, route)

    // Otherwise a slow client would keep a turn while its body arrived.
    arrived.read_body(steps, max_body)

    (queue, at_once) = if route.writes {
      ("writes", writes_at_once)
    } else {
      ("reads", reads_at_once)
    }

    slots.run_when_free(
      "{queue} of {token.org_id}",
      () => at_once,
      longest_wait,
      () => arrived.run(steps, route),
    ) else fail error.with_retry_after(error.unavailable(code: "busy"), 5s)
  }
}
