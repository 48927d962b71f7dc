// What happens to every call but a health check, before its route runs.
import error
import server/http
import server/slots
import ./access { Credential }

// A write keeps its connection to the database while it waits for its turn. So only `max_writes`
// begin at once, on all cores together, and the other connections are left for reads and reviews.
pub data Arrivals { max_writes: Int }

pub Arrivals is http.Order<Credential> {
  fn answer(
    self,
    edit arrived: http.Arrived<Credential>,
    steps: http.OrderSteps<Credential>,
  ) -> http.Response {
    arrived.require_path()
    route = arrived.require_route()
    if not route.writes { return arrived.run(steps, route) }

    arrived.require_caller()
    arrived.read_body(steps, max_body)  // so that a slow client doesn't keep others waiting
    slots.run_when_free("writes", () => @max_writes, 30s, () => arrived.run(steps, route))
      else fail error.unavailable("too many writes are waiting")
  }
}

pub const max_body = 65_536
