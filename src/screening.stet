// What happens to every call but a health check, before its route runs.
import error
import json
import url
import server/http
import server/slots
import ./access { Credential }
import ./routes { Listing }

pub const max_body = 65_536

// A write keeps its connection to the database while it waits for a lock. So only `max_writes`
// begin at once, on all cores together, and the other connections are left for reads and reviews.
pub data Screening { listing: Listing, max_writes: Int }

// The library's Order is the order of a call's steps, and has nothing to do with purchase orders.
pub Screening is http.Order<Credential> {
  fn answer(
    self,
    edit call: http.Arrived<Credential>,
    steps: http.OrderSteps<Credential>,
  ) -> http.Response {
    call.require_path()
    route = call.require_route()
    call.require_caller()
    call.read_body(steps, max_body)  // before its slot, so a slow client keeps nobody waiting
    method = if route.method == "HEAD" { "GET" } else { route.method }
    inputs = @listing.find("{method} {call.pattern(route)}")
      else panic("every route is added through routes.stet")
    check_query(call.request(), inputs.parameters)
    if not inputs.has_body { check_no_fields(call.body()) }

    if not route.writes { return call.run(steps, route) }
    slots.run_when_free("writes", () => @max_writes, 30s, () => call.run(steps, route))
      else fail error.unavailable("too many writes are waiting")
  }
}

// The library refuses an unknown field in a body that a handler reads, but ignores any other body.
fn check_no_fields(body: [u8]) {
  if body.is_empty() { return }
  fields = json.try_decode<Map<Text, json.RawJson>>(body.utf8_lossy())
    else fail error.bad_request("This route takes no body, or an empty JSON object.")
  if fields.keys().first() is some(name) {
    fail error.with_field(error.bad_request("isn't a known field", code: "unknown_name"), name)
  }
}

// The library would ignore a parameter that's unknown or empty.
fn check_query(request: http.Request, known: [Text]) {
  (_, query) = request.target().cut('?')
  for parameter in url.parse_query(query else "") {
    if not known.has(parameter.name) {
      refusal = error.bad_request("isn't a parameter of this route", code: "unknown_name")
      fail error.with_field(refusal, parameter.name)
    }

    if parameter.value.is_empty() and parameter.name != "after" {
      fail error.with_field(error.bad_request("can't be empty"), parameter.name)
    }
  }
}
