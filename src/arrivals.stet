// What happens to every call but a health check, before its route runs.
import error
import json
import url
import server/http
import server/slots
import ./access { Credential }

pub const max_body = 65_536

// A write keeps its connection to the database while it waits for its turn. So only `max_writes`
// begin at once, on all cores together, and the other connections are left for reads and reviews.
pub data Arrivals { max_writes: Int }

pub Arrivals is http.Order<Credential> {
  fn answer(
    self,
    edit arrived: http.Arrived<Credential>,
    steps: http.OrderSteps<Credential>,
  ) -> http.Response {
    arrived.require_path()
    route = arrived.require_route()
    arrived.require_caller()
    arrived.read_body(steps, max_body)  // before its slot, so a slow client keeps nobody waiting
    pattern = arrived.pattern(route)
    check_query(arrived.request(), if route.writes { "" } else { parameters_of(pattern) })
    if not takes_body("{route.method} {pattern}") { check_no_fields(arrived.body()) }

    if not route.writes { return arrived.run(steps, route) }
    slots.run_when_free("writes", () => @max_writes, 30s, () => arrived.run(steps, route))
      else fail error.unavailable("too many writes are waiting")
  }
}

// ## Bodies

// The library refuses an unknown field in a body that a handler reads, but ignores any other body.
fn takes_body(route: Str) -> Bool {
  route is "POST /departments" | "POST /accounts" | "PATCH /accounts/:id" | "POST /suppliers"
    | "PATCH /suppliers/:id" | "POST /suppliers/:supplier_id/items" | "PATCH /items/:id"
    | "POST /requests" | "PATCH /requests/:id" | "POST /orders/:order_id/deliveries"
    | "POST /orders/:id/close" | "POST /write-offs"
}

fn check_no_fields(body: [u8]) {
  if body.is_empty() { return }
  fields = json.try_decode<Map<Text, json.RawJson>>(body.utf8_lossy())
    else fail error.bad_request("This route takes no body, or an empty JSON object.")
  if fields.keys().first() is some(name) {
    fail error.with_field(error.bad_request("isn't a known field", code: "unknown_name"), name)
  }
}

// ## Queries

// What each route that reads takes from the query string. A write takes nothing.
table parameters_of(pattern: Str) -> Str {
  "/departments" or "/accounts"            => "after limit"
  "/suppliers" or "/waiting"               => "after limit"
  "/orders/:order_id/deliveries"           => "after limit"
  "/orders/:order_id/items/:item_id/cases" => "after limit"
  "/items" or "/stock"                     => "after limit supplier_id"
  "/requests"                              => "after limit status"
  "/orders"                                => "after limit status supplier_id"
  "/write-offs"                            => "after limit item_id"
  "/hand-outs"                             => "after limit from to delivery_id department_id request_id from_stock"
  "/charges"                               => "from to"
  else                                     => ""
}

// The library would ignore a parameter that's unknown or empty.
fn check_query(request: http.Request, known: Str) {
  (_, query) = request.target().cut('?')
  for parameter in url.parse_query(query else "") {
    if not known.words().has(parameter.name) {
      refusal = error.bad_request("isn't a parameter of this route", code: "unknown_name")
      fail error.with_field(refusal, parameter.name)
    }

    if parameter.value.is_empty() and parameter.name != "after" {
      fail error.with_field(error.bad_request("can't be empty"), parameter.name)
    }
  }
}
