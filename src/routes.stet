// What a route takes is worked out from its handler's parameters, so that it's only said once.
//
// The library's router can't be asked for that. So main runs each module's `add_routes` on a
// `Listing` as well as on the router, and screening.stet refuses whatever isn't listed.
import error
import format
import json
import serving
import server/db { Tx }
import server/http { Input, Reads, Reply, Writes }
import server/marks
import server/repeats
import server/row_ids
import server/verbs { Caller, Outcome, Route, Verbs }
import ./access { Credential }
import ./replies { Saved }

// ## What a route takes

pub data Inputs { parameters: List<Text> = [], has_body: Bool = false }

// The query parameters that one of a handler's inputs reads.
pub trait Parameters { const names: List<Str> = [] }

every http.Query is Parameters {
  names = format.names_of<Self, http.InQuery>()
}

every other type is Parameters {}

fn inputs_of<A: record of Input + Parameters>() -> Inputs {
  var inputs = Inputs {}
  for part<F> in A {
    for name in F.names { inputs.parameters.push(name) }
    if F.source == :body { inputs.has_body = true }
  }

  inputs
}

// ## Where routes are added

pub trait Routes: Verbs { note(edit self, route: Str, take inputs: Inputs) }

// The router serves its routes, and notes nothing.
pub http.Router<C: Copy + Owned> is Routes {
  fn note(edit self, _route: Str, take _inputs: Inputs) {}
}

// A listing notes its routes, and serves nothing.
pub type Listing { by_route: Map<Text, Inputs> }

pub fn Listing.new() -> Listing { Listing { by_route: Map() } }

pub Listing is Verbs {
  fn add(edit self, _to: fn(edit http.Router<Credential>)) {}
}

pub Listing is Routes {
  fn note(edit self, route: Str, take inputs: Inputs) { @by_route[route] = inputs }
}

// A route is named as it was added, such as "GET /orders/:id".
pub fn Listing.find(self, route: Str) -> read Inputs? { @by_route.get(route) }

// ## Adding a route
// These are the library's `query`, `change` and `change_then`, which their signatures follow.

pub inline fn Routes.add_query<W: Caller<Self.Id>, A: record of Input + Parameters, R: Reply>(
  edit self,
  route: Route<Reads, Self.Id, W, A, R>,
  handler: readonly fn(
    W,
    edit Tx,
    ..A,
  ) -> R fails error.Error | json.Error allowing serving.Reads and marks.Markup,
) {
  from handler

  @note(route.text(), inputs_of<A>())
  @query(route, handler)
}

pub inline fn Routes.add_change<W: Caller<Self.Id>, A: record of Input + Parameters, O: row_ids.Searchable + Outcome of db.Recorded>(
  edit self,
  route: Route<Writes, Self.Id, W, A, O>,
  handler: pure fn(W, edit Tx, ..A) -> O fails error.Error | json.Error allowing marks.InTx,
  key: repeats.Use = :optional,
) {
  from handler

  @note(route.text(), inputs_of<A>())
  @change(route, handler, key)
}

pub inline fn Routes.add_change_then<W: Caller<Self.Id>, A: record of Input + Parameters, R: Reply>(
  edit self,
  route: Route<Writes, Self.Id, W, A, R>,
  handler: pure fn(W, edit Tx, ..A) -> Saved fails error.Error | json.Error allowing marks.InTx,
  reply: readonly fn(
    W,
    edit Tx,
    Int,
  ) -> R? fails error.Error allowing serving.Reads and marks.Markup and restricted,
) {
  from handler, reply

  @note(route.text(), inputs_of<A>())
  @change_then(route, handler, reply)
}
