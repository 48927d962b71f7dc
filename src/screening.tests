import keys { KeyChecks }
import server/scenarios { TestClient, anonymous, served_routes }
import server/test_db
import ./helpers {
  Office, act, add_person, admin, approved, ask, deliver, listed, open_office,
  open_with_seven_ordered, progress, set_minimum, test_keys, with_server,
}
import ./writes { Write, prepare_writes, writes }

with scenarios
with Keys, KeyChecks = test_keys()

// Returns a call of each route but /healthz, including any that's added later. After
// `prepare_writes`, an admin in Art may send them one by one.
fn every_call() -> List<Write> {
  reads = served_routes().filter(((method, path)) => method == "GET" and path != "/healthz")
  reads.map(((_, pattern)) => {
    path = pattern.split('/').map(part => if part.starts_with(":") { "1" } else { "{part}" })
    Write { route: "GET {pattern}", path: path.join("/") }
  }) + writes
}

// Runs `check` on each call, which mustn't change anything. The call itself then has to succeed.
fn for_every_call(check: fn(TestClient, Write)) {
  with_server(() => {
    prepare_writes()
    ada = add_person("ada", "admin", 1)
    for call in every_call() {
      before = test_db.read_rows()
      check(ada, call)
      expect test_db.read_rows() == before
      expect ada.call(call.method(), call.path, call.body).status() is 200 | 201 | 204
    }
  })
}

// ## Bodies

test "a decision, a cancel or an order that has a body is refused, and isn't done in full" {
  with_server(() => {
    Office { ann, meg, bea, acme, pens, paper, .. } = open_office()
    set_minimum(acme, 0)
    expect bea.patch("/items/{paper}", `{"case_size":12,"case_price":30}`).status() == 200
    expect ask(ann, "2027-03-31", [(pens, 7), (paper, 3)]).int_at("id") == 1

    expect meg.post("/requests/1/approve", `{"lines":[{"item_id":1,"quantity":2}]}`).status() == 400
    expect meg.post("/requests/1/reject", `{"reason":"no"}`).status() == 400
    expect ann.get("/requests/1").text_at("status") == "submitted"
    expect meg.post("/requests/1/approve", `{}`).status() == 200

    for body in [`{"item_id":1}`, "junk"] {
      expect ann.post("/requests/1/cancel", body).status() == 400
    }

    expect bea.post("/suppliers/{acme}/orders", `{"item_ids":[1]}`).status() == 400
    expect bea.get("/orders").int_at("items.size") == 0
    order = bea.post("/suppliers/{acme}/orders", "")
    expect order.status() == 201 and order.json_at("total") == "60.00"
  })
}

test "a token that's asked for with a body isn't made, so the old one still works" {
  with_server(() => {
    ann = open_office().ann
    expect admin().post("/accounts/2/token", `{"expires":"2030-01-01"}`).status() == 400
    expect ann.get("/me").int_at("id") == 2
  })
}

test "every route refuses a field that it doesn't take, and a body that isn't an object" {
  for_every_call((ada, call) => {
    rest = if call.body == `{}` { `}` } else { ",{call.body[1..]}" }
    for value in ["1", "null"] {
      body = `{"extra":` + value + rest
      reply = ada.call(call.method(), call.path, body)
      expect reply.status() == 400 and reply.text_at("code") == "unknown_name"
      expect reply.text_at("field") == "extra"
      expect anonymous().call(call.method(), call.path, body).status() == 401
    }

    for body in ["junk", " ", "null", "[]", "0", `""`, `{}{}`, "{call.body} junk"] {
      expect ada.call(call.method(), call.path, body).status() == 400
    }
  })
}

// ## Filters

test "a filter that's mistyped, empty or backward is refused, and doesn't give the wrong bill" {
  with_server(() => {
    Office { bea, pens, .. } = open_with_seven_ordered()
    expect deliver(bea, 1, "A", [(pens, 12)]).status() == 201
    for path in [
      "/charges?form=2030-01-01",
      "/charges?from=&to=",
      "/charges?department_id=1",
      "/charges?from=2030-01-02&to=2030-01-01",
      "/hand-outs?delivery=1",
      "/hand-outs?delivery_id=",
      "/hand-outs?from=2030-01-02&to=2030-01-01",
      "/requests?state=rejected",
    ] {
      expect bea.get(path).status() == 400
    }

    today = bea.get("/charges?from=2027-03-01&to=2027-03-01")
    expect today.text_at("departments.0.department") == "Art"
      and today.json_at("departments.0.total") == "17.50"
    expect listed(bea, "/hand-outs?after=&limit=1", ["requester", "units"]) == ["ann 7"]
    expect anonymous().get("/healthz?x=1").status() == 200
  })
}

test "a cancel that names an item in its query is refused" {
  with_server(() => {
    Office { ann, pens, paper, .. } = open_office()
    id = approved(ann, "2027-03-31", [(pens, 7), (paper, 3)])
    expect ann.post("/requests/{id}/cancel?item_id={pens}", "").status() == 400
    expect progress(id) == [7, 0, 0]
  })
}

// Each of these is what some route takes, with a value that fits, or a slip that none takes.
const parameters: List<(Str, Str)> = [
  ("limit", "1"),
  ("after", ""),
  ("status", "open"),
  ("status", "approved"),
  ("supplier_id", "1"),
  ("item_id", "1"),
  ("delivery_id", "1"),
  ("department_id", "1"),
  ("request_id", "1"),
  ("from_stock", "true"),
  ("from", "2027-03-01"),
  ("to", "2027-03-01"),
  ("form", "2027-03-01"),
  ("From", "2027-03-01"),
  ("id", "1"),
  ("name", "Art"),
]

// README.md's table of routes gives these. A list also takes `after` and `limit`.
table filters_in_readme(route: Str) -> Str {
  "GET /items"      => "supplier_id"
  "GET /requests"   => "status"
  "GET /orders"     => "supplier_id status"
  "GET /hand-outs"  => "delivery_id department_id request_id from_stock from to"
  "GET /charges"    => "from to"
  "GET /stock"      => "supplier_id"
  "GET /write-offs" => "item_id"
  else              => ""
}

test "every route either goes by a query parameter or refuses it by name" {
  for_every_call((ada, call) => {
    is_list = call.method() == "GET" and ada.get(call.path).body.starts_with(`{"items":`)
    for (name, value) in parameters {
      is_taken =
        filters_in_readme(call.route).words().has(name) or (is_list and name is "after" | "limit")
      fits = is_taken and (name != "status" or (value == "open") == (call.path == "/orders"))

      // Only a route that reads a parameter can tell that junk doesn't fit it.
      for query in ["{name}={value}", "{name}=junk", "{name}=", "{name}"] {
        reply = ada.call(call.method(), "{call.path}?{query}", call.body)
        if fits and (query == "{name}={value}" or query == "after") {
          expect reply.status() == 200
            and (name != "after" or reply.body == ada.get(call.path).body)
        } else {
          expect reply.status() == 400 and reply.text_at("error").starts_with(name)
        }
      }
    }

    expect anonymous().call(call.method(), "{call.path}?form=1", call.body).status() == 401
  })
}

test "every route that takes a period refuses it just if it ends before it begins" {
  dates = ["0001-01-01", "2027-02-28", "2027-03-01", "2027-03-02", "9999-12-31"]
  for_every_call((ada, call) => {
    if not filters_in_readme(call.route).words().has("from") { return }
    for first, from in dates {
      for last, to in dates {
        expect ada.get("{call.path}?to={to}&from={from}").status()
          == if first <= last { 200 } else { 400 }
      }
    }
  })
}

test "a parameter is known by its decoded name, wherever it is in the query" {
  with_server(() => {
    for query in ["", "&", "fro%6D=2027-03-01", "&from=2027-03-01&"] {
      expect admin().get("/charges?{query}").status() == 200
    }

    for query in [
      "from=2027-03-01&x=1", "=1", "%ff", "%zz", "from+=2027-03-01", "?from=2027-03-01",
    ] {
      expect admin().get("/charges?{query}").status() == 400
    }

    expect admin().call("HEAD", "/items?limit=1", "").status() == 200
    expect admin().call("HEAD", "/items?limits=1", "").status() == 400
  })
}

// ## Which refusal comes first

test "what a route doesn't take is refused ahead of a 403 or a 404, except on an admin's route" {
  with_server(() => {
    ann = open_office().ann
    expect ann.get("/orders?supplier=1").status() == 400
    expect ann.get("/orders?supplier_id=1").status() == 403
    expect ann.post("/requests/999/cancel", `{"item_id":1}`).status() == 400
    expect ann.post("/requests/999/cancel", "").status() == 404
    expect ann.get("/accounts?x=1").status() == 403
  })
}

test "a body that's refused doesn't use up its idempotency key" {
  with_server(() => {
    Office { ann, pens, .. } = open_office()
    id = approved(ann, "2027-03-31", [(pens, 7)])
    retrying = ann.with_header("idempotency-key", "k")
    expect retrying.post("/requests/{id}/cancel", `{"item_id":1}`).status() == 400
    for _ in 0..2 { expect act(retrying, "cancel", id).status() == 200 }

    again = act(ann, "cancel", id)
    expect again.status() == 409 and again.text_at("code") == "nothing_to_cancel"
    expect progress(id) == [0, 0, 7]
  })
}
