import keys { KeyChecks }
import server/scenarios { TestClient, anonymous, served_routes }
import server/test_db
import ./helpers {
  Office, add_person, admin, ask, open_office, set_minimum, test_keys, with_server,
}
import ./writes { Write, prepare_writes, writes }

with scenarios
with Keys, KeyChecks = test_keys()

// Returns a call of each route but /healthz, including any that's added later. After
// `prepare_writes`, an admin in Art may send them in turn.
fn every_call() -> List<Write> {
  reads = served_routes().filter(((method, path)) => method == "GET" and path != "/healthz")
  reads.map(((_, pattern)) => {
    path = pattern.split('/').map(part => if part.starts_with(":") { "1" } else { "{part}" })
    Write { route: "GET {pattern}", path: path.join("/") }
  }) + writes
}

// Runs `check` on each call, which mustn't change anything. The call itself then has to succeed.
fn for_every_call(check: fn(TestClient, Write)) {
  with_server(() => {
    prepare_writes()
    ada = add_person("ada", "admin", 1)
    for call in every_call() {
      before = test_db.read_rows()
      check(ada, call)
      expect test_db.read_rows() == before
      expect ada.call(call.method(), call.path, call.body).status() is 200 | 201 | 204
    }
  })
}

// ## Bodies

test "a decision, a cancel or an order that has a body is refused, and isn't done in full" {
  with_server(() => {
    Office { ann, meg, bea, acme, pens, paper, .. } = open_office()
    set_minimum(acme, 0)
    expect bea.patch("/items/{paper}", `{"case_size":12,"case_price":30}`).status() == 200
    expect ask(ann, "2027-03-31", [(pens, 7), (paper, 3)]).int_at("id") == 1

    expect meg.post("/requests/1/approve", `{"lines":[{"item_id":1,"quantity":2}]}`).status() == 400
    expect meg.post("/requests/1/reject", `{"reason":"no"}`).status() == 400
    expect ann.get("/requests/1").text_at("status") == "submitted"
    expect meg.post("/requests/1/approve", `{}`).status() == 200

    for body in [`{"item_id":1}`, "junk"] {
      expect ann.post("/requests/1/cancel", body).status() == 400
    }

    expect bea.post("/suppliers/{acme}/orders", `{"item_ids":[1]}`).status() == 400
    expect bea.get("/orders").int_at("items.size") == 0
    order = bea.post("/suppliers/{acme}/orders", "")
    expect order.status() == 201 and order.json_at("total") == "60.00"
  })
}

test "a token that's asked for with a body isn't made, so the old one still works" {
  with_server(() => {
    ann = open_office().ann
    expect admin().post("/accounts/2/token", `{"expires":"2030-01-01"}`).status() == 400
    expect ann.get("/me").int_at("id") == 2
  })
}

test "every route refuses a field that it doesn't take, and a body that isn't an object" {
  for_every_call((ada, call) => {
    rest = if call.body == `{}` { `}` } else { ",{call.body[1..]}" }
    for value in ["1", "null"] {
      body = `{"extra":` + value + rest
      reply = ada.call(call.method(), call.path, body)
      expect reply.status() == 400 and reply.text_at("code") == "unknown_name"
      expect reply.text_at("field") == "extra"
      expect anonymous().call(call.method(), call.path, body).status() == 401
    }

    for body in ["junk", " ", "null", "[]", "0", `""`, `{}{}`, "{call.body} junk"] {
      expect ada.call(call.method(), call.path, body).status() == 400
    }
  })
}
