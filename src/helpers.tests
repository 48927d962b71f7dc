// Steps that the scenes share. Scenes run the real server beside an empty database, on a simulated
// network, with a clock that starts on 2027-03-01 at 09:00 UTC.
import json
import keys { FakeKeys }
import server/db { Schema }
import server/scenarios { Reply, TestClient, as_user }
import server/test_db
import ./amounts { Money }
import ./database
import ./main

const admin_token: Str = "the admin's token for tests"

// The test database accepts any client, so its password is empty.
pub fn test_keys() -> FakeKeys {
  FakeKeys.with_keys([("DATABASE_URL", "".bytes), ("ADMIN_TOKEN", admin_token.bytes)])
}

pub fn with_server(scene: fn()) { test_db.run(main.main, database.Migrations.steps, scene) }

// Returns the schema of an older build, which is the migrations before the first that has these
// words. A step can't be asked for its name.
pub fn migrations_before(words: Str) -> List<db.Step> {
  steps = database.Migrations.steps
  at = steps.find_where(step => step.statement().with_placeholders().contains(words))
    else panic("a migration has those words")
  copy steps[..at]
}

pub fn with_token(name: Str, token: Str) -> TestClient {
  as_user(name).with_header("authorization", "Bearer {token}")
}

pub fn admin() -> TestClient { with_token("admin", admin_token) }

pub fn add_department(name: Str) -> Int {
  admin().post("/departments", json.object().put("name", name).finish()).int_at("id")
}

pub fn add_person(name: Str, role: Str, department_id: Int?) -> TestClient {
  body = json.object().put("name", name).put("role", role).put("department_id", department_id)
  id = admin().post("/accounts", body.finish()).int_at("id")
  with_token(name, admin().post("/accounts/{id}/token", "").text_at("token"))
}

pub fn add_supplier(name: Str, lead_days: Int, minimum_order: Money) -> Int {
  body = json.object().put("name", name).put("lead_days", lead_days)
  admin().post("/suppliers", body.put("minimum_order", minimum_order).finish()).int_at("id")
}

pub fn set_minimum(supplier_id: Int, minimum_order: Money) {
  body = json.object().put("minimum_order", minimum_order).finish()
  expect admin().patch("/suppliers/{supplier_id}", body).status() == 200
}

pub fn add_item(supplier_id: Int, name: Str, case_size: Int, case_price: Money) -> Int {
  body = json.object().put("name", name).put("case_size", case_size).put("case_price", case_price)
  admin().post("/suppliers/{supplier_id}/items", body.finish()).int_at("id")
}

// Two departments, and a supplier that takes 5 days and has a minimum of 50.
pub data Office {
  ann: TestClient,  // staff in Art
  meg: TestClient,  // Art's manager
  bob: TestClient,  // staff in Biology
  max: TestClient,  // Biology's manager
  bea: TestClient,  // the buyer
  acme: Int,
  pens: Int,   // 12 for 30
  paper: Int,  // 10 for 50
}

pub fn open_office() -> Office {
  (art, biology) = (add_department("Art"), add_department("Biology"))
  acme = add_supplier("Acme", 5, 50)
  Office {
    ann: add_person("ann", "staff", art),
    meg: add_person("meg", "manager", art),
    bob: add_person("bob", "staff", biology),
    max: add_person("max", "manager", biology),
    bea: add_person("bea", "buyer", none),
    acme,
    pens: add_item(acme, "Pens", 12, 30),
    paper: add_item(acme, "Paper", 10, 50),
  }
}

data Wanted is json.Json { item_id: Int, quantity: Int }

// Each line is an item and a quantity.
pub fn ask(person: TestClient, need_by: Str, lines: [(Int, Int)]) -> Reply {
  wanted = lines.map(((item_id, quantity)) => Wanted { item_id, quantity })
  person.post("/requests", json.object().put("need_by", need_by).put("lines", wanted).finish())
}

// Sends a request's approve, reject or cancel.
pub fn act(person: TestClient, action: Str, request_id: Int) -> Reply {
  person.post("/requests/{request_id}/{action}", "")
}

pub fn reschedule(person: TestClient, request_id: Int, need_by: Str) -> Reply {
  person.patch("/requests/{request_id}", json.object().put("need_by", need_by).finish())
}

// Submits a request that the admin then approves, and returns its id.
pub fn approved(person: TestClient, need_by: Str, lines: [(Int, Int)]) -> Int {
  id = ask(person, need_by, lines).int_at("id")
  expect act(admin(), "approve", id).status() == 200
  id
}

pub fn order_now(supplier_id: Int) -> Reply { admin().post("/suppliers/{supplier_id}/orders", "") }

pub fn order_count() -> Int { admin().get("/orders").int_at("items.size") }

// Returns the unordered, on-order and dropped units of a request's first line.
pub fn progress(request_id: Int) -> List<Int> {
  reply = admin().get("/requests/{request_id}")
  ["unordered", "on_order", "dropped"].map(name => reply.int_at("lines.0.{name}"))
}

data Arrived is json.Json { item_id: Int, units: Int }

// Each line is an item and a number of units.
pub fn deliver(buyer: TestClient, order_id: Int, reference: Str, lines: [(Int, Int)]) -> Reply {
  arrived = lines.map(((item_id, units)) => Arrived { item_id, units })
  body = json.object().put("reference", reference).put("lines", arrived).finish()
  buyer.post("/orders/{order_id}/deliveries", body)
}

pub fn received(request_id: Int) -> Int {
  admin().get("/requests/{request_id}").int_at("lines.0.received")
}

pub fn close_order(buyer: TestClient, order_id: Int, reorder: Bool) -> Reply {
  buyer.post("/orders/{order_id}/close", json.object().put("reorder", reorder).finish())
}

// Ann's 7 pens are on order 1, which is for one case, since the supplier now has no minimum.
pub fn open_with_seven_ordered() -> Office {
  office = open_office()
  set_minimum(office.acme, 0)
  _ = approved(office.ann, "2027-03-31", [(office.pens, 7)])
  expect order_now(office.acme).int_at("id") == 1
  office
}

pub fn open_with_five_in_stock() -> Office {
  office = open_with_seven_ordered()
  expect deliver(office.bea, 1, "A", [(office.pens, 12)]).int_at("id") == 1
  office
}

pub data Listed<T> { items: List<T>, next: Text? }
pub Listed<T: json.Json> is json.Json

// Describes each item on the first page of a list, by the values of some of its fields.
pub fn listed(person: TestClient, path: Str, fields: [Str]) -> List<Text> {
  reply = person.get(path)
  List.filled_by(reply.int_at("items.size"), at => {
    fields.map(field => reply.json_at("items.{at}.{field}").replace("\"", "")).join(" ")
  })
}

pub fn in_stock() -> List<Text> { listed(admin(), "/stock", ["units", "item", "value"]) }

pub fn write_off(buyer: TestClient, item_id: Int, units: Int, reason: Str = "Lost") -> Reply {
  body = json.object().put("item_id", item_id).put("units", units).put("reason", reason)
  buyer.post("/write-offs", body.finish())
}
