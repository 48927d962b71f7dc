// Steps that the scenes share. Scenes run the real server beside an empty database, on a simulated
// network, with a clock that starts on 2027-03-01 at 09:00 UTC.
import json
import keys { FakeKeys }
import server/db { Schema }
import server/scenarios { TestClient, as_user }
import server/test_db
import ./amounts { Money }
import ./database
import ./main

const admin_token: Str = "the admin's token for tests"

// The test database accepts any client, so its password is empty.
pub fn test_keys() -> FakeKeys {
  FakeKeys.with_keys([("DATABASE_URL", "".bytes), ("ADMIN_TOKEN", admin_token.bytes)])
}

pub fn with_server(scene: fn()) { test_db.run(main.main, database.Migrations.steps, scene) }

pub fn with_token(name: Str, token: Str) -> TestClient {
  as_user(name).with_header("authorization", "Bearer {token}")
}

pub fn admin() -> TestClient { with_token("admin", admin_token) }

pub fn add_department(name: Str) -> Int {
  admin().post("/departments", json.object().put("name", name).finish()).int_at("id")
}

pub fn add_person(name: Str, role: Str, department_id: Int?) -> TestClient {
  body = json.object().put("name", name).put("role", role).put("department_id", department_id)
  id = admin().post("/accounts", body.finish()).int_at("id")
  with_token(name, admin().post("/accounts/{id}/token", "").text_at("token"))
}

pub fn add_supplier(name: Str, lead_days: Int, minimum_order: Money) -> Int {
  body = json.object().put("name", name).put("lead_days", lead_days)
  admin().post("/suppliers", body.put("minimum_order", minimum_order).finish()).int_at("id")
}

pub fn add_item(supplier_id: Int, name: Str, case_size: Int, case_price: Money) -> Int {
  body = json.object().put("name", name).put("case_size", case_size).put("case_price", case_price)
  admin().post("/suppliers/{supplier_id}/items", body.finish()).int_at("id")
}
