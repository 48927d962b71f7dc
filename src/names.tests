// Departments, suppliers and one supplier's items each need a name of their own.
import json
import keys { KeyChecks }
import sql
import server/scenarios { Reply }
import server/test_db
import ./database { Migrations }
import ./helpers {
  Office, add_person, add_supplier, admin, approved, listed, open_office, order_now, test_keys,
  with_server,
}
import ./main

with scenarios
with Keys, KeyChecks = test_keys()

type Kind = department | supplier | item

table path_of(kind: Kind) -> Str {
  :department => "/departments"
  :supplier   => "/suppliers"
  :item       => "/items"
}

fn add(kind: Kind, name: Str, supplier_id: Int = 1) -> Reply {
  named = json.object().put("name", name)
  match kind {
    :department => admin().post("/departments", named.finish())
    :supplier =>
      admin().post("/suppliers", named.put("lead_days", 5).put("minimum_order", 0).finish())
    :item => admin().post(
      "/suppliers/{supplier_id}/items",
      named.put("case_size", 12).put("case_price", 30).finish(),
    )
  }
}

fn rename(kind: Kind, id: Int, name: Str) -> Reply {
  admin().patch("{path_of(kind)}/{id}", json.object().put("name", name).finish())
}

test "a name that differs only in its capitals or the spaces around it is taken" {
  with_server(() => {
    Office { pens, paper, .. } = open_office()
    for name in ["art", " ART "] {
      expect add(:department, name).text_at("code") == "name_taken"
    }

    expect add(:department, "Art 2").status() == 201
    expect add(:supplier, "acme").status() == 409
    expect add(:item, "pens ").status() == 409
    expect rename(:item, paper, "PENS").status() == 409
    expect rename(:item, pens, "PENS").status() == 200
    expect listed(admin(), "/items", ["name"]) == ["PENS", "Paper"]
    expect add(:item, "pens", add_supplier("Bolt", 1, 0)).status() == 201
  })
}

const near_copies: Sql = """
  with named as (insert into department (name) values ('Art'), ('art')),
    supplied as (
      insert into supplier (name, lead_days, minimum_order) values ('Acme', 5, 0), ('acme', 5, 0)),
    reviewed as (insert into review values (1, now()), (2, now()))
  insert into item (supplier_id, name, case_size, case_price, is_available)
  values (1, 'Pens', 12, 30, true), (1, 'pens', 12, 30, true)
  """

fn with_near_copies(scene: fn()) {
  older = Migrations.steps[..47]  // These come before names were compared.
  test_db.run(main.main, older, inserts: [near_copies], scene)
}

test "near copies that an older build saved stay as they are, and can be used" {
  with_near_copies(() => {
    expect listed(admin(), "/departments", ["name"]) == ["Art", "art"]
    expect listed(admin(), "/items", ["name"]) == ["Pens", "pens"]
    expect admin().patch("/items/2", `{"case_price":31}`).status() == 200
    expect admin().patch("/suppliers/2", `{"lead_days":4}`).status() == 200
    _ = approved(add_person("ann", "staff", 2), "2027-03-31", [(2, 7)])
    expect order_now(1).json_at("total") == "31.00"

    expect add(:department, "ART").text_at("code") == "name_taken"
    expect add(:item, "PENS").status() == 409
  })
}
