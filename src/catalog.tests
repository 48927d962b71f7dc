import keys { KeyChecks }
import server/scenarios
import ./helpers {
  add_department, add_item, add_person, add_supplier, admin, close_order, open_office, test_keys,
  with_server, write_off,
}

with scenarios
with Keys, KeyChecks = test_keys()

test "anyone reads the catalog, and only buyers change it" {
  with_server(() => {
    meg = add_person("meg", "manager", add_department("Art"))
    bea = add_person("bea", "buyer", none)
    (acme, bolt) = (add_supplier("Acme", 5, 100), add_supplier("Bolt", 2, 0))
    (pens, _) = (add_item(acme, "Pens", 12, 30), add_item(bolt, "Pens", 10, 20))

    expect meg.patch("/items/{pens}", `{"case_price":1}`).status() == 403
    expect meg.patch("/suppliers/{acme}", `{"lead_days":1}`).status() == 403
    expect bea.patch("/items/{pens}", `{"case_price":31.5}`).int_at("case_size") == 12
    expect bea.patch("/suppliers/{acme}", `{"lead_days":7}`).json_at("minimum_order") == "100.00"

    listed = meg.get("/items?supplier_id={acme}")
    expect listed.int_at("items.size") == 1 and listed.json_at("items.0.case_price") == "31.50"
    expect meg.get("/suppliers").int_at("items.0.lead_days") == 7
  })
}

test "the catalog refuses what can't be ordered or told apart" {
  with_server(() => {
    acme = add_supplier("Acme", 5, 100)
    pens = add_item(acme, "Pens", 12, 30)
    for bad in [
      `{"case_size":0}`,
      `{"case_price":0}`,
      `{"case_price":1.005}`,
      `{"supplier_id":2}`,
    ] {
      expect admin().patch("/items/{pens}", bad).status() == 400
    }

    expect admin().patch("/suppliers/{acme}", `{"lead_days":-1}`).status() == 400
    again = `{"name":"Pens","case_size":1,"case_price":1}`
    expect admin().post("/suppliers/{acme}/items", again).status() == 409
    expect admin().post("/suppliers/9/items", again).status() == 404
    expect admin().post("/suppliers", `{"name":"Acme","lead_days":1,"minimum_order":0}`).status()
      == 409
  })
}

test "a path that names nothing gets 404, and a body that names no item gets 400" {
  with_server(() => {
    bea = open_office().bea
    expect bea.patch("/suppliers/999", `{"lead_days":7}`).status() == 404
    expect bea.patch("/items/999", `{"case_price":31}`).status() == 404
    expect close_order(bea, 999, reorder: true).status() == 404
    expect bea.get("/orders/999/deliveries").status() == 404

    refused = write_off(bea, 999, 1)
    expect refused.status() == 400 and refused.text_at("field") == "item_id"
  })
}
