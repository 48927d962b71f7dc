import keys { KeyChecks }
import server/scenarios
import ./helpers { Office, admin, ask, open_office, set_minimum, test_keys, with_server }

with scenarios
with Keys, KeyChecks = test_keys()

// ## Bodies

test "a decision, a cancel or an order that has a body is refused, and isn't done in full" {
  with_server(() => {
    Office { ann, meg, bea, acme, pens, paper, .. } = open_office()
    set_minimum(acme, 0)
    expect bea.patch("/items/{paper}", `{"case_size":12,"case_price":30}`).status() == 200
    expect ask(ann, "2027-03-31", [(pens, 7), (paper, 3)]).int_at("id") == 1

    expect meg.post("/requests/1/approve", `{"lines":[{"item_id":1,"quantity":2}]}`).status() == 400
    expect meg.post("/requests/1/reject", `{"reason":"no"}`).status() == 400
    expect ann.get("/requests/1").text_at("status") == "submitted"
    expect meg.post("/requests/1/approve", `{}`).status() == 200

    for body in [`{"item_id":1}`, "junk"] {
      expect ann.post("/requests/1/cancel", body).status() == 400
    }

    expect bea.post("/suppliers/{acme}/orders", `{"item_ids":[1]}`).status() == 400
    expect bea.get("/orders").int_at("items.size") == 0
    order = bea.post("/suppliers/{acme}/orders", "")
    expect order.status() == 201 and order.json_at("total") == "60.00"
  })
}

test "a token that's asked for with a body isn't made, so the old one still works" {
  with_server(() => {
    ann = open_office().ann
    expect admin().post("/accounts/2/token", `{"expires":"2030-01-01"}`).status() == 400
    expect ann.get("/me").int_at("id") == 2
  })
}
