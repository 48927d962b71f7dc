import keys { KeyChecks }
import tasks
import server/scenarios
import ./helpers {
  Office, act, add_item, add_supplier, approved, ask, open_office, order_now, progress, test_keys,
  with_server,
}

with scenarios
with Keys, KeyChecks = test_keys()

test "an order pools what's approved for its supplier into whole cases" {
  with_server(() => {
    Office { ann, meg, bob, bea, acme, pens, .. } = open_office()
    nails = add_item(add_supplier("Bolt", 1, 0), "Nails", 100, 5)
    first = approved(ann, "2027-03-20", [(pens, 7)])
    second = approved(bob, "2027-03-25", [(pens, 8), (nails, 1)])
    undecided = ask(ann, "2027-03-20", [(pens, 20)]).int_at("id")
    expect act(ann, "cancel", approved(ann, "2027-03-20", [(pens, 20)])).status() == 200

    expect meg.post("/suppliers/{acme}/orders", "").status() == 403
    order = order_now(acme)
    expect order.text_at("expected_on") == "2027-03-06" and order.json_at("total") == "60.00"
    expect order.json_at("lines")
      == concat([
        `[{"item_id":1,"item":"Pens","cases":2,"case_size":12,"case_price":30.00,`,
        `"assigned":15,"surplus":9,"received":0}]`,
      ]).utf8_lossy()

    expect progress(first) == [0, 7, 0] and progress(undecided) == [20, 0, 0]
    expect bob.get("/requests/{second}").int_at("lines.1.unordered") == 1
    expect order_now(acme).text_at("code") == "nothing_to_order" and order_now(9).status() == 404
    expect bea.get("/orders?status=open&supplier_id={acme}").int_at("items.size") == 1
  })
}

test "an order is made up to the minimum, and keeps its prices" {
  with_server(() => {
    Office { ann, bea, acme, pens, .. } = open_office()
    _ = approved(ann, "2027-03-20", [(pens, 3)])
    id = order_now(acme).int_at("id")
    expect bea.patch("/items/{pens}", `{"case_size":6,"case_price":99}`).status() == 200
    order = bea.get("/orders/{id}")
    expect order.int_at("lines.0.surplus") == 21 and order.json_at("total") == "60.00"
  })
}

test "when two orders and a cancel race, the units are ordered once or not at all" {
  with_server(() => {
    Office { ann, bea, acme, pens, .. } = open_office()
    id = approved(ann, "2027-03-20", [(pens, 3)])
    statuses = tasks.map_index(3, i => {
      reply = if i == 0 { act(ann, "cancel", id) } else { order_now(acme) }
      reply.status()
    })

    is_ordered = statuses.has(201)
    expect statuses[0] == 200 and ann.get("/requests/{id}").text_at("status") == "canceled"
    expect statuses.count(status => status == 409) == if is_ordered { 1 } else { 2 }
    expect progress(id) == if is_ordered { [0, 3, 0] } else { [0, 0, 3] }
    expect bea.get("/orders").int_at("items.size") == if is_ordered { 1 } else { 0 }
  })
}
