import keys { KeyChecks }
import tasks
import server/scenarios { Reply, TestClient }
import ./helpers {
  Office, act, add_item, add_supplier, admin, approved, ask, deliver, open_office, order_now,
  progress, test_keys, with_server,
}

with scenarios
with Keys, KeyChecks = test_keys()

test "an order pools what's approved for its supplier into whole cases" {
  with_server(() => {
    Office { ann, meg, bob, bea, acme, pens, .. } = open_office()
    nails = add_item(add_supplier("Bolt", 1, 0), "Nails", 100, 5)
    first = approved(ann, "2027-03-20", [(pens, 7)])
    second = approved(bob, "2027-03-25", [(pens, 8), (nails, 1)])
    undecided = ask(ann, "2027-03-20", [(pens, 20)]).int_at("id")
    expect act(ann, "cancel", approved(ann, "2027-03-20", [(pens, 20)])).status() == 200

    expect meg.post("/suppliers/{acme}/orders", "").status() == 403
    order = order_now(acme)
    expect order.text_at("expected_on") == "2027-03-06" and order.json_at("total") == "60.00"
    expect order.json_at("lines")
      == concat([
        `[{"item_id":1,"item":"Pens","cases":2,"case_size":12,"case_price":30.00,`,
        `"assigned":15,"surplus":9,"received":0}]`,
      ]).utf8_lossy()

    expect progress(first) == [0, 7, 0] and progress(undecided) == [20, 0, 0]
    expect bob.get("/requests/{second}").int_at("lines.1.unordered") == 1
    expect order_now(acme).text_at("code") == "nothing_to_order" and order_now(9).status() == 404
    expect bea.get("/orders?status=open&supplier_id={acme}").int_at("items.size") == 1
  })
}

test "an order is made up to the minimum, and keeps its prices" {
  with_server(() => {
    Office { ann, bea, acme, pens, .. } = open_office()
    _ = approved(ann, "2027-03-20", [(pens, 3)])
    id = order_now(acme).int_at("id")
    expect bea.patch("/items/{pens}", `{"case_size":6,"case_price":99}`).status() == 200
    order = bea.get("/orders/{id}")
    expect order.int_at("lines.0.surplus") == 21 and order.json_at("total") == "60.00"
  })
}

test "when two orders and a cancel race, the units are ordered once or not at all" {
  with_server(() => {
    Office { ann, bea, acme, pens, .. } = open_office()
    id = approved(ann, "2027-03-20", [(pens, 3)])
    statuses = tasks.map_index(3, i => {
      reply = if i == 0 { act(ann, "cancel", id) } else { order_now(acme) }
      reply.status()
    })

    is_ordered = statuses.has(201)
    expect statuses[0] == 200 and ann.get("/requests/{id}").text_at("status") == "canceled"
    expect statuses.count(status => status == 409) == if is_ordered { 1 } else { 2 }
    expect progress(id) == if is_ordered { [0, 3, 0] } else { [0, 0, 3] }
    expect bea.get("/orders").int_at("items.size") == if is_ordered { 1 } else { 0 }
  })
}

// ## Making up a minimum with what's available

data Shop { ann: TestClient, meg: TestClient, id: Int, pens: Int, paper: Int, ink: Int }

fn open_shop() -> Shop {
  Office { ann, meg, .. } = open_office()
  id = add_supplier("Shop", 5, 100)
  pens = add_item(id, "Pens", 12, 1)
  paper = add_item(id, "Paper", 5, 30)
  Shop { ann, meg, id, pens, paper, ink: add_item(id, "Ink", 1, 11) }
}

fn discontinue(item_id: Int) {
  expect admin().patch("/items/{item_id}", `{"is_available":false}`).status() == 200
}

// Returns each line's item, cases, assigned units and surplus.
fn lines_of(order: Reply) -> List<(Text, Int, Int, Int)> {
  List.filled_by(
    order.int_at("lines.size"),
    at => (
      order.text_at("lines.{at}.item"),
      order.int_at("lines.{at}.cases"),
      order.int_at("lines.{at}.assigned"),
      order.int_at("lines.{at}.surplus"),
    ),
  )
}

test "a minimum is made up with an available item of the order, though others cost less" {
  with_server(() => {
    Shop { ann, id, pens, paper, .. } = open_shop()
    _ = approved(ann, "2027-03-31", [(pens, 2), (paper, 5)])
    discontinue(pens)
    order = order_now(id)
    expect lines_of(order) == [("Pens", 1, 2, 10), ("Paper", 4, 5, 15)]
    expect order.json_at("total") == "121.00"
  })
}

test "if none of the order's items is available, another gets a line that's all surplus" {
  with_server(() => {
    Shop { ann, meg, id, pens, ink, .. } = open_shop()
    _ = approved(ann, "2027-03-31", [(pens, 2)])
    discontinue(pens)
    order = order_now(id)
    expect lines_of(order) == [("Pens", 1, 2, 10), ("Ink", 9, 0, 9)]
    expect order.json_at("total") == "100.00"

    cases = admin().get("/orders/1/items/{ink}/cases")
    expect cases.int_at("items.size") == 9
    for at in 0..9 {
      expect cases.json_at("items.{at}.contents") == "[]"
        and cases.int_at("items.{at}.surplus") == 1
    }

    expect deliver(admin(), 1, "A", [(pens, 12), (ink, 9)]).status() == 201
    expect admin().get("/orders/1").text_at("status") == "delivered"
    expect meg.get("/charges").json_at("departments.0.total") == "0.16"
    expect admin().get("/charges").json_at("surplus") == "99.84"
  })
}

test "if nothing of the supplier's is available, the order's own items make it up" {
  with_server(() => {
    Shop { ann, id, pens, paper, ink, .. } = open_shop()
    _ = approved(ann, "2027-03-31", [(pens, 2)])
    for item in [pens, paper, ink] { discontinue(item) }
    expect lines_of(order_now(id)) == [("Pens", 100, 2, 1198)]
  })
}

test "an urgent approval goes by what's available then, and a tie goes to the older item" {
  with_server(() => {
    Shop { ann, meg, pens, paper, .. } = open_shop()
    request = ask(ann, "2027-03-06", [(pens, 2)]).int_at("id")
    discontinue(pens)
    expect admin().patch("/items/{paper}", `{"case_price":33}`).status() == 200
    expect act(meg, "approve", request).status() == 200

    order = admin().get("/orders/1")
    expect lines_of(order) == [("Pens", 1, 2, 10), ("Paper", 3, 0, 15)]
    expect order.json_at("total") == "100.00"
  })
}
