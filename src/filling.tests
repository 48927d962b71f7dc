import keys { KeyChecks }
import server/scenarios { TestClient }
import ./helpers {
  Office, act, admin, approved, ask, close_order, deliver, in_stock, listed, open_office,
  open_with_five_in_stock, open_with_seven_ordered, order_now, progress, received, set_minimum,
  test_keys, with_server,
}

with scenarios
with Keys, KeyChecks = test_keys()

// Describes each as its requester, units, charge, delivery and order.
fn from_stock(person: TestClient) -> List<Text> {
  fields = ["requester", "units", "charge", "delivery_id", "order_id"]
  listed(person, "/hand-outs?from_stock=true", fields)
}

fn order_count() -> Int { admin().get("/orders").int_at("items.size") }

test "a request is filled from stock when it's approved, and nothing is bought" {
  with_server(() => {
    Office { bob, max, bea, pens, .. } = open_with_five_in_stock()
    id = ask(bob, "2027-03-03", [(pens, 3)]).int_at("id")
    expect in_stock() == ["5 Pens 12.50"]

    expect act(max, "approve", id).int_at("lines.0.received") == 3 and order_count() == 1
    expect from_stock(bob) == ["bob 3 7.50 1 1"] and in_stock() == ["2 Pens 5.00"]
    expect listed(bea, "/hand-outs", ["requester", "from_stock"]) == ["ann false", "bob true"]
    expect listed(bea, "/hand-outs?from_stock=false", ["requester"]) == ["ann"]
    expect max.get("/stock").status() == 403

    refused = act(bob, "cancel", id)
    expect refused.status() == 409 and refused.text_at("code") == "nothing_to_cancel"
  })
}

test "only what stock lacks is ordered, and the earlier order is shown as it was" {
  with_server(() => {
    Office { bob, bea, pens, .. } = open_with_five_in_stock()
    paths = ["/orders/1", "/orders/1/items/{pens}/cases", "/orders/1/deliveries"]
    before = paths.map(path => bea.get(path).body)
    id = approved(bob, "2027-03-03", [(pens, 17)])
    expect from_stock(bob) == ["bob 5 12.50 1 1"] and in_stock().is_empty()
    expect progress(id) == [0, 12, 0] and paths.map(path => bea.get(path).body) == before

    for (order, expected) in [(1, [1, 7, 5]), (2, [1, 12, 0])] {
      shown = bea.get("/orders/{order}")
      expect ["cases", "assigned", "surplus"].map(name => shown.int_at("lines.0.{name}"))
        == expected
    }
  })
}

test "surplus goes to the earliest date as it arrives, even if its item is discontinued" {
  with_server(() => {
    Office { ann, bob, bea, pens, .. } = open_with_seven_ordered()
    later = approved(ann, "2027-03-31", [(pens, 4)])
    sooner = approved(bob, "2027-03-21", [(pens, 4)])
    expect bea.patch("/items/{pens}", `{"is_available":false}`).status() == 200
    expect deliver(bea, 1, "A", [(pens, 7)]).status() == 201
    expect progress(later) == [4, 0, 0] and progress(sooner) == [4, 0, 0]

    rest = deliver(bea, 1, "B", [(pens, 5)])
    expect rest.int_at("lines.0.surplus") == 5 and rest.json_at("lines.0.surplus_charge") == "12.50"
    expect from_stock(bea) == ["bob 4 10.00 2 1", "ann 1 2.50 2 1"] and in_stock().is_empty()
    expect listed(bea, "/waiting", ["requester", "units"]) == ["ann 3"]
    expect act(ann, "cancel", later).status() == 200
    expect received(later) == 1 and progress(later) == [0, 0, 3] and in_stock().is_empty()
  })
}

test "stock leaves in the order that it was delivered, at its own order's price" {
  with_server(() => {
    Office { ann, bob, bea, acme, pens, .. } = open_office()
    set_minimum(acme, 0)
    for (price, units) in [(10, 7), (36, 10)] {
      expect bea.patch("/items/{pens}", "\{\"case_price\":{price}}").status() == 200
      _ = approved(ann, "2027-03-31", [(pens, units)])
      expect order_now(acme).status() == 201
    }

    for order in [2, 1] {
      expect deliver(bea, order, "A", [(pens, 12)]).status() == 201
    }

    expect in_stock() == ["7 Pens 10.17"]
    for units in [3, 1] { _ = approved(bob, "2027-03-31", [(pens, units)]) }
    expect from_stock(bob) == ["bob 2 6.00 1 2", "bob 1 0.83 2 1", "bob 1 0.84 2 1"]
    expect in_stock() == ["3 Pens 2.50"]
  })
}

test "units on order take no stock until their order is closed to reorder" {
  with_server(() => {
    Office { bob, bea, pens, .. } = open_with_seven_ordered()
    id = approved(bob, "2027-03-03", [(pens, 4)])
    expect deliver(bea, 1, "A", [(pens, 12)]).status() == 201
    expect in_stock() == ["5 Pens 12.50"] and progress(id) == [0, 4, 0]

    expect close_order(bea, 2, reorder: true).status() == 200
    expect from_stock(bob) == ["bob 4 10.00 1 1"] and in_stock() == ["1 Pens 2.50"]
    expect order_count() == 2 and progress(id) == [0, 0, 0]
  })
}

test "what's undecided, rejected, canceled or dropped takes no stock" {
  with_server(() => {
    Office { bob, max, bea, acme, pens, .. } = open_with_seven_ordered()
    canceled = approved(bob, "2027-03-03", [(pens, 1)])
    _ = approved(bob, "2027-03-03", [(pens, 1)])
    expect act(bob, "cancel", canceled).status() == 200
    rejected = ask(bob, "2027-03-03", [(pens, 1)]).int_at("id")
    expect ask(bob, "2027-03-03", [(pens, 1)]).status() == 201

    expect deliver(bea, 1, "A", [(pens, 12)]).status() == 201
    expect act(max, "reject", rejected).status() == 200
    expect close_order(bea, 2, reorder: true).status() == 200
    expect close_order(bea, 3, reorder: false).status() == 200
    expect in_stock() == ["5 Pens 12.50"] and order_now(acme).status() == 409
  })
}
