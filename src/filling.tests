import json { Json }
import keys { KeyChecks }
import random
import tasks
import server/scenarios { TestClient, wait }
import ./amounts { Money }
import ./helpers {
  Listed, Office, act, admin, approved, ask, close_order, deliver, in_stock, listed, open_office,
  open_with_five_in_stock, open_with_seven_ordered, order_count, order_now, progress, received,
  set_minimum, test_keys, with_server, write_off,
}

with scenarios
with Keys, KeyChecks = test_keys()

// Describes each as its requester, units, charge, delivery and order.
fn from_stock(person: TestClient) -> List<Text> {
  fields = ["requester", "units", "charge", "delivery_id", "order_id"]
  listed(person, "/hand-outs?from_stock=true", fields)
}

test "a request is filled from stock when it's approved, and nothing is bought" {
  with_server(() => {
    Office { bob, max, bea, pens, .. } = open_with_five_in_stock()
    id = ask(bob, "2027-03-03", [(pens, 3)]).int_at("id")
    expect in_stock() == ["5 Pens 12.50"]

    expect act(max, "approve", id).int_at("lines.0.received") == 3 and order_count() == 1
    expect from_stock(bob) == ["bob 3 7.50 1 1"] and in_stock() == ["2 Pens 5.00"]
    expect listed(bea, "/hand-outs", ["requester", "from_stock"]) == ["ann false", "bob true"]
    expect listed(bea, "/hand-outs?from_stock=false", ["requester"]) == ["ann"]
    expect max.get("/stock").status() == 403

    refused = act(bob, "cancel", id)
    expect refused.status() == 409 and refused.text_at("code") == "nothing_to_cancel"
  })
}

test "only what stock lacks is ordered, and the earlier order is shown as it was" {
  with_server(() => {
    Office { bob, bea, pens, .. } = open_with_five_in_stock()
    paths = ["/orders/1", "/orders/1/items/{pens}/cases", "/orders/1/deliveries"]
    before = paths.map(path => bea.get(path).body)
    id = approved(bob, "2027-03-03", [(pens, 17)])
    expect from_stock(bob) == ["bob 5 12.50 1 1"] and in_stock().is_empty()
    expect progress(id) == [0, 12, 0] and paths.map(path => bea.get(path).body) == before

    for (order, expected) in [(1, [1, 7, 5]), (2, [1, 12, 0])] {
      shown = bea.get("/orders/{order}")
      expect ["cases", "assigned", "surplus"].map(name => shown.int_at("lines.0.{name}"))
        == expected
    }
  })
}

test "surplus goes to the earliest date as it arrives, even if its item is discontinued" {
  with_server(() => {
    Office { ann, bob, bea, pens, .. } = open_with_seven_ordered()
    later = approved(ann, "2027-03-31", [(pens, 4)])
    sooner = approved(bob, "2027-03-21", [(pens, 4)])
    expect bea.patch("/items/{pens}", `{"is_available":false}`).status() == 200
    expect deliver(bea, 1, "A", [(pens, 7)]).status() == 201
    expect progress(later) == [4, 0, 0] and progress(sooner) == [4, 0, 0]

    rest = deliver(bea, 1, "B", [(pens, 5)])
    expect rest.int_at("lines.0.surplus") == 5 and rest.json_at("lines.0.surplus_charge") == "12.50"
    expect from_stock(bea) == ["bob 4 10.00 2 1", "ann 1 2.50 2 1"] and in_stock().is_empty()
    expect listed(bea, "/waiting", ["requester", "units"]) == ["ann 3"]
    expect act(ann, "cancel", later).status() == 200
    expect received(later) == 1 and progress(later) == [0, 0, 3] and in_stock().is_empty()
  })
}

test "stock leaves in the order that it was delivered, at its own order's price" {
  with_server(() => {
    Office { ann, bob, bea, acme, pens, .. } = open_office()
    set_minimum(acme, 0)
    for (price, units) in [(10, 7), (36, 10)] {
      expect bea.patch("/items/{pens}", "\{\"case_price\":{price}}").status() == 200
      _ = approved(ann, "2027-03-31", [(pens, units)])
      expect order_now(acme).status() == 201
    }

    for order in [2, 1] {
      expect deliver(bea, order, "A", [(pens, 12)]).status() == 201
    }

    expect in_stock() == ["7 Pens 10.17"]
    for units in [3, 1] { _ = approved(bob, "2027-03-31", [(pens, units)]) }
    expect from_stock(bob) == ["bob 2 6.00 1 2", "bob 1 0.83 2 1", "bob 1 0.84 2 1"]
    expect in_stock() == ["3 Pens 2.50"]
  })
}

test "units on order take no stock until their order is closed to reorder" {
  with_server(() => {
    Office { bob, bea, pens, .. } = open_with_seven_ordered()
    id = approved(bob, "2027-03-03", [(pens, 4)])
    expect deliver(bea, 1, "A", [(pens, 12)]).status() == 201
    expect in_stock() == ["5 Pens 12.50"] and progress(id) == [0, 4, 0]

    expect close_order(bea, 2, reorder: true).status() == 200
    expect from_stock(bob) == ["bob 4 10.00 1 1"] and in_stock() == ["1 Pens 2.50"]
    expect order_count() == 2 and progress(id) == [0, 0, 0]
  })
}

test "what's undecided, rejected, canceled or dropped takes no stock" {
  with_server(() => {
    Office { bob, max, bea, acme, pens, .. } = open_with_seven_ordered()
    canceled = approved(bob, "2027-03-03", [(pens, 1)])
    _ = approved(bob, "2027-03-03", [(pens, 1)])
    expect act(bob, "cancel", canceled).status() == 200
    rejected = ask(bob, "2027-03-03", [(pens, 1)]).int_at("id")
    expect ask(bob, "2027-03-03", [(pens, 1)]).status() == 201

    expect deliver(bea, 1, "A", [(pens, 12)]).status() == 201
    expect act(max, "reject", rejected).status() == 200
    expect close_order(bea, 2, reorder: true).status() == 200
    expect close_order(bea, 3, reorder: false).status() == 200
    expect in_stock() == ["5 Pens 12.50"] and order_now(acme).status() == 409
  })
}

// ## Calls that come at once

data Counted is Json { units: Int, value: Money = 0, charge: Money = 0 }

// Adds up the units and the money in a list.
fn totals(path: Str) -> (Int, Money) {
  items = json.decode<Listed<Counted>>(admin().get(path).body).items
  cents = items.sum(each => each.value.units + each.charge.units)
  (items.sum(each => each.units), Money.units(cents))
}

fn check_stock_adds_up(units: Int, value: Money) {
  parts = ["/stock", "/hand-outs?from_stock=true", "/write-offs"].map(totals)
  expect parts.sum(part => part.0) == units and parts.sum(part => part.1.units) == value.units
}

test "approvals and write-offs that come at once never take the same unit" {
  with_server(() => {
    Office { bob, max, bea, pens, .. } = open_with_five_in_stock()
    ids = [2, 2, 2].map(units => ask(bob, "2027-03-31", [(pens, units)]).int_at("id"))
    head_start = each(0ms, 1ms, 3ms, 10ms)
    statuses = tasks.map_index(5, i => {
      if i < 2 { return write_off(bea, pens, 2).status() }
      wait(head_start)
      act(max, "approve", ids[i - 2]).status()
    })

    expect statuses[..2].all(status => status is 201 | 409) and statuses[2..] == [200, 200, 200]
    expect ids.sum(received) == 5 - 2 * statuses.count(status => status == 201)
    expect in_stock().is_empty()
    check_stock_adds_up(5, 12.50)
  })
}

// Stock is 9 once Ann's order has come, and three requests want 2 each. Whichever call is first,
// a request can only miss the stock by being ordered for before it has arrived.
test "whatever races a delivery, nobody is left in the pool beside its surplus" {
  set_time_limit(5m)
  var rng = random.new(each(0..12))
  delays = List.filled_by(5, _ => 500us * rng.below(8))
  with_server(() => {
    Office { ann, bob, max, bea, acme, pens, .. } = open_office()
    set_minimum(acme, 0)
    ids = [3, 2].map(units => {
      id = approved(ann, "2027-03-31", [(pens, units)])
      expect order_now(acme).status() == 201
      id
    })

    (distant, urgent) = (ask(bob, "2027-03-31", [(pens, 2)]), ask(bob, "2027-03-03", [(pens, 2)]))
    wanting = [ids[1], distant.int_at("id"), urgent.int_at("id")]
    statuses = tasks.map_index(5, i => {
      wait(delays[i])
      reply = match i {
        0 => deliver(bea, 1, "A", [(pens, 12)])
        1 => close_order(bea, 2, reorder: true)
        2 | 3 => act(max, "approve", wanting[i - 1])
        else => write_off(bea, pens, 1)
      }

      reply.status()
    })

    expect statuses[..4] == [201, 200, 200, 200] and statuses[4] is 201 | 409
    for id in wanting {
      expect progress(id) == [0, 2 - received(id), 0] and received(id) is 0 | 2
    }

    check_stock_adds_up(9, 22.50)
  })
}

test "an approval that's sent again after any fault takes stock once" {
  set_time_limit(5m)
  with_server(() => {
    Office { bob, max, pens, .. } = open_with_five_in_stock()
    id = ask(bob, "2027-03-03", [(pens, 7)]).int_at("id")
    retrying = max.with_header("idempotency-key", "k")
    _ = simulate(() => act(retrying, "approve", id))
    expect act(retrying, "approve", id).status() == 200
    expect from_stock(bob) == ["bob 5 12.50 1 1"] and progress(id) == [0, 2, 0]
  })
}
