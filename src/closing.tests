import keys { KeyChecks }
import tasks
import server/scenarios
import ./helpers {
  Office, act, add_item, add_supplier, approved, close_order, deliver, open_office, order_now,
  progress, received, test_keys, with_server,
}

with scenarios
with Keys, KeyChecks = test_keys()

test "what a closed order still lacked goes back to the pool, or is dropped" {
  with_server(() => {
    Office { ann, bea, acme, pens, .. } = open_office()
    id = approved(ann, "2027-03-25", [(pens, 8)])
    first = order_now(acme).int_at("id")
    expect deliver(bea, first, "A", [(pens, 3)]).status() == 201
    expect bea.post("/orders/{first}/close", "\{}").status() == 400
    expect close_order(bea, first, reorder: true).text_at("status") == "closed"
    expect progress(id) == [5, 0, 0] and received(id) == 3
    expect close_order(bea, first, reorder: true).status() == 409
    expect deliver(bea, first, "B", [(pens, 1)]).status() == 409

    second = order_now(acme).int_at("id")
    expect deliver(bea, second, "A", [(pens, 1)]).status() == 201
    expect close_order(bea, second, reorder: false).status() == 200
    expect progress(id) == [0, 0, 4] and received(id) == 4
    expect bea.get("/waiting").int_at("items.size") == 0
    expect bea.get("/charges").json_at("departments.0.total") == "10.00"
  })
}

test "what's overdue is reordered at once, unless its request was canceled" {
  with_server(() => {
    Office { ann, bob, bea, pens, .. } = open_office()
    nails = add_item(add_supplier("Bolt", 1, 0), "Nails", 100, 5)
    canceled = approved(ann, "2027-03-25", [(pens, 8), (nails, 1)])
    urgent = approved(bob, "2027-03-04", [(pens, 2)])

    // Only the nails are dropped at once.
    expect act(ann, "cancel", canceled).int_at("lines.1.dropped") == 1
    expect progress(canceled) == [0, 8, 0]

    expect close_order(bea, 1, reorder: true).status() == 200
    expect progress(canceled) == [0, 0, 8] and progress(urgent) == [0, 2, 0]
    expect bea.get("/orders/2").int_at("lines.0.assigned") == 2
  })
}

test "when a cancel races a closing, what's missing is reordered before it or not at all" {
  with_server(() => {
    Office { ann, bea, pens, .. } = open_office()
    id = approved(ann, "2027-03-04", [(pens, 7)])
    head_start = each(0ms, 1ms, 2ms, 5ms, 20ms, 1s)
    replies = tasks.map_index(2, i => {
      if i == 0 { return close_order(bea, 1, reorder: true) }
      scenarios.wait(head_start)
      act(ann, "cancel", id)
    })

    expect replies.all(reply => reply.status() == 200)
    is_reordered = bea.get("/orders").int_at("items.size") == 2
    expect progress(id) == if is_reordered { [0, 7, 0] } else { [0, 0, 7] }
    if is_reordered {
      expect close_order(bea, 2, reorder: true).status() == 200 and progress(id) == [0, 0, 7]
    }
  })
}
