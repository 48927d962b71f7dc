import keys { KeyChecks }
import tasks
import server/scenarios { becomes_true, consistently, day, kill, move_clock, start, wait }
import server/test_db
import ./helpers {
  Office, act, add_item, add_supplier, admin, approved, ask, open_office, order_count, progress,
  test_keys, with_server,
}

with scenarios
with Keys, KeyChecks = test_keys()

test "demand is held until its last safe day begins, and other items go on waiting" {
  with_server(() => {
    Office { ann, bob, pens, paper, .. } = open_office()
    first = approved(ann, "2027-03-10", [(pens, 7)])
    move_clock(day * 3 + 14h + 59m)  // to 23:59 on the 4th
    second = approved(bob, "2027-03-30", [(pens, 8), (paper, 1)])
    expect consistently(10s, () => order_count() == 0)

    move_clock(1m)
    expect becomes_true(10s, () => order_count() == 1)
    order = admin().get("/orders/1")
    expect order.text_at("placed_on") == "2027-03-05"
      and order.text_at("expected_on") == "2027-03-10"
    expect order.int_at("lines.size") == 1
    expect progress(first) == [0, 7, 0] and progress(second) == [0, 8, 0]

    move_clock(day * 20)
    expect becomes_true(10s, () => order_count() == 2)
    expect admin().get("/orders/2").text_at("lines.0.item") == "Paper"
  })
}

test "a request that's approved on or after its last safe day is ordered at once" {
  with_server(() => {
    Office { ann, meg, pens, .. } = open_office()
    nails = add_item(add_supplier("Bolt", 1, 0), "Nails", 100, 5)
    for (need_by, on_order) in [("2027-03-02", 1), ("2027-03-06", 1), ("2027-03-07", 0)] {
      id = ask(ann, need_by, [(pens, 1)]).int_at("id")
      expect act(meg, "approve", id).int_at("lines.0.on_order") == on_order
    }

    both = admin().get("/requests/{approved(ann, "2027-03-02", [(pens, 1), (nails, 1)])}")
    expect both.int_at("lines.0.on_order") == 1 and both.int_at("lines.1.on_order") == 1
  })
}

test "a longer lead time brings the order forward" {
  with_server(() => {
    Office { ann, bea, acme, pens, .. } = open_office()
    id = approved(ann, "2027-03-20", [(pens, 3)])
    expect bea.patch("/suppliers/{acme}", `{"lead_days":18}`).status() == 200
    expect progress(id) == [3, 0, 0]
    expect bea.patch("/suppliers/{acme}", `{"lead_days":19}`).status() == 200
    expect progress(id) == [0, 3, 0]
  })
}

test "a day that's missed is made up at the next start, but a distant date still waits" {
  with_server(() => {
    Office { ann, pens, paper, .. } = open_office()
    (soon, distant) =
      (approved(ann, "2027-03-10", [(paper, 3)]), approved(ann, "9999-12-31", [(pens, 1)]))
    kill()
    wait(day * 30)
    start([])
    expect becomes_true(10s, () => progress(soon) == [0, 3, 0])
    expect progress(distant) == [1, 0, 0]
  })
}

test "approvals that race the midnight review are ordered once, whatever crashes" {
  set_time_limit(5m)
  with_server(() => {
    Office { ann, meg, pens, .. } = open_office()
    ids = [3, 4].map(units => ask(ann, "2027-03-07", [(pens, units)]).int_at("id"))
    simulate(() => {
      move_clock(time.date(Clock.now()).start_of_day() + 24h - 2ms - Clock.now())
      _ = tasks.map(ids, id => act(meg, "approve", id))
      wait(3s)
    })

    for id in ids { _ = act(meg, "approve", id) }  // An approval may have been lost.
    expect becomes_true(1m, () => ids.map(progress) == [[0, 3, 0], [0, 4, 0]])
  })
}

test "what's approved on a copy whose clock is behind another's is still ordered at midnight" {
  with_server(() => {
    Office { ann, pens, .. } = open_office()
    with db.Pool = db.new_pool(), db.Db = test_db.of_scene() {
      // as the other would
      _ = db.execute("update review set due_at = due_at + interval '24 hours'")
    }

    id = approved(ann, "2027-03-07", [(pens, 1)])
    expect progress(id) == [1, 0, 0]
    move_clock(15h)
    expect becomes_true(10s, () => progress(id) == [0, 1, 0])
  })
}
