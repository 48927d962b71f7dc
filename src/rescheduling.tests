import keys { KeyChecks }
import tasks
import time
import server/scenarios { Reply, TestClient, becomes_true, consistently, day, move_clock, wait }
import ./helpers {
  Office, act, add_person, admin, approved, ask, close_order, deliver, listed, open_office,
  order_now, progress, received, reschedule, set_minimum, test_keys, with_server,
}

with scenarios
with Keys, KeyChecks = test_keys()

// Scenes begin on 2027-03-01, and the supplier takes 5 days.
fn with_office(scene: fn(Office)) {
  with_server(() => {
    office = open_office()
    set_minimum(office.acme, 0)
    scene(office)
  })
}

fn waiting(person: TestClient) -> List<Text> {
  listed(person, "/waiting", ["requester", "order_by"])
}

fn orders() -> List<Text> { listed(admin(), "/orders", ["total", "expected_on"]) }

fn need_by(id: Int) -> Text { admin().get("/requests/{id}").text_at("need_by") }

test "an undecided request takes a new date, and is ordered by it once it's approved" {
  with_office(office => {
    Office { ann, meg, pens, .. } = office
    id = ask(ann, "2027-03-31", [(pens, 7)]).int_at("id")
    changed = reschedule(ann, id, "2027-03-21")
    expect changed.status() == 200 and changed.body == ann.get("/requests/{id}").body
    expect changed.int_at("id") == id and changed.text_at("need_by") == "2027-03-21"
    expect changed.text_at("status") == "submitted" and progress(id) == [7, 0, 0]

    expect act(meg, "approve", id).status() == 200 and waiting(ann) == ["ann 2027-03-16"]
  })
}

test "a later date keeps the approval, and puts off the order" {
  with_office(office => {
    Office { ann, meg, pens, .. } = office
    id = ask(ann, "2027-03-07", [(pens, 7)]).int_at("id")
    decided = act(meg, "approve", id)
    expect waiting(ann) == ["ann 2027-03-02"]

    expect reschedule(meg, id, "2027-03-31").body
      == decided.body.replace("2027-03-07", "2027-03-31")
    expect waiting(ann) == ["ann 2027-03-26"]
    move_clock(day)
    expect consistently(10s, () => orders().is_empty())
  })
}

test "the waiting list follows a new date, which can be sent again" {
  with_office(office => {
    Office { ann, bob, bea, pens, .. } = office
    id = approved(ann, "2027-03-31", [(pens, 7)])
    _ = approved(bob, "2027-03-21", [(pens, 7)])
    expect waiting(bea) == ["bob 2027-03-16", "ann 2027-03-26"]

    for _ in 0..2 {
      expect reschedule(ann, id, "2027-03-11").status() == 200
      expect waiting(bea) == ["ann 2027-03-06", "bob 2027-03-16"]
    }
  })
}

test "a new date can make an order on time, and leaves the order as it was" {
  with_office(office => {
    Office { ann, bea, pens, .. } = office
    id = approved(ann, "2027-03-03", [(pens, 7)])
    order = bea.get("/orders/1")
    expect listed(ann, "/waiting", ["is_late"]) == ["true"]

    expect reschedule(ann, id, "2027-03-06").status() == 200
    expect listed(ann, "/waiting", ["is_late"]) == ["false"] and progress(id) == [0, 7, 0]
    expect orders() == ["30.00 2027-03-06"] and order.int_at("lines.0.cases") == 1
    expect bea.get("/orders/1").body == order.body
  })
}

test "an earlier hand-out shows the new date, and keeps its charge" {
  with_office(office => {
    Office { ann, meg, bea, acme, pens, .. } = office
    id = approved(ann, "2027-03-31", [(pens, 7)])
    expect deliver(bea, order_now(acme).int_at("id"), "A", [(pens, 3)]).status() == 201

    expect reschedule(bea, id, "2027-04-10").status() == 200
    expect received(id) == 3 and progress(id) == [0, 4, 0]
    expect listed(ann, "/hand-outs", ["need_by", "units", "charge"]) == ["2027-04-10 3 7.50"]
    expect meg.get("/charges").json_at("departments.0.total") == "7.50"
  })
}

test "a change needs a date that hasn't passed, nothing else, and someone who sees the request" {
  with_office(office => {
    Office { ann, bob, max, pens, .. } = office
    asked = ask(ann, "2027-03-31", [(pens, 7)])
    id = asked.int_at("id")
    for date in ["2027-02-28", "2027-02-30", "0000-01-01", ""] {
      expect reschedule(ann, id, date).status() == 400
    }

    for body in [`{}`, `{"need_by":null}`, `{"need_by":"2027-03-20","note":"Red"}`] {
      expect ann.patch("/requests/{id}", body).status() == 400
    }

    for person in [bob, max, add_person("amy", "staff", 1)] {
      for date in ["2027-03-20", "2027-02-28"] {
        hidden = reschedule(person, id, date)
        expect hidden.status() == 404 and hidden.body == reschedule(person, 999, date).body
      }
    }

    expect ann.get("/requests/{id}").body == asked.body
    expect reschedule(ann, id, "2027-03-01").status() == 200 and orders().is_empty()
  })
}

test "a request that's rejected, canceled, received or given up on keeps its date" {
  with_office(office => {
    Office { ann, meg, bea, acme, pens, .. } = office
    expect act(meg, "reject", ask(ann, "2027-03-31", [(pens, 7)]).int_at("id")).status() == 200
    for _ in 0..3 {
      _ = approved(ann, "2027-03-31", [(pens, 7)])
      expect order_now(acme).status() == 201
    }

    expect act(ann, "cancel", 2).int_at("lines.0.on_order") == 7
    expect deliver(bea, 2, "A", [(pens, 7)]).status() == 201
    expect close_order(bea, 3, reorder: false).status() == 200

    for id in 1..=4 {
      for date in ["2027-04-10", "2027-03-31", "2027-02-28"] {
        refused = reschedule(ann, id, date)
        expect refused.status() == 409 and refused.text_at("code") == "nothing_to_change"
      }

      expect reschedule(ann, id, "2027-02-30").status() == 400 and need_by(id) == "2027-03-31"
    }
  })
}

test "a date that leaves no time to wait is ordered for at once, and the next on its day" {
  with_office(office => {
    Office { ann, pens, paper, .. } = office
    ids = [pens, paper].map(item => approved(ann, "2027-03-31", [(item, 7)]))
    expect reschedule(ann, ids[0], "2027-03-07").int_at("lines.0.unordered") == 7
    expect reschedule(ann, ids[1], "2027-03-06").int_at("lines.0.on_order") == 7
    expect orders() == ["50.00 2027-03-06"]

    move_clock(day)
    expect becomes_true(10s, () => orders() == ["50.00 2027-03-06", "30.00 2027-03-07"])
  })
}

test "an overdue request can be given any date but one that has passed" {
  with_office(office => {
    id = approved(office.ann, "2027-03-01", [(office.pens, 7)])
    move_clock(day)
    expect reschedule(office.ann, id, "2027-03-01").status() == 400
    expect reschedule(office.ann, id, "9999-12-31").status() == 200
    expect listed(office.ann, "/waiting", ["need_by", "is_late"]) == ["9999-12-31 false"]
  })
}

test "a date can be changed after its approver has moved or lost their role" {
  with_office(office => {
    Office { ann, meg, pens, .. } = office
    id = ask(ann, "2027-03-31", [(pens, 7)]).int_at("id")
    meg_id = act(meg, "approve", id).int_at("decided_by")
    change = each(`{"department_id":2}`, `{"role":"staff"}`)
    expect admin().patch("/accounts/{meg_id}", change).status() == 200

    expect reschedule(meg, id, "2027-03-20").status() == 404
    expect reschedule(ann, id, "2027-03-21").int_at("decided_by") == meg_id
  })
}

test "a repeated change doesn't undo a later one" {
  with_office(office => {
    id = approved(office.ann, "2027-03-31", [(office.pens, 7)])
    retrying = office.ann.with_header("idempotency-key", "k")
    expect reschedule(retrying, id, "2027-03-20").status() == 200
    expect reschedule(office.meg, id, "2027-03-25").status() == 200
    expect reschedule(retrying, id, "2027-03-20").text_at("need_by") == "2027-03-25"
  })
}

// ## Races

// Returns the statuses of two calls, which are tried with each of several head starts.
fn race(first: fn() -> Reply, second: fn() -> Reply) -> (Int, Int) {
  delay = 1ms * each(0..7)
  tasks.all(
    () => {
      wait(3ms)
      first().status()
    },
    () => {
      wait(delay)
      second().status()
    },
  )
}

fn owners_of_cases() -> List<Text> {
  order = admin().get("/orders").int_at("items.0.id")  // One that was tried again skips an id.
  listed(admin(), "/orders/{order}/items/1/cases", ["contents.0.requester"])
}

test "an approval and an urgent date that come at once still order the request" {
  with_office(office => {
    Office { ann, meg, pens, .. } = office
    id = ask(ann, "2027-03-31", [(pens, 7)]).int_at("id")
    replies = race(() => act(meg, "approve", id), () => reschedule(ann, id, "2027-03-03"))
    expect replies == (200, 200) and progress(id) == [0, 7, 0] and orders().size == 1
  })
}

test "of a cancel and an urgent date at once, the date only counts if it was first" {
  with_office(office => {
    Office { ann, meg, pens, .. } = office
    id = approved(ann, "2027-03-31", [(pens, 7)])
    (canceled, moved) = race(() => act(meg, "cancel", id), () => reschedule(ann, id, "2027-03-03"))
    expect canceled == 200 and moved is 200 | 409
    expect progress(id) == if moved == 200 { [0, 7, 0] } else { [0, 0, 7] }
    expect need_by(id) == if moved == 200 { "2027-03-03" } else { "2027-03-31" }
  })
}

test "a date that races its order is the one that the cases go by" {
  with_office(office => {
    Office { ann, bob, acme, pens, .. } = office
    id = approved(ann, "2027-03-31", [(pens, 12)])
    _ = approved(bob, "2027-03-21", [(pens, 12)])
    expect race(() => order_now(acme), () => reschedule(ann, id, "2027-03-11")) == (201, 200)
    expect owners_of_cases() == ["ann", "bob"]
  })
}

test "a date that races a short delivery leaves the cases as they were handed out" {
  with_office(office => {
    Office { ann, bob, bea, acme, pens, .. } = office
    id = approved(ann, "2027-03-31", [(pens, 12)])
    _ = approved(bob, "2027-03-21", [(pens, 12)])
    expect order_now(acme).status() == 201
    expect race(() => deliver(bea, 1, "A", [(pens, 12)]), () => reschedule(ann, id, "2027-03-11"))
      == (201, 200)

    expected = owners_of_cases()
    expect deliver(bea, 1, "B", [(pens, 12)]).status() == 201
    expect listed(bea, "/hand-outs", ["requester"]) == expected
  })
}

test "a date that races the midnight review is ordered for once, whatever fails" {
  set_time_limit(5m)
  with_office(office => {
    id = approved(office.ann, "2027-03-31", [(office.pens, 7)])
    retrying = office.ann.with_header("idempotency-key", "k")
    simulate(() => {
      move_clock(time.date(Clock.now()).start_of_day() + 24h - 2ms - Clock.now())
      _ = reschedule(retrying, id, "2027-03-07")
      wait(3s)
    })

    expect reschedule(retrying, id, "2027-03-07").status() == 200
    expect becomes_true(1m, () => progress(id) == [0, 7, 0]) and orders().size == 1
  })
}
