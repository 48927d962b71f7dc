import keys { KeyChecks }
import random
import tasks
import time
import server/scenarios { Reply, becomes_true, day, move_clock, wait }
import server/test_db
import ./helpers {
  Office, act, add_item, add_person, add_supplier, admin, approved, ask, close_order, deliver,
  listed, open_office, order_now, progress, reschedule, set_minimum, test_keys, with_server,
  write_off,
}
import ./writes { prepare_writes, writes }

with scenarios
with Keys, KeyChecks = test_keys()

// Has the first supplier's lock for a second, as a large order would. `meanwhile` begins during it.
fn while_acme_is_busy<R: Copy + Owned>(meanwhile: concurrent fn() -> R) -> R {
  (_, result) = tasks.all(
    () => {
      with db.Pool = db.new_pool(), db.Db = test_db.of_scene() {
        db.transaction_no_retry(tx => {
          supplier_or_404(edit tx, 1)
          wait(1s)
        })
      }
    },
    () => {
      wait(100ms)
      meanwhile()
    },
  )

  result
}

// Returns whether a call had to wait. It has to succeed either way.
fn waits(call: fn() -> Reply) -> Bool {
  began = Clock.now()
  expect call().status() is 200 | 201 | 204
  Clock.now() - began > 300ms
}

// These read nothing that a supplier's lock covers, but for whether an item is available.
const without_supplier: List<Str> = [
  "POST /departments",
  "POST /accounts",
  "PATCH /accounts/:id",
  "POST /accounts/:id/token",
  "DELETE /accounts/:id/token",
  "POST /suppliers",
  "POST /requests",
]

test "every other write waits for its supplier's lock, and then succeeds" {
  with_server(() => {
    prepare_writes()
    ada = add_person("ada", "admin", 1)
    for write in writes {
      expect while_acme_is_busy(() => waits(() => ada.call(write.method(), write.path, write.body)))
        == not without_supplier.has(write.route)
    }
  })
}

test "a request waits for each of its suppliers, and for no other" {
  with_server(() => {
    Office { ann, meg, pens, .. } = open_office()
    nails = add_item(add_supplier("Bolt", 1, 0), "Nails", 100, 5)
    apart = ask(ann, "2027-03-02", [(nails, 1)]).int_at("id")
    both = ask(ann, "2027-03-02", [(nails, 1), (pens, 1)]).int_at("id")
    expect not while_acme_is_busy(() => waits(() => act(meg, "approve", apart)))
    expect while_acme_is_busy(() => waits(() => act(meg, "approve", both)))
  })
}

test "reading doesn't wait, though more writes are waiting than there are connections" {
  with_server(() => {
    Office { ann, bea, pens, .. } = open_office()
    id = approved(ann, "2027-03-31", [(pens, 1)])
    waited = while_acme_is_busy(() => tasks.map_index(21, i => {
      if i < 20 { return waits(() => reschedule(ann, id, "2027-03-30")) }
      wait(200ms)
      waits(() => bea.get("/waiting"))
    }))

    expect waited == List.filled(20, true) + [false]
  })
}

test "writes whose bodies are slow to come don't hold up others" {
  with_server(() => {
    Office { ann, pens, .. } = open_office()
    waited = tasks.map_index(21, i => {
      if i < 20 {
        return waits(() => ask(ann.with_slow_body(1s), "2027-03-31", [(pens, 1)]))
      }

      wait(200ms)
      waits(() => ask(ann, "2027-03-31", [(pens, 1)]))
    })

    expect waited == List.filled(20, true) + [false]
  })
}

test "the daily review waits for its lock, and goes by what was saved before it" {
  with_server(() => {
    Office { ann, meg, pens, paper, .. } = open_office()
    ids = [pens, paper].map(item => approved(ann, "2027-03-07", [(item, 1)]))
    move_clock(14h + 59m)
    wait(time.date(Clock.now()).start_of_day() + day - 200ms - Clock.now())
    expect while_acme_is_busy(() => act(meg, "cancel", ids[0]).status()) == 200
    expect becomes_true(10s, () => ids.map(progress) == [[0, 0, 1], [0, 1, 0]])
  })
}

test "an urgent approval that's ahead of the daily review doesn't wait for it" {
  with_server(() => {
    Office { ann, meg, pens, paper, .. } = open_office()
    (due, urgent) = (approved(ann, "2027-03-07", [(pens, 1)]), ask(ann, "2027-03-02", [(paper, 1)]))
    move_clock(14h + 59m)
    wait(time.date(Clock.now()).start_of_day() + day - 200ms - Clock.now())
    expect while_acme_is_busy(() => act(meg, "approve", urgent.int_at("id")).status()) == 200
    expect progress(due) == [0, 1, 0] and listed(admin(), "/orders", ["id"]) == ["1"]
  })
}

// ## Accounts

test "a manager who's demoted while an approval waits loses their role only after it" {
  with_server(() => {
    Office { ann, meg, pens, .. } = open_office()
    id = ask(ann, "2027-03-31", [(pens, 1)]).int_at("id")
    waited = while_acme_is_busy(
      () => tasks.all(
        () => waits(() => act(meg, "approve", id)),
        () => {
          wait(100ms)
          waits(() => admin().patch("/accounts/3", `{"role":"staff"}`))
        },
      )
    )

    expect waited == (true, true)
  })
}

test "of two admins who demote each other at once, only one does" {
  with_server(() => {
    _ = helpers.add_department("Art")
    admins = ["ada", "abe"].map(name => add_person(name, "admin", 1))
    delay = 500us * each(0..4)
    statuses = tasks.map_index(2, i => {
      wait(delay * i)
      admins[i].patch("/accounts/{3 - i}", `{"role":"staff"}`).status()
    })

    expect statuses.sorted() == [200, 403]
  })
}

// ## As if one at a time

// Order 1 has request 1's 7 pens and 3 paper, and its paper has come. Request 2 is in the pool, and
// request 3 is undecided.
fn open_with_work_to_do() -> Office {
  office = open_office()
  Office { ann, bob, bea, acme, pens, paper, .. } = office
  set_minimum(acme, 0)
  _ = approved(ann, "2027-03-20", [(pens, 7), (paper, 3)])
  expect deliver(bea, order_now(acme).int_at("id"), "Paper", [(paper, 10)]).status() == 201
  _ = approved(bob, "2027-03-15", [(pens, 4)])
  expect ask(bob, "2027-03-10", [(pens, 2), (paper, 5)]).status() == 201
  office
}

const change_count = 14

fn send_change(office: Office, which: Int) -> Int {
  Office { max, bea, acme, pens, paper, .. } = office
  reply = match which {
    0 => act(max, "approve", 3)
    1 => act(max, "reject", 3)
    2 => act(bea, "cancel", 3)
    3 => act(bea, "cancel", 1)
    4 => reschedule(bea, 3, "2027-03-02")
    5 => reschedule(bea, 2, "2027-03-02")
    6 => order_now(acme)
    7 => deliver(bea, 1, "Pens", [(pens, 12)])
    8 => close_order(bea, 1, reorder: true)
    9 => write_off(bea, paper, 4)
    10 => bea.patch("/suppliers/{acme}", `{"lead_days":15}`)
    11 => bea.patch("/suppliers/{acme}", `{"minimum_order":100}`)
    12 => bea.patch("/items/{pens}", `{"case_size":3}`)
    else => bea.patch("/items/{pens}", `{"case_price":9}`)
  }

  reply.status()
}

// Returns the calls' statuses, and what they left.
fn outcome(send: fn(Office) -> List<Int>) -> List<Text> {
  var seen = List<Text>()
  with_server(() => {
    seen.push("{send(open_with_work_to_do())}")
    seen.append(listed(admin(), "/requests", ["status", "need_by", "lines"]))
    for list in ["suppliers", "items", "orders", "waiting", "hand-outs", "stock", "write-offs"] {
      seen.push(admin().get("/{list}").body)
    }
  })

  seen
}

// A change that read anything before it had its lock would miss what those ahead of it went on to
// save.
test "changes that wait together end just as they would one after another" {
  set_time_limit(10m)
  var rng = random.new(each(0..20))
  changes = List.filled_by(7, _ => rng.below(change_count))
  in_a_row = outcome(office => changes.map(which => send_change(office, which)))
  together = outcome(office => while_acme_is_busy(() => tasks.map_index(changes.size, i => {
    wait(50ms * i)
    send_change(office, changes[i])
  })))

  expect together == in_a_row
}
