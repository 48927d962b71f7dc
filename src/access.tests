import keys { KeyChecks }
import tasks
import server/access_test { Customer }
import server/request_search
import server/scenarios { served_routes, wait }
import ./helpers {
  Office, approved, open_office, act, add_department, add_item, add_person, add_supplier, admin,
  ask, close_order, deliver, order_now, reschedule, test_keys, with_server, write_off,
}
import ./writes { Write, prepare_writes, writes }

with scenarios
with Keys, KeyChecks = test_keys()

// Leaves a department with requests at each stage, an open order and a closed one. Its supplier
// has an item in stock.
fn set_up_department(name: Str) -> Customer {
  department = add_department(name)
  manager = add_person("{name} manager", "manager", department)
  staff = add_person("{name} staff", "staff", department)
  buyer = add_person("buyer {department}", "buyer", none)
  supplier = add_supplier("Supplier {department}", 5, 50)
  item = add_item(supplier, "Pens", 2, 30)
  retired = `{"name":"Ink","case_size":1,"case_price":1,"is_available":false}`
  expect buyer.post("/suppliers/{supplier}/items", retired).status() == 201

  moved = ask(staff, "2027-03-20", [(item, 3)]).int_at("id")
  expect reschedule(staff, moved, "2027-03-21").status() == 200

  for is_closed in [true, false] {
    expect act(manager, "approve", ask(staff, "2027-03-20", [(item, 3)]).int_at("id")).status()
      == 200
    order = order_now(supplier).int_at("id")
    expect deliver(buyer, order, "A", [(item, 1)]).status() == 201
    expect buyer.get("/orders/{order}/items/{item}/cases").status() == 200
    if is_closed {
      expect close_order(buyer, order, reorder: true).status() == 200
    }
  }

  spare = add_item(supplier, "Tape", 5, 50)
  _ = approved(staff, "2027-03-20", [(spare, 1)])
  expect deliver(buyer, order_now(supplier).int_at("id"), "A", [(spare, 5)]).status() == 201
  expect write_off(buyer, spare, 1).status() == 201

  ids = [1, 2, 3, 4].map(units => ask(staff, "2027-03-20", [(item, units)]).int_at("id"))
  for at, action in ["cancel", "reject", "approve"] {
    expect act(manager, action, ids[at]).status() == 200
  }

  Customer {
    people: [manager, staff],
    staff: [admin(), buyer],
    staff_only: [
      "/accounts/*",
      "/orders/*",
      "/stock",
      "/write-offs",
      "POST /departments",
      "POST PATCH /suppliers/*",
      "PATCH /items/*",
    ],
    refused: [
      (staff, "/charges"),
      (staff, "/requests/:id/* except /requests/:id /requests/:id/cancel"),
      (buyer, "/requests/:id/* except /requests/:id /requests/:id/cancel"),
      (buyer, "/accounts/*"),
    ],
  }
}

// This finds each route by itself, including any that's added later.
test "each route keeps departments apart" {
  set_time_limit(10m)
  access_test.run(with_server, set_up_department, [
    :shared("GET /departments"),
    :shared("GET /suppliers"),
    :shared("GET /items"),
    :shared_input("POST /requests", "item_id"),
  ])
}

// A request that broke one of the database's rules would get a 500.
test "no run of requests breaks a rule" (seed: request_search.Seed) {
  set_time_limit(10m)
  request_search.run(with_server, seed, set_up_department)
}

// ## Losing access during a call

type Loss = kept | demoted | token_ended | token_replaced

// A new admin begins a write, and suffers the loss while its body is on the way.
fn status_after(loss: Loss, write: Write) -> Int {
  ada = add_person("ada", "admin", 1)
  account = "/accounts/{ada.get("/me").int_at("id")}"
  (reply, _) = tasks.all(
    () => ada.with_slow_body(1s).call(write.method(), write.path, write.body),
    () => {
      wait(500ms)
      match loss {
        :kept => {}
        :demoted =>
          expect admin().patch(account, `{"role":"staff","department_id":2}`).status() == 200
        :token_ended => expect admin().delete("{account}/token").status() == 204
        :token_replaced => expect admin().post("{account}/token", "").status() == 201
      }
    },
  )

  reply.status()
}

test "every write goes by its caller's token and role as they are when it's saved" {
  with_server(() => {
    prepare_writes()
    served = served_routes().filter(((method, _)) => method != "GET")
    expect served.map(((method, path)) => "{method} {path}").sorted()
      == writes.map(write => "{write.route}").sorted()

    for write in writes {
      expect status_after(:token_ended, write) == 401
      expect status_after(:token_replaced, write) == 401
      expect status_after(:demoted, write) == (write.refusal else 201)
      expect status_after(:kept, write) is 200 | 201 | 204
    }
  })
}
