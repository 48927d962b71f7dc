import keys { KeyChecks }
import server/access_test { Customer }
import server/request_search
import server/scenarios
import ./helpers {
  act, add_department, add_item, add_person, add_supplier, admin, ask, close_order, deliver,
  order_now, test_keys, with_server,
}

with scenarios
with Keys, KeyChecks = test_keys()

// Leaves a department with requests at each stage, an open order and a closed one.
fn set_up_department(name: Str) -> Customer {
  department = add_department(name)
  manager = add_person("{name} manager", "manager", department)
  staff = add_person("{name} staff", "staff", department)
  buyer = add_person("buyer {department}", "buyer", none)
  supplier = add_supplier("Supplier {department}", 5, 50)
  item = add_item(supplier, "Pens", 2, 30)
  retired = `{"name":"Ink","case_size":1,"case_price":1,"is_available":false}`
  expect buyer.post("/suppliers/{supplier}/items", retired).status() == 201

  for is_closed in [true, false] {
    expect act(manager, "approve", ask(staff, "2027-03-20", [(item, 3)]).int_at("id")).status()
      == 200
    order = order_now(supplier).int_at("id")
    expect deliver(buyer, order, "A", [(item, 1)]).status() == 201
    expect buyer.get("/orders/{order}/items/{item}/cases").status() == 200
    if is_closed {
      expect close_order(buyer, order, reorder: true).status() == 200
    }
  }

  ids = [1, 2, 3, 4].map(units => ask(staff, "2027-03-20", [(item, units)]).int_at("id"))
  for at, action in ["cancel", "reject", "approve"] {
    expect act(manager, action, ids[at]).status() == 200
  }

  Customer {
    people: [manager, staff],
    staff: [admin(), buyer],
    staff_only: [
      "/accounts/*",
      "/orders/*",
      "POST /departments",
      "POST PATCH /suppliers/*",
      "PATCH /items/*",
    ],
    refused: [
      (staff, "/charges"),
      (staff, "/requests/:id/* except /requests/:id /requests/:id/cancel"),
      (buyer, "/requests/:id/* except /requests/:id /requests/:id/cancel"),
      (buyer, "/accounts/*"),
    ],
  }
}

// This finds each route by itself, including any that's added later.
test "each route keeps departments apart" {
  set_time_limit(10m)
  access_test.run(with_server, set_up_department, [
    :shared("GET /departments"),
    :shared("GET /suppliers"),
    :shared("GET /items"),
    :shared_input("POST /requests", "item_id"),
  ])
}

// A request that broke one of the database's rules would get a 500.
test "no run of requests breaks a rule" (seed: request_search.Seed) {
  set_time_limit(10m)
  request_search.run(with_server, seed, set_up_department)
}
