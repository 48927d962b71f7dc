// A call of each route that writes. access.tests checks that none is left out.
import ./helpers { Office, approved, ask, deliver, open_office, order_now }

// `refusal` is what the route answers a member of Biology's staff, or none if it lets them.
pub data Write { route: Text, path: Text, body: Text = "\{}", refusal: Int? = 403 }

// An admin in Art may send any of these, after `prepare_writes`.
pub const writes: List<Write> = [
  Write { route: "POST /departments", path: "/departments", body: `{"name":"Law"}` },
  Write { route: "POST /accounts", path: "/accounts", body: `{"name":"al","role":"admin"}` },
  Write { route: "PATCH /accounts/:id", path: "/accounts/2", body: `{"role":"admin"}` },
  Write { route: "POST /accounts/:id/token", path: "/accounts/3/token" },
  Write { route: "DELETE /accounts/:id/token", path: "/accounts/4/token" },
  Write {
    route: "POST /suppliers",
    path: "/suppliers",
    body: `{"name":"Bolt","lead_days":1,"minimum_order":0}`,
  },
  Write { route: "PATCH /suppliers/:id", path: "/suppliers/1", body: `{"lead_days":6}` },
  Write {
    route: "POST /suppliers/:supplier_id/items",
    path: "/suppliers/1/items",
    body: `{"name":"Ink","case_size":1,"case_price":1}`,
  },
  Write { route: "PATCH /items/:id", path: "/items/1", body: `{"case_price":1}` },
  Write {
    route: "POST /requests",
    path: "/requests",
    body: `{"need_by":"2027-03-25","lines":[{"item_id":1,"quantity":1}]}`,
    refusal: none,
  },
  Write {
    route: "PATCH /requests/:id",
    path: "/requests/2",
    body: `{"need_by":"2027-03-26"}`,
    refusal: 404,
  },
  Write { route: "POST /requests/:id/approve", path: "/requests/2/approve", refusal: 404 },
  Write { route: "POST /requests/:id/reject", path: "/requests/3/reject", refusal: 404 },
  Write { route: "POST /requests/:id/cancel", path: "/requests/4/cancel", refusal: 404 },
  Write { route: "POST /suppliers/:supplier_id/orders", path: "/suppliers/1/orders" },
  Write {
    route: "POST /orders/:order_id/deliveries",
    path: "/orders/1/deliveries",
    body: `{"reference":"A","lines":[{"item_id":1,"units":1}]}`,
  },
  Write { route: "POST /orders/:id/close", path: "/orders/1/close", body: `{"reorder":false}` },
  Write {
    route: "POST /write-offs",
    path: "/write-offs",
    body: `{"item_id":2,"units":1,"reason":"Lost"}`,
  },
]

// Leaves an open order, paper in stock, and three requests to decide.
pub fn prepare_writes() {
  Office { ann, bea, acme, pens, paper, .. } = open_office()
  _ = approved(ann, "2027-03-25", [(pens, 8), (paper, 1)])
  expect order_now(acme).status() == 201
  expect deliver(bea, 1, "Paper", [(paper, 10)]).status() == 201
  for units in 1..=3 {
    expect ask(ann, "2027-03-25", [(pens, units)]).status() == 201
  }
}

pub fn Write.method(self) -> Str { @route.cut(' ').0 }
