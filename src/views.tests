// Compares what the server shows a person with what model.tests says that they should see.
import json { Json }
import time { Date }
import server/scenarios { TestClient }
import ./amounts { Money }
import ./model { Model, Order, Request, cost }

data Listed<T> { items: List<T>, next: Text? }
Listed<T: Json> is Json

// Reads every page of a list, whose path ends with its query.
fn read_all<T: Json + Owned>(client: TestClient, path: Str) -> List<T> {
  var items = List<T>(), after = ""
  loop {
    page = json.decode<Listed<T>>(client.get("{path}{after}").body)
    items.append(take page.items)
    after = "&after={page.next else return items}"
  }
}

// ## Requests

data Progress {
  item_id: Int,
  quantity: Int,
  unordered: Int,
  on_order: Int,
  received: Int,
  dropped: Int,
}

data ShownRequest is Json {
  id: Int,
  requester_id: Int,
  department_id: Int,
  need_by: Date,
  status: Text,
  lines: List<Progress>,
}

fn on_order(order: Order, request: Request, item_id: Int) -> Int {
  if order.status != :open { return 0 }
  order.lines
    .filter(line => line.item_id == item_id)
    .sum(line => line.missing().count(owner => owner == request.id))
}

fn received(order: Order, request: Request, item_id: Int) -> Int {
  order.lines
    .filter(line => line.item_id == item_id)
    .sum(line => line.owners[..line.received].count(owner => owner == request.id))
}

pub fn check_requests(world: Model, person_id: Int, client: TestClient, limit: Int) {
  seen = world.requests.filter(request => world.can_see(person_id, request))
  expected = seen.map(request => ShownRequest {
    id: request.id,
    requester_id: request.requester_id,
    department_id: request.department_id,
    need_by: request.need_by,
    status: request.status.name,
    lines: request.lines.map(line => Progress {
      item_id: line.item_id,
      quantity: line.quantity,
      unordered: line.unordered,
      on_order: world.orders.sum(order => on_order(order, request, line.item_id)),
      received: world.orders.sum(order => received(order, request, line.item_id)),
      dropped: line.dropped,
    }),
  })

  expect read_all<ShownRequest>(client, "/requests?limit={limit}") == expected
}

// ## Orders

data Numbered is Json { id: Int }

data OrderLine {
  item_id: Int,
  cases: Int,
  case_size: Int,
  case_price: Money,
  surplus: Int,
  received: Int,
}

data ShownOrder is Json {
  status: Text,
  placed_on: Date,
  expected_on: Date,
  total: Money,
  lines: List<OrderLine>,
}

// Checks that each supplier has as many orders as it should, and gives the model's their ids.
pub fn match_orders(edit world: Model, buyer: TestClient) {
  for supplier_id in 1..=world.suppliers.size {
    var placed = read_all<Numbered>(buyer, "/orders?supplier_id={supplier_id}")
    expect placed.size == world.orders.count(order => order.supplier_id == supplier_id)
    for edit order in world.orders {
      if order.supplier_id == supplier_id { order.id = placed.remove(0).id }
    }
  }
}

pub fn id_of(order: Order) -> Int { order.id else panic("match_orders has run") }

pub fn check_order(order: Order, buyer: TestClient) {
  expected = ShownOrder {
    status: order.status.name,
    placed_on: order.placed_on,
    expected_on: order.expected_on,
    total: Money.units(cost(order.lines)),
    lines: order.lines.map(line => OrderLine {
      item_id: line.item_id,
      cases: line.owners.size / line.item.case_size,
      case_size: line.item.case_size,
      case_price: Money.units(line.item.case_price),
      surplus: line.owners.count(owner => owner is none),
      received: line.received,
    }),
  }

  expect json.decode<ShownOrder>(buyer.get("/orders/{id_of(order)}").body) == expected
}
