// Compares what the server shows a person with what model.tests says that they should see.
import json { Json }
import time { Date }
import server/scenarios { TestClient }
import ./amounts { Money }
import ./helpers { Listed }
import ./model { Model, Order, Request, Unit, WriteOff, cost, days_after }

// Reads every page of a list, whose path ends with its query.
fn read_all<T: Json + Owned>(client: TestClient, path: Str) -> List<T> {
  var items = List<T>(), after = ""
  loop {
    page = json.decode<Listed<T>>(client.get("{path}{after}").body)
    items.append(take page.items)
    after = "&after={page.next else return items}"
  }
}

pub data Viewer { world: read Model, person_id: Int, client: read TestClient, page_size: Int }

fn Viewer.requests(self) -> List<Request> {
  @world.requests.filter(request => @world.can_see(@person_id, request))
}

fn Viewer.is_buyer(self) -> Bool { @world.people[@person_id - 1].role is :buyer | :admin }

fn Viewer.requester_of(self, request: Request) -> Text {
  @world.people[request.requester_id - 1].name
}

const departments: List<Text> = ["Art", "Biology"]

pub fn Viewer.check_lists(self) {
  @check_requests()
  @check_waiting()
  @check_hand_outs("", @world.arrived)
  @check_charges("", @world.arrived, @world.write_offs)
}

// Tries each filter with the values of a unit that was handed out partway through the history.
pub fn Viewer.check_filters(self) {
  arrived = @world.arrived
  handed_out = arrived.filter(unit => unit.owner is not none)
  middle = handed_out.get(handed_out.size / 2) else return
  Unit { delivery_id, received_on, owner, .. } = middle

  for (query, first, last) in [
    ("from={received_on}", received_on, @world.today),
    ("to={received_on}", arrived[0].received_on, received_on),
  ] {
    units = arrived.filter(unit => first <= unit.received_on <= last)
    write_offs = @world.write_offs.filter(each => first <= each.written_off_on <= last)
    @check_hand_outs(query, units)
    @check_charges(query, units, write_offs)
  }

  @check_hand_outs(
    "delivery_id={delivery_id}",
    arrived.filter(unit => unit.delivery_id == delivery_id),
  )
  @check_hand_outs("request_id={owner else 0}", arrived.filter(unit => unit.owner == owner))
  @check_hand_outs("department_id=2", arrived.filter(unit => @payer_of(unit) == 2))
  for wanted in [true, false] {
    @check_hand_outs("from_stock={wanted}", arrived.filter(unit => unit.from_stock == wanted))
  }
}

// ## Requests

data Progress {
  item_id: Int,
  quantity: Int,
  unordered: Int,
  on_order: Int,
  received: Int,
  dropped: Int,
}

data ShownRequest is Json {
  id: Int,
  requester_id: Int,
  department_id: Int,
  need_by: Date,
  status: Text,
  lines: List<Progress>,
}

fn on_order(order: Order, request: Request, item_id: Int) -> Int {
  if order.status != :open { return 0 }
  order.lines
    .filter(line => line.item_id == item_id)
    .sum(line => line.missing().count(owner => owner == request.id))
}

fn Viewer.check_requests(self) {
  expected = @requests().map(request => ShownRequest {
    id: request.id,
    requester_id: request.requester_id,
    department_id: request.department_id,
    need_by: request.need_by,
    status: request.status.name,
    lines: request.lines.map(line => Progress {
      item_id: line.item_id,
      quantity: line.quantity,
      unordered: line.unordered,
      on_order: @world.orders.sum(order => on_order(order, request, line.item_id)),
      received: @world.arrived.count(
        unit => unit.item_id == line.item_id and unit.owner == request.id
      ),
      dropped: line.dropped,
    }),
  })

  expect read_all<ShownRequest>(@client, "/requests?limit={@page_size}") == expected
}

// ## Reports

data Waiting is Json {
  request_id: Int,
  requester: Text,
  department_id: Int,
  need_by: Date,
  item_id: Int,
  units: Int,
  is_late: Bool,
  order_by: Date? = none,
  order_id: Int? = none,
  expected_on: Date? = none,
}

fn Viewer.check_waiting(self) {
  var expected = List<Waiting>()
  for request in @requests().sorted_by(request => request.need_by) {
    for line in request.lines {
      lack = Waiting {
        request_id: request.id,
        requester: @requester_of(request),
        department_id: request.department_id,
        need_by: request.need_by,
        item_id: line.item_id,
        units: line.unordered,
        is_late: request.need_by < @world.today,
      }

      if request.status == :approved {
        supplier = @world.suppliers[@world.items[line.item_id - 1].supplier_id - 1]
        expected.push(Waiting {
          ..copy lack,
          order_by: days_after(request.need_by, -supplier.lead_days),
        })
      }

      for order in @world.orders {
        expected.push(Waiting {
          ..copy lack,
          units: on_order(order, request, line.item_id),
          is_late: lack.is_late or request.need_by < order.expected_on,
          order_id: order.id,
          expected_on: order.expected_on,
        })
      }
    }
  }

  expected.retain(lack => lack.units > 0)
  expect read_all<Waiting>(@client, "/waiting?limit={@page_size}") == expected
}

data HandOut is Json {
  delivery_id: Int,
  order_id: Int?,
  received_on: Date,
  request_id: Int,
  requester: Text,
  department_id: Int,
  department: Text,
  need_by: Date,
  item_id: Int,
  units: Int,
  charge: Money,
  from_stock: Bool,
}

// `units` are those that the query asks about.
fn Viewer.check_hand_outs(self, query: Str, units: [Unit]) {
  var expected = List<HandOut>()
  for same in units.chunks_by(
    unit => (unit.delivery_id, unit.item_id, unit.owner, unit.from_stock)
  ) {
    Unit { delivery_id, order_id, received_on, item_id, owner, from_stock, .. } = same[0]
    request = @world.requests[(owner else continue) - 1]
    if not @world.can_see(@person_id, request) { continue }
    expected.push(HandOut {
      delivery_id,
      order_id,
      received_on,
      request_id: request.id,
      requester: @requester_of(request),
      department_id: request.department_id,
      department: departments[request.department_id - 1],
      need_by: request.need_by,
      item_id,
      units: same.size,
      charge: price_of(same),
      from_stock,
    })
  }

  if not @is_buyer() {
    expected.sort_by(each => (each.delivery_id, each.item_id, each.request_id))
  }

  expect read_all<HandOut>(@client, "/hand-outs?limit={@page_size}&{query}") == expected
}

fn price_of(units: [Unit]) -> Money { Money.units(units.sum(unit => unit.price)) }

// Returns a department, or none for surplus.
fn Viewer.payer_of(self, unit: Unit) -> Int? { @world.requests[(try unit.owner) - 1].department_id }

data Charge { department_id: Int, total: Money }

data Charges is Json {
  departments: List<Charge>,
  surplus: Money? = none,
  from_stock: Money? = none,
  written_off: Money? = none,
}

fn Viewer.check_charges(self, query: Str, units: [Unit], write_offs: [WriteOff]) {
  person = @world.people[@person_id - 1]
  reply = @client.get("/charges?{query}")
  if person.role == :staff {
    expect reply.status() == 403
    return
  }

  var expected = Charges { departments: [] }
  for department_id in 1..=departments.size {
    charged = units.filter(unit => @payer_of(unit) == department_id)
    if not charged.is_empty() and (@is_buyer() or person.department_id == department_id) {
      expected.departments.push(Charge { department_id, total: price_of(charged) })
    }
  }

  if @is_buyer() {
    expected.surplus = price_of(units.filter(unit => unit.owner is none))
    expected.from_stock = price_of(units.filter(unit => unit.from_stock))
    expected.written_off = price_of(write_offs.flat_map(each => each.units))
  }

  expect json.decode<Charges>(reply.body) == expected
}

// ## Stock

data Stocked is Json { item_id: Int, supplier_id: Int, units: Int, value: Money }

pub fn Viewer.check_stock(self) {
  var expected = List<Stocked>()
  for at, item in @world.items {
    units = @world.stock.filter(unit => unit.item_id == at + 1)
    if units.is_empty() { continue }
    expected.push(Stocked {
      item_id: at + 1,
      supplier_id: item.supplier_id,
      units: units.size,
      value: price_of(units),
    })
  }

  expect read_all<Stocked>(@client, "/stock?limit={@page_size}") == expected
}

data WrittenOff is Json { item_id: Int, units: Int, value: Money, written_off_on: Date }

pub fn Viewer.check_write_offs(self) {
  expected = @world.write_offs.map(each => WrittenOff {
    item_id: each.item_id,
    units: each.units.size,
    value: price_of(each.units),
    written_off_on: each.written_off_on,
  })

  expect read_all<WrittenOff>(@client, "/write-offs?limit={@page_size}") == expected
}

// ## Orders

data Numbered is Json { id: Int }

data OrderLine {
  item_id: Int,
  cases: Int,
  case_size: Int,
  case_price: Money,
  surplus: Int,
  received: Int,
}

data ShownOrder is Json {
  status: Text,
  placed_on: Date,
  expected_on: Date,
  total: Money,
  lines: List<OrderLine>,
}

// Checks that each supplier has as many orders as it should, and gives the model's their ids.
pub fn match_orders(edit world: Model, buyer: TestClient) {
  for supplier_id in 1..=world.suppliers.size {
    var placed = read_all<Numbered>(buyer, "/orders?supplier_id={supplier_id}")
    expect placed.size == world.orders.count(order => order.supplier_id == supplier_id)
    for edit order in world.orders {
      if order.supplier_id == supplier_id { order.id = placed.remove(0).id }
    }
  }
}

pub fn id_of(order: Order) -> Int { order.id else panic("match_orders has run") }

pub fn check_order(order: Order, buyer: TestClient) {
  expected = ShownOrder {
    status: order.status.name,
    placed_on: order.placed_on,
    expected_on: order.expected_on,
    total: Money.units(cost(order.lines)),
    lines: order.lines.map(line => OrderLine {
      item_id: line.item_id,
      cases: line.owners.size / line.item.case_size,
      case_size: line.item.case_size,
      case_price: Money.units(line.item.case_price),
      surplus: line.owners.count(owner => owner is none),
      received: line.received,
    }),
  }

  expect json.decode<ShownOrder>(buyer.get("/orders/{id_of(order)}").body) == expected
}

data Content { request_id: Int, requester: Text, department: Text, units: Int }
data Case is Json { number: Int, contents: List<Content>, surplus: Int }

pub fn Viewer.check_cases(self, order: Order) {
  for line in order.lines {
    var expected = List<Case>()
    for owners in line.owners.chunks(line.item.case_size) {
      var contents = List<Content>()
      for at, owner in owners {
        if owners[..at].has(owner) { continue }
        request = @world.requests[(owner else continue) - 1]
        contents.push(Content {
          request_id: request.id,
          requester: @requester_of(request),
          department: departments[request.department_id - 1],
          units: owners.count(other => other == owner),
        })
      }

      expected.push(Case {
        number: expected.size + 1,
        contents,
        surplus: owners.count(owner => owner is none),
      })
    }

    path = "/orders/{id_of(order)}/items/{line.item_id}/cases?limit={@page_size}"
    expect read_all<Case>(@client, path) == expected
  }
}
