// A slow, plain version of the service, for history.tests to compare it with. It's written from
// SPEC.md and NOTES.md, follows every unit by itself, and must share no code with the service.
//
// Each change returns the status that its route should answer with. People, suppliers, items and
// requests are numbered from 1, in the order of their lists. Money is in cents.
import time { Date }

pub type Role = staff | manager | buyer | admin
pub type Action = approve | reject | cancel
pub type RequestStatus = submitted | approved | rejected | canceled
pub type OrderStatus = open | delivered | closed

pub data Person { name: Text, role: Role, department_id: Int? }
pub data Supplier { lead_days: Int, minimum: Int }
pub data Item { supplier_id: Int, case_size: Int, case_price: Int, is_available: Bool = true }
pub data Wanted { item_id: Int, quantity: Int, unordered: Int, dropped: Int = 0 }

pub data Request {
  id: Int,
  requester_id: Int,
  department_id: Int,
  need_by: Date,
  lines: List<Wanted>,
  status: RequestStatus = :submitted,
}

// `owners` has the request that each unit is for, or none for surplus.
pub data Ordered { item_id: Int, item: Item, owners: List<Int?>, received: Int = 0 }

pub data Order {
  id: Int? = none,  // The server chooses it, since two suppliers' reviews may run in either order.
  supplier_id: Int,
  placed_on: Date,
  expected_on: Date,
  lines: List<Ordered>,
  status: OrderStatus = :open,
  references: List<Text> = [],
}

// One unit that has arrived. Surplus is listed again, with an owner, if it's handed out from stock.
pub data Unit {
  delivery_id: Int,
  order_id: Int?,
  received_on: Date,
  item_id: Int,
  owner: Int?,
  price: Int,
  from_stock: Bool = false,
}

pub data WriteOff { item_id: Int, written_off_on: Date, units: List<Unit> }

pub data Model {
  today: Date,
  people: List<Person>,
  suppliers: List<Supplier>,
  items: List<Item>,
  requests: List<Request> = [],
  orders: List<Order> = [],
  arrived: List<Unit> = [],
  stock: List<Unit> = [],  // oldest first
  write_offs: List<WriteOff> = [],
}

pub fn days_after(date: Date, days: Int) -> Date {
  date.plus_days(days) else panic("a history is short")
}

// ## Requests

pub fn Model.can_see(self, person_id: Int, request: Request) -> Bool {
  person = @people[person_id - 1]
  person_id == request.requester_id
    or person.role is :buyer | :admin
    or (person.role == :manager and person.department_id == request.department_id)
}

pub fn Model.submit(edit self, requester_id: Int, need_by: Date, lines: [(Int, Int)]) -> Int {
  department_id = @people[requester_id - 1].department_id else return 403
  if lines.any(((item_id, _)) => not @items[item_id - 1].is_available) { return 400 }
  @requests.push(Request {
    id: @requests.size + 1,
    requester_id,
    department_id,
    need_by,
    lines: lines.sorted()
      .map(((item_id, quantity)) => Wanted { item_id, quantity, unordered: quantity }),
  })

  201
}

fn Model.is_outstanding(self, request_id: Int) -> Bool {
  @requests[request_id - 1].lines.any(line => line.unordered > 0) or @orders.any(order => {
    order.status == :open and order.lines.any(line => line.missing().has(some(request_id)))
  })
}

pub fn Model.act(edit self, person_id: Int, action: Action, request_id: Int) -> Int {
  if not @can_see(person_id, @requests[request_id - 1]) { return 404 }
  role = @people[person_id - 1].role
  is_outstanding = @is_outstanding(request_id)
  edit request = @requests[request_id - 1]
  if action == :cancel {
    if request.status == :canceled or not is_outstanding { return 409 }
  } else {
    if person_id == request.requester_id or role is :staff | :buyer { return 403 }
    if request.status != :submitted { return 409 }
  }

  request.status = match action {
    :approve => :approved
    :reject => :rejected
    :cancel => :canceled
  }

  if action != :approve {
    for edit line in request.lines { line.dropped += replace(edit line.unordered, 0) }
  }

  200
}

pub fn Model.reschedule(edit self, person_id: Int, request_id: Int, need_by: Date) -> Int {
  if not @can_see(person_id, @requests[request_id - 1]) { return 404 }
  if @requests[request_id - 1].status is not :submitted | :approved { return 409 }
  if not @is_outstanding(request_id) { return 409 }
  if need_by < @today { return 400 }
  @requests[request_id - 1].need_by = need_by

  // The units that are still to come go to the earliest dates first.
  dates = @requests.map(request => request.need_by)
  for edit order in @orders {
    if order.status != :open { continue }
    for edit line in order.lines {
      queue = line.missing().filter_map(owner => owner).sorted_by(id => (dates[id - 1], id))
      for at, id in queue { line.owners[line.received + at] = id }
    }
  }

  200
}

// ## Ordering

// Returns the request that each of an item's pooled units is for, in the order that they're served.
fn Model.pooled(self, item_id: Int) -> List<Int> {
  var owners = List<Int>()
  for request in @requests.filter(request => request.status == :approved) {
    for line in request.lines {
      if line.item_id == item_id { owners.grow_by(line.unordered, request.id) }
    }
  }

  owners.sorted_by(id => @requests[id - 1].need_by)
}

fn Model.first_need(self, item_id: Int) -> Date { @requests[@pooled(item_id)[0] - 1].need_by }

pub fn cost(lines: [Ordered]) -> Int {
  lines.sum(line => line.owners.size / line.item.case_size * line.item.case_price)
}

fn Model.take_from_pool(edit self, item_id: Int) -> Ordered {
  item = @items[item_id - 1]
  var owners: List<Int?> = @pooled(item_id).map(id => some(id))
  while owners.size % item.case_size != 0 { owners.push(none) }
  for edit request in @requests {
    for edit line in request.lines {
      if request.status == :approved and line.item_id == item_id { line.unordered = 0 }
    }
  }

  Ordered { item_id, item, owners }
}

fn made_up_with(take lines: List<Ordered>, at: Int, minimum: Int) -> List<Ordered> {
  while cost(lines) < minimum { lines[at].owners.grow_by(lines[at].item.case_size, none) }
  lines
}

// Returns each way that an order may be made up. Of two that cost the same, the first is preferred.
fn Model.ways_to_make_up(self, supplier_id: Int, lines: List<Ordered>) -> List<List<Ordered>> {
  minimum = @suppliers[supplier_id - 1].minimum
  if cost(lines) >= minimum { return [lines] }

  var ways = List<List<Ordered>>()
  for at, line in lines {
    if line.item.is_available { ways.push(made_up_with(lines, at, minimum)) }
  }

  if not ways.is_empty() { return ways }
  for at, item in @items {
    if item.supplier_id == supplier_id and item.is_available {
      added = Ordered { item_id: at + 1, item, owners: [] }
      ways.push(made_up_with(lines + [added], lines.size, minimum))
    }
  }

  if not ways.is_empty() { return ways }
  List.filled_by(lines.size, at => made_up_with(lines, at, minimum))
}

pub fn Model.order(edit self, supplier_id: Int, is_early: Bool) -> Int {
  Supplier { lead_days, minimum } = @suppliers[supplier_id - 1]
  expected_on = days_after(@today, lead_days)
  var lines = List<Ordered>(), can_wait = List<Int>()
  for id in 1..=@items.size {
    if @items[id - 1].supplier_id != supplier_id or @pooled(id).is_empty() { continue }
    if is_early or @first_need(id) <= expected_on {
      lines.push(@take_from_pool(id))
    } else {
      can_wait.push(id)
    }
  }

  if lines.is_empty() { return 409 }
  for id in can_wait.sorted_by(id => @first_need(id)) {
    if cost(lines) < minimum { lines.push(@take_from_pool(id)) }
  }

  choices = @ways_to_make_up(supplier_id, lines)
  cheapest = choices.sorted_by(choice => cost(choice))[0].sorted_by(line => line.item_id)
  @orders.push(Order { supplier_id, placed_on: @today, expected_on, lines: cheapest })
  201
}

// Call this after every step. The service has to work out for itself when a review is needed.
pub fn Model.review(edit self) {
  for item_id in 1..=@items.size { @fill(item_id) }
  for supplier_id in 1..=@suppliers.size { _ = @order(supplier_id, is_early: false) }
}

// ## Deliveries

pub fn Ordered.missing(self) -> [Int?] { @owners[@received..] }

fn Ordered.paid(self) -> Int { @received * @item.case_price / @item.case_size }

pub fn is_same_note(reference: Str, other: Str) -> Bool {
  margin = ascii_set(" \t\n\r")
  reference.trim_chars(margin).equals_no_case_ascii(other.trim_chars(margin))
}

// Each line is an item and a number of units.
pub fn Model.deliver(
  edit self,
  order_at: Int,
  delivery_id: Int,
  reference: Str,
  lines: [(Int, Int)],
) -> Int {
  var order = copy @orders[order_at], arrived = List<Unit>()
  if order.references.any(earlier => is_same_note(reference, earlier)) { return 409 }
  order.references.push(reference)
  for (item_id, units) in lines {
    edit line = order.lines.first_where(line => line.item_id == item_id) else return 400
    if units > line.missing().size { return 409 }
    for _ in 0..units {
      (owner, paid) = (line.owners[line.received], line.paid())
      line.received += 1
      arrived.push(Unit {
        delivery_id,
        order_id: @orders[order_at].id,
        received_on: @today,
        item_id,
        owner,
        price: line.paid() - paid,
      })
    }
  }

  if order.lines.all(line => line.missing().is_empty()) { order.status = :delivered }
  @orders[order_at] = order
  @stock.append(arrived.filter(unit => unit.owner is none))
  @arrived.append(arrived)
  201
}

pub fn Model.close(edit self, order_at: Int, reorder: Bool) -> Int {
  @orders[order_at].status = :closed
  for ordered in @orders[order_at].lines {
    for owner in ordered.missing() {
      edit request = @requests[(owner else continue) - 1]
      for edit line in request.lines {
        if line.item_id != ordered.item_id { continue }
        if reorder and request.status != :canceled {
          line.unordered += 1
        } else {
          line.dropped += 1
        }
      }
    }
  }

  200
}

// ## Stock

fn Model.take_oldest(edit self, item_id: Int) -> Unit? {
  at = try @stock.find_where(unit => unit.item_id == item_id)
  @stock.remove(at)
}

fn Model.fill(edit self, item_id: Int) {
  for owner in @pooled(item_id) {
    unit = @take_oldest(item_id) else return
    @arrived.push(Unit { ..unit, owner, received_on: @today, from_stock: true })
    for edit line in @requests[owner - 1].lines {
      if line.item_id == item_id { line.unordered -= 1 }
    }
  }
}

pub fn Model.write_off(edit self, person_id: Int, item_id: Int, count: Int) -> Int {
  if @people[person_id - 1].role is :staff | :manager { return 403 }
  if count > @stock.count(unit => unit.item_id == item_id) { return 409 }
  var units = List<Unit>()
  for _ in 0..count {
    units.push(@take_oldest(item_id) else panic("they were counted"))
  }

  @write_offs.push(WriteOff { item_id, written_off_on: @today, units })
  201
}
