// Runs generated histories on the whole server and on model.tests. After every step it checks the
// rules of NOTES.md in the tables themselves, and compares what people are shown with the model.
import json
import keys { KeyChecks }
import random
import time { Date }
import server/scenarios { TestClient, day, move_clock, wait }
import server/test_db
import ./amounts { Money }
import ./helpers {
  Office, act, add_item, add_supplier, admin, ask, close_order, deliver, open_office, order_now,
  reschedule, test_keys, with_server, write_off,
}
import ./model { Action, Item, Model, Person, Role, Supplier, days_after }
import ./views

with scenarios
with Keys, KeyChecks = test_keys()

type Few = Int where 1 <= it <= 15
type Days = Int where 0 <= it <= 15
type OneOrTwo = Int where 1 <= it <= 2
type ItemId = Int where 1 <= it <= 5
type PersonId = Int where 1 <= it <= 6
type Movable = PersonId where 2 <= it <= 5

const admin_id = 1
const buyer_id = 6

// Picks one of several things, counting back from the newest and going round.
type Pick = Int where 0 <= it <= 15

type Step =
  | request(
    by: PersonId,
    item: ItemId,
    other_item: ItemId?,
    units: Few,
    days_ahead: Days,
    is_approved: Bool,
  )
  | act(by: PersonId, action: Action, request: Pick)
  | reschedule(by: PersonId, request: Pick, days_from_yesterday: Days)
  | order_early(supplier: OneOrTwo)
  | receive(order: Pick, line: Pick, units: Few)
  | receive_item(order: Pick, item: ItemId, units: Few)
  | receive_rest(order: Pick)
  | retype_note(order: Pick, in_capitals: Bool, margin: Pick)
  | close(order: Pick, reorder: Bool)
  | write_off(by: PersonId, item: ItemId, units: Few)
  | set_terms(supplier: OneOrTwo, lead_days: Days, minimum_in_tens: Pick)
  | set_item(item: ItemId, case_size: Few, price_level: Few, is_available: Bool)
  | move(person: Movable, role: Role, department: OneOrTwo)
  | pass_days(Few)

// `clients` has one for each of the model's people. `unwanted` has each request that someone who
// can see it has tried to cancel, whatever they were told, with its shares of orders at that time.
type History {
  world: Model,
  clients: List<TestClient>,
  steps_taken: Int = 0,
  unwanted: Map<Int, Int> = Map(),
}

fn History.new() -> History {
  Office { ann, meg, bob, max, bea, acme, .. } = open_office()
  bolt = add_supplier("Bolt", 2, 0)
  _ = add_item(acme, "Ink", 3, 10)
  _ = add_item(bolt, "Nails", 7, 5)
  _ = add_item(bolt, "Tape", 1, 6.5)

  world = Model {
    today: time.date(Clock.now()),
    people: [
      Person { name: "admin", role: :admin, department_id: none },
      Person { name: "ann", role: :staff, department_id: 1 },
      Person { name: "meg", role: :manager, department_id: 1 },
      Person { name: "bob", role: :staff, department_id: 2 },
      Person { name: "max", role: :manager, department_id: 2 },
      Person { name: "bea", role: :buyer, department_id: none },
    ],
    suppliers: [Supplier { lead_days: 5, minimum: 5000 }, Supplier { lead_days: 2, minimum: 0 }],
    items: [
      Item { supplier_id: acme, case_size: 12, case_price: 3000 },
      Item { supplier_id: acme, case_size: 10, case_price: 5000 },
      Item { supplier_id: acme, case_size: 3, case_price: 1000 },
      Item { supplier_id: bolt, case_size: 7, case_price: 500 },
      Item { supplier_id: bolt, case_size: 1, case_price: 650 },
    ],
  }

  // It starts with an order that's shared, so that a short history has something to deliver.
  var history = History { world, clients: [admin(), ann, meg, bob, max, bea] }
  history.take_step(
    :request(by: 4, item: 1, other_item: 2, units: 7, days_ahead: 11, is_approved: true)
  )
  history.take_step(
    :request(by: 2, item: 1, other_item: none, units: 6, days_ahead: 4, is_approved: true)
  )
  history
}

fn History.client(self, person_id: Int) -> read TestClient { @clients[person_id - 1] }

fn picked(pick: Pick, count: Int) -> Int { count - 1 - pick % count }

fn History.open_order(self, pick: Pick) -> Int? {
  open =
    List.filled_by(@world.orders.size, at => at).filter(at => @world.orders[at].status == :open)
  if open.is_empty() { none } else { open[picked(pick, open.size)] }
}

fn History.act_on(edit self, by: Int, action: Action, request_id: Int) {
  status = act(@client(by), action.name, request_id).status()
  expect status == @world.act(by, action, request_id)
  if action == :cancel and status != 404 {
    @unwanted[request_id] = read_shares().count(owner => owner == request_id)
  }
}

// Returns the request that each share of an order is for.
fn read_shares() -> List<Int> {
  test_db.rows("select request_id from share").filter_map(row => (try row[0]).to_int())
}

// Once I've canceled a request, nothing more is ever ordered for it.
fn History.check_unwanted(self) {
  shares = read_shares()
  for request_id, earlier in @unwanted {
    expect shares.count(owner => owner == request_id) == earlier
  }
}

// Returns all that a change of date has to leave alone. `orders` counts those that there were.
fn read_settled(orders: Int) -> List<List<Text?>> {
  test_db.rows("select (to_jsonb(request) - 'need_by')::text from request order by id")
    + test_db.rows("select request_id, item_id, quantity, dropped from request_line order by 1, 2")
    + test_db.rows("select * from hand_out order by id")
    + test_db.rows("select * from withdrawal order by id")
    + test_db.rows("""
      select * from purchase_order placed join order_line on order_id = placed.id
      where placed.id in (select id from purchase_order order by id limit {orders})
      order by placed.id, item_id
      """)
}

// Returns the rest, which only a change that's accepted may alter.
fn read_unsettled() -> List<List<Text?>> {
  test_db.rows("select id, need_by from request order by id")
    + test_db.rows("select * from request_line order by request_id, item_id")
    + test_db.rows("select * from share order by order_id, item_id, request_id")
}

fn History.change_date(edit self, by: Int, request_id: Int, need_by: Date) {
  (settled, unsettled) = (read_settled(@world.orders.size), read_unsettled())
  status = reschedule(@client(by), request_id, "{need_by}").status()
  expect read_settled(@world.orders.size) == settled
  expect status == 200 or read_unsettled() == unsettled
  expect status == @world.reschedule(by, request_id, need_by)

  for order in @world.orders {
    if order.lines.any(line => line.owners.has(some(request_id))) {
      @viewer(buyer_id, page_size: 100).check_cases(order)
    }
  }
}

fn History.receive(edit self, order_at: Int, lines: [(Int, Int)]) {
  @receive_as("note {@steps_taken}", order_at, lines)
}

fn History.receive_as(edit self, reference: Str, order_at: Int, lines: [(Int, Int)]) {
  reply = deliver(@client(buyer_id), views.id_of(@world.orders[order_at]), reference, lines)
  id = if reply.status() == 201 { reply.int_at("id") } else { 0 }
  expect reply.status() == @world.deliver(order_at, id, reference, lines)
}

// Takes a step on the server and in the model, which have to accept or refuse it alike.
fn History.apply(edit self, step: Step) {
  buyer = copy @client(buyer_id)
  match step {
    :request(by, item, other_item, units, days_ahead, is_approved) => {
      need_by = days_after(@world.today, days_ahead)
      var lines: List<(Int, Int)> = [(item, units)]
      if other_item is some(other) and other != item { lines.push((other, units / 2 + 1)) }
      status = @world.submit(by, need_by, lines)
      expect ask(@client(by), "{need_by}", lines).status() == status
      if is_approved and status == 201 { @act_on(admin_id, :approve, @world.requests.size) }
    }
    :act(by, action, request) => @act_on(by, action, picked(request, @world.requests.size) + 1)
    :reschedule(by, request, days_from_yesterday) => {
      need_by = days_after(@world.today, days_from_yesterday - 1)
      @change_date(by, picked(request, @world.requests.size) + 1, need_by)
    }
    :order_early(supplier) => {
      expect order_now(supplier).status() == @world.order(supplier, is_early: true)
    }
    :receive(order, line, units) => {
      at = @open_order(order) else return
      lines = @world.orders[at].lines
      @receive(at, [(lines[picked(line, lines.size)].item_id, units)])
    }
    :receive_item(order, item, units) => @receive(@open_order(order) else return, [(item, units)])
    :receive_rest(order) => {
      at = @open_order(order) else return
      rest = @world.orders[at].lines.reversed().map(line => (line.item_id, line.missing().size))
      @receive(at, rest.filter(((_, units)) => units > 0))
    }
    :retype_note(order, in_capitals, margin) => {
      at = @open_order(order) else return
      note = @world.orders[at].references.last() else return
      line = @world.orders[at].lines.first_where(line => not line.missing().is_empty())
        else panic("an open order lacks something")
      letters = if in_capitals { note.upper_ascii() } else { note.lower_ascii() }
      @receive_as("{" ".repeat(margin % 3)}{letters}{"\n".repeat(margin % 2)}", at, [
        (line.item_id, 1),
      ])
    }
    :close(order, reorder) => {
      at = @open_order(order) else return
      reply = close_order(buyer, views.id_of(@world.orders[at]), reorder)
      expect reply.status() == @world.close(at, reorder)
    }
    :write_off(by, item, units) => {
      expect write_off(@client(by), item, units).status() == @world.write_off(by, item, units)
    }
    :set_terms(supplier, lead_days, minimum_in_tens) => {
      terms = json.object().put("lead_days", lead_days).put("minimum_order", minimum_in_tens * 10)
      expect buyer.patch("/suppliers/{supplier}", terms.finish()).status() == 200
      @world.suppliers[supplier - 1] = Supplier { lead_days, minimum: minimum_in_tens * 1000 }
    }
    :set_item(item, case_size, price_level, is_available) => {
      case_price = price_level * 401  // so that it seldom divides by the size
      details = json.object()
        .put("case_size", case_size)
        .put("case_price", Money.units(case_price))
        .put("is_available", is_available)
      expect buyer.patch("/items/{item}", details.finish()).status() == 200
      @world.items[item - 1] = Item {
        ..@world.items[item - 1],
        case_size,
        case_price,
        is_available,
      }
    }
    :move(person, role, department) => {
      details = json.object().put("role", role.name).put("department_id", department)
      expect admin().patch("/accounts/{person}", details.finish()).status() == 200
      @world.people[person - 1].role = role
      @world.people[person - 1].department_id = department
    }
    :pass_days(days) => {
      move_clock(day * days)
      wait(4s)
      @world.today = days_after(@world.today, days)
    }
  }
}

// A different person looks each time, since it would be slow for them all to after every step.
fn History.take_step(edit self, step: Step) {
  earlier = read_newest()
  @apply(step)
  @world.review()
  @steps_taken += 1

  check_rules(earlier)
  @check_unwanted()
  views.match_orders(edit @world, @clients[buyer_id - 1])
  @viewer(buyer_id, page_size: 2).check_stock()
  @viewer(@steps_taken % @clients.size + 1, page_size: 100).check_lists()
}

fn History.viewer(self, person_id: Int, page_size: Int) -> views.Viewer {
  views.Viewer { world: @world, person_id, client: @client(person_id), page_size }
}

data Newest { order_id: Int, hand_out_id: Int }

fn read_newest() -> Newest {
  ids = test_db.rows("""
    select (select coalesce(max(id), 0) from purchase_order), (select coalesce(max(id), 0) from hand_out)
    """)[0]
    .filter_map(id => (try id).to_int())
  Newest { order_id: ids[0], hand_out_id: ids[1] }
}

// Dates can change, so an order or a hand-out is judged by those of the step that made it.
fn check_rules(earlier: Newest) {
  // Nothing is held once its last safe day has come.
  expect test_db.rows("""
    select request.id from request join request_line line on line.request_id = request.id
      join item on item.id = line.item_id join supplier on supplier.id = item.supplier_id
    where status = 'approved' and unordered > 0 and (now() at time zone 'utc')::date + lead_days >= need_by
    """)
    .is_empty()

  // The service places no order that could have waited. Lead times are as they were that day.
  expect test_db.rows("""
    select placed.id from purchase_order placed
    where placed.id > {earlier.order_id} and placed_by is null and not exists (
      select 1 from share join request on request.id = share.request_id
      where share.order_id = placed.id and request.need_by <= placed.expected_on)
    """)
    .is_empty()

  // Nobody has been given a unit while someone ahead of them in the order lacks one.
  expect test_db.rows("""
    select early.request_id
    from share early join hand_out late using (order_id, item_id)
      join request sooner on sooner.id = early.request_id
      join request later on later.id = late.request_id
    where (sooner.need_by, sooner.id) < (later.need_by, later.id)
      and late.id > {earlier.hand_out_id} and early.received < early.units
    """)
    .is_empty()

  // Everyone has been handed just the units that were theirs in the cases that have come. A line
  // that has been rearranged doesn't save its places, so only the model can say that of it.
  expect test_db.rows("""
    select request_id from share join order_line line using (order_id, item_id)
    where share.received <> greatest(0, least(share.units, line.received - share.first_unit))
      and (order_id, item_id) not in (select order_id, item_id from share where turn_date is not null)
    """)
    .is_empty()
}

fn run_history(steps: [Step]) {
  with_server(() => {
    var history = History()
    for step in steps { history.take_step(step) }

    for person_id in 1..=history.clients.size {
      history.viewer(person_id, page_size: 3).check_lists()
      history.viewer(person_id, page_size: 100).check_filters()
    }

    history.viewer(buyer_id, page_size: 2).check_write_offs()
    for order in history.world.orders {
      views.check_order(order, history.client(buyer_id))
      history.viewer(buyer_id, page_size: 3).check_cases(order)
    }
  })
}

type Steps = List<Step> where it.size <= 16

test "the rules hold through any history" (steps: Steps) {
  set_time_limit(10m)
  run_history(steps)
}

test "a cancel at any point in a request's life stops all later orders for it" {
  set_time_limit(10m)
  var steps: List<Step> = [
    :request(by: 2, item: 3, other_item: 4, units: 7, days_ahead: 15, is_approved: false),
    :act(by: 3, action: :approve, request: 0),
    :order_early(supplier: 1),
    :order_early(supplier: 2),
    :receive(order: 0, line: 0, units: 1),
    :close(order: 0, reorder: true),
    :pass_days(14),
    :receive_rest(order: 0),
    :close(order: 0, reorder: true),
    :receive_rest(order: 0),
  ]

  steps.insert(each(1..=10), :act(by: 2, action: :cancel, request: 0))
  run_history(steps)
}

// Two requests want the same items from both suppliers. Each is moved, with a step in between.
test "a date can be changed at any point in a request's life" {
  set_time_limit(10m)
  var steps: List<Step> = [
    :request(by: 2, item: 2, other_item: 4, units: 9, days_ahead: 12, is_approved: false),
    :request(by: 4, item: 2, other_item: 4, units: 5, days_ahead: 10, is_approved: true),
    :act(by: 3, action: :approve, request: 1),
    :order_early(supplier: 1),
    :receive(order: 0, line: 0, units: 3),
    :receive(order: 0, line: 0, units: 4),
    :close(order: 0, reorder: true),
    :pass_days(9),
    :receive_rest(order: 0),
    :receive_rest(order: 0),
    :receive_rest(order: 0),
  ]

  at = each(2..=11)
  steps.insert(at, :reschedule(by: 2, request: 1, days_from_yesterday: each(2, 9)))
  steps.insert(min(at + 2, 12), :reschedule(by: 5, request: 0, days_from_yesterday: 8))
  run_history(steps)
}

// Items 3 and 2 are asked for, and 1 isn't. Any of them is then discontinued, and each costs as
// much to add as the others. The order is placed in each of the ways that there are.
test "a minimum is made up by what's available, however the order comes to be placed" {
  set_time_limit(10m)
  var steps: List<Step> = [
    :set_terms(supplier: 1, lead_days: 5, minimum_in_tens: 15),
    :request(by: 2, item: 3, other_item: none, units: 2, days_ahead: 8, is_approved: true),
    :request(by: 4, item: 2, other_item: none, units: 2, days_ahead: 15, is_approved: true),
    :request(by: 2, item: 3, other_item: none, units: 1, days_ahead: 2, is_approved: false),
  ]

  for item in 1..=3 {
    steps.push(:set_item(item, case_size: 4, price_level: 3, is_available: each(true, false)))
  }

  ways: List<Step> = [
    :order_early(supplier: 1),
    :pass_days(3),
    :act(by: 3, action: :approve, request: 0),
    :set_terms(supplier: 1, lead_days: 9, minimum_in_tens: 15),
  ]

  steps.append([
    ways[each(0..4)],
    :receive(order: 0, line: 2, units: 1),
    :pass_days(3),
    :close(order: 0, reorder: true),
    :receive_rest(order: 0),
  ])

  run_history(steps)
}

// The newest order has spare paper and ink, and three requests then want more than that of both.
test "a delivery's surplus of each item goes by date, and then to the earlier request" {
  set_time_limit(10m)
  run_history([
    :request(by: 2, item: 3, other_item: none, units: 1, days_ahead: 15, is_approved: true),
    :order_early(supplier: 1),
    :request(by: 2, item: 2, other_item: 3, units: 4, days_ahead: 12, is_approved: true),
    :request(by: 4, item: 2, other_item: 3, units: 5, days_ahead: 12, is_approved: true),
    :request(by: 4, item: 3, other_item: 2, units: 1, days_ahead: each(9, 15), is_approved: true),
    :receive_rest(order: 0),
    :pass_days(7),
    :receive_rest(order: 0),
    :write_off(by: 6, item: 2, units: 1),
  ])
}

// Favors requests and short deliveries, so that pools fill up, dates tie and orders overlap.
fn busy_step(edit rng: random.Rng) -> Step {
  (item, other_item) = (rng.between(1, 5), rng.between(1, 5))
  (pick, few, days) = (rng.below(16), rng.between(1, 15), rng.below(16))
  (person, either) = (rng.between(2, 5), rng.between(1, 2))
  match rng.below(44) {
    0..=9 => :request(person, item, other_item, few, days, is_approved: rng.chance(0.6))
    10..=15 => :act(rng.between(1, 6), Action.all[rng.below(3)], pick / 3)
    16..=21 => :receive(pick, line: rng.below(3), units: few)
    22 => :receive_rest(pick)
    23..=24 => :close(pick, reorder: rng.chance(0.7))
    25 => :order_early(either)
    26 => :set_terms(either, days / 2, pick)
    27 => :set_item(item, few, price_level: rng.between(1, 15), is_available: rng.chance(0.8))
    28 => :move(person, role: if rng.chance(0.5) { :staff } else { :manager }, department: either)
    29..=30 => :retype_note(pick, in_capitals: rng.chance(0.5), margin: few)
    31..=33 => :write_off(buyer_id, item, units: few / 3 + 1)
    34..=40 => :reschedule(if rng.chance(0.7) { buyer_id } else { person }, pick / 2, days)
    else => :pass_days(either)
  }
}

test "the rules hold through a long, busy history" {
  set_time_limit(10m)
  var rng = random.new(each(0..12)), steps = List<Step>()
  for _ in 0..100 { steps.push(busy_step(edit rng)) }
  run_history(steps)
}
