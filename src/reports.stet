// What deliveries and stock produce: hand-out lists, departments' charges, and who is still
// waiting.
import json { Json }
import sql { Row }
import time { Date }
import server/db { Page, Tx }
import server/http
import server/row
import ./access { Credential, Person }
import ./amounts { Money }
import ./fields { Paging }
import ./routes { Routes }

pub fn add_routes(edit router: any Routes of Credential) {
  router.add_query("GET /hand-outs", list_hand_outs)
  router.add_query("GET /charges", show_charges)
  router.add_query("GET /waiting", list_waiting)
}

// The days to report on, including both ends. What comes from stock counts on the day that it left.
data Period is http.Query { from: Date? = none, to: Date? = none }
  where not (from is some(first) and to is some(last) and first > last), "from can't be after to"

fn Period.covers(self) -> sql.Fragment<Period> {
  """
    received_on between coalesce({@from}::date, '-infinity') and coalesce({@to}::date, 'infinity')
    """
}

// ## Hand-outs

data HandOut is Json, Row {
  id: Int?,  // Only buyers are shown it.
  delivery_id: Int,
  order_id: Int,
  received_on: Date,
  request_id: Int,
  requester: Text,
  department_id: Int,
  department: Text,
  need_by: Date,
  item_id: Int,
  item: Text,
  units: Int,
  charge: Money,
  from_stock: Bool,
}

data Filter is http.Query {
  delivery_id: Int? = none,
  department_id: Int? = none,
  request_id: Int? = none,
  from_stock: Bool? = none,
}

fn list_hand_outs(
  person: Person,
  edit tx: Tx,
  filter: Filter,
  period: Period,
  paging: Paging,
) -> Page<HandOut> {
  claim if succeeds and person.role is :staff | :manager {
    every each in result.items { each.id is none }
  }

  // Postgres only reads a union through its tables' indexes if its parts have no joins or
  // conditions. The join with requests leaves out the write-offs.
  var rows: sql.Rows<HandOut> = """
    select given.*, delivery.order_id, coalesce(given.taken_on, delivery.received_on) as received_on,
      person.name as requester, request.department_id, department.name as department,
      request.need_by, item.name as item
    from (
        select id, delivery_id, item_id, request_id, units, charge,
          false as from_stock, null::date as taken_on
        from hand_out
        union all
        select id, delivery_id, item_id, request_id, units, value, true, taken_on from withdrawal
      ) given
      join {access.visible_requests(person)} on request.id = given.request_id
      join {access.names()} person on person.id = request.requester_id
      join department on department.id = request.department_id
      join delivery on delivery.id = given.delivery_id
      join item on item.id = given.item_id
    """

  // The second condition follows from the first, but Postgres can look it up by day.
  if period.from is not none or period.to is not none {
    rows = rows.where("""
      {period.covers()} and delivery_id in (
        select id from delivery where {period.covers()}
        union
        select delivery_id from (select delivery_id, taken_on as received_on from withdrawal) taken
        where {period.covers()})
      """)
  }

  if filter.delivery_id is some(id) { rows = rows.where("delivery_id = {id}") }
  if filter.department_id is some(id) { rows = rows.where("department_id = {id}") }
  if filter.request_id is some(id) { rows = rows.where("request_id = {id}") }
  if filter.from_stock is some(wanted) { rows = rows.where("from_stock = {wanted}") }
  if person.is_buyer() { return tx.page<HandOut>(rows, "id", paging.page()) }

  // Ids count the hand-outs to other departments, and a page's `next` shows what it's sorted by.
  var page = tx.page<HandOut>(rows, "delivery_id, item_id, request_id", paging.page())
  for edit each in page.items { each.id = none }
  page
}

// ## Charges

data Charge is Json, Row { department_id: Int, department: Text, total: Money }

// Only buyers are shown what the surplus cost, and the value that left stock in each way.
data Charges is Json {
  departments: List<Charge>,
  surplus: Money? = none,
  from_stock: Money? = none,
  written_off: Money? = none,
}

data Withdrawn is Row { from_stock: Money, written_off: Money }

fn show_charges(person: Person, edit tx: Tx, period: Period) -> Charges {
  claim if person.role == :staff { fails }

  // An order's price, less the surplus and one's own charges, is what the others were charged.
  claim if succeeds {
    (result.surplus is not none) == (person.role is :buyer | :admin)
      and (result.from_stock is not none) == (person.role is :buyer | :admin)
      and (result.written_off is not none) == (person.role is :buyer | :admin)
  }

  charged = access.charged_requests(person)
  departments = tx.all<Charge>("""
    select department.id as department_id, department.name as department,
      coalesce(sum(given.charge), 0) as total
    from (
        select request.department_id, hand_out.charge, delivery.received_on
        from hand_out
          join {charged} on request.id = hand_out.request_id
          join delivery on delivery.id = hand_out.delivery_id
        union all
        select request.department_id, withdrawal.value, withdrawal.taken_on
        from withdrawal join {charged} on request.id = withdrawal.request_id
      ) given
      join department on department.id = given.department_id
    where {period.covers()} group by department.id order by department.id
    """)
  if not person.is_buyer() { return Charges { departments } }

  surplus = row.required(tx.one<Money>("""
    select coalesce(sum(line.surplus_charge), 0)
    from delivery_line line join delivery on delivery.id = line.delivery_id where {period.covers()}
    """))

  Withdrawn { from_stock, written_off } = row.required(tx.one<Withdrawn>("""
    select coalesce(sum(value) filter (where request_id is not null), 0) as from_stock,
      coalesce(sum(value) filter (where write_off_id is not null), 0) as written_off
    from (select *, taken_on as received_on from withdrawal) taken where {period.covers()}
    """))

  Charges { departments, surplus, from_stock, written_off }
}

// ## Waiting

// All that a request still lacks of an item is either in the pool, with the day that it'll be
// ordered by, or in one order.
data Waiting is Json, Row {
  request_id: Int,
  requester: Text,
  department_id: Int,
  need_by: Date,
  item_id: Int,
  item: Text,
  units: Int,
  order_by: Date?,
  order_id: Int?,
  expected_on: Date?,
  is_late: Bool,  // The need-by date has passed, or the order isn't expected by then.
}

fn list_waiting(person: Person, edit tx: Tx, paging: Paging) -> Page<Waiting> {
  today = time.date(Clock.now())
  rows: sql.Rows<Waiting> = """
    select lack.*, person.name as requester, request.department_id, request.need_by,
      item.name as item, placed.expected_on,
      case when lack.order_id is null then request.need_by - supplier.lead_days end as order_by,
      request.need_by < greatest({today}::date, placed.expected_on) as is_late
    from (
        select request_id, item_id, unordered as units, null::bigint as order_id
        from request_line where unordered > 0
        union all
        select request_id, item_id, awaited, order_id from share where awaited > 0
      ) lack
      join {access.visible_requests(person)} on request.id = lack.request_id
      join {access.names()} person on person.id = request.requester_id
      join item on item.id = lack.item_id
      join supplier on supplier.id = item.supplier_id
      left join purchase_order placed on placed.id = lack.order_id
    where request.status <> 'submitted'
    """

  tx.page<Waiting>(rows, "need_by, request_id, item_id", paging.page())
}
