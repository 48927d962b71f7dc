// Staff submit requests, and follow what becomes of each line.
import error
import format
import json { Json }
import sql { Row }
import time { Date }
import server/db { Page, Tx }
import server/http { Created }
import server/row
import ./access { Credential, Person }
import ./amounts { Quantity }
import ./fields { Note, Paging }
import ./replies { Saved, saved }
import ./routes { Routes }

pub fn add_routes(edit router: any Routes of Credential) {
  router.add_query("GET /requests", list_requests)
  router.add_query("GET /requests/:id", show_request)
  router.add_change_then("POST /requests", submit, show_submitted)
}

pub type Status = submitted | approved | rejected | canceled
pub Status is Json
pub Status is Row

pub data Heading {
  id: Int,
  requester_id: Int,
  requester: Text,
  department_id: Int,
  need_by: Date,
  note: Text,
  status: Status,
  submitted_at: Moment,
  decided_by: Int?,
  decided_at: Moment?,
}

pub Heading is Json
pub Heading is Row

// The last fields add up to the quantity.
pub data Line {
  item_id: Int,
  item: Text,
  quantity: Int,
  unordered: Int,
  on_order: Int,
  received: Int,
  dropped: Int,
}

pub Line is Json
pub Line is Row

pub data Request { heading: format.Flat<Heading>, lines: List<Line> }
pub Request is Json

// Refuses with 409 and this code, unless some of the request is still to come.
pub fn Request.check_outstanding(self, code: error.Sentence) {
  claim succeeds == @lines.any(line => line.unordered > 0 or line.on_order > 0)

  if not @lines.any(line => line.unordered > 0 or line.on_order > 0) {
    fail error.conflict("None of it is waiting to be ordered or is on order.", code)
  }
}

// ## Reading

fn headings(person: Person) -> sql.Rows<Heading> {
  """
    select request.*, person.name as requester
    from {access.visible_requests(person)} join {access.names()} person on person.id = requester_id
    """
}

data LineOf is Row { request_id: Int, line: Line }

fn with_lines(edit tx: Tx, found: [Heading]) -> List<Request> {
  lines = tx.all<LineOf>("""
    select line.*, item.name as item,
      coalesce(ordered.awaited, 0) as on_order,
      coalesce(ordered.received, 0) + coalesce(taken.units, 0) as received
    from request_line line join item on item.id = line.item_id
      cross join lateral (
        select sum(awaited)::bigint as awaited, sum(received)::bigint as received from share
        where request_id = line.request_id and item_id = line.item_id) ordered
      cross join lateral (
        select sum(units)::bigint as units from withdrawal
        where request_id = line.request_id and item_id = line.item_id) taken
    where line.request_id = any({found.map(heading => heading.id)}) order by line.item_id
    """)

  found.map(heading => Request {
    heading: format.Flat(heading),
    lines: lines.filter(each => each.request_id == heading.id).map(each => each.line),
  })
}

data Filter is http.Query { status: Status? = none }

fn list_requests(person: Person, edit tx: Tx, filter: Filter, paging: Paging) -> Page<Request> {
  var rows = headings(person)
  if filter.status is some(status) { rows = rows.where("status = {status}") }
  page = tx.page<Heading>(rows, "id", paging.page())
  Page { items: with_lines(edit tx, page.items), next: page.next }
}

pub fn find(person: Person, edit tx: Tx, id: Int) -> Request? {
  heading = try tx.find<Heading>(headings(person), id)
  with_lines(edit tx, [heading]).first()
}

fn show_request(person: Person, edit tx: Tx, id: Int) -> Request {
  error.found(find(person, edit tx, id))
}

fn show_submitted(person: Person, edit tx: Tx, id: Int) -> Created<Request>? {
  Created(try find(person, edit tx, id))
}

// ## Submitting

data NewLine { item_id: Int, quantity: Quantity }
type NewLines = List<NewLine> where 1 <= it.size <= 100
data NewRequest is Json { need_by: Date, note: Note = "", lines: NewLines }

pub fn check_need_by(need_by: Date) {
  error.check(need_by >= time.date(Clock.now()), "The need-by date has passed.")
}

fn submit(person: Person, edit tx: Tx, new: NewRequest) -> Saved {
  department_id = person.department_id
    else fail error.forbidden("Only someone in a department can ask for things.")
  check_need_by(new.need_by)

  item_ids = new.lines.map(line => line.item_id)
  error.check(Set.of(item_ids).size == item_ids.size, "An item is listed twice.")
  available = tx.all<Int>("select id from item where id = any({item_ids}) and is_available")
  error.check(available.size == item_ids.size, "An item is unknown, or is no longer available.")

  id = row.required(tx.execute_one<Int>("""
    insert into {access.own_requests(person)} (requester_id, department_id, need_by, note)
    values ({person.id}, {department_id}, {new.need_by}, {new.note}) returning id
    """))

  tx.execute("""
    insert into request_line (request_id, item_id, quantity, unordered)
    select {id}, item_id, quantity, quantity
    from unnest({item_ids}::bigint[], {new.lines.map(line => line.quantity)}::bigint[])
      as line (item_id, quantity)
    """)
  saved(id)
}
