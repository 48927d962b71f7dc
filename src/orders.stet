// Buyers read the purchase orders, and can place one early.
import error
import format
import json { Json }
import sql { Row }
import time { Date }
import server/db { Page, Tx }
import server/http { Created }
import server/row
import ./access { Buyer, Credential }
import ./amounts { Money }
import ./fields { Paging }
import ./locks
import ./ordering
import ./replies { Saved, saved }
import ./routes { Routes }

pub fn add_routes(edit router: any Routes of Credential) {
  router.add_query("GET /orders", list_orders)
  router.add_query("GET /orders/:id", show_order)
  router.add_change_then("POST /suppliers/:supplier_id/orders", order_now, show_placed)
}

pub type Status = open | delivered | closed
pub Status is Json
pub Status is Row

data Heading is Json, Row {
  id: Int,
  supplier_id: Int,
  supplier: Text,
  status: Status,
  placed_by: Int?,  // It's none if the service placed the order.
  placed_on: Date,
  expected_on: Date,
  total: Money,
}

data Line is Json, Row {
  item_id: Int,
  item: Text,
  cases: Int,
  case_size: Int,
  case_price: Money,
  assigned: Int,
  surplus: Int,
  received: Int,
}

pub data Order { heading: format.Flat<Heading>, lines: List<Line> }
pub Order is Json

fn headings(_: Buyer) -> sql.Rows<Heading> {
  """
    select placed.*, supplier.name as supplier,
      (select coalesce(sum(cases * case_price), 0) from order_line where order_id = placed.id) as total
    from purchase_order placed join supplier on supplier.id = placed.supplier_id
    """
}

data Filter is http.Query { status: Status? = none, supplier_id: Int? = none }

fn list_orders(buyer: Buyer, edit tx: Tx, filter: Filter, paging: Paging) -> Page<Heading> {
  var rows = headings(buyer)
  if filter.status is some(status) { rows = rows.where("status = {status}") }
  if filter.supplier_id is some(id) { rows = rows.where("supplier_id = {id}") }
  tx.page<Heading>(rows, "id", paging.page())
}

pub fn find(buyer: Buyer, edit tx: Tx, id: Int) -> Order? {
  heading = try tx.find<Heading>(headings(buyer), id)
  lines = tx.all<Line>("""
    select line.*, item.name as item, line.cases * line.case_size - line.surplus as assigned
    from order_line line join item on item.id = line.item_id
    where line.order_id = {id} order by line.item_id
    """)

  Order { heading: format.Flat(heading), lines }
}

fn show_order(buyer: Buyer, edit tx: Tx, id: Int) -> Order { error.found(find(buyer, edit tx, id)) }

fn order_now(buyer: Buyer, edit tx: Tx, supplier_id: Int) -> Saved {
  locks.supplier_or_404(edit tx, supplier_id)
  id = ordering.order_all(buyer, edit tx, supplier_id)
    else fail error.conflict("Nothing is waiting to be ordered.", code: "nothing_to_order")
  saved(id)
}

fn show_placed(buyer: Buyer, edit tx: Tx, id: Int) -> Created<Order>? {
  Created(try find(buyer, edit tx, id))
}

pub fn find_status(edit tx: Tx, id: Int) -> Status? {
  tx.one<Status>("select status from purchase_order where id = {id}")
}

// This is for a change that has the order's lock.
pub fn check_open(edit tx: Tx, id: Int) {
  if row.required(find_status(edit tx, id)) != :open {
    fail error.conflict("Nothing more is expected on that order.", code: "not_open")
  }
}
