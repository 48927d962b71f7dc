// Buyers record what arrives. Each delivery is shared out and charged in the same transaction.
import error
import format
import json { Json }
import sql { Row }
import time { Date }
import server/db { Page, Tx }
import server/http { Created }
import ./access { Buyer, Credential }
import ./amounts { CasePrice, CaseSize, Money }
import ./demands
import ./fields { Name, Paging }
import ./filling
import ./locks
import ./orders
import ./pooling { Demand }
import ./replies { Saved, saved }
import ./routes { Routes }
import ./sharing { Batch, HandOut, Split }
import ./stock

pub fn add_routes(edit router: any Routes of Credential) {
  router.add_query("GET /orders/:order_id/deliveries", list_deliveries)
  router.add_change_then("POST /orders/:order_id/deliveries", receive, show_received)
}

// ## Recording

type Units = Size where it >= 1
data NewLine { item_id: Int, units: Units }
type NewLines = List<NewLine> where 1 <= it.size <= 1000

// The reference is the supplier's own, from the delivery note. It stops two people from recording
// the same delivery, and the index note_is_recorded_once says which spellings are the same.
data NewDelivery is Json { reference: Name, lines: NewLines }

fn receive(buyer: Buyer, edit tx: Tx, order_id: Int, new: NewDelivery) -> Saved {
  // Surplus is offered to the pool, once all of it is in stock.
  claim if succeeds { filling.fill_pools returned _ }
  claim before receive_line(_, _, _, _, _) { filling.fill_pools never called }

  locks.order_or_404(edit tx, order_id)
  orders.check_open(edit tx, order_id)
  item_ids = new.lines.map(line => line.item_id)
  error.check(Set.of(item_ids).size == item_ids.size, "An item is listed twice.")

  id = tx.execute_one<Int>("""
    insert into delivery (order_id, reference, received_by, received_on)
    values ({order_id}, {new.reference}, {buyer.person.id}, {time.date(Clock.now())})
    on conflict do nothing returning id
    """)
    else fail error.conflict("That delivery has been recorded.", code: "already_recorded")

  // These are read together, since Postgres may go through all that's awaited to find any of it.
  var awaited = demands.by_item(edit tx, """
    select share.item_id, share.request_id, request.need_by, share.awaited as units
    from share join {access.visible_requests(buyer.person)} on request.id = share.request_id
    where share.order_id = {order_id} and share.item_id = any({item_ids}) and share.awaited > 0
    """)

  for line in new.lines {
    receive_line(edit tx, id, order_id, line, awaited.swap_remove(line.item_id) else [])
  }

  filling.fill_pools(buyer, edit tx, item_ids)
  tx.execute("""
    update purchase_order set status = 'delivered'
    where id = {order_id} and not exists (
      select 1 from order_line where order_id = {order_id} and received < cases * case_size)
    """)
  saved(id)
}

// One item of a delivery.
data LineKey { delivery_id: Int, order_id: Int, item_id: Int }

fn receive_line(edit tx: Tx, delivery_id: Int, order_id: Int, line: NewLine, awaited: [Demand]) {
  batch = check_against_order(edit tx, order_id, line)
  split = sharing.split(awaited, batch)

  key = LineKey { delivery_id, order_id, item_id: line.item_id }
  save_line(edit tx, key, line.units, split)
  stock.add_surplus(edit tx, delivery_id, line.item_id, batch, split)
  save_hand_outs(edit tx, key, split.hand_outs.filter(given => given.units > 0))
}

data Ordered is Row { cases: Int, case_size: CaseSize, case_price: CasePrice, received: Size }

// Returns the line's units at their order's price, or refuses them if they aren't still to come.
fn check_against_order(edit tx: Tx, order_id: Int, line: NewLine) -> Batch {
  Ordered { cases, case_size, case_price, received } = tx.one<Ordered>(
    "select * from order_line where order_id = {order_id} and item_id = {line.item_id}"
  ) else fail error.bad_request("An item isn't in this order.")

  if line.units > cases * case_size - received {
    fail error.conflict("That's more of an item than is still to come.", code: "more_than_ordered")
  }

  Batch { units: line.units, earlier_units: received, case_size, case_price }
}

fn save_line(edit tx: Tx, key: LineKey, units: Int, split: Split) {
  LineKey { delivery_id, order_id, item_id } = key
  tx.execute("""
    update order_line set received = received + {units}
    where order_id = {order_id} and item_id = {item_id}
    """)
  tx.execute("""
    insert into delivery_line (delivery_id, order_id, item_id, units, surplus, surplus_charge)
    values ({delivery_id}, {order_id}, {item_id}, {units}, {split.surplus}, {split.surplus_charge})
    """)
}

data NewHandOut is Row {
  delivery_id: Int,
  order_id: Int,
  item_id: Int,
  request_id: Int,
  units: Int,
  charge: Money,
}

fn save_hand_outs(edit tx: Tx, key: LineKey, served: [HandOut]) {
  LineKey { delivery_id, order_id, item_id } = key
  _ = tx.insert_all_into("hand_out", served.map(given => NewHandOut {
    delivery_id,
    order_id,
    item_id,
    request_id: given.awaited.request_id,
    units: given.units,
    charge: given.charge,
  }))

  // This isn't a join. Postgres's statistics don't know of a new order or delivery, so it would
  // expect one row of each, and compare every share with every hand-out.
  tx.execute("""
    update share set (awaited, received) = (
      select share.awaited - given.units, share.received + given.units from hand_out given
      where given.delivery_id = {delivery_id}
        and given.item_id = share.item_id and given.request_id = share.request_id)
    where order_id = {order_id} and item_id = {item_id}
      and request_id = any({served.map(given => given.awaited.request_id)})
    """)
}

// ## Reading

data Heading is Json, Row {
  id: Int,
  order_id: Int,
  reference: Text,
  received_by: Int,
  received_on: Date,
}

data Line is Json, Row { item_id: Int, item: Text, units: Int, surplus: Int, surplus_charge: Money }
data Delivery is Json { heading: format.Flat<Heading>, lines: List<Line> }

fn with_lines(edit tx: Tx, heading: Heading) -> Delivery {
  lines = tx.all<Line>("""
    select line.*, item.name as item from delivery_line line join item on item.id = line.item_id
    where line.delivery_id = {heading.id} order by line.item_id
    """)

  Delivery { heading: format.Flat(heading), lines }
}

fn show_received(_: Buyer, edit tx: Tx, id: Int) -> Created<Delivery>? {
  heading = try tx.one<Heading>("select * from delivery where id = {id}")
  Created(with_lines(edit tx, heading))
}

fn list_deliveries(_: Buyer, edit tx: Tx, order_id: Int, paging: Paging) -> Page<Delivery> {
  _ = error.found(orders.find_status(edit tx, order_id))
  rows: sql.Rows<Heading> = "select * from delivery where order_id = {order_id}"
  page = tx.page<Heading>(rows, "id", paging.page())
  Page { items: page.items.map(heading => with_lines(edit tx, heading)), next: page.next }
}
