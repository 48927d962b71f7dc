// Reads a supplier's pool, and saves the order that pooling.stet plans from it.
import sql { Row }
import time { Date }
import server/db { Tx }
import server/row
import ./access { Buyer }
import ./amounts { CasePrice, CaseSize }
import ./demands
import ./places
import ./pooling { Demand, Line, Pool, Terms }

// Places a supplier's order if any of its pool can't wait past today.
pub fn order_due(edit tx: Tx, supplier_id: Int, today: Date) {
  terms = read_terms(edit tx, supplier_id)
  lines = pooling.plan_due(read_pools(edit tx, supplier_id), terms, today)
  if not lines.is_empty() {
    _ = place_order(edit tx, supplier_id, terms, lines, today, placed_by: none)
  }
}

// Orders everything that's approved for a supplier. Returns the order's id, or none if nothing is.
pub fn order_all(buyer: Buyer, edit tx: Tx, supplier_id: Int) -> Int? {
  terms = read_terms(edit tx, supplier_id)
  lines = pooling.plan_all(read_pools(edit tx, supplier_id), terms.minimum_order)
  if lines.is_empty() { return none }
  place_order(
    edit tx,
    supplier_id,
    terms,
    lines,
    time.date(Clock.now()),
    placed_by: buyer.person.id,
  )
}

fn read_terms(edit tx: Tx, supplier_id: Int) -> Terms {
  row.required(
    tx.one<Terms>("select lead_days, minimum_order from supplier where id = {supplier_id}")
  )
}

data Item is Row { item_id: Int, case_size: CaseSize, case_price: CasePrice, is_available: Bool }
data Pooled is Row { item: Item, demand: Demand }

fn Item.pool(self, take wanted: List<Demand>) -> Pool {
  Item { item_id, case_size, case_price, is_available } = self
  Pool { item_id, case_size, case_price, is_available, demands: wanted }
}

// Returns each item that's wanted. If they're all discontinued, the supplier's available items come
// after them, since only then can a plan use one that nobody wants.
fn read_pools(edit tx: Tx, supplier_id: Int) -> List<Pool> {
  // Each line comes with its item, which saves a statement in every review.
  rows = tx.all<Pooled>("""
    select pooled.*, item.case_size, item.case_price, item.is_available
    from item join {demands.pooled(access.all_requests())} pooled on pooled.item_id = item.id
    where item.supplier_id = {supplier_id} order by pooled.item_id
    """)

  wanted = rows
    .chunks_by(each => each.item.item_id)
    .map(same => same[0].item.pool(same.map(each => each.demand)))
  if wanted.is_empty() or wanted.any(pool => pool.is_available) { return wanted }

  available = tx.all<Item>("""
    select id as item_id, case_size, case_price, is_available from item
    where supplier_id = {supplier_id} and is_available
    """)
  wanted + available.map(item => item.pool([]))
}

// An order keeps its own case sizes and prices, since the catalog's may change.
data NewLine is Row {
  order_id: Int,
  item_id: Int,
  cases: Int,
  case_size: CaseSize,
  case_price: CasePrice,
  surplus: Int,
}

fn place_order(
  edit tx: Tx,
  supplier_id: Int,
  terms: Terms,
  lines: [Line],
  today: Date,
  placed_by: Int?,
) -> Int {
  order_id = row.required(tx.execute_one<Int>("""
    insert into purchase_order (supplier_id, placed_by, placed_on, expected_on)
    values ({supplier_id}, {placed_by}, {today}, {today}::date + {terms.lead_days}::int)
    returning id
    """))

  _ = tx.insert_all_into("order_line", lines.map(line => NewLine {
    order_id,
    item_id: line.pool.item_id,
    cases: line.cases,
    case_size: line.pool.case_size,
    case_price: line.pool.case_price,
    surplus: line.surplus(),
  }))

  places.add_shares(edit tx, order_id, lines)
  tx.execute("""
    update request_line line set unordered = unordered - share.units
    from share
    where share.order_id = {order_id}
      and line.request_id = share.request_id and line.item_id = share.item_id
    """)
  order_id
}
