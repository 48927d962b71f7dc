// Surplus that has arrived is kept as stock, in a lot for each delivery and item. This lists it,
// adds to it, and saves what drawing.stet takes out.
import json { Json }
import sql { Row }
import time { Date }
import server/db { Page, Tx }
import server/http
import ./access { Buyer, Credential }
import ./amounts { Money }
import ./drawing { Lot, Part }
import ./fields { Paging }
import ./routes { Routes }
import ./sharing { Batch, Split }

pub fn add_routes(edit router: any Routes of Credential) {
  router.add_query("GET /stock", list_stock)
}

// ## Reading

data Stocked is Json, Row { item_id: Int, item: Text, supplier_id: Int, units: Int, value: Money }
data Filter is http.Query { supplier_id: Int? = none }

fn list_stock(_: Buyer, edit tx: Tx, filter: Filter, paging: Paging) -> Page<Stocked> {
  var rows: sql.Rows<Stocked> = """
    select item.id as item_id, item.name as item, item.supplier_id,
      sum(lot.units)::bigint as units, sum(lot.value) as value
    from item join lot on lot.item_id = item.id where lot.units > 0 group by item.id
    """

  if filter.supplier_id is some(id) { rows = rows.where("supplier_id = {id}") }
  tx.page<Stocked>(rows, "item_id", paging.page())
}

// ## Adding

// A delivery's surplus is the last of its units, so those that were handed out come before it.
pub fn add_surplus(edit tx: Tx, delivery_id: Int, item_id: Int, delivered: Batch, split: Split) {
  if split.surplus == 0 { return }
  earlier_units = delivered.earlier_units + delivered.units - split.surplus
  tx.execute("""
    insert into lot (delivery_id, item_id, units, value, earlier_units, case_size, case_price)
    values ({delivery_id}, {item_id}, {split.surplus}, {split.surplus_charge},
      {earlier_units}, {delivered.case_size}, {delivered.case_price})
    """)
}

// ## Withdrawing

data LotOf is Row { item_id: Int, lot: Lot }

// Returns the lots of each of these items that's in stock, oldest first.
pub fn find_lots(edit tx: Tx, item_ids: [Int]) -> Map<Int, List<Lot>> {
  rows = tx.all<LotOf>(
    "select * from lot where item_id = any({item_ids}) and units > 0 order by item_id, delivery_id"
  )

  var lots = Map<Int, List<Lot>>()
  for each in rows { lots.get_or_insert(each.item_id, []).push(each.lot) }
  lots
}

// It's for either a request or a write-off.
pub data Withdrawal {
  item_id: Int,
  part: Part,
  taken_on: Date,
  request_id: Int? = none,
  write_off_id: Int? = none,
}

pub Withdrawal is Row

pub fn withdraw(edit tx: Tx, taken: [Withdrawal]) {
  _ = tx.insert_all_into("withdrawal", taken)
  tx.execute("""
    update lot set units = lot.units - gone.units, value = lot.value - gone.value,
      earlier_units = lot.earlier_units + gone.units
    from (
      select delivery_id, item_id, sum(units)::bigint as units, sum(value) as value
      from unnest(
          {taken.map(each => each.part.delivery_id)}::bigint[],
          {taken.map(each => each.item_id)}::bigint[],
          {taken.map(each => each.part.units)}::bigint[],
          {taken.map(each => each.part.value)}::numeric[])
        as part (delivery_id, item_id, units, value)
      group by delivery_id, item_id) gone
    where lot.delivery_id = gone.delivery_id and lot.item_id = gone.item_id
    """)
}
