// Buyers write off stock that's lost or spoiled. No department is charged for it.
import error
import json { Json }
import sql { Row }
import time { Date }
import server/db { Page, Tx }
import server/http { Created }
import server/row
import ./access { Buyer, Credential }
import ./amounts { Money }
import ./drawing
import ./fields { Name, Paging }
import ./locks
import ./replies { Saved, saved }
import ./routes { Routes }
import ./stock { Withdrawal }

pub fn add_routes(edit router: any Routes of Credential) {
  router.add_query("GET /write-offs", list_write_offs)
  router.add_change_then("POST /write-offs", write_off, show_written_off)
}

// ## Recording

type Units = Int where it >= 1
data NewWriteOff is Json { item_id: Int, units: Units, reason: Name }

fn write_off(buyer: Buyer, edit tx: Tx, new: NewWriteOff) -> Saved {
  // The item is named in the body, so an unknown one gets 400, and not the lock's 404.
  found = tx.one<Int>("select id from item where id = {new.item_id}")
  item_id = error.check_field("item_id", found, "isn't an item")

  locks.item_or_404(edit tx, item_id)
  var lots = stock.find_lots(edit tx, [item_id]).swap_remove(item_id) else []
  parts = drawing.draw(edit lots, new.units).filter(part => part.units > 0)
  if parts.sum(part => part.units) < new.units {
    fail error.conflict("That's more than is in stock.", code: "more_than_in_stock")
  }

  today = time.date(Clock.now())
  id = row.required(tx.execute_one<Int>("""
    insert into write_off (item_id, reason, written_off_by, written_off_on)
    values ({item_id}, {new.reason}, {buyer.person.id}, {today}) returning id
    """))

  taken = parts.map(part => Withdrawal { item_id, part, taken_on: today, write_off_id: id })
  stock.withdraw(edit tx, taken)
  saved(id)
}

// ## Reading

data WriteOff is Json, Row {
  id: Int,
  item_id: Int,
  item: Text,
  units: Int,
  value: Money,
  reason: Text,
  written_off_by: Int,
  written_off_on: Date,
}

fn write_offs(_: Buyer) -> sql.Rows<WriteOff> {
  """
    select write_off.*, item.name as item,
      coalesce(taken.units, 0) as units, coalesce(taken.value, 0) as value
    from write_off join item on item.id = write_off.item_id
      cross join lateral (
        select sum(units)::bigint as units, sum(value) as value from withdrawal
        where write_off_id = write_off.id) taken
    """
}

data Filter is http.Query { item_id: Int? = none }

fn list_write_offs(buyer: Buyer, edit tx: Tx, filter: Filter, paging: Paging) -> Page<WriteOff> {
  var rows = write_offs(buyer)
  if filter.item_id is some(id) { rows = rows.where("item_id = {id}") }
  tx.page<WriteOff>(rows, "id", paging.page())
}

fn show_written_off(buyer: Buyer, edit tx: Tx, id: Int) -> Created<WriteOff>? {
  Created(try tx.find<WriteOff>(write_offs(buyer), id))
}
