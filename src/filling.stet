// Hands out stock to approved requests. Each change that could leave one in the pool while its item
// is in stock calls this, before it orders anything.
import time { Date }
import server/db { Tx }
import ./access { Buyer }
import ./demands
import ./drawing { Lot }
import ./pooling { Demand }
import ./stock { Withdrawal }

// Fills a request that has just been approved. Nobody else can be waiting for what's in stock, so
// the pools aren't read.
pub fn fill_request(edit tx: Tx, request_id: Int, need_by: Date) {
  pooled = demands.by_item(edit tx, """
    select item_id, request_id, {need_by}::date as need_by, unordered as units
    from request_line where request_id = {request_id} and unordered > 0
    """)

  fill(edit tx, stock.find_lots(edit tx, pooled.keys()), pooled)
}

// Fills the pools of those of these items that are in stock.
pub fn fill_pools(buyer: Buyer, edit tx: Tx, item_ids: [Int]) {
  lots = stock.find_lots(edit tx, item_ids)
  if lots.is_empty() { return }

  pool = demands.pooled(access.visible_requests(buyer.person).read_only())
  pooled = demands.by_item(edit tx, pool.where("item_id = any({lots.keys()})"))
  fill(edit tx, lots, pooled)
}

fn fill(edit tx: Tx, take lots: Map<Int, List<Lot>>, pooled: Map<Int, List<Demand>>) {
  today = time.date(Clock.now())
  var taken = List<Withdrawal>()
  for item_id, wanted in pooled {
    edit in_stock = lots.get(item_id) else continue
    for filled in drawing.fill(edit in_stock, wanted) {
      request_id = filled.demand.request_id
      taken.append(filled.parts.map(part => Withdrawal {
        item_id,
        part,
        taken_on: today,
        request_id,
      }))
    }
  }

  if taken.is_empty() { return }
  stock.withdraw(edit tx, taken)
  tx.execute("""
    update request_line line set unordered = line.unordered - given.units
    from (
      select request_id, item_id, sum(units)::bigint as units
      from unnest(
          {taken.filter_map(each => each.request_id)}::bigint[],
          {taken.map(each => each.item_id)}::bigint[],
          {taken.map(each => each.part.units)}::bigint[])
        as part (request_id, item_id, units)
      group by request_id, item_id) given
    where line.request_id = given.request_id and line.item_id = given.item_id
    """)
}
