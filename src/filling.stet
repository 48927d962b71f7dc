// Hands out stock to approved requests. Each change that could leave one in the pool while its item
// is in stock calls this, before it orders anything.
import sql { Row }
import time { Date }
import server/db { Tx }
import ./access { Buyer }
import ./drawing { Lot }
import ./pooling { Demand }
import ./stock { Withdrawal }

data Pooled is Row { item_id: Int, demand: Demand }

// Fills a request that has just been approved. Nobody else can be waiting for what's in stock, so
// the pools aren't read.
pub fn fill_request(edit tx: Tx, request_id: Int, need_by: Date) {
  pooled = tx.all<Pooled>("""
    select item_id, request_id, {need_by}::date as need_by, unordered as units
    from request_line where request_id = {request_id} and unordered > 0 order by item_id
    """)

  fill(edit tx, stock.find_lots(edit tx, pooled.map(each => each.item_id)), pooled)
}

// Fills the pools of those of these items that are in stock.
pub fn fill_pools(buyer: Buyer, edit tx: Tx, item_ids: [Int]) {
  lots = stock.find_lots(edit tx, item_ids)
  if lots.is_empty() { return }

  // The `limit` makes Postgres look up each line's request, as it does in ordering.stet.
  pooled = tx.all<Pooled>("""
    select line.item_id, line.request_id, request.need_by, line.unordered as units
    from request_line line
      cross join lateral (
        select need_by, status from {access.visible_requests(buyer.person)}
        where id = line.request_id limit 1) request
    where line.item_id = any({lots.keys()}) and line.unordered > 0 and request.status = 'approved'
    order by line.item_id
    """)

  fill(edit tx, lots, pooled)
}

// `pooled` is sorted by item.
fn fill(edit tx: Tx, take lots: Map<Int, List<Lot>>, pooled: [Pooled]) {
  today = time.date(Clock.now())
  var taken = List<Withdrawal>()
  for same in pooled.chunks_by(each => each.item_id) {
    item_id = same[0].item_id
    edit in_stock = lots.get(item_id) else continue
    for filled in drawing.fill(edit in_stock, same.map(each => each.demand)) {
      request_id = filled.demand.request_id
      taken.append(filled.parts.map(part => Withdrawal {
        item_id,
        part,
        taken_on: today,
        request_id,
      }))
    }
  }

  if taken.is_empty() { return }
  stock.withdraw(edit tx, taken)
  tx.execute("""
    update request_line line set unordered = line.unordered - given.units
    from (
      select request_id, item_id, sum(units)::bigint as units
      from unnest(
          {taken.filter_map(each => each.request_id)}::bigint[],
          {taken.map(each => each.item_id)}::bigint[],
          {taken.map(each => each.part.units)}::bigint[])
        as part (request_id, item_id, units)
      group by request_id, item_id) given
    where line.request_id = given.request_id and line.item_id = given.item_id
    """)
}
