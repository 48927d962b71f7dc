// Reads who is waiting for each item, for the modules that order, fill from stock and deliver.
import sql { Row }
import server/db { Tx }
import ./access { Requests }
import ./pooling { Demand }

pub data ItemDemand { item_id: Int, demand: Demand }
pub ItemDemand is Row

// The pool, which is the unordered units of those of these requests that are approved.
//
// The `limit` makes Postgres look up each line's request. It might otherwise try every item with
// every request that was ever approved.
pub fn pooled(requests: sql.Rows<Requests>) -> sql.Rows<ItemDemand> {
  """
    select line.item_id, line.request_id, request.need_by, line.unordered as units
    from request_line line
      cross join lateral (
        select need_by, status from {requests} where id = line.request_id limit 1) request
    where line.unordered > 0 and request.status = 'approved'
    """
}

// Returns each item's demands. The items are in the catalog's order.
pub fn by_item(edit tx: Tx, rows: sql.Rows<ItemDemand>) -> Map<Int, List<Demand>> {
  var demands = Map<Int, List<Demand>>()
  for each in tx.all<ItemDemand>("select * from {rows} wanted order by item_id") {
    demands.get_or_insert(each.item_id, []).push(each.demand)
  }

  demands
}
