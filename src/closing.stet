// A buyer closes an order when the rest of it won't come.
import json { Json }
import server/db { Tx }
import server/row
import ./access { Buyer, Credential }
import ./filling
import ./locks
import ./orders
import ./replies { Saved, saved }
import ./reviews
import ./routes { Routes }

pub fn add_routes(edit router: any Routes of Credential) {
  router.add_change_then("POST /orders/:id/close", close, orders.find)
}

// There's no default, since one answer spends money and the other leaves people without.
data Closing is Json { reorder: Bool }

fn close(buyer: Buyer, edit tx: Tx, id: Int, closing: Closing) -> Saved {
  // What goes back to the pool is offered stock before it can be ordered again.
  claim if succeeds and closing.reorder { filling.fill_pools returned _ }
  claim before reviews.review_after_change(_, _) {
    not closing.reorder or filling.fill_pools returned _
  }

  locks.order_or_404(edit tx, id)
  orders.check_open(edit tx, id)
  supplier_id = row.required(
    tx.execute_one<Int>(
      "update purchase_order set status = 'closed' where id = {id} returning supplier_id"
    )
  )

  // A request that has been canceled since is never ordered for again.
  tx.execute("""
    update request_line line
    set unordered = unordered + case when lack.is_reordered then lack.units else 0 end,
      dropped = dropped + case when lack.is_reordered then 0 else lack.units end
    from (
      select share.request_id, share.item_id, share.awaited as units,
        {closing.reorder} and request.status = 'approved' as is_reordered
      from share join {access.visible_requests(buyer.person)} on request.id = share.request_id
      where share.order_id = {id} and share.awaited > 0) lack
    where line.request_id = lack.request_id and line.item_id = lack.item_id
    """)
  tx.execute("update share set awaited = 0 where order_id = {id} and awaited > 0")

  if closing.reorder {
    item_ids = tx.all<Int>("select item_id from order_line where order_id = {id}")
    filling.fill_pools(buyer, edit tx, item_ids)
  }

  // What went back to the pool may be past its last safe day.
  reviews.review_after_change(edit tx, supplier_id)
  saved(id)
}
