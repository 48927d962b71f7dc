// Sees that nothing is held past its last safe day. Each supplier's pool is reviewed at the start
// of every day, and also by any change that could bring a last safe day before that review.
import sql { Row }
import time { Date }
import server/db { Tx }
import ./access
import ./amounts { LeadDays }
import ./locks
import ./ordering
import ./pooling

// Each review is a transaction of its own, which one copy of the server runs. One that was missed
// while the service was down runs as it starts.
pub fn run_daily() { access.review_times().when_due(review_as_day_begins) }

// A new supplier is first reviewed tomorrow.
pub fn begin(edit tx: Tx, supplier_id: Int) {
  due_at = end_of(time.date(Clock.now()))
  tx.execute(
    "insert into {access.reviews()} (supplier_id, due_at) values ({supplier_id}, {due_at})"
  )
}

fn end_of(day: Date) -> Moment { day.start_of_day() + 24h }

// Orders whatever can't wait for tomorrow, and returns when the rest has to be looked at again.
fn order_for_today(edit tx: Tx, supplier_id: Int) -> Moment {
  today = time.date(Clock.now())
  ordering.order_due(edit tx, supplier_id, today)
  end_of(today)
}

// This is the review that was due, so it's the only one that puts the next one later.
fn review_as_day_begins(_: Text, edit tx: Tx, key: Str) {
  supplier_id = key.to_int() else panic("a supplier's id is a number")
  locks.supplier_or_404(edit tx, supplier_id)
  due_at = order_for_today(edit tx, supplier_id)
  tx.execute("update {access.reviews()} set due_at = {due_at} where supplier_id = {supplier_id}")
}

// This is an extra review, for a change that has the supplier's lock.
pub fn review_after_change(edit tx: Tx, supplier_id: Int) {
  due_at = order_for_today(edit tx, supplier_id)

  // On a copy whose clock hasn't reached midnight, this moves the time back, so that what it has
  // left waiting is reviewed again. It leaves a review that's due alone, since that may have locked
  // its row and be waiting for this change to end.
  tx.execute("""
    update {access.reviews()} set due_at = {due_at}
    where supplier_id = {supplier_id} and due_at > {due_at}
    """)
}

data Source is Row { supplier_id: Int, lead_days: LeadDays, due_at: Moment }

// Reviews those of a request's suppliers whose next review would be too late for it, once it's
// approved or has a new date. The other pools aren't read, so such calls are quick.
pub fn review_for_request(edit tx: Tx, request_id: Int, need_by: Date) {
  sources = tx.all<Source>("""
    select review.supplier_id, supplier.lead_days, review.due_at
    from supplier join {access.reviews()} on review.supplier_id = supplier.id
    where supplier.id in (
      select item.supplier_id from request_line line join item on item.id = line.item_id
      where line.request_id = {request_id})
    order by supplier.id
    """)

  for source in sources {
    if pooling.last_safe_day(need_by, source.lead_days) < time.date(source.due_at).day_number() {
      review_after_change(edit tx, source.supplier_id)
    }
  }
}
