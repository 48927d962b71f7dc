// Changes that could affect each other wait for a lock, first come first served, across all copies
// of the server. A lock lasts until the commit, so a long change is never undone by a short one.
//
// Transactions are read committed, so only a lock keeps what a change has read from going stale. It
// has to be taken before those rows are read. To rule out deadlocks, the accounts' lock comes
// first, and then suppliers' in the order of their ids.
import error
import sql
import server/db { Tx }

// ## Suppliers

// A supplier's lock covers its terms, items, stock and orders, and the requests for its items.
//
// With no such row there's nothing to lock, and the change has to stop, or it could go on to find a
// row that was added since. None of these rows is ever deleted, so one that's locked is there.
pub fn supplier_or_404(edit tx: Tx, id: Int) { wait_for(edit tx, "id = {id}") }

pub fn item_or_404(edit tx: Tx, id: Int) {
  wait_for(edit tx, "id = (select supplier_id from item where item.id = {id})")
}

pub fn order_or_404(edit tx: Tx, id: Int) {
  wait_for(edit tx, "id = (select supplier_id from purchase_order placed where placed.id = {id})")
}

pub fn request_or_404(edit tx: Tx, id: Int) {
  wait_for(edit tx, """
    id in (
      select item.supplier_id from request_line line join item on item.id = line.item_id
      where line.request_id = {id})
    """)
}

type Suppliers {}

// An advisory lock belongs to the whole database, so its key says which schema it's for.
fn wait_for(edit tx: Tx, which: sql.Fragment<Suppliers>) {
  locked = tx.all<Text>("""
    select pg_advisory_xact_lock(hashtextextended(current_schema() || '.supplier', id))::text
    from (select id from supplier where {which} order by id) wanted
    """)

  if locked.is_empty() { fail error.not_found() }
}

// ## Accounts

// Every caller's change shares this lock, so their role and token stay as they were checked. These
// two do nothing in a transaction that only reads.
pub fn accounts_shared(edit tx: Tx) {
  _ = tx.all<Text>("""
    select pg_advisory_xact_lock_shared(hashtextextended(current_schema() || '.account', 0))::text
    where current_setting('transaction_read_only') = 'off'
    """)
}

// Waits for the callers' changes that have begun, and holds back the rest.
pub fn accounts_exclusive(edit tx: Tx) {
  _ = tx.all<Text>("""
    select pg_advisory_xact_lock(hashtextextended(current_schema() || '.account', 0))::text
    where current_setting('transaction_read_only') = 'off'
    """)
}
