// Suppliers and their terms. Anyone may read them, and buyers keep them up to date.
import json { Json }
import sql { Row }
import server/db { Page, Tx }
import server/http { Created }
import server/row
import ./access { Buyer, Credential, Person }
import ./amounts { LeadDays, MinimumOrder }
import ./fields { Name, Paging }
import ./locks
import ./replies { Saved, saved }
import ./reviews
import ./routes { Routes }

pub fn add_routes(edit router: any Routes of Credential) {
  router.add_query("GET /suppliers", list_suppliers)
  router.add_change_then("POST /suppliers", add_supplier, show_added)
  router.add_change_then("PATCH /suppliers/:id", change_supplier, show_changed)
}

data Supplier is Json, Row { id: Int, name: Text, lead_days: LeadDays, minimum_order: MinimumOrder }
data Details is Json, Row { name: Name, lead_days: LeadDays, minimum_order: MinimumOrder }

fn list_suppliers(_: Person, edit tx: Tx, paging: Paging) -> Page<Supplier> {
  suppliers: sql.Rows<Supplier> = "select * from supplier"
  tx.page<Supplier>(suppliers, "id", paging.page())
}

// The database answers 409 if the name is taken, as it does for a change of name.
fn add_supplier(_: Buyer, edit tx: Tx, new: Details) -> Saved {
  id = row.required(tx.execute_one<Int>("""
    insert into supplier (name, lead_days, minimum_order)
    values ({new.name}, {new.lead_days}, {new.minimum_order}) returning id
    """))

  reviews.begin(edit tx, id)
  saved(id)
}

fn change_supplier(_: Buyer, edit tx: Tx, id: Int, patch: http.Patch<Details>) -> Saved {
  locks.supplier_or_404(edit tx, id)
  new = patch.applied_to(row.required(tx.one<Details>("select * from supplier where id = {id}")))
  tx.execute("""
    update supplier
    set name = {new.name}, lead_days = {new.lead_days}, minimum_order = {new.minimum_order}
    where id = {id}
    """)

  reviews.review_after_change(edit tx, id)  // A longer lead time may leave no time to wait.
  saved(id)
}

fn show_changed(_: Buyer, edit tx: Tx, id: Int) -> Supplier? {
  tx.one<Supplier>("select * from supplier where id = {id}")
}

fn show_added(buyer: Buyer, edit tx: Tx, id: Int) -> Created<Supplier>? {
  Created(try show_changed(buyer, edit tx, id))
}
