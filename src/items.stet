// The catalog. Each item is sold by one supplier, by the case.
import json { Json }
import sql { Row }
import server/db { Page, Tx }
import server/http { Created }
import server/row
import ./access { Buyer, Credential, Person }
import ./amounts { CasePrice, CaseSize }
import ./fields { Name, Paging }
import ./locks
import ./replies { Saved, saved }
import ./routes { Routes }

pub fn add_routes(edit router: any Routes of Credential) {
  router.add_query("GET /items", list_items)
  router.add_change_then("POST /suppliers/:supplier_id/items", add_item, show_added)
  router.add_change_then("PATCH /items/:id", change_item, show_changed)
}

data Item is Json, Row {
  id: Int,
  supplier_id: Int,
  name: Text,
  case_size: CaseSize,
  case_price: CasePrice,
  is_available: Bool,
}

data Details is Json, Row {
  name: Name,
  case_size: CaseSize,
  case_price: CasePrice,
  is_available: Bool = true,
}

data Filter is http.Query { supplier_id: Int? = none }

fn list_items(_: Person, edit tx: Tx, filter: Filter, paging: Paging) -> Page<Item> {
  var items: sql.Rows<Item> = "select * from item"
  if filter.supplier_id is some(id) { items = items.where("supplier_id = {id}") }
  tx.page<Item>(items, "id", paging.page())
}

// The database answers 409 if the supplier has an item of that name, as it does for a change of
// name.
fn add_item(_: Buyer, edit tx: Tx, supplier_id: Int, new: Details) -> Saved {
  locks.supplier_or_404(edit tx, supplier_id)
  saved(row.required(tx.execute_one<Int>("""
    insert into item (supplier_id, name, case_size, case_price, is_available)
    values ({supplier_id}, {new.name}, {new.case_size}, {new.case_price}, {new.is_available})
    returning id
    """)))
}

fn change_item(_: Buyer, edit tx: Tx, id: Int, patch: http.Patch<Details>) -> Saved {
  locks.item_or_404(edit tx, id)
  new = patch.applied_to(row.required(tx.one<Details>("select * from item where id = {id}")))
  tx.execute("""
    update item
    set name = {new.name}, case_size = {new.case_size}, case_price = {new.case_price},
      is_available = {new.is_available}
    where id = {id}
    """)
  saved(id)
}

fn show_changed(_: Buyer, edit tx: Tx, id: Int) -> Item? {
  tx.one<Item>("select * from item where id = {id}")
}

fn show_added(buyer: Buyer, edit tx: Tx, id: Int) -> Created<Item>? {
  Created(try show_changed(buyer, edit tx, id))
}
