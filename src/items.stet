// The catalog. Each item is sold by one supplier, by the case.
import error
import json { Json }
import sql { Row }
import server/db { Page, Tx }
import server/http { Created }
import ./access { Buyer, Credential, Person }
import ./amounts { CasePrice, CaseSize }
import ./fields { Name, Paging }
import ./replies { Saved, saved }
import ./routes { Routes }
import ./turns

pub fn add_routes(edit router: any Routes of Credential) {
  router.add_query("GET /items", list_items)
  router.add_change_then("POST /suppliers/:supplier_id/items", add_item, show_added)
  router.add_change_then("PATCH /items/:id", change_item, show_changed)
}

data Item is Json, Row {
  id: Int,
  supplier_id: Int,
  name: Text,
  case_size: CaseSize,
  case_price: CasePrice,
  is_available: Bool,
}

data Details is Json, Row {
  name: Name,
  case_size: CaseSize,
  case_price: CasePrice,
  is_available: Bool = true,
}

data Filter is http.Query { supplier_id: Int? = none }

fn list_items(_: Person, edit tx: Tx, filter: Filter, paging: Paging) -> Page<Item> {
  var items: sql.Rows<Item> = "select * from item"
  if filter.supplier_id is some(id) { items = items.where("supplier_id = {id}") }
  tx.page<Item>(items, "id", paging.page())
}

// The database answers 409 if the supplier has an item of that name, as it does for a change of
// name.
fn add_item(_: Buyer, edit tx: Tx, supplier_id: Int, new: Details) -> Saved {
  turns.for_supplier(edit tx, supplier_id)
  saved(error.found(tx.execute_one<Int>("""
    insert into item (supplier_id, name, case_size, case_price, is_available)
    select id, {new.name}, {new.case_size}, {new.case_price}, {new.is_available}
    from supplier where id = {supplier_id} returning id
    """)))
}

fn change_item(_: Buyer, edit tx: Tx, id: Int, patch: http.Patch<Details>) -> Saved {
  turns.for_item(edit tx, id)
  new = patch.applied_to(error.found(tx.one<Details>("select * from item where id = {id}")))
  tx.execute("""
    update item
    set name = {new.name}, case_size = {new.case_size}, case_price = {new.case_price},
      is_available = {new.is_available}
    where id = {id}
    """)
  saved(id)
}

fn show_changed(_: Buyer, edit tx: Tx, id: Int) -> Item? {
  tx.one<Item>("select * from item where id = {id}")
}

fn show_added(buyer: Buyer, edit tx: Tx, id: Int) -> Created<Item>? {
  Created(try show_changed(buyer, edit tx, id))
}
