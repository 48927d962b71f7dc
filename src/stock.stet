// Surplus that has arrived is kept as stock.
import json { Json }
import sql { Row }
import server/db { Page, Tx }
import server/http
import server/verbs { Verbs }
import ./access { Buyer, Credential }
import ./amounts { Money }
import ./fields { Paging }

pub fn add_routes(edit router: http.Router<Credential>) { router.query("GET /stock", list_stock) }

// ## Reading

data Stocked is Json, Row { item_id: Int, item: Text, supplier_id: Int, units: Int, value: Money }
data Filter is http.Query { supplier_id: Int? = none }

fn list_stock(_: Buyer, edit tx: Tx, filter: Filter, paging: Paging) -> Page<Stocked> {
  var rows: sql.Rows<Stocked> = """
    select item.id as item_id, item.name as item, item.supplier_id,
      sum(lot.units)::bigint as units, sum(lot.value) as value
    from item join lot on lot.item_id = item.id where lot.units > 0 group by item.id
    """

  if filter.supplier_id is some(id) { rows = rows.where("supplier_id = {id}") }
  tx.page<Stocked>(rows, "item_id", paging.page())
}
