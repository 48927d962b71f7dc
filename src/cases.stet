// Shows whose units are in each case of an order.
import error
import json { Json }
import sql { Row }
import server/db { Page, Tx }
import server/http
import server/verbs { Verbs }
import ./access { Buyer }
import ./amounts { CaseSize }
import ./packing

pub fn add_routes(edit router: http.Router<Text>) {
  router.query("GET /orders/:order_id/items/:item_id/cases", list_cases)
}

data Content { request_id: Int, requester: Text, department: Text, units: Int }
Content is Row

data Case is Json { number: Int, contents: List<Content>, surplus: Int }

// Cases aren't rows, so they're paged by their numbers.
type PageSize = Int where 1 <= it <= 100
data Wanted is http.Query { after: Size = 0, limit: PageSize = 100 }

data Line is Row { cases: Int, case_size: CaseSize, surplus: Int }
data Run is Row { first_unit: Int, content: Content }

fn list_cases(
  buyer: Buyer,
  edit tx: Tx,
  order_id: Int,
  item_id: Int,
  wanted: Wanted,
) -> Page<Case> {
  line = error.found(
    tx.one<Line>("select * from order_line where order_id = {order_id} and item_id = {item_id}")
  )
  if wanted.after >= line.cases { return Page { items: [], next: none } }

  last = min(wanted.after + wanted.limit, line.cases)
  runs = tx.all<Run>("""
    select share.*, person.name as requester, department.name as department
    from share
      join {access.visible_requests(buyer.person)} on request.id = share.request_id
      join {access.names()} person on person.id = request.requester_id
      join department on department.id = request.department_id
    where share.order_id = {order_id} and share.item_id = {item_id}
      and share.first_unit < {last * line.case_size}
      and share.first_unit + share.units > {wanted.after * line.case_size}
    order by share.first_unit
    """)

  var items = List<Case>()
  for number in wanted.after + 1..=last { items.push(line.case(runs, number)) }
  Page { items, next: if last < line.cases { "{last}" } else { none } }
}

fn Line.case(self, runs: [Run], number: Int) -> Case {
  var contents = List<Content>()
  for run in runs {
    units = packing.units_in_case(run.first_unit, run.content.units, @case_size, number)
    if units > 0 { contents.push(Content { ..copy run.content, units }) }
  }

  first_surplus = @cases * @case_size - @surplus
  Case {
    number,
    contents,
    surplus: packing.units_in_case(first_surplus, @surplus, @case_size, number),
  }
}
