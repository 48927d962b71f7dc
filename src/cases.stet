// Shows whose units are in each case of an order.
import error
import json { Json }
import sql { Row }
import server/db { Page, Tx }
import server/http
import server/verbs { Verbs }
import ./access { Buyer, Credential }
import ./amounts { CaseSize }
import ./packing

pub fn add_routes(edit router: http.Router<Credential>) {
  router.query("GET /orders/:order_id/items/:item_id/cases", list_cases)
}

data Content { request_id: Int, requester: Text, department: Text, units: Int }
Content is Row

data Case is Json { number: Int, contents: List<Content>, surplus: Int }

// Cases aren't rows, so they're paged by their numbers.
type PageSize = Int where 1 <= it <= 100
data Wanted is http.Query { after: Size = 0, limit: PageSize = 100 }

data Line is Row { cases: Int, case_size: CaseSize, surplus: Int }
data Run is Row { first_unit: Int, content: Content }

fn list_cases(
  buyer: Buyer,
  edit tx: Tx,
  order_id: Int,
  item_id: Int,
  wanted: Wanted,
) -> Page<Case> {
  line = error.found(
    tx.one<Line>("select * from order_line where order_id = {order_id} and item_id = {item_id}")
  )
  if wanted.after >= line.cases { return Page { items: [], next: none } }

  last = min(wanted.after + wanted.limit, line.cases)
  runs = tx.all<Run>("""
    select share.*, person.name as requester, department.name as department
    from share
      join {access.visible_requests(buyer.person)} on request.id = share.request_id
      join {access.names()} person on person.id = request.requester_id
      join department on department.id = request.department_id
    where share.order_id = {order_id} and share.item_id = {item_id}
      and share.first_unit < {last * line.case_size}
      and share.first_unit + share.units > {wanted.after * line.case_size}
    order by share.first_unit
    """)

  var items = List<Case>()
  for number in wanted.after + 1..=last { items.push(line.case(runs, number)) }
  Page { items, next: if last < line.cases { "{last}" } else { none } }
}

spec fn part_of(run: Run, line: Line, number: Int) -> Int {
  packing.count_in_case(run.first_unit, run.content.units, line.case_size, number)
}

fn Line.case(self, runs: [Run], number: Int) -> Case {
  claim result.number == number

  // Each request is listed with all of its units that are in this case, and no others.
  claim every request_id: Int {
    result.contents.sum(part => if part.request_id == request_id { part.units } else { 0 })
      == runs.sum(run => if run.content.request_id == request_id {
        part_of(run, self, number)
      } else {
        0
      })
  }

  claim result.contents.sum(part => part.units) == runs.sum(run => part_of(run, self, number))
  claim every part in result.contents {
    part.units > 0 and any run in runs { part == Content { ..run.content, units: part.units } }
  }

  // The surplus is the run that ends the last case.
  claim result.surplus
    == packing.count_in_case(@cases * @case_size - @surplus, @surplus, @case_size, number)

  var contents = List<Content>()
  for run in runs {
    units = packing.units_in_case(run.first_unit, run.content.units, @case_size, number)
    if units > 0 { contents.push(Content { ..copy run.content, units }) }
  }

  first_surplus = @cases * @case_size - @surplus
  Case {
    number,
    contents,
    surplus: packing.units_in_case(first_surplus, @surplus, @case_size, number),
  }
}
