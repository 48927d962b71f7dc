// Shows whose units are in each case of an order.
import error
import json { Json }
import sql { Row }
import server/db { Page, Tx }
import server/http
import ./access { Buyer, Credential }
import ./amounts { CaseSize }
import ./packing
import ./places
import ./routes { Routes }

pub fn add_routes(edit router: any Routes of Credential) {
  router.add_query("GET /orders/:order_id/items/:item_id/cases", list_cases)
}

data Content { request_id: Int, requester: Text, department: Text, units: Int }
Content is Row

data Case is Json { number: Int, contents: List<Content>, surplus: Int }

// Cases aren't rows, so they're paged by their numbers.
type PageSize = Int where 1 <= it <= 100
data Wanted is http.Query { after: Size? = none, limit: PageSize = 100 }

data Line is Row { cases: Int, case_size: CaseSize, surplus: Int, received: Int }
data Run is Row { first_unit: Int, content: Content }

fn list_cases(
  buyer: Buyer,
  edit tx: Tx,
  order_id: Int,
  item_id: Int,
  wanted: Wanted,
) -> Page<Case> {
  line = error.found(
    tx.one<Line>("select * from order_line where order_id = {order_id} and item_id = {item_id}")
  )
  after = wanted.after else 0
  if after >= line.cases { return Page { items: [], next: none } }

  last = min(after + wanted.limit, line.cases)
  packed = places.find(buyer, edit tx, order_id, item_id, line.received)
  runs = tx.all<Run>("""
    select place.*, person.name as requester, department.name as department
    from {packed} place
      join {access.visible_requests(buyer.person)} on request.id = place.request_id
      join {access.names()} person on person.id = request.requester_id
      join department on department.id = request.department_id
    where place.first_unit < {last * line.case_size}
      and place.first_unit + place.units > {after * line.case_size}
    order by place.first_unit
    """)

  var items = List<Case>()
  for number in after + 1..=last { items.push(line.case(runs, number)) }
  Page { items, next: if last < line.cases { "{last}" } else { none } }
}

spec fn part_of(run: Run, line: Line, number: Int) -> Int {
  packing.count_in_case(run.first_unit, run.content.units, line.case_size, number)
}

fn Line.case(self, runs: [Run], number: Int) -> Case {
  claim result.number == number

  // Each request is listed once, with all of its units that are in this case and no others.
  claim result.contents.all_distinct(part => part.request_id)
  claim every request_id: Int {
    result.contents.sum(part => if part.request_id == request_id { part.units } else { 0 })
      == runs.sum(run => if run.content.request_id == request_id {
        part_of(run, self, number)
      } else {
        0
      })
  }

  claim result.contents.sum(part => part.units) == runs.sum(run => part_of(run, self, number))
  claim every part in result.contents {
    part.units > 0 and any run in runs { part == Content { ..run.content, units: part.units } }
  }

  // The surplus is the run that ends the last case.
  claim result.surplus
    == packing.count_in_case(@cases * @case_size - @surplus, @surplus, @case_size, number)

  var contents = List<Content>(), positions = Map<Int, Int>()
  for done, run in runs {
    invariant every request_id, at in positions {
      0 <= at < contents.size and contents[at].request_id == request_id
    }

    invariant every part in contents { positions.has(part.request_id) }
    invariant every request_id: Int {
      contents.sum(part => if part.request_id == request_id { part.units } else { 0 })
        == runs[..done].sum(each => if each.content.request_id == request_id {
          part_of(each, self, number)
        } else {
          0
        })
    }

    units = packing.units_in_case(run.first_unit, run.content.units, @case_size, number)
    if units == 0 { continue }
    if positions.get(run.content.request_id) is some(at) {
      contents[at].units += units
    } else {
      positions[run.content.request_id] = contents.size
      contents.push(Content { ..copy run.content, units })
    }
  }

  first_surplus = @cases * @case_size - @surplus
  Case {
    number,
    contents,
    surplus: packing.units_in_case(first_surplus, @surplus, @case_size, number),
  }
}
