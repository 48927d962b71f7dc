// Decides what to order from one supplier, and what to keep waiting for more demand.
import sql { Row }
import time { Date }
import ./amounts { CasePrice, CaseSize, LeadDays, MinimumOrder, Money, Quantity }

// The units of an approved request's line that haven't been ordered.
pub data Demand { request_id: Int, need_by: Date, units: Quantity }
pub Demand is Row

// All of the demand for one item.
pub data Pool { item_id: Int, case_size: CaseSize, case_price: CasePrice, demands: List<Demand> }
  where demands.size > 0

pub data Terms { lead_days: LeadDays, minimum_order: MinimumOrder }
pub Terms is Row

// The cases that an order has of one item. Whatever the pool doesn't need is surplus.
pub data Line { pool: Pool, cases: Int }

// ## The rules, for claims
// They're written from the spec, apart from the code that they check.

spec fn wanted(pool: Pool) -> Int { pool.demands.sum(demand => demand.units) }

// Ordering tomorrow would be too late for somebody.
spec fn cannot_wait(pool: Pool, terms: Terms, today: Date) -> Bool {
  any demand in pool.demands {
    today.day_number() + 1 + terms.lead_days > demand.need_by.day_number()
  }
}

spec fn cents(lines: [Line]) -> Int { lines.sum(line => line.cases * line.pool.case_price.units) }

spec fn covers_demand(line: Line) -> Bool { line.cases * line.pool.case_size >= wanted(line.pool) }

spec fn has_spare_case(line: Line) -> Bool {
  (line.cases - 1) * line.pool.case_size >= wanted(line.pool)
}

// A case that nobody needs is only there if the order would be under the minimum without it.
spec fn wastes_no_case(lines: [Line], minimum: MinimumOrder) -> Bool {
  every line in lines {
    if has_spare_case(line) { cents(lines) - line.pool.case_price.units < minimum.units }
  }
}

// ## Planning

pub fn last_safe_day(need_by: Date, lead_days: LeadDays) -> Int {
  // What's ordered that day arrives on the day that it's needed.
  claim result + lead_days == need_by.day_number()

  need_by.day_number() - lead_days
}

pub fn Pool.units(self) -> Int { @demands.sum(demand => demand.units) }

fn Pool.is_due(self, lead_days: LeadDays, today: Date) -> Bool {
  @demands.any(demand => last_safe_day(demand.need_by, lead_days) <= today.day_number())
}

fn Pool.first_need(self) -> Date {
  @demands.map(demand => demand.need_by).min() else panic("a pool has a demand")
}

pub fn Line.surplus(self) -> Int {
  claim wanted(@pool) + result == @cases * @pool.case_size

  @cases * @pool.case_size - @pool.units()
}

pub fn Line.cost(self) -> Money { @pool.case_price * @cases }

fn fewest_cases(take pool: Pool) -> Line {
  claim result.pool == pool and covers_demand(result) and not has_spare_case(result)

  cases = pool.units().ceil_div(pool.case_size)
  Line { pool, cases }
}

// Returns the order to place today, which is empty if everything can still wait.
//
// An item is ordered, for everyone who wants it, once one of them can't wait. Other items only join
// the order if it's under the minimum, and then the one that's needed soonest goes first.
pub fn plan_due(pools: [Pool], terms: Terms, today: Date) -> List<Line> {
  claim every pool in pools {
    if cannot_wait(pool, terms, today) {
      any line in result { line.pool == pool }
    }
  }

  claim result.is_empty() == every pool in pools { not cannot_wait(pool, terms, today) }
  claim every line in result { pools.has(line.pool) and covers_demand(line) }
  claim result.is_empty() or cents(result) >= terms.minimum_order.units
  claim wastes_no_case(result, terms.minimum_order)

  var lines = pools.filter(pool => pool.is_due(terms.lead_days, today)).map(fewest_cases)
  if lines.is_empty() { return lines }

  var cost = lines.sum(line => line.cost())
  can_wait = pools.filter(pool => not pool.is_due(terms.lead_days, today))
  for pool in can_wait.sorted_by(pool => pool.first_need()) {
    if cost >= terms.minimum_order { break }
    line = fewest_cases(pool)
    cost += line.cost()
    lines.push(line)
  }

  top_up(edit lines, terms.minimum_order)
  lines
}

// Returns an order for all of the pools, however long they could wait.
pub fn plan_all(pools: [Pool], minimum: MinimumOrder) -> List<Line> {
  claim result.size == pools.size
  claim every i, line in result { line.pool == pools[i] and covers_demand(line) }
  claim result.is_empty() or cents(result) >= minimum.units
  claim wastes_no_case(result, minimum)

  var lines = pools.map(fewest_cases)
  top_up(edit lines, minimum)
  lines
}

// Brings an order up to the minimum with surplus cases of one item, whichever costs least.
fn top_up(edit lines: List<Line>, minimum: MinimumOrder) {
  proved require every line in lines { covers_demand(line) and not has_spare_case(line) }
  claim lines.size == (old lines).size
  claim every i, line in lines { line.pool == (old lines)[i].pool and covers_demand(line) }
  claim lines.is_empty() or cents(lines) >= minimum.units
  claim wastes_no_case(lines, minimum)

  shortfall = minimum - lines.sum(line => line.cost())
  if shortfall <= 0 { return }

  cheapest = lines.find_min_by(line => {
    line.pool.case_price * cases_worth(shortfall, line.pool.case_price)
  }) else return

  lines[cheapest].cases += cases_worth(shortfall, lines[cheapest].pool.case_price)
}

fn cases_worth(amount: Money, price: CasePrice) -> Int { amount.units.ceil_div(price.units) }
