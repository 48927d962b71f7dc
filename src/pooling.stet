// Decides what to order from one supplier, and what to keep waiting for more demand.
import time { Date }
import ./amounts { CasePrice, CaseSize, LeadDays, MinimumOrder, Money, Quantity }

// The units of an approved request's line that haven't been ordered.
pub data Demand { request_id: Int, need_by: Date, units: Quantity }

// All of the demand for one item.
pub data Pool { item_id: Int, case_size: CaseSize, case_price: CasePrice, demands: List<Demand> }
  where demands.size > 0

pub data Terms { lead_days: LeadDays, minimum_order: MinimumOrder }

// The cases that an order has of one item. Whatever the pool doesn't need is surplus.
pub data Line { pool: Pool, cases: Int }

pub fn last_safe_day(need_by: Date, lead_days: LeadDays) -> Int {
  // What's ordered that day arrives on the day that it's needed.
  claim result + lead_days == need_by.day_number()

  need_by.day_number() - lead_days
}

pub fn Pool.units(self) -> Int { @demands.sum(demand => demand.units) }

fn Pool.is_due(self, lead_days: LeadDays, today: Date) -> Bool {
  @demands.any(demand => last_safe_day(demand.need_by, lead_days) <= today.day_number())
}

fn Pool.first_need(self) -> Date {
  @demands.map(demand => demand.need_by).min() else panic("a pool has a demand")
}

pub fn Line.surplus(self) -> Int { @cases * @pool.case_size - @pool.units() }

pub fn Line.cost(self) -> Money { @pool.case_price * @cases }

fn fewest_cases(take pool: Pool) -> Line {
  cases = pool.units().ceil_div(pool.case_size)
  Line { pool, cases }
}

// Returns the order to place today, which is empty if everything can still wait.
//
// An item is ordered, for everyone who wants it, once one of them can't wait. Other items only join
// the order if it's under the minimum, and then the one that's needed soonest goes first.
pub fn plan_due(pools: [Pool], terms: Terms, today: Date) -> List<Line> {
  var lines = pools.filter(pool => pool.is_due(terms.lead_days, today)).map(fewest_cases)
  if lines.is_empty() { return lines }

  var cost = lines.sum(line => line.cost())
  can_wait = pools.filter(pool => not pool.is_due(terms.lead_days, today))
  for pool in can_wait.sorted_by(pool => pool.first_need()) {
    if cost >= terms.minimum_order { break }
    line = fewest_cases(pool)
    cost += line.cost()
    lines.push(line)
  }

  top_up(edit lines, terms.minimum_order)
  lines
}

// Returns an order for all of the pools, however long they could wait.
pub fn plan_all(pools: [Pool], minimum: MinimumOrder) -> List<Line> {
  var lines = pools.map(fewest_cases)
  top_up(edit lines, minimum)
  lines
}

// Brings an order up to the minimum with surplus cases of one item, whichever costs least.
fn top_up(edit lines: List<Line>, minimum: MinimumOrder) {
  shortfall = minimum - lines.sum(line => line.cost())
  if shortfall <= 0 { return }

  cheapest = lines.find_min_by(line => {
    line.pool.case_price * cases_worth(shortfall, line.pool.case_price)
  }) else return

  lines[cheapest].cases += cases_worth(shortfall, lines[cheapest].pool.case_price)
}

fn cases_worth(amount: Money, price: CasePrice) -> Int { amount.units.ceil_div(price.units) }
