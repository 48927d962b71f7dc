// Decides what to order from one supplier, and what to keep waiting for more demand.
import sql { Row }
import time { Date }
import ./amounts { CasePrice, CaseSize, LeadDays, MinimumOrder, Money, Quantity }

// The units of an approved request's line that haven't been ordered.
pub data Demand { request_id: Int, need_by: Date, units: Quantity }
pub Demand is Row

// All of the demand for one item.
pub data Pool { item_id: Int, case_size: CaseSize, case_price: CasePrice, demands: List<Demand> }
  where demands.size > 0

pub data Terms { lead_days: LeadDays, minimum_order: MinimumOrder }
pub Terms is Row

// The cases that an order has of one item. Whatever the pool doesn't need is surplus.
pub data Line { pool: Pool, cases: Int }

// ## The rules, for claims
// They're written from the spec, apart from the code that they check.

spec fn wanted(pool: Pool) -> Int { pool.demands.sum(demand => demand.units) }

// Ordering tomorrow would be too late for somebody.
spec fn cannot_wait(pool: Pool, terms: Terms, today: Date) -> Bool {
  any demand in pool.demands {
    today.day_number() + 1 + terms.lead_days > demand.need_by.day_number()
  }
}

spec fn cents(lines: [Line]) -> Int { lines.sum(line => line.cases * line.pool.case_price.units) }

spec fn covers_demand(line: Line) -> Bool { line.cases * line.pool.case_size >= wanted(line.pool) }

spec fn has_spare_case(line: Line) -> Bool {
  (line.cases - 1) * line.pool.case_size >= wanted(line.pool)
}

// A case that nobody needs is only there if the order would be under the minimum without it.
spec fn wastes_no_case(lines: [Line], minimum: MinimumOrder) -> Bool {
  every line in lines {
    if has_spare_case(line) { cents(lines) - line.pool.case_price.units < minimum.units }
  }
}

// The price of the fewest cases that cover a pool.
spec fn needed_cents(pool: Pool) -> Int {
  wanted(pool).ceil_div(pool.case_size) * pool.case_price.units
}

spec fn due_cents(pools: [Pool], terms: Terms, today: Date) -> Int {
  pools.filter(pool => cannot_wait(pool, terms, today)).sum(pool => needed_cents(pool))
}

// Spare cases are all of one item, and no other of the order's would meet the minimum for less.
spec fn is_made_up_cheaply(lines: [Line], minimum: MinimumOrder) -> Bool {
  lines.count(line => has_spare_case(line)) <= 1 and every line in lines {
    every spare: Size {
      other_cents = lines.sum(each => needed_cents(each.pool)) + spare * line.pool.case_price.units
      other_cents < minimum.units or cents(lines) <= other_cents
    }
  }
}

// Somebody needs this item at least as soon as anybody needs the other.
spec fn is_needed_as_soon(pool: Pool, other: Pool) -> Bool {
  any first in pool.demands {
    every demand in other.demands { first.need_by.day_number() <= demand.need_by.day_number() }
  }
}

// ## Planning

pub fn last_safe_day(need_by: Date, lead_days: LeadDays) -> Int {
  // What's ordered that day arrives on the day that it's needed.
  claim result + lead_days == need_by.day_number()

  need_by.day_number() - lead_days
}

pub fn Pool.units(self) -> Int { @demands.sum(demand => demand.units) }

fn Pool.cases(self) -> Int { @units().ceil_div(@case_size) }

fn Pool.cost(self) -> Money {
  claim result.units == needed_cents(self)

  @case_price * @cases()
}

fn Pool.is_due(self, lead_days: LeadDays, today: Date) -> Bool {
  @demands.any(demand => last_safe_day(demand.need_by, lead_days) <= today.day_number())
}

fn Pool.first_need(self) -> Date {
  claim any demand in @demands { demand.need_by == result }
  claim every demand in @demands { result.day_number() <= demand.need_by.day_number() }

  @demands.map(demand => demand.need_by).min() else panic("a pool has a demand")
}

pub fn Line.surplus(self) -> Int {
  claim wanted(@pool) + result == @cases * @pool.case_size

  @cases * @pool.case_size - @pool.units()
}

pub fn Line.cost(self) -> Money { @pool.case_price * @cases }

fn fewest_cases(take pool: Pool) -> Line {
  claim result.pool == pool and covers_demand(result) and not has_spare_case(result)
  claim result.cases == wanted(pool).ceil_div(pool.case_size)

  cases = pool.cases()
  Line { pool, cases }
}

// Returns the order to place today, which is empty if everything can still wait.
//
// An item is ordered, for everyone who wants it, once one of them can't wait. Other items only join
// the order if it's under the minimum, and then the one that's needed soonest goes first.
pub fn plan_due(pools: [Pool], terms: Terms, today: Date) -> List<Line> {
  claim every pool in pools {
    if cannot_wait(pool, terms, today) {
      any line in result { line.pool == pool }
    }
  }

  claim result.is_empty() == every pool in pools { not cannot_wait(pool, terms, today) }
  claim every line in result { pools.has(line.pool) and covers_demand(line) }
  claim result.is_empty() or cents(result) >= terms.minimum_order.units
  claim wastes_no_case(result, terms.minimum_order)
  claim is_made_up_cheaply(result, terms.minimum_order)

  // No item is listed twice.
  claim if pools.all_distinct(pool => pool.item_id) {
    result.all_distinct(line => line.pool.item_id)
  }

  // Nothing loses its chance of more demand if what's due meets the minimum by itself.
  claim if due_cents(pools, terms, today) >= terms.minimum_order.units {
    every line in result { cannot_wait(line.pool, terms, today) }
  }

  // An item that could wait only joins while the order is still under the minimum, and after every
  // item that's needed sooner.
  claim every at, line in result {
    cannot_wait(line.pool, terms, today)
      or result[..at].sum(earlier => needed_cents(earlier.pool)) < terms.minimum_order.units
  }

  claim every at, line in result {
    cannot_wait(line.pool, terms, today) or every pool in pools {
      is_needed_as_soon(line.pool, pool) or any i in 0..at { result[i].pool == pool }
    }
  }

  // No spare case is bought while something that's wanted is left out.
  claim if any line in result { has_spare_case(line) } {
    every pool in pools {
      any line in result { line.pool == pool }
    }
  }

  chosen = choose(pools, terms, today)
  lines = plan_all(chosen, terms.minimum_order)
  prove lines.map(line => line.pool) == chosen

  lines
}

// Returns the pools that go into today's order.
fn choose(pools: [Pool], terms: Terms, today: Date) -> List<Pool> {
  claim every pool in pools {
    if cannot_wait(pool, terms, today) { result.has(pool) }
  }

  claim result.is_empty() == every pool in pools { not cannot_wait(pool, terms, today) }
  claim every pool in result { pools.has(pool) }
  claim if pools.all_distinct(pool => pool.item_id) { result.all_distinct(pool => pool.item_id) }
  claim if due_cents(pools, terms, today) >= terms.minimum_order.units {
    every pool in result { cannot_wait(pool, terms, today) }
  }

  claim every at, pool in result {
    cannot_wait(pool, terms, today)
      or result[..at].sum(earlier => needed_cents(earlier)) < terms.minimum_order.units
  }

  claim every at, joined in result {
    cannot_wait(joined, terms, today) or every pool in pools {
      is_needed_as_soon(joined, pool) or any i in 0..at { result[i] == pool }
    }
  }

  claim result.is_empty()
    or result.sum(pool => needed_cents(pool)) >= terms.minimum_order.units
    or every pool in pools { result.has(pool) }

  var chosen = pools.filter(pool => pool.is_due(terms.lead_days, today))
  if chosen.is_empty() { return chosen }

  var cost = chosen.sum(pool => pool.cost())
  can_wait = pools
    .filter(pool => not pool.is_due(terms.lead_days, today))
    .sorted_by(pool => pool.first_need())
  spec due = chosen
  prove due == pools.filter(pool => cannot_wait(pool, terms, today))
  prove is_permutation(due + can_wait, pools)
  prove (due + can_wait).all_distinct(pool => pool.item_id)
    == pools.all_distinct(pool => pool.item_id)
  prove every i in 0..can_wait.size {
    every j in i..can_wait.size { is_needed_as_soon(can_wait[i], can_wait[j]) }
  }

  prove every pool in pools { due.has(pool) or can_wait.has(pool) }
  for at, pool in can_wait {
    invariant chosen == due + can_wait[..at]
    invariant cost.units == chosen.sum(each => needed_cents(each))
    invariant at == 0 or due_cents(pools, terms, today) < terms.minimum_order.units
    invariant every i in due.size..chosen.size {
      chosen[..i].sum(each => needed_cents(each)) < terms.minimum_order.units
    }

    if cost >= terms.minimum_order { break }
    cost += pool.cost()
    chosen.push(pool)
  }

  chosen
}

// Returns an order for all of the pools, however long they could wait.
pub fn plan_all(pools: [Pool], minimum: MinimumOrder) -> List<Line> {
  claim result.size == pools.size
  claim every i, line in result { line.pool == pools[i] and covers_demand(line) }
  claim result.is_empty() or cents(result) >= minimum.units
  claim wastes_no_case(result, minimum)
  claim is_made_up_cheaply(result, minimum)
  claim if pools.sum(pool => needed_cents(pool)) >= minimum.units {
    every line in result { not has_spare_case(line) }
  }

  var lines = pools.map(fewest_cases)
  top_up(edit lines, minimum)
  lines
}

// Brings an order up to the minimum with surplus cases of one item, whichever costs least.
fn top_up(edit lines: List<Line>, minimum: MinimumOrder) {
  proved require every line in lines { covers_demand(line) and not has_spare_case(line) }
  proved require cents(lines) == lines.sum(line => needed_cents(line.pool))
  claim lines.size == (old lines).size
  claim every i, line in lines { line.pool == (old lines)[i].pool and covers_demand(line) }
  claim lines.is_empty() or cents(lines) >= minimum.units
  claim wastes_no_case(lines, minimum)
  claim is_made_up_cheaply(lines, minimum)
  claim if cents(old lines) >= minimum.units { lines == old lines }

  shortfall = minimum - lines.sum(line => line.cost())
  if shortfall <= 0 { return }

  cheapest = lines.find_min_by(line => {
    line.pool.case_price * cases_worth(shortfall, line.pool.case_price)
  }) else return

  spare = cases_worth(shortfall, lines[cheapest].pool.case_price)
  spec added = spare * lines[cheapest].pool.case_price.units
  prove every line in lines {
    added <= shortfall.units.ceil_div(line.pool.case_price.units) * line.pool.case_price.units
  }

  prove every line in lines {
    every cases: Size {
      if cases * line.pool.case_price.units >= shortfall.units {
        added <= cases * line.pool.case_price.units
      }
    }
  } by {
    rounds_up_least(shortfall.units, line.pool.case_price.units)
  }

  lines[cheapest].cases += spare
  prove cents(lines) == cents(old lines) + added
  prove lines.sum(line => needed_cents(line.pool)) == cents(old lines)
}

fn cases_worth(amount: Money, price: CasePrice) -> Int { amount.units.ceil_div(price.units) }

proof fn rounds_up_least(amount: Int, price: Int) {
  require price > 0
  claim every cases: Size {
    if cases * price >= amount { amount.ceil_div(price) * price <= cases * price }
  }
}
