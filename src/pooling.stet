// Decides what to order from one supplier, and what to keep waiting for more demand.
import sql { Row }
import time { Date }
import ./amounts { CasePrice, CaseSize, LeadDays, MinimumOrder, Money, Quantity }

// The units of an approved request's line that haven't been ordered.
pub data Demand { request_id: Int, need_by: Date, units: Quantity }
pub Demand is Row

// All of the demand for one item. An item that has none is only ordered to make up a minimum.
pub data Pool {
  item_id: Int,
  case_size: CaseSize,
  case_price: CasePrice,
  is_available: Bool,
  demands: List<Demand>,
}

pub data Terms { lead_days: LeadDays, minimum_order: MinimumOrder }
pub Terms is Row

// The cases that an order has of one item. Whatever the pool doesn't need is surplus.
pub data Line { pool: Pool, cases: Int }

// ## The rules, for claims
// They're written from the spec, apart from the code that they check.

spec fn wanted(pool: Pool) -> Int { pool.demands.sum(demand => demand.units) }

// Ordering tomorrow would be too late for somebody.
spec fn cannot_wait(pool: Pool, terms: Terms, today: Date) -> Bool {
  any demand in pool.demands {
    today.day_number() + 1 + terms.lead_days > demand.need_by.day_number()
  }
}

spec fn cents(lines: [Line]) -> Int { lines.sum(line => line.cases * line.pool.case_price.units) }

spec fn covers_demand(line: Line) -> Bool { line.cases * line.pool.case_size >= wanted(line.pool) }

spec fn has_spare_case(line: Line) -> Bool {
  (line.cases - 1) * line.pool.case_size >= wanted(line.pool)
}

// A case that nobody needs is only there if the order would be under the minimum without it.
spec fn wastes_no_case(lines: [Line], minimum: MinimumOrder) -> Bool {
  every line in lines {
    if has_spare_case(line) { cents(lines) - line.pool.case_price.units < minimum.units }
  }
}

// The price of the fewest cases that cover a pool.
spec fn needed_cents(pool: Pool) -> Int {
  wanted(pool).ceil_div(pool.case_size) * pool.case_price.units
}

spec fn due_cents(pools: [Pool], terms: Terms, today: Date) -> Int {
  pools.filter(pool => cannot_wait(pool, terms, today)).sum(pool => needed_cents(pool))
}

// Spare cases are of an available item that's wanted, or else of any that's available, or else of
// one that's wanted.
spec fn may_make_up(pool: Pool, pools: [Pool]) -> Bool {
  if any each in pools { each.is_available and each.demands.size > 0 } {
    pool.is_available and pool.demands.size > 0
  } else if any each in pools { each.is_available } {
    pool.is_available
  } else {
    pool.demands.size > 0
  }
}

// Spare cases are all of one such item, and no other would meet the minimum for less.
spec fn is_made_up_cheaply(lines: [Line], pools: [Pool], minimum: MinimumOrder) -> Bool {
  lines.count(line => has_spare_case(line)) <= 1
    and every line in lines {
      if has_spare_case(line) { may_make_up(line.pool, pools) }
    }
    and every pool in pools {
      if may_make_up(pool, pools) { costs_no_more(lines, pool, minimum) }
    }
}

// No number of this item's cases would meet the minimum for less than these lines do.
spec fn costs_no_more(lines: [Line], pool: Pool, minimum: MinimumOrder) -> Bool {
  every spare: Size {
    other_cents = lines.sum(each => needed_cents(each.pool)) + spare * pool.case_price.units
    other_cents < minimum.units or cents(lines) <= other_cents
  }
}

// Nobody pays for an extra case of a discontinued item while there's an available one.
spec fn has_no_discontinued_extra(lines: [Line], pools: [Pool]) -> Bool {
  every line in lines {
    line.pool.is_available
      or not has_spare_case(line)
      or every pool in pools { not pool.is_available }
  }
}

// Somebody needs this item at least as soon as anybody needs the other.
spec fn is_needed_as_soon(pool: Pool, other: Pool) -> Bool {
  any first in pool.demands {
    every demand in other.demands { first.need_by.day_number() <= demand.need_by.day_number() }
  }
}

// ## Planning

pub fn last_safe_day(need_by: Date, lead_days: LeadDays) -> Int {
  // What's ordered that day arrives on the day that it's needed.
  claim result + lead_days == need_by.day_number()

  need_by.day_number() - lead_days
}

pub fn Pool.units(self) -> Int { @demands.sum(demand => demand.units) }

fn Pool.is_wanted(self) -> Bool { not @demands.is_empty() }

fn Pool.cases(self) -> Int { @units().ceil_div(@case_size) }

fn Pool.cost(self) -> Money {
  claim result.units == needed_cents(self)

  @case_price * @cases()
}

fn Pool.is_due(self, lead_days: LeadDays, today: Date) -> Bool {
  @demands.any(demand => last_safe_day(demand.need_by, lead_days) <= today.day_number())
}

fn Pool.first_need(self) -> Date {
  proved require @demands.size > 0
  claim any demand in @demands { demand.need_by == result }
  claim every demand in @demands { result.day_number() <= demand.need_by.day_number() }

  @demands.map(demand => demand.need_by).min() else panic("the pool has a demand")
}

pub fn Line.surplus(self) -> Int {
  claim wanted(@pool) + result == @cases * @pool.case_size

  @cases * @pool.case_size - @pool.units()
}

pub fn Line.cost(self) -> Money { @pool.case_price * @cases }

fn fewest_cases(take pool: Pool) -> Line {
  claim result.pool == pool and covers_demand(result) and not has_spare_case(result)
  claim result.cases == wanted(pool).ceil_div(pool.case_size)

  cases = pool.cases()
  Line { pool, cases }
}

// Returns the order to place today, which is empty if everything can still wait.
//
// An item is ordered, for everyone who wants it, once one of them can't wait. Other items only join
// the order if it's under the minimum, and then the one that's needed soonest goes first.
pub fn plan_due(pools: [Pool], terms: Terms, today: Date) -> List<Line> {
  claim every pool in pools {
    if cannot_wait(pool, terms, today) {
      any line in result { line.pool == pool }
    }
  }

  claim result.is_empty() == every pool in pools { not cannot_wait(pool, terms, today) }
  claim every line in result {
    pools.has(line.pool) and covers_demand(line) and line.cases > 0
  }

  claim result.is_empty() or cents(result) >= terms.minimum_order.units
  claim wastes_no_case(result, terms.minimum_order)
  claim is_made_up_cheaply(result, pools, terms.minimum_order)
  claim has_no_discontinued_extra(result, pools)

  // No item is listed twice.
  claim if pools.all_distinct(pool => pool.item_id) {
    result.all_distinct(line => line.pool.item_id)
  }

  // Nothing loses its chance of more demand if what's due meets the minimum by itself.
  claim if due_cents(pools, terms, today) >= terms.minimum_order.units {
    every line in result { cannot_wait(line.pool, terms, today) }
  }

  // An item that could wait only joins while the order is still under the minimum, and after every
  // item that's needed sooner.
  claim every at, line in result {
    cannot_wait(line.pool, terms, today)
      or result[..at].sum(earlier => needed_cents(earlier.pool)) < terms.minimum_order.units
  }

  claim every at, line in result {
    cannot_wait(line.pool, terms, today) or every pool in pools {
      pool.demands.is_empty()
        or is_needed_as_soon(line.pool, pool)
        or any i in 0..at { result[i].pool == pool }
    }
  }

  // No spare case is bought while something that's wanted is left out.
  claim if any line in result { has_spare_case(line) } {
    every pool in pools {
      pool.demands.is_empty() or any line in result { line.pool == pool }
    }
  }

  wanted_pools = pools.filter(pool => pool.is_wanted())
  prove due_cents(wanted_pools, terms, today) == due_cents(pools, terms, today)
  chosen = choose(wanted_pools, terms, today)
  prove every pool in pools { pool.demands.is_empty() or wanted_pools.has(pool) }
  lines = plan(chosen, pools, terms.minimum_order)
  prove lines[..chosen.size].map(line => line.pool) == chosen
  prove every pool in chosen {
    any i in 0..chosen.size { lines[i].pool == pool }
  }

  prove if lines.size > chosen.size or any line in lines { has_spare_case(line) } {
    every pool in pools {
      pool.demands.is_empty() or any i in 0..chosen.size { lines[i].pool == pool }
    }
  }

  lines
}

// Returns the pools that go into today's order.
fn choose(pools: [Pool], terms: Terms, today: Date) -> List<Pool> {
  proved require every pool in pools { pool.demands.size > 0 }
  claim every pool in pools {
    if cannot_wait(pool, terms, today) { result.has(pool) }
  }

  claim result.is_empty() == every pool in pools { not cannot_wait(pool, terms, today) }
  claim every pool in result { pools.has(pool) }
  claim result.sum(pool => needed_cents(pool)) >= due_cents(pools, terms, today)
  claim if pools.all_distinct(pool => pool.item_id) { result.all_distinct(pool => pool.item_id) }
  claim if due_cents(pools, terms, today) >= terms.minimum_order.units {
    every pool in result { cannot_wait(pool, terms, today) }
  }

  claim every at, pool in result {
    cannot_wait(pool, terms, today)
      or result[..at].sum(earlier => needed_cents(earlier)) < terms.minimum_order.units
  }

  claim every at, joined in result {
    cannot_wait(joined, terms, today) or every pool in pools {
      is_needed_as_soon(joined, pool) or any i in 0..at { result[i] == pool }
    }
  }

  claim result.is_empty()
    or result.sum(pool => needed_cents(pool)) >= terms.minimum_order.units
    or every pool in pools { result.has(pool) }

  var chosen = pools.filter(pool => pool.is_due(terms.lead_days, today))
  if chosen.is_empty() { return chosen }

  var cost = chosen.sum(pool => pool.cost())
  can_wait = pools
    .filter(pool => not pool.is_due(terms.lead_days, today))
    .sorted_by(pool => pool.first_need())
  spec due = chosen
  prove due == pools.filter(pool => cannot_wait(pool, terms, today))
  prove is_permutation(due + can_wait, pools)
  prove (due + can_wait).all_distinct(pool => pool.item_id)
    == pools.all_distinct(pool => pool.item_id)
  prove every pool in can_wait { pool.demands.size > 0 }
  prove every i in 0..can_wait.size {
    every j in i..can_wait.size { can_wait[i].first_need() <= can_wait[j].first_need() }
  }

  prove every i in 0..can_wait.size {
    every j in i..can_wait.size { is_needed_as_soon(can_wait[i], can_wait[j]) }
  }

  prove every pool in pools { due.has(pool) or can_wait.has(pool) }
  for at, pool in can_wait {
    invariant chosen == due + can_wait[..at]
    invariant cost.units == chosen.sum(each => needed_cents(each))
    invariant at == 0 or due_cents(pools, terms, today) < terms.minimum_order.units
    invariant every i in due.size..chosen.size {
      chosen[..i].sum(each => needed_cents(each)) < terms.minimum_order.units
    }

    if cost >= terms.minimum_order { break }
    cost += pool.cost()
    chosen.push(pool)
  }

  chosen
}

// Returns an order for all that's wanted, however long it could wait.
pub fn plan_all(pools: [Pool], minimum: MinimumOrder) -> List<Line> {
  claim every pool in pools {
    pool.demands.is_empty() or any line in result { line.pool == pool }
  }

  claim result.is_empty() == every pool in pools { pool.demands.is_empty() }
  claim every line in result {
    pools.has(line.pool) and covers_demand(line) and line.cases > 0
  }

  claim if pools.all_distinct(pool => pool.item_id) {
    result.all_distinct(line => line.pool.item_id)
  }

  claim result.is_empty() or cents(result) >= minimum.units
  claim wastes_no_case(result, minimum)
  claim is_made_up_cheaply(result, pools, minimum)
  claim has_no_discontinued_extra(result, pools)
  claim if pools.sum(pool => needed_cents(pool)) >= minimum.units {
    every line in result { not has_spare_case(line) }
  }

  plan(pools.filter(pool => pool.is_wanted()), pools, minimum)
}

// Orders the chosen pools, and meets the minimum with surplus cases of one item.
fn plan(chosen: [Pool], pools: [Pool], minimum: MinimumOrder) -> List<Line> {
  spec is_short = not chosen.is_empty() and chosen.sum(pool => needed_cents(pool)) < minimum.units
  proved require every pool in chosen { pools.has(pool) and pool.demands.size > 0 }
  proved require if is_short {
    every pool in pools { pool.demands.is_empty() or chosen.has(pool) }
  }

  claim result.size == chosen.size or (is_short and result.size == chosen.size + 1)
  claim every i, pool in chosen { result[i].pool == pool }
  claim every line in result {
    pools.has(line.pool) and covers_demand(line) and line.cases > 0
  }

  claim if pools.all_distinct(pool => pool.item_id) and chosen.all_distinct(pool => pool.item_id) {
    result.all_distinct(line => line.pool.item_id)
  }

  claim result.is_empty() or cents(result) >= minimum.units
  claim wastes_no_case(result, minimum)
  claim is_made_up_cheaply(result, pools, minimum)
  claim is_short or every line in result { not has_spare_case(line) }

  var lines = chosen.map(fewest_cases)
  shortfall = minimum - lines.sum(line => line.cost())
  if lines.is_empty() or shortfall <= 0 { return lines }

  if chosen.all(pool => not pool.is_available) and find_substitute(pools, shortfall) is some(pool) {
    lines.push(fewest_cases(pool))
  }

  cheapest = find_cheapest(lines, shortfall)
  spec before = lines
  spec added = added_cents(lines[cheapest].pool, shortfall)
  prove cents(before) == minimum.units - shortfall.units
  prove before.sum(line => needed_cents(line.pool)) == cents(before)
  prove may_make_up(lines[cheapest].pool, pools)
  prove every pool in pools {
    if may_make_up(pool, pools) { added <= added_cents(pool, shortfall) }
  }

  prove every pool in pools {
    every cases: Size {
      if cases * pool.case_price.units >= shortfall.units {
        added_cents(pool, shortfall) <= cases * pool.case_price.units
      }
    }
  } by {
    rounds_up_least(shortfall.units, pool.case_price.units)
  }

  lines[cheapest].cases += cases_worth(shortfall, lines[cheapest].pool.case_price)
  prove cents(lines) == cents(before) + added
  prove lines.sum(line => needed_cents(line.pool)) == cents(before)
  lines
}

// Returns the available item that costs least to add. A tie goes to the first in the catalog.
fn find_substitute(pools: [Pool], shortfall: Money) -> Pool? {
  claim (result is none) == every pool in pools { not pool.is_available }
  claim if result is some(found) {
    pools.has(found) and found.is_available and every pool in pools {
      if pool.is_available {
        added_cents(found, shortfall) <= added_cents(pool, shortfall)
      }
    }
  }

  available = pools.filter(pool => pool.is_available)
  available.min_by(pool => (pool.cost_to_add(shortfall), pool.item_id))
}

// Returns the line that costs least to add to, of those whose items are available if there are any.
fn find_cheapest(lines: [Line], shortfall: Money) -> Int {
  proved require lines.size > 0
  claim 0 <= result < lines.size
  claim lines[result].pool.is_available or every line in lines { not line.pool.is_available }
  claim every line in lines {
    if line.pool.is_available == lines[result].pool.is_available {
      added_cents(lines[result].pool, shortfall) <= added_cents(line.pool, shortfall)
    }
  }

  lines.find_min_by(line => (not line.pool.is_available, line.pool.cost_to_add(shortfall)))
    else panic("there's a line")
}

spec fn added_cents(pool: Pool, shortfall: Money) -> Int {
  shortfall.units.ceil_div(pool.case_price.units) * pool.case_price.units
}

fn Pool.cost_to_add(self, shortfall: Money) -> Money {
  claim result.units == added_cents(self, shortfall)

  @case_price * cases_worth(shortfall, @case_price)
}

fn cases_worth(amount: Money, price: CasePrice) -> Int { amount.units.ceil_div(price.units) }

proof fn rounds_up_least(amount: Int, price: Int) {
  require price > 0
  claim every cases: Size {
    if cases * price >= amount { amount.ceil_div(price) * price <= cases * price }
  }
}
