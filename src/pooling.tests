import ./samples { demand, march }

// Each want is a day in March and a number of units.
fn pool_of(
  item_id: Int,
  case_size: CaseSize,
  case_price: CasePrice,
  wants: [(Int, Quantity)],
) -> Pool {
  var demands = List<Demand>()
  for request_id, (day, units) in wants { demands.push(demand(request_id, day, units)) }

  Pool { item_id, case_size, case_price, is_available: true, demands }
}

fn discontinued(take pool: Pool) -> Pool { Pool { ..pool, is_available: false } }

// Plans with a lead time of 5 days, and returns each line's item, cases and surplus.
fn planned(pools: [Pool], minimum_order: MinimumOrder, day: Int) -> List<(Int, Int, Int)> {
  plan_due(pools, Terms { lead_days: 5, minimum_order }, march(day))
    .map(line => (line.pool.item_id, line.cases, line.surplus()))
}

test "an item waits until its first last safe day, and then goes for everyone" {
  pens = pool_of(1, 12, 30, [(20, 7), (10, 3), (31, 4)])
  expect planned([pens], 0, 4) == []
  expect planned([pens], 0, 5) == [(1, 2, 10)]
  expect planned([pens], 0, 31) == [(1, 2, 10)]
  expect planned([], 100, 5) == []
}

test "other items keep waiting if the minimum is met without them" {
  pools = [pool_of(1, 12, 30, [(10, 12)]), pool_of(2, 10, 50, [(11, 1)])]
  expect planned(pools, 30, 5) == [(1, 1, 0)]
  expect planned(pools, 30.01, 5) == [(1, 1, 0), (2, 1, 9)]
}

test "the items that are needed soonest make up the minimum" {
  pools = [
    pool_of(1, 10, 20, [(30, 1)]),
    pool_of(2, 10, 20, [(31, 1), (15, 1)]),
    pool_of(3, 10, 20, [(10, 1)]),
  ]

  expect planned(pools, 40, 5) == [(3, 1, 9), (2, 1, 8)]
}

test "surplus cases are the last resort, and are of the item that costs least to add" {
  pools = [pool_of(1, 12, 30, [(10, 3)]), pool_of(2, 10, 50, [(20, 1)])]
  expect planned(pools, 130, 5) == [(1, 1, 9), (2, 2, 19)]
  expect planned(pools, 135, 5) == [(1, 3, 33), (2, 1, 9)]
}

test "a tie between the order's available items goes to the one that joined it first" {
  pools = [
    discontinued(pool_of(1, 1, 10, [(10, 1)])),
    pool_of(2, 1, 10, [(30, 1)]),
    pool_of(3, 1, 10, [(20, 1)]),
  ]

  expect planned(pools, 50, 5) == [(1, 1, 0), (3, 3, 2), (2, 1, 0)]
  expect plan_all(pools, 50).map(line => line.cases) == [1, 3, 1]
}

test "an item that nobody wants is only ordered if the order has no available one to add" {
  pens = discontinued(pool_of(1, 12, 1, [(10, 2)]))
  pools = [pens, pool_of(3, 1, 11, []), pool_of(2, 5, 33, []), discontinued(pool_of(4, 1, 1, []))]
  expect planned(pools, 100, 4) == []
  expect planned(pools, 1, 5) == [(1, 1, 10)]
  expect planned(pools, 12, 5) == [(1, 1, 10), (3, 1, 1)]
  expect planned(pools, 100, 5) == [(1, 1, 10), (2, 3, 15)]
  expect planned(pools + [pool_of(5, 1, 60, [(30, 1)])], 100, 5) == [(1, 1, 10), (5, 2, 1)]
  expect plan_all(pools[1..], 100).is_empty()
}

test "the largest minimum can be met with the cheapest and largest case" {
  pins = pool_of(1, 100_000, 0.01, [(10, 1)])
  expect planned([pins], 1_000_000, 5) == [(1, 100_000_000, 9_999_999_999_999)]
}

test "a buyer can order everything early" {
  pools = [pool_of(1, 12, 30, [(30, 13)]), pool_of(2, 10, 50, [(31, 1)])]
  expect plan_all(pools, 120).map(line => line.cases) == [3, 1]
  expect plan_all([], 120).is_empty()
}
