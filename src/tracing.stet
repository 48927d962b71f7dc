// Proves that every unit can be traced: the cases hold each request's units and the surplus, and
// what someone is handed is what the cases said was theirs. Nothing calls this code.
import ./amounts { CaseSize }
import ./packing { Share, count_in_case, has_each_request_once, is_ahead, units_ahead }
import ./pooling { Demand, Line }
import ./sharing { Batch }

spec fn has_no_gaps(shares: [Share]) -> Bool {
  every i, share in shares {
    share.first_unit == shares[..i].sum(earlier => earlier.demand.units)
  }
}

// ## Cases

spec fn in_case(share: Share, case_size: CaseSize, number: Int) -> Int {
  count_in_case(share.first_unit, share.demand.units, case_size, number)
}

spec fn surplus_in_case(line: Line, surplus: Int, number: Int) -> Int {
  count_in_case(line.cases * line.pool.case_size - surplus, surplus, line.pool.case_size, number)
}

// This is for any line that has enough cases for its pool, as the plans in pooling.stet do.
pub proof fn cases_hold_every_unit(line: Line, shares: [Share], surplus: Int) {
  require shares == packing.pack(line.pool.demands), surplus == line.surplus(), surplus >= 0

  // A case's contents and its surplus fill it exactly.
  claim every number in 1..=line.cases {
    shares.sum(share => in_case(share, line.pool.case_size, number))
        + surplus_in_case(line, surplus, number)
      == line.pool.case_size
  }

  // Each request's units add up over the cases, and so does the surplus.
  claim every share in shares {
    range_list(1, line.cases + 1).sum(number => in_case(share, line.pool.case_size, number))
      == share.demand.units
  }

  claim range_list(1, line.cases + 1).sum(number => surplus_in_case(line, surplus, number))
    == surplus

  size = line.pool.case_size
  assigned = shares.sum(share => share.demand.units)
  permutation_sum(shares.map(share => share.demand), line.pool.demands, demand => demand.units)
  prove assigned + surplus == line.cases * size
  prove every number in 1..=line.cases {
    shares.sum(share => in_case(share, size, number)) == count_in_case(0, assigned, size, number)
  } by {
    runs_join_up(shares, shares.size, size, number)
  }

  prove every share in shares {
    0 <= share.first_unit and share.first_unit + share.demand.units <= assigned
  }

  prove every share in shares {
    range_list(1, line.cases + 1).sum(number => in_case(share, size, number)) == share.demand.units
  } by {
    cases_join_up(share.first_unit, share.demand.units, size, line.cases)
  }

  cases_join_up(line.cases * size - surplus, surplus, size, line.cases)
}

proof fn runs_join_up(shares: [Share], count: Int, case_size: CaseSize, number: Int) {
  require 0 <= count <= shares.size, has_no_gaps(shares)
  claim shares[..count].sum(share => in_case(share, case_size, number))
    == count_in_case(0, shares[..count].sum(share => share.demand.units), case_size, number)

  if count > 0 { runs_join_up(shares, count - 1, case_size, number) }
}

proof fn cases_join_up(first_unit: Int, units: Int, case_size: CaseSize, cases: Int) {
  require first_unit >= 0, units >= 0, cases >= 0
  claim range_list(1, cases + 1).sum(number => count_in_case(first_unit, units, case_size, number))
    == min(max(cases * case_size - first_unit, 0), units)

  if cases > 0 { cases_join_up(first_unit, units, case_size, cases - 1) }
}

// ## Deliveries

// How many of an order's first `arrived` units were packed for this share.
spec fn packed_among(share: Share, arrived: Int) -> Int {
  min(max(arrived - share.first_unit, 0), share.demand.units)
}

// Whether `rest` is what's still to come of a share, if it has had its part of those units.
spec fn is_rest_of(rest: Demand, share: Share, arrived: Int) -> Bool {
  rest.request_id == share.demand.request_id
    and rest.need_by == share.demand.need_by
    and rest.units == share.demand.units - packed_among(share, arrived)
}

spec fn rest_of(share: Share, arrived: Int) -> Demand {
  Demand { ..share.demand, units: max(share.demand.units - packed_among(share, arrived), 1) }
}

// Who is waiting for what, if everyone has had their own part of an order's first `arrived` units.
spec fn still_awaited(shares: [Share], arrived: Int) -> [Demand] {
  shares
    .filter(share => packed_among(share, arrived) < share.demand.units)
    .map(share => rest_of(share, arrived))
}

// If the deliveries so far went by the cases, then so does the next, whatever its size. That's true
// before the first one, so it's true of them all.
pub proof fn deliveries_follow_the_cases(demands: [Demand], awaited: [Demand], batch: Batch) {
  require has_each_request_once(demands)
  require is_permutation(awaited, still_awaited(packing.pack(demands), batch.earlier_units))

  claim every share in packing.pack(demands) {
    every given in sharing.split(awaited, batch).hand_outs {
      if given.awaited.request_id == share.demand.request_id {
        given.units
          == packed_among(share, batch.earlier_units + batch.units)
            - packed_among(share, batch.earlier_units)
      }
    }
  }

  shares = packing.pack(demands)
  prove shares.all_distinct(share => share.demand.request_id)
  prove has_each_request_once(awaited)
  prove every at in 0..shares.size {
    every rest in awaited {
      if rest.request_id == shares[at].demand.request_id {
        is_rest_of(rest, shares[at], batch.earlier_units)
          and units_ahead(awaited, rest) == max(shares[at].first_unit - batch.earlier_units, 0)
      }
    }
  } by {
    keeps_its_place(shares, at, awaited, batch.earlier_units)
  }
}

// After a change of date, what's awaited is packed again behind the units that have come. The next
// delivery goes by that, whatever the earlier ones did.
pub proof fn delivery_follows_a_repacking(awaited: [Demand], batch: Batch) {
  require has_each_request_once(awaited)

  claim every share in packing.pack(awaited) {
    every given in sharing.split(awaited, batch).hand_outs {
      if given.awaited == share.demand { given.units == packed_among(share, batch.units) }
    }
  }
}

// What's still awaited ahead of a share is what was packed before it, less what has come.
proof fn keeps_its_place(shares: [Share], at: Int, awaited: [Demand], arrived: Int) {
  require 0 <= at < shares.size, arrived >= 0, has_no_gaps(shares)
  require shares.all_distinct(share => share.demand.request_id)
  require every i, share in shares { is_ahead(share.demand, shares[at].demand) == (i < at) }
  require is_permutation(awaited, still_awaited(shares, arrived))
  claim every rest in awaited {
    if rest.request_id == shares[at].demand.request_id {
      is_rest_of(rest, shares[at], arrived)
        and units_ahead(awaited, rest) == max(shares[at].first_unit - arrived, 0)
    }
  }

  demand = shares[at].demand
  lack_is_awaited(shares, demand, arrived)
  lack_of_first(shares, at, arrived)
  prove lack_ahead(shares[..at], demand, arrived)
    == shares[..at].sum(share => share.demand.units - packed_among(share, arrived))
  prove lack_ahead(shares[at..], demand, arrived) == 0
}

spec fn lack_ahead(shares: [Share], demand: Demand, arrived: Int) -> Int {
  shares.sum(share => if is_ahead(share.demand, demand) {
    share.demand.units - packed_among(share, arrived)
  } else {
    0
  })
}

proof fn lack_is_awaited(shares: [Share], demand: Demand, arrived: Int) {
  claim units_ahead(still_awaited(shares, arrived), demand) == lack_ahead(shares, demand, arrived)
}

proof fn lack_of_first(shares: [Share], count: Int, arrived: Int) {
  require 0 <= count < shares.size, arrived >= 0, has_no_gaps(shares)
  claim shares[..count].sum(share => share.demand.units - packed_among(share, arrived))
    == max(shares[count].first_unit - arrived, 0)

  if count > 0 { lack_of_first(shares, count - 1, arrived) }
}
