// Says whose units are in each case. An order's units of one item are numbered from 0, case after
// case. Each request is packed as one unbroken run of them, and the surplus comes last.
import ./amounts { CaseSize }
import ./pooling { Demand }

pub data Share { demand: Demand, first_unit: Int }

// A request is ahead of another if it's needed sooner, or on the same date and was submitted first.
pub spec fn is_ahead(early: Demand, late: Demand) -> Bool {
  early.need_by.day_number() < late.need_by.day_number()
    or (early.need_by.day_number() == late.need_by.day_number()
      and early.request_id < late.request_id)
}

pub spec fn has_each_request_once(demands: [Demand]) -> Bool {
  demands.all_distinct(demand => demand.request_id)
}

// The units that are served before any of this demand's.
pub spec fn units_ahead(demands: [Demand], demand: Demand) -> Int {
  demands.sum(other => if is_ahead(other, demand) { other.units } else { 0 })
}

// In a queue, those who are ahead of someone are just those who stand before them.
proof fn ahead_in_queue(queue: [Demand], at: Int) {
  require 0 <= at < queue.size
  require every i in 0..queue.size { is_ahead(queue[i], queue[at]) == (i < at) }
  claim units_ahead(queue, queue[at]) == queue[..at].sum(demand => demand.units)
}

// The order in which requests are served.
pub fn in_turn(demands: [Demand]) -> List<Demand> {
  claim is_permutation(result, demands)
  claim every i in 0..result.size {
    every j in 0..i { not is_ahead(result[i], result[j]) }
  }

  claim if has_each_request_once(demands) {
    every at, demand in result {
      result[..at].sum(earlier => earlier.units) == units_ahead(demands, demand)
    }
  }

  queue = demands.sorted_by(demand => (demand.need_by.day_number(), demand.request_id))
  prove has_each_request_once(queue) == has_each_request_once(demands)
  prove every at, demand in queue {
    if has_each_request_once(queue) {
      queue[..at].sum(earlier => earlier.units) == units_ahead(demands, demand)
    }
  } by {
    ahead_in_queue(queue, at)
    prove units_ahead(queue, demand) == units_ahead(demands, demand)
  }

  queue
}

// Cases are filled in the order that deliveries are shared out, so the first case to arrive is
// always case 1.
pub fn pack(demands: [Demand]) -> List<Share> {
  claim is_permutation(result.map(share => share.demand), demands)

  // The runs leave no gap, and don't overlap.
  claim every i, share in result {
    share.first_unit == result[..i].sum(earlier => earlier.demand.units)
  }

  // Nobody's units come before any of those of a request that's ahead of theirs.
  claim every early in result {
    every late in result {
      if is_ahead(early.demand, late.demand) {
        early.first_unit + early.demand.units <= late.first_unit
      }
    }
  }

  claim if has_each_request_once(demands) {
    every share in result { share.first_unit == units_ahead(demands, share.demand) }
  }

  var shares = List<Share>(), first_unit = 0
  queue = in_turn(demands)
  for at, demand in queue {
    invariant shares.map(share => share.demand) == queue[..at]

    shares.push(Share { demand, first_unit })
    first_unit += demand.units
  }

  shares
}

// Counts the units in `from..to` that belong to a run, one at a time.
spec fn count_between(first_unit: Int, units: Int, from: Int, to: Int) -> Int {
  decreases to - from
  claim result == max(min(first_unit + units, to) - max(first_unit, from), 0)

  if to <= from { return 0 }
  is_in_run = first_unit <= from < first_unit + units
  count_between(first_unit, units, from + 1, to) + if is_in_run { 1 } else { 0 }
}

// Cases are numbered from 1.
pub spec fn count_in_case(first_unit: Int, units: Int, case_size: CaseSize, number: Int) -> Int {
  count_between(first_unit, units, (number - 1) * case_size, number * case_size)
}

// Returns how many units of a run are in one case.
pub fn units_in_case(first_unit: Int, units: Int, case_size: CaseSize, number: Int) -> Int {
  claim 0 <= result <= case_size
  claim result == count_in_case(first_unit, units, case_size, number)

  start = max(first_unit, (number - 1) * case_size)
  end = min(first_unit + units, number * case_size)
  max(end - start, 0)
}
