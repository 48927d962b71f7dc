// Proves that packing and sharing agree, so that what someone is handed is what the list of cases
// said was theirs. Nothing calls this code.
import ./packing { Share, has_each_request_once, is_ahead, units_ahead }
import ./pooling { Demand }
import ./sharing { Arrival }

// How many of an order's first `arrived` units were packed for this share.
spec fn packed_among(share: Share, arrived: Int) -> Int {
  min(max(arrived - share.first_unit, 0), share.demand.units)
}

// Whether `rest` is what's still to come of a share, if it has had its part of those units.
spec fn is_rest_of(rest: Demand, share: Share, arrived: Int) -> Bool {
  rest.request_id == share.demand.request_id
    and rest.need_by == share.demand.need_by
    and rest.units == share.demand.units - packed_among(share, arrived)
}

spec fn rest_of(share: Share, arrived: Int) -> Demand {
  Demand { ..share.demand, units: max(share.demand.units - packed_among(share, arrived), 1) }
}

// Who is waiting for what, if everyone has had their own part of an order's first `arrived` units.
spec fn still_awaited(shares: [Share], arrived: Int) -> [Demand] {
  shares
    .filter(share => packed_among(share, arrived) < share.demand.units)
    .map(share => rest_of(share, arrived))
}

spec fn has_no_gaps(shares: [Share]) -> Bool {
  every i, share in shares {
    share.first_unit == shares[..i].sum(earlier => earlier.demand.units)
  }
}

// If the deliveries so far went by the cases, then so does the next, whatever its size. That's true
// before the first one, so it's true of them all.
pub proof fn deliveries_follow_the_cases(demands: [Demand], awaited: [Demand], arrival: Arrival) {
  require has_each_request_once(demands)
  require is_permutation(awaited, still_awaited(packing.pack(demands), arrival.earlier_units))

  claim every share in packing.pack(demands) {
    every given in sharing.split(awaited, arrival).hand_outs {
      if given.awaited.request_id == share.demand.request_id {
        given.units
          == packed_among(share, arrival.earlier_units + arrival.units)
            - packed_among(share, arrival.earlier_units)
      }
    }
  }

  shares = packing.pack(demands)
  permutation_distinct(shares.map(share => share.demand), demands, demand => demand.request_id)
  prove shares.all_distinct(share => share.demand.request_id)
  prove has_each_request_once(still_awaited(shares, arrival.earlier_units))
  prove has_each_request_once(awaited)
  prove every at in 0..shares.size {
    every rest in awaited {
      if rest.request_id == shares[at].demand.request_id {
        is_rest_of(rest, shares[at], arrival.earlier_units)
          and units_ahead(awaited, rest) == max(shares[at].first_unit - arrival.earlier_units, 0)
      }
    }
  } by {
    keeps_its_place(shares, at, awaited, arrival.earlier_units)
  }
}

// What's still awaited ahead of a share is what was packed before it, less what has come.
proof fn keeps_its_place(shares: [Share], at: Int, awaited: [Demand], arrived: Int) {
  require 0 <= at < shares.size, arrived >= 0, has_no_gaps(shares)
  require shares.all_distinct(share => share.demand.request_id)
  require every i, share in shares { is_ahead(share.demand, shares[at].demand) == (i < at) }
  require is_permutation(awaited, still_awaited(shares, arrived))
  claim every rest in awaited {
    if rest.request_id == shares[at].demand.request_id {
      is_rest_of(rest, shares[at], arrived)
        and units_ahead(awaited, rest) == max(shares[at].first_unit - arrived, 0)
    }
  }

  demand = shares[at].demand
  prove units_ahead(awaited, demand) == units_ahead(still_awaited(shares, arrived), demand)
  lack_is_awaited(shares, demand, arrived)
  lack_of_first(shares, at, arrived)
  prove lack_ahead(shares[..at], demand, arrived)
    == shares[..at].sum(share => share.demand.units - packed_among(share, arrived))
  prove lack_ahead(shares[at..], demand, arrived) == 0
  prove units_ahead(awaited, demand) == max(shares[at].first_unit - arrived, 0)
  prove every rest in still_awaited(shares, arrived) {
    if rest.request_id == demand.request_id { is_rest_of(rest, shares[at], arrived) }
  }

  prove every rest in awaited {
    if rest.request_id == demand.request_id { is_rest_of(rest, shares[at], arrived) }
  }

  prove every rest in awaited {
    if is_rest_of(rest, shares[at], arrived) {
      units_ahead(awaited, rest) == units_ahead(awaited, demand)
    }
  }
}

spec fn lack_ahead(shares: [Share], demand: Demand, arrived: Int) -> Int {
  shares.sum(share => if is_ahead(share.demand, demand) {
    share.demand.units - packed_among(share, arrived)
  } else {
    0
  })
}

proof fn lack_is_awaited(shares: [Share], demand: Demand, arrived: Int) {
  claim units_ahead(still_awaited(shares, arrived), demand) == lack_ahead(shares, demand, arrived)
}

proof fn lack_of_first(shares: [Share], count: Int, arrived: Int) {
  require 0 <= count < shares.size, arrived >= 0, has_no_gaps(shares)
  claim shares[..count].sum(share => share.demand.units - packed_among(share, arrived))
    == max(shares[count].first_unit - arrived, 0)

  if count > 0 { lack_of_first(shares, count - 1, arrived) }
}
