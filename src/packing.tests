import ./samples { demand }

test "the first cases hold what's needed first, and a tie goes to the older request" {
  shares = pack([demand(3, 20, 4), demand(2, 20, 7), demand(4, 10, 3)])
  expect shares.map(share => (share.demand.request_id, share.first_unit))
    == [(4, 0), (2, 3), (3, 10)]
  expect pack([]).is_empty()
}

type Few = Int where 1 <= it <= 9

test "each case holds what it would if its units were put in one by one" (
  wants: List<(Few, Few)>,
  case_size: Few,
) {
  var demands = List<Demand>()
  for request_id, (day, units) in wants { demands.push(demand(request_id, day, units)) }

  var owners = List<Int>()
  for day in 1..=9 {
    for wanted in demands.filter(wanted => wanted.need_by.day == day) {
      owners.grow_by(wanted.units, wanted.request_id)
    }
  }

  for share in pack(demands) {
    var number = 0
    for case in owners.chunks(case_size) {
      number += 1
      expect units_in_case(share.first_unit, share.demand.units, case_size, number)
        == case.count(owner => owner == share.demand.request_id)
    }
  }
}
