import ./samples { demand }

fn shared_out(awaited: [Demand], units: Size) -> (List<(Int, Int)>, Int) {
  shared = split(awaited, Batch { units, earlier_units: 0, case_size: 12, case_price: 30 })
  (shared.hand_outs.map(given => (given.awaited.request_id, given.units)), shared.surplus)
}

test "a short delivery goes to the earliest date, and then to the older request" {
  awaited = [demand(3, 20, 4), demand(2, 20, 7), demand(4, 10, 3)]
  expect shared_out(awaited, 2) == ([(4, 2), (2, 0), (3, 0)], 0)
  expect shared_out(awaited, 12) == ([(4, 3), (2, 7), (3, 2)], 0)
  expect shared_out(awaited, 24) == ([(4, 3), (2, 7), (3, 4)], 10)
  expect shared_out([], 5) == ([], 5)
}

test "a case's price is shared to the cent, even if its units come one at a time" {
  charges = [0, 1, 2].map(earlier_units => {
    batch = Batch { units: 1, earlier_units, case_size: 3, case_price: 10 }
    split([demand(1, 10, 3 - earlier_units)], batch).hand_outs[0].charge
  })

  expect charges == [3.33, 3.33, 3.34]
}

test "surplus bears its own part of the price" {
  batch = Batch { units: 12, earlier_units: 0, case_size: 12, case_price: 10 }
  shared = split([demand(1, 10, 5)], batch)
  expect shared.hand_outs[0].charge == 4.16 and shared.surplus_charge == 5.84
}
