import ./amounts { CasePrice }
import ./samples { demand }

fn end_of_a_dozen(delivery_id: Int, units: Size, case_price: CasePrice) -> Lot {
  Lot { delivery_id, rest: Batch { units, earlier_units: 12 - units, case_size: 12, case_price } }
}

fn described(parts: [Part]) -> List<Text> {
  parts.map(part => "{part.units} of {part.delivery_id} for {part.value}")
}

test "the oldest units leave first, and each keeps its place in the running total" {
  var lots: List<Lot> = [end_of_a_dozen(1, 2, 36), end_of_a_dozen(2, 5, 10)]
  expect described(draw(edit lots, 3)) == ["2 of 1 for 6.00", "1 of 2 for 0.83"]
  expect described(draw(edit lots, 1)) == ["0 of 1 for 0.00", "1 of 2 for 0.84"]
  expect described(draw(edit lots, 9)) == ["0 of 1 for 0.00", "3 of 2 for 2.50"]
}

test "stock goes to the earliest date, and then to the older request" {
  var lots: List<Lot> = [end_of_a_dozen(1, 2, 30), end_of_a_dozen(2, 5, 30)]
  served = fill(edit lots, [demand(3, 20, 4), demand(2, 20, 7), demand(4, 10, 3)])
  expect served.map(filled => filled.demand.request_id) == [4, 2, 3]
  expect served.map(filled => described(filled.parts).join(", "))
    == ["2 of 1 for 5.00, 1 of 2 for 2.50", "4 of 2 for 10.00", ""]
  expect fill(edit lots, []).is_empty()
}
