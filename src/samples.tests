// Values that the tests of the pure rules share.
import time { Date }
import ./amounts { Quantity }
import ./pooling { Demand }

pub fn march(day: Int) -> Date { Date.of(2027, 3, day) else panic("March has that day") }

// The units are needed on that day of March.
pub fn demand(request_id: Int, day: Int, units: Quantity) -> Demand {
  Demand { request_id, need_by: march(day), units }
}
