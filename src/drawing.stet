// Decides which units leave an item's stock, who gets them, and what they cost. Lots are listed
// oldest first.
import sql { Row }
import ./amounts { Money }
import ./packing { is_ahead }
import ./pooling { Demand }
import ./sharing { Batch, cents_for, is_within_a_cent }

// What's left of one delivery's surplus. Each unit keeps the price that it had in the delivery.
pub data Lot { delivery_id: Int, rest: Batch }
pub Lot is Row

// What's taken from one lot.
pub data Part { delivery_id: Int, units: Size, value: Money }
pub Part is Row

pub data Filled { demand: Demand, parts: List<Part> }

spec fn units_in(lots: [Lot]) -> Int { lots.sum(lot => lot.rest.units) }

spec fn worth(rest: Batch) -> Int {
  cents_for(rest.earlier_units + rest.units, rest) - cents_for(rest.earlier_units, rest)
}

spec fn cents_in(lots: [Lot]) -> Int { lots.sum(lot => worth(lot.rest)) }
spec fn units_of(parts: [Part]) -> Int { parts.sum(part => part.units) }
spec fn cents_of(parts: [Part]) -> Int { parts.sum(part => part.value.units) }

// Whether `part` is the first units of a lot, and `left` is the others, in the places they had.
spec fn is_cut(lot: Lot, part: Part, left: Lot) -> Bool {
  part.delivery_id == lot.delivery_id
    and left.delivery_id == lot.delivery_id
    and left.rest.units == lot.rest.units - part.units
    and left.rest.earlier_units == lot.rest.earlier_units + part.units
    and left.rest.case_size == lot.rest.case_size
    and left.rest.case_price == lot.rest.case_price
    and part.value.units == worth(lot.rest) - worth(left.rest)
}

fn Lot.cut(edit self, units: Size) -> Part {
  require units <= @rest.units
  claim result.units == units and is_cut(old self, result, self)
  claim result.value >= 0 and is_within_a_cent(result.value, units, @rest)

  value = @rest.charge(0, units)
  @rest.units -= units
  @rest.earlier_units += units
  Part { delivery_id: @delivery_id, units, value }
}

// Takes as many of the wanted units as there are. Each lot has a part, though it may have no units.
pub fn draw(edit lots: List<Lot>, wanted: Int) -> List<Part> {
  require wanted >= 0
  claim units_of(result) == min(wanted, units_in(old lots))
  claim result.size == lots.size and lots.size == (old lots).size
  claim every at in 0..lots.size { is_cut((old lots)[at], result[at], lots[at]) }

  // No unit leaves while an older one stays.
  claim every at in 0..lots.size {
    every older in 0..at { result[at].units == 0 or lots[older].rest.units == 0 }
  }

  // No unit or cent is lost or made.
  claim units_in(lots) + units_of(result) == units_in(old lots)
  claim cents_in(lots) + cents_of(result) == cents_in(old lots)

  var parts = List<Part>(), lacking = wanted
  for edit lot in lots {
    units = min(lacking, lot.rest.units)
    parts.push(lot.cut(units))
    lacking -= units
  }

  parts
}

// Lets each demand draw in its turn. One that gets nothing has no parts.
pub fn fill(edit lots: List<Lot>, demands: [Demand]) -> List<Filled> {
  // Everyone is considered once, and gets no more than they're waiting for.
  claim is_permutation(result.map(filled => filled.demand), demands)
  claim every filled in result { units_of(filled.parts) <= filled.demand.units }

  // Nobody is left waiting while there's stock.
  claim units_in(lots) == 0
    or every filled in result { units_of(filled.parts) == filled.demand.units }

  // Nobody gets a unit while someone who's ahead of them goes without.
  claim every early in result {
    every late in result {
      if is_ahead(early.demand, late.demand) and units_of(late.parts) > 0 {
        units_of(early.parts) == early.demand.units
      }
    }
  }

  // No unit leaves while an older one stays.
  claim lots.size == (old lots).size
  claim every at in 0..lots.size {
    every older in 0..at {
      lots[at].rest.units == (old lots)[at].rest.units or lots[older].rest.units == 0
    }
  }

  // What's handed out and charged is just what stock has lost.
  claim units_in(lots) + result.sum(filled => units_of(filled.parts)) == units_in(old lots)
  claim cents_in(lots) + result.sum(filled => cents_of(filled.parts)) == cents_in(old lots)

  var served = List<Filled>()
  queue = packing.in_turn(demands)
  for at, demand in queue {
    invariant served.map(filled => filled.demand) == queue[..at]
    invariant cents_in(lots) + served.sum(filled => cents_of(filled.parts)) == cents_in(old lots)

    parts = draw(edit lots, demand.units)
    served.push(Filled { demand, parts: parts.filter(part => part.units > 0) })
  }

  served
}
