// Shares out a delivery of one item, and works out what each part of it costs.
import sql { Row }
import ./amounts { CasePrice, CaseSize, Money }
import ./packing
import ./pooling { Demand }

// Units that come one after another in an order's line, with how many come before them and the
// line's price. A delivery brings a batch of each of its items, and a lot keeps the end of one.
pub data Batch { units: Size, earlier_units: Size, case_size: CaseSize, case_price: CasePrice }
pub Batch is Row

pub data HandOut { awaited: Demand, units: Int, charge: Money }

// There's a hand-out for everyone who was waiting, though it may have no units.
pub data Split { hand_outs: List<HandOut>, surplus: Int, surplus_charge: Money }

// The price of an order's first `units`, in cents that are rounded down.
pub spec fn cents_for(units: Int, batch: Batch) -> Int {
  units * batch.case_price.units / batch.case_size
}

pub spec fn is_within_a_cent(charge: Money, units: Int, batch: Batch) -> Bool {
  (charge.units * batch.case_size - units * batch.case_price.units).abs() < batch.case_size
}

// A case's price needn't divide by its size. Rounding the running total, and not each part, makes
// the parts of a case add up to its price, however many deliveries it's spread over.
pub fn Batch.charge(self, skipped: Size, units: Size) -> Money {
  claim result.units
    == cents_for(@earlier_units + skipped + units, self) - cents_for(@earlier_units + skipped, self)
  claim result >= 0 and is_within_a_cent(result, units, self)

  start = @earlier_units + skipped
  before = start * @case_price.units / @case_size
  after = (start + units) * @case_price.units / @case_size
  Money.units(after - before)
}

pub fn split(awaited: [Demand], batch: Batch) -> Split {
  // Everyone is considered once, and gets no more than they're waiting for.
  claim is_permutation(result.hand_outs.map(given => given.awaited), awaited)
  claim every given in result.hand_outs { 0 <= given.units <= given.awaited.units }

  // Every unit goes somewhere, and none is surplus while somebody goes without.
  claim result.hand_outs.sum(given => given.units) + result.surplus == batch.units
  claim result.surplus >= 0
  claim result.surplus == 0
    or every given in result.hand_outs { given.units == given.awaited.units }

  // Nobody gets a unit while someone who needs it sooner goes without.
  claim every early in result.hand_outs {
    every late in result.hand_outs {
      if early.awaited.need_by.day_number() < late.awaited.need_by.day_number() and late.units > 0 {
        early.units == early.awaited.units
      }
    }
  }

  // Nor does anybody while an earlier request for the same date goes without.
  claim every early in result.hand_outs {
    every late in result.hand_outs {
      if early.awaited.need_by == late.awaited.need_by
          and early.awaited.request_id < late.awaited.request_id
          and late.units > 0 {
        early.units == early.awaited.units
      }
    }
  }

  // Each gets what's left once those ahead of them have been served.
  claim if packing.has_each_request_once(awaited) {
    every given in result.hand_outs {
      given.units == min(
        max(batch.units - packing.units_ahead(awaited, given.awaited), 0),
        given.awaited.units,
      )
    }
  }

  // Each pays for their own units, and the charges add up to the price of what arrived.
  claim every given in result.hand_outs { is_within_a_cent(given.charge, given.units, batch) }
  claim is_within_a_cent(result.surplus_charge, result.surplus, batch)
  claim result.hand_outs.sum(given => given.charge.units) + result.surplus_charge.units
    == cents_for(batch.earlier_units + batch.units, batch) - cents_for(batch.earlier_units, batch)

  var hand_outs = List<HandOut>(), handed_out = 0
  queue = packing.in_turn(awaited)
  for at, demand in queue {
    invariant hand_outs.map(given => given.awaited) == queue[..at]

    invariant handed_out == min(queue[..at].sum(earlier => earlier.units), batch.units)

    // Once someone has been left short, nothing remains for those behind them.
    invariant every i in 0..at {
      every j in 0..i {
        hand_outs[i].units == 0 or hand_outs[j].units == queue[j].units
      }
    }

    invariant hand_outs.sum(given => given.charge.units)
      == cents_for(batch.earlier_units + handed_out, batch) - cents_for(batch.earlier_units, batch)

    units = min(demand.units, batch.units - handed_out)
    hand_outs.push(HandOut { awaited: demand, units, charge: batch.charge(handed_out, units) })
    handed_out += units
  }

  surplus = batch.units - handed_out
  Split { hand_outs, surplus, surplus_charge: batch.charge(handed_out, surplus) }
}
