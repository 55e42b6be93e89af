// What it adds to the range of fuel moved when one meter takes over from another.
//
// A reading's error usually cancels between the step to it and the step from it, so it only counts
// at the end of a period. Beside a replacement there's just one such step, and the error goes with
// that. So a period that uses none of a meter's count has none of its error.

import ./pump { Pump, Reading }
import ./steps { Count }

pub data Handover {
  error: Count,       // The millilitres of error that don't cancel.
  unmetered: Amount,  // The most nanolitres that the pump can have moved between the meters.
}

// The fastest pump that the units allow moves less than 1 << 104 in the whole range of a Moment.
type Amount = i128 where -(1 << 105) <= it <= 1 << 105

// Returns the running totals from the first reading to each. The readings have been retimed.
pub fn totals(pump: Pump, readings: [Reading]) -> List<Handover> {
  claim are_totals(result, pump, readings)

  var sums: List<Handover> = [Handover { error: 0, unmetered: 0 }]
  for at in 1..readings.size {
    (from, to, so_far) = (readings[at - 1], readings[at], sums[at - 1])
    sums.push(
      if to.is_replacement {
        Handover { ..so_far, unmetered: so_far.unmetered + pump.flat_out(from.at, to.at) }
      } else {
        Handover {
          ..so_far,
          error: so_far.error + step_error(readings, at - 1) + step_error(readings, at),
        }
      }
    )
  }

  sums
}

pub spec fn are_totals(sums: [Handover], pump: Pump, readings: [Reading]) -> Bool {
  sums.size == max(readings.size, 1) and every at in 1..readings.size {
    (error, unmetered) =
      (sums[at].error - sums[at - 1].error, sums[at].unmetered - sums[at - 1].unmetered)
    if readings[at].is_replacement {
      error == 0 and unmetered == pump.flat_out(readings[at - 1].at, readings[at].at)
    } else {
      error == step_error(readings, at - 1) + step_error(readings, at) and unmetered == 0
    }
  }
}

// Returns the millilitres of a reading's error that count at the end of a period.
pub fn end_error(readings: [Reading], at: Int) -> Int {
  readings[at].error.units - step_error(readings, at)
}

// Returns those that go with its step instead.
fn step_error(readings: [Reading], at: Int) -> Int {
  is_first = at > 0 and readings[at].is_replacement
  is_last = at + 1 < readings.size and readings[at + 1].is_replacement
  if is_first or is_last { readings[at].error.units } else { 0 }
}
