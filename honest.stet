// Says what "the inputs are within their bounds" means, one measurement at a time, as README.md
// does. The other proofs assume that the ledger admits the truth, and those here show that this
// isn't too much to ask. So the definitions call none of the library's own arithmetic.
pub module

part lemmas/honest

import ./amounts { Litres, Tolerance }
import ./chart { Chart }
import ./deliveries { Delivery }
import ./figures { Figure }
import ./ledger { Dip, Ledger, Truth }
import ./locks { Lock, Locks, clock_ticks, is_locked }
import ./meter
import ./pump { Pump, Reading }

// The truth, and the things that were really measured. Volumes are in nanolitres.
pub spec data Depot {
  truth: Truth,
  row_volumes: List<Int>,          // What the tank holds at the depth of each row of its chart.
  depths: SpecMap<Moment, Depth>,  // At the time of each dip.
  counts: List<List<Int>>,         // For each pump, all that its meter had counted at each reading.
}

// A depth of `micrometres / parts`, which needn't be a whole number.
pub data Depth { micrometres: i128, parts: i128 }

// How far a depth is past a mark, in its own parts of a micrometre.
spec fn Depth.beyond(self, micrometres: Int) -> Int { @micrometres - micrometres * @parts }

// The ledger's entries are all within their bounds of what happened at the depot.
pub spec fn Depot.is_honest(self, ledger: Ledger) -> Bool {
  @has_honest_chart(ledger.chart)
    and (every moment: Moment {
      0 <= @truth.stock(moment) <= @row_volumes[@row_volumes.size - 1]
    })
    and (every dip in ledger.dips { @has_honest_dip(ledger.chart, dip) })
    and (every dip in ledger.too_deep { @has_honest_dip(ledger.chart, dip) })
    and are_honest_deliveries(ledger.deliveries.items, @truth.deliveries)
    and @truth.pumps.size == @counts.size == ledger.meters.size
    and every at, item in ledger.meters {
      is_honest_meter(item.pump, item.locks.items, item.readings, @truth.pumps[at], @counts[at])
        and are_true_figures(item.pump, item.figures, @truth.pumps[at].turns, @counts[at])
    }
}

// An honest depot is admitted, so every claim that begins `if ledger.admits(truth)` is about it.
pub proof fn is_admitted(ledger: Ledger, depot: Depot) {
  require depot.is_honest(ledger)
  claim ledger.admits(depot.truth)

  prove every dip in ledger.dips { dip.allows(ledger.chart, depot.truth.stock(dip.at)) } by {
    dip_is_admitted(depot, ledger.chart, dip)
  }

  deliveries_are_admitted(ledger.deliveries, depot.truth.deliveries)
  prove every at, item in ledger.meters { item.admits(depot.truth.pumps[at]) } by {
    meter_is_admitted(item, depot.truth.pumps[at], depot.counts[at])
  }
}

// An honest depot is never told that an entry can't be right. So each step of its meters is
// counted, unless there was time for the meter to go round unseen, or it was replaced.
pub proof fn is_never_accused(ledger: Ledger, depot: Depot) {
  require depot.is_honest(ledger)
  claim ledger.too_deep.is_empty()
  claim every level in ledger.levels { not level.is_disputed }
  claim every item in ledger.meters {
    every step in item.steps { step is :counted(_) | :ambiguous(_) | :replaced }
  }

  is_admitted(ledger, depot)
  prove every at, item in ledger.meters {
    every step in item.steps { step is :counted(_) | :ambiguous(_) | :replaced }
  } by {
    meter.steps_are_possible(item, depot.truth.pumps[at])
  }
}

// Both the nanolitres in a millilitre, and the units of a Percent in the whole.
const million = 1_000_000

spec fn is_within(amount: Int, recorded: Litres, error: Tolerance) -> Bool {
  margin = error.litres.units * million + recorded.units * error.percent.units
  amount >= 0 and -margin <= amount - recorded.units * million <= margin
}

spec fn Depot.has_honest_chart(self, chart: Chart) -> Bool {
  @row_volumes.size == chart.rows.size
    and (every at, row in chart.rows { is_within(@row_volumes[at], row.volume, chart.error) })
    and every deeper in 0..@row_volumes.size {
      every at in 0..deeper { @row_volumes[at] <= @row_volumes[deeper] }
    }
}

// The dip is within its error of a depth inside the tank. Fuel that reaches a row is at least that
// row's volume, and fuel that doesn't pass it is at most that.
spec fn Depot.has_honest_dip(self, chart: Chart, dip: Dip) -> Bool {
  depth = @depths.get(dip.at) else return false
  stock = @truth.stock(dip.at)
  depth.parts > 0
    and depth.beyond(dip.depth.units - dip.error.units) >= 0
    and depth.beyond(dip.depth.units + dip.error.units) <= 0
    and depth.beyond(chart.rows[chart.rows.size - 1].depth.units) <= 0
    and @row_volumes.size == chart.rows.size
    and (every at, row in chart.rows {
      (depth.beyond(row.depth.units) < 0 or stock >= @row_volumes[at])
        and (depth.beyond(row.depth.units) > 0 or stock <= @row_volumes[at])
    })
    and every row in 1..chart.rows.size { @keeps_to_curve(chart, row, depth, stock) }
}

// Between `row` and the one before it, the tank is within `curve` of a straight line.
spec fn Depot.keeps_to_curve(self, chart: Chart, row: Int, depth: Depth, stock: Int) -> Bool {
  curve = chart.curve else return true
  if not (1 <= row < chart.rows.size == @row_volumes.size) { return true }
  (base, top) = (@row_volumes[row - 1], @row_volumes[row])
  above = depth.beyond(chart.rows[row - 1].depth.units)
  height = (chart.rows[row].depth.units - chart.rows[row - 1].depth.units) * depth.parts
  if not (0 <= above <= height) { return true }

  (stock - curve.units * million - base) * height <= (top - base) * above
    and (top - base) * above <= (stock + curve.units * million - base) * height
}

// Each delivery is within its error, and is all in the tank after its time and none of it before.
spec fn are_honest_deliveries(items: [Delivery], truth: deliveries.Truth) -> Bool {
  truth.volumes.size == items.size
    and (every at, item in items { is_within(truth.volumes[at], item.volume, item.error) })
    and every moment: Moment {
      arrived_by(items, truth.volumes, moment.micros() - 1) <= truth.total(moment)
        and truth.total(moment) <= arrived_by(items, truth.volumes, moment.micros())
    }
}

spec fn arrived_by(items: [Delivery], volumes: [Int], micros: Int) -> Int {
  last = items.last() else return 0
  earlier = arrived_by(items[..items.size - 1], volumes, micros)
  if last.at.micros() <= micros { earlier + (volumes.get(items.size - 1) else 0) } else { earlier }
}

// The pump only runs while it's unlocked. A new meter's count has nothing to do with the old one's.
spec fn is_honest_meter(
  pump: Pump,
  locks: [Lock],
  readings: [Reading],
  truth: meter.Truth,
  counts: [Int],
) -> Bool {
  truth.turns.size == counts.size == readings.size
    and (every from: Moment {
      every to: Moment {
        from > to
          or 0
            <= truth.moved(from, to)
            <= flat_out_by(pump, locks, to) - flat_out_by(pump, locks, from)
      }
    })
    and (every at, reading in readings { shows(pump, reading, truth.turns[at], counts[at]) })
    and every at in 1..readings.size {
      (from, to) = (readings[at - 1].at, readings[at].at)
      readings[at].is_replacement
        or is_honest_step(pump, locks, from, to, truth.moved(from, to), counts[at] - counts[at - 1])
    }
}

// Each figure is true of the meter itself, or of the values as they're written.
spec fn are_true_figures(pump: Pump, said: [Figure?], turns: [Int], counts: [Int]) -> Bool {
  turns.size == counts.size and every at in 0..min(said.size, turns.size - 1) {
    if said[at] is some(figure) {
      figure.rollovers == laps(pump, counts[at + 1]) - laps(pump, counts[at])
        or is_true_as_written(figure, turns[at + 1] - turns[at])
    }
  }
}

// How often the meter itself has passed zero by the time of a count.
spec fn laps(pump: Pump, count: Int) -> Int { count.floor_div(pump.rollover.units * 1_000_000) }

// The figure is how often the meter went round between the two readings that it goes by, and 0 if
// it seems to have slipped back. The extra is 0 unless a step's readings are across zero from
// those.
spec fn is_true_as_written(figure: Figure, turns: Int) -> Bool {
  any extra in figure.extra_as_written.fewest..=figure.extra_as_written.most {
    figure.rollovers == max(turns - extra, 0)
  }
}

// A count of microseconds that leaves out each one when the pump was locked.
pub spec fn unlocked_by(locks: [Lock], micros: Int) -> Int {
  opaque

  decreases micros + (1 << 59)

  if micros <= -(1 << 59) { return micros }  // No Moment is earlier.
  unlocked_by(locks, micros - 1) + (if is_locked(locks, micros - 1) { 0 } else { 1 })
}

// The running total, in whole nanolitres, of a pump that has run at its top flow whenever it could.
spec fn flat_out_by(pump: Pump, locks: [Lock], moment: Moment) -> Int {
  (pump.top_flow.units * million * unlocked_by(locks, moment.micros())).floor_div(60 * million)
}

// With its rollovers put back, the reading is within its error of the count.
spec fn shows(pump: Pump, reading: Reading, turns: Int, count: Int) -> Bool {
  shown = reading.total.units + turns * pump.rollover.units
  (shown - reading.error.units) * million <= count <= (shown + reading.error.units) * million
}

// From one reading to the next, the fuel moved is within the drift of the count, and within the top
// flow even before that's rounded.
spec fn is_honest_step(
  pump: Pump,
  locks: [Lock],
  from: Moment,
  to: Moment,
  moved: Int,
  count: Int,
) -> Bool {
  count * (million - pump.drift.units) <= moved * million <= count * (million + pump.drift.units)
    and 60 * moved
      <= pump.top_flow.units * (unlocked_by(locks, to.micros()) - unlocked_by(locks, from.micros()))
}
