// Says what it means for a real pump to fit a Meter's records. Only the proofs use this.
part of meter

// What a pump really did: its running total of nanolitres at each moment, and how many times its
// meter had rolled over at each reading.
pub spec data Truth { totals: SpecMap<Moment, i128>, turns: List<Int> }

pub spec fn Truth.moved(self, from: Moment, to: Moment) -> Int {
  (@totals.get(to) else 0) - (@totals.get(from) else 0)
}

// Whether the pump kept to its top flow and its locks, its readings to their error bounds, and its
// meter to the figures.
pub spec fn Meter.admits(self, truth: Truth) -> Bool {
  truth.turns.size == @readings.size
    and (every from: Moment {
      every to: Moment { @keeps_to_top_flow(truth, from, to) }
    })
    and every last in 0..@readings.size {
      every first in 0..last { @readings_agree(truth, first, last) }
    }
    and every at in 0..@steps.size {
      turns = truth.turns[at + 1] - truth.turns[at]
      allows(@pump, @retimed[at], @retimed[at + 1], figure_at(@figures, at), turns)
    }
}

spec fn Meter.keeps_to_top_flow(self, truth: Truth, from: Moment, to: Moment) -> Bool {
  from > to or 0 <= truth.moved(from, to) <= @pump.flat_out(@locks.clock(from), @locks.clock(to))
}

internal spec fn Meter.readings_agree(self, truth: Truth, first: Int, last: Int) -> Bool {
  if not (0 <= first < last < @readings.size == truth.turns.size) { return true }
  if not @is_one_meter(first, last) { return true }
  count = @readings[last].total.units
    - @readings[first].total.units
    + (truth.turns[last] - truth.turns[first]) * @pump.rollover.units
  error = @readings[first].error.units + @readings[last].error.units
  moved = truth.moved(@readings[first].at, @readings[last].at)
  (count - error) * (million - @pump.drift.units) <= moved
    and moved <= (count + error) * (million + @pump.drift.units)
    and 60 * moved <= @pump.sixty_times_flat_out(@retimed[first].at, @retimed[last].at)
}

internal spec fn Meter.is_one_meter(self, first: Int, last: Int) -> Bool {
  every at, reading in @readings { not (first < at <= last and reading.is_replacement) }
}
