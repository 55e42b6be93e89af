// Judges the step from each reading of a meter to the next.
pub module

import ./contradictions { is_contradicted, step_turns }
import ./figures { Figure, explains, figure_at }
import ./pump { Pump, Reading, Turns }

pub type Step =
  | counted(turns: i128)  // Just one count of rollovers fits.
  | ambiguous(Turns)
  | impossible
  | contradicted  // It's possible alone, but lies between two readings that contradict each other.
  // One end of an impossible or contradicted step may be wrong, and nothing says which. So the step
  // on the other side of each end isn't trusted either, or a slip of the pen could pass for a loss.
  | beside_impossible
  | replaced  // From a meter's last reading to the first of the next meter.

// Returns the step from each reading to the next. The readings are in order, and if the pump has
// locks, their times are those of `Locks.retime`.
pub fn judge(pump: Pump, readings: [Reading], figures: [Figure?] = []) -> List<Step> {
  claim result.size == max(readings.size - 1, 0)
  claim every at, step in result {
    step.fits(pump, readings[at], readings[at + 1], figure_at(figures, at))
  }

  claim every at, step in result {
    (step is :contradicted) == is_contradicted(pump, readings, figures, at)
  }

  claim sets_aside_neighbours(result)

  turns = List.filled_by(max(readings.size - 1, 0), at => step_turns(pump, readings, figures, at))
  contradicted = contradictions.find(pump, readings, figures, turns)
  ruled_out = List.filled_by(
    turns.size,
    at => (turns[at] is none and not readings[at + 1].is_replacement) or contradicted[at],
  )
  List.filled_by(turns.size, at => {
    if readings[at + 1].is_replacement { return :replaced }
    is_beside_impossible =
      (at > 0 and ruled_out[at - 1]) or (at + 1 < turns.size and ruled_out[at + 1])
    if contradicted[at] { :contradicted } else { verdict(turns[at], is_beside_impossible) }
  })
}

fn verdict(turns: Turns?, is_beside_impossible: Bool) -> Step {
  found = turns else return :impossible
  if is_beside_impossible { return :beside_impossible }
  if found.fewest == found.most { :counted(found.fewest) } else { :ambiguous(found) }
}

// Whether a step isn't used. A lock or its figure may be what's wrong, so they aren't used either.
pub table Step.is_set_aside(self) -> Bool {
  :counted(_) or :ambiguous(_) or :replaced          => false
  :impossible or :contradicted or :beside_impossible => true
}

spec fn Step.is_ruled_out(self) -> Bool { self is :impossible | :contradicted }

// Whether a step that isn't ruled out, or a replacement, is set aside just when its neighbour is.
pub spec fn sets_aside_neighbours(steps: [Step]) -> Bool {
  every at, step in steps {
    is_beside = (at > 0 and steps[at - 1].is_ruled_out())
      or (at + 1 < steps.size and steps[at + 1].is_ruled_out())
    step.is_ruled_out() or step is :replaced or (step is :beside_impossible) == is_beside
  }
}

// Whether a verdict says exactly which counts of rollovers the pump could have made, of those that
// the figure allows.
pub spec fn Step.fits(self, pump: Pump, from: Reading, to: Reading, figure: Figure?) -> Bool {
  (self is :replaced) == to.is_replacement and match self {
    :counted(only) => every turns: i128 {
      explains(pump, from, to, figure, turns) == (turns == only)
    }
    :ambiguous(found) => found.fewest < found.most and every turns: i128 {
      explains(pump, from, to, figure, turns) == (found.fewest <= turns <= found.most)
    }
    :impossible => every turns: i128 { not explains(pump, from, to, figure, turns) }
    :contradicted | :beside_impossible | :replaced => true
  }
}

// The least and the most millilitres that a meter's readings can have advanced, with its rollovers
// put back. It leaves out the error in the readings, which cancels from one step to the next.
pub data Advance { least: Count, most: Count }

// The fastest pump that the units allow counts less than 1 << 86 in the whole range of a Moment.
pub type Count = i128 where -(1 << 100) <= it <= 1 << 100

pub fn Step.advance(self, pump: Pump, from: Reading, to: Reading) -> Advance {
  claim if @is_set_aside() { covers(result.least, result.most, pump, from, to, none) }
  claim every figure: Figure? {
    if @fits(pump, from, to, figure) { covers(result.least, result.most, pump, from, to, figure) }
  }

  change = i128(to.total.units) - from.total.units
  error = i128(from.error.units) + to.error.units
  rollover = pump.rollover.units
  match self {
    :counted(turns) => Advance { least: change + turns * rollover, most: change + turns * rollover }
    :ambiguous(turns) => Advance {
      least: change + turns.fewest * rollover,
      most: change + turns.most * rollover,
    }
    :impossible | :contradicted | :beside_impossible => Advance {
      least: -error,
      most: pump.most_counted(from.at, to.at) + error,
    }
    :replaced => Advance { least: 0, most: 0 }
  }
}

// Whether every advance that the pump could have made between two readings, and that the figure
// allows, is within the bounds.
pub spec fn covers(
  least: Int,
  most: Int,
  pump: Pump,
  from: Reading,
  to: Reading,
  figure: Figure?,
) -> Bool {
  every turns: i128 {
    if explains(pump, from, to, figure, turns) {
      least <= to.total.units - from.total.units + turns * pump.rollover.units <= most
    }
  }
}
