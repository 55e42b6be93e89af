part of meter

// The true advance between two readings is within the difference of their running advances.
proof fn advances_cover(meter: Meter, truth: Truth, first: Int, last: Int) {
  require meter.admits(truth), 0 <= first <= last < meter.readings.size

  spec count = meter.readings[last].total.units
    - meter.readings[first].total.units
    + (truth.turns[last] - truth.turns[first]) * meter.pump.rollover.units
  claim meter.advances[last].least - meter.advances[first].least <= count
  claim count <= meter.advances[last].most - meter.advances[first].most

  decreases last - first

  if first < last {
    advances_cover(meter, truth, first, last - 1)
    step_covers(meter, truth, last - 1)
  }
}

proof fn step_covers(meter: Meter, truth: Truth, at: Int) {
  require meter.admits(truth), 0 <= at < meter.steps.size

  spec from = meter.retimed[at]
  spec to = meter.retimed[at + 1]
  spec turns = truth.turns[at + 1] - truth.turns[at]
  spec count = to.total.units - from.total.units + turns * meter.pump.rollover.units
  claim meter.advances[at + 1].least - meter.advances[at].least <= count
  claim count <= meter.advances[at + 1].most - meter.advances[at].most

  steps_are_possible(meter, truth)
  turns_are_bounded(meter.pump, from, to, turns)
}

// A pump that kept to its bounds has no step set aside.
pub proof fn steps_are_possible(meter: Meter, truth: Truth) {
  require meter.admits(truth)
  claim every step in meter.steps { step is :counted(_) | :ambiguous(_) | :replaced }

  prove every at, step in meter.steps { step is not :impossible } by {
    spec turns = truth.turns[at + 1] - truth.turns[at]
    turns_are_bounded(meter.pump, meter.retimed[at], meter.retimed[at + 1], turns)
  }

  prove every last in 0..meter.readings.size {
    every first in 0..last { not contradict(meter.pump, meter.retimed, first, last) }
  } by {
    true_readings_agree(meter, truth, first, last)
  }
}

proof fn true_readings_agree(meter: Meter, truth: Truth, first: Int, last: Int) {
  require meter.admits(truth), 0 <= first < last < meter.readings.size
  claim not contradict(meter.pump, meter.retimed, first, last)

  if contradict(meter.pump, meter.retimed, first, last) {
    only_turns_are_true(meter, truth, first, last)
    prove meter.readings_agree(truth, first, last)
  }
}

// Where each step has just one explanation, those are the rollovers that really happened.
proof fn only_turns_are_true(meter: Meter, truth: Truth, first: Int, last: Int) {
  require meter.admits(truth), 0 <= first <= last < meter.readings.size
  require every at in first..last { only_turns(meter.pump, meter.retimed, at) is not none }
  claim turns_by(meter.pump, meter.retimed, last) - turns_by(meter.pump, meter.retimed, first)
    == truth.turns[last] - truth.turns[first]

  decreases last - first

  if first < last {
    only_turns_are_true(meter, truth, first, last - 1)
    spec turns = truth.turns[last] - truth.turns[last - 1]
    turns_are_bounded(meter.pump, meter.retimed[last - 1], meter.retimed[last], turns)
  }
}

proof fn counted_turns_add_up(meter: Meter, first: Int, last: Int) {
  require 0 <= first <= last < meter.readings.size
  require every at in first..last { meter.steps[at] is :counted(_) }
  claim every at in first..last { only_turns(meter.pump, meter.retimed, at) is not none }
  claim turns_by(meter.pump, meter.retimed, last) - turns_by(meter.pump, meter.retimed, first)
    == meter.turns(first, last)

  decreases last - first

  if first < last and meter.steps[last - 1] is :counted(turns) {
    counted_turns_add_up(meter, first, last - 1)
    contradictions.are_only_turns(meter.pump, meter.retimed, last - 1, turns)
  }
}

proof fn counted_steps_add_up(meter: Meter, first: Int, last: Int) {
  require 0 <= first <= last < meter.readings.size
  require every at in first..last { meter.steps[at] is :counted(_) }
  claim meter.advances[last].least - meter.advances[first].least == meter.count(first, last)
  claim meter.advances[last].most - meter.advances[first].most == meter.count(first, last)

  decreases last - first

  if first < last { counted_steps_add_up(meter, first, last - 1) }
}

// Extending a period adds the same to it from either of two settled starts.
pub proof fn moved_is_settled(
  meter: Meter,
  earlier: Moment,
  later: Moment,
  to: Moment,
  end: Moment,
) {
  require earlier <= later <= to <= end, meter.is_settled(later, to)
  claim meter.moved(earlier, end).low - meter.moved(later, end).low
    == meter.moved(earlier, to).low - meter.moved(later, to).low
  claim meter.moved(earlier, end).high - meter.moved(later, end).high
    == meter.moved(earlier, to).high - meter.moved(later, to).high
}
