part of meter

// Whether three such ranges can be added up.
spec fn is_far_from_overflow(range: Range) -> Bool {
  -(1 << 124) <= range.low <= 1 << 124 and -(1 << 124) <= range.high <= 1 << 124
}

// The ends of the range that `moved_between_readings` gives, in exact numbers.
spec fn Meter.least_between(self, first: Int, last: Int) -> Int {
  require 0 <= first <= last < @readings.size

  (@advances[last].least - @advances[first].least - @error_between(first, last))
    * (million - @pump.drift.units)
}

spec fn Meter.most_between(self, first: Int, last: Int) -> Int {
  require 0 <= first <= last < @readings.size

  (@advances[last].most - @advances[first].most + @error_between(first, last))
      * (million + @pump.drift.units)
    + @handovers[last].unmetered
    - @handovers[first].unmetered
}

spec fn Meter.error_between(self, first: Int, last: Int) -> Int {
  require 0 <= first <= last < @readings.size

  @handovers[last].error
    - @handovers[first].error
    + end_error(@retimed, first)
    + end_error(@retimed, last)
}

// The range is the sum of each meter's own, and of the stretches between. It looks back from `at`
// for the start of the last meter.
proof fn range_holds(meter: Meter, truth: Truth, first: Int, at: Int, last: Int) {
  require meter.admits(truth), 0 <= first <= at <= last < meter.readings.size
  require meter.is_one_meter(at, last)

  spec moved = truth.moved(meter.readings[first].at, meter.readings[last].at)
  claim meter.least_between(first, last) <= moved <= meter.most_between(first, last)

  decreases at - first

  if at == first {
    // There's just one meter.
    one_range_holds(meter, truth, first, last)
  } else if meter.readings[at].is_replacement {
    range_holds(meter, truth, first, at - 1, at - 1)
    prove meter.keeps_to_top_flow(truth, meter.readings[at - 1].at, meter.readings[at].at)
    one_range_holds(meter, truth, at, last)
    ranges_add_up(meter, first, at, last)
  } else {
    range_holds(meter, truth, first, at - 1, last)
  }
}

proof fn ranges_add_up(meter: Meter, first: Int, at: Int, last: Int) {
  require 0 <= first < at <= last < meter.readings.size, meter.readings[at].is_replacement
  claim meter.least_between(first, last)
    == meter.least_between(first, at - 1) + meter.least_between(at, last)
  claim meter.most_between(first, last)
    == meter.most_between(first, at - 1)
      + meter.pump.flat_out(meter.retimed[at - 1].at, meter.retimed[at].at)
      + meter.most_between(at, last)
}

proof fn one_range_holds(meter: Meter, truth: Truth, first: Int, last: Int) {
  require meter.admits(truth), 0 <= first <= last < meter.readings.size
  require meter.is_one_meter(first, last)

  spec moved = truth.moved(meter.readings[first].at, meter.readings[last].at)
  claim meter.least_between(first, last) <= moved <= meter.most_between(first, last)

  if first < last {
    advances_cover(meter, truth, first, last)
    only_end_errors_count(meter, first, last)
    prove meter.readings_agree(truth, first, last)
  }
}

proof fn only_end_errors_count(meter: Meter, first: Int, last: Int) {
  require 0 <= first < last < meter.readings.size, meter.is_one_meter(first, last)
  claim meter.error_between(first, last) == meter.error_at_ends(first, last)
  claim meter.handovers[last].unmetered == meter.handovers[first].unmetered

  decreases last - first

  if first < last - 1 { only_end_errors_count(meter, first, last - 1) }
}

proof fn counted_range_is_no_wider(meter: Meter, first: Int, last: Int) {
  require 0 <= first <= last < meter.readings.size
  require every at in first..last { meter.steps[at] is :counted(_) }

  spec (count, error) = (meter.count(first, last), meter.error_at_ends(first, last))
  claim meter.least_between(first, last) >= (count - error) * (million - meter.pump.drift.units)
  claim meter.most_between(first, last) <= (count + error) * (million + meter.pump.drift.units)

  counted_steps_add_up(meter, first, last)
  if first < last { only_end_errors_count(meter, first, last) }
}

// The true advance between two readings is within the difference of their running advances.
proof fn advances_cover(meter: Meter, truth: Truth, first: Int, last: Int) {
  require meter.admits(truth), 0 <= first <= last < meter.readings.size
  require meter.is_one_meter(first, last)

  spec count = meter.readings[last].total.units
    - meter.readings[first].total.units
    + (truth.turns[last] - truth.turns[first]) * meter.pump.rollover.units
  claim meter.advances[last].least - meter.advances[first].least <= count
  claim count <= meter.advances[last].most - meter.advances[first].most

  decreases last - first

  if first < last {
    advances_cover(meter, truth, first, last - 1)
    step_covers(meter, truth, last - 1)
  }
}

proof fn step_covers(meter: Meter, truth: Truth, at: Int) {
  require meter.admits(truth), 0 <= at < meter.steps.size
  require not meter.readings[at + 1].is_replacement

  spec from = meter.retimed[at]
  spec to = meter.retimed[at + 1]
  spec turns = truth.turns[at + 1] - truth.turns[at]
  spec count = to.total.units - from.total.units + turns * meter.pump.rollover.units
  claim meter.advances[at + 1].least - meter.advances[at].least <= count
  claim count <= meter.advances[at + 1].most - meter.advances[at].most

  steps_are_possible(meter, truth)
  step_is_explained(meter, truth, at)
}

proof fn step_is_explained(meter: Meter, truth: Truth, at: Int) {
  require meter.admits(truth), 0 <= at < meter.steps.size
  require not meter.readings[at + 1].is_replacement

  spec turns = truth.turns[at + 1] - truth.turns[at]
  claim meter.pump.could_turn(meter.retimed[at], meter.retimed[at + 1], turns)
  claim i128.min_value() <= turns <= i128.max_value()

  true_turns_fit(meter, truth, at, at + 1)
  turns_are_bounded(meter.pump, meter.retimed[at], meter.retimed[at + 1], turns)
}

proof fn true_turns_fit(meter: Meter, truth: Truth, first: Int, last: Int) {
  require meter.admits(truth), 0 <= first < last < meter.readings.size
  require meter.is_one_meter(first, last)
  claim meter.pump.could_turn(
    meter.retimed[first],
    meter.retimed[last],
    truth.turns[last] - truth.turns[first],
  )

  prove meter.readings_agree(truth, first, last)
  prove meter.keeps_to_top_flow(truth, meter.readings[first].at, meter.readings[last].at)
}

// A pump that kept to its bounds has no step set aside.
pub proof fn steps_are_possible(meter: Meter, truth: Truth) {
  require meter.admits(truth)
  claim every step in meter.steps { step is :counted(_) | :ambiguous(_) | :replaced }

  prove every at, step in meter.steps { step is not :impossible } by {
    if not meter.readings[at + 1].is_replacement { step_is_explained(meter, truth, at) }
  }

  prove every last in 0..meter.readings.size {
    every first in 0..last {
      not contradict(meter.pump, meter.retimed, meter.figures, first, last)
    }
  } by {
    true_readings_agree(meter, truth, first, last)
  }
}

proof fn true_readings_agree(meter: Meter, truth: Truth, first: Int, last: Int) {
  require meter.admits(truth), 0 <= first < last < meter.readings.size
  claim not contradict(meter.pump, meter.retimed, meter.figures, first, last)

  if contradict(meter.pump, meter.retimed, meter.figures, first, last) {
    only_turns_are_true(meter, truth, first, last)
    prove every at in first + 1..=last { not meter.readings[at].is_replacement } by {
      prove only_turns(meter.pump, meter.retimed, meter.figures, at - 1) is not none
    }

    true_turns_fit(meter, truth, first, last)
  }
}

// Where each step has just one explanation, those are the rollovers that really happened.
proof fn only_turns_are_true(meter: Meter, truth: Truth, first: Int, last: Int) {
  require meter.admits(truth), 0 <= first <= last < meter.readings.size
  require every at in first..last {
    only_turns(meter.pump, meter.retimed, meter.figures, at) is not none
  }

  claim turns_by(meter.pump, meter.retimed, meter.figures, last)
      - turns_by(meter.pump, meter.retimed, meter.figures, first)
    == truth.turns[last] - truth.turns[first]

  decreases last - first

  if first < last {
    only_turns_are_true(meter, truth, first, last - 1)
    step_is_explained(meter, truth, last - 1)
  }
}

pub proof fn counted_readings_had_time(meter: Meter, first: Int, last: Int) {
  require 0 <= first < last < meter.readings.size
  require every at in first..last { meter.steps[at] is :counted(_) }

  spec (from, to) = (meter.readings[first], meter.readings[last])
  claim meter.pump.sixty_times_least_moved(from, to)
    <= meter.pump.top_flow.units * meter.locks.unlocked(from.at, to.at).micros()

  counted_readings_agree(meter, first, last)
  least_is_within_reach(
    meter.pump,
    meter.retimed[first],
    meter.retimed[last],
    meter.turns(first, last),
  )
}

proof fn counted_turns_add_up(meter: Meter, first: Int, last: Int) {
  require 0 <= first <= last < meter.readings.size
  require every at in first..last { meter.steps[at] is :counted(_) }
  claim every at in first..last {
    only_turns(meter.pump, meter.retimed, meter.figures, at) is not none
  }

  claim turns_by(meter.pump, meter.retimed, meter.figures, last)
      - turns_by(meter.pump, meter.retimed, meter.figures, first)
    == meter.turns(first, last)

  decreases last - first

  if first < last and meter.steps[last - 1] is :counted(turns) {
    counted_turns_add_up(meter, first, last - 1)
    contradictions.are_only_turns(meter.pump, meter.retimed, meter.figures, last - 1, turns)
  }
}

proof fn counted_steps_add_up(meter: Meter, first: Int, last: Int) {
  require 0 <= first <= last < meter.readings.size
  require every at in first..last { meter.steps[at] is :counted(_) }
  claim meter.advances[last].least - meter.advances[first].least == meter.count(first, last)
  claim meter.advances[last].most - meter.advances[first].most == meter.count(first, last)

  decreases last - first

  if first < last { counted_steps_add_up(meter, first, last - 1) }
}

// Counted steps with no unlocked time can't have counted more than their error.
proof fn nothing_is_allowed(meter: Meter, from: Moment, to: Moment) {
  require meter.has_no_time(from, to), meter.is_counted(from, to)
  claim meter.least_moved(from, to) <= 0 <= meter.most_moved(from, to)

  spec (first, last) = (meter.readings_before(from), meter.readings_through(to) - 1)
  if first <= last {
    locks.clock_keeps_pace(meter.locks, from, meter.readings[first].at)
    locks.clock_keeps_pace(meter.locks, meter.readings[first].at, meter.readings[last].at)
    locks.clock_keeps_pace(meter.locks, meter.readings[last].at, to)
    if first < last { counted_readings_agree(meter, first, last) }
  }
}

// A period with no unlocked time has none in any of its parts, and two such periods that meet make
// another.
pub proof fn no_time_adds_up(meter: Meter, from: Moment, middle: Moment, to: Moment) {
  require from <= middle <= to
  claim meter.has_no_time(from, to)
    == (meter.has_no_time(from, middle) and meter.has_no_time(middle, to))

  locks.clock_keeps_pace(meter.locks, from, middle)
  locks.clock_keeps_pace(meter.locks, middle, to)
}

// If any reading is beside a moment, then the one before it or the one after it is.
proof fn nearest_is_beside(meter: Meter, next: Int, moment: Moment) {
  require meter.is_in_gap(next, moment, moment)
  require any reading in meter.readings { meter.is_beside(reading, moment) }
  claim meter.finds_no_time_beside(next - 1, moment) or meter.finds_no_time_beside(next, moment)

  prove every at, reading in meter.readings {
    if meter.is_beside(reading, moment) {
      meter.finds_no_time_beside(next - 1, moment) or meter.finds_no_time_beside(next, moment)
    }
  } by {
    if at < next {
      no_time_adds_up(meter, reading.at, meter.readings[next - 1].at, moment)
    } else {
      no_time_adds_up(meter, moment, meter.readings[next].at, reading.at)
    }
  }
}

// Locked time before a period's first reading adds nothing to it.
proof fn starts_alike(meter: Meter, from: Moment, later: Moment, to: Moment) {
  spec first = meter.readings_before(from)

  require from <= to,
    meter.finds_no_time_beside(first, from),
    later == min(meter.readings[first].at, to)

  claim meter.moved(from, to) == meter.moved(later, to)

  no_time_adds_up(meter, from, later, meter.readings[first].at)
  no_time_adds_up(meter, from, later, to)
  if not meter.finds_no_time(from, to) {
    prove meter.readings_before(later) == first
    prove meter.start_beyond(meter.start_at(later)) is none
    prove meter.moved_in_gap(first, from, later) == Range { low: 0, high: 0 }
    prove every end: Moment {
      end < to or meter.plain_range(from, end) == meter.plain_range(later, end)
    }
  }
}

// Nor does that after its last.
proof fn ends_alike(meter: Meter, from: Moment, earlier: Moment, to: Moment) {
  spec last = meter.readings_through(to) - 1

  require from <= to,
    meter.finds_no_time_beside(last, to),
    earlier == max(meter.readings[last].at, from)

  claim meter.moved(from, to) == meter.moved(from, earlier)

  no_time_adds_up(meter, meter.readings[last].at, earlier, to)
  no_time_adds_up(meter, from, earlier, to)
  if not meter.finds_no_time(from, to) {
    prove meter.readings_through(earlier) == last + 1
    prove meter.end_beyond(meter.end_at(earlier)) is none
    prove meter.moved_in_gap(last + 1, earlier, to) == Range { low: 0, high: 0 }
    prove every start: Moment {
      start > from or meter.plain_range(start, to) == meter.plain_range(start, earlier)
    }
  }
}

// Extending a period adds the same to it from either of two starts, if `grows_alike` says so.
pub proof fn moved_extends_alike(
  meter: Meter,
  earlier: Moment,
  later: Moment,
  to: Moment,
  end: Moment,
) {
  require earlier <= later <= to <= end, meter.grows_alike(earlier, later, to, end)
  claim meter.moved(earlier, end).low - meter.moved(later, end).low
    == meter.moved(earlier, to).low - meter.moved(later, to).low
  claim meter.moved(earlier, end).high - meter.moved(later, end).high
    == meter.moved(earlier, to).high - meter.moved(later, to).high

  no_time_adds_up(meter, earlier, later, end)
  if not meter.finds_no_time(later, to) {
    moved_is_offset(meter, earlier, later, to, to)
    moved_is_offset(meter, earlier, later, to, end)
    moved_is_offset(meter, later, later, to, to)
    moved_is_offset(meter, later, later, to, end)
  }
}

// Once a period from `later` isn't inside a step, one from an earlier start differs from it by the
// same, whatever the end.
proof fn moved_is_offset(meter: Meter, from: Moment, later: Moment, to: Moment, end: Moment) {
  require from <= later <= to <= end,
    not meter.is_inside_a_step(later, to),
    not meter.finds_no_time(from, end)

  spec start = meter.start_beyond(meter.start_at(from))?.at else from
  spec further = meter.end_beyond(meter.end_at(end))?.at else end
  spec by_start = meter.plain_range(from, to).narrowed(meter.plain_range(start, to))
  spec by_end = meter.plain_range(later, end).narrowed(meter.plain_range(later, further))
  claim meter.moved(from, end).low == by_start.low + by_end.low - meter.plain_range(later, to).low
  claim meter.moved(from, end).high
    == by_start.high + by_end.high - meter.plain_range(later, to).high

  plain_range_extends_alike(meter, from, later, to, end)
  plain_range_extends_alike(meter, from, later, to, further)
  plain_range_extends_alike(meter, start, later, to, end)
  plain_range_extends_alike(meter, start, later, to, further)
}

// The range for a period that isn't stretched to any reading outside it.
spec fn Meter.plain_range(self, from: Moment, to: Moment) -> Range {
  require from <= to

  @moved_between_edges(@start_at(from), @end_at(to))
}

proof fn plain_range_extends_alike(
  meter: Meter,
  earlier: Moment,
  later: Moment,
  to: Moment,
  end: Moment,
) {
  require earlier <= later <= to <= end, not meter.is_inside_a_step(later, to)
  claim meter.plain_range(earlier, end).low - meter.plain_range(later, end).low
    == meter.plain_range(earlier, to).low - meter.plain_range(later, to).low
  claim meter.plain_range(earlier, end).high - meter.plain_range(later, end).high
    == meter.plain_range(earlier, to).high - meter.plain_range(later, to).high

  spec (one, other) = (meter.readings_before(earlier), meter.readings_before(later))
  spec (last, further) = (meter.readings_through(to) - 1, meter.readings_through(end) - 1)
  if other <= last {
    // Both periods take in a reading, so their later steps add the same to each.
    prove meter.most_between(one, further) - meter.most_between(other, further)
      == meter.most_between(one, last) - meter.most_between(other, last)
  } else if other == 0 {
    prove one == 0 and last == -1
    prove meter.moved_in_gap(0, earlier, to).high - meter.moved_in_gap(0, later, to).high
      == meter.most_in_gap(0, earlier, later)
  } else {
    prove other == meter.readings.size and last == further == other - 1
    prove every from in [earlier, later, meter.readings[last].at] {
      if meter.readings[last].at <= from {
        meter.moved_in_gap(other, from, end).high - meter.moved_in_gap(other, from, to).high
          == meter.most_in_gap(other, to, end)
      }
    }
  }
}
