// Finds the readings of a meter that can't both be right, though each step between them is
// possible. A rough reading can agree with two good ones that don't agree with each other.

part lemmas/contradictions

import ./amounts { million }
import ./figures { Figure, explains, explanations, figure_at }
import ./pump { Pump, Reading, Turns }

// Returns the counts of rollovers that explain a step, judged alone.
pub fn step_turns(pump: Pump, readings: [Reading], figures: [Figure?], at: Int) -> Turns? {
  require 0 <= at < readings.size - 1
  claim never panics

  explanations(pump, readings[at], readings[at + 1], figure_at(figures, at))
}

// The count of rollovers that explains a step, judged alone, if there's just one.
pub spec fn only_turns(pump: Pump, readings: [Reading], figures: [Figure?], at: Int) -> i128? {
  if not (0 <= at < readings.size - 1) { return none }
  turns = try step_turns(pump, readings, figures, at)
  if turns.fewest == turns.most { turns.fewest } else { none }
}

// The total of those counts, from the first reading to another.
pub spec fn turns_by(pump: Pump, readings: [Reading], figures: [Figure?], at: Int) -> Int {
  if at <= 0 { return 0 }
  turns_by(pump, readings, figures, at - 1) + (only_turns(pump, readings, figures, at - 1) else 0)
}

// Whether each step between two readings has just one explanation, and with those rollovers put
// back the meter ran backward, or counted more than the pump had time to move.
pub spec fn contradict(
  pump: Pump,
  readings: [Reading],
  figures: [Figure?],
  first: Int,
  last: Int,
) -> Bool {
  turns = turns_by(pump, readings, figures, last) - turns_by(pump, readings, figures, first)
  0 <= first < last < readings.size
    and (every at in first..last { only_turns(pump, readings, figures, at) is not none })
    and not pump.could_turn(readings[first], readings[last], turns)
}

// Whether two readings contradict each other, and no closer pair within them does.
pub spec fn are_closest(
  pump: Pump,
  readings: [Reading],
  figures: [Figure?],
  first: Int,
  last: Int,
) -> Bool {
  contradict(pump, readings, figures, first, last) and every to in first..=last {
    every from in first..to {
      (from == first and to == last) or not contradict(pump, readings, figures, from, to)
    }
  }
}

// Whether a step lies between such a pair.
pub spec fn is_contradicted(pump: Pump, readings: [Reading], figures: [Figure?], at: Int) -> Bool {
  any last in at + 1..readings.size {
    any first in 0..=at { are_closest(pump, readings, figures, first, last) }
  }
}

spec fn are_turns_of(turns: [Turns?], pump: Pump, readings: [Reading], figures: [Figure?]) -> Bool {
  turns.size == max(readings.size - 1, 0)
    and every at, found in turns { found == step_turns(pump, readings, figures, at) }
}

// Returns whether each step is contradicted. `turns` has what explains each step alone.
pub fn find(pump: Pump, readings: [Reading], figures: [Figure?], turns: [Turns?]) -> List<Bool> {
  proved require are_turns_of(turns, pump, readings, figures)
  claim result.size == turns.size
  claim every at, is_found in result { is_found == is_contradicted(pump, readings, figures, at) }

  // A pair that starts before `start` has the last closest pair within it.
  var found = List<Bool>(), start = 0
  for last, first in latest_contradicted(pump, readings, figures, turns) {
    invariant 0 <= start <= found.size <= max(last - 1, 0)
    invariant start == 0 or contradict(pump, readings, figures, start - 1, found.size)
    invariant every to in 0..last {
      every from in start..to { not contradict(pump, readings, figures, from, to) }
    }

    // Of the pairs that end here only the shortest can be closest, and it is unless it holds
    // another.
    prove every from in 0..last {
      are_closest(pump, readings, figures, from, last) == (from == first and first >= start)
    }

    if first < start { continue }
    found.grow_to(first, false)
    found.grow_to(last, true)
    start = first + 1
  }

  found.grow_to(turns.size, false)
  found
}

// The least and the most that a total can be at a reading.
data Bounds { low: i128, high: i128 }

// Returns the latest earlier reading that each one contradicts, or -1.
//
// Two totals can never fall: what the meter has counted, and the slack by which that trails a pump
// that always runs flat out. Two readings contradict each other just if they show that one did.
fn latest_contradicted(
  pump: Pump,
  readings: [Reading],
  figures: [Figure?],
  turns: [Turns?],
) -> List<Int> {
  proved require are_turns_of(turns, pump, readings, figures)
  claim result.size == readings.size
  claim every last, first in result {
    first == -1 or contradict(pump, readings, figures, first, last)
  }

  claim every last, first in result {
    every later in first + 1..last { not contradict(pump, readings, figures, later, last) }
  }

  runs = runs_of(pump, readings, figures, turns)
  counts = List.filled_by(readings.size, at => count(pump, readings[at], runs[at].turns))
  slacks = List.filled_by(readings.size, at => slack(pump, readings[at].at, counts[at]))
  prove every last in 0..readings.size {
    every first in 0..last {
      contradict(pump, readings, figures, first, last)
        == (first >= runs[last].start
          and (counts[first].low > counts[last].high or slacks[first].low > slacks[last].high))
    }
  } by {
    prove pump.could_turn(readings[first], readings[last], runs[last].turns - runs[first].turns)
      == (counts[first].low <= counts[last].high and slacks[first].low <= slacks[last].high)
  }

  (backward, too_fast) = (latest_above(counts), latest_above(slacks))
  List.filled_by(readings.size, last => {
    first = max(backward[last], too_fast[last])
    if first >= runs[last].start { first } else { -1 }
  })
}

// In millilitres.
fn count(pump: Pump, reading: Reading, turns: i128) -> Bounds {
  total = reading.total.units + turns * pump.rollover.units
  Bounds { low: total - reading.error.units, high: total + reading.error.units }
}

// In sixtieths of a nanolitre, and for a meter that runs as fast as its drift allows.
fn slack(pump: Pump, at: Moment, counted: Bounds) -> Bounds {
  flat_out = i128(pump.top_flow.units) * at.micros()
  unit = 60 * (million - pump.drift.units)
  Bounds { low: flat_out - counted.high * unit, high: flat_out - counted.low * unit }
}

// What leads up to a reading. Each step since `start` has just one explanation, and `turns` is the
// total of all such steps' rollovers.
data Run { start: Int, turns: i128 }

fn runs_of(pump: Pump, readings: [Reading], figures: [Figure?], turns: [Turns?]) -> List<Run> {
  proved require are_turns_of(turns, pump, readings, figures)
  claim result.size == turns.size + 1
  claim every last, run in result {
    0 <= run.start <= last
      and run.turns == turns_by(pump, readings, figures, last)
      and only_turns(pump, readings, figures, run.start - 1) is none
      and every at in run.start..last { only_turns(pump, readings, figures, at) is not none }
  }

  var runs: List<Run> = [Run { start: 0, turns: 0 }]
  for at, step in turns {
    so_far = runs[at]
    runs.push(
      if step is some(found) and found.fewest == found.most {
        Run { ..so_far, turns: so_far.turns + found.fewest }
      } else {
        Run { ..so_far, start: at + 1 }
      }
    )
  }

  runs
}

// Returns the latest earlier total that's surely above each one, or -1.
fn latest_above(totals: [Bounds]) -> List<Int> {
  claim result.size == totals.size
  claim every last, first in result { is_latest_above(totals, first, last) }

  // A peak is a total whose low end is above all those since. Only a peak can be the answer, and
  // they're in falling order, so they can be searched by halves.
  var latest = List<Int>(), peaks = List<Int>()
  for last, total in totals {
    invariant are_peaks(peaks, totals, last)
    invariant (peaks.last() else -1) == last - 1

    above = peaks.partition_point(peak => totals[peak].low > total.high)
    latest.push(if above > 0 { peaks[above - 1] } else { -1 })
    peaks.truncate(peaks.partition_point(peak => totals[peak].low > total.low))
    peaks.push(last)
  }

  latest
}

spec fn is_latest_above(totals: [Bounds], first: Int, last: Int) -> Bool {
  -1 <= first < last < totals.size
    and (first == -1 or totals[first].low > totals[last].high)
    and every later in first + 1..last { totals[later].low <= totals[last].high }
}

spec fn are_peaks(peaks: [Int], totals: [Bounds], end: Int) -> Bool {
  end <= totals.size
    and (every peak in peaks { 0 <= peak < end })
    and (every j in 0..peaks.size {
      every i in 0..j { totals[peaks[i]].low > totals[peaks[j]].low }
    })
    and every at, peak in peaks {
      every other in (if at > 0 { peaks[at - 1] + 1 } else { 0 })..end {
        totals[other].low <= totals[peak].low
      }
    }
}
