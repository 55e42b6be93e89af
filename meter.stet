// All of one pump's readings, and the fuel that it moved between any two times.
//
// This file builds a Meter, which judges each step from one reading to the next and keeps running
// totals of them. The other jobs are in meter/, and moved.stet there is the one to read next.
pub module

part meter/readings, meter/moved, meter/locked_time, meter/truth, meter/allowance, lemmas/meter

import ./amounts { Nanolitres, Range, million }
import ./contradictions { contradict, is_contradicted, only_turns, turns_by }
import ./figures { Figure, allows, are_carried, explains, figure_at, is_bad_among, reaches_zero }
import ./handovers { Handover, end_error }
import ./locks { Lock, Locks }
import ./pump { Pump, Reading, Rollovers, least_is_within_reach, turns_are_bounded }
import ./steps { Advance, Step, covers, judge, sets_aside_neighbours }

// A meter can't show its rollover value or more, so that value or the reading is wrong.
pub data PastRollover { pump: Text, reading: Reading }

// Nothing says which of two new meters at one time is the one that was read next.
pub data ReplacedTwice { pump: Text, at: Moment }

// A figure of rollovers is on a new meter's first reading, or differs from another at that time.
pub data BadFigure { pump: Text, reading: Reading }

pub type Meter {
  pub readonly pump: Pump,
  pub readonly locks: Locks,
  pub readonly readings: List<Reading>,  // In order of time, and combined where they share one.
  pub readonly retimed: List<Reading>,  // The same, with the locked time taken out.
  pub readonly steps: List<Step>,  // From each reading to the next.
  pub readonly figures: List<Figure?>,  // Those of the steps. The readings don't keep theirs.
  advances: List<Advance>,  // From the first reading to each.
  handovers: List<Handover>,  // Likewise.
  locks_begun: List<Int>,  // How many had begun by each reading.
  times: List<Moment>,  // Those of the readings, which are quicker to search alone.
  unused: List<Int>,  // The places of the steps that have some length and aren't used.
}
  claim is_by_time(@readings)
  claim @retimed.size == @locks_begun.size == @times.size == @readings.size
  claim every at, reading in @readings { @times[at] == reading.at }
  claim every at, reading in @readings { @locks_begun[at] == @locks.begun_by(reading.at) }
  claim every at, reading in @readings { @retimed[at] == @locks.retime(reading) }
  claim @steps.size == max(@readings.size - 1, 0) and @advances.size == @steps.size + 1
  claim every at, step in @steps {
    step.fits(@pump, @retimed[at], @retimed[at + 1], figure_at(@figures, at))
  }
  claim every at, step in @steps {
    (step is :contradicted) == is_contradicted(@pump, @retimed, @figures, at)
  }
  claim sets_aside_neighbours(@steps)
  claim are_unused(@unused, @steps, @times)
  // So no rollover is ever counted from one meter to the next.
  claim every at, step in @steps { (step is :replaced) == @readings[at + 1].is_replacement }
  claim handovers.are_totals(@handovers, @pump, @retimed)
  claim every at, step in @steps {
    if step is :counted(turns) {
      count =
        @readings[at + 1].total.units - @readings[at].total.units + turns * @pump.rollover.units
      @advances[at + 1].least - @advances[at].least == count
        and @advances[at + 1].most - @advances[at].most == count
    }
  }
  claim every at, step in @steps {
    if step is :replaced { @advances[at + 1] == @advances[at] }
  }
  claim every at, step in @steps {
    covers(
      @advances[at + 1].least - @advances[at].least,
      @advances[at + 1].most - @advances[at].most,
      @pump,
      if step.is_set_aside() { @readings[at] } else { @retimed[at] },
      if step.is_set_aside() { @readings[at + 1] } else { @retimed[at + 1] },
      if step.is_set_aside() { none } else { figure_at(@figures, at) },
    )
  }

// The readings and locks may come in any order. Readings at one time narrow each other into one. If
// they can't, they're kept apart, and the step between them is flagged.
pub fn Meter.new(take pump: Pump, unsorted: [Reading], locked: [Lock] = []) -> Meter
    fails PastRollover | ReplacedTwice | BadFigure {
  claim fails
    == (unsorted.any(reading => reading.total >= pump.rollover)
      or is_replaced_twice(unsorted)
      or any reading in unsorted { is_bad_among(reading, unsorted) })
  claim if succeeds {
    result.pump == old pump and stand_for(result.readings, unsorted, result.pump)
  }

  claim if succeeds { result.locks == Locks.new(locked) }
  claim if succeeds {
    are_carried(result.figures, result.pump, result.readings, unsorted)
  }

  if unsorted.first_where(reading => not pump.can_show(reading.total)) is some(reading) {
    fail PastRollover { pump: pump.name, reading }
  }

  sorted = in_order(unsorted)
  if replaced_twice_at(sorted) is some(at) { fail ReplacedTwice { pump: pump.name, at } }
  if figures.first_bad(sorted) is some(reading) { fail BadFigure { pump: pump.name, reading } }

  readings = combined(pump, sorted)
  said = figures.of_steps(pump, readings, sorted)
  proof figures.order_is_ignored(said, pump, readings, sorted, unsorted)
  Meter.of_sorted(pump, Locks.new(locked), readings, said)
}

fn Meter.of_sorted(
  take pump: Pump,
  take locks: Locks,
  take readings: List<Reading>,
  take said: List<Figure?>,
) -> Meter {
  proved require is_by_time(readings)
  claim result.pump == old pump and result.locks == old locks and result.readings == old readings

  retimed = readings.map(reading => locks.retime(reading))
  steps = judge(pump, retimed, said)
  var advances: List<Advance> = [Advance { least: 0, most: 0 }]
  for at, step in steps {
    advance = if step.is_set_aside() {
      step.advance(pump, readings[at], readings[at + 1])
    } else {
      step.advance(pump, retimed[at], retimed[at + 1])
    }

    so_far = advances[at]
    advances.push(Advance { least: so_far.least + advance.least, most: so_far.most + advance.most })
  }

  totals = handovers.totals(pump, retimed)
  times = readings.map(reading => reading.at)
  locks_begun = times.map(time => locks.begun_by(time))
  unused = unused_of(steps, times)
  Meter {
    pump,
    locks,
    readings,
    retimed,
    steps,
    figures: said,
    advances,
    handovers: totals,
    locks_begun,
    times,
    unused,
  }
}

spec fn are_unused(places: [Int], steps: [Step], times: [Moment]) -> Bool {
  (every j in 0..places.size {
    every i in 0..j { places[i] < places[j] }
  })
    and (every at in places { 0 <= at < steps.size < times.size })
    and every at in 0..min(steps.size, times.size - 1) {
      places.has(at) == (steps[at].is_set_aside() and times[at] < times[at + 1])
    }
}

fn unused_of(steps: [Step], times: [Moment]) -> List<Int> {
  proved require steps.size == max(times.size - 1, 0)
  claim are_unused(result, steps, times)

  var places = List<Int>()
  for at, step in steps {
    if step.is_set_aside() and times[at] < times[at + 1] { places.push(at) }
  }

  places
}

fn Meter.readings_before(self, moment: Moment) -> Int {
  claim 0 <= result <= @readings.size
  claim every at, reading in @readings { (at < result) == (reading.at < moment) }

  @times.partition_point(time => time < moment)
}

fn Meter.readings_through(self, moment: Moment) -> Int {
  claim 0 <= result <= @readings.size
  claim every at, reading in @readings { (at < result) == (reading.at <= moment) }

  @times.partition_point(time => time <= moment)
}

// The order that the readings and the locks are given in makes no difference.
pub proof fn order_is_ignored(
  pump: Pump,
  one: [Reading],
  other: [Reading],
  locked: [Lock],
  relocked: [Lock],
) {
  require is_permutation(one, other), is_permutation(locked, relocked)
  claim if Meter.new(pump, one, locked) returns meter { Meter.new(pump, other, relocked) == meter }

  locks.order_is_ignored(locked, relocked)
  prove in_order(one) == in_order(other)
}

// Any two readings with only counted steps between them could both be right, however far apart, in
// the time that the locks leave. So between two that can't, some step isn't counted.
pub proof fn counted_readings_agree(meter: Meter, first: Int, last: Int) {
  require 0 <= first < last < meter.readings.size
  require every at in first..last { meter.steps[at] is :counted(_) }
  claim meter.pump.could_turn(meter.retimed[first], meter.retimed[last], meter.turns(first, last))

  counted_turns_add_up(meter, first, last)
  if contradict(meter.pump, meter.retimed, meter.figures, first, last) {
    contradictions.has_contradicted_step(meter.pump, meter.retimed, meter.figures, first, last)
  }
}

// A step with a figure is counted with it if the pump could have done that, unless it's set aside
// for other readings. If the pump couldn't, it's never counted. That's if neither reading's error
// reaches across zero, which gives the figure two meanings.
pub proof fn figure_settles_step(meter: Meter, at: Int, rollovers: Rollovers) {
  require 0 <= at < meter.steps.size, figure_at(meter.figures, at) == Figure { rollovers }

  spec (from, to) = (meter.retimed[at], meter.retimed[at + 1])

  require not to.is_replacement,
    not reaches_zero(meter.pump, from),
    not reaches_zero(meter.pump, to)

  claim if meter.pump.could_turn(from, to, rollovers) {
    meter.steps[at] == :counted(rollovers) or meter.steps[at] is :contradicted | :beside_impossible
  } else {
    meter.steps[at].is_set_aside()
  }

  spec figure = figure_at(meter.figures, at)
  prove every turns: i128 {
    explains(meter.pump, from, to, figure, turns)
      == (turns == rollovers and meter.pump.could_turn(from, to, rollovers))
  }

  if meter.steps[at] is :ambiguous(found) {
    // Both of its ends would have to be the figure.
    prove explains(meter.pump, from, to, figure, found.fewest)
    prove explains(meter.pump, from, to, figure, found.most)
  }
}
