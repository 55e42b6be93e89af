// All of one pump's readings, and the fuel that it moved between any two times.
pub module

part lemmas/meter

import ./amounts { Nanolitres, Range, million }
import ./contradictions { contradict, is_contradicted, only_turns, turns_by }
import ./figures { Figure, allows, are_carried, explains, figure_at, is_bad_among, reaches_zero }
import ./handovers { Handover, end_error }
import ./locks { Lock, Locks }
import ./pump { Pump, Reading, Rollovers, least_is_within_reach, turns_are_bounded }
import ./steps { Advance, Step, covers, judge, sets_aside_neighbours }

// A meter can't show its rollover value or more, so that value or the reading is wrong.
pub data PastRollover { pump: Text, reading: Reading }

// Nothing says which of two new meters at one time is the one that was read next.
pub data ReplacedTwice { pump: Text, at: Moment }

// A figure of rollovers is on a new meter's first reading, or differs from another at that time.
pub data BadFigure { pump: Text, reading: Reading }

pub type Meter {
  pub readonly pump: Pump,
  pub readonly locks: Locks,
  pub readonly readings: List<Reading>,  // In order of time, and combined where they share one.
  pub readonly retimed: List<Reading>,  // The same, with the locked time taken out.
  pub readonly steps: List<Step>,  // From each reading to the next.
  pub readonly figures: List<Figure?>,  // Those of the steps. The readings don't keep theirs.
  advances: List<Advance>,  // From the first reading to each.
  handovers: List<Handover>,  // Likewise.
  locks_begun: List<Int>,  // How many had begun by each reading.
  times: List<Moment>,  // Those of the readings, which are quicker to search alone.
  unused: List<Int>,  // The places of the steps that have some length and aren't used.
}
  claim is_by_time(@readings)
  claim @retimed.size == @locks_begun.size == @times.size == @readings.size
  claim every at, reading in @readings { @times[at] == reading.at }
  claim every at, reading in @readings { @locks_begun[at] == @locks.begun_by(reading.at) }
  claim every at, reading in @readings { @retimed[at] == @locks.retime(reading) }
  claim @steps.size == max(@readings.size - 1, 0) and @advances.size == @steps.size + 1
  claim every at, step in @steps {
    step.fits(@pump, @retimed[at], @retimed[at + 1], figure_at(@figures, at))
  }
  claim every at, step in @steps {
    (step is :contradicted) == is_contradicted(@pump, @retimed, @figures, at)
  }
  claim sets_aside_neighbours(@steps)
  claim are_unused(@unused, @steps, @times)
  // So no rollover is ever counted from one meter to the next.
  claim every at, step in @steps { (step is :replaced) == @readings[at + 1].is_replacement }
  claim handovers.are_totals(@handovers, @pump, @retimed)
  claim every at, step in @steps {
    if step is :counted(turns) {
      count =
        @readings[at + 1].total.units - @readings[at].total.units + turns * @pump.rollover.units
      @advances[at + 1].least - @advances[at].least == count
        and @advances[at + 1].most - @advances[at].most == count
    }
  }
  claim every at, step in @steps {
    if step is :replaced { @advances[at + 1] == @advances[at] }
  }
  claim every at, step in @steps {
    covers(
      @advances[at + 1].least - @advances[at].least,
      @advances[at + 1].most - @advances[at].most,
      @pump,
      if step.is_set_aside() { @readings[at] } else { @retimed[at] },
      if step.is_set_aside() { @readings[at + 1] } else { @retimed[at + 1] },
      if step.is_set_aside() { none } else { figure_at(@figures, at) },
    )
  }

// The readings and locks may come in any order. Readings at one time narrow each other into one. If
// they can't, they're kept apart, and the step between them is flagged.
pub fn Meter.new(take pump: Pump, unsorted: [Reading], locked: [Lock] = []) -> Meter
    fails PastRollover | ReplacedTwice | BadFigure {
  claim fails
    == (unsorted.any(reading => reading.total >= pump.rollover)
      or is_replaced_twice(unsorted)
      or any reading in unsorted { is_bad_among(reading, unsorted) })
  claim if succeeds {
    result.pump == old pump and stand_for(result.readings, unsorted, result.pump)
  }

  claim if succeeds { result.locks == Locks.new(locked) }
  claim if succeeds {
    are_carried(result.figures, result.pump, result.readings, unsorted)
  }

  if unsorted.first_where(reading => not pump.can_show(reading.total)) is some(reading) {
    fail PastRollover { pump: pump.name, reading }
  }

  sorted = in_order(unsorted)
  if replaced_twice_at(sorted) is some(at) { fail ReplacedTwice { pump: pump.name, at } }
  if figures.first_bad(sorted) is some(reading) { fail BadFigure { pump: pump.name, reading } }

  readings = combined(pump, sorted)
  said = figures.of_steps(pump, readings, sorted)
  proof figures.order_is_ignored(said, pump, readings, sorted, unsorted)
  Meter.of_sorted(pump, Locks.new(locked), readings, said)
}

spec fn replacements_at(readings: [Reading], moment: Moment) -> Int {
  readings.count(reading => reading.is_replacement and reading.at == moment)
}

pub spec fn is_replaced_twice(readings: [Reading]) -> Bool {
  any moment: Moment { replacements_at(readings, moment) > 1 }
}

fn replaced_twice_at(readings: [Reading]) -> Moment? {
  claim (result is not none) == is_replaced_twice(readings)

  var seen = Set<Moment>()
  for reading in readings {
    if reading.is_replacement and not seen.add(reading.at) { return reading.at }
  }

  none
}

// Whether two readings are of one meter at one time.
spec fn coincide(one: Reading, other: Reading) -> Bool {
  one.at == other.at and one.is_replacement == other.is_replacement
}

// Whether the readings that are kept lose nothing of those given, and add nothing to them.
pub spec fn stand_for(kept: [Reading], given: [Reading], pump: Pump) -> Bool {
  (every reading in given {
    any other in kept { coincide(other, reading) and other.error <= reading.error }
  }) and every reading in kept { follows_from(reading, given, pump) }
}

// Whether a reading allows every count that all the given ones that coincide with it do.
spec fn follows_from(reading: Reading, given: [Reading], pump: Pump) -> Bool {
  (any other in given { coincide(other, reading) }) and every count: i128 {
    pump.could_show(reading, count) or any other in given {
      coincide(other, reading) and not pump.could_show(other, count)
    }
  }
}

fn combined(pump: Pump, sorted: [Reading]) -> List<Reading> {
  proved require is_by_time(sorted)
  claim is_by_time(result) and stand_for(result, sorted, pump)

  var kept = List<Reading>()
  for reading in sorted {
    if kept.last() is some(last)
        and last.at == reading.at
        and pump.combine(last, reading) is some(both) {
      kept[kept.size - 1] = both
    } else {
      kept.push(Reading { ..reading, rollovers: none })
    }
  }

  kept
}

// Readings at one time are put in a fixed order too, so that the order given can't matter.
fn in_order(readings: [Reading]) -> List<Reading> {
  claim is_permutation(result, readings) and is_by_time(result)

  readings.sorted_by(
    reading => (
      reading.at,
      reading.is_replacement,
      -reading.total.units,
      reading.error.units,
      reading.rollovers else u32.max_value(),
    )
  )
}

// At one time, the old meter's readings come before the new one's.
spec fn is_by_time(readings: [Reading]) -> Bool {
  every j in 0..readings.size {
    every i in 0..j {
      readings[i].at <= readings[j].at
        and (readings[i].at < readings[j].at
          or readings[j].is_replacement
          or not readings[i].is_replacement)
    }
  }
}

fn Meter.of_sorted(
  take pump: Pump,
  take locks: Locks,
  take readings: List<Reading>,
  take said: List<Figure?>,
) -> Meter {
  proved require is_by_time(readings)
  claim result.pump == old pump and result.locks == old locks and result.readings == old readings

  retimed = readings.map(reading => locks.retime(reading))
  steps = judge(pump, retimed, said)
  var advances: List<Advance> = [Advance { least: 0, most: 0 }]
  for at, step in steps {
    advance = if step.is_set_aside() {
      step.advance(pump, readings[at], readings[at + 1])
    } else {
      step.advance(pump, retimed[at], retimed[at + 1])
    }

    so_far = advances[at]
    advances.push(Advance { least: so_far.least + advance.least, most: so_far.most + advance.most })
  }

  totals = handovers.totals(pump, retimed)
  times = readings.map(reading => reading.at)
  locks_begun = times.map(time => locks.begun_by(time))
  unused = unused_of(steps, times)
  Meter {
    pump,
    locks,
    readings,
    retimed,
    steps,
    figures: said,
    advances,
    handovers: totals,
    locks_begun,
    times,
    unused,
  }
}

spec fn are_unused(places: [Int], steps: [Step], times: [Moment]) -> Bool {
  (every j in 0..places.size {
    every i in 0..j { places[i] < places[j] }
  })
    and (every at in places { 0 <= at < steps.size < times.size })
    and every at in 0..min(steps.size, times.size - 1) {
      places.has(at) == (steps[at].is_set_aside() and times[at] < times[at + 1])
    }
}

fn unused_of(steps: [Step], times: [Moment]) -> List<Int> {
  proved require steps.size == max(times.size - 1, 0)
  claim are_unused(result, steps, times)

  var places = List<Int>()
  for at, step in steps {
    if step.is_set_aside() and times[at] < times[at + 1] { places.push(at) }
  }

  places
}

// The order that the readings and the locks are given in makes no difference.
pub proof fn order_is_ignored(
  pump: Pump,
  one: [Reading],
  other: [Reading],
  locked: [Lock],
  relocked: [Lock],
) {
  require is_permutation(one, other), is_permutation(locked, relocked)
  claim if Meter.new(pump, one, locked) returns meter { Meter.new(pump, other, relocked) == meter }

  locks.order_is_ignored(locked, relocked)
  prove in_order(one) == in_order(other)
}

// Any two readings with only counted steps between them could both be right, however far apart, in
// the time that the locks leave. So between two that can't, some step isn't counted.
pub proof fn counted_readings_agree(meter: Meter, first: Int, last: Int) {
  require 0 <= first < last < meter.readings.size
  require every at in first..last { meter.steps[at] is :counted(_) }
  claim meter.pump.could_turn(meter.retimed[first], meter.retimed[last], meter.turns(first, last))

  counted_turns_add_up(meter, first, last)
  if contradict(meter.pump, meter.retimed, meter.figures, first, last) {
    contradictions.has_contradicted_step(meter.pump, meter.retimed, meter.figures, first, last)
  }
}

// A step with a figure is counted with it if the pump could have done that, unless it's set aside
// for other readings. If the pump couldn't, it's never counted. That's if neither reading's error
// reaches across zero, which gives the figure two meanings.
pub proof fn figure_settles_step(meter: Meter, at: Int, rollovers: Rollovers) {
  require 0 <= at < meter.steps.size, figure_at(meter.figures, at) == Figure { rollovers }

  spec (from, to) = (meter.retimed[at], meter.retimed[at + 1])

  require not to.is_replacement,
    not reaches_zero(meter.pump, from),
    not reaches_zero(meter.pump, to)

  claim if meter.pump.could_turn(from, to, rollovers) {
    meter.steps[at] == :counted(rollovers) or meter.steps[at] is :contradicted | :beside_impossible
  } else {
    meter.steps[at].is_set_aside()
  }

  spec figure = figure_at(meter.figures, at)
  prove every turns: i128 {
    explains(meter.pump, from, to, figure, turns)
      == (turns == rollovers and meter.pump.could_turn(from, to, rollovers))
  }

  if meter.steps[at] is :ambiguous(found) {
    // Both of its ends would have to be the figure.
    prove explains(meter.pump, from, to, figure, found.fewest)
    prove explains(meter.pump, from, to, figure, found.most)
  }
}

// What a pump really did: its running total of nanolitres at each moment, and how many times its
// meter had rolled over at each reading.
pub spec data Truth { totals: SpecMap<Moment, i128>, turns: List<Int> }

pub spec fn Truth.moved(self, from: Moment, to: Moment) -> Int {
  (@totals.get(to) else 0) - (@totals.get(from) else 0)
}

// Whether the pump kept to its top flow and its locks, its readings to their error bounds, and its
// meter to the figures.
pub spec fn Meter.admits(self, truth: Truth) -> Bool {
  truth.turns.size == @readings.size
    and (every from: Moment {
      every to: Moment { @keeps_to_top_flow(truth, from, to) }
    })
    and every last in 0..@readings.size {
      every first in 0..last { @readings_agree(truth, first, last) }
    }
    and every at in 0..@steps.size {
      turns = truth.turns[at + 1] - truth.turns[at]
      allows(@pump, @retimed[at], @retimed[at + 1], figure_at(@figures, at), turns)
    }
}

spec fn Meter.keeps_to_top_flow(self, truth: Truth, from: Moment, to: Moment) -> Bool {
  from > to or 0 <= truth.moved(from, to) <= @pump.flat_out(@locks.clock(from), @locks.clock(to))
}

internal spec fn Meter.readings_agree(self, truth: Truth, first: Int, last: Int) -> Bool {
  if not (0 <= first < last < @readings.size == truth.turns.size) { return true }
  if not @is_one_meter(first, last) { return true }
  count = @readings[last].total.units
    - @readings[first].total.units
    + (truth.turns[last] - truth.turns[first]) * @pump.rollover.units
  error = @readings[first].error.units + @readings[last].error.units
  moved = truth.moved(@readings[first].at, @readings[last].at)
  (count - error) * (million - @pump.drift.units) <= moved
    and moved <= (count + error) * (million + @pump.drift.units)
    and 60 * moved <= @pump.sixty_times_flat_out(@retimed[first].at, @retimed[last].at)
}

internal spec fn Meter.is_one_meter(self, first: Int, last: Int) -> Bool {
  every at, reading in @readings { not (first < at <= last and reading.is_replacement) }
}

// Whether each step that lies within a period has just one explanation.
pub spec fn Meter.is_counted(self, from: Moment, to: Moment) -> Bool {
  every at, step in @steps {
    @readings[at].at < from or @readings[at + 1].at > to or step is :counted(_)
  }
}

// The least fuel that error could explain, if a period's steps are counted. That's the count from
// its first reading to its last, less the error in those two alone, and less the drift.
pub spec fn Meter.least_moved(self, from: Moment, to: Moment) -> Int {
  (first, last) = (@readings_before(from), @readings_through(to) - 1)
  if first > last { return 0 }
  (@count(first, last) - @error_at_ends(first, last)) * (million - @pump.drift.units)
}

// The most, in the same way. Outside those two readings the pump may have run flat out.
pub spec fn Meter.most_moved(self, from: Moment, to: Moment) -> Int {
  (first, last) = (@readings_before(from), @readings_through(to) - 1)
  if first > last { return @most_unread(first, from, to) }
  (@count(first, last) + @error_at_ends(first, last)) * (million + @pump.drift.units)
    + @most_unread(first, from, @readings[first].at)
    + @most_unread(last + 1, @readings[last].at, to)
}

// The top flow in a stretch that comes just before the reading `next`. That's only while the pump
// is unlocked, unless the stretch is in a step that's not used.
spec fn Meter.most_unread(self, next: Int, from: Moment, to: Moment) -> Int {
  if @steps.get(next - 1) is some(step) and step.is_set_aside() { return @pump.flat_out(from, to) }
  @pump.flat_out(@locks.clock(from), @locks.clock(to))
}

// The millilitres from one reading to a later one, with the counted rollovers put back.
spec fn Meter.count(self, first: Int, last: Int) -> Int {
  require 0 <= first <= last < @readings.size

  rolled = @turns(first, last) * @pump.rollover.units
  @readings[last].total.units - @readings[first].total.units + rolled
}

spec fn Meter.turns(self, first: Int, last: Int) -> Int {
  require 0 <= first <= last < @readings.size

  @steps[first..last].sum(step => if step is :counted(only) { only } else { 0 })
}

spec fn Meter.error_at_ends(self, first: Int, last: Int) -> Int {
  require 0 <= first <= last < @readings.size

  @readings[first].error.units + @readings[last].error.units
}

// Whether there's no unlocked time from one moment to another. All the time in a step that's not
// used counts as unlocked.
pub spec fn Meter.has_no_time(self, from: Moment, to: Moment) -> Bool {
  from <= to and @locks.clock(from) == @locks.clock(to) and every at, step in @steps {
    not step.is_set_aside() or max(from, @readings[at].at) >= min(to, @readings[at + 1].at)
  }
}

// Whether the pump stood still from one moment to another, whatever its readings' error.
fn Meter.is_idle(self, from: Moment, to: Moment) -> Bool {
  proved require from <= to
  claim result == @has_no_time(from, to)

  if from == to { return true }

  proof locks.clock_stops(@locks, from, to)
  if not @locks.take_in(from, to) { return false }

  ended = @unused.partition_point(at => @times[at + 1] <= from)
  prove every place, at in @unused { (place < ended) == (@times[at + 1] <= from) }
  ended == @unused.size or to <= @times[@unused[ended]]
}

// Returns the fuel that the pump moved. If that was nothing, the low end may be a little below
// zero.
pub fn Meter.moved(self, from: Moment, to: Moment) -> Range {
  require from <= to
  claim never panics
  claim terminates
  claim every truth: Truth {
    if @admits(truth) { result.holds(truth.moved(from, to)) }
  } by {
    if @start_beyond(@start_at(from)) is some(other) {
      prove @keeps_to_top_flow(truth, other.at, from)
    }
  }

  claim if @is_counted(from, to) {
    result.low >= @least_moved(from, to) and result.high <= @most_moved(from, to)
  }

  claim if @has_no_time(from, to) { result == Range { low: 0, high: 0 } }

  if @is_idle(from, to) {
    proof if @is_counted(from, to) { nothing_is_allowed(self, from, to) }
    return Range { low: 0, high: 0 }
  }

  (start, end) = (@start_at(from), @end_at(to))
  later = @end_beyond(end)
  range = @moved_to_either(start, end, later)
  earlier = @start_beyond(start) else return range
  range.narrowed(@moved_to_either(earlier, end, later))
}

// An end of a period. `next` is the place of the first reading on its later side, and a reading at
// that very time is inside the period.
data Edge { at: Moment, next: Int }

fn Meter.start_at(self, from: Moment) -> Edge { Edge { at: from, next: @readings_before(from) } }

fn Meter.end_at(self, to: Moment) -> Edge { Edge { at: to, next: @readings_through(to) } }

// If only locked time lies between a period and the reading before it, the period may as well start
// there. That's not needed if a reading inside it is as near.
fn Meter.start_beyond(self, start: Edge) -> Edge? {
  proved require start == @start_at(start.at)
  claim if result is some(edge) {
    edge == @start_at(edge.at) and @has_no_time(edge.at, start.at)
  }

  (outside, inside) = (start.next - 1, start.next)
  if not @is_idle_after(outside, start.at) or @is_idle_before(inside, start.at) { return none }
  @start_at(@times[outside])
}

// The same for the reading after it.
fn Meter.end_beyond(self, end: Edge) -> Edge? {
  proved require end == @end_at(end.at)
  claim if result is some(edge) { edge == @end_at(edge.at) and @has_no_time(end.at, edge.at) }

  (inside, outside) = (end.next - 1, end.next)
  if not @is_idle_before(outside, end.at) or @is_idle_after(inside, end.at) { return none }
  @end_at(@times[outside])
}

// These are quicker than `is_idle`, from a reading to a moment in the step after it or before it.
fn Meter.is_idle_after(self, at: Int, moment: Moment) -> Bool {
  proved require @is_unread(at + 1, moment, moment)
  claim result == (at >= 0 and @has_no_time(@readings[at].at, moment))

  time = @times.get(at) else return false
  if time == moment { return true }

  proof locks.clock_stops(@locks, time, moment)
  @has_locks_before(at + 1) and @lock_at(at) is some(lock) and moment <= lock.until
}

fn Meter.is_idle_before(self, at: Int, moment: Moment) -> Bool {
  proved require @is_unread(at, moment, moment)
  claim result == (at < @readings.size and @has_no_time(moment, @readings[at].at))

  time = @times.get(at) else return false
  if time == moment { return true }

  proof locks.clock_stops(@locks, moment, time)
  @has_locks_before(at)
    and @lock_at(at) is some(lock)
    and lock.from <= moment
    and time <= lock.until
}

// Returns the last lock to have begun by a reading.
fn Meter.lock_at(self, at: Int) -> Lock? { @locks.items.get(@locks_begun[at] - 1) }

// Returns what a period's own end and the one beyond it, if there is one, say together.
fn Meter.moved_to_either(self, start: Edge, end: Edge, later: Edge?) -> Range {
  proved require start.at <= end.at, start == @start_at(start.at), end == @end_at(end.at)
  proved require later == @end_beyond(end)
  claim never panics
  claim every truth: Truth {
    if @admits(truth) { result.holds(truth.moved(start.at, end.at)) }
  } by {
    if later is some(other) { prove @keeps_to_top_flow(truth, end.at, other.at) }
  }

  range = @moved_as_timed(start, end)
  if later is some(other) { range.narrowed(@moved_as_timed(start, other)) } else { range }
}

// Whether there's no unlocked time between a reading and a moment, before or after it.
pub spec fn Meter.is_beside(self, reading: Reading, moment: Moment) -> Bool {
  @has_no_time(min(reading.at, moment), max(reading.at, moment))
}

// If only locked time lies between the start of a period and a reading, the range is no wider than
// if the period started at that reading. Of several such readings, that's true of one.
pub proof fn start_is_as_good(meter: Meter, from: Moment, to: Moment) {
  require from <= to, any reading in meter.readings { meter.is_beside(reading, from) }
  claim any reading in meter.readings {
    meter.is_beside(reading, from)
      and meter.moved(from, to).is_within(meter.moved(min(reading.at, to), to))
  }

  spec start = meter.start_at(from)
  nearest_is_beside(meter, start.next, from)
  if meter.is_idle_before(start.next, from) {
    starts_alike(meter, from, min(meter.readings[start.next].at, to), to)
  } else {
    spec outside = meter.readings[start.next - 1]
    prove meter.start_beyond(meter.start_at(outside.at)) is none
  }
}

// The same goes for its end.
pub proof fn end_is_as_good(meter: Meter, from: Moment, to: Moment) {
  require from <= to, any reading in meter.readings { meter.is_beside(reading, to) }
  claim any reading in meter.readings {
    meter.is_beside(reading, to)
      and meter.moved(from, to).is_within(meter.moved(from, max(reading.at, from)))
  }

  spec end = meter.end_at(to)
  nearest_is_beside(meter, end.next, to)
  if meter.is_idle_after(end.next - 1, to) {
    ends_alike(meter, from, max(meter.readings[end.next - 1].at, from), to)
  } else {
    spec outside = meter.readings[end.next]
    no_time_adds_up(meter, from, to, outside.at)
    prove meter.end_beyond(meter.end_at(outside.at)) is none
    prove meter.moved(from, to).is_within(meter.moved(from, outside.at))
  }
}

// Goes by the readings inside a period, and by the top flow outside them.
fn Meter.moved_as_timed(self, start: Edge, end: Edge) -> Range {
  spec from = start.at
  spec to = end.at
  proved require from <= to, start == @start_at(from), end == @end_at(to)
  claim never panics
  claim every truth: Truth {
    if @admits(truth) { result.holds(truth.moved(from, to)) }
  }

  claim if @is_counted(from, to) {
    result.low >= @least_moved(from, to) and result.high <= @most_moved(from, to)
  }

  (first, last) = (start.next, end.next - 1)
  if first > last { return @moved_unread(first, start.at, end.at) }

  proof if @is_counted(from, to) { counted_range_is_no_wider(self, first, last) }

  @moved_unread(first, start.at, @readings[first].at)
    .plus(@moved_between(first, last))
    .plus(@moved_unread(end.next, @readings[last].at, end.at))
}

// Whether the fuel moved since `from` has a share of its own by `to`, which stays the same however
// far the period is extended. It doesn't while the two times lie between the same pair of readings.
pub fn Meter.is_settled(self, from: Moment, to: Moment) -> Bool {
  next = @readings_before(from)
  next == 0 or next == @readings.size or @readings[next].at <= to
}

// Whether moving a period's end from `to` to `end` adds the same to it, for any start from `first`
// to `last`. That's so if the pump has run since the last and they're all settled, or if it's still
// idle since the first.
pub fn Meter.keeps_rank(self, first: Moment, last: Moment, to: Moment, end: Moment) -> Bool {
  require first <= last <= to <= end

  if @is_idle(last, to) { @is_idle(first, end) } else { @is_settled(last, to) }
}

fn Meter.readings_before(self, moment: Moment) -> Int {
  claim 0 <= result <= @readings.size
  claim every at, reading in @readings { (at < result) == (reading.at < moment) }

  @times.partition_point(time => time < moment)
}

fn Meter.readings_through(self, moment: Moment) -> Int {
  claim 0 <= result <= @readings.size
  claim every at, reading in @readings { (at < result) == (reading.at <= moment) }

  @times.partition_point(time => time <= moment)
}

// Only the error in the two readings counts, however many others lie between them, and that in the
// readings on each side of a replacement.
fn Meter.moved_between(self, first: Int, last: Int) -> Range {
  proved require 0 <= first <= last < @readings.size
  claim every truth: Truth {
    if @admits(truth) {
      result.holds(truth.moved(@readings[first].at, @readings[last].at))
    }
  } by {
    range_holds(self, truth, first, last, last)
  }

  claim result.low == @least_between(first, last) and result.high == @most_between(first, last)
  claim is_far_from_overflow(result)

  (earlier, later) = (@handovers[first], @handovers[last])
  error = later.error - earlier.error + end_error(@retimed, first) + end_error(@retimed, last)
  Range {
    low: (@advances[last].least - @advances[first].least - error) * (million - @pump.drift.units),
    high: (@advances[last].most - @advances[first].most + error) * (million + @pump.drift.units)
      + later.unmetered
      - earlier.unmetered,
  }
}

// Returns the fuel moved in a stretch that lies between the reading `next` and the one before it.
// Their difference says how much was moved, but only the top flow says when.
fn Meter.moved_unread(self, next: Int, from: Moment, to: Moment) -> Range {
  proved require @is_unread(next, from, to)
  claim every truth: Truth {
    if @admits(truth) { result.holds(truth.moved(from, to)) }
  } by {
    steps_are_possible(self, truth)
    prove @keeps_to_top_flow(truth, from, to)
    if 0 < next < @readings.size {
      prove @keeps_to_top_flow(truth, @readings[next - 1].at, from)
      prove @keeps_to_top_flow(truth, to, @readings[next].at)
    }
  }

  claim 0 <= result.low and result.high <= @most_unread(next, from, to)
  claim is_far_from_overflow(result)

  if from == to { return Range { low: 0, high: 0 } }

  flat_out = @flat_out(next, from, to)
  if flat_out == 0 or next == 0 or next == @readings.size {
    return Range { low: 0, high: flat_out }
  }

  whole = @moved_between(next - 1, next)
  timed = if @has_locks_before(next) { @retimed[..] } else { @readings[..] }
  outside = @pump.flat_out(timed[next - 1].at, timed[next].at) - flat_out
  Range { low: max(whole.low - outside, 0), high: min(whole.high, flat_out) }
}

// Returns the most that the pump can have moved in such a stretch.
fn Meter.flat_out(self, next: Int, from: Moment, to: Moment) -> Nanolitres {
  proved require @is_unread(next, from, to)
  claim result == @most_unread(next, from, to)

  if not @has_locks_before(next) { return @pump.flat_out(from, to) }

  // Searching all the locks each time would double the time that a long log takes.
  fewest = if next == 0 { 0 } else { @locks_begun[next - 1] }
  most = if next == @readings.size { @locks.items.size } else { @locks_begun[next] }
  @pump.flat_out(@locks.clock_among(fewest, most, from), @locks.clock_among(fewest, most, to))
}

// Whether any locks are to be used in the stretch that comes just before the reading `next`.
fn Meter.has_locks_before(self, next: Int) -> Bool {
  not (@locks.items.is_empty()
    or (next > 0 and @steps.get(next - 1) is some(step) and step.is_set_aside()))
}

// Whether a stretch lies between the reading `next` and the one before it.
spec fn Meter.is_unread(self, next: Int, from: Moment, to: Moment) -> Bool {
  0 <= next <= @readings.size
    and from <= to
    and (next == 0 or @readings[next - 1].at <= from)
    and (next == @readings.size or to <= @readings[next].at)
}
