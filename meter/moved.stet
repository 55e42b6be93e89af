// Works out the range of fuel that a pump moved in a period.
//
// The readings divide time into *gaps*: one for each step, one before the first reading and one
// after the last. A gap is known by `next`, the place of the reading that comes after it.
//
// 1. `moved` gives 0 for a period with no unlocked time.
// 2. Otherwise `moved_between_edges` adds up three pieces. The meter's count gives the middle one,
//    from the period's first reading to its last (`moved_between_readings`). The top flow limits
//    the piece on each side (`moved_in_gap`). A period with no reading is all in one gap.
// 3. A period can be stretched over locked time to a reading just outside it, and the same fuel was
//    moved. So each way of stretching it gives another range, and the answer is what they all
//    allow. `moved` tries both starts, and for each of them `moved_trying_later_end` tries both
//    ends.
part of meter

// Returns the fuel that the pump moved. If that was nothing, the low end may be a little below
// zero.
pub fn Meter.moved(self, from: Moment, to: Moment) -> Range {
  require from <= to
  claim never panics
  claim terminates
  claim every truth: Truth {
    if @admits(truth) { result.holds(truth.moved(from, to)) }
  } by {
    if @start_beyond(@start_at(from)) is some(other) {
      prove @keeps_to_top_flow(truth, other.at, from)
    }
  }

  claim if @is_counted(from, to) {
    result.low >= @least_moved(from, to) and result.high <= @most_moved(from, to)
  }

  claim if @has_no_time(from, to) { result == Range { low: 0, high: 0 } }

  if @finds_no_time(from, to) {
    proof if @is_counted(from, to) { nothing_is_allowed(self, from, to) }
    return Range { low: 0, high: 0 }
  }

  (start, end) = (@start_at(from), @end_at(to))
  later = @end_beyond(end)
  range = @moved_trying_later_end(start, end, later)
  earlier = @start_beyond(start) else return range
  range.narrowed(@moved_trying_later_end(earlier, end, later))
}

// An end of a period. `next` is the place of the first reading on its later side, and a reading at
// that very time is inside the period.
data Edge { at: Moment, next: Int }

fn Meter.start_at(self, from: Moment) -> Edge { Edge { at: from, next: @readings_before(from) } }

fn Meter.end_at(self, to: Moment) -> Edge { Edge { at: to, next: @readings_through(to) } }

// If only locked time lies between a period and the reading before it, the period may as well start
// there. That's not needed if a reading inside it is as near.
fn Meter.start_beyond(self, start: Edge) -> Edge? {
  proved require start == @start_at(start.at)
  claim if result is some(edge) {
    edge == @start_at(edge.at) and @has_no_time(edge.at, start.at)
  }

  (outside, inside) = (start.next - 1, start.next)
  if not @finds_no_time_beside(outside, start.at) or @finds_no_time_beside(inside, start.at) {
    return none
  }

  @start_at(@times[outside])
}

// The same for the reading after it.
fn Meter.end_beyond(self, end: Edge) -> Edge? {
  proved require end == @end_at(end.at)
  claim if result is some(edge) { edge == @end_at(edge.at) and @has_no_time(end.at, edge.at) }

  (inside, outside) = (end.next - 1, end.next)
  if not @finds_no_time_beside(outside, end.at) or @finds_no_time_beside(inside, end.at) {
    return none
  }

  @end_at(@times[outside])
}

// Returns the range up to `end`, narrowed by the range up to the `later` end if there is one.
fn Meter.moved_trying_later_end(self, start: Edge, end: Edge, later: Edge?) -> Range {
  proved require start.at <= end.at, start == @start_at(start.at), end == @end_at(end.at)
  proved require later == @end_beyond(end)
  claim never panics
  claim every truth: Truth {
    if @admits(truth) { result.holds(truth.moved(start.at, end.at)) }
  } by {
    if later is some(other) { prove @keeps_to_top_flow(truth, end.at, other.at) }
  }

  range = @moved_between_edges(start, end)
  if later is some(other) { range.narrowed(@moved_between_edges(start, other)) } else { range }
}

// Returns the range for just this period, without stretching it.
fn Meter.moved_between_edges(self, start: Edge, end: Edge) -> Range {
  spec from = start.at
  spec to = end.at
  proved require from <= to, start == @start_at(from), end == @end_at(to)
  claim never panics
  claim every truth: Truth {
    if @admits(truth) { result.holds(truth.moved(from, to)) }
  }

  claim if @is_counted(from, to) {
    result.low >= @least_moved(from, to) and result.high <= @most_moved(from, to)
  }

  (first, last) = (start.next, end.next - 1)
  if first > last { return @moved_in_gap(first, start.at, end.at) }

  proof if @is_counted(from, to) { counted_range_is_no_wider(self, first, last) }

  @moved_in_gap(first, start.at, @readings[first].at)
    .plus(@moved_between_readings(first, last))
    .plus(@moved_in_gap(end.next, @readings[last].at, end.at))
}

// Only the error in the two readings counts, however many others lie between them, and that in the
// readings on each side of a replacement.
fn Meter.moved_between_readings(self, first: Int, last: Int) -> Range {
  proved require 0 <= first <= last < @readings.size
  claim every truth: Truth {
    if @admits(truth) {
      result.holds(truth.moved(@readings[first].at, @readings[last].at))
    }
  } by {
    range_holds(self, truth, first, last, last)
  }

  claim result.low == @least_between(first, last) and result.high == @most_between(first, last)
  claim is_far_from_overflow(result)

  (earlier, later) = (@handovers[first], @handovers[last])
  error = later.error - earlier.error + end_error(@retimed, first) + end_error(@retimed, last)
  Range {
    low: (@advances[last].least - @advances[first].least - error) * (million - @pump.drift.units),
    high: (@advances[last].most - @advances[first].most + error) * (million + @pump.drift.units)
      + later.unmetered
      - earlier.unmetered,
  }
}

// Returns the fuel moved in a stretch of one gap. The readings on each side say how much was moved
// in the whole gap, but only the top flow says when.
fn Meter.moved_in_gap(self, next: Int, from: Moment, to: Moment) -> Range {
  proved require @is_in_gap(next, from, to)
  claim every truth: Truth {
    if @admits(truth) { result.holds(truth.moved(from, to)) }
  } by {
    steps_are_possible(self, truth)
    prove @keeps_to_top_flow(truth, from, to)
    if 0 < next < @readings.size {
      prove @keeps_to_top_flow(truth, @readings[next - 1].at, from)
      prove @keeps_to_top_flow(truth, to, @readings[next].at)
    }
  }

  claim 0 <= result.low and result.high <= @most_in_gap(next, from, to)
  claim is_far_from_overflow(result)

  if from == to { return Range { low: 0, high: 0 } }

  flat_out = @flat_out(next, from, to)
  if flat_out == 0 or next == 0 or next == @readings.size {
    return Range { low: 0, high: flat_out }
  }

  whole = @moved_between_readings(next - 1, next)
  timed = if @has_locks_before(next) { @retimed[..] } else { @readings[..] }
  outside = @pump.flat_out(timed[next - 1].at, timed[next].at) - flat_out
  Range { low: max(whole.low - outside, 0), high: min(whole.high, flat_out) }
}

// Returns the most that the pump can have moved in such a stretch.
fn Meter.flat_out(self, next: Int, from: Moment, to: Moment) -> Nanolitres {
  proved require @is_in_gap(next, from, to)
  claim result == @most_in_gap(next, from, to)

  if not @has_locks_before(next) { return @pump.flat_out(from, to) }

  // Searching all the locks each time would double the time that a long log takes.
  fewest = if next == 0 { 0 } else { @locks_begun[next - 1] }
  most = if next == @readings.size { @locks.items.size } else { @locks_begun[next] }
  @pump.flat_out(@locks.clock_among(fewest, most, from), @locks.clock_among(fewest, most, to))
}

// Whether a stretch lies in the gap before the reading `next`.
spec fn Meter.is_in_gap(self, next: Int, from: Moment, to: Moment) -> Bool {
  0 <= next <= @readings.size
    and from <= to
    and (next == 0 or @readings[next - 1].at <= from)
    and (next == @readings.size or to <= @readings[next].at)
}

// Take every period that starts from `first` to `last` and ends at `to`. Returns true if moving
// that end on to `end` is sure to add the same to each one's range.
//
// It adds nothing to any of them if there's no unlocked time at all. If they all have some, it adds
// the same unless one lies inside a step, since that step's count then limits each start
// differently.
pub fn Meter.grows_alike(self, first: Moment, last: Moment, to: Moment, end: Moment) -> Bool {
  require first <= last <= to <= end

  if @finds_no_time(last, to) {
    @finds_no_time(first, end)
  } else {
    not @is_inside_a_step(last, to)
  }
}

// Whether a period lies between two readings, and takes in neither.
fn Meter.is_inside_a_step(self, from: Moment, to: Moment) -> Bool {
  next = @readings_before(from)
  0 < next < @readings.size and to < @readings[next].at
}

// If only locked time lies between the start of a period and a reading, the range is no wider than
// if the period started at that reading. Of several such readings, that's true of one.
pub proof fn start_is_as_good(meter: Meter, from: Moment, to: Moment) {
  require from <= to, any reading in meter.readings { meter.is_beside(reading, from) }
  claim any reading in meter.readings {
    meter.is_beside(reading, from)
      and meter.moved(from, to).is_within(meter.moved(min(reading.at, to), to))
  }

  spec start = meter.start_at(from)
  nearest_is_beside(meter, start.next, from)
  if meter.finds_no_time_beside(start.next, from) {
    starts_alike(meter, from, min(meter.readings[start.next].at, to), to)
  } else {
    spec outside = meter.readings[start.next - 1]
    prove meter.start_beyond(meter.start_at(outside.at)) is none
  }
}

// The same goes for its end.
pub proof fn end_is_as_good(meter: Meter, from: Moment, to: Moment) {
  require from <= to, any reading in meter.readings { meter.is_beside(reading, to) }
  claim any reading in meter.readings {
    meter.is_beside(reading, to)
      and meter.moved(from, to).is_within(meter.moved(from, max(reading.at, from)))
  }

  spec end = meter.end_at(to)
  nearest_is_beside(meter, end.next, to)
  if meter.finds_no_time_beside(end.next - 1, to) {
    ends_alike(meter, from, max(meter.readings[end.next - 1].at, from), to)
  } else {
    spec outside = meter.readings[end.next]
    no_time_adds_up(meter, from, to, outside.at)
    prove meter.end_beyond(meter.end_at(outside.at)) is none
    prove meter.moved(from, to).is_within(meter.moved(from, outside.at))
  }
}
