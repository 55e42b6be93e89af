// Says how much of the fuel moved a meter's error could explain, which is the widest that its range
// may be. Only the proofs use this. The project's own allowance.stet adds it up for the whole tank.
part of meter

// Whether each step that lies within a period has just one explanation.
pub spec fn Meter.is_counted(self, from: Moment, to: Moment) -> Bool {
  every at, step in @steps {
    @readings[at].at < from or @readings[at + 1].at > to or step is :counted(_)
  }
}

// The least fuel that error could explain, if a period's steps are counted. That's the count from
// its first reading to its last, less the error in those two alone, and less the drift.
pub spec fn Meter.least_moved(self, from: Moment, to: Moment) -> Int {
  (first, last) = (@readings_before(from), @readings_through(to) - 1)
  if first > last { return 0 }
  (@count(first, last) - @error_at_ends(first, last)) * (million - @pump.drift.units)
}

// The most, in the same way. Outside those two readings the pump may have run flat out.
pub spec fn Meter.most_moved(self, from: Moment, to: Moment) -> Int {
  (first, last) = (@readings_before(from), @readings_through(to) - 1)
  if first > last { return @most_in_gap(first, from, to) }
  (@count(first, last) + @error_at_ends(first, last)) * (million + @pump.drift.units)
    + @most_in_gap(first, from, @readings[first].at)
    + @most_in_gap(last + 1, @readings[last].at, to)
}

// The top flow in a stretch of the gap before the reading `next`. That's only while the pump
// is unlocked, unless the stretch is in a step that's not used.
spec fn Meter.most_in_gap(self, next: Int, from: Moment, to: Moment) -> Int {
  if @steps.get(next - 1) is some(step) and step.is_set_aside() { return @pump.flat_out(from, to) }
  @pump.flat_out(@locks.clock(from), @locks.clock(to))
}

// The millilitres from one reading to a later one, with the counted rollovers put back.
spec fn Meter.count(self, first: Int, last: Int) -> Int {
  require 0 <= first <= last < @readings.size

  rolled = @turns(first, last) * @pump.rollover.units
  @readings[last].total.units - @readings[first].total.units + rolled
}

spec fn Meter.turns(self, first: Int, last: Int) -> Int {
  require 0 <= first <= last < @readings.size

  @steps[first..last].sum(step => if step is :counted(only) { only } else { 0 })
}

spec fn Meter.error_at_ends(self, first: Int, last: Int) -> Int {
  require 0 <= first <= last < @readings.size

  @readings[first].error.units + @readings[last].error.units
}
