// Finds the stretches in which a pump had no unlocked time, and so moved nothing.
part of meter

// Whether there's no unlocked time from one moment to another. All the time in a step that's not
// used counts as unlocked.
pub spec fn Meter.has_no_time(self, from: Moment, to: Moment) -> Bool {
  from <= to and @locks.clock(from) == @locks.clock(to) and every at, step in @steps {
    not step.is_set_aside() or max(from, @readings[at].at) >= min(to, @readings[at + 1].at)
  }
}

// Whether the pump stood still from one moment to another, whatever its readings' error.
fn Meter.is_idle(self, from: Moment, to: Moment) -> Bool {
  proved require from <= to
  claim result == @has_no_time(from, to)

  if from == to { return true }

  proof locks.clock_stops(@locks, from, to)
  if not @locks.take_in(from, to) { return false }

  ended = @unused.partition_point(at => @times[at + 1] <= from)
  prove every place, at in @unused { (place < ended) == (@times[at + 1] <= from) }
  ended == @unused.size or to <= @times[@unused[ended]]
}

// Whether there's no unlocked time between a reading and a moment, before or after it.
pub spec fn Meter.is_beside(self, reading: Reading, moment: Moment) -> Bool {
  @has_no_time(min(reading.at, moment), max(reading.at, moment))
}

// These are quicker than `is_idle`, from a reading to a moment in the step after it or before it.
fn Meter.is_idle_after(self, at: Int, moment: Moment) -> Bool {
  proved require @is_in_gap(at + 1, moment, moment)
  claim result == (at >= 0 and @has_no_time(@readings[at].at, moment))

  time = @times.get(at) else return false
  if time == moment { return true }

  proof locks.clock_stops(@locks, time, moment)
  @has_locks_before(at + 1) and @lock_at(at) is some(lock) and moment <= lock.until
}

fn Meter.is_idle_before(self, at: Int, moment: Moment) -> Bool {
  proved require @is_in_gap(at, moment, moment)
  claim result == (at < @readings.size and @has_no_time(moment, @readings[at].at))

  time = @times.get(at) else return false
  if time == moment { return true }

  proof locks.clock_stops(@locks, moment, time)
  @has_locks_before(at)
    and @lock_at(at) is some(lock)
    and lock.from <= moment
    and time <= lock.until
}

// Returns the last lock to have begun by a reading.
fn Meter.lock_at(self, at: Int) -> Lock? { @locks.items.get(@locks_begun[at] - 1) }

// Whether any locks are to be used in the gap before the reading `next`.
fn Meter.has_locks_before(self, next: Int) -> Bool {
  not (@locks.items.is_empty()
    or (next > 0 and @steps.get(next - 1) is some(step) and step.is_set_aside()))
}
