// Finds the stretches in which a pump had no unlocked time, and so moved nothing. The claims call
// that `has_no_time`, and the two `finds_no_time` functions work it out.
part of meter

// Whether there's no unlocked time from one moment to another. All the time in a step that's not
// used counts as unlocked.
pub spec fn Meter.has_no_time(self, from: Moment, to: Moment) -> Bool {
  from <= to and @locks.clock(from) == @locks.clock(to) and every at, step in @steps {
    not step.is_set_aside() or max(from, @readings[at].at) >= min(to, @readings[at + 1].at)
  }
}

// Whether there's no unlocked time between a reading and a moment, before or after it.
pub spec fn Meter.is_beside(self, reading: Reading, moment: Moment) -> Bool {
  @has_no_time(min(reading.at, moment), max(reading.at, moment))
}

fn Meter.finds_no_time(self, from: Moment, to: Moment) -> Bool {
  proved require from <= to
  claim result == @has_no_time(from, to)

  if from == to { return true }

  proof locks.clock_stops(@locks, from, to)
  if not @locks.take_in(from, to) { return false }

  ended = @unused.partition_point(at => @times[at + 1] <= from)
  prove every place, at in @unused { (place < ended) == (@times[at + 1] <= from) }
  ended == @unused.size or to <= @times[@unused[ended]]
}

// The same between the reading `at`, if there is one, and a moment in the gap on either side of it.
// Only that reading's lock can take in both, so this needs no search.
fn Meter.finds_no_time_beside(self, at: Int, moment: Moment) -> Bool {
  proved require @is_in_gap(at, moment, moment) or @is_in_gap(at + 1, moment, moment)
  claim result == (0 <= at < @readings.size and @is_beside(@readings[at], moment))

  time = @times.get(at) else return false
  if time == moment { return true }
  if @locks.items.is_empty() { return false }  // This only saves time, but most logs have none.

  proof locks.clock_stops(@locks, min(time, moment), max(time, moment))
  lock = @locks.items.get(@locks_begun[at] - 1) else return false
  time <= lock.until
    and lock.from <= moment <= lock.until
    and @has_locks_before(if moment < time { at } else { at + 1 })
}

// Whether any locks are to be used in the gap before the reading `next`.
fn Meter.has_locks_before(self, next: Int) -> Bool {
  not (@locks.items.is_empty()
    or (next > 0 and @steps.get(next - 1) is some(step) and step.is_set_aside()))
}
