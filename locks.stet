// The times when a pump was locked, and the time that they leave for it to run.
pub module

import ./pump { Reading }

// The pump moved no fuel from one time until the other.
pub data Lock { from: Moment, until: Moment } where from < until

// Whether any of the locks takes in the microsecond that starts at `micros`.
pub spec fn is_locked(locks: [Lock], micros: Int) -> Bool {
  any lock in locks { lock.from.micros() <= micros < lock.until.micros() }
}

pub type Locks {
  pub readonly items: List<Lock>,  // In order of time, and joined where they overlap or touch.
  stops: List<Moment>,             // What `clock` shows during each.
}
  claim are_apart(@items)
  claim @stops.size == @items.size
  claim @items.is_empty() or @stops[0] == @items[0].from
  claim every at in 1..@stops.size {
    @stops[at] - @stops[at - 1] == @items[at].from - @items[at - 1].until
  }
  claim every at, stop in @stops { stop <= @items[at].from }

spec fn are_apart(locks: [Lock]) -> Bool {
  every j in 0..locks.size {
    every i in 0..j { locks[i].until < locks[j].from }
  }
}

// The locks may come in any order, and may overlap, touch or repeat.
pub fn Locks.new(unsorted: [Lock]) -> Locks {
  claim every micros: Int {
    is_locked(result.items, micros) == is_locked(unsorted, micros)
  }

  Locks.of_joined(joined(in_order(unsorted)))
}

fn in_order(locks: [Lock]) -> List<Lock> {
  claim is_permutation(result, locks) and is_by_time(result)

  locks.sorted_by(lock => (lock.from, lock.until))
}

spec fn is_by_time(locks: [Lock]) -> Bool {
  every j in 0..locks.size {
    every i in 0..j { locks[i].from <= locks[j].from }
  }
}

fn joined(sorted: [Lock]) -> List<Lock> {
  proved require is_by_time(sorted)
  claim are_apart(result)
  claim every micros: Int { is_locked(result, micros) == is_locked(sorted, micros) }

  var kept = List<Lock>()
  for at, lock in sorted {
    invariant every each_lock in kept { at > 0 and each_lock.from <= sorted[at - 1].from }

    // Joining locks neither adds locked time nor loses any.
    invariant every micros: Int { is_locked(kept, micros) == is_locked(sorted[..at], micros) }

    if kept.last() is some(last) and lock.from <= last.until {
      kept[kept.size - 1] = Lock { from: last.from, until: max(last.until, lock.until) }
    } else {
      kept.push(lock)
    }
  }

  kept
}

fn Locks.of_joined(take items: List<Lock>) -> Locks {
  proved require are_apart(items)
  claim result.items == old items

  var stops = List<Moment>()
  for at, lock in items {
    invariant every done, stop in stops { stop <= items[done].from }

    stops.push(if at == 0 { lock.from } else { stops[at - 1] + (lock.from - items[at - 1].until) })
  }

  Locks { items, stops }
}

// Returns what a clock would show at a moment if it had stood still during each lock. A pump's top
// flow applies to the time that passes on this clock.
pub fn Locks.clock(self, moment: Moment) -> Moment { @clock_after(@begun_by(moment), moment) }

// Returns the same with a shorter search, if from `fewest` to `most` locks have begun by then.
internal fn Locks.clock_among(self, fewest: Int, most: Int, moment: Moment) -> Moment {
  proved require 0 <= fewest <= @begun_by(moment) <= most <= @items.size
  claim result == @clock(moment)

  begun = fewest + @items[fewest..most].partition_point(lock => lock.from <= moment)
  @clock_after(begun, moment)
}

fn Locks.clock_after(self, begun: Int, moment: Moment) -> Moment {
  if begun == 0 { return moment }
  @stops[begun - 1] + max(moment - @items[begun - 1].until, 0s)
}

// Returns a reading with its time on that clock.
pub fn Locks.retime(self, reading: Reading) -> Reading {
  Reading { ..reading, at: @clock(reading.at) }
}

// The clock never runs backward, or faster than time does.
pub proof fn clock_keeps_pace(locks: Locks, from: Moment, to: Moment) {
  require from <= to
  claim 0s <= locks.unlocked(from, to) <= to - from

  decreases to.micros() - from.micros()

  if from < to {
    clock_keeps_pace(locks, from, to - 1us)

    // The last microsecond adds one or none.
    clock_ticks(locks, to - 1us, to)
  }
}

// The clock runs during just those microseconds that no lock takes in.
pub proof fn clock_ticks(locks: Locks, moment: Moment, next: Moment) {
  require next.micros() == moment.micros() + 1
  claim locks.unlocked(moment, next)
    == if is_locked(locks.items, moment.micros()) { 0us } else { 1us }
}

// The order that the locks are given in makes no difference.
pub proof fn order_is_ignored(one: [Lock], other: [Lock]) {
  require is_permutation(one, other)
  claim Locks.new(one) == Locks.new(other)

  prove in_order(one) == in_order(other)
}

pub fn Locks.unlocked(self, from: Moment, to: Moment) -> Duration { @clock(to) - @clock(from) }

// Whether the pump was locked all the way from one time to another, which may be the same.
pub fn Locks.take_in(self, from: Moment, to: Moment) -> Bool {
  require from <= to
  claim result == any lock in @items { lock.from <= from and to <= lock.until }

  @items.get(@begun_by(from) - 1) is some(latest) and to <= latest.until
}

// The clock stands still from one time to a later one just if one lock takes in both.
pub proof fn clock_stops(locks: Locks, from: Moment, to: Moment) {
  require from < to
  claim (locks.clock(from) == locks.clock(to)) == locks.take_in(from, to)

  if not locks.take_in(from, to) {
    // It runs for the first microsecond after the lock at `from`, if there is one.
    spec opens = max(from, locks.items.get(locks.begun_by(from) - 1)?.until else from)
    clock_keeps_pace(locks, from, opens)    // It doesn't go back before then,
    clock_ticks(locks, opens, opens + 1us)  // and then it moves on.
    clock_keeps_pace(locks, opens + 1us, to)
  }
}

internal fn Locks.begun_by(self, moment: Moment) -> Int {
  claim 0 <= result <= @items.size
  claim every at, lock in @items { (at < result) == (lock.from <= moment) }

  @items.partition_point(lock => lock.from <= moment)
}
