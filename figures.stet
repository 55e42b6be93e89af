// What the bookkeeper's figures of rollovers say about a meter's steps.
pub module

part lemmas/figures

import ./pump { Pump, Reading, Rollovers, Turns }

// A figure may count between two readings as they were written. A step lies between combined
// readings, which may be across the meter's zero from those, and so has `shift` more rollovers.
pub data Figure { rollovers: Rollovers, shift: Shift = no_shift }

pub data Shift { fewest: Int, most: Int }

const no_shift = Shift { fewest: 0, most: 0 }

// Returns a step's figure. The list may stop short of the steps that have none.
pub fn figure_at(figures: [Figure?], at: Int) -> Figure? { try figures.get(at) }

// Whether a reading's error reaches across the meter's zero.
pub spec fn reaches_zero(pump: Pump, reading: Reading) -> Bool {
  reading.total.units - reading.error.units < 0
    or reading.total.units + reading.error.units >= pump.rollover.units
}

// Returns how many more rollovers the meter itself may have made than a reading shows.
internal fn unseen(pump: Pump, reading: Reading) -> Shift {
  claim reaches_zero(pump, reading) or result == no_shift

  Shift {
    fewest: (reading.total.units - reading.error.units).floor_div(pump.rollover.units),
    most: (reading.total.units + reading.error.units).floor_div(pump.rollover.units),
  }
}

// Returns how many more rollovers a step may have than its figure, whether that's true of the
// values as they were written or of the meter itself.
fn Figure.either_shift(self, pump: Pump, from: Reading, to: Reading) -> Shift {
  (start, end) = (unseen(pump, from), unseen(pump, to))
  Shift {
    fewest: min(@shift.fewest, start.fewest - end.most),
    most: max(@shift.most, start.most - end.fewest),
  }
}

// Whether a step with `turns` rollovers makes its figure true. A meter that seems to have slipped
// back across zero didn't roll over, so 0 is true of that too.
pub spec fn allows(pump: Pump, from: Reading, to: Reading, figure: Figure?, turns: Int) -> Bool {
  given = figure else return true
  more = given.either_shift(pump, from, to)
  turns <= given.rollovers + more.most
    and (given.rollovers == 0 or turns >= given.rollovers + more.fewest)
}

pub spec fn explains(pump: Pump, from: Reading, to: Reading, figure: Figure?, turns: Int) -> Bool {
  pump.could_turn(from, to, turns) and allows(pump, from, to, figure, turns)
}

// Returns the counts of rollovers that the pump could have made and the figure allows, if any.
pub fn explanations(pump: Pump, from: Reading, to: Reading, figure: Figure?) -> Turns? {
  claim every turns: i128 {
    explains(pump, from, to, figure, turns)
      == (result is some(found) and found.fewest <= turns <= found.most)
  }

  claim if result is some(found) { found.fewest <= found.most }

  var turns = try pump.turns(from, to)
  given = figure else return turns
  more = given.either_shift(pump, from, to)
  turns.most = min(turns.most, i128(given.rollovers) + more.most)
  if given.rollovers > 0 {
    turns.fewest = max(turns.fewest, i128(given.rollovers) + more.fewest)
  }

  if turns.fewest > turns.most { return none }
  turns
}

spec fn are_in_order(readings: [Reading]) -> Bool {
  every j in 0..readings.size {
    every i in 0..j { readings[i].at <= readings[j].at }
  }
}

// Whether a reading's figure is on a replacement, or differs from another at its time.
pub spec fn is_bad_among(reading: Reading, readings: [Reading]) -> Bool {
  reading.rollovers is some(own)
    and (reading.is_replacement or any other in readings {
      other.at == reading.at and other.rollovers is some(figure) and figure != own
    })
}

internal fn first_bad(readings: [Reading]) -> Reading? {
  proved require are_in_order(readings)
  claim if result is some(bad) {
    readings.has(bad) and is_bad_among(bad, readings)
  } else {
    every reading in readings { not is_bad_among(reading, readings) }
  }

  var latest: Reading? = none
  for at, reading in readings {
    invariant if latest is some(last) { last.rollovers is not none and readings[..at].has(last) }
    invariant every done in readings[..at] {
      done.rollovers is none
        or (latest is some(last) and done.at <= last.at and not is_bad_among(done, readings[..at]))
    }

    if reading.rollovers is none { continue }
    if reading.is_replacement { return reading }
    if latest is some(other) and other.at == reading.at and other.rollovers != reading.rollovers {
      return reading
    }

    latest = reading
  }

  none
}

// Whether a figure on the given reading `other` may count from `one`, and is for this step.
spec fn may_span(one: Reading, other: Reading, from: Reading, to: Reading) -> Bool {
  one.at == from.at < to.at == other.at
    and one.is_replacement == from.is_replacement
    and other.rollovers is not none
}

// Whether a given reading and a kept one can show one count with `turns` rollovers between them.
spec fn may_differ_by(pump: Pump, given: Reading, kept: Reading, turns: Int) -> Bool {
  if given.total == kept.total { turns == 0 } else { pump.could_turn(given, kept, turns) }
}

// Whether a step has a figure just if one was written for it. That has to allow for each pair of
// readings that it may go by, and for nothing more if those have the step's own totals.
spec fn is_carried(
  figure: Figure?,
  pump: Pump,
  given: [Reading],
  from: Reading,
  to: Reading,
) -> Bool {
  opaque

  carried = figure else return every one in given {
    every other in given { not may_span(one, other, from, to) }
  }

  (any other in given {
    from.at < to.at == other.at and other.rollovers == carried.rollovers
  })
    and (every one in given {
      every other in given {
        if may_span(one, other, from, to) { carried.shift.covers(pump, one, other, from, to) }
      }
    })
    and (carried.shift == no_shift or any one in given {
      any other in given {
        may_span(one, other, from, to) and (one.total != from.total or other.total != to.total)
      }
    })
}

spec fn Shift.covers(
  self,
  pump: Pump,
  one: Reading,
  other: Reading,
  from: Reading,
  to: Reading,
) -> Bool {
  every start: i128 {
    every end: i128 {
      if may_differ_by(pump, one, from, start) and may_differ_by(pump, other, to, end) {
        @fewest <= end - start <= @most
      }
    }
  }
}

pub spec fn are_carried(figures: [Figure?], pump: Pump, kept: [Reading], given: [Reading]) -> Bool {
  every at in 0..kept.size - 1 {
    is_carried(figure_at(figures, at), pump, given, kept[at], kept[at + 1])
  }
}

// Returns the figure of each step between the readings that were kept when those given combined.
internal fn of_steps(pump: Pump, kept: [Reading], given: [Reading]) -> List<Figure?> {
  proved require are_in_order(kept), are_in_order(given)
  proved require every reading in given {
    any other in kept { other.at == reading.at }
  }

  claim are_carried(result, pump, kept, given)

  if given.all(reading => reading.rollovers is none) { return [] }

  var figures = List<Figure?>(), start = 0
  for at in 1..kept.size {
    invariant figures.size < at and 0 <= start <= given.size
    invariant every place, reading in given { (place < start) == (reading.at < kept[at - 1].at) }

    // Each step so far has its own figure, or none.
    invariant every done in 0..at - 1 {
      is_carried(figure_at(figures, done), pump, given, kept[done], kept[done + 1])
    }

    (from, to) = (kept[at - 1], kept[at])
    if from.at == to.at { continue }

    middle = end_of(given, start, from.at)
    end = end_of(given, middle, to.at)
    figure = between(pump, given[start..middle], from, given[middle..end], to)
    proof is_carried_alike(figure, pump, given[start..middle] + given[middle..end], given, from, to)
    if figure is not none {
      figures.grow_to(at - 1, none)
      figures.push(figure)
    }

    start = middle
  }

  figures
}

// Returns where the readings up to a moment end. It looks onward from `start`.
fn end_of(readings: [Reading], start: Int, moment: Moment) -> Int {
  proved require are_in_order(readings), 0 <= start <= readings.size
  proved require every at in 0..start { readings[at].at <= moment }
  claim start <= result <= readings.size
  claim every at, reading in readings { (at < result) == (reading.at <= moment) }

  var end = start
  while end < readings.size and readings[end].at <= moment { end += 1 }
  end
}

// Returns one step's figure, from the readings that were given at each end. It may count from any
// of the same meter's earlier ones, to any later one that it's written on.
fn between(
  pump: Pump,
  earlier: [Reading],
  from: Reading,
  later: [Reading],
  to: Reading,
) -> Figure? {
  proved require from.at < to.at, every reading in earlier { reading.at == from.at }
  proved require every reading in later { reading.at == to.at }
  claim is_carried(result, pump, earlier + later, from, to)

  rollovers = try later.first_where(reading => reading.rollovers is not none)?.rollovers
  start = try shifts(pump, earlier, from, reading => reading.is_replacement == from.is_replacement)
  end = try shifts(pump, later, to, reading => reading.rollovers is not none)
  Figure {
    rollovers,
    shift: Shift { fewest: end.fewest - start.most, most: end.most - start.fewest },
  }
}

// Returns the range of the shifts of those readings that the figure may go by.
fn shifts(
  pump: Pump,
  given: [Reading],
  kept: Reading,
  may_go_by: pure fn(Reading) -> Bool,
) -> Shift? {
  claim (result is not none) == any reading in given { may_go_by(reading) }
  claim every reading in given {
    every turns: i128 {
      if may_go_by(reading) and may_differ_by(pump, reading, kept, turns) {
        result is some(found) and found.fewest <= turns <= found.most
      }
    }
  }

  claim (result else no_shift) == no_shift
    or any reading in given { may_go_by(reading) and reading.total != kept.total }

  var range: Shift? = none
  for reading in given {
    if not may_go_by(reading) { continue }
    own = shift(pump, reading, kept)
    so_far = range else own
    range = Shift { fewest: min(so_far.fewest, own.fewest), most: max(so_far.most, own.most) }
  }

  range
}

// Returns the rollovers from a given reading to one that was kept for the same time. If the two
// contradict each other, it may be either way round the meter.
fn shift(pump: Pump, given: Reading, kept: Reading) -> Shift {
  claim every turns: i128 {
    if may_differ_by(pump, given, kept, turns) { result.fewest <= turns <= result.most }
  }

  if given.total == kept.total { return no_shift }
  if pump.turns(given, kept) is some(turns) {
    return Shift { fewest: Int(turns.fewest), most: Int(turns.most) }
  }

  if kept.total < given.total {
    Shift { fewest: 0, most: 1 }
  } else {
    Shift { fewest: -1, most: 0 }
  }
}
