// What the bookkeeper's figures of rollovers say about a meter's steps.
//
// A figure has two meanings, and a step may go by either:
// - It's true of the values *as they were written*. But a step lies between the readings that were
//   *kept* when those *given* for one time were combined, and a kept one may be across the meter's
//   zero from a given one. `of_steps` works out what that adds, once, as the Meter is built.
// - It's true of *the meter itself*. That may be across zero from a reading whose error reaches
//   there, which is what `hidden_by_error` gives.
//
// Away from zero neither adds anything, and a step has just the rollovers of its figure.
pub module

part lemmas/figures

import ./pump { Pump, Reading, Rollovers, Turns }

// A step's figure, which may be true of the values as they were written or of the meter itself.
pub data Figure { rollovers: Rollovers, extra_as_written: Extra = no_extra }

// How many more rollovers a step may have than its figure says.
pub data Extra { fewest: Int, most: Int }

const no_extra = Extra { fewest: 0, most: 0 }

// How many more rollovers the meter itself may have made than one reading shows.
internal data Hidden { fewest: Int, most: Int }

// Returns a step's figure. The list may stop short of the steps that have none.
pub fn figure_at(figures: [Figure?], at: Int) -> Figure? { try figures.get(at) }

// Whether a reading's error reaches across the meter's zero.
pub spec fn reaches_zero(pump: Pump, reading: Reading) -> Bool {
  reading.total.units - reading.error.units < 0
    or reading.total.units + reading.error.units >= pump.rollover.units
}

internal fn hidden_by_error(pump: Pump, reading: Reading) -> Hidden {
  claim reaches_zero(pump, reading) or result == Hidden { fewest: 0, most: 0 }

  Hidden {
    fewest: (reading.total.units - reading.error.units).floor_div(pump.rollover.units),
    most: (reading.total.units + reading.error.units).floor_div(pump.rollover.units),
  }
}

fn Figure.extra_by_either_meaning(self, pump: Pump, from: Reading, to: Reading) -> Extra {
  (start, end) = (hidden_by_error(pump, from), hidden_by_error(pump, to))
  of_meter = Extra { fewest: start.fewest - end.most, most: start.most - end.fewest }
  Extra {
    fewest: min(@extra_as_written.fewest, of_meter.fewest),
    most: max(@extra_as_written.most, of_meter.most),
  }
}

// Whether a step with `turns` rollovers makes its figure true. A meter that seems to have slipped
// back across zero didn't roll over, so 0 is true of that too.
pub spec fn allows(pump: Pump, from: Reading, to: Reading, figure: Figure?, turns: Int) -> Bool {
  said = figure else return true
  extra = said.extra_by_either_meaning(pump, from, to)
  turns <= said.rollovers + extra.most
    and (said.rollovers == 0 or turns >= said.rollovers + extra.fewest)
}

pub spec fn explains(pump: Pump, from: Reading, to: Reading, figure: Figure?, turns: Int) -> Bool {
  pump.could_turn(from, to, turns) and allows(pump, from, to, figure, turns)
}

// Returns the counts of rollovers that the pump could have made and the figure allows, if any.
pub fn explanations(pump: Pump, from: Reading, to: Reading, figure: Figure?) -> Turns? {
  claim every turns: i128 {
    explains(pump, from, to, figure, turns)
      == (result is some(found) and found.fewest <= turns <= found.most)
  }

  claim if result is some(found) { found.fewest <= found.most }

  var turns = try pump.turns(from, to)
  said = figure else return turns
  extra = said.extra_by_either_meaning(pump, from, to)
  turns.most = min(turns.most, i128(said.rollovers) + extra.most)
  if said.rollovers > 0 {
    turns.fewest = max(turns.fewest, i128(said.rollovers) + extra.fewest)
  }

  if turns.fewest > turns.most { return none }
  turns
}

spec fn are_in_order(readings: [Reading]) -> Bool {
  every j in 0..readings.size {
    every i in 0..j { readings[i].at <= readings[j].at }
  }
}

// Whether a reading's figure is on a replacement, or differs from another at its time.
pub spec fn is_bad_among(reading: Reading, readings: [Reading]) -> Bool {
  reading.rollovers is some(own)
    and (reading.is_replacement or any other in readings {
      other.at == reading.at and other.rollovers is some(figure) and figure != own
    })
}

internal fn first_bad(readings: [Reading]) -> Reading? {
  proved require are_in_order(readings)
  claim if result is some(bad) {
    readings.has(bad) and is_bad_among(bad, readings)
  } else {
    every reading in readings { not is_bad_among(reading, readings) }
  }

  var latest: Reading? = none
  for at, reading in readings {
    invariant if latest is some(last) { last.rollovers is not none and readings[..at].has(last) }
    invariant every done in readings[..at] {
      done.rollovers is none
        or (latest is some(last) and done.at <= last.at and not is_bad_among(done, readings[..at]))
    }

    if reading.rollovers is none { continue }
    if reading.is_replacement { return reading }
    if latest is some(other) and other.at == reading.at and other.rollovers != reading.rollovers {
      return reading
    }

    latest = reading
  }

  none
}

// Whether a figure on the given reading `other` may count from `one`, and is for this step.
spec fn may_span(one: Reading, other: Reading, from: Reading, to: Reading) -> Bool {
  one.at == from.at < to.at == other.at
    and one.is_replacement == from.is_replacement
    and other.rollovers is not none
}

// Whether a given reading and a kept one can show one count with `turns` rollovers between them.
spec fn may_differ_by(pump: Pump, given: Reading, kept: Reading, turns: Int) -> Bool {
  if given.total == kept.total { turns == 0 } else { pump.could_turn(given, kept, turns) }
}

// Whether a step has a figure just if one was written for it. That has to allow for each pair of
// readings that it may go by, and for nothing more if those have the step's own totals.
spec fn is_carried(
  figure: Figure?,
  pump: Pump,
  given: [Reading],
  from: Reading,
  to: Reading,
) -> Bool {
  opaque

  carried = figure else return every one in given {
    every other in given { not may_span(one, other, from, to) }
  }

  (any other in given {
    from.at < to.at == other.at and other.rollovers == carried.rollovers
  })
    and (every one in given {
      every other in given {
        if may_span(one, other, from, to) {
          carried.extra_as_written.covers(pump, one, other, from, to)
        }
      }
    })
    and (carried.extra_as_written == no_extra or any one in given {
      any other in given {
        may_span(one, other, from, to) and (one.total != from.total or other.total != to.total)
      }
    })
}

// Whether the extra allows for a figure that counts from the given reading `one` to `other`.
spec fn Extra.covers(
  self,
  pump: Pump,
  one: Reading,
  other: Reading,
  from: Reading,
  to: Reading,
) -> Bool {
  every start: i128 {
    every end: i128 {
      if may_differ_by(pump, one, from, start) and may_differ_by(pump, other, to, end) {
        @fewest <= end - start <= @most
      }
    }
  }
}

pub spec fn are_carried(figures: [Figure?], pump: Pump, kept: [Reading], given: [Reading]) -> Bool {
  every at in 0..kept.size - 1 {
    is_carried(figure_at(figures, at), pump, given, kept[at], kept[at + 1])
  }
}

// Returns the figure of each step between the readings that were kept when those given combined.
internal fn of_steps(pump: Pump, kept: [Reading], given: [Reading]) -> List<Figure?> {
  proved require are_in_order(kept), are_in_order(given)
  proved require every reading in given {
    any other in kept { other.at == reading.at }
  }

  claim are_carried(result, pump, kept, given)

  if given.all(reading => reading.rollovers is none) { return [] }

  var figures = List<Figure?>(), start = 0
  for at in 1..kept.size {
    invariant figures.size < at and 0 <= start <= given.size
    invariant every place, reading in given { (place < start) == (reading.at < kept[at - 1].at) }

    // Each step so far has its own figure, or none.
    invariant every done in 0..at - 1 {
      is_carried(figure_at(figures, done), pump, given, kept[done], kept[done + 1])
    }

    (from, to) = (kept[at - 1], kept[at])
    if from.at == to.at { continue }

    middle = end_of(given, start, from.at)
    end = end_of(given, middle, to.at)
    figure = of_step(pump, given[start..middle], from, given[middle..end], to)
    proof is_carried_alike(figure, pump, given[start..middle] + given[middle..end], given, from, to)
    if figure is not none {
      figures.grow_to(at - 1, none)
      figures.push(figure)
    }

    start = middle
  }

  figures
}

// Returns where the readings up to a moment end. It looks onward from `start`.
fn end_of(readings: [Reading], start: Int, moment: Moment) -> Int {
  proved require are_in_order(readings), 0 <= start <= readings.size
  proved require every at in 0..start { readings[at].at <= moment }
  claim start <= result <= readings.size
  claim every at, reading in readings { (at < result) == (reading.at <= moment) }

  var end = start
  while end < readings.size and readings[end].at <= moment { end += 1 }
  end
}

// Returns one step's figure, from the readings that were given at each end. It may count from any
// of the same meter's earlier ones, to any later one that it's written on.
fn of_step(
  pump: Pump,
  earlier: [Reading],
  from: Reading,
  later: [Reading],
  to: Reading,
) -> Figure? {
  proved require from.at < to.at, every reading in earlier { reading.at == from.at }
  proved require every reading in later { reading.at == to.at }
  claim is_carried(result, pump, earlier + later, from, to)

  rollovers = try later.first_where(reading => reading.rollovers is not none)?.rollovers
  start = try crossings_of_any(
    pump,
    earlier,
    from,
    reading => reading.is_replacement == from.is_replacement,
  )
  end = try crossings_of_any(pump, later, to, reading => reading.rollovers is not none)
  Figure {
    rollovers,
    extra_as_written: Extra { fewest: end.fewest - start.most, most: end.most - start.fewest },
  }
}

// The rollovers from a given reading to the one that was kept for its time. A `Turns` would do, but
// its i128s make a log that's full of figures slower.
data Crossings { fewest: Int, most: Int }

const no_crossings = Crossings { fewest: 0, most: 0 }

// Returns a range that covers each given reading that the figure may go by.
fn crossings_of_any(
  pump: Pump,
  given: [Reading],
  kept: Reading,
  may_go_by: pure fn(Reading) -> Bool,
) -> Crossings? {
  claim (result is not none) == any reading in given { may_go_by(reading) }
  claim every reading in given {
    every turns: i128 {
      if may_go_by(reading) and may_differ_by(pump, reading, kept, turns) {
        result is some(found) and found.fewest <= turns <= found.most
      }
    }
  }

  claim (result else no_crossings) == no_crossings
    or any reading in given { may_go_by(reading) and reading.total != kept.total }

  var range: Crossings? = none
  for reading in given {
    if not may_go_by(reading) { continue }
    own = crossings_of_one(pump, reading, kept)
    so_far = range else own
    range = Crossings { fewest: min(so_far.fewest, own.fewest), most: max(so_far.most, own.most) }
  }

  range
}

// If the two readings contradict each other, it may be either way round the meter.
fn crossings_of_one(pump: Pump, given: Reading, kept: Reading) -> Crossings {
  claim every turns: i128 {
    if may_differ_by(pump, given, kept, turns) { result.fewest <= turns <= result.most }
  }

  if given.total == kept.total { return no_crossings }
  if pump.turns(given, kept) is some(turns) {
    return Crossings { fewest: Int(turns.fewest), most: Int(turns.most) }
  }

  if kept.total < given.total {
    Crossings { fewest: 0, most: 1 }
  } else {
    Crossings { fewest: -1, most: 0 }
  }
}
