// A pump, and what two readings of its meter say about rollover.
pub module

part lemmas/pump

import ./amounts { Litres, Nanolitres, Percent, million }

pub type Rollover = Litres where it > 0

pub data Pump {
  name: Text,
  top_flow: Litres,    // The most that it can move in a minute.
  rollover: Rollover,  // The meter shows 0 in place of this.
  // How far the fuel moved may be from the count, as a share of the count.
  drift: Percent = 0,
}

// An Int would make each Reading a quarter larger, and a long log slower.
pub type Rollovers = u32 where it <= 1_000_000

// A meter's running total. `error` bounds the reading alone, such as a last digit that's left off.
pub data Reading {
  at: Moment,
  total: Litres,
  error: Litres = 0,
  // It's the first reading of a new meter. Any other at that very time is of the old one.
  is_replacement: Bool = false,
  // How many times the meter rolled over since the last earlier time that it was read, if that's
  // known. It may be true of the meter itself, or of the two totals as they're given.
  rollovers: Rollovers? = none,
}

// How many times a meter may have rolled over. It's -1 if the error in two readings either side of
// zero makes the meter seem to have slipped back across it.
pub data Turns { fewest: i128, most: i128 }

pub fn Pump.can_show(self, total: Litres) -> Bool { total < @rollover }

// Returns the most that the pump can move between two times. Each end is rounded, and not their
// difference, so that the answers for two stretches add up to the answer for both.
pub fn Pump.flat_out(self, from: Moment, to: Moment) -> Nanolitres {
  claim (result - 1) * 60 < @sixty_times_flat_out(from, to) < (result + 1) * 60

  @flat_out_since_epoch(to) - @flat_out_since_epoch(from)
}

fn Pump.flat_out_since_epoch(self, moment: Moment) -> Nanolitres {
  (i128(@top_flow.units) * moment.micros()).floor_div(60)
}

// Millilitres a minute, times microseconds, are sixtieths of a nanolitre.
pub spec fn Pump.sixty_times_flat_out(self, from: Moment, to: Moment) -> Int {
  @top_flow.units * (to.micros() - from.micros())
}

// Returns the most millilitres that the meter can count between two times. That's more than the
// pump can move, since the meter may run fast.
pub fn Pump.most_counted(self, from: Moment, to: Moment) -> i128 {
  spec unit = 60 * (million - @drift.units)
  claim result * unit <= @sixty_times_flat_out(from, to) < (result + 1) * unit

  micros = i128(to.micros()) - from.micros()
  (@top_flow.units * micros).floor_div(60 * (million - @drift.units))
}

// Whether the meter could have rolled over `turns` times between two readings: it wasn't
// replaced, it didn't run backward, and the pump had time to move the least fuel that such a count
// could stand for.
pub spec fn Pump.could_turn(self, from: Reading, to: Reading, turns: Int) -> Bool {
  count = to.total.units - from.total.units + turns * @rollover.units
  error = from.error.units + to.error.units
  not to.is_replacement
    and count + error >= 0
    and 60 * (count - error) * (million - @drift.units) <= @sixty_times_flat_out(from.at, to.at)
}

// The least fuel that two readings of one meter could stand for, with any count of rollovers.
pub spec fn Pump.sixty_times_least_moved(self, from: Reading, to: Reading) -> Int {
  error = from.error.units + to.error.units
  count = (to.total.units - from.total.units + error).floor_mod(@rollover.units) - error
  60 * (count - error) * (million - @drift.units)
}

// Returns none if no count of rollovers explains the readings.
pub fn Pump.turns(self, from: Reading, to: Reading) -> Turns? {
  claim every turns: i128 {
    @could_turn(from, to, turns) == (result is some(found) and found.fewest <= turns <= found.most)
  }

  claim if result is some(found) { found.fewest <= found.most }

  if to.is_replacement { return none }

  change = i128(to.total.units) - from.total.units
  error = i128(from.error.units) + to.error.units
  fewest = -(change + error).floor_div(@rollover.units)
  reach = @most_counted(from.at, to.at)
  most = (reach + error - change).floor_div(@rollover.units)
  prove every turns: i128 { @could_turn(from, to, turns) == (fewest <= turns <= most) } by {
    spec count = change + turns * @rollover.units
    prove (count - error <= reach)
      == (60 * (count - error) * (million - @drift.units) <= @sixty_times_flat_out(from.at, to.at))
  }

  if fewest > most { return none }
  Turns { fewest, most }
}

// Whether a reading is within its error of a count of nanolitres, after any number of rollovers.
pub spec fn Pump.could_show(self, reading: Reading, count: Int) -> Bool {
  @shows(reading, @turns_until(reading, count), count)
}

spec fn Pump.shows(self, reading: Reading, turns: Int, count: Int) -> Bool {
  shown = reading.total.units + turns * @rollover.units
  (shown - reading.error.units) * million <= count <= (shown + reading.error.units) * million
}

// The most rollovers that leave the low end of a reading no higher than a count.
spec fn Pump.turns_until(self, reading: Reading, count: Int) -> Int {
  past = count - (reading.total.units - reading.error.units) * 1_000_000
  past.floor_div(@rollover.units * 1_000_000)
}

// Returns one reading that says what two at the same time say together, even if they lie either
// side of the rollover. It's none if they contradict each other, agree in more than one way, or are
// of different meters.
pub fn Pump.combine(self, one: Reading, other: Reading) -> Reading? {
  require one.at == other.at
  claim if result is some(both) {
    both.at == one.at and both.error <= one.error and both.error <= other.error
  }

  claim if result is some(both) {
    not (one.is_replacement or other.is_replacement or both.is_replacement)
  }

  claim if result is some(both) {
    every count: i128 {
      if @could_show(one, count) and @could_show(other, count) { @could_show(both, count) }
    }
  }

  if one.is_replacement { return none }
  turns = try @turns(one, other)
  if turns.fewest < turns.most { return none }

  unrolled = other.total.units + turns.fewest * @rollover.units
  low = max(i128(one.total.units) - one.error.units, unrolled - other.error.units)
  high = min(i128(one.total.units) + one.error.units, unrolled + other.error.units)
  middle = (low + high).floor_div(2)  // Rounding it down may add a millilitre to the low end.
  both = Reading {
    at: one.at,
    total: Litres.units(Int(middle.floor_mod(@rollover.units))),
    error: Litres.units(Int(high - middle)),
  }

  prove every count: i128 {
    if @could_show(one, count) and @could_show(other, count) { @could_show(both, count) }
  } by {
    spec (first, second) = (@turns_until(one, count), @turns_until(other, count))

    // A count that both show explains the step between them, which has only one explanation.
    prove @could_turn(one, other, second - first)
    prove second - first == turns.fewest
    is_shown(self, both, first + middle.floor_div(@rollover.units), count)
  }

  both
}
