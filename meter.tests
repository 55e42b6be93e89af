import ./amounts { Litres, litre }
import ./pump { Rollovers, Turns }
import ./samples { diesel, minute, reading_at, replacement_at, straying_meter }

fn lock(from: Int, until: Int) -> Lock { Lock { from: minute(from), until: minute(until) } }

// What diesel's meter shows when it has counted this many litres.
fn wrapped(count: Int) -> Litres { Litres(count.floor_mod(10_000)) }

fn meter_of(
  pump: Pump,
  readings: [(Int, Litres)],
  error: Litres = 0,
  locked: [(Int, Int)] = [],
) -> Meter {
  Meter.new(
    pump,
    readings.map(((at, total)) => reading_at(at, total, error)),
    locked.map(((from, until)) => lock(from, until)),
  )
}

fn Meter.shown(self, from: Int, to: Int) -> Text { "{@moved(minute(from), minute(to))}" }

// A reading that's `off` litres from the count, with an error of that much and `spare` more.
type Off = Int where -200 <= it <= 200
type Spare = Int where 0 <= it <= 300
data Glance { off: Off, spare: Spare }
type Glances = List<Glance> where it.size > 0

fn Glance.reading(self, at: Int, count: Int) -> Reading {
  reading_at(at, wrapped(count + @off), Litres(@off.abs() + @spare))
}

// ---- Steps, and the time between readings

test "readings in any order add up across a rollover" {
  meter = meter_of(diesel, [(120, 1500), (0, 9000), (60, 9900)])
  expect meter.shown(0, 120) == "2500.0 to 2500.0 L"
  expect meter.shown(60, 120) == "1600.0 to 1600.0 L"
}

test "the error in readings doesn't build up, but drift does" {
  meter = meter_of(Pump { ..diesel, drift: 1 }, [(0, 0), (60, 1000), (120, 2000), (180, 3000)], 1)
  expect meter.shown(0, 60) == "988.0 to 1012.1 L"
  expect meter.shown(0, 180) == "2968.0 to 3032.1 L"
}

test "between readings, the top flow limits when the fuel was moved" {
  meter = meter_of(diesel, [(0, 0), (60, 2000), (120, 2100)])
  expect meter.shown(0, 10) == "0.0 to 500.0 L"
  expect meter.shown(5, 55) == "1500.0 to 2000.0 L"
  expect meter.shown(10, 90) == "1500.0 to 2100.0 L"
}

test "outside its readings, a pump may have run flat out" {
  expect meter_of(diesel, [(0, 0), (60, 100)]).shown(-1, 62) == "100.0 to 250.0 L"
  expect meter_of(diesel, []).shown(0, 2) == "0.0 to 100.0 L"
}

test "a meter that's reset with no entry may have run flat out, in that step and the next" {
  meter = meter_of(diesel, [(0, 5000), (10, 20), (20, 120), (30, 220)])
  expect meter.shown(0, 30) == "100.0 to 1100.0 L"
}

test "a reading that the meter can't show is refused" {
  expect meter_of(diesel, [(0, 10_000)]) fails PastRollover { pump: "diesel", .. }
}

test "between two readings that can't both be right, some step isn't counted" (seed: u64) {
  (pump, readings) = straying_meter(seed)
  meter = Meter.new(pump, readings)
  for last, to in meter.readings {
    for first, from in meter.readings[..last] {
      if pump.turns(from, to) is none {
        expect meter.steps[first..last].any(step => step is not :counted(_))
      }
    }
  }
}

// ---- Readings at one time

test "two readings at one time narrow each other, in either order" {
  (one, other) = each((56, 58), (58, 56))
  meter = meter_of(diesel, [(0, 0), (60, Litres(one)), (60, Litres(other)), (120, 100)], 1)
  expect meter.shown(0, 60) == "56.0 to 58.0 L"
  expect meter.shown(60, 120) == "42.0 to 44.0 L"
}

test "a rough reading doesn't reconcile two others that contradict each other" {
  meter =
    Meter.new(diesel, [reading_at(0, 1000, 1), reading_at(0, 900, 200), reading_at(0, 800, 1)])
  expect meter.steps.has(:impossible)
}

test "honest readings at two times show as much as any two of them, and hold the truth" (
  early: Glances,
  late: Glances,
) {
  start = each(5000, 9000, 10_000)  // Either end may be at the rollover.
  opening = early.map(glance => glance.reading(0, start))
  closing = late.map(glance => glance.reading(60, start + 1000))
  moved = Meter.new(diesel, opening + closing).moved(minute(0), minute(60))
  expect moved.low <= 1000 * litre <= moved.high
  for first in opening {
    for last in closing {
      alone = Meter.new(diesel, [first, last]).moved(minute(0), minute(60))
      expect alone.low <= moved.low and moved.high <= alone.high
    }
  }
}

test "no step to or from a time is counted if its readings can't all be right" (
  guesses: List<(Off, Spare)>,
) {
  count = each(5000, 10_000)
  readings = [reading_at(0, wrapped(count - 1000), 1), reading_at(120, wrapped(count + 1000), 1)]
    + guesses.map(((off, error)) => reading_at(60, wrapped(count + off), Litres(error)))
  agree = guesses.all(one => guesses.all(other => one.0 - other.0 <= one.1 + other.1))
  steps = Meter.new(diesel, readings).steps
  expect steps.all(step => (step is :counted(_)) == agree)
}

type Hour = Int where 0 <= it <= 5

test "giving a reading again changes nothing, even if it's a slip" (
  entries: List<(Hour, u16, Spare)>,
) {
  readings =
    entries.map(((hour, total, error)) => reading_at(60 * hour, wrapped(Int(total)), Litres(error)))
  once = Meter.new(diesel, readings)
  for reading in readings { expect Meter.new(diesel, readings + [reading]) == once }
}

// ---- Locks

test "only unlocked time leaves room for a rollover" {
  readings: List<(Int, Litres)> = [(0, 100), (1000, 100)]
  expect meter_of(diesel, readings, locked: [(0, 801)]).steps == [:counted(0)]
  expect meter_of(diesel, readings, locked: [(0, 800)]).shown(0, 1000) == "0.0 to 10000.0 L"
}

test "between readings and outside them, no fuel is moved during a lock" {
  meter = meter_of(diesel, [(0, 0), (60, 900)], locked: [(-9, -1), (10, 50), (62, 99)])
  expect meter.shown(10, 50) == "0.0 to 0.0 L"
  expect meter.shown(0, 30) == "400.0 to 500.0 L"
  expect meter.shown(-9, 99) == "900.0 to 1050.0 L"
}

test "a step that's not used ignores its locks, and the next one that's used keeps them" {
  meter = meter_of(diesel, [(0, 0), (10, 100), (20, 100), (30, 100)], locked: [(0, 30)])
  expect meter.steps == [:impossible, :beside_impossible, :counted(0)]
  expect meter.shown(0, 30) == "0.0 to 1000.0 L"
  expect meter.shown(2, 4) == "0.0 to 100.0 L" and meter.shown(18, 25) == "0.0 to 100.0 L"
}

test "a rough reading doesn't hide fuel that was counted during a lock" {
  readings = [reading_at(0, 0), reading_at(10, 50, 50), reading_at(20, 100)]
  meter = Meter.new(diesel, readings, [lock(0, 19)])
  expect meter.steps == [:contradicted, :contradicted]

  // As in any step that's not used, each is widened by the rough reading's error.
  expect meter.shown(0, 20) == "-100.0 to 1100.0 L"
}

type Minute = Int where -60 <= it <= 90
type Minutes = Int where 1 <= it <= 9

test "a meter that surely counted more than its locks leave time for has a step that isn't counted" (
  seed: u64,
  locked: List<(Minute, Minutes)>,
) {
  (pump, readings) = straying_meter(seed)
  start = readings[0].at
  locks =
    locked.map(((at, length)) => Lock { from: start + at * 1m, until: start + (at + length) * 1m })
  meter = Meter.new(pump, readings, locks)
  for last, to in meter.readings {
    for first, from in meter.readings[..last] {
      var open = 0m
      for passed in 0..(to.at - from.at) / 1m {
        if not locks.any(lock => lock.from <= from.at + passed * 1m < lock.until) { open += 1m }
      }

      if pump.turns(from, Reading { ..to, at: from.at + open }) is none {
        expect meter.steps[first..last].any(step => step is not :counted(_))
      }
    }
  }
}

test "a locked period adds nothing, unless it takes in some of a step that's not used" {
  readings: List<(Int, Litres)> = [(0, 0), (10, 5), (20, 0), (30, 100), (40, 100), (50, 100)]
  meter = meter_of(diesel, readings, 10, locked: [(-5, 55)])
  expect meter.steps
    == [:counted(0), :beside_impossible, :impossible, :beside_impossible, :counted(0)]

  (from, to) = each((-5, 10), (0, 10), (5, 10), (20, 20), (40, 55))
  expect meter.shown(from, to) == "0.0 to 0.0 L"
  expect meter.shown(0, 11) == "-15.0 to 75.0 L" and meter.shown(39, 40) == "-20.0 to 70.0 L"
}

test "of several readings during a lock, the nearest inside the period is used, or else outside" {
  readings = [
    reading_at(0, 0, 8),
    reading_at(10, 0, 4),
    reading_at(60, 900, 2),
    reading_at(70, 900, 1),
  ]
  locks = [lock(-5, 15), lock(55, 75)]
  meter = Meter.new(diesel, readings, locks)
  expect meter.shown(each(5, 10, 15), each(55, 60, 65)) == "894.0 to 906.0 L"
  expect meter.shown(0, 75) == "891.0 to 909.0 L"
}

test "a rough reading during a lock doesn't widen what a good one after it shows" {
  readings = [reading_at(0, 0, 500), reading_at(11, 0), reading_at(60, 900)]
  meter = Meter.new(diesel, readings, [lock(0, 10)])
  expect meter.shown(5, 60) == "900.0 to 950.0 L"
}

test "a lock doesn't bring a reading any nearer across a step that's not used" {
  readings: List<(Int, Litres)> = [(0, 500), (10, 0), (20, 100), (30, 200), (40, 300)]
  meter = meter_of(diesel, readings, 1, locked: [(15, 25), (38, 45)])
  expect meter.steps == [:impossible, :beside_impossible, :counted(0), :counted(0)]
  expect meter.shown(25, 38) == "198.0 to 202.0 L" and meter.shown(19, 38) == "198.0 to 252.0 L"
}

// ---- Replacements

test "a reading at the very time of a replacement is the old meter's, even if the two agree" {
  meter = Meter.new(diesel, [
    reading_at(20, 300, 1),
    replacement_at(10, 101, 2),
    reading_at(10, 100, 4),
    reading_at(0, 0, 8),
  ])
  expect meter.steps == [:counted(0), :replaced, :counted(0)]
  expect meter.shown(0, 20) == "284.0 to 314.0 L"

  // Each meter's error only counts with its own count.
  expect meter.shown(0, 10) == "88.0 to 112.0 L" and meter.shown(10, 20) == "196.0 to 202.0 L"
}

test "between two meters a pump may have done anything up to its top flow while unlocked" {
  readings = [reading_at(0, 9900, 5), replacement_at(10, 0, 5), replacement_at(20, 70, 5)]
  meter = Meter.new(Pump { ..diesel, drift: 20 }, readings, [lock(2, 8)])
  expect meter.steps == [:replaced, :replaced]
  expect meter.shown(0, 20) == "0.0 to 700.0 L" and meter.shown(1, 8) == "0.0 to 50.0 L"
}

test "a replacement keeps its locks beside an impossible step, and sets no other step aside" {
  readings = [reading_at(0, 500), reading_at(10, 400), replacement_at(20, 0), reading_at(30, 100)]
  meter = Meter.new(diesel, readings, [lock(0, 19)])
  expect meter.steps == [:impossible, :replaced, :counted(0)]
  expect meter.shown(0, 30) == "100.0 to 650.0 L" and meter.shown(11, 19) == "0.0 to 0.0 L"
}

test "readings on each side of a replacement never contradict each other" {
  readings = [
    reading_at(0, 1000),
    reading_at(1, 900, 200),
    replacement_at(1, 900, 200),
    reading_at(2, 800),
  ]
  expect Meter.new(diesel, readings).steps == [:counted(0), :replaced, :counted(0)]
}

test "a replacement with no reading before it is just the first reading" {
  (from, to) = each((0, 10), (0, 15), (5, 10), (10, 20), (0, 30))
  later = [reading_at(20, 100, 1)]
  (fitted, plain) = (
    Meter.new(diesel, [replacement_at(10, 0, 3)] + later),
    Meter.new(diesel, [reading_at(10, 0, 3)] + later),
  )
  expect fitted.steps == plain.steps and fitted.shown(from, to) == plain.shown(from, to)
}

test "a second replacement at one time is refused" {
  readings = [replacement_at(5, 0), reading_at(5, 3), replacement_at(5, each(0, 7))]
  expect Meter.new(diesel, readings) fails ReplacedTwice { pump: "diesel", .. }
}

test "across replacements, the range is just the sum of each meter's own and the time between" (
  errors: [Spare; 12],
  is_new: [Bool; 12],
  one: u8,
  other: u8,
) {
  pump = Pump { ..diesel, drift: 2 }
  readings = List.filled_by(12, at => Reading {
    ..reading_at(10 * at, Litres(300 * at), Litres(errors[at])),
    is_replacement: is_new[at],
  })

  (first, last) = (min(Int(one % 12), Int(other % 12)), max(Int(one % 12), Int(other % 12)))
  if first == last { return }

  var expected = Range { low: 0, high: 0 }, start = first
  for at in first..=last {
    if at < last and not is_new[at + 1] { continue }
    own = Meter.new(pump, readings[start..=at].map(each_one => Reading {
      ..each_one,
      is_replacement: false,
    }))

    if start < at {
      expected = expected.plus(own.moved(minute(10 * start), minute(10 * at)))
    }

    if at < last { expected.high += 500 * litre }
    start = at + 1
  }

  expect Meter.new(pump, readings).moved(minute(10 * first), minute(10 * last)) == expected
}

// ---- Figures of rollovers
// In 1,000 minutes the meter has time to go round five times.

test "a reading's figure settles the step to it, and has no effect on the first" {
  meter = Meter.new(diesel, [
    reading_at(2000, 300, rollovers: 2),
    reading_at(1000, 200),
    reading_at(0, 100, rollovers: 9),
  ])
  expect meter.steps == [:ambiguous(Turns { fewest: 0, most: 4 }), :counted(2)]
  expect meter.shown(1000, 2000) == "20100.0 to 20100.0 L"
}

test "a figure may be on any of the readings at one time, or on all of them" {
  (one, other) = each<(Rollovers?, Rollovers?)>((1, none), (none, 1), (1, 1))
  agreed = [
    reading_at(0, 9000),
    reading_at(1000, 99, 1, rollovers: one),
    reading_at(1000, 101, 1, rollovers: other),
  ]
  expect Meter.new(diesel, agreed).shown(0, 1000) == "1100.0 to 1100.0 L"

  at_odds = agreed.map(reading => Reading { ..reading, error: 0 })
  expect Meter.new(diesel, at_odds).steps == [:beside_impossible, :impossible]
}

test "a figure may go by its own reading, even if that's combined with one across zero" {
  below = [reading_at(0, 7000), reading_at(1000, 9990), reading_at(1000, 10, 50, rollovers: 2)]
  expect Meter.new(diesel, below).shown(0, 1000) == "12990.0 to 22990.0 L"

  above = [reading_at(0, 7000), reading_at(1000, 10), reading_at(1000, 9990, 50, rollovers: 0)]
  expect Meter.new(diesel, above).shown(0, 1000) == "3010.0 to 3010.0 L"
}

test "a figure that may go by a reading on either side of zero covers each that fits" {
  either_side = [reading_at(0, 9990), reading_at(0, 10, 50)]
  once = Meter.new(diesel, either_side + [reading_at(1000, 2990, rollovers: 1)])
  expect once.steps == [:ambiguous(Turns { fewest: 1, most: 2 })]
  expect Meter.new(diesel, either_side + [reading_at(1000, 2990, rollovers: 0)]).steps
    == [:counted(1)]

  on_both = [
    reading_at(0, 7000),
    reading_at(1000, 9990, rollovers: 1),
    reading_at(1000, 10, 50, rollovers: 1),
  ]
  expect Meter.new(diesel, on_both).shown(0, 1000) == "2990.0 to 12990.0 L"
}

test "a figure beside a replacement goes by its own meter's readings" {
  readings = [
    reading_at(0, 1),
    reading_at(1000, 9998, rollovers: 1),
    replacement_at(1000, 1),
    reading_at(2000, 4, rollovers: 2),
  ]
  meter = Meter.new(diesel, readings.map(reading => Reading { ..reading, error: 1 }))
  expect meter.steps == [:counted(1), :replaced, :counted(2)]
  expect meter.shown(0, 2000) == "39996.0 to 40004.0 L"

  at_zero = [
    reading_at(0, 0),
    reading_at(1000, 9999, rollovers: 1),
    replacement_at(1000, 0),
    reading_at(2000, 1, rollovers: 2),
  ]
  expect Meter.new(diesel, at_zero.map(reading => Reading { ..reading, error: 1 })).steps == [
    :ambiguous(Turns { fewest: -1, most: 1 }),
    :replaced,
    :ambiguous(Turns { fewest: 1, most: 2 }),
  ]
}

test "a figure is judged even if the locks leave its step no time" {
  readings = [reading_at(0, 5), reading_at(1000, 5, rollovers: 1)]
  meter = Meter.new(diesel, readings, [lock(0, 1000)])
  expect meter.steps == [:impossible] and meter.shown(0, 1000) == "0.0 to 50000.0 L"
}

test "a figure is refused on a replacement, or if another at that time differs" {
  fitted = Reading { ..replacement_at(5, 0), rollovers: 0 }
  expect Meter.new(diesel, [fitted]) fails BadFigure(e) and e.reading == fitted
  expect Meter.new(diesel, [
    reading_at(5, 1, rollovers: 0),
    reading_at(5, 2),
    reading_at(5, 3, rollovers: 1),
  ]) fails BadFigure { pump: "diesel", .. }
}

test "a true figure keeps the truth in range, whichever readings it goes by" (
  early: Glances,
  late: Glances,
) {
  (start, sold) = (each(5000, 9000, 10_000), each(0, 1000, 10_000, 21_000))
  opening = early.map(glance => glance.reading(0, start))
  var closing = late.map(glance => glance.reading(1000, start + sold))
  turns = (start + sold + late[0].off) / 10_000 - (start + early[0].off) / 10_000
  closing[0].rollovers = Rollovers(max(turns, 0))

  meter = Meter.new(diesel, opening + closing)
  moved = meter.moved(minute(0), minute(1000))
  expect moved.low <= sold * litre <= moved.high and not meter.steps[0].is_set_aside()
  has_one_meaning = start != 10_000 and ((start + sold) % 10_000 != 0 or closing[0].error == 0)
  if has_one_meaning { expect meter.steps[0] is :counted(_) }
}

test "a figure that's true of the meter itself keeps the truth in range, however it's read" (
  early: Glances,
  late: Glances,
) {
  (start, sold) = (each(5000, 9999, 10_000), each(0, 1, 1000, 10_000, 24_999))
  opening = early.map(glance => glance.reading(0, start))
  var closing = late.map(glance => glance.reading(1000, start + sold))
  closing[0].rollovers = Rollovers((start + sold) / 10_000 - start / 10_000)

  meter = Meter.new(diesel, opening + closing)
  moved = meter.moved(minute(0), minute(1000))
  expect moved.low <= sold * litre <= moved.high and not meter.steps[0].is_set_aside()
}

type Digit = Int where 0 <= it <= 9
type Few = Int where 0 <= it <= 3

// The slow and obvious way tries each total that each reading allows, on a meter with one digit.
test "a step has just the counts that either meaning of its figure gives, and the pump allows" (
  totals: [Digit; 2],
  errors: [Digit; 2],
  figure: Few,
  minutes: Digit,
) {
  pump = Pump { ..diesel, top_flow: 4, rollover: 10 }
  from = reading_at(0, Litres(totals[0]), Litres(errors[0]))
  to = reading_at(1 + minutes, Litres(totals[1]), Litres(errors[1]), rollovers: Rollovers(figure))

  var fitting = List<i128>()
  for turns in -9..=9 {
    var is_meant = figure == max(turns, 0)
    for start in totals[0] - errors[0]..=totals[0] + errors[0] {
      for end in totals[1] - errors[1]..=totals[1] + errors[1] {
        if figure == (end + 10 * turns).floor_div(10) - start.floor_div(10) { is_meant = true }
      }
    }

    (count, error) = (totals[1] + 10 * turns - totals[0], errors[0] + errors[1])
    if is_meant and -error <= count <= 4 * (1 + minutes) + error { fitting.push(turns) }
  }

  expected: Step = match fitting {
    [] => :impossible
    [only] => :counted(only)
    else => :ambiguous(Turns { fewest: fitting[0], most: fitting[fitting.size - 1] })
  }

  expect Meter.new(pump, [from, to]).steps == [expected]
}
