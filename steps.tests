import ./amounts { Litres }
import ./pump { Rollovers }
import ./samples { diesel, reading_at, straying_meter }

// The pump can move 3,000 L between one of these readings and the next.
fn hourly(totals: [Litres]) -> List<Reading> {
  List.filled_by(totals.size, hour => reading_at(60 * hour, totals[hour]))
}

test "a meter with fewer than two readings has no steps" {
  expect judge(diesel, []).is_empty()
  expect judge(diesel, hourly([5])).is_empty()
}

test "a rollover adds the meter's whole range" {
  readings = hourly([9000, 9900, 400])
  steps = judge(diesel, readings)
  expect steps == [:counted(0), :counted(1)]
  expect steps[1].advance(diesel, readings[1], readings[2])
    == Advance { least: 500_000, most: 500_000 }
}

test "an ambiguous step covers every explanation" {
  small = Pump { ..diesel, rollover: 1000 }
  readings = hourly([900, 100])
  steps = judge(small, readings)
  expect steps == [:ambiguous(Turns { fewest: 1, most: 3 })]
  expect steps[0].advance(small, readings[0], readings[1])
    == Advance { least: 200_000, most: 2_200_000 }
}

test "neither end of an impossible step is trusted" {
  readings = hourly([1000, 1100, 1200, 300, 1400, 1500])  // 300 is a slip for 1300.
  steps = judge(diesel, readings)
  expect steps == [:counted(0), :beside_impossible, :impossible, :beside_impossible, :counted(0)]
  at = each(1..=3)
  expect steps[at].advance(diesel, readings[at], readings[at + 1])
    == Advance { least: 0, most: 3_000_000 }
}

// Each of these readings has its total and its error.
fn judge_hourly(totals: [(Litres, Litres)], pump: Pump = diesel) -> List<Step> {
  judge(pump, List.filled_by(totals.size, at => reading_at(60 * at, totals[at].0, totals[at].1)))
}

test "only the closest pair that contradict each other is set aside" {
  expect judge_hourly([(1000, 0), (1000, 0), (1000, 0), (900, 200), (900, 200), (800, 0)])
    == [:counted(0), :beside_impossible, :contradicted, :contradicted, :contradicted]
}

test "closest pairs may overlap" {
  steps = judge_hourly([(1000, 60), (900, 60), (800, 60), (700, 60), (900, 60), (900, 60)])
  expect steps == [:contradicted, :contradicted, :contradicted, :beside_impossible, :counted(0)]
}

test "an impossible step beside a contradiction stays impossible, and doesn't hide it" {
  expect judge_hourly([(2000, 0), (1000, 0), (900, 200), (800, 0), (700, 0)])
    == [:impossible, :contradicted, :contradicted, :impossible]
}

test "two readings are allowed their own error and the drift, to the millilitre" {
  agreed: List<Step> = [:counted(0), :counted(0)]
  contradicted: List<Step> = [:contradicted, :contradicted]
  expect judge_hourly([(1000, 1), (900, 200), (997, 2)]) == agreed
  expect judge_hourly([(1000, 1), (900, 200), (996.999, 2)]) == contradicted

  drifting = Pump { ..diesel, drift: 20 }
  expect judge_hourly([(0, 1), (3750, 200), (7503, 2)], drifting) == agreed
  expect judge_hourly([(0, 1), (3750, 200), (7503.001, 2)], drifting) == contradicted
}

fn figures_of(said: [Rollovers?]) -> List<Figure?> {
  said.map(figure => figure.map(rollovers => Figure { rollovers }))
}

const short_meter = Pump { ..diesel, rollover: 1000 }

test "a figure settles its own step, and no other" {
  said = each(1..=3)
  open: Step = :ambiguous(Turns { fewest: 0, most: 2 })
  expect judge(short_meter, hourly([800, 900, 100, 200]), figures_of([none, Rollovers(said)]))
    == [open, :counted(said), open]
}

test "a figure that's too low or too high for the pump makes its step impossible" {
  expect judge(short_meter, hourly([800, 900, 100, 200, 300]), figures_of([0, each(0, 4), 0, 0]))
    == [:beside_impossible, :impossible, :beside_impossible, :counted(0)]
}

test "a figure of 0 is true of a meter that seems to have slipped back across zero" {
  readings = hourly([0, 999]).map(reading => Reading { ..reading, error: 1 })
  expect judge(Pump { ..short_meter, top_flow: 1 }, readings, figures_of([0])) == [:counted(-1)]
  expect judge(short_meter, readings, figures_of([0]))
    == [:ambiguous(Turns { fewest: -1, most: 0 })]
  expect judge(short_meter, readings, figures_of([1]))
    == [:ambiguous(Turns { fewest: -1, most: 1 })]
}

test "figures that each fit can contradict each other" {
  var readings = hourly([200, 250, 300])
  readings[1].error = 50
  expect judge(short_meter, readings, figures_of([3, 2])) == [:counted(3), :counted(2)]
  expect judge(short_meter, readings, figures_of([3, 3])) == [:contradicted, :contradicted]
}

// Tries a figure on the values as they're written, and on each whole total that they allow.
fn is_meant(pump: Pump, from: Reading, to: Reading, figure: Rollovers, times: i128) -> Bool {
  if figure == max(times, 0) { return true }
  for start in (from.total - from.error).units..=(from.total + from.error).units by 1000 {
    for end in (to.total - to.error).units..=(to.total + to.error).units by 1000 {
      rollover = pump.rollover.units
      if figure == times + end.floor_div(rollover) - start.floor_div(rollover) { return true }
    }
  }

  false
}

fn plainly_contradict(
  pump: Pump,
  readings: [Reading],
  said: [Rollovers?],
  first: Int,
  last: Int,
) -> Bool {
  (from, to) = (readings[first], readings[last])
  var count = i128(to.total.units) - from.total.units
  for at in first..last {
    turns = pump.turns(readings[at], readings[at + 1]) else return false
    fitting = List
      .filled_by(Int(turns.most - turns.fewest) + 1, more => turns.fewest + more)
      .filter(times => {
        figure = said[at] else return true
        is_meant(pump, readings[at], readings[at + 1], figure, times)
      })

    [only] = fitting else return false
    count += only * pump.rollover.units
  }

  error = from.error.units + to.error.units
  count + error < 0 or count - error > pump.most_counted(from.at, to.at)
}

// The slow and obvious search, which tries every pair of readings.
fn contradicted_in_every_pair(pump: Pump, readings: [Reading], said: [Rollovers?]) -> Set<Int> {
  var pairs = List<(Int, Int)>(), steps = Set<Int>()
  for last in 0..readings.size {
    for first in 0..last {
      if plainly_contradict(pump, readings, said, first, last) { pairs.push((first, last)) }
    }
  }

  for (first, last) in pairs {
    if pairs.count(((from, to)) => first <= from and to <= last) == 1 {
      for at in first..last { _ = steps.add(at) }
    }
  }

  steps
}

test "the contradicted steps are those found by trying every pair" (
  seed: u64,
  has_figure: [Bool; 11],
) {
  (pump, readings) = straying_meter(seed)
  has_figures = each(false, true)
  var said = List<Rollovers?>()
  for at, is_said in has_figure {
    guess = if readings[at].total - readings[at + 1].total > 15 { 1 } else { 0 }
    said.push(if has_figures and is_said { Rollovers(guess) } else { none })
  }

  expected = contradicted_in_every_pair(pump, readings, said)
  for at, step in judge(pump, readings, figures_of(said)) {
    expect (step is :contradicted) == expected.has(at)
  }
}
