// The times, pumps, readings and depots that the tests of several modules share.
import random
import ./amounts { Litres, Millimetres, Percent, Tolerance }
import ./chart { Chart, Row }
import ./deliveries { Deliveries, Delivery }
import ./ledger { Dip, Ledger }
import ./locks { Lock }
import ./meter { Meter }
import ./pump { Pump, Reading, Rollovers }

pub fn hour(n: Int) -> Moment { Moment.epoch() + n * 1h }

pub fn minute(n: Int) -> Moment { Moment.epoch() + n * 1m }

// Its meter has time to go round once in 200 minutes.
pub const diesel = Pump { name: "diesel", top_flow: 50, rollover: 10_000 }

// `at` counts minutes, here and in `replacement_at`.
pub fn reading_at(
  at: Int,
  total: Litres,
  error: Litres = 0,
  rollovers: Rollovers? = none,
) -> Reading {
  Reading { at: minute(at), total, error, rollovers }
}

pub fn replacement_at(at: Int, total: Litres, error: Litres = 0) -> Reading {
  Reading { ..reading_at(at, total, error), is_replacement: true }
}

// A small depot. Its tank holds 10 L for each millimetre, and a dip is good to 2 mm, so each one is
// 20 L either way.
//
// Each list has an hour and a measurement, or a lock's two hours. The pump can move 600 L an hour.
pub fn sample_ledger(
  dips: [(Int, Millimetres)],
  totals: [(Int, Litres)],
  delivered: [(Int, Litres)] = [],
  locked: [(Int, Int)] = [],
) -> Ledger {
  rows: List<Row> = [Row { depth: 0, volume: 0 }, Row { depth: 2000, volume: 20_000 }]
  pump = Pump { ..diesel, top_flow: 10, rollover: 100_000 }
  locks = locked.map(((from, until)) => Lock { from: hour(from), until: hour(until) })
  Ledger.new(
    Chart.new(rows, Tolerance {}, 0),
    dips.map(((at, depth)) => Dip { at: hour(at), depth, error: 2 }),
    Deliveries.new(delivered.map(((at, volume)) => Delivery { at: hour(at), volume })),
    [Meter.new(pump, totals.map(((at, total)) => Reading { at: hour(at), total }), locks)],
  )
}

// The same depot as a tank file, with a little error in its deliveries and its meter.
pub const sample_tank = `
  {
    "chart": [[0, 0], [2000, 20000]],
    "chart_error": {"litres": 0},
    "chart_curve": 0,
    "dip_error": 2,
    "delivery_error": {"percent": 0.1},
    "pumps": [
      {"name": "diesel", "top_flow": 10, "rollover": 100000,
       "drift_percent": 0, "reading_error": 0.5}
    ]
  }
  `

// A small pump, and a dozen readings that stray too little for most steps to show it. Some run
// backward or too fast, some share a time, and some leave time for the meter to go round.
pub fn straying_meter(seed: u64) -> (Pump, List<Reading>) {
  var rng = random.new(seed)
  drift: Percent = if rng.below(2) == 0 { 0 } else { 20 }
  pump = Pump { ..diesel, top_flow: 2, rollover: 30, drift }
  pace = rng.below(5) - 1
  var readings = List<Reading>(), at = hour(rng.below(3) - 1), count = rng.below(30)
  for _ in 0..12 {
    readings.push(Reading { at, total: Litres(count.floor_mod(30)), error: Litres(rng.below(5)) })
    minutes = if rng.below(12) == 0 { 15 } else { rng.below(3) }
    at += minutes * 1m
    count += minutes * pace + rng.below(3) - 1
  }

  (pump, readings)
}
