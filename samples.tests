// A small depot for the tests of several modules. Its tank holds 10 L for each millimetre, and a
// dip is good to 2 mm, so each one is 20 L either way.
import ./amounts { Litres, Millimetres, Tolerance }
import ./chart { Chart, Row }
import ./deliveries { Deliveries, Delivery }
import ./ledger { Dip, Ledger }
import ./meter { Meter }
import ./pump { Pump, Reading }

pub fn hour(n: Int) -> Moment { Moment.epoch() + n * 1h }

// Each list has an hour and a measurement. The pump can move 600 L an hour.
pub fn sample_ledger(
  dips: [(Int, Millimetres)],
  totals: [(Int, Litres)],
  delivered: [(Int, Litres)] = [],
) -> Ledger {
  rows: List<Row> = [Row { depth: 0, volume: 0 }, Row { depth: 2000, volume: 20_000 }]
  diesel = Pump { name: "diesel", top_flow: 10, rollover: 100_000 }
  Ledger.new(
    Chart.new(rows, Tolerance {}, 0),
    dips.map(((at, depth)) => Dip { at: hour(at), depth, error: 2 }),
    Deliveries.new(delivered.map(((at, volume)) => Delivery { at: hour(at), volume })),
    [Meter.new(diesel, totals.map(((at, total)) => Reading { at: hour(at), total }))],
  )
}

// The same depot as a tank file, with a little error in its deliveries and its meter.
pub const sample_tank = `
  {
    "chart": [[0, 0], [2000, 20000]],
    "chart_error": {"litres": 0},
    "chart_curve": 0,
    "dip_error": 2,
    "delivery_error": {"percent": 0.1},
    "pumps": [
      {"name": "diesel", "top_flow": 10, "rollover": 100000,
       "drift_percent": 0, "reading_error": 0.5}
    ]
  }
  `
