// A simulated depot. It keeps the truth, and logs measurements that err by as much as their bounds
// allow. It works out the truth without any of the library's code.
import random
import ./amounts { Litres, Millimetres, Tolerance }
import ./chart { Chart, Row }
import ./deliveries { Deliveries, Delivery }
import ./ledger { Dip, Ledger }
import ./locks { Lock }
import ./meter { Meter }
import ./pump { Pump, Reading, Rollovers }

pub const ticks = 120

pub fn tick(n: Int) -> Moment { Moment.epoch() + n * 10m }

// Fuel that enters without a delivery is `seeping`.
pub table Health | millilitres_lost_each_tick: Int {
  sound          | 0
  dripping       | 1500
  leaking        | 20_000
  seeping        | -3000
}

// The lists have the true millilitres at each tick.
pub data Depot { ledger: Ledger, stocks: List<Int>, lost_so_far: List<Int> }

data SimulatedPump {
  pump: Pump,
  millilitres_per_count: Int,
  read_one_in: Int,
  is_ever_locked: Bool,
  is_ever_replaced: Bool,
  has_sales_slips: Bool,
  count: Int,
  turns: Int = 0,      // The rollovers by its last reading, as that was written.
  own_turns: Int = 0,  // Those that the meter itself had made by then.
  readings: List<Reading> = [],
  locks: List<Lock> = [],
}

fn pick(edit rng: random.Rng, choices: [Int]) -> Int { choices[rng.below(choices.size)] }

fn new_pump(edit rng: random.Rng) -> SimulatedPump {
  rollover = Litres(pick(edit rng, [300, 2000, 100_000]))
  SimulatedPump {
    pump: Pump { name: "diesel", top_flow: 10, rollover, drift: 0.5 },
    millilitres_per_count: pick(edit rng, [995, 1000, 1005]),
    read_one_in: pick(edit rng, [1, 4, 20]),
    is_ever_locked: rng.below(2) == 0,
    is_ever_replaced: rng.below(2) == 0,
    has_sales_slips: rng.below(2) == 0,
    count: 99_000 + rng.below(1000),
  }
}

fn SimulatedPump.take_reading(
  edit self,
  edit rng: random.Rng,
  at: Moment,
  is_replacement: Bool = false,
) {
  shown = (@count + pick(edit rng, [-1, 0, 1])) * 1000
  turns = shown / @pump.rollover.units
  own_turns = @count * 1000 / @pump.rollover.units
  figure = pick(edit rng, [max(turns - @turns, 0), own_turns - @own_turns])
  has_figure = @has_sales_slips and not is_replacement and rng.below(4) > 0
  @readings.push(Reading {
    at,
    total: Litres.units(shown % @pump.rollover.units),
    error: 1,
    is_replacement,
    rollovers: if has_figure { Rollovers(figure) } else { none },
  })

  @turns = turns
  @own_turns = own_turns
}

// The tank widens toward the top, and holds 20,000 L at 2 m. It strays 12.5 L from straight lines.
fn new_chart(edit rng: random.Rng) -> Chart {
  var rows: List<Row> = [Row { depth: 0, volume: 0 }]
  for i in 1..=20 {
    volume = 50 * i * i + pick(edit rng, [-3, 0, 3])
    rows.push(Row { depth: Millimetres(100 * i), volume: Litres(volume) })
  }

  Chart.new(rows, Tolerance { litres: 3 }, if rng.below(4) > 0 { 12.5 } else { none })
}

fn take_dip(edit rng: random.Rng, at: Moment, millilitres: Int) -> Dip {
  micrometres = (millilitres * 200_000).isqrt() + pick(edit rng, [-999, 0, 1000])
  Dip { at, depth: Millimetres.units(micrometres), error: 1 }
}

pub fn simulate_depot(seed: u64, health: Health) -> Depot {
  var rng = random.new(seed)
  var pumps = List<SimulatedPump>()
  for _ in 0..rng.below(4) { pumps.push(new_pump(edit rng)) }
  dip_one_in = pick(edit rng, [1, 3, 12])
  most_counts = pick(edit rng, [0, 10, 99])

  var stock = 10_000_000, lost = 0, stocks = List<Int>(), lost_so_far = List<Int>()
  var dips = List<Dip>(), delivered = List<Delivery>()
  for n in 0..ticks {
    at = tick(n)
    if rng.below(dip_one_in) == 0 { dips.push(take_dip(edit rng, at, stock)) }
    if rng.below(20) == 0 { dips.push(take_dip(edit rng, at, stock)) }
    stocks.push(stock)
    lost_so_far.push(lost)

    for edit each_pump in pumps {
      if rng.below(each_pump.read_one_in) == 0 { each_pump.take_reading(edit rng, at) }
      if each_pump.is_ever_replaced and rng.below(15) == 0 {
        each_pump.count = 1 + rng.below(100_000)
        each_pump.take_reading(edit rng, at, is_replacement: true)
      }

      if each_pump.is_ever_locked and rng.below(8) == 0 {
        each_pump.locks.push(Lock { from: at, until: tick(n + 1 + rng.below(12)) })
      }

      if each_pump.locks.any(lock => at < lock.until) { continue }

      counts = pick(edit rng, [0, most_counts, most_counts, rng.below(most_counts + 1)])
      each_pump.count += counts
      stock -= counts * each_pump.millilitres_per_count
    }

    stock -= health.millilitres_lost_each_tick
    lost += health.millilitres_lost_each_tick

    // A delivery may be logged at the same moment as the dip before it or after it.
    if stock < 2_000_000 or (stock < 14_000_000 and rng.below(40) == 0) {
      stock += 4_000_000 + pick(edit rng, [-22_000, 0, 22_000])
      error = Tolerance { litres: 2, percent: 0.5 }
      delivered.push(Delivery { at: at + pick(edit rng, [0, 5, 10]) * 1m, volume: 4000, error })
    }
  }

  rng.shuffle(edit dips)
  meters = pumps.map(
    each_pump => Meter.new(each_pump.pump, each_pump.readings.reversed(), each_pump.locks)
  )
  ledger = Ledger.new(new_chart(edit rng), dips, Deliveries.new(delivered), meters)
  Depot { ledger, stocks, lost_so_far }
}
