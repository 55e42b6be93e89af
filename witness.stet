// Shows that some depot is honest and never gains fuel, so that the proofs aren't about nothing.
//
// In one day it takes a delivery, pumps flat out until its meter has rolled over, and leaks. The
// pump is then locked, and later gets a new meter. Each kind of measurement is out by all that its
// bound allows.

import ./amounts { Tolerance, litre }
import ./chart { Chart, Row }
import ./deliveries { Deliveries, Delivery }
import ./estimates { never_gains }
import ./honest { Depot, Depth, unlocked_by }
import ./ledger { Dip, Ledger, Truth }
import ./locks { Lock }
import ./meter { Meter }
import ./pump { Pump, Reading }

const dawn = Moment.epoch()
const next_dawn = dawn + 24h

const lock = Lock { from: dawn + 6h, until: dawn + 20h }

const records = Ledger.new(
  Chart.new(
    [Row { depth: 0, volume: 0 }, Row { depth: 2000, volume: 20_000 }],
    Tolerance { litres: 5 },
    curve: 3,
  ),
  [Dip { at: dawn, depth: 1000, error: 2 }, Dip { at: next_dawn, depth: 1295.459, error: 2 }],
  Deliveries.new([Delivery { at: dawn + 5h, volume: 5000, error: Tolerance { percent: 0.1 } }]),
  [
    Meter.new(
      Pump { name: "diesel", top_flow: 6, rollover: 100_000, drift: 0.5 },
      [
        Reading { at: dawn, total: 99_001, error: 1 },
        Reading { at: dawn + 21h, total: 999, error: 1, rollovers: 1 },
        Reading { at: next_dawn, total: 1, error: 1, is_replacement: true },
      ],
      [lock],
    ),
  ],
)

pub proof fn an_honest_depot_exists() {
  claim depot().is_honest(records) and never_gains(depot().truth)
  claim depot().truth.loss(dawn, next_dawn) == 86_400_000_000

  prove every moment: Moment {
    unlocked_by(records.meters[0].locks.items, moment.micros()) == unlocked(moment.micros())
  } by {
    lock_is_left_out(records.meters[0].locks.items, moment.micros())
  }
}

spec fn unlocked(micros: Int) -> Int { micros - min(max(micros - 360 * minute, 0), 840 * minute) }

proof fn lock_is_left_out(locks: [Lock], micros: Int) {
  require locks.size == 1, locks[0] == lock
  claim unlocked_by(locks, micros) == unlocked(micros)

  decreases max(micros + (1 << 59), 0)

  if micros > -(1 << 59) { lock_is_left_out(locks, micros - 1) }
}

spec fn depot() -> Depot {
  Depot {
    truth: Truth {
      stocks: history(:stock),
      deliveries: deliveries.Truth { volumes: [5005 * litre], totals: history(:delivered) },
      pumps: [meter.Truth { totals: history(:pumped), turns: [0, 1, 0] }],
    },
    row_volumes: [5 * litre, 20_005 * litre],
    depths: SpecMap<Moment, Depth>()
      .with_entry(dawn, Depth { micrometres: 1_002_000, parts: 1 })
      .with_entry(next_dawn, Depth { micrometres: 2_586_919, parts: 2 }),
    counts: [[99_000 * litre, 101_000 * litre, 0]],
  }
}

type Quantity = delivered | pumped | lost | stock

const minute = 60_000_000

// The pump moves 100 nanolitres each microsecond, and the leak takes one.
spec fn amount(quantity: Quantity, micros: Int) -> Int {
  delivered = if micros >= 300 * minute { 5005 * litre } else { 0 }
  pumped = 100 * min(max(micros, 0), 335 * minute)
  lost = min(max(micros, 0), 1440 * minute)
  match quantity {
    :delivered => delivered
    :pumped => pumped
    :lost => lost
    :stock => 10_028 * litre + delivered - pumped - lost
  }
}

spec fn history(quantity: Quantity) -> SpecMap<Moment, i128> {
  opaque

  claim every moment: Moment {
    result.get(moment) is some(value) and value == amount(quantity, moment.micros())
  }

  history_to(quantity, 1 << 59)
}

spec fn history_to(quantity: Quantity, micros: Int) -> SpecMap<Moment, i128> {
  require micros <= 1 << 59
  claim every moment: Moment {
    moment.micros() > micros
      or (result.get(moment) is some(value) and value == amount(quantity, moment.micros()))
  }

  decreases micros + (1 << 59) + 1

  if micros < -(1 << 59) { return SpecMap<Moment, i128>() }
  last = Moment.checked_from_micros(micros) else return SpecMap<Moment, i128>()
  history_to(quantity, micros - 1).with_entry(last, i128(amount(quantity, micros)))
}
