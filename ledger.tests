import ./depot { simulate_depot }
import ./samples { hour, sample_ledger }

test "the loss between dips is what the deliveries and meters don't explain" {
  ledger = sample_ledger([(24, 1290), (0, 1000)], [(0, 99_000), (24, 1000)], [(12, 5000)])
  expect "{ledger.dispensed(hour(0), hour(24))}" == "2000.0 to 2000.0 L"
  expect "{ledger.loss_between(ledger.levels[0], ledger.levels[1])}" == "60.0 to 140.0 L"
}

test "a dip that's deeper than the tank is set aside" {
  ledger = sample_ledger([(0, 1000), (24, 9000), (48, 900)], [])
  expect ledger.levels.map(level => level.at) == [hour(0), hour(48)]
  expect ledger.too_deep.map(dip => dip.at) == [hour(24)]
}

fn stocks(ledger: Ledger) -> List<Text> { ledger.levels.map(level => "{level.stock}") }

test "dips at one time narrow each other, in either order" {
  ledger = sample_ledger(
    each([(0, 1002), (24, 1000), (24, 997)], [(0, 1002), (24, 997), (24, 1000)]),
    [(0, 0), (24, 0)],
  )
  expect stocks(ledger) == ["10000.0 to 10040.0 L", "9980.0 to 9990.0 L"]
  expect "{ledger.loss_between(ledger.levels[0], ledger.levels[1])}" == "10.0 to 60.0 L"
}

test "dips at one time that differ by more than their error are all allowed for" {
  ledger = sample_ledger([(0, 1000), (0, 996), (24, 1000), (24, 998), (24, 995.999)], [])
  expect stocks(ledger) == ["9980.0 to 9980.0 L", "9939.9 to 10020.0 L"]
  expect ledger.levels.map(level => level.is_disputed) == [false, true]
}

test "a meter's only reading during a lock is as good as at a dip during it" (seed: u64) {
  records = simulate_depot(seed, :dripping).ledger
  for item in records.meters {
    given = Meter.new(item.pump, item.readings, item.locks.items)
    for lock in item.locks.items {
      [only] = item.readings.filter(reading => lock.from <= reading.at <= lock.until) else continue
      for dip in records.levels.filter(level => lock.from <= level.at <= lock.until) {
        var readings = item.readings.filter(reading => reading != only) + [only]
        readings[readings.size - 1].at = dip.at
        at_dip = Meter.new(item.pump, readings, item.locks.items)
        for other in records.levels {
          (from, to) = (min(dip.at, other.at), max(dip.at, other.at))
          (found, best) = (given.moved(from, to), at_dip.moved(from, to))
          expect best.low <= found.low <= found.high <= best.high
        }
      }
    }
  }
}
