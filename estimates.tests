import ./depot { Health, simulate_depot, tick, ticks }
import ./samples { hour, sample_ledger }

fn shown(range: Range?) -> Text {
  if range is some(known) { "{known}" } else { "unknown" }
}

// Each day it sells 1,000 L and loses 100 L.
fn leaking() -> Ledger {
  sample_ledger(
    [(0, 1000), (24, 890), (48, 780), (72, 670)],
    [(0, 0), (24, 1000), (48, 2000), (72, 3000), (96, 4000)],
  )
}

test "the stock at a dip is what the dip shows" {
  expect shown(stock(leaking(), hour(24))) == "8880.0 to 8920.0 L"
}

test "between dips, the day's sales and loss may have come before or after" {
  expect shown(stock(leaking(), hour(12))) == "8880.0 to 10020.0 L"
  expect shown(stock(leaking(), hour(23))) == "8880.0 to 9620.0 L"
}

test "a delivery between dips raises the stock from its own time" {
  ledger = sample_ledger([(0, 100), (24, 600)], [(0, 0), (24, 0)], [(12, 5000)])
  expect shown(stock(ledger, hour(11))) == "980.0 to 1020.0 L"
  expect shown(stock(ledger, hour(12))) == "980.0 to 6020.0 L"
  expect shown(stock(ledger, hour(13))) == "5980.0 to 6020.0 L"
}

test "outside the dips, one end of the stock is the tank's own limit" {
  expect shown(stock(leaking(), hour(-1))) == "9980.0 to 20000.0 L"
  expect shown(stock(leaking(), hour(96))) == "0.0 to 5720.0 L"
  expect shown(stock(sample_ledger([], []), hour(0))) == "0.0 to 20000.0 L"
}

test "the loss over a period lies between that of the dips inside it and around it" {
  expect shown(loss(leaking(), hour(0), hour(72))) == "260.0 to 340.0 L"
  expect shown(loss(leaking(), hour(12), hour(60))) == "60.0 to 340.0 L"
  expect shown(loss(leaking(), hour(24), hour(24))) == "0.0 to 0.0 L"
  expect shown(loss(leaking(), hour(1), hour(2))) == "0.0 to 140.0 L"
  expect shown(loss(leaking(), hour(48), hour(96))) == "60.0 to 5820.0 L"
}

test "a delivery that wasn't logged is a gain between dips, and leaves no estimate inside" {
  ledger = sample_ledger([(0, 100), (24, 600)], [(0, 0), (24, 0)])
  expect shown(loss(ledger, hour(0), hour(24))) == "-5040.0 to -4960.0 L"
  expect shown(loss(ledger, hour(0), hour(12))) == "unknown"
  expect shown(stock(ledger, hour(12))) == "unknown"
}

test "a delivery that wasn't logged leaves no estimate inside, even if as much was sold" {
  // 3,000 L came and 3,000 L went, so at noon there may have been 7,000 L or 13,000 L.
  ledger = sample_ledger([(0, 1000), (24, 1000)], [(0, 0), (24, 3000)])
  expect shown(stock(ledger, hour(12))) == "unknown"
}

test "a gain that may have come before a period isn't set against the loss in it" {
  // 5,000 L came on the first day, perhaps before noon, and on the second 6,000 L went missing.
  ledger = sample_ledger([(0, 500), (24, 1000), (48, 400)], [(0, 0), (24, 0)])
  expect shown(loss(ledger, hour(12), hour(48))) == "unknown"
}

fn has_millilitres(range: Range?, millilitres: Int) -> Bool {
  range is some(known) and known.low <= i128(millilitres) * 1_000_000 <= known.high
}

test "a simulated depot's true stock and loss are inside their ranges" (seed: u64, health: Health) {
  simulated = simulate_depot(seed, health)
  records = simulated.ledger
  is_covered = List.filled_by(ticks, n => health != :seeping or records.has_dip_at(tick(n)))
  for from in 0..ticks {
    if not is_covered[from] { continue }
    expect has_millilitres(stock(records, tick(from)), simulated.stocks[from])
    for to in from..ticks by 17 {
      lost = simulated.lost_so_far[to] - simulated.lost_so_far[from]
      if is_covered[to] {
        expect has_millilitres(loss(records, tick(from), tick(to)), lost)
      }
    }
  }
}

test "during a seeping depot's gains, there's a stock just at its dips" (seed: u64) {
  records = simulate_depot(seed, :seeping).ledger
  for gain in findings.find(records, :gain) {
    (start, end) = (records.levels[gain.first].at, records.levels[gain.last].at)
    for n in 0..ticks {
      now = tick(n)
      if not (start <= now <= end) { continue }
      is_dipped = records.dips.any(dip => dip.at == now)
      expect (stock(records, now) is not none) == is_dipped
      expect (loss(records, start, now) is not none) == is_dipped
      expect (loss(records, now, end) is not none) == is_dipped
      expect shown(loss(records, now, now)) == "0.0 to 0.0 L"
    }
  }
}

test "passing in the gains changes no estimate" (seed: u64, health: Health, start: u8) {
  records = simulate_depot(seed, health).ledger
  gains = findings.find(records, :gain)
  from = tick(Int(start) % ticks)
  expect stock(records, from, gains) == stock(records, from)
  expect loss(records, from, from + 3h, gains) == loss(records, from, from + 3h)
}
