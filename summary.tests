import ./depot { Health, simulate_depot, tick, ticks }
import ./samples { hour, sample_ledger }

// It loses 30 L on each of the first two days, and then nothing.
fn three_days() -> Ledger {
  sample_ledger(
    [(0, 1000), (24, 897), (48, 1294), (72, 1194), (80, 9999)],
    [(0, 99_500), (24, 500), (48, 1500), (72, 2500)],
    [(30, 5000)],
  )
}

test "the period runs from the first dip to the last, with every flag in the log" {
  found = summarize(three_days())
  expect (found.from, found.to) == (hour(0), hour(72))
  expect "{found.delivered}, {found.dispensed}" == "5000.0 to 5000.0 L, 3000.0 to 3000.0 L"
  expect found.loss.map(loss => "{loss}") == "20.0 to 100.0 L"
  expect found.flags.map(flag => flag.reason) == [:rollover("diesel", 1), :dip_too_deep]
  expect found.has_doubts()
}

test "a loss is listed in each period that it overlaps, even if that period looks fine" {
  found = summarize(three_days(), hour(24), hour(48))
  expect found.loss.map(loss => "{loss}") == "-10.0 to 70.0 L"
  expect found.losses.map(loss => (loss.first, loss.last)) == [(0, 2)]
  expect found.flags.is_empty() and not found.has_doubts()
  expect summarize(three_days(), hour(48), hour(72)).losses.is_empty()
}

test "a flag is listed if it lies between the dips around the period" {
  ledger = sample_ledger([(0, 1000), (24, 1000)], [(0, 5), (1, 0), (2, 0), (3, 0), (24, 0)])
  expect summarize(ledger, hour(10), hour(20)).has_doubts()
}

test "a pump that's never read is a doubt in any period among the dips" {
  ledger = sample_ledger([(0, 1000), (24, 900), (48, 800)], [])
  found = summarize(ledger, hour(each(0, 30)), hour(each(36, 48)))
  expect found.flags.map(flag => flag.reason) == [:unread("diesel", 3, 48h)] and found.has_doubts()
}

test "selling more than the tank held is a doubt, even before the next dip" {
  found = summarize(sample_ledger([(0, 100)], [(0, 0), (24, 5000)]), end: hour(24))
  expect found.closing is none and found.has_doubts()
}

test "the ranges at dips are given even if fuel appeared without a delivery" {
  found = summarize(sample_ledger([(0, 100), (24, 600)], [(0, 0), (24, 70)]))
  expect [found.opening, found.closing, found.loss].map(range => range.map(known => "{known}"))
    == ["980.0 to 1020.0 L", "5980.0 to 6020.0 L", "-5110.0 to -5030.0 L"]
  expect found.gains.size == 1 and found.has_doubts()
}

test "a period that can't be worked out is refused" {
  expect summarize(sample_ledger([], []), hour(0)) fails :no_dips
  expect summarize(three_days(), hour(2), hour(1)) fails :backward
  expect summarize(three_days(), hour(73)) fails :backward
}

test "a period that surely lost fuel always lists a loss" (
  seed: u64,
  health: Health,
  a: u8,
  b: u8,
) {
  (one, other) = (Int(a) % ticks, Int(b) % ticks)
  found =
    summarize(simulate_depot(seed, health).ledger, tick(min(one, other)), tick(max(one, other)))
  if found.loss is some(loss) and loss.low > 0 { expect not found.losses.is_empty() }
}

test "a dip that's too deep isn't compared, and the flags stay in order of time" {
  found = summarize(sample_ledger([(0, 9999), (5, 500), (5, 501), (9, 9999)], [(5, 0)]))
  expect found.flags.map(flag => flag.reason) == [:dip_too_deep, :uncompared, :dip_too_deep]
  expect not found.is_compared() and summarize(three_days()).is_compared()
}
