part of ledger

// Extending a period adds the same to it from either of two settled starts.
pub proof fn extends_alike(ledger: Ledger, earlier: Level, later: Level, to: Level, end: Level) {
  require earlier.at <= later.at < to.at <= end.at, ledger.is_settled(later.at, to.at)
  claim ledger.surely_lost(earlier, end) - ledger.surely_lost(later, end)
    == ledger.surely_lost(earlier, to) - ledger.surely_lost(later, to)
  claim ledger.surely_gained(earlier, end) - ledger.surely_gained(later, end)
    == ledger.surely_gained(earlier, to) - ledger.surely_gained(later, to)

  meters_are_settled(ledger.meters, earlier.at, later.at, to.at, end.at)
}

proof fn meters_are_settled(
  meters: [Meter],
  earlier: Moment,
  later: Moment,
  to: Moment,
  end: Moment,
) {
  require earlier <= later <= to <= end, every item in meters { item.is_settled(later, to) }
  require every item in meters { item.moved(earlier, to) returns _ }
  require every item in meters { item.moved(later, to) returns _ }
  require every item in meters { item.moved(earlier, end) returns _ }
  require every item in meters { item.moved(later, end) returns _ }

  claim meters.sum(item => item.moved(earlier, end).low)
      - meters.sum(item => item.moved(later, end).low)
    == meters.sum(item => item.moved(earlier, to).low)
      - meters.sum(item => item.moved(later, to).low)
  claim meters.sum(item => item.moved(earlier, end).high)
      - meters.sum(item => item.moved(later, end).high)
    == meters.sum(item => item.moved(earlier, to).high)
      - meters.sum(item => item.moved(later, to).high)

  if meters.last() is some(last) {
    meters_are_settled(meters[..meters.size - 1], earlier, later, to, end)
    meter.moved_is_settled(last, earlier, later, to, end)
  }
}

// Neither the pumps nor the deliveries ever run backward.
pub proof fn nothing_flows_back(ledger: Ledger, truth: Truth, from: Moment, to: Moment) {
  require ledger.admits(truth), from <= to
  claim truth.dispensed(from, to) >= 0
  claim truth.deliveries.total(to) >= truth.deliveries.total(from)

  deliveries.totals_rise(ledger.deliveries, truth.deliveries, from, to)
}
