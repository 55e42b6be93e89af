part of ledger

pub proof fn part_grows_alike(
  ledger: Ledger,
  first: Moment,
  earlier: Moment,
  later: Moment,
  last: Moment,
  to: Moment,
  end: Moment,
) {
  require first <= earlier <= later <= last <= to <= end, ledger.grows_alike(first, last, to, end)
  claim ledger.grows_alike(earlier, later, to, end)

  prove every item in ledger.meters { item.grows_alike(earlier, later, to, end) } by {
    meter.no_time_adds_up(item, first, earlier, end)
  }
}

// Extending a period adds the same to it from either of two starts, if `grows_alike` says so.
pub proof fn extends_alike(ledger: Ledger, earlier: Level, later: Level, to: Level, end: Level) {
  require earlier.at <= later.at < to.at <= end.at
  require ledger.grows_alike(earlier.at, later.at, to.at, end.at)
  claim ledger.surely_lost(earlier, end) - ledger.surely_lost(later, end)
    == ledger.surely_lost(earlier, to) - ledger.surely_lost(later, to)
  claim ledger.surely_gained(earlier, end) - ledger.surely_gained(later, end)
    == ledger.surely_gained(earlier, to) - ledger.surely_gained(later, to)

  meters_extend_alike(ledger.meters, earlier.at, later.at, to.at, end.at)
}

proof fn meters_extend_alike(
  meters: [Meter],
  earlier: Moment,
  later: Moment,
  to: Moment,
  end: Moment,
) {
  require earlier <= later <= to <= end
  require every item in meters { item.grows_alike(earlier, later, to, end) }
  require every item in meters { item.moved(earlier, to) returns _ }
  require every item in meters { item.moved(later, to) returns _ }
  require every item in meters { item.moved(earlier, end) returns _ }
  require every item in meters { item.moved(later, end) returns _ }

  claim meters.sum(item => item.moved(earlier, end).low)
      - meters.sum(item => item.moved(later, end).low)
    == meters.sum(item => item.moved(earlier, to).low)
      - meters.sum(item => item.moved(later, to).low)
  claim meters.sum(item => item.moved(earlier, end).high)
      - meters.sum(item => item.moved(later, end).high)
    == meters.sum(item => item.moved(earlier, to).high)
      - meters.sum(item => item.moved(later, to).high)

  if meters.last() is some(last) {
    meters_extend_alike(meters[..meters.size - 1], earlier, later, to, end)
    meter.moved_extends_alike(last, earlier, later, to, end)
  }
}

// Neither the pumps nor the deliveries ever run backward.
pub proof fn nothing_flows_back(ledger: Ledger, truth: Truth, from: Moment, to: Moment) {
  require ledger.admits(truth), from <= to
  claim truth.dispensed(from, to) >= 0
  claim truth.deliveries.total(to) >= truth.deliveries.total(from)

  deliveries.totals_rise(ledger.deliveries, truth.deliveries, from, to)
}
