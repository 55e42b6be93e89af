part of ledger

// Extending a period adds the same to it from either of two settled starts.
pub proof fn extends_alike(ledger: Ledger, earlier: Level, later: Level, to: Level, end: Level) {
  require earlier.at <= later.at < to.at <= end.at, ledger.is_settled(later.at, to.at)
  claim ledger.surely_lost(earlier, end) - ledger.surely_lost(later, end)
    == ledger.surely_lost(earlier, to) - ledger.surely_lost(later, to)
  claim ledger.surely_gained(earlier, end) - ledger.surely_gained(later, end)
    == ledger.surely_gained(earlier, to) - ledger.surely_gained(later, to)

  meters_return(ledger.meters, earlier.at, to.at)
  meters_return(ledger.meters, later.at, to.at)
  meters_return(ledger.meters, earlier.at, end.at)
  meters_return(ledger.meters, later.at, end.at)
  meters_are_settled(ledger.meters, earlier.at, later.at, to.at, end.at)
  deliveries.extend_alike(ledger.deliveries, earlier.at, later.at, to.at, end.at)
}

internal proof fn meters_return(meters: [Meter], from: Moment, to: Moment) {
  require from <= to
  claim every item in meters { item.moved(from, to) returns _ } by { moved_returns(item, from, to) }
}

proof fn meters_are_settled(
  meters: [Meter],
  earlier: Moment,
  later: Moment,
  to: Moment,
  end: Moment,
) {
  require earlier <= later <= to <= end, every item in meters { item.is_settled(later, to) }
  require every item in meters { item.moved(earlier, to) returns _ }
  require every item in meters { item.moved(later, to) returns _ }
  require every item in meters { item.moved(earlier, end) returns _ }
  require every item in meters { item.moved(later, end) returns _ }

  claim meters.sum(item => item.moved(earlier, end).low)
      - meters.sum(item => item.moved(later, end).low)
    == meters.sum(item => item.moved(earlier, to).low)
      - meters.sum(item => item.moved(later, to).low)
  claim meters.sum(item => item.moved(earlier, end).high)
      - meters.sum(item => item.moved(later, end).high)
    == meters.sum(item => item.moved(earlier, to).high)
      - meters.sum(item => item.moved(later, to).high)

  if meters.last() is some(last) {
    meters_are_settled(meters[..meters.size - 1], earlier, later, to, end)
    meter.moved_is_settled(last, earlier, later, to, end)
  }
}

proof fn moved_returns(item: Meter, from: Moment, to: Moment) {
  require from <= to
  claim item.moved(from, to) returns _
}

// Neither the pumps nor the deliveries ever run backward.
pub proof fn nothing_flows_back(ledger: Ledger, truth: Truth, from: Moment, to: Moment) {
  require ledger.admits(truth), from <= to
  claim truth.dispensed(from, to) >= 0
  claim truth.deliveries.total(to) >= truth.deliveries.total(from)

  prove every at, item in truth.pumps {
    ledger.meters[at].admits(item) and item.moved(from, to) >= 0
  }

  deliveries.totals_rise(ledger.deliveries, truth.deliveries, from, to)
}
