part of ledger

// Extending a period adds the same to it from either of two settled starts.
pub proof fn dispensed_is_settled(
  ledger: Ledger,
  earlier: Moment,
  later: Moment,
  to: Moment,
  end: Moment,
) {
  require earlier <= later <= to <= end, ledger.is_settled(later, to)
  claim ledger.dispensed(earlier, end).low - ledger.dispensed(later, end).low
    == ledger.dispensed(earlier, to).low - ledger.dispensed(later, to).low
  claim ledger.dispensed(earlier, end).high - ledger.dispensed(later, end).high
    == ledger.dispensed(earlier, to).high - ledger.dispensed(later, to).high

  prove every item in ledger.meters { item.moved(earlier, to) returns _ } by {
    moved_returns(item, earlier, to)
  }

  prove every item in ledger.meters { item.moved(later, to) returns _ } by {
    moved_returns(item, later, to)
  }

  prove every item in ledger.meters { item.moved(earlier, end) returns _ } by {
    moved_returns(item, earlier, end)
  }

  prove every item in ledger.meters { item.moved(later, end) returns _ } by {
    moved_returns(item, later, end)
  }

  meters_are_settled(ledger.meters, earlier, later, to, end)
}

proof fn meters_are_settled(
  meters: [Meter],
  earlier: Moment,
  later: Moment,
  to: Moment,
  end: Moment,
) {
  require earlier <= later <= to <= end, every item in meters { item.is_settled(later, to) }
  require every item in meters { item.moved(earlier, to) returns _ }
  require every item in meters { item.moved(later, to) returns _ }
  require every item in meters { item.moved(earlier, end) returns _ }
  require every item in meters { item.moved(later, end) returns _ }

  claim meters.sum(item => item.moved(earlier, end).low)
      - meters.sum(item => item.moved(later, end).low)
    == meters.sum(item => item.moved(earlier, to).low)
      - meters.sum(item => item.moved(later, to).low)
  claim meters.sum(item => item.moved(earlier, end).high)
      - meters.sum(item => item.moved(later, end).high)
    == meters.sum(item => item.moved(earlier, to).high)
      - meters.sum(item => item.moved(later, to).high)

  if meters.last() is some(last) {
    meters_are_settled(meters[..meters.size - 1], earlier, later, to, end)
    meter.moved_is_settled(last, earlier, later, to, end)
  }
}

proof fn moved_returns(item: Meter, from: Moment, to: Moment) {
  require from <= to
  claim item.moved(from, to) returns _
}
