// Says how much measurement error could explain between two dips, and proves that a loss or a gain
// beyond that is found. No other dip counts toward it, and of each meter only two readings' errors.
pub module

import ./findings { find }
import ./ledger { Ledger, Level, Truth, levels_are_right }
import ./meter { Meter }

// The true loss if every measurement erred as far as it could toward showing one.
pub spec fn least_loss(ledger: Ledger, opening: Level, closing: Level) -> Int {
  opening.stock.low
    + ledger.deliveries.least_between(opening.at, closing.at)
    - ledger.meters.sum(item => item.most_moved(opening.at, closing.at))
    - closing.stock.high
}

// The true loss if every measurement erred as far as it could toward hiding one.
pub spec fn most_loss(ledger: Ledger, opening: Level, closing: Level) -> Int {
  opening.stock.high
    + ledger.deliveries.most_between(opening.at, closing.at)
    - ledger.meters.sum(item => item.least_moved(opening.at, closing.at))
    - closing.stock.low
}

// Whether `first` and `last` are two dips, and each meter step between them is counted. Any other
// step is flagged, and widens the range by more than error alone.
pub spec fn is_counted(ledger: Ledger, first: Int, last: Int) -> Bool {
  0 <= first < last < ledger.levels.size and every item in ledger.meters {
    item.is_counted(ledger.levels[first].at, ledger.levels[last].at)
  }
}

// The range of loss between two dips is no wider than error could explain.
pub proof fn range_is_no_wider(ledger: Ledger, first: Int, last: Int) {
  require is_counted(ledger, first, last)

  spec (opening, closing) = (ledger.levels[first], ledger.levels[last])
  claim ledger.surely_lost(opening, closing) >= least_loss(ledger, opening, closing)
  claim -ledger.surely_gained(opening, closing) <= most_loss(ledger, opening, closing)

  // The dips and the deliveries count alike on both sides, so only the meters can differ.
  meters_are_no_wider(ledger.meters, opening.at, closing.at)
}

proof fn meters_are_no_wider(meters: [Meter], from: Moment, to: Moment) {
  require from <= to, every item in meters { item.is_counted(from, to) }
  claim meters.sum(item => item.moved(from, to).low)
    >= meters.sum(item => item.least_moved(from, to))
  claim meters.sum(item => item.moved(from, to).high)
    <= meters.sum(item => item.most_moved(from, to))

  if meters.last() is some(last) {
    meters_are_no_wider(meters[..meters.size - 1], from, to)
    prove last.moved(from, to).low >= last.least_moved(from, to)
    prove last.moved(from, to).high <= last.most_moved(from, to)
  }
}

// If no error could explain the records of two dips, that's found by the second of them.
pub proof fn excess_is_found(ledger: Ledger, first: Int, last: Int) {
  require is_counted(ledger, first, last)

  spec (opening, closing) = (ledger.levels[first], ledger.levels[last])
  claim if least_loss(ledger, opening, closing) > 0 and find(ledger, :loss) returns losses {
    any finding in losses { first < finding.last <= last }
  }

  claim if most_loss(ledger, opening, closing) < 0 and find(ledger, :gain) returns gains {
    any finding in gains { first < finding.last <= last }
  }

  // `find` misses nothing that the ledger's own range shows, and that range is no wider than this.
  range_is_no_wider(ledger, first, last)
}

// However the measurements fall, they can't hide a true loss of more than the gap between the two.
pub proof fn no_leak_can_hide(ledger: Ledger, truth: Truth, first: Int, last: Int) {
  require is_counted(ledger, first, last), ledger.admits(truth)

  spec (opening, closing) = (ledger.levels[first], ledger.levels[last])
  spec gap = most_loss(ledger, opening, closing) - least_loss(ledger, opening, closing)
  claim if truth.loss(opening.at, closing.at) > gap
      and ledger.loss_between(opening, closing) returns _ {
    if find(ledger, :loss) returns losses {
      any finding in losses { first < finding.last <= last }
    }
  }

  levels_are_right(ledger, truth)
  range_is_no_wider(ledger, first, last)
}
