// Stock and loss at any time, and not only at dips.
//
// Fuel can go missing at any rate, but we take it that it only enters by a delivery. So an earlier
// dip limits how much there can be, and a later one how little. Where the records leave no room for
// that, there's no estimate.
//
// An estimate away from a dip searches the whole log for gains. To ask for many, search once by
// `findings.find(ledger, :gain)`, and pass the result as `gains`.
pub module

import ./amounts { Nanolitres, Range }
import ./findings { Finding }
import ./ledger { Ledger, Level, Truth }

// Whether fuel only ever entered the tank by a logged delivery.
pub spec fn never_gains(truth: Truth) -> Bool {
  every from: Moment {
    every to: Moment { from > to or truth.loss(from, to) >= 0 }
  }
}

// Whether a moment has no dip, and is inside the stretch of one of the gains.
pub spec fn is_undipped_in(gains: [Finding], ledger: Ledger, moment: Moment) -> Bool {
  not ledger.has_dip_at(moment) and any gain in gains {
    0 <= gain.first < gain.last < ledger.levels.size
      and ledger.levels[gain.first].at < moment < ledger.levels[gain.last].at
  }
}

// Whether the gains, if they're given, are all those of the ledger.
pub spec fn are_gains_of(gains: [Finding]?, ledger: Ledger) -> Bool {
  given = gains else return true
  findings.find(ledger, :gain) returns _ and given == findings.find(ledger, :gain)
}

// Returns the stock at a moment, or none if the records contradict each other. After the last dip
// the low end is 0, since nothing shows that the fuel is still there.
pub fn stock(ledger: Ledger, moment: Moment, gains: [Finding]? = none) -> Range? {
  proved require are_gains_of(gains, ledger)
  claim every truth: Truth {
    if ledger.admits(truth) and (ledger.has_dip_at(moment) or never_gains(truth)) {
      result is some(range) and range.holds(truth.stock(moment))
    }
  }

  claim every level in ledger.levels { level.at != moment or result == level.stock }

  // It never rests on there being no gain where the dips show one, however many it took.
  claim if is_undipped_in(findings.find(ledger, :gain), ledger, moment) { result is none }

  earlier = level_by(ledger, moment)
  if ledger.has_dip_at(moment) { return earlier.stock }
  if is_inside(gains else findings.find(ledger, :gain), ledger, moment) { return none }

  later = level_from(ledger, moment)
  if ledger.loss_between(earlier, later).high < 0 { return none }

  high = earlier.stock.high + ledger.booked_change(earlier.at, moment).high
  low = later.stock.low - ledger.booked_change(moment, later.at).high
  if_possible(Range { low: max(low, 0), high: min(high, ledger.chart.capacity()) })
}

fn is_inside(gains: [Finding], ledger: Ledger, moment: Moment) -> Bool {
  gains.any(gain => ledger.levels[gain.first].at < moment < ledger.levels[gain.last].at)
}

// Returns the unexplained loss over a period, which is negative for a gain, or none if the records
// contradict each other. It's at least the loss between the dips inside the period, and at most the
// loss between the dips around it.
pub fn loss(ledger: Ledger, from: Moment, to: Moment, gains: [Finding]? = none) -> Range? {
  require from <= to
  proved require are_gains_of(gains, ledger)
  claim every truth: Truth {
    if ledger.admits(truth)
        and ((ledger.has_dip_at(from) and ledger.has_dip_at(to)) or never_gains(truth)) {
      result is some(range) and range.holds(truth.loss(from, to))
    }
  }

  // From one dip to another it's the range that findings are judged by.
  claim every opening in ledger.levels {
    every closing in ledger.levels {
      if opening.at == from < to == closing.at {
        result is some(range)
          and range.low == ledger.surely_lost(opening, closing)
          and range.high == -ledger.surely_gained(opening, closing)
      }
    }
  }

  claim if result is some(range) and range.low > 0 { has_loss_inside(ledger, from, to) }

  // Nothing says how much of a gain came before an end that's in the middle of it.
  claim every end in [from, to] {
    if from < to and is_undipped_in(findings.find(ledger, :gain), ledger, end) { result is none }
  }

  if from == to { return Range { low: 0, high: 0 } }

  opening = level_by(ledger, from)
  closing = level_from(ledger, to)
  around = ledger.loss_between(opening, closing)
  if ledger.has_dip_at(from) and ledger.has_dip_at(to) { return around }
  if stock(ledger, from, gains) is none or stock(ledger, to, gains) is none { return none }

  prove every truth: Truth {
    if never_gains(truth) { truth.loss(from, to) <= truth.loss(opening.at, closing.at) }
  } by {
    a_part_loses_no_more(truth, opening.at, from, to, closing.at)
  }

  if_possible(Range { low: least_loss_inside(ledger, from, to), high: around.high })
}

// Whether two dips within a period show a loss.
pub spec fn has_loss_inside(ledger: Ledger, from: Moment, to: Moment) -> Bool {
  any opening in ledger.levels {
    any closing in ledger.levels {
      from <= opening.at and closing.at <= to and ledger.surely_lost(opening, closing) > 0
    }
  }
}

fn least_loss_inside(ledger: Ledger, from: Moment, to: Moment) -> Nanolitres {
  require from <= to
  claim every truth: Truth {
    if ledger.admits(truth) and never_gains(truth) { result <= truth.loss(from, to) }
  }

  claim result <= 0 or has_loss_inside(ledger, from, to)

  first = ledger.dips_before(from)
  last = ledger.dips_through(to) - 1
  if first >= last { return 0 }

  prove every truth: Truth {
    if ledger.admits(truth) and never_gains(truth) {
      ledger.levels[first].is_right(truth)
        and ledger.levels[last].is_right(truth)
        and truth.loss(ledger.levels[first].at, ledger.levels[last].at) <= truth.loss(from, to)
    }
  } by {
    a_part_loses_no_more(truth, from, ledger.levels[first].at, ledger.levels[last].at, to)
  }

  ledger.loss_between(ledger.levels[first], ledger.levels[last]).low
}

fn if_possible(range: Range) -> Range? {
  if range.low <= range.high { range } else { none }
}

// Returns the last dip's level at or before a moment. With no such dip, all that's known is that
// the fuel fits in the tank.
pub fn level_by(ledger: Ledger, moment: Moment) -> Level {
  claim result.at <= moment
  claim if ledger.has_dip_at(moment) { result.at == moment }
  claim every level in ledger.levels { level.at > moment or level.at <= result.at }
  claim if any level in ledger.levels { level.at <= moment } {
    ledger.levels.has(result)
  } else {
    result.at == moment
  }

  claim every truth: Truth {
    if ledger.admits(truth) { result.is_right(truth) }
  }

  ledger.levels.get(ledger.dips_through(moment) - 1) else undipped(ledger, moment)
}

// Returns the first dip's level at or after a moment, in the same way.
pub fn level_from(ledger: Ledger, moment: Moment) -> Level {
  claim result.at >= moment
  claim if ledger.has_dip_at(moment) { result.at == moment }
  claim every level in ledger.levels { level.at < moment or level.at >= result.at }
  claim if any level in ledger.levels { level.at >= moment } {
    ledger.levels.has(result)
  } else {
    result.at == moment
  }

  claim every truth: Truth {
    if ledger.admits(truth) { result.is_right(truth) }
  }

  ledger.levels.get(ledger.dips_before(moment)) else undipped(ledger, moment)
}

fn undipped(ledger: Ledger, moment: Moment) -> Level {
  Level { at: moment, stock: Range { low: 0, high: ledger.chart.capacity() } }
}

proof fn a_part_loses_no_more(truth: Truth, start: Moment, from: Moment, to: Moment, end: Moment) {
  require never_gains(truth), start <= from <= to <= end
  claim truth.loss(from, to) <= truth.loss(start, end)

  prove truth.dispensed(start, end)
    == truth.dispensed(start, from) + truth.dispensed(from, to) + truth.dispensed(to, end)
}
