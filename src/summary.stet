// Everything that's known about one period. Most callers only need this and a Ledger.
pub module

import ./amounts { Range }
import ./estimates { never_gains }
import ./findings { Finding }
import ./flags { Flag }
import ./ledger { Ledger, Truth, nothing_flows_back }

// An estimate is none if the records around it contradict each other.
pub data Summary {
  from: Moment,
  to: Moment,
  opening: Range?,
  delivered: Range,
  dispensed: Range,
  closing: Range?,
  loss: Range?,
  losses: List<Finding>,
  gains: List<Finding>,
  flags: List<Flag>,
}

pub table PeriodError | message: Str {
  no_dips             | "the log has no usable dip, so the period needs both a start and an end"
  backward            | "the period ends before it starts"
}

// An end that's left out is the first or the last dip.
//
// The whole log is searched for losses, and any that overlaps the period is listed. Otherwise a
// leak that takes six weeks to show would be in none of the monthly summaries.
pub fn summarize(ledger: Ledger, start: Moment? = none, end: Moment? = none) -> Summary
    fails PeriodError {
  claim if (start is none or end is none) and ledger.levels.is_empty() {
    fails :no_dips
  } else {
    first = start else ledger.levels[0].at
    last = end else ledger.levels[ledger.levels.size - 1].at
    if first > last {
      fails :backward
    } else {
      succeeds and result.from == first and result.to == last
    }
  }

  claim if succeeds {
    every truth: Truth {
      if ledger.admits(truth) { result.holds(ledger, truth) }
    }
  }

  claim if succeeds { result.is_no_wider(ledger) }

  from = start else ledger.levels.first()?.at else fail PeriodError.no_dips
  to = end else ledger.levels.last()?.at else fail PeriodError.no_dips
  if from > to { fail PeriodError.backward }

  // The estimates rest on everything between the dips around the period.
  used_from = start.map(moment => estimates.level_by(ledger, moment).at)
  used_to = end.map(moment => estimates.level_from(ledger, moment).at)

  prove every truth: Truth {
    if ledger.admits(truth) {
      truth.dispensed(from, to) >= 0 and truth.deliveries.total(to) >= truth.deliveries.total(from)
    }
  } by {
    nothing_flows_back(ledger, truth, from, to)
  }

  Summary {
    from,
    to,
    opening: estimates.stock(ledger, from),
    delivered: ledger.deliveries.between(from, to).at_least_zero(),
    dispensed: ledger.dispensed(from, to).at_least_zero(),
    closing: estimates.stock(ledger, to),
    loss: estimates.loss(ledger, from, to),
    losses: findings_in(ledger, :loss, from, to),
    gains: findings_in(ledger, :gain, from, to),
    flags: flags.find(ledger).filter(flag => overlaps(flag.from, flag.to, used_from, used_to)),
  }
}

// Whether each figure holds the truth. Only a stock or a loss away from the dips has to assume that
// no fuel enters without a delivery.
pub spec fn Summary.holds(self, ledger: Ledger, truth: Truth) -> Bool {
  knows_start = ledger.has_dip_at(@from) or never_gains(truth)
  knows_end = ledger.has_dip_at(@to) or never_gains(truth)
  @delivered.holds(truth.deliveries.total(@to) - truth.deliveries.total(@from))
    and @dispensed.holds(truth.dispensed(@from, @to))
    and (not knows_start or (@opening is some(opening) and opening.holds(truth.stock(@from))))
    and (not knows_end or (@closing is some(closing) and closing.holds(truth.stock(@to))))
    and (not (knows_start and knows_end)
      or (@loss is some(loss) and loss.holds(truth.loss(@from, @to))))
}

// Whether the figures at dips are the ledger's own, whose width allowance.stet bounds.
pub spec fn Summary.is_no_wider(self, ledger: Ledger) -> Bool {
  (every level in ledger.levels {
    (level.at != @from or @opening == level.stock) and (level.at != @to or @closing == level.stock)
  })
    and every opening in ledger.levels {
      every closing in ledger.levels {
        not (opening.at == @from < @to == closing.at)
          or (@loss is some(loss)
            and loss.low == ledger.surely_lost(opening, closing)
            and loss.high == -ledger.surely_gained(opening, closing))
      }
    }
}

fn findings_in(
  ledger: Ledger,
  direction: findings.Direction,
  from: Moment,
  to: Moment,
) -> List<Finding> {
  findings.find(ledger, direction).filter(
    found => overlaps(ledger.levels[found.first].at, ledger.levels[found.last].at, from, to)
  )
}

// Whether something bears on a period, whose ends may be open. A stretch that only touches the
// period doesn't, but an instant does.
fn overlaps(first: Moment, last: Moment, start: Moment?, end: Moment?) -> Bool {
  is_instant = first == last
  if start is some(from) and (last < from or (last == from and not is_instant)) { return false }
  if end is some(to) and (first > to or (first == to and not is_instant)) { return false }
  true
}

// Whether there's a gain, a doubtful entry or a contradiction to look into.
pub fn Summary.has_doubts(self) -> Bool {
  not @gains.is_empty()
    or @flags.any(flag => flag.reason.is_doubt())
    or @opening is none
    or @closing is none
    or @loss is none
}
