// Everything that's known about one period. Most callers only need this and a Ledger.
pub module

import ./amounts { Range }
import ./estimates { is_undipped_in, never_gains }
import ./findings { Direction, Finding, certain }
import ./flags { Flag, has_doubt, has_doubtful_dip, is_beyond_doubt }
import ./ledger { Ledger, Truth, nothing_flows_back }
import ./locks { clock_keeps_pace }

// An estimate is none if the records around it contradict each other.
pub data Summary {
  from: Moment,
  to: Moment,
  opening: Range?,
  delivered: Range,
  dispensed: Range,
  closing: Range?,
  loss: Range?,
  losses: List<Finding>,
  gains: List<Finding>,
  flags: List<Flag>,
}

pub table PeriodError | message: Str {
  no_dips             | "the log has no usable dip, so the period needs both a start and an end"
  backward            | "the period ends before it starts"
}

// An end that's left out is the first or the last dip.
//
// The whole log is searched for losses, and any that overlaps the period is listed. Otherwise a
// leak that takes six weeks to show would be in none of the monthly summaries.
pub fn summarize(ledger: Ledger, start: Moment? = none, end: Moment? = none) -> Summary
    fails PeriodError {
  claim if (start is none or end is none) and ledger.levels.is_empty() {
    fails :no_dips
  } else {
    first = start else ledger.levels[0].at
    last = end else ledger.levels[ledger.levels.size - 1].at
    if first > last {
      fails :backward
    } else {
      succeeds and result.from == first and result.to == last
    }
  }

  claim if succeeds {
    every truth: Truth {
      if ledger.admits(truth) { result.holds(ledger, truth) }
    }
  }

  claim if succeeds { result.is_no_wider(ledger) }
  claim if succeeds {
    are_listed(result.losses, ledger, :loss, result.from, result.to)
      and are_listed(result.gains, ledger, :gain, result.from, result.to)
  }

  // A finding that only overlaps the period is listed too.
  claim if succeeds {
    every direction: Direction {
      every finding in findings.find(ledger, direction) {
        if ledger.levels[finding.first].at < result.to
            and ledger.levels[finding.last].at > result.from {
          if direction == :loss { result.losses.has(finding) } else { result.gains.has(finding) }
        }
      }
    }
  }

  // No estimate rests on an end that's away from a dip during a gain.
  claim if succeeds and is_undipped_in(findings.find(ledger, :gain), ledger, result.from) {
    result.opening is none and (result.loss is none or result.from == result.to)
  }

  claim if succeeds and is_undipped_in(findings.find(ledger, :gain), ledger, result.to) {
    result.closing is none and (result.loss is none or result.from == result.to)
  }

  // A period that surely lost fuel never has an empty list of losses.
  claim if succeeds and result.loss is some(loss) and loss.low > 0 { not result.losses.is_empty() }

  // It lists each doubt between the dips that its estimates rest on, and makes none up.
  claim if succeeds {
    first = estimates.level_by(ledger, result.from).at
    last = estimates.level_from(ledger, result.to).at
    lists_doubts(result.flags, ledger, first, last) and every flag in result.flags {
      flag.is_true_of(ledger) or is_uncompared_flag(flag, result.from, result.to)
    }
  }

  // All is never well in a period that rests on a forgotten meter reading.
  claim if succeeds and lacks_a_reading(ledger, result.from, result.to) {
    any flag in result.flags { flag.reason.is_doubt() }
  }

  // Nor is it unless two dips were compared.
  claim if succeeds and not result.has_doubts() { compares_dips(ledger, result.from, result.to) }
  claim if succeeds {
    result.is_compared() == compares_dips(ledger, result.from, result.to)
  }

  claim if succeeds and not result.is_compared() { result.losses.is_empty() }

  from = start else ledger.levels.first()?.at else fail PeriodError.no_dips
  to = end else ledger.levels.last()?.at else fail PeriodError.no_dips
  if from > to { fail PeriodError.backward }

  // The estimates rest on everything between the dips around the period.
  used_from = start.map(moment => estimates.level_by(ledger, moment).at)
  used_to = end.map(moment => estimates.level_from(ledger, moment).at)

  prove every truth: Truth {
    if ledger.admits(truth) {
      truth.dispensed(from, to) >= 0 and truth.deliveries.total(to) >= truth.deliveries.total(from)
    }
  } by {
    nothing_flows_back(ledger, truth, from, to)
  }

  gains = findings.find(ledger, :gain)
  Summary {
    from,
    to,
    opening: estimates.stock(ledger, from, gains),
    delivered: ledger.deliveries.between(from, to).at_least_zero(),
    dispensed: ledger.dispensed(from, to).at_least_zero(),
    closing: estimates.stock(ledger, to, gains),
    loss: estimates.loss(ledger, from, to, gains),
    losses: findings_in(findings.find(ledger, :loss), ledger, from, to),
    gains: findings_in(gains, ledger, from, to),
    flags: with_uncompared(flags_in(ledger, used_from, used_to), ledger, from, to),
  }
}

// Whether each range holds the truth. Only a stock or a loss away from the dips has to assume that
// no fuel enters without a delivery.
pub spec fn Summary.holds(self, ledger: Ledger, truth: Truth) -> Bool {
  knows_start = ledger.has_dip_at(@from) or never_gains(truth)
  knows_end = ledger.has_dip_at(@to) or never_gains(truth)
  @delivered.holds(truth.deliveries.total(@to) - truth.deliveries.total(@from))
    and @dispensed.holds(truth.dispensed(@from, @to))
    and (not knows_start or (@opening is some(opening) and opening.holds(truth.stock(@from))))
    and (not knows_end or (@closing is some(closing) and closing.holds(truth.stock(@to))))
    and (not (knows_start and knows_end)
      or (@loss is some(loss) and loss.holds(truth.loss(@from, @to))))
}

// Whether the ranges at dips are the ledger's own, whose width allowance.stet bounds.
pub spec fn Summary.is_no_wider(self, ledger: Ledger) -> Bool {
  (every level in ledger.levels {
    (level.at != @from or @opening == level.stock) and (level.at != @to or @closing == level.stock)
  })
    and every opening in ledger.levels {
      every closing in ledger.levels {
        not (opening.at == @from < @to == closing.at)
          or (@loss is some(loss)
            and loss.low == ledger.surely_lost(opening, closing)
            and loss.high == -ledger.surely_gained(opening, closing))
      }
    }
}

// Whether each listed finding is real and overlaps a period, and whenever two dips within the
// period show more than error could explain, one is listed that ends by the second.
pub spec fn are_listed(
  listed: [Finding],
  ledger: Ledger,
  direction: Direction,
  from: Moment,
  to: Moment,
) -> Bool {
  (every finding in listed {
    finding.is_shown_by(ledger, direction)
      and ledger.levels[finding.first].at < to
      and ledger.levels[finding.last].at > from
  })
    and every last in 0..ledger.levels.size {
      every first in 0..last {
        if from <= ledger.levels[first].at
            and ledger.levels[last].at <= to
            and certain(ledger, direction, first, last) > 0 {
          any finding in listed { first < finding.last <= last }
        }
      }
    }
}

fn findings_in(all: [Finding], ledger: Ledger, from: Moment, to: Moment) -> List<Finding> {
  proved require every finding in all { 0 <= finding.first < finding.last < ledger.levels.size }
  claim every direction: Direction {
    if findings.find(ledger, direction) returns _ and all == findings.find(ledger, direction) {
      are_listed(result, ledger, direction, from, to)
    }
  }

  claim every finding in all {
    result.has(finding)
      or ledger.levels[finding.first].at >= to
      or ledger.levels[finding.last].at <= from
  }

  claim result.is_empty() or compares_dips(ledger, from, to)

  all.filter(
    found => overlaps(ledger.levels[found.first].at, ledger.levels[found.last].at, from, to)
  )
}

// Whether there's a doubt for each meter step that isn't beyond doubt and each doubtful dip, from
// the time `first` to the time `last`.
pub spec fn lists_doubts(listed: [Flag], ledger: Ledger, first: Moment, last: Moment) -> Bool {
  (every item in ledger.meters {
    every at in 0..item.steps.size {
      (from, to) = (item.readings[at].at, item.readings[at + 1].at)
      is_between = (first < to and from < last) or (from == to and first <= from <= last)
      is_beyond_doubt(item, at) or not is_between or has_doubt(listed, from, to)
    }
  })
    and every moment: Moment {
      if first <= moment <= last and has_doubtful_dip(ledger, moment) {
        has_doubt(listed, moment, moment)
      }
    }
}

// Whether a period takes in some of the time between a meter's readings and a dip that's more than
// 30 unlocked minutes outside them.
pub spec fn lacks_a_reading(ledger: Ledger, from: Moment, to: Moment) -> Bool {
  any item in ledger.meters {
    item.readings.first() is some(first)
      and item.readings.last() is some(last)
      and any dip in ledger.dips {
        (item.locks.unlocked(dip.at, first.at) > 30m and dip.at < to and from < first.at)
          or (item.locks.unlocked(last.at, dip.at) > 30m and last.at < to and from < dip.at)
      }
  }
}

fn flags_in(ledger: Ledger, start: Moment?, end: Moment?) -> List<Flag> {
  claim every first: Moment {
    every last: Moment {
      if (start else first) == first and (end else last) == last {
        lists_doubts(result, ledger, first, last)
      }
    }
  }

  claim every from: Moment {
    every to: Moment {
      if (start else from) <= from and to <= (end else to) and lacks_a_reading(ledger, from, to) {
        any flag in result { flag.reason.is_doubt() }
      }
    }
  }

  claim every flag in result { flag.is_true_of(ledger) }

  // The first dip and the last are the furthest from any reading, in unlocked time too.
  prove every item in ledger.meters {
    every one: Moment {
      every other: Moment {
        one > other or item.locks.clock(one) <= item.locks.clock(other)
      }
    }
  } by {
    clock_keeps_pace(item.locks, one, other)
  }

  flags.find(ledger).filter(flag => overlaps(flag.from, flag.to, start, end))
}

// Whether there are usable dips at two times, and a period takes in some of the time between them
// or has no length.
pub spec fn compares_dips(ledger: Ledger, from: Moment, to: Moment) -> Bool {
  opaque

  any one in ledger.dips {
    any other in ledger.dips {
      one.at < other.at and (from == to or (one.at < to and from < other.at))
    }
  }
}

spec fn is_uncompared_flag(flag: Flag, from: Moment, to: Moment) -> Bool {
  flag.reason is :uncompared and flag.from == from and flag.to == to
}

// Adds the flag of a period that has no two dips to compare, in its place by time.
fn with_uncompared(
  take listed: List<Flag>,
  ledger: Ledger,
  from: Moment,
  to: Moment,
) -> List<Flag> {
  proved require from <= to
  proved require every flag in listed { flag.is_true_of(ledger) }
  claim every flag in old listed { result.has(flag) }
  claim every first: Moment {
    every last: Moment {
      if lists_doubts(old listed, ledger, first, last) { lists_doubts(result, ledger, first, last) }
    }
  }

  claim every flag in result {
    flag.is_true_of(ledger) or is_uncompared_flag(flag, from, to)
  }

  claim result.any(flag => flag.reason is :uncompared) == not compares_dips(ledger, from, to)

  if has_dips_to_compare(ledger, from, to) { return listed }
  listed.insert(listed.count(flag => flag.from <= from), Flag { from, to, reason: :uncompared })
  listed
}

fn has_dips_to_compare(ledger: Ledger, from: Moment, to: Moment) -> Bool {
  claim result == compares_dips(ledger, from, to)

  if ledger.levels.size < 2 { return false }
  (first, last) = (ledger.levels[0].at, ledger.levels[ledger.levels.size - 1].at)
  from == to or (first < to and from < last)
}

// Whether something bears on a period, whose ends may be open. A stretch that only touches the
// period doesn't, but an instant does.
fn overlaps(first: Moment, last: Moment, start: Moment?, end: Moment?) -> Bool {
  is_instant = first == last
  if start is some(from) and (last < from or (last == from and not is_instant)) { return false }
  if end is some(to) and (first > to or (first == to and not is_instant)) { return false }
  true
}

// Whether there were two dips to compare. If not, an empty list of losses says nothing.
pub fn Summary.is_compared(self) -> Bool { not @flags.any(flag => flag.reason is :uncompared) }

// Whether there's a gain, a doubtful entry or a contradiction to look into.
pub fn Summary.has_doubts(self) -> Bool {
  not @gains.is_empty()
    or @flags.any(flag => flag.reason.is_doubt())
    or @opening is none
    or @closing is none
    or @loss is none
}
