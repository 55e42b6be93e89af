// Finds the losses and gains that measurement error can't explain, however slowly they built up.
pub module

import ./amounts { Nanolitres, Range }
import ./ledger { Ledger, Truth, levels_are_right }

pub type Direction = loss | gain

// A loss or a gain between two dips, which are given by their places in the ledger's `levels`.
pub data Finding { first: Int, last: Int, amount: Range }

// Returns the findings in order of time. Each ends at the first dip that shows it, and starts at
// the dip that shows it best. The search then begins again, so no fuel is reported twice, and a
// leak that goes on is reported each time that it outgrows the error.
pub fn find(ledger: Ledger, direction: Direction) -> List<Finding> {
  claim every finding in result { finding.is_shown_by(ledger, direction) }
  claim every at in 1..result.size { result[at - 1].last <= result[at].first }

  // Whenever two dips show more than error could explain, there's a report by the second of them.
  claim every last in 0..ledger.levels.size {
    every first in 0..last {
      if amount(ledger, direction, first, last).low > 0 {
        any finding in result { first < finding.last <= last }
      }
    }
  }

  var findings = List<Finding>(), start = 0
  for last in 1..ledger.levels.size {
    invariant 0 <= start < last
    invariant if findings.last() is some(latest) { latest.last == start } else { start == 0 }
    invariant every end in 0..last {
      every first in 0..end {
        if amount(ledger, direction, first, end).low > 0 {
          any finding in findings { first < finding.last <= end }
        }
      }
    }

    var best = start
    for first in start + 1..last {
      invariant start <= best < last
      invariant every other in start..first {
        amount(ledger, direction, other, last).low <= amount(ledger, direction, best, last).low
      }

      if amount(ledger, direction, first, last).low >= amount(ledger, direction, best, last).low {
        best = first
      }
    }

    found = amount(ledger, direction, best, last)
    if found.low > 0 {
      findings.push(Finding { first: best, last, amount: found })
      start = last
    }
  }

  findings
}

fn amount(ledger: Ledger, direction: Direction, first: Int, last: Int) -> Range {
  lost = ledger.loss_between(ledger.levels[first], ledger.levels[last])
  match direction {
    :loss => lost
    :gain => lost.negated()
  }
}

// Whether a finding is no false alarm: if the inputs are within their bounds, that much fuel really
// went missing or appeared.
pub spec fn Finding.is_shown_by(self, ledger: Ledger, direction: Direction) -> Bool {
  0 <= @first < @last < ledger.levels.size and @amount.low > 0 and every truth: Truth {
    if ledger.admits(truth) {
      lost = truth.loss(ledger.levels[@first].at, ledger.levels[@last].at)
      @amount.holds(if direction == :loss { lost } else { -lost })
    }
  }
}
