// Finds the losses and gains that measurement error can't explain, however slowly they built up.
pub module

part lemmas/findings

import ./amounts { Range }
import ./ledger { Ledger, Truth, extends_alike }

pub type Direction = loss | gain

// A loss or a gain between two dips, which are given by their places in the ledger's `levels`.
pub data Finding { first: Int, last: Int, amount: Range }

// Returns the findings in order of time. Each ends at the first dip that shows it, and starts at
// the dip that shows it best. The search then begins again, so no fuel is reported twice, and a
// leak that goes on is reported each time that it outgrows the error.
pub fn find(ledger: Ledger, direction: Direction) -> List<Finding> {
  claim every finding in result { finding.is_shown_by(ledger, direction) }
  claim every at in 1..result.size { result[at - 1].last <= result[at].first }

  // Whenever two dips show more than error could explain, there's a report by the second of them.
  claim every last in 0..ledger.levels.size {
    every first in 0..last {
      if certain(ledger, direction, first, last) > 0 {
        any finding in result { first < finding.last <= last }
      }
    }
  }

  // Trying every pair of dips would be too slow for a long log. But once the meters have been read
  // again, a dip that's the better start for one end is the better start for every later end. So of
  // the dips before `unsettled`, only the `leader` has to be tried.
  var findings = List<Finding>(), leader = 0, unsettled = 1
  spec var start = 0
  for last in 1..ledger.levels.size {
    // The search began again at `start`, and the leader is one of the settled dips since then.
    invariant 0 <= start <= leader < unsettled <= last
    invariant if findings.last() is some(latest) { latest.last == start } else { start == 0 }

    // None of the dips that have been forgotten could ever be a better start than the leader.
    invariant leads(ledger, direction, start, leader, unsettled, last - 1)

    // Nothing that the earlier dips show has been missed.
    invariant every earlier_end in 0..last {
      every first in 0..earlier_end {
        if certain(ledger, direction, first, earlier_end) > 0 {
          any finding in findings { first < finding.last <= earlier_end }
        }
      }
    }

    end = ledger.levels[last].at
    while unsettled < last and ledger.is_settled(ledger.levels[unsettled].at, end) {
      // Whichever dip loses here can be forgotten, as it would lose at every later end too.
      invariant leads(ledger, direction, start, leader, unsettled, last)

      proof rank_is_kept(ledger, direction, leader, unsettled, last)

      leader = better_start(ledger, direction, leader, unsettled, last)
      unsettled += 1
    }

    var best = leader
    for first in unsettled..last {
      invariant start <= best < last
      invariant every other in start..first {
        certain(ledger, direction, other, last) <= certain(ledger, direction, best, last)
      }

      best = better_start(ledger, direction, best, first, last)
    }

    found = amount(ledger, direction, best, last)
    if found.low > 0 {
      findings.push(Finding { first: best, last, amount: found })
      spec start = last
      leader = last
      unsettled = last + 1
    }
  }

  findings
}

// Of two dips, returns the one since which more is certain. The later one wins a tie.
fn better_start(ledger: Ledger, direction: Direction, earlier: Int, later: Int, last: Int) -> Int {
  since_earlier = amount(ledger, direction, earlier, last)
  if amount(ledger, direction, later, last).low >= since_earlier.low { later } else { earlier }
}

fn amount(ledger: Ledger, direction: Direction, first: Int, last: Int) -> Range {
  claim first >= last or result.low == certain(ledger, direction, first, last)

  lost = ledger.loss_between(ledger.levels[first], ledger.levels[last])
  match direction {
    :loss => lost
    :gain => lost.negated()
  }
}

// The least that was lost or gained between two dips.
pub spec fn certain(ledger: Ledger, direction: Direction, first: Int, last: Int) -> Int {
  if not (0 <= first < last < ledger.levels.size) { return 0 }
  match direction {
    :loss => ledger.surely_lost(ledger.levels[first], ledger.levels[last])
    :gain => ledger.surely_gained(ledger.levels[first], ledger.levels[last])
  }
}

// Whether a finding is no false alarm: if the inputs are within their bounds, that much fuel really
// went missing or appeared.
pub spec fn Finding.is_shown_by(self, ledger: Ledger, direction: Direction) -> Bool {
  0 <= @first < @last < ledger.levels.size and @amount.low > 0 and every truth: Truth {
    if ledger.admits(truth) {
      lost = truth.loss(ledger.levels[@first].at, ledger.levels[@last].at)
      @amount.holds(if direction == :loss { lost } else { -lost })
    }
  }
}
