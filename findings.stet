// Finds the losses and gains that measurement error can't explain, however slowly they built up.
pub module

part lemmas/findings

import ./amounts { Nanolitres, Range }
import ./ledger { Ledger, Truth, extends_alike, part_grows_alike }

pub type Direction = loss | gain

// A loss or a gain between two dips, which are given by their places in the ledger's `levels`.
pub data Finding { first: Int, last: Int, amount: Range }

// Returns the findings in order of time. Each ends at the first dip that shows it, and starts at
// the dip that shows it best. The search then begins again, so no fuel is reported twice, and a
// leak that goes on is reported each time that it outgrows the error.
pub fn find(ledger: Ledger, direction: Direction) -> List<Finding> {
  claim every finding in result { finding.is_shown_by(ledger, direction) }
  claim every at in 1..result.size { result[at - 1].last <= result[at].first }

  // Whenever two dips show more than error could explain, there's a report by the second of them.
  claim every last in 0..ledger.levels.size {
    every first in 0..last {
      if certain(ledger, direction, first, last) > 0 {
        any finding in result { first < finding.last <= last }
      }
    }
  }

  var findings = List<Finding>(), groups = List<Group>()
  spec var start = 0
  for last in 1..ledger.levels.size {
    // None of the findings so far is a false alarm.
    invariant every finding in findings { finding.is_shown_by(ledger, direction) }

    // The search began again at `start`.
    invariant if findings.last() is some(latest) { latest.last == start } else { start == 0 }

    // Each dip since then is in a group, and is no better a start than its leader.
    invariant are_groups(groups, ledger, direction, start, last - 1, last - 1)

    // Nothing that the earlier dips show has been missed.
    invariant every earlier_end in 0..last {
      every first in 0..earlier_end {
        if certain(ledger, direction, first, earlier_end) > 0 {
          any finding in findings { first < finding.last <= earlier_end }
        }
      }
    }

    groups = regrouped(groups, ledger, direction, last)
    best = best_of(groups)
    proof none_shows_more(groups, ledger, direction, start, last, last, best.shown)

    if best.shown > 0 {
      first = best.leader
      found = Finding { first, last, amount: amount(ledger, direction, first, last) }
      prove found.is_shown_by(ledger, direction)
      findings.push(found)
      spec start = last
      groups.clear()
    }
  }

  findings
}

// Trying every pair of dips would be too slow for a long log. But the periods from neighbouring
// dips mostly grow alike from one end to the next. Those dips then keep their rank as a start, so
// only the best of them has to be tried. That's the `leader` of the dips from `first` to `last`.
data Group {
  first: Int,
  last: Int,
  leader: Int,
  shown: Nanolitres,  // What's certain from the leader to the latest end.
}

// Moves the groups on to the next end, and adds the dip that was the end before. A group whose
// order may have changed, as when a lock ends, is worked out again from its dips.
fn regrouped(groups: [Group], ledger: Ledger, direction: Direction, end: Int) -> List<Group> {
  spec start = groups.first()?.first else end - 1
  proved require 0 < end < ledger.levels.size
  proved require are_groups(groups, ledger, direction, start, end - 1, end - 1)
  claim are_groups(result, ledger, direction, start, end, end)

  (before, now) = (ledger.levels[end - 1].at, ledger.levels[end].at)
  var moved = List<Group>()
  for at, group in groups {
    invariant are_groups(moved, ledger, direction, start, groups.get(at)?.first else end - 1, end)

    (first, last) = (ledger.levels[group.first].at, ledger.levels[group.last].at)
    if first == last or ledger.grows_alike(first, last, before, now) {
      proof leader_is_kept(group, ledger, direction, end)

      shown = amount(ledger, direction, group.leader, end).low
      add(edit moved, Group { ..group, shown }, ledger, now)
    } else {
      for dip in group.first..group.last + 1 {
        invariant are_groups(moved, ledger, direction, start, dip, end)

        add(edit moved, alone(ledger, direction, dip, end), ledger, now)
      }
    }
  }

  add(edit moved, alone(ledger, direction, end - 1, end), ledger, now)
  moved
}

fn alone(ledger: Ledger, direction: Direction, dip: Int, end: Int) -> Group {
  Group { first: dip, last: dip, leader: dip, shown: amount(ledger, direction, dip, end).low }
}

// Adds a group, or joins it to the one before if the periods from their dips to `now` grow alike.
fn add(edit groups: List<Group>, group: Group, ledger: Ledger, now: Moment) {
  if groups.last() is some(latest)
      and ledger.grows_alike(
        ledger.levels[latest.first].at,
        ledger.levels[group.last].at,
        now,
        now,
      ) {
    groups[groups.size - 1] = Group {
      ..better(latest, group),
      first: latest.first,
      last: group.last,
    }
  } else {
    groups.push(group)
  }
}

fn best_of(groups: [Group]) -> Group {
  claim groups.has(result) and every group in groups { group.shown <= result.shown }

  var best = groups[0]
  for group in groups { best = better(best, group) }
  best
}

// The later one wins a tie.
fn better(earlier: Group, later: Group) -> Group {
  if later.shown >= earlier.shown { later } else { earlier }
}

fn amount(ledger: Ledger, direction: Direction, first: Int, last: Int) -> Range {
  claim first >= last or result.low == certain(ledger, direction, first, last)

  lost = ledger.loss_between(ledger.levels[first], ledger.levels[last])
  match direction {
    :loss => lost
    :gain => lost.negated()
  }
}

// The least that was lost or gained between two dips.
pub spec fn certain(ledger: Ledger, direction: Direction, first: Int, last: Int) -> Int {
  if not (0 <= first < last < ledger.levels.size) { return 0 }
  match direction {
    :loss => ledger.surely_lost(ledger.levels[first], ledger.levels[last])
    :gain => ledger.surely_gained(ledger.levels[first], ledger.levels[last])
  }
}

// Whether a finding is no false alarm: if the inputs are within their bounds, that much fuel really
// went missing or appeared.
pub spec fn Finding.is_shown_by(self, ledger: Ledger, direction: Direction) -> Bool {
  0 <= @first < @last < ledger.levels.size and @amount.low > 0 and every truth: Truth {
    if ledger.admits(truth) {
      lost = truth.loss(ledger.levels[@first].at, ledger.levels[@last].at)
      @amount.holds(if direction == :loss { lost } else { -lost })
    }
  }
}
