part of findings

// Whether no dip in `start..unsettled` is a better start than `leader`, for any end from `last` on.
spec fn leads(
  ledger: Ledger,
  direction: Direction,
  start: Int,
  leader: Int,
  unsettled: Int,
  last: Int,
) -> Bool {
  not has_every_amount(ledger, direction) or every end in last..ledger.levels.size {
    every first in start..unsettled {
      amount(ledger, direction, first, end).low <= amount(ledger, direction, leader, end).low
    }
  }
}

proof fn rank_is_kept(ledger: Ledger, direction: Direction, earlier: Int, later: Int, last: Int) {
  require 0 <= earlier <= later <= last < ledger.levels.size
  require ledger.is_settled(ledger.levels[later].at, ledger.levels[last].at)
  claim every end in last..ledger.levels.size {
    if has_every_amount(ledger, direction) {
      amount(ledger, direction, earlier, end).low - amount(ledger, direction, later, end).low
        == amount(ledger, direction, earlier, last).low - amount(ledger, direction, later, last).low
    }
  } by {
    // Apart from the fuel dispensed, each amount is one term for its start and one for its end.
    prove amount(ledger, direction, earlier, end) returns _
    prove amount(ledger, direction, later, end) returns _
    prove amount(ledger, direction, earlier, last) returns _
    prove amount(ledger, direction, later, last) returns _
    dispensed_is_settled(
      ledger,
      ledger.levels[earlier].at,
      ledger.levels[later].at,
      ledger.levels[last].at,
      ledger.levels[end].at,
    )
  }
}
