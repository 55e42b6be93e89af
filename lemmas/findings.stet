part of findings

// Whether no dip in `start..unsettled` is a better start than `leader`, for any end from `last` on.
spec fn leads(
  ledger: Ledger,
  direction: Direction,
  start: Int,
  leader: Int,
  unsettled: Int,
  last: Int,
) -> Bool {
  every end in last..ledger.levels.size {
    every first in start..unsettled {
      certain(ledger, direction, first, end) <= certain(ledger, direction, leader, end)
    }
  }
}

proof fn rank_is_kept(ledger: Ledger, direction: Direction, earlier: Int, later: Int, last: Int) {
  require 0 <= earlier <= later < last < ledger.levels.size
  require ledger.is_settled(ledger.levels[later].at, ledger.levels[last].at)
  claim every end in last..ledger.levels.size {
    certain(ledger, direction, earlier, end) - certain(ledger, direction, later, end)
      == certain(ledger, direction, earlier, last) - certain(ledger, direction, later, last)
  } by {
    extends_alike(
      ledger,
      ledger.levels[earlier],
      ledger.levels[later],
      ledger.levels[last],
      ledger.levels[end],
    )
  }
}
