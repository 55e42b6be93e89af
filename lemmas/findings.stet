part of findings

// Whether no dip in a group is a better start than its leader, for one end.
spec fn Group.is_led(self, ledger: Ledger, direction: Direction, end: Int) -> Bool {
  0 <= @first <= @leader <= @last < end
    and @shown == certain(ledger, direction, @leader, end)
    and every dip in @first..=@last { certain(ledger, direction, dip, end) <= @shown }
}

// Whether the groups have the dips in `from..to` between them, in order, and each is led for `end`.
spec fn are_groups(
  groups: [Group],
  ledger: Ledger,
  direction: Direction,
  from: Int,
  to: Int,
  end: Int,
) -> Bool {
  0 <= from <= to
    and to == (if groups.last() is some(latest) { latest.last + 1 } else { from })
    and every at, group in groups {
      group.first == (if at == 0 { from } else { groups[at - 1].last + 1 })
        and from <= group.first
        and group.is_led(ledger, direction, end)
    }
}

proof fn none_shows_more(
  groups: [Group],
  ledger: Ledger,
  direction: Direction,
  from: Int,
  to: Int,
  end: Int,
  most: Int,
) {
  require are_groups(groups, ledger, direction, from, to, end)
  require every group in groups { group.shown <= most }
  claim every dip in from..to { certain(ledger, direction, dip, end) <= most }

  if groups.last() is some(latest) {
    none_shows_more(groups[..groups.size - 1], ledger, direction, from, latest.first, end, most)
  }
}

proof fn leader_is_kept(group: Group, ledger: Ledger, direction: Direction, end: Int) {
  require end < ledger.levels.size, group.is_led(ledger, direction, end - 1)

  spec (first, last) = (ledger.levels[group.first].at, ledger.levels[group.last].at)
  spec (before, now) = (ledger.levels[end - 1], ledger.levels[end])

  require first == last or ledger.grows_alike(first, last, before.at, now.at)

  claim every dip in group.first..=group.last {
    certain(ledger, direction, dip, end) <= certain(ledger, direction, group.leader, end)
  } by {
    if dip != group.leader {
      spec earlier = ledger.levels[min(dip, group.leader)]
      spec later = ledger.levels[max(dip, group.leader)]
      part_grows_alike(ledger, first, earlier.at, later.at, last, before.at, now.at)
      extends_alike(ledger, earlier, later, before, now)
    }
  }
}
