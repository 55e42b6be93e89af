import ./amounts { Litres, Millimetres }
import ./depot { Health, simulate_depot }
import ./ledger { Dip }
import ./locks { Lock }
import ./pump { Pump, Reading }
import ./samples { hour, sample_ledger }

fn flag(from: Int, to: Int, take reason: Reason) -> Flag {
  Flag { from: hour(from), to: hour(to), reason }
}

test "a tidy log has no flags" {
  expect find(sample_ledger([(0, 500), (24, 900)], [(0, 0), (24, 1000)], [(9, 5000)])).is_empty()
}

test "a rollover is noted, and a gap that leaves room for one is a doubt" {
  flags = find(sample_ledger([], [(0, 99_900), (1, 100), (200, 500)]))
  expect flags == [
    flag(0, 1, :rollover("diesel", 1)),
    flag(1, 200, :ambiguous("diesel", Turns { fewest: 0, most: 1 })),
  ]
  expect flags.map(found => found.reason.is_doubt()) == [false, true]
}

test "a lower reading that the pump couldn't have reached is flagged with its neighbours" {
  expect find(sample_ledger([], [(0, 500), (1, 600), (2, 70), (3, 500), (4, 600)])) == [
    flag(0, 1, :beside_impossible("diesel")),
    flag(1, 2, :impossible("diesel")),
    flag(2, 3, :beside_impossible("diesel")),
  ]
}

test "two pumps that are in doubt over the same stretch each get a flag" {
  one = sample_ledger([], [(0, 500), (1, 70)])
  twin = Meter.new(Pump { ..one.meters[0].pump, name: "petrol" }, one.meters[0].readings)
  expect find(Ledger.new(one.chart, [], one.deliveries, one.meters + [twin]))
    == [flag(0, 1, :impossible("diesel")), flag(0, 1, :impossible("petrol"))]
}

test "a dip is flagged if it's too deep, or may be on either side of a delivery" {
  expect find(sample_ledger([(0, 500), (9, 2003)], [(0, 0)], [(0, 5000)]))
    == [flag(0, 0, :dip_at_delivery), flag(9, 9, :dip_too_deep)]
}

test "a pump whose readings fall hours short of the dips is a doubt" {
  expect find(sample_ledger([(0, 500), (9, 500)], [])) == [flag(0, 9, :unread("diesel", 2, 9h))]

  flags = find(sample_ledger([(0, 500), (8, 500), (9, 500)], [(2, 0), (7, 0)]))
  expect flags == [flag(0, 2, :unread("diesel", 1, 2h)), flag(7, 9, :unread("diesel", 2, 2h))]
  expect flags.map(found => found.reason.is_doubt()) == [true, true]
}

test "dips at one time are a doubt if they disagree" {
  flags = find(sample_ledger([(0, 500), (0, 504), (9, 500), (9, 505)], [(0, 0), (9, 0)]))
  expect flags == [flag(9, 9, :dips_disagree)] and flags[0].reason.is_doubt()
}

test "dipping twice just before the meter is read is no more of a doubt than dipping once" {
  flags = find(sample_ledger([(0, 500), (0, 501), (9, 500)], [(1, 0), (9, 0)]))
  expect flags == [flag(0, 1, :unread("diesel", 1, 1h))]
}

type Hour = Int where 0 <= it <= 5
type Depth = Int where 1995 <= it <= 2005  // Some disagree, and some are too deep.

test "giving a dip again changes no flag" (
  depths: List<(Hour, Depth)>,
  read_at: List<Hour>,
  delivered_at: List<Hour>,
) {
  dips = depths.map(((at, depth)) => (Int(at), Millimetres(depth)))
  totals = read_at.map(at => (Int(at), Litres(0)))
  delivered = delivered_at.map(at => (Int(at), Litres(100)))
  once = find(sample_ledger(dips, totals, delivered))
  for dip in dips {
    expect find(sample_ledger(dips + [dip], totals, delivered)) == once
  }
}

type Quarter = Int where 0 <= it <= 8

fn open_minutes(closed: [Quarter], from: Int, to: Int) -> Int {
  var minutes = 0
  for at in from..to {
    if not closed.any(quarter => quarter == at) { minutes += 15 }
  }

  minutes
}

test "dips outside the readings are a doubt just if one is far, or they're at two times" (
  dipped: List<Quarter>,
  one: Quarter,
  other: Quarter,
  locked: List<Quarter>,
) {
  closed = each(List<Quarter>(), locked)
  locks = closed.map(at => Lock { from: hour(0) + at * 15m, until: hour(0) + (at + 1) * 15m })
  empty = sample_ledger([], [])
  dips = dipped.map(at => Dip { at: hour(0) + at * 15m, depth: 500 })
  readings = [one, other].map(at => Reading { at: hour(0) + at * 15m, total: 0 })
  meter = Meter.new(empty.meters[0].pump, readings, locks)

  early = Set.of(dipped).map(at => open_minutes(closed, at, min(one, other)))
  late = Set.of(dipped).map(at => open_minutes(closed, max(one, other), at))
  var doubts = List<Bool>()
  for end in [early, late] {
    outside = end.filter(minutes => minutes > 0)
    if outside.size > 0 {
      doubts.push(outside.size > 1 or outside.any(minutes => minutes > 30))
    }
  }

  flags = find(Ledger.new(empty.chart, dips, empty.deliveries, [meter]))
  expect flags.map(found => found.reason.is_doubt()) == doubts
}

test "a step gets words of its own if only the locks make it impossible" {
  expect find(sample_ledger([], [(0, 0), (1, 600)], locked: [(0, 1)]))
    == [flag(0, 1, :beyond_locks("diesel"))]
  expect find(sample_ledger([], [(0, 0), (1, 601)], locked: [(0, 1)]))
    == [flag(0, 1, :impossible("diesel"))]
}

test "a meter that's never read gets no line if it's locked from the first dip to the last" {
  dips: List<(Int, Millimetres)> = [(0, 500), (9, 500)]
  expect find(sample_ledger(dips, [], locked: [(0, 4), (4, 9)])).is_empty()
  expect find(sample_ledger(dips, [], locked: [(0, 4), (5, 9)]))
    == [flag(0, 9, :unread("diesel", 2, 1h))]
}

test "with one dip, a meter that's never read is noted unless it's locked just then" {
  noted: List<Flag> = [flag(5, 5, :unread("diesel", 1, 0s))]
  expect find(sample_ledger([(5, 500)], [])) == noted and not noted[0].reason.is_doubt()
  expect find(sample_ledger([(5, 500)], [], locked: [(0, 4), (6, 9)])) == noted
  expect find(sample_ledger([(5, 500)], [], locked: [each((0, 5), (0, 9), (5, 9))])).is_empty()
}

test "a simulated depot has no step set aside, and one line for each replacement" (
  seed: u64,
  health: Health,
) {
  records = simulate_depot(seed, health).ledger
  var replacements = 0
  for item in records.meters {
    expect not item.steps.any(step => step.is_set_aside())
    for at, reading in item.readings {
      if at > 0 and reading.is_replacement { replacements += 1 }
    }
  }

  expect find(records).count(found => found.reason is :replaced(_, _)) == replacements
}
