// These tests run the real main on a simulated machine. Most use the depot in yard.tests.
import server/scenarios { CommandResult, run_command, start_command, write_file }
import /samples { sample_tank }
import ./yard {
  Pump, Report, Tank, ambiguous, beside, beyond_locks, contradicted, daily_dips, daily_readings,
  days, delivery, dip, gained, impossible, january, line, lock, lost, reading, replaced,
  replacement, report_of, rolled_over, uncompared, unread, yard_report, yard_run,
}

// It sells 1,000 L and loses 30 L on each of two days. A day's records can be out by 41 L.
const two_days = """
  time,kind,pump,value
  2027-01-01T06:00:00Z,dip,,1000
  2027-01-01T06:00:00Z,meter,diesel,99500
  2027-01-02T06:00:00Z,dip,,897
  2027-01-02T06:00:00Z,meter,diesel,500
  2027-01-03T06:00:00Z,dip,,794
  2027-01-03T06:00:00Z,meter,diesel,1500
  """

fn with_tool(scene: fn()) {
  scenarios.run(main, autostart: false, files: [("tank", sample_tank), ("log", two_days)], scene)
}

fn printed(exit_code: u8, lines: Str) -> CommandResult {
  CommandResult { exit_code, stdout: "{lines}\n" }
}

fn refused(message: Str) -> CommandResult {
  CommandResult { exit_code: 2, stderr: "tankstock: {message}\n" }
}

// ---- The report and the exit code

const loss_report = """
  Period            2027-01-01T06:00:00Z to 2027-01-03T06:00:00Z
  Opening stock     9980.0 to 10020.0 L
  Delivered         0.0 to 0.0 L
  Dispensed         1999.0 to 2001.0 L
  Closing stock     7920.0 to 7960.0 L
  Unexplained loss  19.0 to 101.0 L

  LOSS  2027-01-01T06:00:00Z to 2027-01-03T06:00:00Z  19.0 to 101.0 L went missing
  note  2027-01-01T06:00:00Z to 2027-01-02T06:00:00Z  diesel: the meter rolled over
  """

test "a slow loss across a rollover exits with 1" with scenarios {
  with_tool(() => { expect run_command("tank log") == printed(1, loss_report) })
}

const clean_report = """
  Period            2027-01-01T06:00:00Z to 2027-01-02T06:00:00Z
  Opening stock     9980.0 to 10020.0 L
  Delivered         0.0 to 0.0 L
  Dispensed         999.0 to 1001.0 L
  Closing stock     8950.0 to 8990.0 L
  Unexplained loss  -11.0 to 71.0 L

  No loss beyond what measurement error could explain.
  note  2027-01-01T06:00:00Z to 2027-01-02T06:00:00Z  diesel: the meter rolled over
  """

test "the first day alone looks fine" with scenarios {
  with_tool(() => {
    write_file("day", two_days.lines()[..5].join("\n"))
    expect run_command("tank day") == printed(0, clean_report)
  })
}

const doubtful_log = """
  time,kind,pump,value
  2027-01-04T06:00:00Z,dip,,1200
  2027-01-04T06:00:00Z,meter,diesel,2500
  2027-01-05T06:00:00Z,meter,diesel,2600
  2027-01-06T06:00:00Z,meter,diesel,270
  2027-01-07T06:00:00Z,dip,,9000
  2027-01-07T06:00:00Z,meter,diesel,2800
  2027-01-15T06:00:00Z,meter,diesel,2900
  2027-01-16T06:00:00Z,delivery,,1000
  2027-01-16T06:00:00Z,dip,,1200
  """

const doubtful_report = """
  Period            2027-01-03T12:00:00Z to 2027-01-16T06:00:00Z
  Opening stock     unknown, as fuel appeared without a delivery
  Delivered         0.0 to 1001.0 L
  Dispensed         96.0 to 158705.0 L
  Closing stock     11980.0 to 12020.0 L
  Unexplained loss  unknown, as fuel appeared without a delivery

  No loss beyond what measurement error could explain.
  GAIN   2027-01-03T06:00:00Z to 2027-01-04T06:00:00Z  5019.0 to 5101.0 L appeared without a delivery
  CHECK  2027-01-04T06:00:00Z to 2027-01-05T06:00:00Z  diesel: not used, as it shares a reading with an impossible step
  CHECK  2027-01-05T06:00:00Z to 2027-01-06T06:00:00Z  diesel: not used, as the pump can't have gone from one reading to the other
  CHECK  2027-01-06T06:00:00Z to 2027-01-07T06:00:00Z  diesel: not used, as it shares a reading with an impossible step
  CHECK  2027-01-07T06:00:00Z to 2027-01-15T06:00:00Z  diesel: ambiguous, as the meter may have rolled over 0 to 1 times
  CHECK  2027-01-07T06:00:00Z                          dip not used, as it's deeper than the chart
  CHECK  2027-01-15T06:00:00Z to 2027-01-16T06:00:00Z  diesel: outside the meter's readings, so the pump may have run flat out
  CHECK  2027-01-16T06:00:00Z                          dip at the time of a delivery, so it may have been before or after
  """

test "doubts with no loss exit with 4" with scenarios {
  with_tool(() => {
    write_file("more", doubtful_log)
    expect run_command("tank more log --from 2027-01-03T13:00:00+01:00")
      == printed(4, doubtful_report)
  })
}

test "each pump's rollover is noted, in the order of the tank file" with scenarios {
  tank = Tank { pumps: [Pump {}, Pump { name: "gate" }] }
  totals = daily_readings([99_000, 1000]) + daily_readings([99_500, 500], "gate")
  with_tool(() => {
    found = yard_report(daily_dips([1500, 1190]) + totals, tank: tank)
    expect found.remarks == [
      lost(days(1, 2), "60.0 to 140.0 L"),
      "note {days(1, 2)} {rolled_over}",
      "note {days(1, 2)} gate: the meter rolled over",
    ]
    expect found.dispensed == "3000.0 to 3000.0 L" and found.exit_code == 1
  })
}

test "a delivery has the tank file's error unless it gives its own" with scenarios {
  morning = january(1, "08:00:00")
  deliveries = delivery(morning, 3000) + delivery(morning, 2000, error: 5)
  entries = daily_dips([500, 1000]) + daily_readings([0, 0]) + deliveries
  with_tool(() => {
    found = yard_report(entries, tank: Tank { delivery_percent: 1 })
    expect found.delivered == "4965.0 to 5035.0 L" and found.loss == "-75.0 to 75.0 L"
    expect found.remarks.is_empty() and found.exit_code == 0
  })
}

test "without a curve, a dip is only known to lie between two rows of the chart" with scenarios {
  tank = Tank { chart: "[[0, 0], [1000, 8000], [2000, 20000]]", curve: none }
  with_tool(() => {
    found = yard_report(daily_dips([1500, 500]) + daily_readings([0, 9000]), tank: tank)
    expect found.opening == "8000.0 to 20000.0 L" and found.closing == "0.0 to 8000.0 L"
    expect found.loss == "-9000.0 to 11000.0 L"
    expect found.remarks.is_empty() and found.exit_code == 0
  })
}

test "a period beyond the dips says why its ranges are wide" with scenarios {
  with_tool(() => {
    lines = run_command("tank log --from 2027-01-01T00:00:00Z --to 2027-01-04T00:00:00Z").stdout
    expect lines.contains("no dip this early") and lines.contains("no dip this late")
  })
}

test "a reader that goes away ends the tool with 141" with scenarios {
  with_tool(() => {
    process = start_command("tank log")
    process.close_output()
    expect process.wait_for_exit(1m) == 141
  })
}

// ---- Bad input

test "bad input exits with 2, and says where it is" with scenarios {
  with_tool(() => {
    write_file("bad", two_days.replace("897", "897mm"))
    write_file("empty", "time,kind,value\n")
    expect run_command("tank log bad") == refused(
      "bad:4: the value must be 0 to a million millimetres, with at most 3 digits after the point"
    )
    expect run_command("log log") == refused("log: must be JSON, but has a syntax error at byte 0")
    expect run_command("tank x") == refused("x: no such file or folder")
    expect run_command("tank empty")
      == refused("the log has no usable dip, so the period needs both a start and an end")
    expect run_command("tank log --to 2026-01-01T00:00:00Z")
      == refused("the period ends before it starts")
  })
}

// A day whose delivery has a note, between quotes.
fn noted_day(note: Str) -> Text {
  dip(january(1), 500)
    + reading(january(1), 0)
    + delivery(january(1, "08:00:00"), 1000, note: "\"{note}\"")
    + dip(january(2), 600)
    + reading(january(2), 0)
}

test "ditto marks can't swallow a delivery, however its line ends" with scenarios {
  ending = each("\n", "\r\n", "\r")
  with_tool(() => {
    swallowed = delivery(january(1, "09:00:00"), 2000).trim_end()
    expect yard_run(noted_day("{ending}{swallowed}"))
      == refused("log:4: the note's quotes run over more than one line, and take in an entry")

    found = yard_report(noted_day("late{ending}again"))
    expect found.loss == "-40.0 to 40.0 L" and found.exit_code == 0
  })
}

// ---- Dips at one time

const pumpless_tank = Tank { pumps: [] }

const two_dips_report = """
  Period            2027-01-01T06:00:00Z to 2027-01-02T06:00:00Z
  Opening stock     10000.0 to 10040.0 L
  Delivered         0.0 to 0.0 L
  Dispensed         0.0 to 0.0 L
  Closing stock     9980.0 to 9990.0 L
  Unexplained loss  10.0 to 60.0 L

  LOSS  2027-01-01T06:00:00Z to 2027-01-02T06:00:00Z  10.0 to 60.0 L went missing
  """

test "two dips at one time give one report, whichever line comes first" with scenarios {
  (one, other) = each((1000, 997), (997, 1000))
  with_tool(() => {
    write_file("tank", pumpless_tank.file())
    write_file(
      "log",
      """
        time,kind,value
        2027-01-01T06:00:00Z,dip,1002
        2027-01-02T06:00:00Z,dip,{one}
        2027-01-02T06:00:00Z,dip,{other}
        """,
    )
    expect run_command("tank log") == printed(1, two_dips_report)
  })
}

const disputed_report = """
  Period            2027-01-01T06:00:00Z to 2027-01-02T06:00:00Z
  Opening stock     9980.0 to 10020.0 L
  Delivered         0.0 to 0.0 L
  Dispensed         999.0 to 1001.0 L
  Closing stock     8850.0 to 8990.0 L
  Unexplained loss  -11.0 to 171.0 L

  No loss beyond what measurement error could explain.
  note   2027-01-01T06:00:00Z to 2027-01-02T06:00:00Z  diesel: the meter rolled over
  CHECK  2027-01-02T06:00:00Z                          dips at one time differ by more than their error, so any may be the right one
  """

test "dips that disagree exit with 4, whichever log comes first" with scenarios {
  with_tool(() => {
    write_file("day", two_days.lines()[..5].join("\n"))
    write_file("again", "time,kind,value\n2027-01-02T06:00:00Z,dip,887")
    expect run_command("tank day again") == printed(4, disputed_report)
    expect run_command("tank again day") == printed(4, disputed_report)
  })
}

// ---- Periods with no two dips to compare

// Returns the report of a run that mustn't say that there's no loss.
fn uncompared_report(entries: Str, options: Str = "") -> Report {
  ran = yard_run(entries, options)
  expect ran.exit_code == 4 and not ran.stdout.contains("No loss")
  report_of(ran)
}

test "one dip can't show that there's no loss" with scenarios {
  with_tool(() => {
    found = uncompared_report(dip(january(1), 500) + reading(january(1), 0))
    expect found.closing == "4980.0 to 5020.0 L"
    expect found.remarks == ["CHECK {january(1)} {uncompared}"]
  })
}

test "a log with only a header can't show that there's no loss" with scenarios {
  with_tool(() => {
    expect uncompared_report("", "--from {january(1)} --to {january(2)}").remarks == [
      "CHECK {days(1, 2)} {uncompared}",
      "note {january(1)} no dip this early, so the tank may have been full",
      "note {january(2)} no dip this late, so the tank may have emptied",
    ]
  })
}

fn still_day() -> Text { daily_dips([500, 500]) + daily_readings([0, 0]) }

test "a period that's wholly outside the dips can't show that there's no loss" with scenarios {
  (from, to) = ("2026-01-01T06:00:00Z", "2026-01-02T06:00:00Z")
  with_tool(() => {
    early = uncompared_report(still_day(), "--from {from} --to {to}")
    expect early.loss == "0.0 to 15020.0 L"
      and early.remarks == [
        "CHECK {from} to {to} {uncompared}",
        "note {from} no dip this early, so the tank may have been full",
      ]

    expect uncompared_report(still_day(), "--from {january(2)} --to {january(3)}").remarks == [
      "CHECK {days(2, 3)} {uncompared}",
      "note {january(3)} no dip this late, so the tank may have emptied",
    ]
  })
}

test "a period with a second between two dips, or with no length, may have no loss" with scenarios {
  (from, to) = each((january(2, "05:59:59"), january(3)), (january(2), january(2)))
  with_tool(() => {
    ran = yard_run(still_day(), "--from {from} --to {to}")
    expect ran.exit_code == 0
      and ran.stdout.contains("No loss")
      and not ran.stdout.contains("CHECK")
  })
}

type Day = Int where 1 <= it <= 5

test "the report says that there's no loss just if two dips bear on its period" (
  dipped: List<Day>,
  one: Day,
  other: Day,
) with scenarios {
  (from, to) = (min(one, other), max(one, other))
  is_compared = dipped.any(
    first => dipped.any(last => first < last and (from == to or (first < to and from < last)))
  )
  with_tool(() => {
    entries = dipped.map(day => dip(january(day), 500)).join("")
    ran = yard_run(entries, "--from {january(from)} --to {january(to)}", pumpless_tank)
    expect ran.stdout.contains("No loss") == is_compared
    expect ran.stdout.count(uncompared) == if is_compared { 0 } else { 1 }
    expect ran.exit_code == if is_compared { 0 } else { 4 }
  })
}

// ---- Gains

// The level creeps up by 30 L on each of two days, which no one day shows.
fn slow_gain() -> Text {
  daily_dips([1000, 1003, 1006, 1006]) + daily_readings([0, 0, 0, 0])
}

test "there's no stock away from a dip during a gain that took several dips to show"
    with scenarios {
  with_tool(() => {
    found = yard_report(slow_gain(), "--from {january(1, "12:00:00")} --to {january(2)}")
    expect found == Report {
      exit_code: 4,
      opening: "unknown, as fuel appeared without a delivery",
      delivered: "0.0 to 0.0 L",
      dispensed: "0.0 to 0.0 L",
      closing: "10010.0 to 10050.0 L",
      loss: "unknown, as fuel appeared without a delivery",
      remarks: [gained(days(1, 3), "20.0 to 100.0 L")],
    }
  })
}

test "the stock is given again after a gain" with scenarios {
  with_tool(() => {
    found = yard_report(slow_gain(), "--from {january(3)} --to {january(3, "12:00:00")}")
    expect found == Report {
      exit_code: 0,
      opening: "10040.0 to 10080.0 L",
      delivered: "0.0 to 0.0 L",
      dispensed: "0.0 to 0.0 L",
      closing: "10040.0 to 10080.0 L",
      loss: "0.0 to 40.0 L",
      remarks: [],
    }
  })
}

test "a loss is listed before an earlier gain, even if the two cancel out" with scenarios {
  with_tool(() => {
    ran = yard_run(daily_dips([1000, 1100, 1000]) + daily_readings([0, 0, 0]))
    found = report_of(ran)
    expect found.loss == "-40.0 to 40.0 L" and not ran.stdout.contains("No loss")
    expect found.remarks
      == [lost(days(2, 3), "960.0 to 1040.0 L"), gained(days(1, 2), "960.0 to 1040.0 L")]
    expect found.exit_code == 1
  })
}

// ---- Forgotten readings

test "a forgotten meter reading needs checking" with scenarios {
  with_tool(() => {
    found = yard_report(daily_dips([1900, 1850, 1300]) + daily_readings([5000, 5500]))
    expect found.remarks == ["CHECK {days(2, 3)} {unread}"]
    expect found.loss == "-52140.0 to 5540.0 L" and found.exit_code == 4
  })
}

test "a dip may be 30 minutes before a meter's first reading, and no more" with scenarios {
  (clock, label, code) = each(("06:30:00", "note", 0), ("06:30:01", "CHECK", 4))
  with_tool(() => {
    totals = reading(january(1, clock), 0) + reading(january(2), 0)
    found = yard_report(daily_dips([1000, 1000]) + totals)
    expect found.remarks == ["{label} {january(1)} to {january(1, clock)} {unread}"]
    expect found.exit_code == code
  })
}

test "a dip may be 30 minutes after a meter's last reading, and no more" with scenarios {
  (clock, label, code) = each(("05:30:00", "note", 0), ("05:29:59", "CHECK", 4))
  with_tool(() => {
    totals = reading(january(1), 0) + reading(january(2, clock), 0)
    found = yard_report(daily_dips([1000, 1000]) + totals)
    expect found.remarks == ["{label} {january(2, clock)} to {january(2)} {unread}"]
    expect found.exit_code == code
  })
}

// ---- Rough readings, slips and contradictions

test "a rough reading doesn't hide a loss that a good one at the same time shows" with scenarios {
  with_tool(() => {
    write_file("rough", "time,kind,pump,value,error\n2027-01-03T06:00:00Z,meter,diesel,1400,500")
    expect run_command("tank log rough") == printed(1, loss_report)
  })
}

test "a slip that's in two logs doesn't pass for a loss" with scenarios {
  slip = "2027-01-02T06:00:00Z,meter,diesel,18000"  // It should be 8000.
  with_tool(() => {
    write_file(
      "log",
      """
        time,kind,pump,value
        2027-01-01T06:00:00Z,dip,,1900
        2027-01-01T06:00:00Z,meter,diesel,1000
        2027-01-02T06:00:00Z,dip,,1200
        {slip}
        2027-01-03T06:00:00Z,dip,,100
        2027-01-03T06:00:00Z,meter,diesel,19000
        """,
    )
    write_file("again", "time,kind,pump,value\n{slip}")
    once = run_command("tank log")
    expect once.exit_code == 4 and run_command("tank log again") == once
  })
}

// Each reading has its total and its error, and the tank stands at one level.
fn idle_days(totals: [(Int, Int)]) -> Text {
  daily_dips(List.filled(totals.size, 1000))
    + List
      .filled_by(totals.size, at => reading(january(at + 1), totals[at].0, totals[at].1))
      .join("")
}

test "a meter that runs backward past a rough reading isn't a loss" with scenarios {
  totals = each([(1000, 0), (900, 200), (800, 0)], [(50, 0), (99_950, 200), (99_850, 0)])
  with_tool(() => {
    found = yard_report(idle_days(totals))
    expect found.remarks
      == ["CHECK {days(1, 2)} {contradicted}", "CHECK {days(2, 3)} {contradicted}"]
    expect found.loss == "-115640.0 to 440.0 L" and found.exit_code == 4
  })
}

test "the step on each side of a contradiction is set aside, and no other" with scenarios {
  totals = [(1000, 0), (1000, 0), (1000, 0), (900, 200), (800, 0), (800, 0), (800, 0)]
  with_tool(() => {
    found = yard_report(idle_days(totals))
    expect found.remarks == [
      "CHECK {days(2, 3)} {beside}",
      "CHECK {days(3, 4)} {contradicted}",
      "CHECK {days(4, 5)} {contradicted}",
      "CHECK {days(5, 6)} {beside}",
    ]
    expect found.exit_code == 4
  })
}

test "a rough reading between two that agree isn't flagged" with scenarios {
  with_tool(() => {
    found = yard_report(idle_days([(1000, 0), (900, 200), (1000, 0)]))
    expect found.remarks.is_empty() and found.loss == "-40.0 to 40.0 L" and found.exit_code == 0
  })
}

test "a rough reading gives the pump no more time" with scenarios {
  (start, middle, end) = (january(1), january(1, "06:01:00"), january(1, "06:02:00"))
  entries = dip(start, 1000) + dip(end, 992) + reading(start, 99_960) + reading(middle, 10, 20)
  with_tool(() => {
    flat_out = yard_report(entries + reading(end, 40))
    expect flat_out.remarks == ["note {start} to {middle} {rolled_over}"]
    expect flat_out.loss == "-40.0 to 40.0 L" and flat_out.exit_code == 0

    too_fast = yard_report(entries + reading(end, 41))
    expect too_fast.remarks
      == ["CHECK {start} to {middle} {contradicted}", "CHECK {middle} to {end} {contradicted}"]
    expect too_fast.exit_code == 4
  })
}

// ---- Locks

fn weekend(locks: Str) -> Report {
  totals = reading(january(1), 99_800) + reading(january(4), 300)
  yard_report(dip(january(1), 1000) + dip(january(4), 940) + totals + locks)
}

test "a weekend's lock leaves time for just one rollover" with scenarios {
  evening = january(1, "18:00:00")
  locks = each(
    lock(evening, january(4)),
    lock(evening, january(3)) + lock(january(2), january(4), "yard").repeat(2),
    lock(january(2, "23:52:29"), january(4)),
  )
  with_tool(() => {
    expect weekend(locks) == Report {
      exit_code: 1,
      opening: "9980.0 to 10020.0 L",
      delivered: "0.0 to 0.0 L",
      dispensed: "500.0 to 500.0 L",
      closing: "9380.0 to 9420.0 L",
      loss: "60.0 to 140.0 L",
      remarks: [lost(days(1, 4), "60.0 to 140.0 L"), "note {days(1, 4)} {rolled_over}"],
    }
  })
}

test "a weekend is ambiguous if the pump had time for a second rollover" with scenarios {
  locks = each("", lock(january(2, "23:52:30"), january(4)))
  with_tool(() => {
    found = weekend(locks)
    expect found.remarks == ["CHECK {days(1, 4)} {ambiguous("1 to 2")}"]
    expect found.loss == "-99940.0 to 140.0 L" and found.exit_code == 4
  })
}

test "a meter that's read after the dip but before opening hides no loss" with scenarios {
  totals = reading(january(1, "06:05:00"), 0) + reading(january(2, "06:05:00"), 500)
  locks = [1, 2].map(day => lock(january(day, "05:00:00"), january(day, "07:00:00"))).join("")
  with_tool(() => {
    locked = yard_report(daily_dips([1000, 940]) + totals + locks)
    expect locked.remarks == [lost(days(1, 2), "60.0 to 140.0 L")] and locked.exit_code == 1

    open = yard_report(daily_dips([1000, 940]) + totals)
    expect open.remarks == ["note {january(1)} to {january(1, "06:05:00")} {unread}"]
    expect open.loss == "-140.0 to 340.0 L" and open.exit_code == 0
  })
}

test "a rough meter hides no loss, whenever it's read during the dip's lock" with scenarios {
  clock = each("06:00:00", "06:20:00", "05:40:00", "07:00:00")
  totals = reading(january(1, clock), 20_000, 10) + reading(january(2, clock), 23_000, 10)
  locks = [1, 2].map(day => lock(january(day, "00:00:00"), january(day, "07:00:00"))).join("")
  with_tool(() => {
    found = yard_report(daily_dips([1500, 1193]) + totals + locks)
    expect found.dispensed == "2980.0 to 3020.0 L" and found.exit_code == 1
    expect found.remarks == [lost(days(1, 2), "10.0 to 130.0 L")]
  })
}

test "a dip may be 30 unlocked minutes after a meter's last reading, and no more" with scenarios {
  evening = january(1, "18:00:00")
  (clock, loss, label, code) = each(
    ("18:00:00", "-40.0 to 40.0 L", "", 0),
    ("18:30:00", "-1240.0 to 40.0 L", "note", 0),
    ("18:30:01", "-1240.7 to 40.0 L", "CHECK", 4),
  )
  with_tool(() => {
    totals = reading(january(1), 0) + reading(evening, 500)
    found = yard_report(daily_dips([1000, 950]) + totals + lock(january(1, clock), january(2)))
    expect found.remarks
      == if label.is_empty() { [] } else { ["{label} {evening} to {january(2)} {unread}"] }
    expect found.loss == loss and found.exit_code == code
  })
}

test "fuel that's counted during a lock needs checking, and isn't a loss" with scenarios {
  evening = january(1, "18:00:00")
  totals = reading(january(1), 0) + reading(evening, 500) + reading(january(2), 800)
  with_tool(() => {
    found = yard_report(daily_dips([1000, 920]) + totals + lock(evening, january(2)))
    expect found.remarks == [
      "CHECK {january(1)} to {evening} {beside}",
      "CHECK {evening} to {january(2)} {beyond_locks}",
    ]
    expect found.dispensed == "0.0 to 57600.0 L"
    expect found.loss == "-56840.0 to 840.0 L" and found.exit_code == 4
  })
}

// The tank falls by 50 L overnight, with the pump locked.
fn locked_night(totals: Str) -> Report {
  evening = january(1, "18:00:00")
  yard_report(lock(evening, january(2)) + dip(evening, 1500) + dip(january(2), 1495) + totals)
}

test "a pump that's locked all night dispenses nothing, however it's read" with scenarios {
  evening = january(1, "18:00:00")
  totals = each(
    "",
    reading(january(2), 20_000, 10),
    reading(evening, 20_000, 50) + reading(january(2), 20_000, 50),
  )
  with_tool(() => {
    found = locked_night(totals)
    expect found.dispensed == "0.0 to 0.0 L" and found.exit_code == 1
    expect found.remarks == [lost("{evening} to {january(2)}", "10.0 to 90.0 L")]
  })
}

test "a night's lock is ignored if the meter surely counted during it" with scenarios {
  evening = january(1, "18:00:00")
  with_tool(() => {
    found = locked_night(reading(evening, 20_000, 10) + reading(january(2), 20_050, 10))
    expect found.dispensed == "0.0 to 28840.0 L" and found.exit_code == 4
    expect found.remarks == ["CHECK {evening} to {january(2)} {beyond_locks}"]
  })
}

const rough_yard = Pump { reading_error: 10 }

test "a lock on one of two pumps leaves out the error in that pump's readings" with scenarios {
  tank = Tank { pumps: [rough_yard, Pump { ..rough_yard, name: "gate" }] }
  entries =
    daily_dips([1500, 1193]) + daily_readings([20_000, 23_000]) + daily_readings([500, 500], "gate")
  with_tool(() => {
    locked = yard_report(entries + lock(january(1), january(2), "gate"), tank: tank)
    expect locked.dispensed == "2980.0 to 3020.0 L" and locked.exit_code == 1
    expect locked.remarks == [lost(days(1, 2), "10.0 to 130.0 L")]

    open = yard_report(entries, tank: tank)
    expect open.dispensed == "2960.0 to 3040.0 L" and open.loss == "-10.0 to 150.0 L"
    expect open.remarks.is_empty() and open.exit_code == 0
  })
}

// The tank is dipped twice during a night's lock, and the meter is only read after both.
fn night_then_day(options: Str) -> Report {
  evening = january(1, "18:00:00")
  dips = dip(evening, 1500) + dip(january(2), 1500) + dip(january(3), 1193)
  totals = reading(january(2, "06:20:00"), 20_000) + reading(january(3), 23_000)
  night = lock(evening, january(2, "07:00:00"), "yard")
  yard_report(dips + totals + night, options, Tank { pumps: [rough_yard] })
}

test "a lock's only reading serves a period that starts at either of its dips" with scenarios {
  options = each("", "--from {january(2)}")
  with_tool(() => {
    found = night_then_day(options)
    expect found.dispensed == "2980.0 to 3020.0 L" and found.exit_code == 1
    expect found.remarks == [lost(days(2, 3), "10.0 to 130.0 L")]
  })
}

test "a period between two dips in one lock has none of its reading's error" with scenarios {
  with_tool(() => {
    found = night_then_day("--to {january(2)}")
    expect found.dispensed == "0.0 to 0.0 L" and found.loss == "-40.0 to 40.0 L"
    expect found.remarks.is_empty() and found.exit_code == 0
  })
}

test "a period of no length has no fuel dispensed or lost, even at a rough reading" with scenarios {
  with_tool(() => {
    expect night_then_day("--from {january(3)} --to {january(3)}") == Report {
      exit_code: 0,
      opening: "11910.0 to 11950.0 L",
      delivered: "0.0 to 0.0 L",
      dispensed: "0.0 to 0.0 L",
      closing: "11910.0 to 11950.0 L",
      loss: "0.0 to 0.0 L",
      remarks: [],
    }
  })
}

test "a leak that starts during a lock is reported from its start" with scenarios {
  entries = daily_dips([1500, 1498, 1496, 1193])
    + daily_readings([20_000, 20_000, 20_000, 23_000])
    + lock(january(1), january(3, "07:00:00"), "yard")
  with_tool(() => {
    found = yard_report(entries, tank: Tank { pumps: [rough_yard] })
    expect found.remarks == [lost(days(1, 4), "10.0 to 130.0 L")] and found.exit_code == 1
  })
}

test "a bad lock exits with 2, and says where it is" with scenarios {
  (entry, message) = each(
    (lock(january(2), january(2)), "the until must be after the time"),
    (lock(january(2), ""), "the until must be like {january(5)} or 2027-01-05T06:00:00+01:00"),
    (line(january(2), "locked", value: "0", until: january(3)), "a lock has no value or error"),
    (line(january(2), "dip", value: "1000", until: january(3)), "only a lock has an until"),
  )
  with_tool(() => {
    expect yard_run(dip(january(1), 1000) + entry) == refused("log:3: {message}")
  })
}

// ---- Replacements

// The old meter is last read on the 1st at 10:00.
fn replaced_at(clock: Str) -> Text {
  daily_dips([1000, 600])
    + reading(january(1), 95_000)
    + reading(january(1, "10:00:00"), 95_400)
    + replacement(january(1, clock))
    + reading(january(2), 600)
}

test "a replaced meter doesn't pass for a rollover, and both meters' errors count" with scenarios {
  (error, dispensed, loss) = each(
    (0, "1000.0 to 1000.0 L", "2960.0 to 3040.0 L"),
    (1, "996.0 to 1004.0 L", "2956.0 to 3044.0 L"),
  )
  with_tool(() => {
    tank = Tank { pumps: [Pump { reading_error: error }] }
    found = yard_report(replaced_at("10:00:00"), tank: tank)
    expect found.remarks == [lost(days(1, 2), loss), "note {january(1, "10:00:00")} {replaced}"]
    expect found.dispensed == dispensed and found.exit_code == 1
  })
}

test "a meter may be replaced 30 unlocked minutes after its last reading, and no more"
    with scenarios {
  last_read = january(1, "10:00:00")
  (clock, locks, loss, label, words) = each(
    ("10:30:00", "", "1760.0 to 3040.0 L", "note", replaced),
    ("10:30:01", "", "1759.3 to 3040.0 L", "CHECK", "{replaced} too long after its last reading"),
    ("12:00:00", lock(last_read, january(1, "12:00:00")), "2960.0 to 3040.0 L", "note", replaced),
  )
  with_tool(() => {
    found = yard_report(replaced_at(clock) + locks)
    expect found.remarks
      == [lost(days(1, 2), loss), "{label} {last_read} to {january(1, clock)} {words}"]
    expect found.exit_code == 1
  })
}

test "a bad replacement exits with 2, and says where it is" with scenarios {
  (entry, message) = each(
    (line(january(3), "replaced", value: "0"), `the tank file has no pump called ""`),
    (replacement(january(3), 100_000), "the value must be below the meter's rollover"),
    (
      replacement(january(1, "10:00:00")),
      "a replacement of this pump's meter at this time is already logged",
    ),
  )
  with_tool(() => {
    expect yard_run(replaced_at("10:00:00") + entry) == refused("log:8: {message}")
  })
}

// ---- Figures of rollovers

// The stock falls by 3,100 L in a week.
const week_dips = dip(january(1), 1500) + dip(january(8), 1190)

// The report of such a week if 3,000 L were sold.
fn leaking_week(notes: [Text] = []) -> Report {
  Report {
    exit_code: 1,
    opening: "14980.0 to 15020.0 L",
    delivered: "0.0 to 0.0 L",
    dispensed: "3000.0 to 3000.0 L",
    closing: "11880.0 to 11920.0 L",
    loss: "60.0 to 140.0 L",
    remarks: [lost(days(1, 8), "60.0 to 140.0 L")] + notes,
  }
}

fn sold_in_week(figure: Int?) -> Text {
  week_dips + reading(january(1), 20_000) + reading(january(8), 23_000, rollovers: figure)
}

test "a figure of 0 shows a week's loss, which an empty cell leaves ambiguous" with scenarios {
  with_tool(() => {
    expect yard_report(sold_in_week(0)) == leaking_week()

    unsaid = yard_report(sold_in_week(none))
    expect unsaid.remarks == ["CHECK {days(1, 8)} {ambiguous("0 to 4")}"]
    expect unsaid.loss == "-399940.0 to 140.0 L" and unsaid.exit_code == 4
  })
}

test "a figure of 1 is noted once, however its reading is repeated" with scenarios {
  figures = each<List<Int?>>([1], [1, 1], [1, none], [none, 1])
  with_tool(() => {
    closing = figures.map(figure => reading(january(8), 2000, rollovers: figure)).join("")
    expect yard_report(week_dips + reading(january(1), 99_000) + closing)
      == leaking_week(["note {days(1, 8)} {rolled_over}"])
  })
}

test "several rollovers are noted by number, and error and drift apply to them" with scenarios {
  (error, drift, dispensed, loss) = each(
    (0, 0.0, "3000.0 to 3000.0 L", "60.0 to 140.0 L"),
    (1, 0.2, "2992.0 to 3008.1 L", "51.9 to 148.0 L"),
  )
  tank = Tank { pumps: [Pump { rollover: 1000, drift_percent: drift, reading_error: error }] }
  totals = reading(january(1), 200) + reading(january(8), 200, rollovers: 3)
  with_tool(() => {
    found = yard_report(week_dips + totals, tank: tank)
    expect found == Report {
      ..leaking_week(),
      dispensed,
      loss,
      remarks: [lost(days(1, 8), loss), "note {days(1, 8)} {rolled_over} 3 times"],
    }
  })
}

test "a figure doesn't speak for the next week" with scenarios {
  with_tool(() => {
    next_week = dip(january(15), 890) + reading(january(15), 26_000)
    found = yard_report(sold_in_week(0) + next_week)
    expect found.remarks
      == [lost(days(1, 8), "60.0 to 140.0 L"), "CHECK {days(8, 15)} {ambiguous("0 to 4")}"]
    expect found.dispensed == "6000.0 to 406000.0 L" and found.exit_code == 1
  })
}

test "a figure on the first reading has no effect" with scenarios {
  with_tool(() => {
    totals = reading(january(1), 20_000, rollovers: 1) + reading(january(8), 23_000, rollovers: 0)
    expect yard_report(week_dips + totals) == leaking_week()
  })
}

test "a figure after a replacement counts from the new meter's first reading" with scenarios {
  fitted = january(1, "10:00:00")
  old_meter = reading(january(1), 95_000) + reading(fitted, 95_400)
  new_meter = replacement(fitted) + reading(january(8), 2600, rollovers: 0)
  with_tool(() => {
    expect yard_report(week_dips + old_meter + new_meter)
      == leaking_week(["note {fitted} {replaced}"])
  })
}

test "a figure that the pump can't have made needs checking, and isn't counted" with scenarios {
  (entries, words) = each(
    (sold_in_week(5), impossible),
    (sold_in_week(1_000_000) + lock(january(2), january(8)), impossible),
    (sold_in_week(1) + lock(january(2), january(8)), beyond_locks),
    (week_dips + reading(january(1), 99_000) + reading(january(8), 2000, rollovers: 0), impossible),
  )
  with_tool(() => {
    found = yard_report(entries)
    expect found.remarks == ["CHECK {days(1, 8)} {words}"]
    expect found.dispensed == "0.0 to 403200.0 L" and found.exit_code == 4
  })
}

test "a figure that's true of the meter itself invents no loss" with scenarios {
  (opening, closing, figure, label, words, dispensed, code) = each(
    (200, 0, 2, "CHECK", ambiguous("2 to 3"), "1798.0 to 2802.0 L", 4),
    (200, 0, 3, "CHECK", ambiguous("3 to 4"), "2798.0 to 3802.0 L", 4),
    (200, 1, 3, "note", "{rolled_over} 3 times", "2799.0 to 2803.0 L", 0),
    (200, 999, 3, "CHECK", ambiguous("2 to 3"), "2797.0 to 3801.0 L", 4),
    (200, 998, 2, "note", "{rolled_over} 2 times", "2796.0 to 2800.0 L", 0),
    (0, 800, 3, "CHECK", ambiguous("2 to 3"), "2798.0 to 3802.0 L", 4),
  )
  tank = Tank { pumps: [Pump { rollover: 1000, reading_error: 1 }] }
  totals = reading(january(1), opening) + reading(january(8), closing, rollovers: figure)
  with_tool(() => {
    found = yard_report(dip(january(1), 1500) + dip(january(8), 1220) + totals, tank: tank)
    expect found.remarks == ["{label} {days(1, 8)} {words}"]
    expect found.dispensed == dispensed and found.exit_code == code
  })
}

// The last reading's error reaches across zero, and its figure says that the meter rolled over.
fn near_zero_on(day: Int) -> Text {
  dip(january(1), 1500)
    + reading(january(1), 97_000)
    + dip(january(day), 1199)
    + reading(january(day), 99_990, error: 50, rollovers: 1)
}

test "a figure with two meanings is counted if the pump had time for only one" with scenarios {
  with_tool(() => {
    week = yard_report(near_zero_on(8))
    expect week.remarks == ["CHECK {days(1, 8)} {ambiguous("0 to 1")}"]
    expect week.loss == "-100070.0 to 110.0 L" and week.exit_code == 4

    day = yard_report(near_zero_on(2))
    expect day.remarks.is_empty() and day.dispensed == "2940.0 to 3040.0 L"
    expect day.loss == "-70.0 to 110.0 L" and day.exit_code == 0
  })
}

test "a bad figure exits with 2, and says where it is" with scenarios {
  with_tool(() => {
    for figure in ["-1", "1.5", "yes", "1000001"] {
      closing = line(january(8), "meter", "yard", "23000", rollovers: figure)
      expect yard_run(week_dips + reading(january(1), 20_000) + closing)
        == refused("log:5: the rollovers must be a whole number from 0 to a million")
    }

    for entry in [
      line(january(2), "dip", value: "9", rollovers: "0"),
      line(january(2), "delivery", value: "9", rollovers: "0"),
      line(january(2), "locked", until: january(3), rollovers: "0"),
      line(january(2), "replaced", "yard", "9", rollovers: "0"),
    ] {
      expect yard_run(week_dips + entry) == refused("log:4: only a meter line has rollovers")
    }

    expect yard_run(sold_in_week(0) + reading(january(8), 23_000, rollovers: 1)) == refused(
      "log:6: a different figure of rollovers for this pump at this time is already logged"
    )
  })
}
