import random
import ./figures { figure_at }
import ./samples { hour, sample_tank }
import ./tank_file

const header = "time,kind,pump,value,error\n"

fn ledger_of(logs: [Text]) -> Ledger {
  var entries = Entries.new(tank_file.parse(sample_tank))
  for log in logs { entries.add_log(log) }
  entries.ledger()
}

fn problem(log: Str) -> Text {
  _ = ledger_of([log]) catch BadLine(e) { return "{e.line}: {e.message}" }
  "accepted"
}

const whole_log = """
  time,kind,pump,value,error
  1970-01-01T02:00:00Z,dip,,900.5,10
  1970-01-01T01:00:00+01:00,dip,,1000,
  1970-01-01T01:00:00Z,delivery,,5000,
  1970-01-01T03:00:00Z,delivery,,200,7
  1970-01-01T00:00:00Z,meter,diesel,17.25,
  1970-01-01T02:00:00Z,meter,diesel,90,3
  """

test "an entry has the tank's error bound unless it gives its own" {
  found = ledger_of([whole_log])
  expect found.dips
    == [Dip { at: hour(0), depth: 1000, error: 2 }, Dip { at: hour(2), depth: 900.5, error: 10 }]
  expect found.deliveries.items == [
    Delivery { at: hour(1), volume: 5000, error: Tolerance { percent: 0.1 } },
    Delivery { at: hour(3), volume: 200, error: Tolerance { litres: 7 } },
  ]
  expect found.meters[0].readings == [
    Reading { at: hour(0), total: 17.25, error: 0.5 },
    Reading { at: hour(2), total: 90, error: 3 },
  ]
}

test "logs from a spreadsheet are merged, whatever the order of their columns" {
  found = ledger_of([
    "\u{feff}Value, Kind ,Time,Note\r\n 900 ,Dip,1970-01-01 05:00:00Z,\"wet, windy\"\r\n,,,\r\n",
    header + "1970-01-01T01:00:00Z,dip,,950,\n",
  ])
  expect found.dips.map(dip => (dip.at, dip.depth)) == [(hour(1), 950), (hour(5), 900)]
}

fn row_problem(cells: Str) -> Text { problem("{header}\n1970-01-01T00:00:00Z,{cells}\n") }

test "a bad line is refused with its number" {
  expect row_problem("sale,,1,") == "3: the kind must be dip, delivery, meter, locked or replaced"
  expect row_problem("dip,diesel,1,") == "3: a dip has no pump"
  expect row_problem(each("dip,,,", "dip,,-1,", "dip,,1000001,", "dip,,0.0001,"))
    == "3: the value must be 0 to a million millimetres, with at most 3 digits after the point"
  expect row_problem("delivery,,5,-1")
    == "3: the error must be 0 to a trillion litres, with at most 3 digits after the point"
  expect row_problem("meter,petrol,1,") == `3: the tank file has no pump called "petrol"`
  expect row_problem("meter,diesel,100000,") == "3: the value must be below the meter's rollover"
  expect row_problem("delivery,,5,000,").starts_with("3: ")
}

fn until_problem(cells: Str) -> Text {
  problem("time,kind,pump,value,error,until\n1970-01-02T00:00:00Z,{cells}\n")
}

test "a bad lock is refused, and so is an until on any other line" {
  later = "1970-01-03T00:00:00Z"
  expect until_problem("locked,{each("", "diesel")},,,{later}") == "accepted"
  expect until_problem("locked,,{each("0,", ",0")},{later}") == "2: a lock has no value or error"
  expect until_problem("locked,petrol,,,{later}") == `2: the tank file has no pump called "petrol"`
  expect until_problem("locked,,,,{each("", "1970-01-03")}")
    .starts_with("2: the until must be like ")
  expect row_problem("locked,,,").starts_with("3: the until must be like ")
  expect until_problem("locked,,,,{each("1970-01-02T01:00:00+01:00", "1970-01-01T00:00:00Z")}")
    == "2: the until must be after the time"
  expect until_problem("{each("dip,", "delivery,", "meter,diesel", "replaced,diesel")},1,,{later}")
    == "2: only a lock has an until"
}

fn two_pumps() -> Entries {
  var tank = tank_file.parse(sample_tank)
  tank.pumps.push(tank.pumps[0])
  tank.pumps[1].pump.name = "petrol"
  Entries.new(tank)
}

test "a lock is of the pump that it names, or else of every pump" {
  var entries = two_pumps()
  entries.add_log("""
    time,kind,pump,value,until
    1970-01-01T01:00:00Z,locked,,,1970-01-01T02:00:00Z
    1970-01-01T02:00:00Z,locked,petrol,,1970-01-01T05:00:00Z
    """)
  expect entries.ledger().meters.map(item => item.locks.unlocked(hour(0), hour(9))) == [8h, 5h]
}

test "a replacement is refused if a reading would be" {
  cells = each(",1,", "petrol,1,", "diesel,,", "diesel,100000,", "diesel,1,-1")
  expect row_problem("replaced,{cells}") == row_problem("meter,{cells}")
  expect row_problem("replaced,{cells}").starts_with("3: ")
}

const replaced_twice = "a replacement of this pump's meter at this time is already logged"

test "each pump's meter can be replaced just once at one time, in all the logs" {
  var entries = two_pumps()
  entries.add_log(header + "1970-01-01T00:00:00Z,replaced,diesel,0,")
  entries.add_log(header + "1970-01-01T00:00:00Z,replaced,petrol,0,")
  expect entries.add_log(header + "1970-01-01T01:00:00+01:00,replaced,diesel,5,") fails BadLine(e)
    and e == BadLine { line: 2, message: replaced_twice }
}

const figure_header = "time,kind,pump,value,rollovers\n"

test "a figure is a whole number up to a million, and an empty cell says nothing" {
  (text, meant) =
    each<(Str, Rollovers?)>((" ", none), ("0", 0), (" 2.0", 2), ("1000000", 1_000_000))
  found = ledger_of([
    figure_header + "1970-01-01T00:00:00Z,meter,diesel,0,",
    figure_header + "1970-01-02T00:00:00Z,meter,diesel,0,{text}",
  ])
  expect figure_at(found.meters[0].figures, 0)?.rollovers == meant
}

const figures_differ =
  "a different figure of rollovers for this pump at this time is already logged"

test "each pump has just one figure at one time, in all the logs" {
  var entries = two_pumps()
  entries.add_log(figure_header + "1970-01-01T00:00:00Z,meter,diesel,0,1")
  entries.add_log(figure_header + "1970-01-01T00:00:00Z,meter,petrol,0,2")
  entries.add_log(figure_header + "1970-01-01T00:00:01Z,meter,diesel,0,2")
  expect entries.add_log(
    figure_header + "1970-01-01T01:00:00+01:00,meter,diesel,5,2"
  ) fails BadLine(e) and e == BadLine { line: 2, message: figures_differ }
}

test "a time without a zone is refused" {
  expect problem(header + "1970-01-01T00:00:00,dip,,1,").starts_with("2: the time must be like ")
}

test "a log needs the right columns" {
  expect problem(each("", "time,value\n"))
    == "1: the first line must name the columns time, kind and value"
  expect problem("time,kind,value,eror\n")
    == `1: the column "eror" isn't time, kind, pump, value, error, until, rollovers or note`
  expect problem("time,kind,value,Value\n").starts_with("1: ")
}

test "logs that overlap can't count a delivery twice" {
  expect ledger_of([whole_log, whole_log]) fails BadLine { line: 4, .. }
}

test "ditto marks can't turn an entry into part of a note" {
  (one, other) = ("1970-01-01T00:00:00Z,dip,1000", "1970-01-02T00:00:00Z,dip,900")
  log = each(
    "time,kind,value,note\n{one},\"\n{other},\"\n",
    "time,kind,value,note\r\n{one},\"wet\r\n{other},ice 2\"\r\n",
    "note,time,kind,value\n\",{one}\n\",{other}\n",
  )
  expect problem(log) == "2: the note's quotes run over more than one line, and take in an entry"
}

test "ditto marks can't join the start of one entry to the end of the next" {
  log = each(
    "time,note,kind,value\n1970-01-01T00:00:00Z,\",delivery,5000\n1970-01-02T00:00:00Z,\",dip,900\n",
    "time,kind,value,note\n1970-01-01T00:00:00Z,dip,1000,\"\n1970-01-02 00:00,dip,900,\"\n",
  )
  expect problem(log) == "2: the note's quotes run over more than one line, and take in an entry"
}

test "a note may have several lines, or quote an entry on one" {
  note = each("wet,\ndip,again\n1970-01-02T00:00:00Z", "was 1, 1970-01-02T00:00:00Z,dip,900")
  expect problem("time,kind,value,note\n1970-01-01T00:00:00Z,dip,1000,\"{note}\"\n") == "accepted"
}

// An entry has few times and values to choose from, so that many share a time, and some agree.
type Hour = Int where 0 <= it <= 3
type Few = Int where 0 <= it <= 5
data Line { kind: Kind, hour: Hour, value: Few, error: Few?, zone: Few, has_figure: Bool }

fn Line.rollovers(self) -> Rollovers? {
  if @kind == :meter and @has_figure { Rollovers(@hour % 2) } else { none }
}

fn Line.cell(self, column: Str) -> Text {
  match column {
    "time" => "1970-01-01T0{@hour + @zone}:00:00+0{@zone}:00"
    "kind" => @kind.name
    "pump" => if @kind is :meter | :replaced or (@kind == :locked and @error is none) {
      "diesel"
    } else {
      ""
    }
    "value" => if @kind == :locked { "" } else { "{1000 + @value}.25" }
    "error" => if @kind != :locked and @error is some(error) { "{error}" } else { "" }
    "until" => if @kind == :locked { "1970-01-01T0{@hour + 1 + @value}:00:00Z" } else { "" }
    "rollovers" => if @rollovers() is some(times) { "{times}" } else { "" }
    else => "7"
  }
}

// Writes the lines to one or two logs, with the lines and each log's columns in a random order.
fn scrambled_logs(lines: [Line], seed: u64) -> List<Text> {
  var rng = random.new(seed), shuffled = copy lines, logs = List<Text>()
  rng.shuffle(edit shuffled)
  cut = rng.below(lines.size + 1)
  for part in [shuffled[..cut], shuffled[cut..]] {
    var columns: List<Text> = [
      "time", "kind", "pump", "value", "error", "until", "rollovers", "note",
    ]
    rng.shuffle(edit columns)
    rows = part.map(line => columns.map(column => line.cell(column)).join(","))
    logs.push(([columns.join(",")] + rows).join("\n"))
  }

  logs
}

// Returns the ledger that the lines stand for, without reading any text.
fn ledger_meant(lines: [Line]) -> Ledger {
  var dips = List<Dip>(), delivered = List<Delivery>(), readings = List<Reading>()
  var locks = List<Lock>()
  for line in lines {
    (at, units) = (hour(line.hour), 1_000_250 + 1000 * line.value)
    match line.kind {
      :dip => dips.push(Dip {
        at,
        depth: Millimetres.units(units),
        error: Millimetres(line.error else 2),
      })
      :delivery => {
        error = line.error.map(own => Tolerance { litres: Litres(own) })
          else Tolerance { percent: 0.1 }
        delivered.push(Delivery { at, volume: Litres.units(units), error })
      }
      :meter | :replaced => {
        error = Litres.units(line.error.map(own => 1000 * own) else 500)
        readings.push(Reading {
          at,
          total: Litres.units(units),
          error,
          is_replacement: line.kind == :replaced,
          rollovers: line.rollovers(),
        })
      }
      :locked => locks.push(Lock { from: at, until: at + (1 + line.value) * 1h })
    }
  }

  tank = tank_file.parse(sample_tank)
  meter = Meter.new(tank.pumps[0].pump, readings, locks)
  Ledger.new(tank.chart, dips, Deliveries.new(delivered), [meter])
}

test "each line is read as it was meant, in any order of lines, columns and logs" (
  lines: List<Line>,
  seed: u64,
) {
  var kept = List<Line>(), refusals = List<Text>()
  for line in lines {
    same = kept.filter(other => other.kind == line.kind and other.hour == line.hour)
    if line.kind == :delivery and same.any(other => other.value == line.value) {
      refusals.push("a delivery of this size at this time is already logged")
    } else if line.kind == :replaced and not same.is_empty() {
      refusals.push(replaced_twice)
    } else {
      kept.push(line)
    }
  }

  expect ledger_of(scrambled_logs(kept, seed)) == ledger_meant(kept)
  if not refusals.is_empty() {
    expect ledger_of(scrambled_logs(lines, seed)) fails BadLine(e) and refusals.has(e.message)
  }
}

// A line of a log that may have a slip in its time or its kind.
data Typed { line: Line, has_bad_time: Bool, has_bad_kind: Bool }

fn Typed.cell(self, column: Str) -> Text {
  is_bad = (column == "time" and @has_bad_time) or (column == "kind" and @has_bad_kind)
  if is_bad { "?" } else { @line.cell(column) }
}

test "no two stray quotes in a column make one entry out of several lines" (
  first: Typed,
  between: List<Typed>,
  last: Typed,
  seed: u64,
) {
  var rng = random.new(seed)
  var columns: List<Text> = ["time", "kind", "pump", "value", "error", "until", "rollovers", "note"]
  rng.shuffle(edit columns)
  quoted = each(0..columns.size)

  var rows = ([first] + between + [last]).map(typed => columns.map(column => typed.cell(column)))
  (top, bottom) = (0, rows.size - 1)
  rows[top][quoted] = "\"" + rows[top][quoted]
  rows[bottom][quoted] += "\""
  (ending, inside) = (each("\n", "\r\n"), each("\n", "\r\n", "\r"))
  log = columns.join(",") + ending + rows.map(row => row.join(",")).join(inside)
  expect ledger_of([log]) fails BadLine { line: 2, .. }
}

table Piece | text: Str {
  word      | "wet"
  comma     | ","
  time      | "1970-01-02T00:00:00Z"
  kind      | "dip"
  ending    | "\n"
}

test "a note is judged the same whatever its lines end with" (pieces: List<(Piece, Few)>) {
  (names, before, after) = each(
    ("time,kind,value,note", "1970-01-01T00:00:00Z,dip,1000,", ""),
    ("time,note,kind,value", "1970-01-01T00:00:00Z,", ",dip,1000"),
  )
  plain = pieces.map(((piece, _)) => piece.text).join("")
  mixed = pieces
    .map(((piece, way)) => if piece == :ending {
      ["\n", "\r\n", "\r"][way % 3]
    } else {
      piece.text
    })
    .join("")
  expect problem("{names}\n{before}\"{mixed}\"{after}\n")
    == problem("{names}\n{before}\"{plain}\"{after}\n")
}

test "a damaged log is refused, or keeps an entry for each line" (position: u16, byte: u8) {
  var damaged = copy whole_log.bytes
  damaged[Int(position) % damaged.size] = byte % 128
  text = damaged.utf8_lossy()
  found = ledger_of([text]) catch BadLine(_) { return }
  entries = found.dips.size
    + found.too_deep.size
    + found.deliveries.items.size
    + found.meters[0].readings.size
  expect entries == text.lines().count(line => not line.is_blank()) - 1
}
