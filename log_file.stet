// Reads CSV logs of dips, deliveries, meter readings, locks and replacements.
pub module

import csv
import time
import ./amounts { Litres, Millimetres, Tolerance, read_litres, read_millimetres }
import ./deliveries { Deliveries, Delivery }
import ./ledger { Dip, Ledger }
import ./locks { Lock, Locks }
import ./meter { Meter }
import ./pump { Reading, Rollovers }
import ./tank_file { Tank }

pub data BadLine { line: Int, message: Text }

// The entries of one or more logs, in any order.
pub type Entries {
  tank: Tank,
  dips: List<Dip> = [],
  deliveries: List<Delivery> = [],
  delivered: Set<(Moment, Int)> = Set(),  // The time and millilitres of each delivery.
  readings: List<List<Reading>>,          // For each of the tank's pumps.
  locks: List<List<Lock>>,                // Likewise.
  shared_locks: List<Lock> = [],          // Those of every pump.
  replaced: Set<(Moment, Int)> = Set(),   // The time and the pump's place of each replacement.

  // Each figure of rollovers, by its time and its pump's place.
  figures: Map<(Moment, Int), Rollovers> = Map(),
}

pub fn Entries.new(take tank: Tank) -> Entries {
  readings = List.filled_by(tank.pumps.size, _ => List<Reading>())
  locks = List.filled_by(tank.pumps.size, _ => List<Lock>())
  Entries { tank, readings, locks }
}

const needed_columns: List<Text> = ["time", "kind", "value"]
const other_columns: List<Text> = ["pump", "error", "until", "rollovers", "note"]

// Adds a log's entries, as far as its first bad line.
pub fn Entries.add_log(edit self, text: Str) fails BadLine {
  var reader = csv.named_reader(text, ',') catch e { fail bad_csv(e) }
  reader.rename_columns(name => name.trim().lower_ascii()) catch e { fail bad_csv(e) }
  check_columns(reader.names) catch e { fail BadLine { line: 1, message: e.message } }

  while (reader.next() catch e { fail bad_csv(e) }) {
    if reader.row.all(each_cell => each_cell.is_blank()) { continue }  // A spreadsheet's empty row.
    @add_row(reader) catch e { fail BadLine { line: reader.line, message: e.message } }
  }
}

fn bad_csv(error: csv.ParseError) -> BadLine {
  BadLine { line: error.line, message: "{error.kind.message()}" }
}

data Refusal { message: Text }

fn refusal(take message: Text) -> Refusal { Refusal { message } }

// An unknown column is refused, since it may be "error" misspelled.
fn check_columns(names: [Text]) {
  if not needed_columns.all(name => names.has(name)) {
    fail refusal("the first line must name the columns time, kind and value")
  }

  for name in names {
    if not needed_columns.has(name) and not other_columns.has(name) {
      fail refusal(
        "the column \"{name}\" isn't time, kind, pump, value, error, until, rollovers or note"
      )
    }
  }
}

fn cell(reader: csv.Reader, column: Str) -> Str { (reader.get(column) else "").trim() }

type Kind = dip | delivery | meter | locked | replaced

fn Entries.add_row(edit self, reader: csv.Reader) {
  at = moment("time", cell(reader, "time"))
  kind = Kind.from_name(cell(reader, "kind").lower_ascii())
    else fail refusal("the kind must be dip, delivery, meter, locked or replaced")
  if has_lost_line(reader) {
    fail refusal("the note's quotes run over more than one line, and take in an entry")
  }

  (pump, value, error) = (cell(reader, "pump"), cell(reader, "value"), cell(reader, "error"))
  (until, figure) = (cell(reader, "until"), cell(reader, "rollovers"))
  if kind is :dip | :delivery and not pump.is_empty() { fail refusal("a {kind.name} has no pump") }
  if kind != :locked and not until.is_empty() { fail refusal("only a lock has an until") }
  if kind != :meter and not figure.is_empty() { fail refusal("only a meter line has rollovers") }
  if kind == :locked and not (value.is_empty() and error.is_empty()) {
    fail refusal("a lock has no value or error")
  }

  match kind {
    :dip => @add_dip(at, value, error)
    :delivery => @add_delivery(at, value, error)
    :meter | :replaced =>
      @add_reading(at, pump, value, error, figure, is_replacement: kind == :replaced)
    :locked => @add_lock(at, pump, until)
  }
}

// A CR LF leaves an empty line between the two, which can't pass for an entry.
const line_ends = ascii_set("\r\n")

// A note may have several lines. But two stray quotes, such as ditto marks, also make one note of
// all that's between them, and the entries there would never be read.
fn has_lost_line(reader: csv.Reader) -> Bool {
  column = reader.names.find("note") else return false
  note = reader.row[column][..]
  if note.bytes.find_in(line_ends) is none { return false }
  lines = note.split_in(line_ends)
  (first, last) = (lines[0], lines[lines.size - 1])

  // Read without the quotes, its first and last lines would each have a cell for every column.
  joins_whole_lines =
    first.count(",") >= reader.names.size - 1 - column and last.count(",") >= column
  joins_whole_lines or lines.any(has_time_and_kind)
}

fn has_time_and_kind(line: Str) -> Bool {
  line.split(',').any(part => time.parse(part.trim()) is not none)
    and line.split(',').any(part => Kind.from_name(part.trim().lower_ascii()) is not none)
}

fn Entries.add_dip(edit self, at: Moment, value: Str, own_error: Str) {
  depth = millimetres("value", value)
  error = if own_error.is_empty() { @tank.dip_error } else { millimetres("error", own_error) }
  @dips.push(Dip { at, depth, error })
}

fn Entries.add_delivery(edit self, at: Moment, value: Str, own_error: Str) {
  volume = litres("value", value)
  error = if own_error.is_empty() {
    @tank.delivery_error
  } else {
    Tolerance { litres: litres("error", own_error) }
  }

  // Logs that overlap would count a delivery twice, and that would pass for a theft.
  if @delivered.has((at, volume.units)) {
    fail refusal("a delivery of this size at this time is already logged")
  }

  @delivered.add((at, volume.units))
  @deliveries.push(Delivery { at, volume, error })
}

fn Entries.add_reading(
  edit self,
  at: Moment,
  name: Str,
  value: Str,
  own_error: Str,
  figure: Str,
  is_replacement: Bool,
) {
  place = @place_of(name)
  setup = @tank.pumps[place]
  total = litres("value", value)
  if not setup.pump.can_show(total) { fail refusal("the value must be below the meter's rollover") }

  error = if own_error.is_empty() { setup.reading_error } else { litres("error", own_error) }
  if is_replacement and not @replaced.add((at, place)) {
    fail refusal("a replacement of this pump's meter at this time is already logged")
  }

  rollovers: Rollovers? = if figure.is_empty() { none } else { read_figure(figure) }
  if rollovers is some(times) and @figures.get_or_insert((at, place), times) != times {
    fail refusal("a different figure of rollovers for this pump at this time is already logged")
  }

  @readings[place].push(Reading { at, total, error, is_replacement, rollovers })
}

fn Entries.add_lock(edit self, from: Moment, name: Str, end: Str) {
  until = moment("until", end)
  if until <= from { fail refusal("the until must be after the time") }

  lock = Lock { from, until }
  if name.is_empty() { @shared_locks.push(lock) } else { @locks[@place_of(name)].push(lock) }
}

fn Entries.place_of(self, name: Str) -> Int {
  @tank.pumps.find_where(setup => setup.pump.name == name)
    else fail refusal("the tank file has no pump called \"{name}\"")
}

fn moment(column: Str, text: Str) -> Moment {
  time.parse(text)
    else fail refusal("the {column} must be like 2027-01-05T06:00:00Z or 2027-01-05T06:00:00+01:00")
}

fn litres(column: Str, text: Str) -> Litres {
  read_litres(text) else fail bad_number(column, "0 to a trillion litres")
}

fn millimetres(column: Str, text: Str) -> Millimetres {
  read_millimetres(text) else fail bad_number(column, "0 to a million millimetres")
}

type Whole = Decimal(0)

// It's read like any other number, since a spreadsheet may write 2 as 2.0.
fn read_figure(text: Str) -> Rollovers {
  if Whole.read(text) is some(number) and Rollovers.of(number.units) is some(times) { return times }
  fail refusal("the rollovers must be a whole number from 0 to a million")
}

fn bad_number(column: Str, range: Str) -> Refusal {
  refusal("the {column} must be {range}, with at most 3 digits after the point")
}

pub fn Entries.ledger(self) -> Ledger {
  shared = Locks.new(@shared_locks).items  // They're put in order once, and not for each pump.
  var meters = List<Meter>()
  for place, setup in @tank.pumps {
    meters.push(Meter.new(setup.pump, @readings[place], shared + @locks[place]) catch _ {
      panic("each reading was checked as it was added")
    })
  }

  Ledger.new(@tank.chart, @dips, Deliveries.new(@deliveries), meters)
}
