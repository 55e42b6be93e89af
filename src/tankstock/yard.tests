// A depot for the command's tests, with the words to write its files and to read its reports.
//
// Its tank holds 10 L for each millimetre, and a dip is good to 2 mm. Its pump, yard, moves 40 L a
// minute. Every other error is 0 unless a test gives it.
import server/scenarios { CommandResult, run_command, write_file }

pub fn january(day: Int, clock: Str = "06:00:00") -> Text { "2027-01-{day.zero_pad(2)}T{clock}Z" }

pub fn days(from: Int, to: Int) -> Text { "{january(from)} to {january(to)}" }

pub data Pump {
  name: Text = "yard",
  rollover: Int = 100_000,
  drift_percent: F64 = 0.0,
  reading_error: Int = 0,
}

pub data Tank {
  chart: Text = "[[0, 0], [2000, 20000]]",
  curve: Int? = 0,
  delivery_percent: Int = 0,
  pumps: List<Pump> = [Pump {}],
}

fn Pump.entry(self) -> Text {
  """
    \{"name": "{@name}", "top_flow": 40, "rollover": {@rollover},
     "drift_percent": {@drift_percent}, "reading_error": {@reading_error}}
    """
}

pub fn Tank.file(self) -> Text {
  curve = if @curve is some(litres) { `"chart_curve": ` + "{litres}," } else { "" }
  """
    \{"chart": {@chart}, "chart_error": \{}, {curve} "dip_error": 2,
     "delivery_error": \{"percent": {@delivery_percent}},
     "pumps": [{@pumps.map(pump => pump.entry()).join(", ")}]}
    """
}

const header = "time,kind,pump,value,error,until,rollovers,note\n"

// Returns a line with any cells at all. The functions below write the usual ones.
pub fn line(
  at: Str,
  kind: Str,
  pump: Str = "",
  value: Str = "",
  error: Str = "",
  until: Str = "",
  rollovers: Str = "",
  note: Str = "",
) -> Text {
  "{at},{kind},{pump},{value},{error},{until},{rollovers},{note}\n"
}

fn cell(number: Int?) -> Text {
  if number is some(given) { "{given}" } else { "" }
}

pub fn dip(at: Str, depth: Int) -> Text { line(at, "dip", value: "{depth}") }

pub fn delivery(at: Str, volume: Int, error: Int? = none, note: Str = "") -> Text {
  line(at, "delivery", value: "{volume}", error: cell(error), note: note)
}

pub fn reading(
  at: Str,
  total: Int,
  error: Int? = none,
  rollovers: Int? = none,
  pump: Str = "yard",
) -> Text {
  line(at, "meter", pump, "{total}", cell(error), rollovers: cell(rollovers))
}

pub fn replacement(at: Str, total: Int = 0) -> Text { line(at, "replaced", "yard", "{total}") }

pub fn lock(from: Str, until: Str, pump: Str = "") -> Text {
  line(from, "locked", pump, until: until)
}

// These start on the 1st.
pub fn daily_dips(depths: [Int]) -> Text {
  List.filled_by(depths.size, at => dip(january(at + 1), depths[at])).join("")
}

pub fn daily_readings(totals: [Int], pump: Str = "yard") -> Text {
  List.filled_by(totals.size, at => reading(january(at + 1), totals[at], pump: pump)).join("")
}

pub fn yard_run(entries: Str, options: Str = "", tank: Tank = Tank {}) -> CommandResult {
  write_file("tank", tank.file())
  write_file("log", "{header}{entries}")
  run_command("tank log {options}")
}

// A report's ranges and its LOSS, GAIN, CHECK and note lines, with single spaces.
pub data Report {
  exit_code: Int,
  opening: Text,
  delivered: Text,
  dispensed: Text,
  closing: Text,
  loss: Text,
  remarks: List<Text>,
}

pub fn report_of(ran: CommandResult) -> Report {
  lines = ran.stdout.lines().map(printed => printed.words().list().join(" "))
  Report {
    exit_code: ran.exit_code,
    opening: lines[1].trim_prefix("Opening stock "),
    delivered: lines[2].trim_prefix("Delivered "),
    dispensed: lines[3].trim_prefix("Dispensed "),
    closing: lines[4].trim_prefix("Closing stock "),
    loss: lines[5].trim_prefix("Unexplained loss "),
    remarks: lines[7..].filter(printed => not printed.starts_with("No loss")),
  }
}

pub fn yard_report(entries: Str, options: Str = "", tank: Tank = Tank {}) -> Report {
  report_of(yard_run(entries, options, tank))
}

// The words of those lines.
pub fn lost(stretch: Str, range: Str) -> Text { "LOSS {stretch} {range} went missing" }

pub fn gained(stretch: Str, range: Str) -> Text {
  "GAIN {stretch} {range} appeared without a delivery"
}

pub fn ambiguous(times: Str) -> Text {
  "yard: ambiguous, as the meter may have rolled over {times} times"
}

pub const rolled_over = "yard: the meter rolled over"
pub const replaced = "yard: the meter was replaced"
pub const unread = "yard: outside the meter's readings, so the pump may have run flat out"
pub const impossible = "yard: not used, as the pump can't have gone from one reading to the other"
pub const beyond_locks = "yard: not used, as the meter counted more than the locks leave time for"

pub const contradicted =
  "yard: not used, as it lies between two readings that contradict each other"

pub const beside = "yard: not used, as it shares a reading with an impossible step"
pub const uncompared = "no two dips to compare, so a loss can't show"
