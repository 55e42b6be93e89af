// tankstock TANK LOG... [--from TIME] [--to TIME]
import cli
import io
import system
import time
import ./ledger { Ledger }
import ./log_file { Entries }
import ./report
import ./summary { Summary }
import ./tank_file

// Estimates a fuel tank's stock and unexplained loss. TANK is a JSON file, and each LOG is CSV.
// Exits with 0 if all is well, 1 for a loss, 2 for bad input, 3 if the report couldn't be written,
// and 4 if there's no loss but something needs checking.
data Options {
  tank: cli.File,
  logs: Logs,
  from: time.Timestamp?,  // start at this time, such as 2027-01-05T06:00:00Z, and not the first dip
  to: time.Timestamp?,    // end at this time, and not the last dip
}

type Logs = List<cli.File> where it.size > 0

Options is cli.Cli {
  tank as "TANK", logs as "LOG", from as "--from TIME", to as "--to TIME"
}

data BadInput { message: Text }

fn read_text(file: cli.File) -> Text {
  io.read_text(file.path()) catch e { fail BadInput { message: "{e.unquoted()}" } }
}

fn read_ledger(options: Options) -> Ledger {
  source = read_text(options.tank)
  tank = tank_file.parse(source) catch e {
    fail BadInput { message: "{options.tank}: {e.message}" }
  }

  var entries = Entries.new(tank)
  for log in options.logs {
    text = read_text(log)
    entries.add_log(text) catch e { fail BadInput { message: "{log}:{e.line}: {e.message}" } }
  }

  entries.ledger()
}

fn exit_code(period: Summary) -> u8 {
  if not period.losses.is_empty() { 1 } else if period.has_doubts() { 4 } else { 0 }
}

fn complain(code: u8, message: Str) -> u8 {
  io.report(code, "tankstock: {system.unquoted_line(message)}")
}

fn main() -> u8 {
  options = cli.read<Options>("tankstock") catch e { return cli.report(e) }
  records = read_ledger(options) catch e { return complain(2, e.message) }
  period = summary.summarize(records, options.from?.moment(), options.to?.moment()) catch e {
    return complain(2, e.message)
  }

  io.with_stdout(add => add(report.text(records, period))) catch e {
    return complain(3, "the report is incomplete: {e.text()}")
  }

  exit_code(period)
}
