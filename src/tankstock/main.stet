// tankstock TANK LOG... [--from TIME] [--to TIME]
import cli
import io
import system
import time
import tankstock/ledger { Ledger }
import tankstock/log_file { Entries }
import tankstock/summary { Summary }
import tankstock/tank_file
import ./report

// Estimates a fuel tank's stock and unexplained loss. TANK is a JSON file, and each LOG is CSV.
// Exits with 0 if all is well, 1 for a loss, 2 for bad input, 3 if the report couldn't be written,
// and 4 if there's no loss but something needs checking.
data Options {
  tank: cli.File,
  logs: Logs,
  from: time.Timestamp?,  // start at this time, such as 2027-01-05T06:00:00Z, and not the first dip
  to: time.Timestamp?,    // end at this time, and not the last dip
}

type Logs = List<cli.File> where it.size > 0

Options is cli.Cli {
  tank as "TANK", logs as "LOG", from as "--from TIME", to as "--to TIME"
}

data BadInput { message: Text }

fn read_text(file: cli.File) -> Text {
  io.read_text(file.path()) catch e { fail BadInput { message: "{e.unquoted()}" } }
}

fn read_ledger(options: Options) -> Ledger {
  source = read_text(options.tank)
  tank = tank_file.parse(source) catch e {
    fail BadInput { message: "{options.tank}: {e.message}" }
  }

  var entries = Entries.new(tank)
  for log in options.logs {
    text = read_text(log)
    entries.add_log(text) catch e { fail BadInput { message: "{log}:{e.line}: {e.message}" } }
  }

  entries.ledger()
}

fn exit_code(period: Summary) -> u8 {
  claim result is 0 | 1 | 4
  claim (result == 1) == (period.losses.size > 0)

  // All is only well if there's nothing at all to look into.
  claim (result == 0)
    == (period.losses.size + period.gains.size == 0
      and (every flag in period.flags { not flag.reason.is_doubt() })
      and period.opening is not none
      and period.closing is not none
      and period.loss is not none)

  if not period.losses.is_empty() { 1 } else if period.has_doubts() { 4 } else { 0 }
}

fn complain(code: u8, message: Str) -> u8 {
  io.report(code, "tankstock: {system.unquoted_line(message)}")
}

fn main() -> u8 {
  // The report and the exit code come from a summary of the files and the period that were given.
  claim before summary.summarize(records, start, end) {
    any cli.read<Options>(_, _, _, _, _) returned options {
      start == options.from?.moment()
        and end == options.to?.moment()
        and any read_ledger(given) returned read {
          identical(given, options) and identical(read, records)
        }
    }
  }

  claim before report.text(records, period) {
    any summary.summarize(given, _, _) returned found {
      identical(given, records) and identical(found, period)
    }
  }

  claim every summary.summarize(_, _, _) returned period {
    result == exit_code(period) or result == 3
  }

  claim if read_ledger called and not summary.summarize returned _ { result == 2 }

  options = cli.read<Options>("tankstock") catch e { return cli.report(e) }
  records = read_ledger(options) catch e { return complain(2, e.message) }
  period = summary.summarize(records, options.from?.moment(), options.to?.moment()) catch e {
    return complain(2, e.message)
  }

  io.with_stdout(add => add(report.text(records, period))) catch e {
    return complain(3, "the report is incomplete: {e.text()}")
  }

  exit_code(period)
}
