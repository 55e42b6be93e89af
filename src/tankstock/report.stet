// Writes a period's summary for a bookkeeper to read.
import time
import unicode
import tankstock/amounts { Range }
import tankstock/findings { Finding }
import tankstock/flags { Reason }
import tankstock/ledger { Ledger }
import tankstock/summary { Summary }

pub fn text(ledger: Ledger, period: Summary) -> Text {
  var out = unicode.format_table(
    [
      ["Period", span(period.from, period.to)],
      ["Opening stock", estimate(period.opening)],
      ["Delivered", "{period.delivered}"],
      ["Dispensed", "{period.dispensed}"],
      ["Closing stock", estimate(period.closing)],
      ["Unexplained loss", estimate(period.loss)],
    ],
    [],
  )

  out += "\n"
  if period.losses.is_empty() and period.is_compared() {
    out += "No loss beyond what measurement error could explain.\n"
  }

  out + unicode.format_table(remarks(ledger, period), [])
}

fn remarks(ledger: Ledger, period: Summary) -> List<List<Text>> {
  var rows = List<List<Text>>()
  for loss in period.losses {
    rows.push(["LOSS", finding_span(ledger, loss), "{loss.amount} went missing"])
  }

  for gain in period.gains {
    rows.push(["GAIN", finding_span(ledger, gain), "{gain.amount} appeared without a delivery"])
  }

  for flag in period.flags {
    label = if flag.reason.is_doubt() { "CHECK" } else { "note" }
    rows.push([label, span(flag.from, flag.to), explanation(flag.reason)])
  }

  if ledger.dips_through(period.from) == 0 {
    rows.push(["note", stamp(period.from), "no dip this early, so the tank may have been full"])
  }

  if ledger.dips_before(period.to) == ledger.levels.size {
    rows.push(["note", stamp(period.to), "no dip this late, so the tank may have emptied"])
  }

  rows
}

fn explanation(reason: Reason) -> Text {
  match reason {
    :rollover(pump, 1) => "{pump}: the meter rolled over"
    :rollover(pump, times) => "{pump}: the meter rolled over {times} times"
    :ambiguous(pump, turns) =>
      "{pump}: ambiguous, as the meter may have rolled over {turns.fewest} to {turns.most} times"
    :impossible(pump) =>
      "{pump}: not used, as the pump can't have gone from one reading to the other"
    :beyond_locks(pump) =>
      "{pump}: not used, as the meter counted more than the locks leave time for"
    :contradicted(pump) =>
      "{pump}: not used, as it lies between two readings that contradict each other"
    :beside_impossible(pump) => "{pump}: not used, as it shares a reading with an impossible step"
    :replaced(pump, _) if reason.is_doubt() =>
      "{pump}: the meter was replaced too long after its last reading"
    :replaced(pump, _) => "{pump}: the meter was replaced"
    :unread(pump, _, _) => "{pump}: outside the meter's readings, so the pump may have run flat out"
    :dip_too_deep => "dip not used, as it's deeper than the chart"
    :dip_at_delivery => "dip at the time of a delivery, so it may have been before or after"
    :dips_disagree =>
      "dips at one time differ by more than their error, so any may be the right one"
    :uncompared => "no two dips to compare, so a loss can't show"
  }
}

fn estimate(range: Range?) -> Text {
  if range is some(known) { "{known}" } else { "unknown, as fuel appeared without a delivery" }
}

fn finding_span(ledger: Ledger, finding: Finding) -> Text {
  span(ledger.levels[finding.first].at, ledger.levels[finding.last].at)
}

fn span(from: Moment, to: Moment) -> Text {
  if from == to { stamp(from) } else { "{stamp(from)} to {stamp(to)}" }
}

fn stamp(moment: Moment) -> Text { "{time.Timestamp.of(moment)}" }
