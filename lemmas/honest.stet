part of honest

proof fn dip_is_admitted(depot: Depot, chart: Chart, dip: Dip) {
  require depot.has_honest_chart(chart), depot.has_honest_dip(chart, dip)
  require depot.truth.stock(dip.at) >= 0
  claim dip.allows(chart, depot.truth.stock(dip.at))
  claim dip.depth.units - dip.error.units <= chart.full_depth()

  if depot.depths.get(dip.at) is some(depth) {
    spec stock = depot.truth.stock(dip.at)
    spec (shallowest, deepest) =
      (dip.depth.units - dip.error.units, dip.depth.units + dip.error.units)

    prove every row in 1..chart.rows.size { chart.clears_low_line(row, shallowest, stock) } by {
      low_line_is_cleared(depot, chart, row, depth, stock, shallowest)
    }

    prove every row in 1..chart.rows.size { chart.clears_high_line(row, deepest, stock) } by {
      high_line_is_cleared(depot, chart, row, depth, stock, deepest)
    }
  }
}

proof fn low_line_is_cleared(
  depot: Depot,
  chart: Chart,
  row: Int,
  depth: Depth,
  stock: Int,
  mark: Int,
) {
  require depot.has_honest_chart(chart), 1 <= row < chart.rows.size
  require depth.parts > 0, depth.beyond(mark) >= 0, depot.keeps_to_curve(chart, row, depth, stock)
  require depth.beyond(chart.rows[row].depth.units) < 0 or stock >= depot.row_volumes[row]
  claim chart.clears_low_line(row, mark, stock)

  spec (lower, upper) = (chart.rows[row - 1], chart.rows[row])
  spec (above, height) = (mark - lower.depth.units, upper.depth.units - lower.depth.units)
  if chart.curve is some(curve) and 0 <= above <= height {
    spec (base, top) = (depot.row_volumes[row - 1], depot.row_volumes[row])
    spec volume = stock + curve.units * million

    // The stock clears the tank's true line at the mark, and so the line between the rows' low
    // ends.
    line_is_below(base, top, above, height, depth.beyond(lower.depth.units), depth.parts, volume)
    lower_ends_lower_a_line(
      chart.error.around(lower.volume).low,
      chart.error.around(upper.volume).low,
      base,
      top,
      above,
      height,
      volume,
    )
  }
}

// This is the same argument upside down, measured from the upper row.
proof fn high_line_is_cleared(
  depot: Depot,
  chart: Chart,
  row: Int,
  depth: Depth,
  stock: Int,
  mark: Int,
) {
  require depot.has_honest_chart(chart), 1 <= row < chart.rows.size
  require depth.parts > 0, depth.beyond(mark) <= 0, depot.keeps_to_curve(chart, row, depth, stock)
  require depth.beyond(chart.rows[row - 1].depth.units) > 0 or stock <= depot.row_volumes[row - 1]
  claim chart.clears_high_line(row, mark, stock)

  spec (lower, upper) = (chart.rows[row - 1], chart.rows[row])
  spec (below, height) = (upper.depth.units - mark, upper.depth.units - lower.depth.units)
  if chart.curve is some(curve) and 0 <= below <= height {
    spec (base, top) = (-depot.row_volumes[row], -depot.row_volumes[row - 1])
    spec volume = curve.units * million - stock
    line_is_below(base, top, below, height, -depth.beyond(upper.depth.units), depth.parts, volume)
    lower_ends_lower_a_line(
      -chart.error.around(upper.volume).high,
      -chart.error.around(lower.volume).high,
      base,
      top,
      below,
      height,
      volume,
    )
  }
}

// A volume that clears a rising line at `further / parts`, or clears its top, clears it at `along`.
proof fn line_is_below(
  base: Int,
  top: Int,
  along: Int,
  length: Int,
  further: Int,
  parts: Int,
  volume: Int,
) {
  require base <= top, 0 <= along <= length, parts > 0, along * parts <= further
  require if further > length * parts {
    volume >= top
  } else {
    (top - base) * further <= (volume - base) * (length * parts)
  }

  claim (top - base) * along <= (volume - base) * length
}

proof fn lower_ends_lower_a_line(
  low_base: Int,
  low_top: Int,
  base: Int,
  top: Int,
  along: Int,
  length: Int,
  volume: Int,
) {
  require low_base <= base, low_top <= top, 0 <= along <= length
  require (top - base) * along <= (volume - base) * length
  claim (low_top - low_base) * along <= (volume - low_base) * length
}

proof fn deliveries_are_admitted(log: deliveries.Deliveries, truth: deliveries.Truth) {
  require are_honest_deliveries(log.items, truth)
  claim log.admits(truth)

  prove every moment: Moment {
    arrived_by(log.items, truth.volumes, moment.micros() - 1)
        == truth.volumes[..log.count_before(moment)].sum()
      and arrived_by(log.items, truth.volumes, moment.micros())
        == truth.volumes[..log.count_through(moment)].sum()
  } by {
    the_first_have_arrived(log.items, truth.volumes, moment.micros() - 1, log.count_before(moment))
    the_first_have_arrived(log.items, truth.volumes, moment.micros(), log.count_through(moment))
  }
}

proof fn the_first_have_arrived(items: [Delivery], volumes: [Int], micros: Int, count: Int) {
  require 0 <= count <= items.size <= volumes.size
  require every at, item in items { (at < count) == (item.at.micros() <= micros) }
  claim arrived_by(items, volumes, micros) == volumes[..count].sum()

  if not items.is_empty() {
    the_first_have_arrived(items[..items.size - 1], volumes, micros, min(count, items.size - 1))
  }
}

proof fn meter_is_admitted(item: meter.Meter, truth: meter.Truth, counts: [Int]) {
  require is_honest_meter(item.pump, item.locks.items, item.readings, truth, counts)
  require are_true_figures(item.pump, item.figures, truth.turns, counts)
  claim item.admits(truth)

  clock_is_right(item.locks)
  prove every at, reading in item.retimed {
    figures.hidden_by_error(item.pump, reading).fewest
      <= laps(item.pump, counts[at]) - truth.turns[at]
      <= figures.hidden_by_error(item.pump, reading).most
  } by {
    hidden_is_right(item.pump, reading, truth.turns[at], counts[at])
  }

  prove every last in 0..item.readings.size {
    every first in 0..last { item.readings_agree(truth, first, last) }
  } by {
    if item.is_one_meter(first, last) {
      steps_add_up(item.pump, item.locks.items, item.readings, truth, counts, first, last)
    }
  }
}

proof fn hidden_is_right(pump: Pump, reading: Reading, turns: Int, count: Int) {
  require shows(pump, reading, turns, count)

  spec hidden = figures.hidden_by_error(pump, reading)
  claim hidden.fewest <= laps(pump, count) - turns <= hidden.most
}

proof fn steps_add_up(
  pump: Pump,
  locks: [Lock],
  readings: [Reading],
  truth: meter.Truth,
  counts: [Int],
  first: Int,
  last: Int,
) {
  require is_honest_meter(pump, locks, readings, truth, counts), 0 <= first <= last < readings.size
  require every at in first + 1..=last { not readings[at].is_replacement }

  spec (from, to) = (readings[first].at, readings[last].at)
  claim is_honest_step(pump, locks, from, to, truth.moved(from, to), counts[last] - counts[first])

  decreases last - first

  if first < last {
    steps_add_up(pump, locks, readings, truth, counts, first, last - 1)
  }
}

pub proof fn clock_is_right(log: Locks) {
  claim every moment: Moment {
    log.clock(moment).micros() == unlocked_by(log.items, moment.micros())
  } by {
    clock_is_right_at(log, moment)
  }
}

proof fn clock_is_right_at(log: Locks, moment: Moment) {
  claim log.clock(moment).micros() == unlocked_by(log.items, moment.micros())

  decreases moment.micros() + (1 << 59)

  if moment.micros() > -(1 << 59) {
    clock_is_right_at(log, moment - 1us)

    // Both go up by one in just the same microseconds.
    clock_ticks(log, moment - 1us, moment)
  }
}
