// The table that turns a depth of fuel into a volume.
pub module

import ./amounts { Litres, Millimetres, Nanolitres, Range, Tolerance, nanolitres }

pub data Row { depth: Millimetres, volume: Litres }

// Rows are numbered from 1.
pub type ChartError = too_few_rows | out_of_order(row: Int)

pub ChartError is Shown {
  fn text(self) -> Text {
    match self {
      :too_few_rows => "the chart needs at least two rows"
      :out_of_order(row) =>
        "row {row} of the chart must be deeper than the row before it, and hold no less"
    }
  }
}

pub type Chart {
  pub readonly rows: List<Row>,
  pub readonly error: Tolerance,
  pub readonly curve: Litres?,
}
  claim @rows.size >= 2
  claim every j in 0..@rows.size {
    every i in 0..j {
      @rows[i].depth < @rows[j].depth and @rows[i].volume <= @rows[j].volume
    }
  }

// The last row is the full tank, and `error` bounds each row's volume. `curve` is how much further
// the truth may be from a straight line between two rows. Without it nothing is assumed about the
// tank's shape, so a depth between two rows may hold as little as one or as much as the other.
pub fn Chart.new(take rows: List<Row>, error: Tolerance, curve: Litres? = none) -> Chart
    fails ChartError {
  claim if succeeds {
    result.rows == old rows and result.error == error and result.curve == curve
  }

  if rows.size < 2 { fail ChartError.too_few_rows }
  for at in 1..rows.size {
    if rows[at].depth <= rows[at - 1].depth or rows[at].volume < rows[at - 1].volume {
      fail ChartError.out_of_order(at + 1)
    }
  }

  Chart { rows, error, curve }
}

// The most that the tank can hold.
pub fn Chart.capacity(self) -> Nanolitres {
  claim result == @error.around(@rows[@rows.size - 1].volume).high

  @row_range(@rows.size - 1).high
}

fn Chart.row_range(self, row: Int) -> Range {
  require 0 <= row < @rows.size
  claim never panics
  claim result == @error.around(@rows[row].volume)

  @error.around(@rows[row].volume)
}

// Whether a tank that the chart describes, within its bounds, could hold `volume` at `depth`. A
// depth here is in thousandths of a millimetre.
pub spec fn Chart.admits(self, depth: Int, volume: Int) -> Bool {
  0 <= volume <= @capacity()
    and depth <= @rows[@rows.size - 1].depth.units
    and (every i, row in @rows {
      (depth < row.depth.units or volume >= @row_range(i).low)
        and (depth > row.depth.units or volume <= @row_range(i).high)
    })
    and every i in 1..@rows.size { @is_near_line(i, depth, volume) }
}

// Whether a depth between `row` and the one before it keeps within `curve` of their straight line.
spec fn Chart.is_near_line(self, row: Int, depth: Int, volume: Int) -> Bool {
  curve = @curve else return true
  if not (1 <= row < @rows.size) { return true }
  above = depth - @rows[row - 1].depth.units
  height = @rows[row].depth.units - @rows[row - 1].depth.units
  if not (0 <= above <= height) { return true }

  lower = @row_range(row - 1)
  upper = @row_range(row)
  (volume + nanolitres(curve) - lower.low) * height >= (upper.low - lower.low) * above
    and (volume - nanolitres(curve) - lower.high) * height <= (upper.high - lower.high) * above
}

// Returns the volumes that a dip allows, or none if it's deeper than the tank.
pub fn Chart.volume(self, depth: Millimetres, error: Millimetres) -> Range? {
  claim (result is none) == (depth.units - error.units > @rows[@rows.size - 1].depth.units)
  claim every true_depth: Int {
    every volume: i128 {
      if depth.units - error.units <= true_depth <= depth.units + error.units
          and @admits(true_depth, volume) {
        result is some(range) and range.holds(volume)
      }
    }
  }

  shallowest = depth.units - error.units
  if shallowest > @rows[@rows.size - 1].depth.units { return none }
  Range { low: max(@least_at(shallowest), 0), high: @most_at(depth.units + error.units) }
}

fn Chart.least_at(self, depth: Int) -> Nanolitres {
  claim every true_depth: Int {
    every volume: i128 {
      if true_depth >= depth and @admits(true_depth, volume) { result <= volume }
    }
  }

  next = @rows.partition_point(row => row.depth.units <= depth)
  if next == 0 { return 0 }
  floor = @row_range(next - 1).low
  if next == @rows.size { return floor }
  curve = @curve else return floor
  line = floor + @share_of_rise(next, depth, @row_range(next).low - floor)
  max(floor, line - nanolitres(curve))
}

fn Chart.most_at(self, depth: Int) -> Nanolitres {
  claim every true_depth: Int {
    every volume: i128 {
      if true_depth <= depth and @admits(true_depth, volume) { volume <= result }
    }
  }

  next = @rows.partition_point(row => row.depth.units < depth)
  if next == @rows.size { return @capacity() }
  ceiling = @row_range(next).high
  if next == 0 { return ceiling }
  curve = @curve else return ceiling
  base = @row_range(next - 1).high
  proof rows_rise(self, next)
  line = base + @share_of_rise(next, depth, ceiling - base)
  prove every true_depth: Int {
    every volume: i128 {
      if true_depth <= depth and @admits(true_depth, volume) { volume <= line + nanolitres(curve) }
    }
  }

  min(ceiling, line + nanolitres(curve))
}

// Returns how far a line has risen by `depth`, if it rises by `rise` from the row before to `row`.
fn Chart.share_of_rise(self, row: Int, depth: Int, rise: Nanolitres) -> Nanolitres {
  spec above = depth - @rows[row - 1].depth.units
  spec span = @rows[row].depth.units - @rows[row - 1].depth.units
  proved require 1 <= row < @rows.size and 0 <= above <= span and rise >= 0
  claim 0 <= result <= rise
  claim result * span <= rise * above < (result + 1) * span

  start = @rows[row - 1].depth.units
  (rise * (depth - start)).floor_div(@rows[row].depth.units - start)
}

proof fn rows_rise(chart: Chart, row: Int) {
  require 1 <= row < chart.rows.size
  claim chart.row_range(row - 1).low <= chart.row_range(row).low
  claim chart.row_range(row - 1).high <= chart.row_range(row).high
}
