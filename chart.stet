// The table that turns a depth of fuel into a volume.
pub module

import ./amounts { Litres, Millimetres, Nanolitres, Range, Tolerance, nanolitres }

pub data Row { depth: Millimetres, volume: Litres }

// Rows are numbered from 1.
pub type ChartError = too_few_rows | out_of_order(row: Int)

pub ChartError is Shown {
  fn text(self) -> Text {
    match self {
      :too_few_rows => "the chart needs at least two rows"
      :out_of_order(row) =>
        "row {row} of the chart must be deeper than the row before it, and hold no less"
    }
  }
}

pub type Chart {
  pub readonly rows: List<Row>,
  pub readonly error: Tolerance,
  pub readonly curve: Litres?,
}
  claim @rows.size >= 2
  claim every j in 0..@rows.size {
    every i in 0..j {
      @rows[i].depth < @rows[j].depth and @rows[i].volume <= @rows[j].volume
    }
  }

// The last row is the full tank, and `error` bounds each row's volume. `curve` is how much further
// the truth may be from a straight line between two rows. Without it nothing is assumed about the
// tank's shape, so a depth between two rows may hold as little as one or as much as the other.
pub fn Chart.new(take rows: List<Row>, error: Tolerance, curve: Litres? = none) -> Chart
    fails ChartError {
  claim if succeeds {
    result.rows == old rows and result.error == error and result.curve == curve
  }

  if rows.size < 2 { fail ChartError.too_few_rows }
  for at in 1..rows.size {
    if rows[at].depth <= rows[at - 1].depth or rows[at].volume < rows[at - 1].volume {
      fail ChartError.out_of_order(at + 1)
    }
  }

  Chart { rows, error, curve }
}

// The most that the tank can hold.
pub fn Chart.capacity(self) -> Nanolitres {
  claim result == @error.around(@rows[@rows.size - 1].volume).high

  @row_range(@rows.size - 1).high
}

fn Chart.row_range(self, row: Int) -> Range {
  require 0 <= row < @rows.size
  claim never panics
  claim result == @error.around(@rows[row].volume)

  @error.around(@rows[row].volume)
}

// The depth of a full tank. A depth that's an Int is in thousandths of a millimetre.
pub fn Chart.full_depth(self) -> Int {
  claim every row in @rows { row.depth.units <= result }
  claim any row in @rows { row.depth.units == result }

  @rows[@rows.size - 1].depth.units
}

// Whether a tank that the chart describes, within its bounds, could hold as little as `volume` when
// the fuel is at least `depth` deep.
pub spec fn Chart.admits_as_little(self, depth: Int, volume: Int) -> Bool {
  volume >= 0
    and (every i, row in @rows { depth < row.depth.units or volume >= @row_range(i).low })
    and every i in 1..@rows.size { @clears_low_line(i, depth, volume) }
}

// Whether it could hold as much as `volume` when the fuel is at most `depth` deep.
pub spec fn Chart.admits_as_much(self, depth: Int, volume: Int) -> Bool {
  volume <= @capacity()
    and (every i, row in @rows { depth > row.depth.units or volume <= @row_range(i).high })
    and every i in 1..@rows.size { @clears_high_line(i, depth, volume) }
}

// Whether a volume is at most `curve` below the line from the least that the row before `row` may
// hold to the least that `row` may. It only applies to a depth between the two.
internal spec fn Chart.clears_low_line(self, row: Int, depth: Int, volume: Int) -> Bool {
  curve = @curve else return true
  if not (1 <= row < @rows.size) { return true }
  above = depth - @rows[row - 1].depth.units
  height = @rows[row].depth.units - @rows[row - 1].depth.units
  (base, top) = (@row_range(row - 1).low, @row_range(row).low)
  not (0 <= above <= height) or (volume + nanolitres(curve) - base) * height >= (top - base) * above
}

internal spec fn Chart.clears_high_line(self, row: Int, depth: Int, volume: Int) -> Bool {
  curve = @curve else return true
  if not (1 <= row < @rows.size) { return true }
  above = depth - @rows[row - 1].depth.units
  height = @rows[row].depth.units - @rows[row - 1].depth.units
  (base, top) = (@row_range(row - 1).high, @row_range(row).high)
  not (0 <= above <= height) or (volume - nanolitres(curve) - base) * height <= (top - base) * above
}

// Whether a range has every volume that the chart allows between two depths, and no other but for
// the nanolitre at its low end, which is rounded down.
pub spec fn Chart.gives(self, shallowest: Int, deepest: Int, range: Range) -> Bool {
  every volume: i128 {
    (not @admits_as_little(shallowest, volume) or volume >= range.low)
      and (@admits_as_little(shallowest, volume) or volume <= range.low)
      and @admits_as_much(deepest, volume) == (volume <= range.high)
  }
}

// Returns the volumes that the tank may hold, if the fuel's depth is between these two.
pub fn Chart.volume_between(self, shallowest: Int, deepest: Int) -> Range {
  claim @gives(shallowest, deepest, result)

  Range { low: max(@least_at(shallowest), 0), high: @most_at(deepest) }
}

fn Chart.least_at(self, depth: Int) -> Nanolitres {
  claim every volume: i128 {
    if @admits_as_little(depth, volume) { result <= volume }
  }

  claim every volume: i128 {
    if volume > max(result, 0) { @admits_as_little(depth, volume) }
  }

  next = @rows.partition_point(row => row.depth.units <= depth)
  if next == 0 { return 0 }
  floor = @row_range(next - 1).low
  if next == @rows.size { return floor }
  curve = @curve else return floor
  line = floor + @share_of_rise(next, depth, @row_range(next).low - floor)
  prove every volume: i128 {
    every i in 1..@rows.size {
      if volume >= floor and volume > line - nanolitres(curve) {
        @clears_low_line(i, depth, volume)
      }
    }
  } by {
    spec height = @rows[i].depth.units - @rows[i - 1].depth.units
    prove (volume + nanolitres(curve) - floor) * height >= (line - floor + 1) * height
  }

  max(floor, line - nanolitres(curve))
}

fn Chart.most_at(self, depth: Int) -> Nanolitres {
  claim every volume: i128 {
    if @admits_as_much(depth, volume) { volume <= result }
  }

  claim every volume: i128 {
    if volume <= result { @admits_as_much(depth, volume) }
  }

  proof rows_rise(self)
  next = @rows.partition_point(row => row.depth.units < depth)
  if next == @rows.size { return @capacity() }
  ceiling = @row_range(next).high
  if next == 0 { return ceiling }
  curve = @curve else return ceiling
  base = @row_range(next - 1).high
  line = base + @share_of_rise(next, depth, ceiling - base)
  prove every volume: i128 {
    every i in 1..@rows.size {
      if volume <= ceiling and volume <= line + nanolitres(curve) {
        @clears_high_line(i, depth, volume)
      }
    }
  }

  min(ceiling, line + nanolitres(curve))
}

// Returns how far a line has risen by `depth`, if it rises by `rise` from the row before to `row`.
fn Chart.share_of_rise(self, row: Int, depth: Int, rise: Nanolitres) -> Nanolitres {
  spec above = depth - @rows[row - 1].depth.units
  spec span = @rows[row].depth.units - @rows[row - 1].depth.units
  proved require 1 <= row < @rows.size and 0 <= above <= span and rise >= 0
  claim 0 <= result <= rise
  claim result * span <= rise * above < (result + 1) * span

  start = @rows[row - 1].depth.units
  (rise * (depth - start)).floor_div(@rows[row].depth.units - start)
}

proof fn rows_rise(chart: Chart) {
  claim every j in 0..chart.rows.size {
    every i in 0..=j {
      chart.row_range(i).low <= chart.row_range(j).low
        and chart.row_range(i).high <= chart.row_range(j).high
    }
  }
}
