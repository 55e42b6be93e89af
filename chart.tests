import ./amounts { litre }
import ./deliveries { Deliveries }
import ./ledger { Dip, Ledger }
import ./samples { hour }

fn rows_of(pairs: [(Millimetres, Litres)]) -> List<Row> {
  pairs.map(((depth, volume)) => Row { depth, volume })
}

fn small_chart(error: Tolerance, curve: Litres?) -> Chart {
  Chart.new(rows_of([(100, 500), (200, 1500), (300, 3500)]), error, curve)
}

// Returns the stock that a ledger takes from one dip, or none if it sets the dip aside as too deep.
fn stock_at(chart: Chart, depth: Millimetres, error: Millimetres) -> Range? {
  records = Ledger.new(chart, [Dip { at: hour(0), depth, error }], Deliveries.new([]), [])
  if records.too_deep.is_empty() { records.levels[0].stock } else { none }
}

fn shown(chart: Chart, depth: Millimetres, error: Millimetres) -> Text {
  if stock_at(chart, depth, error) is some(range) { "{range}" } else { "too deep" }
}

test "without a curve, a dip is only known to lie between two rows" {
  chart = small_chart(Tolerance {}, none)
  expect shown(chart, 150, 0) == "500.0 to 1500.0 L"
  expect shown(chart, 200, 0) == "1500.0 to 1500.0 L"
  expect shown(chart, 200, 1) == "500.0 to 3500.0 L"
}

test "with a curve, a dip follows the line between rows" {
  expect shown(small_chart(Tolerance {}, 0), 200, 1) == "1490.0 to 1520.0 L"
  expect shown(small_chart(Tolerance { litres: 2 }, 5), 150, 1) == "983.0 to 1017.0 L"
  expect shown(small_chart(Tolerance { percent: 1 }, 0), 150, 0) == "990.0 to 1010.0 L"
}

test "the chart's error applies in full next to an empty row" {
  chart = Chart.new(rows_of([(0, 0), (100, 1000)]), Tolerance { litres: 10 }, 0)
  expect shown(chart, 50, 0) == "490.0 to 510.0 L"
  expect shown(chart, 0, 0) == "0.0 to 10.0 L"
}

test "the ends of the chart" {
  chart = small_chart(Tolerance { litres: 2 }, 0)
  expect shown(chart, 0, 5) == "0.0 to 502.0 L"
  expect shown(chart, 305, 5) == "3498.0 to 3502.0 L"
  expect shown(chart, 305.001, 5) == "too deep"
}

test "a chart that can't describe a tank is refused" {
  error = Tolerance {}
  expect Chart.new(rows_of([(0, 0)]), error) fails :too_few_rows
  expect Chart.new(rows_of([(0, 0), (0, 5)]), error) fails :out_of_order(2)
  expect Chart.new(rows_of([(0, 0), (5, 9), (6, 8)]), error) fails :out_of_order(3)
}

// The litres in a cylinder that lies on its side, 2 m across and 5 m long.
fn cylinder_litres(depth_mm: Int) -> F64 {
  below_axis = 1.0 - F64(depth_mm) / 1000.0
  5000.0 * (below_axis.acos() - below_axis * (1.0 - below_axis * below_axis).sqrt())
}

test "a round tank's true volume is inside every dip's range" {
  rows = List.filled_by(21, i => Row {
    depth: Millimetres(i * 100),
    volume: Litres(cylinder_litres(i * 100).round().to_int_clamped(0, 20_000)),
  })

  // The tank is furthest from a straight line in its lowest 100 mm, where the gap reaches 43 L.
  chart = Chart.new(rows, Tolerance { litres: 0.5 }, if each(true, false) { 45 } else { none })
  for depth in 3..=2000 {
    for miss in [-3, 0, 3] {
      range = stock_at(chart, Millimetres(depth + miss), 3) else panic("the dip is on the chart")
      expect F64(range.low) <= cylinder_litres(depth) * F64(litre) <= F64(range.high)
    }
  }
}
