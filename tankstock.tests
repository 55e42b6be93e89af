// The library's example, which README.md repeats.
import ./summary

test "a day's records are reconciled" {
  start = Moment.from_seconds(1_800_000_000)
  end = start + 24h
  rows: List<Row> = [Row { depth: 0, volume: 0 }, Row { depth: 2000, volume: 20_000 }]
  diesel = Pump { name: "diesel", top_flow: 40, rollover: 100_000, drift: 0.2 }

  records = Ledger.new(
    Chart.new(rows, Tolerance { litres: 5 }, curve: 0),
    [Dip { at: start, depth: 1000, error: 2 }, Dip { at: end, depth: 1290, error: 2 }],
    Deliveries.new([Delivery { at: start + 5h, volume: 5000, error: Tolerance { percent: 0.1 } }]),
    [Meter.new(diesel, [Reading { at: start, total: 99_000 }, Reading { at: end, total: 1000 }])],
  )

  day = summary.summarize(records, start, end)
  expect day.loss is some(loss) and "{loss}" == "41.0 to 159.0 L"
  expect day.losses.size == 1
}
