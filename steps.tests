import ./amounts { Litres }

const diesel = Pump { name: "diesel", top_flow: 50, rollover: 10_000 }

// The pump can move 3,000 L between one of these readings and the next.
fn hourly(totals: [Litres]) -> List<Reading> {
  List.filled_by(totals.size, hour => Reading {
    at: Moment.epoch() + hour * 1h,
    total: totals[hour],
  })
}

test "a meter with fewer than two readings has no steps" {
  expect judge(diesel, []).is_empty()
  expect judge(diesel, hourly([5])).is_empty()
}

test "a rollover adds the meter's whole range" {
  readings = hourly([9000, 9900, 400])
  steps = judge(diesel, readings)
  expect steps == [:counted(0), :counted(1)]
  expect steps[1].advance(diesel, readings[1], readings[2])
    == Advance { least: 500_000, most: 500_000 }
}

test "an ambiguous step covers every explanation" {
  small = Pump { ..diesel, rollover: 1000 }
  readings = hourly([900, 100])
  steps = judge(small, readings)
  expect steps == [:ambiguous(Turns { fewest: 1, most: 3 })]
  expect steps[0].advance(small, readings[0], readings[1])
    == Advance { least: 200_000, most: 2_200_000 }
}

test "neither end of an impossible step is trusted" {
  readings = hourly([1000, 1100, 1200, 300, 1400, 1500])  // 300 is a slip for 1300.
  steps = judge(diesel, readings)
  expect steps == [:counted(0), :beside_impossible, :impossible, :beside_impossible, :counted(0)]
  at = each(1..=3)
  expect steps[at].advance(diesel, readings[at], readings[at + 1])
    == Advance { least: 0, most: 3_000_000 }
}
