test "a tolerance adds its fixed part to its share" {
  expect "{Tolerance { litres: 10, percent: 0.5 }.around(8000)}" == "7950.0 to 8050.0 L"
  expect "{Tolerance { litres: 10 }.around(4)}" == "-6.0 to 14.0 L"
}

test "a difference is as uncertain as both of its parts" {
  before = Tolerance { litres: 10 }.around(100)
  after = Tolerance { litres: 5 }.around(98)
  expect "{before.minus(after)}" == "-13.0 to 17.0 L"
  expect "{before.plus(after)}" == "183.0 to 213.0 L"
  expect "{before.minus(after).at_least_zero()}" == "0.0 to 17.0 L"
}

test "a range is rounded outward when it's printed" {
  expect "{Range { low: -1, high: 1 }}" == "-0.1 to 0.1 L"
  expect "{Range { low: litre - 1, high: litre + 1 }}" == "0.9 to 1.1 L"
  expect "{Range { low: -litre - 1, high: -1 }}" == "-1.1 to 0.0 L"
}

test "a printed range reads back as one that's no narrower" (low: i32, high: i32) {
  range = Range { low: i128(low) * million, high: i128(high) * million }
  words = "{range}".words().map(word => word.to_float())
  [some(printed_low), _, some(printed_high), _] = words else panic("that's how a range prints")
  expect printed_low <= F64(low) / 1000.0 < printed_low + 0.1001
  expect printed_high - 0.1001 < F64(high) / 1000.0 <= printed_high
}
