import ./samples { hour }

fn two_deliveries() -> Deliveries {
  Deliveries.new([
    Delivery { at: hour(30), volume: 2000, error: Tolerance { litres: 5 } },
    Delivery { at: hour(10), volume: 8000, error: Tolerance { percent: 0.5 } },
  ])
}

fn shown(from: Int, to: Int) -> Text { "{two_deliveries().between(hour(from), hour(to))}" }

test "only the deliveries in a period, and their errors, count toward it" {
  expect shown(0, 40) == "9955.0 to 10045.0 L"
  expect shown(11, 40) == "1995.0 to 2005.0 L"
  expect shown(11, 29) == "0.0 to 0.0 L"
  expect "{Deliveries.new([]).between(hour(0), hour(1))}" == "0.0 to 0.0 L"
}

test "a delivery at the very start or end of a period may fall on either side" {
  expect shown(10, 20) == "0.0 to 8040.0 L"
  expect shown(0, 30) == "7960.0 to 10045.0 L"
  expect two_deliveries().has_one_at(hour(10))
  expect not two_deliveries().has_one_at(hour(11))
}
