import ./samples { hour, sample_ledger }

test "the loss between dips is what the deliveries and meters don't explain" {
  ledger = sample_ledger([(24, 1290), (0, 1000)], [(0, 99_000), (24, 1000)], [(12, 5000)])
  expect "{ledger.dispensed(hour(0), hour(24))}" == "2000.0 to 2000.0 L"
  expect "{ledger.loss_between(ledger.levels[0], ledger.levels[1])}" == "60.0 to 140.0 L"
}

test "a dip that's deeper than the tank is set aside" {
  ledger = sample_ledger([(0, 1000), (24, 9000), (48, 900)], [])
  expect ledger.levels.map(level => level.at) == [hour(0), hour(48)]
  expect ledger.too_deep.map(dip => dip.at) == [hour(24)]
}
