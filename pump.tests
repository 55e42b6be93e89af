import ./samples { diesel, reading_at, replacement_at }

fn exactly(turns: i128) -> Turns { Turns { fewest: turns, most: turns } }

test "a lower reading is a rollover only if the pump had time" {
  expect diesel.turns(reading_at(0, 9900), reading_at(10, 400)) == exactly(1)
  expect diesel.turns(reading_at(0, 9900), reading_at(10, 400.001)) is none
}

test "a higher reading also has to be within the pump's reach" {
  expect diesel.turns(reading_at(0, 100), reading_at(10, 600)) == exactly(0)
  expect diesel.turns(reading_at(0, 100), reading_at(10, 601)) is none
}

test "any reading is ambiguous if the meter had time to go all the way round as well" {
  expect diesel.turns(reading_at(0, 100), reading_at(199, 100)) == exactly(0)
  expect diesel.turns(reading_at(0, 100), reading_at(200, 100)) == Turns { fewest: 0, most: 1 }
  expect diesel.turns(reading_at(0, 9900), reading_at(500, 400)) == Turns { fewest: 1, most: 3 }
}

test "a reading that's lower by no more than its error isn't a rollover" {
  expect diesel.turns(reading_at(0, 500, 1), reading_at(10, 498, 1)) == exactly(0)
  expect diesel.turns(reading_at(0, 500, 1), reading_at(10, 497, 1)) is none
  expect diesel.turns(reading_at(0, 0, 1), reading_at(10, 9999, 1)) == exactly(-1)
}

test "a meter that runs fast can count more than the pump moves" {
  drifting = Pump { ..diesel, drift: 20 }
  expect drifting.turns(reading_at(0, 0), reading_at(10, 625)) == exactly(0)
  expect drifting.turns(reading_at(0, 0), reading_at(10, 625.001)) is none
}

test "two readings at one time have to agree" {
  expect diesel.turns(reading_at(5, 70), reading_at(5, 70)) == exactly(0)
  expect diesel.turns(reading_at(5, 70), reading_at(5, 71)) is none
}

test "two readings at one time combine into the totals that both allow" {
  expect diesel.combine(reading_at(0, 100, 1), reading_at(0, 90, 50)) == reading_at(0, 100, 1)
  expect diesel.combine(reading_at(0, 9999, 2), reading_at(0, 1, 2)) == reading_at(0, 0, 1)
  expect diesel.combine(reading_at(0, 100, 1), reading_at(0, 101.999, 1))
    == reading_at(0, 100.999, 0.001)
  expect diesel.combine(reading_at(0, 100, 1), reading_at(0, 102.001, 1)) is none
  expect diesel.combine(reading_at(0, 0, 3000), reading_at(0, 5000, 3000)) is none
}

test "readings of different meters are never compared or combined" {
  (old_one, new_one) = (reading_at(0, 9900), replacement_at(0, 9900))
  expect diesel.turns(old_one, replacement_at(10, 0)) is none
  expect diesel.combine(old_one, new_one) is none and diesel.combine(new_one, old_one) is none
}
