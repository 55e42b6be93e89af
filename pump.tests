const diesel = Pump { name: "diesel", top_flow: 50, rollover: 10_000 }

fn reading(minute: Int, total: Litres, error: Litres = 0) -> Reading {
  Reading { at: Moment.epoch() + minute * 1m, total, error }
}

fn exactly(turns: i128) -> Turns { Turns { fewest: turns, most: turns } }

test "a lower reading is a rollover only if the pump had time" {
  expect diesel.turns(reading(0, 9900), reading(10, 400)) == exactly(1)
  expect diesel.turns(reading(0, 9900), reading(10, 400.001)) is none
}

test "a higher reading also has to be within the pump's reach" {
  expect diesel.turns(reading(0, 100), reading(10, 600)) == exactly(0)
  expect diesel.turns(reading(0, 100), reading(10, 601)) is none
}

test "any reading is ambiguous if the meter had time to go all the way round as well" {
  expect diesel.turns(reading(0, 100), reading(199, 100)) == exactly(0)
  expect diesel.turns(reading(0, 100), reading(200, 100)) == Turns { fewest: 0, most: 1 }
  expect diesel.turns(reading(0, 9900), reading(500, 400)) == Turns { fewest: 1, most: 3 }
}

test "a reading that's lower by no more than its error isn't a rollover" {
  expect diesel.turns(reading(0, 500, 1), reading(10, 498, 1)) == exactly(0)
  expect diesel.turns(reading(0, 500, 1), reading(10, 497, 1)) is none
  expect diesel.turns(reading(0, 0, 1), reading(10, 9999, 1)) == exactly(-1)
}

test "a meter that runs fast can count more than the pump moves" {
  drifting = Pump { ..diesel, drift: 20 }
  expect drifting.turns(reading(0, 0), reading(10, 625)) == exactly(0)
  expect drifting.turns(reading(0, 0), reading(10, 625.001)) is none
}

test "two readings at one time have to agree" {
  expect diesel.turns(reading(5, 70), reading(5, 70)) == exactly(0)
  expect diesel.turns(reading(5, 70), reading(5, 71)) is none
}

test "two readings at one time combine into the totals that both allow" {
  expect diesel.combine(reading(0, 100, 1), reading(0, 90, 50)) == reading(0, 100, 1)
  expect diesel.combine(reading(0, 9999, 2), reading(0, 1, 2)) == reading(0, 0, 1)
  expect diesel.combine(reading(0, 100, 1), reading(0, 101.999, 1)) == reading(0, 100.999, 0.001)
  expect diesel.combine(reading(0, 100, 1), reading(0, 102.001, 1)) is none
  expect diesel.combine(reading(0, 0, 3000), reading(0, 5000, 3000)) is none
}

test "readings of different meters are never compared or combined" {
  (old_one, new_one) = (reading(0, 9900), Reading { ..reading(0, 9900), is_replacement: true })
  expect diesel.turns(old_one, Reading { ..reading(10, 0), is_replacement: true }) is none
  expect diesel.combine(old_one, new_one) is none and diesel.combine(new_one, old_one) is none
}
