import ./samples { hour }

fn lock(from: Int, until: Int) -> Lock { Lock { from: hour(from), until: hour(until) } }

test "locks that overlap, touch or repeat count as one" {
  locks = Locks.new([lock(9, 10), lock(4, 6), lock(1, 4), lock(2, 3), lock(9, 10), lock(5, 7)])
  expect locks.items == [lock(1, 7), lock(9, 10)]
}

test "the clock stands still during a lock" {
  locks = Locks.new([lock(1, 3), lock(4, 5)])
  expect [0, 1, 2, 3, 4, 5, 6].map(at => locks.clock(hour(at))) == [0, 1, 1, 1, 2, 2, 3].map(hour)
}

test "a lock may last for all the time that there is" {
  (first, last) = (hour(0) - Duration.from_ms(1 << 60), hour(0) + Duration.from_ms(1 << 60))
  locks = Locks.new([Lock { from: first, until: hour(0) }, Lock { from: hour(1), until: last }])
  expect locks.unlocked(first, last) == 1h
}

type Hour = Int where -6 <= it <= 6
type Hours = Int where 1 <= it <= 4

test "the unlocked time is the hours that no lock takes in" (
  given: List<(Hour, Hours)>,
  from: Hour,
) {
  locks = Locks.new(given.map(((start, hours)) => lock(start, start + hours)))
  var unlocked = 0s
  for at in from..12 {
    expect locks.unlocked(hour(from), hour(at)) == unlocked
    if not given.any(((start, hours)) => start <= at < start + hours) { unlocked += 1h }
  }
}
