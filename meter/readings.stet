// Checks the readings that are given, puts them in order, and combines those at one time.
part of meter

spec fn replacements_at(readings: [Reading], moment: Moment) -> Int {
  readings.count(reading => reading.is_replacement and reading.at == moment)
}

pub spec fn is_replaced_twice(readings: [Reading]) -> Bool {
  any moment: Moment { replacements_at(readings, moment) > 1 }
}

fn replaced_twice_at(readings: [Reading]) -> Moment? {
  claim (result is not none) == is_replaced_twice(readings)

  var seen = Set<Moment>()
  for reading in readings {
    if reading.is_replacement and not seen.add(reading.at) { return reading.at }
  }

  none
}

// Whether two readings are of one meter at one time.
spec fn coincide(one: Reading, other: Reading) -> Bool {
  one.at == other.at and one.is_replacement == other.is_replacement
}

// Whether the readings that are kept lose nothing of those given, and add nothing to them.
pub spec fn stand_for(kept: [Reading], given: [Reading], pump: Pump) -> Bool {
  (every reading in given {
    any other in kept { coincide(other, reading) and other.error <= reading.error }
  }) and every reading in kept { follows_from(reading, given, pump) }
}

// Whether a reading allows every count that all the given ones that coincide with it do.
spec fn follows_from(reading: Reading, given: [Reading], pump: Pump) -> Bool {
  (any other in given { coincide(other, reading) }) and every count: i128 {
    pump.could_show(reading, count) or any other in given {
      coincide(other, reading) and not pump.could_show(other, count)
    }
  }
}

fn combined(pump: Pump, sorted: [Reading]) -> List<Reading> {
  proved require is_by_time(sorted)
  claim is_by_time(result) and stand_for(result, sorted, pump)

  var kept = List<Reading>()
  for reading in sorted {
    if kept.last() is some(last)
        and last.at == reading.at
        and pump.combine(last, reading) is some(both) {
      kept[kept.size - 1] = both
    } else {
      kept.push(Reading { ..reading, rollovers: none })
    }
  }

  kept
}

// Readings at one time are put in a fixed order too, so that the order given can't matter.
fn in_order(readings: [Reading]) -> List<Reading> {
  claim is_permutation(result, readings) and is_by_time(result)

  readings.sorted_by(
    reading => (
      reading.at,
      reading.is_replacement,
      -reading.total.units,
      reading.error.units,
      reading.rollovers else u32.max_value(),
    )
  )
}

// At one time, the old meter's readings come before the new one's.
spec fn is_by_time(readings: [Reading]) -> Bool {
  every j in 0..readings.size {
    every i in 0..j {
      readings[i].at <= readings[j].at
        and (readings[i].at < readings[j].at
          or readings[j].is_replacement
          or not readings[i].is_replacement)
    }
  }
}
