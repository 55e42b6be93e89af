part of pump

pub proof fn turns_are_bounded(pump: Pump, from: Reading, to: Reading, turns: Int) {
  require pump.could_turn(from, to, turns)
  claim i128.min_value() <= turns <= i128.max_value()

  spec rolled = turns * pump.rollover.units
  spec least = to.total.units - from.total.units + rolled - from.error.units - to.error.units
  prove least <= 1 << 120
}

proof fn is_shown(pump: Pump, reading: Reading, turns: Int, count: Int) {
  require pump.shows(reading, turns, count)
  claim pump.could_show(reading, count)
}
