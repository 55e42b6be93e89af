part of pump

pub proof fn turns_are_bounded(pump: Pump, from: Reading, to: Reading, turns: Int) {
  require pump.could_turn(from, to, turns)
  claim i128.min_value() <= turns <= i128.max_value()

  spec rolled = turns * pump.rollover.units
  spec least = to.total.units - from.total.units + rolled - from.error.units - to.error.units
  prove least <= 1 << 120
}

proof fn is_shown(pump: Pump, reading: Reading, turns: Int, count: Int) {
  require pump.shows(reading, turns, count)
  claim pump.could_show(reading, count)
}

pub proof fn least_is_within_reach(pump: Pump, from: Reading, to: Reading, turns: Int) {
  require pump.could_turn(from, to, turns)
  claim pump.sixty_times_least_moved(from, to) <= pump.sixty_times_flat_out(from.at, to.at)

  spec most = to.total.units - from.total.units + from.error.units + to.error.units
  prove most.floor_mod(pump.rollover.units) <= most + turns * pump.rollover.units
}
