part of contradictions

// Within any pair of readings that contradict each other there's a closest one.
pub proof fn has_contradicted_step(pump: Pump, readings: [Reading], first: Int, last: Int) {
  require contradict(pump, readings, first, last)
  claim any at in first..last { is_contradicted(pump, readings, at) }

  decreases last - first

  if are_closest(pump, readings, first, last) {
    prove is_contradicted(pump, readings, first)
  } else {
    prove every to in first..=last {
      every from in first..to {
        if to - from < last - first and contradict(pump, readings, from, to) {
          any at in first..last { is_contradicted(pump, readings, at) }
        }
      }
    } by {
      has_contradicted_step(pump, readings, from, to)
    }
  }
}

pub proof fn are_only_turns(pump: Pump, readings: [Reading], at: Int, only: i128) {
  require 0 <= at < readings.size - 1
  require every turns: i128 {
    pump.could_turn(readings[at], readings[at + 1], turns) == (turns == only)
  }

  claim only_turns(pump, readings, at) == only

  prove pump.could_turn(readings[at], readings[at + 1], only)

  if pump.turns(readings[at], readings[at + 1]) is some(found) {
    prove pump.could_turn(readings[at], readings[at + 1], found.fewest)
    prove pump.could_turn(readings[at], readings[at + 1], found.most)
  }
}
