part of contradictions

// Within any pair of readings that contradict each other there's a closest one.
pub proof fn has_contradicted_step(
  pump: Pump,
  readings: [Reading],
  figures: [Figure?],
  first: Int,
  last: Int,
) {
  require contradict(pump, readings, figures, first, last)
  claim any at in first..last { is_contradicted(pump, readings, figures, at) }

  decreases last - first

  if are_closest(pump, readings, figures, first, last) {
    prove is_contradicted(pump, readings, figures, first)
  } else {
    prove every to in first..=last {
      every from in first..to {
        if to - from < last - first and contradict(pump, readings, figures, from, to) {
          any at in first..last { is_contradicted(pump, readings, figures, at) }
        }
      }
    } by {
      has_contradicted_step(pump, readings, figures, from, to)
    }
  }
}

pub proof fn are_only_turns(
  pump: Pump,
  readings: [Reading],
  figures: [Figure?],
  at: Int,
  only: i128,
) {
  require 0 <= at < readings.size - 1
  require every turns: i128 {
    explains(pump, readings[at], readings[at + 1], figure_at(figures, at), turns) == (turns == only)
  }

  claim only_turns(pump, readings, figures, at) == only

  prove explains(pump, readings[at], readings[at + 1], figure_at(figures, at), only)

  if step_turns(pump, readings, figures, at) is some(found) {
    prove explains(pump, readings[at], readings[at + 1], figure_at(figures, at), found.fewest)
    prove explains(pump, readings[at], readings[at + 1], figure_at(figures, at), found.most)
  }
}
