// What the bookkeeper's figures of rollovers say about a meter's steps.
pub module

import ./pump { Pump, Reading, Rollovers, Turns }

// A figure counts between two readings as they were written. A step lies between combined readings,
// which may be across the meter's zero from those, and so has `shift` more rollovers.
pub data Figure { rollovers: Rollovers, shift: Turns = no_shift }

const no_shift = Turns { fewest: 0, most: 0 }

// Returns a step's figure. The list may stop short of the steps that have none.
pub fn figure_at(figures: [Figure?], at: Int) -> Figure? { try figures.get(at) }

// Whether a step with `turns` rollovers makes its figure true. A meter that seems to have slipped
// back across zero didn't roll over, so 0 is true of that too.
pub spec fn allows(figure: Figure?, turns: Int) -> Bool {
  given = figure else return true
  turns <= given.rollovers + given.shift.most
    and (given.rollovers == 0 or turns >= given.rollovers + given.shift.fewest)
}

pub spec fn explains(pump: Pump, from: Reading, to: Reading, figure: Figure?, turns: Int) -> Bool {
  pump.could_turn(from, to, turns) and allows(figure, turns)
}

// Returns the counts of rollovers that the pump could have made and the figure allows, if any.
pub fn explanations(pump: Pump, from: Reading, to: Reading, figure: Figure?) -> Turns? {
  claim every turns: i128 {
    explains(pump, from, to, figure, turns)
      == (result is some(found) and found.fewest <= turns <= found.most)
  }

  claim if result is some(found) { found.fewest <= found.most }

  var turns = try pump.turns(from, to)
  given = figure else return turns
  turns.most = min(turns.most, given.rollovers + given.shift.most)
  if given.rollovers > 0 {
    turns.fewest = max(turns.fewest, given.rollovers + given.shift.fewest)
  }

  if turns.fewest > turns.most { return none }
  turns
}
