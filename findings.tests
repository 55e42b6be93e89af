import ./amounts { Litres, Millimetres }
import ./depot { Health, simulate_depot }
import ./samples { sample_ledger }

// One dip and one reading a day, with sales of 100 L a day. Each loss is a total so far, in
// millimetres of 10 L. Any two dips can be out by 40 L between them.
fn with_losses(losses: [Int]) -> Ledger {
  sample_ledger(
    List.filled_by(losses.size, day => (24 * day, Millimetres(1900 - 10 * day - losses[day]))),
    List.filled_by(losses.size, day => (24 * day, Litres(100 * day))),
  )
}

fn shown(ledger: Ledger, direction: Direction) -> List<Text> {
  find(ledger, direction).map(found => "{found.first}-{found.last}: {found.amount}")
}

test "a steady loss is reported once its total exceeds the error, though no day's does" {
  expect shown(with_losses([0, 1, 2, 3, 4]), :loss).is_empty()
  expect shown(with_losses([0, 1, 2, 3, 4, 5]), :loss) == ["0-5: 10.0 to 90.0 L"]
}

test "a leak that goes on is reported again, without counting any fuel twice" {
  expect shown(with_losses([0, 2, 4, 6, 8, 10, 12]), :loss)
    == ["0-3: 20.0 to 100.0 L", "3-6: 20.0 to 100.0 L"]
}

test "an earlier gain doesn't hide a later leak" {
  ledger = with_losses([0, -50, -50, -48, -46, -44])
  expect shown(ledger, :gain) == ["0-1: 460.0 to 540.0 L"]
  expect shown(ledger, :loss) == ["2-5: 20.0 to 100.0 L"]
}

test "rough dips alone are never reported" {
  expect shown(with_losses([-2, 2, -2, 2, 0, -2, 2]), each(Direction.all)).is_empty()
}

test "there's nothing to find in fewer than two dips" {
  expect shown(with_losses([]), :loss).is_empty()
  expect shown(with_losses([0]), :loss).is_empty()
}

test "a simulated depot's findings are all real" (seed: u64, health: Health) {
  records = simulate_depot(seed, health).ledger
  lost = health.millilitres_lost_each_tick
  if lost <= 0 { expect find(records, :loss).is_empty() }
  if lost >= 0 { expect find(records, :gain).is_empty() }
}

// The slow and obvious search, which tries every pair of dips since the last finding.
fn find_in_every_pair(ledger: Ledger, direction: Direction) -> List<Finding> {
  var findings = List<Finding>(), start = 0
  for last, closing in ledger.levels {
    var best: Finding? = none
    for first in start..last {
      lost = ledger.loss_between(ledger.levels[first], closing)
      range = if direction == :loss { lost } else { Range { low: -lost.high, high: -lost.low } }
      if range.low >= (best?.amount.low else 1) { best = Finding { first, last, amount: range } }
    }

    if best is some(finding) {
      findings.push(finding)
      start = last
    }
  }

  findings
}

test "the search agrees with trying every pair" (seed: u64, health: Health, direction: Direction) {
  records = simulate_depot(seed, health).ledger
  expect find(records, direction) == find_in_every_pair(records, direction)
}

type Drip = Int where 1 <= it <= 4
type DipError = Int where -2 <= it <= 2

// The dips can hide 40 L, and the search allows another 40 L for them.
test "no run of rough dips can hide a leak of more than twice their error" (
  drip: Drip,
  errors: [DipError; 10],
) {
  ledger = with_losses(List.filled_by(10, day => day * drip + errors[day]))
  [first, ..] = find(ledger, :loss) else panic("the leak was missed")
  expect (first.last - 1) * drip * 10 <= 80
}
