// The units that measurements come in, and the ranges that are worked out from them.
pub module

pub type Volume = Decimal(3)
pub type Length = Decimal(3)

// A trillion litres is beyond any tank or meter, and keeps every total far from overflow.
pub type Litres = Volume where 0 <= it <= 1_000_000_000_000
pub type Millimetres = Length where 0 <= it <= 1_000_000
pub type Percent = Decimal(4) where 0 <= it <= 50

pub fn read_litres(text: Str) -> Litres? { Litres.of(try Volume.read(text)) }

pub fn read_millimetres(text: Str) -> Millimetres? { Millimetres.of(try Length.read(text)) }

// A Litres counts millilitres and a Percent counts millionths, so their product counts nanolitres.
// Working in those means that no rounding builds up over a long log.
pub type Nanolitres = i128

pub const million: i128 = 1_000_000
pub const litre: Nanolitres = 1_000_000_000

pub fn nanolitres(volume: Litres) -> Nanolitres {
  claim result * 1000 == volume.units * litre

  i128(volume.units) * million
}

// The least and the most that an amount of fuel can be.
pub data Range { low: Nanolitres, high: Nanolitres }

pub spec fn Range.holds(self, amount: Int) -> Bool { @low <= amount <= @high }

pub spec fn Range.is_within(self, other: Range) -> Bool {
  other.low <= @low and @high <= other.high
}

pub fn Range.plus(self, other: Range) -> Range {
  Range { low: @low + other.low, high: @high + other.high }
}

pub fn Range.minus(self, other: Range) -> Range {
  Range { low: @low - other.high, high: @high - other.low }
}

// What two ranges of the same amount say together.
pub fn Range.narrowed(self, other: Range) -> Range {
  Range { low: max(@low, other.low), high: min(@high, other.high) }
}

pub fn Range.negated(self) -> Range { Range { low: -@high, high: -@low } }

// Narrows the range of an amount that can't be negative.
pub fn Range.at_least_zero(self) -> Range { Range { low: max(@low, 0), high: max(@high, 0) } }

const tenth: Nanolitres = litre / 10

// Returns the ends in tenths of a litre, as they're printed.
fn Range.in_tenths(self) -> (i128, i128) {
  // Printing never narrows a range, and widens each end by less than a tenth of a litre.
  claim result.0 * tenth <= @low < (result.0 + 1) * tenth
  claim (result.1 - 1) * tenth < @high <= result.1 * tenth

  (@low.floor_div(tenth), -(-@high).floor_div(tenth))
}

fn tenths_text(tenths: i128) -> Text {
  sign = if tenths < 0 { "-" } else { "" }
  "{sign}{tenths.abs() / 10}.{tenths.abs() % 10}"
}

pub Range is Shown {
  fn text(self) -> Text {
    (low, high) = @in_tenths()
    "{tenths_text(low)} to {tenths_text(high)} L"
  }
}

// How far the truth may be from a recorded volume: a fixed amount plus a share of that volume.
pub data Tolerance { litres: Litres = 0, percent: Percent = 0 }

// The low end is below zero if the error is more than the volume.
pub fn Tolerance.around(self, volume: Litres) -> Range {
  spec error = @litres.units * million + volume.units * @percent.units
  claim result.low == volume.units * million - error
  claim result.high == volume.units * million + error

  margin = nanolitres(@litres) + i128(volume.units) * @percent.units
  Range { low: nanolitres(volume) - margin, high: nanolitres(volume) + margin }
}
