// Reconciles a tank's dips with its deliveries and meters, into ranges of stock and of loss.
pub module

part proofs/ledger

import ./amounts { Millimetres, Range }
import ./chart { Chart }
import ./deliveries { Deliveries }
import ./meter { Meter }

pub data Dip { at: Moment, depth: Millimetres, error: Millimetres = 0 }

// What's known of the stock at one moment.
pub data Level { at: Moment, stock: Range }

pub type Ledger {
  pub readonly chart: Chart,
  pub readonly deliveries: Deliveries,
  pub readonly meters: List<Meter>,
  pub readonly dips: List<Dip>,      // In order of time, and without those that are too deep.
  pub readonly levels: List<Level>,  // What each of those dips shows.
  pub readonly too_deep: List<Dip>,  // Deeper than the tank, and so not used.
}
  claim every j in 0..@levels.size {
    every i in 0..j { @levels[i].at <= @levels[j].at }
  }
  claim @levels.size == @dips.size and every at, dip in @dips { shows(@chart, dip, @levels[at]) }

// The dips may come in any order. `meters` has one for each pump that draws from the tank.
pub fn Ledger.new(
  take chart: Chart,
  all_dips: [Dip],
  take deliveries: Deliveries,
  take meters: List<Meter>,
) -> Ledger {
  claim result.chart == old chart and result.deliveries == old deliveries
  claim result.meters == old meters
  claim is_permutation(result.dips + result.too_deep, all_dips)

  var dips = List<Dip>(), levels = List<Level>(), too_deep = List<Dip>()
  sorted = all_dips.sorted_by(dip => dip.at)
  for at, dip in sorted {
    invariant is_permutation(dips + too_deep, sorted[..at])
    invariant levels.size == dips.size
      and every i, each_dip in dips { shows(chart, each_dip, levels[i]) }
    invariant every j in 0..levels.size {
      every i in 0..j { levels[i].at <= levels[j].at }
    }

    if chart.volume(dip.depth, dip.error) is some(stock) {
      dips.push(dip)
      levels.push(Level { at: dip.at, stock })
    } else {
      too_deep.push(dip)
    }
  }

  Ledger { chart, deliveries, meters, dips, levels, too_deep }
}

// What really happened to a tank: its nanolitres at each moment, and what came and went.
pub spec data Truth {
  stocks: SpecMap<Moment, i128>,
  deliveries: deliveries.Truth,
  pumps: List<meter.Truth>,
}

pub spec fn Truth.stock(self, moment: Moment) -> Int { @stocks.get(moment) else 0 }

pub spec fn Truth.dispensed(self, from: Moment, to: Moment) -> Int {
  @pumps.sum(pump => pump.moved(from, to))
}

pub spec fn Truth.loss(self, from: Moment, to: Moment) -> Int {
  delivered = @deliveries.total(to) - @deliveries.total(from)
  @stock(from) + delivered - @dispensed(from, to) - @stock(to)
}

// Whether every input is within its bounds.
pub spec fn Ledger.admits(self, truth: Truth) -> Bool {
  (every moment: Moment { 0 <= truth.stock(moment) <= @chart.capacity() })
    and (every dip in @dips { dip.allows(@chart, truth.stock(dip.at)) })
    and @deliveries.admits(truth.deliveries)
    and truth.pumps.size == @meters.size
    and every at, each_meter in @meters { each_meter.admits(truth.pumps[at]) }
}

spec fn Dip.allows(self, chart: Chart, volume: Int) -> Bool {
  chart.admits_as_little(@depth.units - @error.units, volume)
    and chart.admits_as_much(@depth.units + @error.units, volume)
}

// Returns the fuel that all the pumps moved. If they stood idle, the low end may be a little below
// zero.
pub fn Ledger.dispensed(self, from: Moment, to: Moment) -> Range {
  require from <= to
  claim every truth: Truth {
    if @admits(truth) { result.holds(truth.dispensed(from, to)) }
  }

  claim result.low == @meters.sum(each_meter => each_meter.moved(from, to).low)
  claim result.high == @meters.sum(each_meter => each_meter.moved(from, to).high)

  var total = Range { low: 0, high: 0 }
  for at, each_meter in @meters {
    invariant every truth: Truth {
      if @admits(truth) {
        total.holds(truth.pumps[..at].sum(pump => pump.moved(from, to)))
      }
    }

    total = total.plus(each_meter.moved(from, to))
  }

  total
}

// Returns how much the records say that the stock rose.
pub fn Ledger.booked_change(self, from: Moment, to: Moment) -> Range {
  require from <= to
  claim every truth: Truth {
    if @admits(truth) {
      result.holds(truth.stock(to) - truth.stock(from) + truth.loss(from, to))
    }
  }

  @deliveries.between(from, to).minus(@dispensed(from, to))
}

// Returns the unexplained loss between two of `levels`, which is negative for a gain. Only the
// error in these two counts, however many dips lie between them.
pub fn Ledger.loss_between(self, opening: Level, closing: Level) -> Range {
  require opening.at <= closing.at
  claim every truth: Truth {
    if @admits(truth) and opening.is_right(truth) and closing.is_right(truth) {
      result.holds(truth.loss(opening.at, closing.at))
    }
  }

  opening.stock.plus(@booked_change(opening.at, closing.at)).minus(closing.stock)
}

// Whether every dip up to `from` keeps its rank as the start of a loss, for any end from `to` on.
pub fn Ledger.is_settled(self, from: Moment, to: Moment) -> Bool {
  @meters.all(each_meter => each_meter.is_settled(from, to))
}

pub spec fn Level.is_right(self, truth: Truth) -> Bool { @stock.holds(truth.stock(@at)) }

pub fn Ledger.has_dip_at(self, moment: Moment) -> Bool {
  claim result == @levels.any(level => level.at == moment)

  @levels.get(@dips_before(moment)) is some(next) and next.at == moment
}

pub fn Ledger.dips_before(self, moment: Moment) -> Int {
  claim 0 <= result <= @levels.size
  claim every at, level in @levels { (at < result) == (level.at < moment) }

  @levels.partition_point(level => level.at < moment)
}

pub fn Ledger.dips_through(self, moment: Moment) -> Int {
  claim 0 <= result <= @levels.size
  claim every at, level in @levels { (at < result) == (level.at <= moment) }

  @levels.partition_point(level => level.at <= moment)
}

// The true stock is inside the range of every dip.
pub proof fn levels_are_right(ledger: Ledger, truth: Truth) {
  require ledger.admits(truth)
  claim every level in ledger.levels { level.is_right(truth) }
}
