// Reconciles a tank's dips with its deliveries and meters, into ranges of stock and of loss.
pub module

part lemmas/ledger

import ./amounts { Millimetres, Range }
import ./chart { Chart }
import ./deliveries { Deliveries }
import ./meter { Meter }

pub data Dip { at: Moment, depth: Millimetres, error: Millimetres = 0 }

fn Dip.shallowest(self) -> Int { @depth.units - @error.units }

fn Dip.deepest(self) -> Int { @depth.units + @error.units }

// What's known of the stock at one moment. It's disputed if no one depth fits all the dips then.
pub data Level { at: Moment, stock: Range, is_disputed: Bool = false }

pub type Ledger {
  pub readonly chart: Chart,
  pub readonly deliveries: Deliveries,
  pub readonly meters: List<Meter>,
  pub readonly dips: List<Dip>,      // In order of time, and without those that are too deep.
  pub readonly levels: List<Level>,  // One for each time that has any of those dips.
  pub readonly too_deep: List<Dip>,  // Deeper than the tank, and so not used.
}
  claim is_by_time(@dips)
  claim every dip in @dips { dip.depth.units - dip.error.units <= @chart.full_depth() }
  claim every dip in @too_deep { dip.depth.units - dip.error.units > @chart.full_depth() }
  claim every j in 0..@levels.size {
    every i in 0..j { @levels[i].at < @levels[j].at }
  }
  claim every dip in @dips {
    any level in @levels { level.at == dip.at }
  }
  claim every level in @levels { level.is_shown_by(@chart, @dips) }

// Whether a level is what the dips at its time show. If they agree, it has every volume that they
// all allow and no other, but for the nanolitre at its low end. If they don't, it has every volume
// that any of them allows, so that none is guessed to be the right one.
spec fn Level.is_shown_by(self, chart: Chart, dips: [Dip]) -> Bool {
  (any dip in dips { dip.at == @at })
    and @is_disputed == are_disputed(dips, @at)
    and every volume: i128 {
      if @is_disputed {
        every dip in dips {
          dip.at != @at or not dip.allows(chart, volume) or @stock.holds(volume)
        }
      } else if every dip in dips { dip.at != @at or dip.allows(chart, volume) } {
        @stock.holds(volume)
      } else {
        not (@stock.low < volume <= @stock.high)
      }
    }
}

// Whether two dips at a moment differ by more than their errors.
pub spec fn are_disputed(dips: [Dip], moment: Moment) -> Bool {
  any one in dips {
    any other in dips {
      one.at == moment
        and other.at == moment
        and one.depth.units - other.depth.units > one.error.units + other.error.units
    }
  }
}

// The dips may come in any order. `meters` has one for each pump that draws from the tank.
pub fn Ledger.new(
  take chart: Chart,
  all_dips: [Dip],
  take deliveries: Deliveries,
  take meters: List<Meter>,
) -> Ledger {
  claim result.chart == old chart and result.deliveries == old deliveries
  claim result.meters == old meters
  claim is_permutation(result.dips + result.too_deep, all_dips)

  sorted = in_order(all_dips)
  dips = sorted.filter(dip => dip.shallowest() <= chart.full_depth())
  too_deep = sorted.filter(dip => dip.shallowest() > chart.full_depth())
  levels = levels_of(chart, dips)
  Ledger { chart, deliveries, meters, dips, levels, too_deep }
}

fn in_order(dips: [Dip]) -> List<Dip> {
  claim is_permutation(result, dips) and is_by_time(result)

  dips.sorted_by(dip => (dip.at, dip.depth.units, dip.error.units))
}

spec fn is_by_time(dips: [Dip]) -> Bool {
  every j in 0..dips.size {
    every i in 0..j { dips[i].at <= dips[j].at }
  }
}

fn levels_of(chart: Chart, dips: [Dip]) -> List<Level> {
  proved require is_by_time(dips)
  claim every j in 0..result.size {
    every i in 0..j { result[i].at < result[j].at }
  }

  claim every dip in dips {
    any level in result { level.at == dip.at }
  }

  claim every level in result { level.is_shown_by(chart, dips) }

  var levels = List<Level>()
  for at, dip in dips {
    invariant every level in levels { at > 0 and level.at <= dips[at - 1].at }

    if at == 0 or dips[at - 1].at < dip.at { levels.push(level_of(chart, dips, at)) }
  }

  levels
}

// Returns the level that's shown by the dip at `first` and by the others at its time.
fn level_of(chart: Chart, dips: [Dip], first: Int) -> Level {
  proved require is_by_time(dips) and 0 <= first < dips.size
  proved require first == 0 or dips[first - 1].at < dips[first].at
  claim result.at == dips[first].at and result.is_shown_by(chart, dips)

  dip = dips[first]
  var shallowest = dip.shallowest(), deepest = dip.deepest()
  var in_all = chart.volume_between(shallowest, deepest)
  var in_any = in_all, end = first + 1
  while end < dips.size and dips[end].at == dip.at {
    invariant every i in first..end {
      dips[i].shallowest() <= shallowest and deepest <= dips[i].deepest()
    }

    invariant any i in first..end { dips[i].shallowest() == shallowest }
    invariant any i in first..end { dips[i].deepest() == deepest }
    invariant every volume: i128 {
      every i in first..end { not dips[i].allows(chart, volume) or in_any.holds(volume) }
    }

    invariant every volume: i128 {
      in_all.holds(volume) or any i in first..end { not dips[i].allows(chart, volume) }
    }

    invariant every volume: i128 {
      every i in first..end {
        not (in_all.low < volume <= in_all.high) or dips[i].allows(chart, volume)
      }
    }

    other = dips[end]
    stock = chart.volume_between(other.shallowest(), other.deepest())
    in_all = in_all.narrowed(stock)
    in_any = Range { low: min(in_any.low, stock.low), high: max(in_any.high, stock.high) }
    shallowest = max(shallowest, other.shallowest())
    deepest = min(deepest, other.deepest())
    end += 1
  }

  prove every i in 0..dips.size { (dips[i].at == dip.at) == (first <= i < end) }
  is_disputed = shallowest > deepest
  Level { at: dip.at, stock: if is_disputed { in_any } else { in_all }, is_disputed }
}

// The order that the dips are given in makes no difference.
pub proof fn order_is_ignored(
  chart: Chart,
  one: [Dip],
  other: [Dip],
  deliveries: Deliveries,
  meters: List<Meter>,
) {
  require is_permutation(one, other)
  claim Ledger.new(chart, one, deliveries, meters) == Ledger.new(chart, other, deliveries, meters)

  prove in_order(one) == in_order(other)
}

// What really happened to a tank: its nanolitres at each moment, and what came and went.
pub spec data Truth {
  stocks: SpecMap<Moment, i128>,
  deliveries: deliveries.Truth,
  pumps: List<meter.Truth>,
}

pub spec fn Truth.stock(self, moment: Moment) -> Int { @stocks.get(moment) else 0 }

pub spec fn Truth.dispensed(self, from: Moment, to: Moment) -> Int {
  @pumps.sum(pump => pump.moved(from, to))
}

pub spec fn Truth.loss(self, from: Moment, to: Moment) -> Int {
  delivered = @deliveries.total(to) - @deliveries.total(from)
  @stock(from) + delivered - @dispensed(from, to) - @stock(to)
}

// Whether every input is within its bounds.
pub spec fn Ledger.admits(self, truth: Truth) -> Bool {
  (every moment: Moment { 0 <= truth.stock(moment) <= @chart.capacity() })
    and (every dip in @dips { dip.allows(@chart, truth.stock(dip.at)) })
    and @deliveries.admits(truth.deliveries)
    and truth.pumps.size == @meters.size
    and every at, each_meter in @meters { each_meter.admits(truth.pumps[at]) }
}

internal spec fn Dip.allows(self, chart: Chart, volume: Int) -> Bool {
  chart.admits_as_little(@depth.units - @error.units, volume)
    and chart.admits_as_much(@depth.units + @error.units, volume)
}

// Returns the fuel that all the pumps moved. If they stood idle, the low end may be a little below
// zero.
pub fn Ledger.dispensed(self, from: Moment, to: Moment) -> Range {
  require from <= to
  claim every truth: Truth {
    if @admits(truth) { result.holds(truth.dispensed(from, to)) }
  }

  claim result.low == @meters.sum(each_meter => each_meter.moved(from, to).low)
  claim result.high == @meters.sum(each_meter => each_meter.moved(from, to).high)

  var total = Range { low: 0, high: 0 }
  for at, each_meter in @meters {
    invariant every truth: Truth {
      if @admits(truth) {
        total.holds(truth.pumps[..at].sum(pump => pump.moved(from, to)))
      }
    }

    total = total.plus(each_meter.moved(from, to))
  }

  total
}

// Returns how much the records say that the stock rose.
pub fn Ledger.booked_change(self, from: Moment, to: Moment) -> Range {
  require from <= to
  claim every truth: Truth {
    if @admits(truth) {
      result.holds(truth.stock(to) - truth.stock(from) + truth.loss(from, to))
    }
  }

  @deliveries.between(from, to).minus(@dispensed(from, to))
}

// Returns the unexplained loss between two of `levels`, which is negative for a gain. Only the
// error in these two counts, however many dips lie between them.
pub fn Ledger.loss_between(self, opening: Level, closing: Level) -> Range {
  require opening.at <= closing.at
  claim every truth: Truth {
    if @admits(truth) and opening.is_right(truth) and closing.is_right(truth) {
      result.holds(truth.loss(opening.at, closing.at))
    }
  }

  claim if opening.at < closing.at {
    result.low == @surely_lost(opening, closing)
      and result.high == -@surely_gained(opening, closing)
  }

  opening.stock.plus(@booked_change(opening.at, closing.at)).minus(closing.stock)
}

// The ends of that range in exact numbers, so that a claim about every two dips needn't assume that
// none of them overflows.
pub spec fn Ledger.surely_lost(self, opening: Level, closing: Level) -> Int {
  (from, to) = (opening.at, closing.at)
  if from >= to { return 0 }
  dispensed = @meters.sum(item => item.moved(from, to).high)
  opening.stock.low + @deliveries.least_between(from, to) - dispensed - closing.stock.high
}

pub spec fn Ledger.surely_gained(self, opening: Level, closing: Level) -> Int {
  (from, to) = (opening.at, closing.at)
  if from >= to { return 0 }
  dispensed = @meters.sum(item => item.moved(from, to).low)
  closing.stock.low + dispensed - @deliveries.most_between(from, to) - opening.stock.high
}

// Take every period that starts from `first` to `last` and ends at `to`. Returns true if moving
// that end on to `end` is sure to add the same to each one's range of fuel dispensed.
pub fn Ledger.grows_alike(self, first: Moment, last: Moment, to: Moment, end: Moment) -> Bool {
  require first <= last <= to <= end

  @meters.all(each_meter => each_meter.grows_alike(first, last, to, end))
}

pub spec fn Level.is_right(self, truth: Truth) -> Bool { @stock.holds(truth.stock(@at)) }

pub fn Ledger.has_dip_at(self, moment: Moment) -> Bool {
  claim result == @levels.any(level => level.at == moment)

  @levels.get(@dips_before(moment)) is some(next) and next.at == moment
}

pub fn Ledger.dips_before(self, moment: Moment) -> Int {
  claim 0 <= result <= @levels.size
  claim every at, level in @levels { (at < result) == (level.at < moment) }

  @levels.partition_point(level => level.at < moment)
}

pub fn Ledger.dips_through(self, moment: Moment) -> Int {
  claim 0 <= result <= @levels.size
  claim every at, level in @levels { (at < result) == (level.at <= moment) }

  @levels.partition_point(level => level.at <= moment)
}

// The true stock is inside the range of every dip.
pub proof fn levels_are_right(ledger: Ledger, truth: Truth) {
  require ledger.admits(truth)
  claim every level in ledger.levels { level.is_right(truth) }
}
