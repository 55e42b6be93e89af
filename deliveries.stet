// All of a tank's deliveries, and the fuel that arrived between any two times.
pub module

part lemmas/deliveries

import ./amounts { Litres, Range, Tolerance, million }

pub data Delivery { at: Moment, volume: Litres, error: Tolerance = Tolerance {} }

pub fn Delivery.range(self) -> Range {
  claim every amount: i128 {
    result.holds(amount) == (amount >= 0 and @error.around(@volume).holds(amount))
  }

  claim result.low == @least() and result.high == @most()

  @error.around(@volume).at_least_zero()
}

spec fn Delivery.margin(self) -> Int {
  @error.litres.units * million + @volume.units * @error.percent.units
}

spec fn Delivery.least(self) -> Int {
  claim result >= 0

  max(@volume.units * million - @margin(), 0)
}

spec fn Delivery.most(self) -> Int { @volume.units * million + @margin() }

pub type Deliveries {
  pub readonly items: List<Delivery>,  // In order of time.
  totals: List<Range>,                 // Of the first 0, 1, 2 and so on.
}
  claim is_by_time(@items)
  claim @totals.size == @items.size + 1
  claim every at, item in @items {
    @totals[at + 1].low == @totals[at].low + item.range().low
      and @totals[at + 1].high == @totals[at].high + item.range().high
  }

// The deliveries may come in any order.
pub fn Deliveries.new(unsorted: [Delivery]) -> Deliveries {
  claim is_permutation(result.items, unsorted)

  Deliveries.of_sorted(in_order(unsorted))
}

fn in_order(items: [Delivery]) -> List<Delivery> {
  claim is_permutation(result, items) and is_by_time(result)

  items.sorted_by(
    item => (item.at, item.volume.units, item.error.litres.units, item.error.percent.units)
  )
}

spec fn is_by_time(items: [Delivery]) -> Bool {
  every j in 0..items.size {
    every i in 0..j { items[i].at <= items[j].at }
  }
}

fn Deliveries.of_sorted(take items: List<Delivery>) -> Deliveries {
  proved require is_by_time(items)
  claim result.items == old items

  var totals: List<Range> = [Range { low: 0, high: 0 }]
  for at, item in items { totals.push(totals[at].plus(item.range())) }
  Deliveries { items, totals }
}

// The order that the deliveries are given in makes no difference.
pub proof fn order_is_ignored(one: [Delivery], other: [Delivery]) {
  require is_permutation(one, other)
  claim Deliveries.new(one) == Deliveries.new(other)

  prove in_order(one) == in_order(other)
}

// What really arrived: the nanolitres in each delivery, and their running total at each moment.
pub spec data Truth { volumes: List<Int>, totals: SpecMap<Moment, i128> }

pub spec fn Truth.total(self, moment: Moment) -> Int { @totals.get(moment) else 0 }

// Whether each delivery was within its bounds, and arrived when it was logged. At that very moment,
// any part of it may be in the tank.
pub spec fn Deliveries.admits(self, truth: Truth) -> Bool {
  truth.volumes.size == @items.size
    and (every at, item in @items { item.range().holds(truth.volumes[at]) })
    and every moment: Moment {
      truth.volumes[..@count_before(moment)].sum() <= truth.total(moment)
        and truth.total(moment) <= truth.volumes[..@count_through(moment)].sum()
    }
}

// The least that the deliveries strictly inside a period could add up to.
pub spec fn Deliveries.least_between(self, from: Moment, to: Moment) -> Int {
  @items.sum(item => if from < item.at < to { item.least() } else { 0 })
}

// The most that the deliveries inside a period, or at its ends, could add up to.
pub spec fn Deliveries.most_between(self, from: Moment, to: Moment) -> Int {
  @items.sum(item => if from <= item.at <= to { item.most() } else { 0 })
}

// Returns the fuel that arrived. A delivery at either end may or may not be part of it.
pub fn Deliveries.between(self, from: Moment, to: Moment) -> Range {
  require from <= to
  claim every truth: Truth {
    if @admits(truth) { result.holds(truth.total(to) - truth.total(from)) }
  } by {
    totals_cover(self, truth, @count_before(from), @count_through(to))
    if from < to {
      totals_cover(self, truth, @count_through(from), @count_before(to))
    }
  }

  claim if from < to { result.low == @least_between(from, to) } by {
    lows_add_up(self, from, to, @count_through(from), @count_before(to), @items.size)
  }

  claim result.high == @most_between(from, to) by {
    highs_add_up(self, from, to, @count_before(from), @count_through(to), @items.size)
  }

  Range {
    low: @totals[@count_before(to)].low - @totals[@count_through(from)].low,
    high: @totals[@count_through(to)].high - @totals[@count_before(from)].high,
  }
}

pub fn Deliveries.has_one_at(self, moment: Moment) -> Bool {
  claim result == @items.any(item => item.at == moment)

  @items.get(@count_before(moment)) is some(next) and next.at == moment
}

internal fn Deliveries.count_before(self, moment: Moment) -> Int {
  claim 0 <= result <= @items.size
  claim every at, item in @items { (at < result) == (item.at < moment) }

  @items.partition_point(item => item.at < moment)
}

internal fn Deliveries.count_through(self, moment: Moment) -> Int {
  claim 0 <= result <= @items.size
  claim every at, item in @items { (at < result) == (item.at <= moment) }

  @items.partition_point(item => item.at <= moment)
}
