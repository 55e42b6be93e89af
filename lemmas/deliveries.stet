part of deliveries

proof fn totals_cover(deliveries: Deliveries, truth: Truth, first: Int, end: Int) {
  require deliveries.admits(truth), 0 <= first <= end <= deliveries.items.size

  spec arrived = truth.volumes[..end].sum() - truth.volumes[..first].sum()
  claim 0 <= deliveries.totals[end].low - deliveries.totals[first].low <= arrived
  claim arrived <= deliveries.totals[end].high - deliveries.totals[first].high

  decreases end - first

  if first < end { totals_cover(deliveries, truth, first, end - 1) }
}

proof fn lows_add_up(log: Deliveries, from: Moment, to: Moment, first: Int, end: Int, count: Int) {
  require 0 <= first <= end <= log.items.size, 0 <= count <= log.items.size
  require every at, item in log.items { (first <= at < end) == (from < item.at < to) }
  claim log.items[..count].sum(item => if from < item.at < to { item.least() } else { 0 })
    == log.totals[min(end, count)].low - log.totals[min(first, count)].low

  decreases count

  if count > 0 { lows_add_up(log, from, to, first, end, count - 1) }
}

proof fn highs_add_up(log: Deliveries, from: Moment, to: Moment, first: Int, end: Int, count: Int) {
  require 0 <= first <= end <= log.items.size, 0 <= count <= log.items.size
  require every at, item in log.items { (first <= at < end) == (from <= item.at <= to) }
  claim log.items[..count].sum(item => if from <= item.at <= to { item.most() } else { 0 })
    == log.totals[min(end, count)].high - log.totals[min(first, count)].high

  decreases count

  if count > 0 { highs_add_up(log, from, to, first, end, count - 1) }
}

pub proof fn totals_rise(log: Deliveries, truth: Truth, from: Moment, to: Moment) {
  require log.admits(truth), from <= to
  claim truth.total(from) <= truth.total(to)

  if from < to {
    totals_cover(log, truth, log.count_through(from), log.count_before(to))
  }
}
