part of ledger

// Whether a level covers every volume that the chart allows for a dip.
spec fn shows(chart: Chart, dip: Dip, level: Level) -> Bool {
  level.at == dip.at and every depth: Int {
    every volume: i128 {
      if dip.allows(depth) and chart.admits(depth, volume) { level.stock.holds(volume) }
    }
  }
}
