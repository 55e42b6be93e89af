// Reconciles a fuel tank's dips, deliveries and meter totals into ranges of stock and of loss.
//
// These are the types that a Ledger is built from. Give it to `summary.summarize`.
pub module

import ./amounts
import ./chart
import ./deliveries
import ./ledger
import ./locks
import ./meter
import ./pump

pub type Ledger = ledger.Ledger
pub type Chart = chart.Chart
pub type Row = chart.Row
pub type Dip = ledger.Dip
pub type Deliveries = deliveries.Deliveries
pub type Delivery = deliveries.Delivery
pub type Meter = meter.Meter
pub type Pump = pump.Pump
pub type Reading = pump.Reading
pub type Rollovers = pump.Rollovers
pub type Lock = locks.Lock
pub type Tolerance = amounts.Tolerance
