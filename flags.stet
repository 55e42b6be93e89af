// The entries of a log that a bookkeeper should know about.
pub module

import ./contradictions { step_turns }
import ./ledger { Ledger }
import ./locks { clock_keeps_pace }
import ./meter { Meter, counted_readings_had_time }
import ./pump { Turns }

pub type Reason =
  | rollover(pump: Text, times: i128)
  | ambiguous(pump: Text, turns: Turns)
  | impossible(pump: Text)
  | beyond_locks(pump: Text)  // An impossible step that would be possible without the locks.
  | contradicted(pump: Text)
  | beside_impossible(pump: Text)
  | replaced(pump: Text, gap: Duration)  // The unlocked time between the two meters' readings.
  // Dips at this many times have unlocked time between them and its first reading, or its last. The
  // furthest has `gap` of it.
  | unread(pump: Text, dips: Int, gap: Duration)
  | dip_too_deep
  | dip_at_delivery
  | dips_disagree
  // No two dips bear on a period, so a loss can't show. It's the one reason that's about a period
  // and not an entry, so it comes from `summary.summarize` and never from `find`.
  | uncompared

// A meter is usually read a few minutes from the dip, or from its replacement. Beyond this, a
// reading has been forgotten.
const longest_usual_gap = 30m

// Whether an entry needs checking. The others only explain how the ranges came about.
pub fn Reason.is_doubt(self) -> Bool {
  match self {
    :rollover(_, _) => false
    :replaced(_, gap) => gap > longest_usual_gap
    // Between two dips a leak could hide, however near they are.
    :unread(_, dips, gap) => dips >= 2 or gap > longest_usual_gap
    :ambiguous(_, _) | :impossible(_) | :beyond_locks(_) => true
    :contradicted(_) | :beside_impossible(_) => true
    :dip_too_deep | :dip_at_delivery | :dips_disagree | :uncompared => true
  }
}

pub data Flag { from: Moment, to: Moment, reason: Reason }

// Returns a ledger's flags in order of time.
pub fn find(ledger: Ledger) -> List<Flag> {
  // A step of a meter is counted in the only way that fits, is a prompt replacement, or is flagged
  // as a doubt.
  claim every each_meter in ledger.meters {
    every at in 0..each_meter.steps.size {
      is_beyond_doubt(each_meter, at)
        or has_doubt(result, each_meter.readings[at].at, each_meter.readings[at + 1].at)
    }
  }

  claim every each_meter in ledger.meters { flags_far_dips(result, ledger, each_meter) }
  claim flags_doubtful_dips(result, ledger)
  claim every flag in result { flag.is_true_of(ledger) }

  var flags = List<Flag>()
  for at, each_meter in ledger.meters {
    invariant every done in 0..at { flags_far_dips(flags, ledger, ledger.meters[done]) }

    flags.append(step_flags(each_meter))
    flags.append(unread_flags(ledger, each_meter))
  }

  flags.append(dip_flags(ledger))
  flags.sorted_by(flag => flag.from)
}

// If a meter surely counted more than its locks leave time for, there's a doubt between the two
// readings that show it, however far apart they are.
pub proof fn broken_lock_is_doubted(ledger: Ledger, meter: Meter, first: Int, last: Int) {
  require ledger.meters.has(meter), 0 <= first < last < meter.readings.size
  require every at in first + 1..=last { not meter.readings[at].is_replacement }

  spec (from, to) = (meter.readings[first], meter.readings[last])
  spec unlocked = meter.locks.unlocked(from.at, to.at).micros()

  require meter.pump.sixty_times_least_moved(from, to) > meter.pump.top_flow.units * unlocked

  claim if find(ledger) returns flags {
    any at in first..last {
      has_doubt(flags, meter.readings[at].at, meter.readings[at + 1].at)
    }
  }

  if every at in first..last { meter.steps[at] is :counted(_) } {
    counted_readings_had_time(meter, first, last)
  }
}

// Whether a step is counted, or is a replacement with at most 30 unlocked minutes.
pub spec fn is_beyond_doubt(meter: Meter, at: Int) -> Bool {
  0 <= at < meter.steps.size
    and (meter.steps[at] is :counted(_)
      or (meter.steps[at] is :replaced
        and meter.locks.unlocked(meter.readings[at].at, meter.readings[at + 1].at) <= 30m))
}

pub spec fn has_doubt(flags: [Flag], from: Moment, to: Moment) -> Bool {
  any flag in flags {
    flag.from == from and flag.to == to and flag.reason.is_doubt()
  }
}

// Whether a dip at a moment is too deep, differs from another, or may be either side of a delivery.
pub spec fn has_doubtful_dip(ledger: Ledger, moment: Moment) -> Bool {
  (any dip in ledger.too_deep { dip.at == moment })
    or (any level in ledger.levels { level.at == moment and level.is_disputed })
    or ((any dip in ledger.dips { dip.at == moment }) and ledger.deliveries.has_one_at(moment))
}

spec fn flags_doubtful_dips(flags: [Flag], ledger: Ledger) -> Bool {
  every moment: Moment {
    not has_doubtful_dip(ledger, moment) or has_doubt(flags, moment, moment)
  }
}

// Whether there's a doubt at each end of a meter's readings that the dips pass by over 30 unlocked
// minutes.
spec fn flags_far_dips(flags: [Flag], ledger: Ledger, meter: Meter) -> Bool {
  if ledger.levels.is_empty() or meter.readings.is_empty() { return true }
  (first_dip, last_dip) = (ledger.levels[0].at, ledger.levels[ledger.levels.size - 1].at)
  (first, last) = (meter.readings[0].at, meter.readings[meter.readings.size - 1].at)
  (meter.locks.unlocked(first_dip, first) <= 30m or has_doubt(flags, first_dip, first))
    and (meter.locks.unlocked(last, last_dip) <= 30m or has_doubt(flags, last, last_dip))
}

// Whether the ledger has the entry that a flag is about. It doesn't judge a flag on unread dips.
pub spec fn Flag.is_true_of(self, ledger: Ledger) -> Bool {
  match @reason {
    :rollover(_, _)
      | :ambiguous(_, _)
      | :impossible(_)
      | :beyond_locks(_)
      | :contradicted(_)
      | :replaced(_, _)
      | :beside_impossible(_) => any each_meter in ledger.meters { @is_about_a_step_of(each_meter) }
    :unread(_, _, _) => true
    :dip_too_deep => @from == @to and any dip in ledger.too_deep { dip.at == @from }
    :dip_at_delivery =>
      @from == @to and ledger.has_dip_at(@from) and ledger.deliveries.has_one_at(@from)
    :dips_disagree => @from == @to
      and any level in ledger.levels { level.at == @from and level.is_disputed }
    :uncompared => false  // No entry of a ledger gives it.
  }
}

spec fn Flag.is_about_a_step_of(self, meter: Meter) -> Bool {
  any at, step in meter.steps {
    @from == meter.readings[at].at and @to == meter.readings[at + 1].at and match @reason {
      :rollover(pump, times) =>
        pump == meter.pump.name and step is :counted(turns) and turns == times > 0
      :ambiguous(pump, turns) =>
        pump == meter.pump.name and step is :ambiguous(found) and found == turns
      :impossible(pump) =>
        pump == meter.pump.name and step is :impossible and not fits_without_locks(meter, at)
      :beyond_locks(pump) =>
        pump == meter.pump.name and step is :impossible and fits_without_locks(meter, at)
      :contradicted(pump) => pump == meter.pump.name and step is :contradicted
      :beside_impossible(pump) => pump == meter.pump.name and step is :beside_impossible
      :replaced(pump, gap) =>
        pump == meter.pump.name and step is :replaced and gap == meter.locks.unlocked(@from, @to)
      :unread(_, _, _) | :dip_too_deep | :dip_at_delivery | :dips_disagree | :uncompared => false
    }
  }
}

fn dip_flags(ledger: Ledger) -> List<Flag> {
  claim flags_doubtful_dips(result, ledger)
  claim every flag in result { flag.is_true_of(ledger) }

  var flags = List<Flag>()
  for dip in ledger.too_deep {
    flags.push(Flag { from: dip.at, to: dip.at, reason: :dip_too_deep })
  }

  flags.dedup()  // Several at one time get one flag.
  prove every dip in ledger.too_deep { has_doubt(flags, dip.at, dip.at) }

  for level in ledger.levels {
    if ledger.deliveries.has_one_at(level.at) {
      flags.push(Flag { from: level.at, to: level.at, reason: :dip_at_delivery })
    }
  }

  prove every level in ledger.levels {
    not ledger.deliveries.has_one_at(level.at) or has_doubt(flags, level.at, level.at)
  }

  for level in ledger.levels {
    if level.is_disputed {
      flags.push(Flag { from: level.at, to: level.at, reason: :dips_disagree })
    }
  }

  flags
}

fn step_flags(meter: Meter) -> List<Flag> {
  claim every at in 0..meter.steps.size {
    is_beyond_doubt(meter, at)
      or has_doubt(result, meter.readings[at].at, meter.readings[at + 1].at)
  }

  claim every flag in result { flag.is_about_a_step_of(meter) }

  var flags = List<Flag>()
  for at in 0..meter.steps.size {
    reason = reason_for(meter, at) else continue
    flags.push(Flag { from: meter.readings[at].at, to: meter.readings[at + 1].at, reason })
  }

  flags
}

fn reason_for(meter: Meter, at: Int) -> Reason? {
  pump = meter.pump.name
  match meter.steps[at] {
    :counted(turns) => if turns > 0 { :rollover(pump, turns) } else { none }
    :ambiguous(turns) => :ambiguous(pump, turns)
    :impossible => if fits_without_locks(meter, at) {
      :beyond_locks(pump)
    } else {
      :impossible(pump)
    }
    :contradicted => :contradicted(pump)
    :beside_impossible => :beside_impossible(pump)
    :replaced => :replaced(pump, meter.retimed[at + 1].at - meter.retimed[at].at)
  }
}

fn fits_without_locks(meter: Meter, at: Int) -> Bool {
  step_turns(meter.pump, meter.readings, meter.figures, at) is not none
}

fn unread_flags(ledger: Ledger, meter: Meter) -> List<Flag> {
  claim every flag in result { flag.reason is :unread(_, _, _) }
  claim flags_far_dips(result, ledger, meter)

  first_dip = ledger.levels.first() else return []
  last_dip = ledger.levels[ledger.levels.size - 1]
  first = meter.readings.first() else {
    if meter.locks.take_in(first_dip.at, last_dip.at) { return [] }
    return [unread_flag(meter, ledger.levels.size, first_dip.at, last_dip.at)]
  }

  last = meter.readings[meter.readings.size - 1]
  early = ledger.levels[..ledger.dips_before(first.at)].count(
    level => meter.locks.unlocked(level.at, first.at) > 0s
  )
  late = ledger.levels[ledger.dips_through(last.at)..].count(
    level => meter.locks.unlocked(last.at, level.at) > 0s
  )

  proof {
    if first.at < first_dip.at { clock_keeps_pace(meter.locks, first.at, first_dip.at) }
    if last_dip.at < last.at { clock_keeps_pace(meter.locks, last_dip.at, last.at) }
  }

  prove early > 0 or meter.locks.unlocked(first_dip.at, first.at) <= 0s
  prove late > 0 or meter.locks.unlocked(last.at, last_dip.at) <= 0s

  var flags = List<Flag>()
  if early > 0 {
    flags.push(unread_flag(meter, early, first_dip.at, first.at))
  }

  if late > 0 { flags.push(unread_flag(meter, late, last.at, last_dip.at)) }
  flags
}

fn unread_flag(meter: Meter, dips: Int, from: Moment, to: Moment) -> Flag {
  Flag { from, to, reason: :unread(meter.pump.name, dips, meter.locks.unlocked(from, to)) }
}
