# Notes

## Rules that must always hold
1. If my measurements are within their bounds, my locks and replacements true, and each figure of
   rollovers true as written or of the meter itself, the true stock and the true loss over any period
   are inside the ranges that I'm given. I'm never told of a loss that didn't happen, that a step is
   impossible, or that two readings contradict each other.
2. A loss is reported as soon as its total is more than measurement error could explain, however
   slowly it built up.
3. A rollover is only counted if the pump could have moved that much fuel in the unlocked time,
   and never from one meter to its replacement.
4. A meter reading that has several explanations, or none, is flagged and never guessed at.
5. If two readings of a meter can't both be right, however far apart, there's a `CHECK` between them.
   That includes a meter that surely counted more than its locks leave time for.
6. I'm never told that all is well when no two dips were compared. Nor am I when my period rests on a
   dip more than 30 unlocked minutes outside a meter's readings, and takes in some of that stretch.
7. I'm never given a stock away from a dip during a gain that the log shows.
8. Where locks are used, a meter's only reading during one is as good as at a dip during it, in a
   period that starts or ends at that dip.
9. A line of my log is never skipped or misread in silence.
10. The order of my logs and of their lines makes no difference to the report.

## Other rules
These are the ones that neither SPEC.md nor README.md gives.

### Measurement error
- "What measurement error could explain" is the worst case of every bound, with no statistics. So a
  leak that's slower than the meters' drift and the deliveries' error is never reported. Nor is an
  idle tank's fall from 10,000 to 9,800 L on a 1% chart, whose error counts in full in both dips.
- A percentage is a share of the recorded amount, and is at most 50.
- Temperature isn't corrected for, so its effect has to be inside the error bounds.

### Dips, stock and loss
- A dip that's deeper than the chart by more than its error isn't used. A dip at the very time of a
  delivery may have come before or after it, and the ranges allow for both.
- Dips at one time disagree if two of their depths differ by more than their errors together. The
  ranges then cover them all, so a loss that only the lower one shows is just a `CHECK`.
- Fuel can go missing at any rate, but is taken to enter only by a logged delivery. So after the last
  dip the stock may be as low as 0, and before the first as high as a full tank.
- The stock at a time with no usable dip is "unknown" if only a gain could explain a stock then that
  fits the dips on each side. So is the loss over a period that starts or ends there, unless it has no
  length.
- Only two dips show a loss, so a delivery that can't fit in the tank isn't one until the next dip.
  After a loss is reported the search starts again, so a leak that goes on is reported each time that
  it outgrows the error.
- Automatic gauges, with thousands of dips between two meter readings, aren't a goal.

### Meter readings
- Several readings of a meter at one time count as one, which has the totals that they all allow, to
  a millilitre for each. If they allow none, that's an impossible step.
- A reading that's lower by no more than the two readings' error needs no rollover to explain it, and
  a higher one is ambiguous if the meter had time to go all the way round as well.
- The dips never settle an ambiguous step. The ranges cover every count of rollovers that the pump
  could have made, and that my figure allows if I gave one.
- Two readings contradict each other if each step between them, judged alone, has just one explanation,
  and with those rollovers put back the meter ran backward or counted more than the pump had time to
  move. Drift and those two readings' error are allowed for.
- A step isn't used if it's impossible, which is when no count of rollovers explains it, or if it's
  contradicted, or if it's beside either kind. The pump may then have done anything up to its top flow,
  as it may before a meter's first reading and after its last. Each of the three has a `CHECK` in
  words of its own, and so does a step that only the locks make impossible. A step that's impossible
  alone keeps those words beside a contradiction.
- A rough reading beside a dip counts in full, even if good ones just before and after it would
  narrow it.
- Usable dips outside a meter's readings are noted, leaving out any with no unlocked time between it
  and the nearest reading. They also need checking if one end has such dips at two or more times.
- A meter that's never read gets no line if it's locked from the first dip to the last. For dips at a
  single time, a lock has to take in that time, which it does at either of its ends too. Otherwise
  dips at one time get a note, and dips at more get a `CHECK`.

### Figures of rollovers
- A figure's two meanings can differ if either reading's value less its error is below 0, or its value
  plus its error is the rollover or more. That's judged by all the meter's readings at that time, so a
  good one that's clear of zero settles a figure, though a rough one on the same side reaches across.
- A figure only rules out its own step's other explanations, so that step can still be contradicted,
  or set aside for its neighbour. It also stays ambiguous in these cases, if the pump could have done
  either:
  - A figure of 0, from 50 to a rough 99,950. The meter may have stood still, or gone nearly round.
  - Readings at one time that lie either side of zero. The next figure may count from any of them, and
    a figure that's on several of them may count to any of those.

### Locks and replacements
- Of several readings with only locked time between them and an end of a period, the nearest inside
  the period is used, or else the nearest outside it. One that's outside only ever narrows the ranges.
- An ambiguous step keeps its locks. So does the stretch between two meters, which also keeps its line
  beside an impossible step.
- Readings of different meters are never compared. The error in the old one's last reading and in the
  new one's first both count, each as part of its own meter's count. So a period that ends at a
  replacement leaves out the new meter's error, and one that starts at the old meter's last reading
  leaves out that one's.
- A replacement with no reading at or before it is just the pump's first reading.
- A meter that's reset or replaced with no entry gives an impossible step, unless the pump could have
  rolled it over.

### The report
- A period lists each flag between the dips around it. If an end isn't given, it lists all the flags
  on that side.
- The `CHECK` that no two dips were compared has the period's times, and comes after the flags that
  start no later.
- A step with one rollover is noted as `the meter rolled over`, and one with more says how many times.

### What's refused
A log is refused at its first bad line. That includes:
- An unknown column.
- A reading at or above the rollover.
- A replacement that would be refused as a reading, or is the second for that pump at that time.
- A lock with a value, an error, an unknown pump, or an `until` that's missing, malformed or not after
  its time, and an `until` on any other line.
- A figure that isn't a whole number from 0 to 1,000,000, isn't on a `meter` line, or differs from
  another for that pump at that time, in any of the logs.
- A quoted note of several lines that may be stray quotes. That's one with the time and the kind of an
  entry on one line, or with so many commas that its first and last lines could each be a whole line
  of the log. There a lone carriage return ends a line, as a line feed does.
