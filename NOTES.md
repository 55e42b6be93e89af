# Notes

## Open questions
- **Which dip is a reading "as good as at", if a lock has several?** I took it to be the one that the
  period starts or ends at, and I never widen a range that a reading outside the period already gave.
  So say a lock has dips at 18:00 and 06:00, and the meter is read at 06:20. A period from 06:00 is as
  narrow as with the reading at 06:00. With the reading at 18:00 it could be narrower still, as the
  period could then do without that reading's error. Making all three equal would either hide some
  losses that show today, or change the ranges for readings that are at their dips.

## Rules that must always hold
1. If my measurements are within their bounds, my locks and replacements true, and each figure of
   rollovers true as written or of the meter itself, the true stock is inside the range that I'm
   given, and no step is called impossible.
2. So is the true loss, over any period. I'm never told of a loss that didn't happen.
3. A rollover is only counted if the pump could have moved that much fuel in the unlocked time,
   and never from one meter to its replacement.
4. A meter reading that has several explanations, or none, is flagged and never guessed at.
5. A loss is reported as soon as its total is more than measurement error could explain, however
   slowly it built up.
6. A line of my log is never skipped or misread in silence.
7. The order of my logs and of their lines makes no difference to the report.
8. I'm never told that all is well when my period rests on a dip more than 30 unlocked minutes
   outside a meter's readings, and takes in some of that stretch.
9. If two readings of a meter can't both be right, however far apart, there's a `CHECK` between them.
   Readings within their bounds are never said to contradict each other.
10. I'm never given a stock away from a dip during a gain that the log shows.
11. If a meter surely counted more than its locks leave time for, there's a `CHECK`.
12. An empty `rollovers` cell says nothing, so a log with no figures is judged by its readings alone.
13. Where locks are used, a meter's only reading during one is as good as at a dip during it, in a
    period that starts or ends at that dip.
14. I'm never told that all is well when no two dips were compared.

## Other rules
- Fuel can go missing at any rate, but is taken to enter only by a logged delivery. Estimates at the
  times of dips don't need this, and a gain that the dips show is reported.
- "What measurement error could explain" is the worst case of every bound, with no statistics. So a
  leak that's slower than the meters' drift and the deliveries' error is never reported.
- The chart's error counts in full in both dips. With a 1% chart, an idle tank that falls from 10,000
  to 9,800 L isn't reported.
- Only two dips show a loss, so a delivery that can't fit in the tank isn't one until the next dip.
- Nothing is compared if the logs have usable dips at fewer than two times, or if the period has some
  length and ends at or before the first, or starts at or after the last. Its `CHECK` has the period's
  times, and comes after the flags that start no later.
- Automatic gauges aren't a goal: thousands of dips between two meter readings may be slow.
- The dips never settle an ambiguous meter reading. The ranges cover every count of rollovers that
  the pump could have made, and that my figure allows if I gave one.
- A figure says how often the meter rolled over since the last earlier time that it was read. The
  step's count is that line's value, less the previous reading, plus that many rollovers. Repeating it
  at one time adds nothing, and with no earlier reading it has no effect.
- A figure may also be true of the meter itself. That can differ if either reading's value less its
  error is below 0, or its value plus its error is the rollover or more. Each count is allowed that
  either meaning gives and the pump could have made. With several the step is ambiguous, and with one
  it's counted.
- With none it's impossible, and its neighbours are set aside. So a figure is never counted if it
  needs more fuel than the pump had time to move, or makes the meter run backward.
- These stay ambiguous too, if the pump could have done either:
  - A figure of 0, from 50 to a rough 99,950. The meter may have stood still, or gone nearly round.
  - Readings at one time that lie either side of zero. The next figure may count from any of them, and
    a figure that's on several of them may count to any of those.
- Where the meter itself stood is judged by all its readings at that time. So a good one that's clear
  of zero settles a figure, though a rough one on the same side reaches across.
- A figure only rules out its own step's other explanations. That step can still be contradicted, or
  set aside for its neighbour.
- A step with one rollover is noted as `the meter rolled over`, and one with more says how many times.
- Times are taken as exact, and a delivery as arriving all at once. Temperature isn't corrected for,
  so its effect has to be inside the error bounds.
- A percentage is a share of the recorded figure, and is at most 50.
- Wherever top flow limits what a pump moved, only unlocked time counts. Locks that overlap, touch or
  repeat count as one.
- A pump with no unlocked time in a period adds nothing to its fuel dispensed or its range of loss,
  however many readings it has. That goes for a period of no length too.
- A step that only the locks make impossible is an impossible step, with words of its own.
- In a step that's not used the lock may be what's wrong, so the ranges there ignore locks, and all
  its time counts as unlocked. An ambiguous step keeps them.
- A higher reading is ambiguous too, if the meter had time to go all the way round as well.
- Several readings of a meter at one time count as one, which has the totals that they all allow, to
  a millilitre for each. If they allow none, that's an impossible step.
- A reading that's lower by no more than the two readings' error needs no rollover to explain it.
- If no count of rollovers explains a step, the pump may have done anything up to its top flow in
  that step and in the step on each side of it. The same goes before a meter's first reading and
  after its last.
- Two readings contradict each other if each step between them, judged alone, has just one explanation,
  and with those rollovers put back the meter ran backward or counted more than the pump had time to
  move. Drift and those two readings' error are allowed for.
- Where no closer pair within them contradicts too, every step between them is treated as an
  impossible step, with a `CHECK` line in words of its own. A step that's impossible alone keeps its
  words.
- A rough reading beside a dip counts in full, even if good ones just before and after it would
  narrow it.
- If only locked time lies between an end of a period and a reading, before or after it, the ranges
  are no wider than with that reading at that end. Of several such readings, the nearest inside the
  period is used, or else the nearest outside it. One that's outside only ever narrows the ranges.
- Usable dips outside a meter's readings are noted, leaving out any with no unlocked time between it
  and the nearest reading. They need checking if one is more than 30 unlocked minutes outside, or if
  one end has such dips at two or more times.
- A meter that's never read gets no line if it's locked from the first dip to the last. For dips at a
  single time, a lock has to take in that time, which it does at either of its ends too. Otherwise
  dips at one time get a note, and dips at more get a `CHECK`.
- Readings of different meters are never compared or combined. The error in the old one's last
  reading and in the new one's first both count, each as part of its own meter's count. So a period
  that ends at a replacement leaves out the new meter's error, and one that starts at the old meter's
  last reading leaves out that one's.
- Between those two readings the pump may have done anything up to its top flow while unlocked. That
  stretch gets a note, or a `CHECK` if it has more than 30 unlocked minutes. It keeps its line and its
  locks beside an impossible step, and sets no other step aside.
- A replacement with no reading at or before it is just the pump's first reading.
- A meter that's reset or replaced with no entry is flagged as an impossible step, unless the pump
  could have rolled it over, in which case it's counted and noted as a rollover.
- A dip that's deeper than the chart by more than its error is flagged and not used.
- Dips at one time disagree if two of their depths differ by more than their errors together. They're
  flagged and all covered, never chosen between, so a loss that only the lower one shows is a doubt.
- A dip at the very time of a delivery is flagged, and the ranges allow for either order.
- After the last dip the stock may be as low as 0, and before the first as high as a full tank.
- The stock at a time with no usable dip is "unknown" inside the stretch of any gain found in the
  whole log, or if only a gain could explain a stock then that fits the dips on each side. So is the
  loss over a period that starts or ends there, unless it has no length.
- After a loss is reported the search starts again, so a leak that goes on is reported each time that
  it outgrows the error.
- A period lists each loss or gain in the whole log that overlaps it, and each flag between the dips
  around it. If an end isn't given, it lists all the flags on that side.
- A log is refused at its first bad line. That includes an unknown column, a reading at or above the
  rollover, a second delivery of the same size at the same time, and a quoted note of several lines
  that may be stray quotes. That's one with the time and the kind of an entry on one line, or with so
  many commas that its first and last lines could each be a whole line of the log. There a lone
  carriage return ends a line, as a line feed does.
- So is a lock with a value, an error, an unknown pump, or an `until` that's missing, malformed or not
  after its time, and an `until` on any other line. A replacement is refused if a reading would be, or
  if it's the second for that pump at that time.
- A figure is refused if it isn't a whole number from 0 to 1,000,000, isn't on a `meter` line, or
  differs from another for that pump at that time, in any of the logs.
