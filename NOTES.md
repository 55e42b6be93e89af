# Notes

## Open questions
- **Can fuel enter a tank without a delivery?** A dip says nothing about the time between dips unless
  something is assumed. We assume that fuel can go missing at any rate, but only enters by a logged
  delivery. Estimates at the times of dips don't need this. A gain that the dips show is reported.
- **May the dips settle an ambiguous meter reading?** The spec says to flag it, so we never choose:
  the ranges cover every count of rollovers that the pump could have made.

## Rules that must always hold
1. If my measurements are within their bounds, the true stock is inside the range that I'm given.
2. So is the true loss, over any period. I'm never told of a loss that didn't happen.
3. A rollover is only counted if the pump could have moved that much fuel in the time.
4. A meter reading that has several explanations, or none, is flagged and never guessed at.
5. A loss is reported as soon as its total is more than measurement error could explain, however
   slowly it built up.
6. A line of my log is never skipped or misread in silence.
