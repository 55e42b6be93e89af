# Reviews

## 2027-01-06, a second review, of e28964c

**Two bugs found,** which may be one. Each hides a real `LOSS` and exits with 0.

### Bugs, worst first
Both use this tank file:

```json
{"chart": [[0, 0], [2000, 20000]], "chart_error": {}, "chart_curve": 0, "dip_error": 2,
 "delivery_error": {}, "pumps": [
  {"name": "yard", "top_flow": 40, "rollover": 100000, "drift_percent": 0, "reading_error": 10}]}
```

**1. Reading the meter after the dip, but before opening, widens the ranges.**

```csv
time,kind,pump,value,until
2027-01-01T00:00:00Z,locked,,,2027-01-01T07:00:00Z
2027-01-01T06:00:00Z,dip,,1500,
2027-01-01T06:20:00Z,meter,yard,20000,
2027-01-02T00:00:00Z,locked,,,2027-01-02T07:00:00Z
2027-01-02T06:00:00Z,dip,,1193,
2027-01-02T06:20:00Z,meter,yard,23000,
```

- **Right:** 2980.0 to 3020.0 L dispensed, a `LOSS` of 10.0 to 130.0 L, and exit 1. That's the report
  with both readings at 06:00, and README.md says that "reading a meter after the dip, but before
  opening, widens no range". The dips and readings can explain only 60 L of the missing 70, so
  NOTES.md's rule 5 asks for a `LOSS` too.
- **It gave:** 2960.0 to 3040.0 L dispensed, a loss of -10.0 to 150.0 L, "No loss beyond what
  measurement error could explain", and exit 0.

It's the same with the readings at 05:40, and doesn't show with a reading error of 0. It shows in
examples/ too, where that error is 1 L. With locks from 05:00 to 07:00 each day, moving the readings to
06:20 delays the first `LOSS` from the 6th to the 7th. The proved allowance is wide enough to permit it.

**2. One reading makes a pump that's locked throughout seem to have dispensed fuel.**

```csv
time,kind,pump,value,until
2027-01-01T18:00:00Z,locked,,,2027-01-02T06:00:00Z
2027-01-01T18:00:00Z,dip,,1500,
2027-01-02T06:00:00Z,dip,,1495,
2027-01-02T06:00:00Z,meter,yard,20000,
```

- **Right:** 0.0 to 0.0 L dispensed, a `LOSS` of 10.0 to 90.0 L, and exit 1, as it is without the last
  line. The lock says that no fuel moved, and a single reading can't say otherwise. The dips can
  explain only 40 L of the missing 50, so rule 5 applies again.
- **It gave:** 0.0 to 20.0 L dispensed, a loss of -10.0 to 110.0 L, no `LOSS`, and exit 0.

### What else I tried
None of these found a bug.
- 20,000 random logs, many of them wrong, with up to three pumps, mixed time zones and any period.
  The flags matched a separate model of NOTES.md, and the exit code matched the report.
- 4,000 depots with a known truth and a round tank, run empty and full, with coarse charts, with and
  without a curve, and with up to four pumps. Every range and `LOSS` held the truth.
- The tank file, with odd numbers, names and charts, misspelled and repeated fields, and cut at each byte.
- Odd options and times, pipes, the report given as a log, and a log replaced while in use.
- 7,300 logs at once, and a million lines with up to 500 pumps and 20,001 chart rows, in at most 1.2 s.

### For the owner to decide, worst first
Each was run on the tank above, with a reading error of 0. Days are in January 2027, at 06:00.

1. **A new meter's reading that's also logged as a `meter` line passes for a rollover.** Take 95000 on
   the 1st, both `replaced` and `meter` with 0 on the 2nd, and dips of 1500 and 1000. That counts
   5,000 L and exits with 0. If the old meter stopped at 98000, it hides a loss of 2,000 L. Should a
   `meter` line with a replacement's time and value get a `CHECK`?
2. **A corrected delivery counts twice.** With both 5000 and 4998 at 08:00, and dips of 500 and 1000,
   there's a false `LOSS` of 4958.0 to 5038.0 L, with no `CHECK`. Only equal sizes are refused.
3. **"No loss" and exit 0 are given when nothing was compared.** That happens for a log with one dip,
   for a period in the wrong year, and for a log that's only a header, if `--from` and `--to` are given.
   The last two get notes, and the first gets none.
4. **A dip below the chart's first row gets no line,** though one that's too deep does. With 3,000 L
   sold, dips of 500 and 50 show a `LOSS` of 1460.0 to 1540.0 L. If the chart starts at 200 mm and
   2,000 L, the loss is -20.0 to 2020.0 L, with exit 0.
5. **A replacement with just a note can hide 1,200 L.** Take 20000 on the 1st, a new meter at 0 at
   06:30, 3000 on the 2nd, and dips of 1500 and 1080. The loss is -40.0 to 1240.0 L, with exit 0.
6. **Selling more than the tank held gets no line.** Take a dip of 100 on the 1st, 3,000 L metered by
   the 2nd, 5,000 L delivered at noon that day, and a dip of 300 on the 3rd. It exits with 0. With
   `--to` on the 2nd, the same log says that fuel appeared without a delivery.
7. **Two rough readings outweigh a lock.** Dips of 1500 and 1490 at the ends of a lock show a `LOSS` of
   60.0 to 140.0 L. Add equal readings, each within 50 L, at those times, and it goes. NOTES.md says
   that a rough reading beside a dip counts in full. Should it, when the pump was locked?

## 2027-01-06, of a7bf3fc

**No bug found.** The gaps below are for the owner to decide.

### What I tried
- 8,000 random depots with a known truth: rough and tied readings near the meter's zero, drift, locks,
  replacements, figures that go by the written values, deliveries and periods. Every range and `LOSS`
  held the truth, and no honest entry was set aside. Each figure settled its step unless an error
  reached across zero, and none widened the fuel dispensed.
- The same logs shuffled, split, and with their dips, readings and locks given twice, which changed no
  report. With damaged values, none crashed or printed a backward range.
- Odd numbers, times, quotes, line endings and encodings; a log that's empty, cut short, linked or
  given twice; a full disk; the largest values; and the library from another project.
- A million lines with figures, shuffled, or nearly all at one time, which took 0.4 to 1.3 s.

### For the owner to decide, worst first
Each was run. Unless it says otherwise, the tank has 10 L a millimetre, dips are within 2 mm, and
there's no other error. The pump moves 40 L a minute and rolls over at 100,000. Days are in January
2027, at 06:00.

1. **A figure that's true of the meter itself can give a false `LOSS`, with no `CHECK`.** The meter
   rolls over at 1,000 and is read to within 1 L. It shows 200 on the 1st. By the 8th it has counted
   2,799.6 L and rolled over twice, and its 999.6 is written as 0, with a figure of 2. The dips are
   1500 and 1220, and nothing leaked. The report has 1798.0 to 1802.0 L dispensed, and a `LOSS` of
   958.0 to 1042.0 L. That's the count in the ticket's rule 2, and README.md warns of it. But the
   figure is true by the ticket's rule 1, so its "must hold" fails. Should a figure get a `CHECK` when
   a reading's error reaches across zero? This is NOTES.md's second open question.
2. **A figure goes wrong when a log is left out or added,** as nothing ties it to the reading that it
   counts from.
   - The meter rolls over at 1,000, and reads 200 each week with a figure of 3. Give just the logs of
     the 1st and the 15th, with dips of 1500 and 900. There's a false `LOSS` of 2960.0 to 3040.0 L,
     with no `CHECK`.
   - To the ticket's case 2, add a log with a true reading of 700 on the 5th. The real `LOSS` becomes
     a `GAIN` of at least 99860.0 L.
3. **A log that's cut off in its last number is believed.** With `value` as the last column, a last
   dip of 1200 that's cut to `120` gives a `LOSS` of 10760.0 to 10840.0 L. The only sign is the missing
   line ending, which CSV allows.
4. **A dip during a delivery gives a false `LOSS`,** as a delivery is taken to arrive all at once. With
   5,000 L logged at 08:00, and dips of 500 at 06:00, 600 at 08:05 and 1000 the next day, there's a
   `LOSS` and then a `GAIN` of 3960.0 to 4040.0 L, with no `CHECK`. The exit code is 1.
5. **Exit 0 can come with a range that would hide a large loss.**
   - Readings of 20000 on the 1st and 23000 on the 8th with a figure of 0, and dips of 1500 on the 2nd
     and 1210 on the 7th, give a loss of -140.0 to 2940.0 L. No line says that the meter wasn't read
     within a day of either dip.
   - With 3,000 L sold a day and a drift of 0.2%, a leak of 5 L a day is still unreported after a
     year and 1,825 L, as NOTES.md says.
6. **A step with a figure can stay ambiguous,** against the ticket's rules 2 and 5. NOTES.md asks about
   both cases.
   - Take 97005 on the 1st, and both 5 and a rough 99990 ± 20 on the 8th, with dips of 1500 and 1190.
     A figure of 1 on the 5 shows the `LOSS` of 60.0 to 140.0 L. Repeating it on the other hides it.
   - On the meter of point 1, 0 to 998 with a figure of 0 gives `the meter may have rolled over -1 to
     0 times`. Nothing tells a bookkeeper what -1 means.
7. **The library believes a meter that's given twice.** `Ledger.new(…, [meter, meter])` turns case 2's
   loss into -2940.0 to -2860.0 L, though the command refuses two pumps of one name. Also, a meter
   that's rebuilt from another's `readings` loses its figures, so that week is ambiguous again.
8. **A pump that's out of use makes daily dips slow too.** Ten years of them, with twelve pumps of
   which one is locked throughout and read only at each end, took 27 s for 47,000 lines.
9. **Ditto marks can hide an entry after a lone CR.** If two deliveries each have `"` as their note,
   and only a CR between them, the second is taken as part of the first one's note. A lone CR outside
   quotes is refused, so this needs a file that has just that one.

A wrong lock, a wrong figure, a replacement that isn't logged, the chart's error in both dips and a
delivery that can't fit all did what README.md and NOTES.md say.
