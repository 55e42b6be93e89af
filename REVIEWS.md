# Reviews

## 2027-01-06, of a7bf3fc

**No bug found.** The gaps below are for the owner to decide.

### What I tried
- 8,000 random depots with a known truth: rough and tied readings near the meter's zero, drift, locks,
  replacements, figures that go by the written values, deliveries and periods. Every range and `LOSS`
  held the truth, and no honest entry was set aside. Each figure settled its step unless an error
  reached across zero, and none widened the fuel dispensed.
- The same logs shuffled, split, and with their dips, readings and locks given twice, which changed no
  report. With damaged values, none crashed or printed a backward range.
- Odd numbers, times, quotes, line endings and encodings; a log that's empty, cut short, linked or
  given twice; a full disk; the largest values; and the library from another project.
- A million lines with figures, shuffled, or nearly all at one time, which took 0.4 to 1.3 s.

### For the owner to decide, worst first
Each was run. Unless it says otherwise, the tank has 10 L a millimetre, dips are within 2 mm, and
there's no other error. The pump moves 40 L a minute and rolls over at 100,000. Days are in January
2027, at 06:00.

1. **A figure that's true of the meter itself can give a false `LOSS`, with no `CHECK`.** The meter
   rolls over at 1,000 and is read to within 1 L. It shows 200 on the 1st. By the 8th it has counted
   2,799.6 L and rolled over twice, and its 999.6 is written as 0, with a figure of 2. The dips are
   1500 and 1220, and nothing leaked. The report has 1798.0 to 1802.0 L dispensed, and a `LOSS` of
   958.0 to 1042.0 L. That's the count in the ticket's rule 2, and README.md warns of it. But the
   figure is true by the ticket's rule 1, so its "must hold" fails. Should a figure get a `CHECK` when
   a reading's error reaches across zero? This is NOTES.md's second open question.
2. **A figure goes wrong when a log is left out or added,** as nothing ties it to the reading that it
   counts from.
   - The meter rolls over at 1,000, and reads 200 each week with a figure of 3. Give just the logs of
     the 1st and the 15th, with dips of 1500 and 900. There's a false `LOSS` of 2960.0 to 3040.0 L,
     with no `CHECK`.
   - To the ticket's case 2, add a log with a true reading of 700 on the 5th. The real `LOSS` becomes
     a `GAIN` of at least 99860.0 L.
3. **A log that's cut off in its last number is believed.** With `value` as the last column, a last
   dip of 1200 that's cut to `120` gives a `LOSS` of 10760.0 to 10840.0 L. The only sign is the missing
   line ending, which CSV allows.
4. **A dip during a delivery gives a false `LOSS`,** as a delivery is taken to arrive all at once. With
   5,000 L logged at 08:00, and dips of 500 at 06:00, 600 at 08:05 and 1000 the next day, there's a
   `LOSS` and then a `GAIN` of 3960.0 to 4040.0 L, with no `CHECK`. The exit code is 1.
5. **Exit 0 can come with a range that would hide a large loss.**
   - Readings of 20000 on the 1st and 23000 on the 8th with a figure of 0, and dips of 1500 on the 2nd
     and 1210 on the 7th, give a loss of -140.0 to 2940.0 L. No line says that the meter wasn't read
     within a day of either dip.
   - With 3,000 L sold a day and a drift of 0.2%, a leak of 5 L a day is still unreported after a
     year and 1,825 L, as NOTES.md says.
6. **A step with a figure can stay ambiguous,** against the ticket's rules 2 and 5. NOTES.md asks about
   both cases.
   - Take 97005 on the 1st, and both 5 and a rough 99990 ± 20 on the 8th, with dips of 1500 and 1190.
     A figure of 1 on the 5 shows the `LOSS` of 60.0 to 140.0 L. Repeating it on the other hides it.
   - On the meter of point 1, 0 to 998 with a figure of 0 gives `the meter may have rolled over -1 to
     0 times`. Nothing tells a bookkeeper what -1 means.
7. **The library believes a meter that's given twice.** `Ledger.new(…, [meter, meter])` turns case 2's
   loss into -2940.0 to -2860.0 L, though the command refuses two pumps of one name. Also, a meter
   that's rebuilt from another's `readings` loses its figures, so that week is ambiguous again.
8. **A pump that's out of use makes daily dips slow too.** Ten years of them, with twelve pumps of
   which one is locked throughout and read only at each end, took 27 s for 47,000 lines.
9. **Ditto marks can hide an entry after a lone CR.** If two deliveries each have `"` as their note,
   and only a CR between them, the second is taken as part of the first one's note. A lone CR outside
   quotes is refused, so this needs a file that has just that one.

A wrong lock, a wrong figure, a replacement that isn't logged, the chart's error in both dips and a
delivery that can't fit all did what README.md and NOTES.md say.
