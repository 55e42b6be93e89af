#!/usr/bin/env python3
# Runs the built program, $PROGRAM, on a million lines in no order. One pump is locked for all but
# the last hours, and the other around each dip. Both are read each time.
import random
from yard import pump, run, shuffled, single_spaced, stamp

HOURS = 250_000
OPENS, LEAK_STARTS = HOURS - 10, HOURS - 1000

# It sells 0.05 L an hour, and at the end leaks as much again. The spare pump's readings stray.
rng = random.Random(1)
lines = [f"{stamp(0)},locked,spare,,{stamp(OPENS)}"]
for hour in range(HOURS + 1):
    litres = 19000 - 0.05 * (hour + max(hour - LEAK_STARTS, 0))
    lines += [
        f"{stamp(hour, -10)},locked,yard,,{stamp(hour, 10)}",
        f"{stamp(hour)},dip,,{litres / 10:.3f},",
        f"{stamp(hour, 5)},meter,yard,{0.05 * hour:.2f},",
        f"{stamp(hour)},meter,spare,{500 + (rng.randint(-50, 50) if 0 < hour < HOURS else 0)},",
    ]

pumps = [pump(), pump("spare", reading_error=50)]
report = run(pumps, "time,kind,pump,value,until", shuffled(lines), exit_code=1)

# The dips explain 40 L, which the leak passes after 800 hours. The spare pump's error only counts in
# a period that goes past its lock.
assert single_spaced(report[5:]) == [
    "Unexplained loss -90.0 to 190.0 L",
    "",
    f"LOSS {stamp(LEAK_STARTS)} to {stamp(LEAK_STARTS + 801)} 0.0 to 80.1 L went missing",
], report[:12]
