#!/usr/bin/env python3
# Runs the built program, $PROGRAM, on a million lines in no order, of which half have a figure.
from yard import pump, run, shuffled, single_spaced, stamp

HOURS = 500_000
BUSY, LEAK_STARTS = 100_000, HOURS - 1000

# The meter has time to go round twice in any hour, and in one it does. At the end the tank leaks
# 0.05 L an hour.
lines = []
for hour in range(HOURS + 1):
    litres = 19000 - (2000 if hour >= BUSY else 0) - 0.05 * max(hour - LEAK_STARTS, 0)
    lines += [
        f"{stamp(hour)},dip,,{litres / 10:.3f},",
        f"{stamp(hour)},meter,yard,200,{2 if hour == BUSY else 0}",
    ]

report = run([pump(rollover=1000)], "time,kind,pump,value,rollovers", shuffled(lines), exit_code=1)

# Error explains 40 L, which the leak passes after 800 hours.
assert single_spaced(report[5:]) == [
    "Unexplained loss 10.0 to 90.0 L",
    "",
    f"LOSS {stamp(LEAK_STARTS)} to {stamp(LEAK_STARTS + 801)} 0.0 to 80.1 L went missing",
    f"note {stamp(BUSY - 1)} to {stamp(BUSY)} yard: the meter rolled over 2 times",
], report[:12]
