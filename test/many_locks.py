#!/usr/bin/env python3
# Runs the built program, $PROGRAM, on a million lines in no order, of which a third are locks.
from yard import pump, run, shuffled, single_spaced, stamp

HOURS = 333_333
REPLACED, LEAK_STARTS = 100_000, HOURS - 1000

# It sells 0.05 L an hour, and at the end leaks as much again. The meter is read five minutes after
# each dip, while the pump is locked, and is replaced once.
lines = [f"{stamp(REPLACED, 5)},replaced,yard,0,"]
for hour in range(HOURS + 1):
    litres = 19000 - 0.05 * (hour + max(hour - LEAK_STARTS, 0))
    total = 0.05 * (hour - REPLACED if hour > REPLACED else hour)
    lines += [
        f"{stamp(hour, -10)},locked,{'yard' if hour % 2 else ''},,{stamp(hour, 10)}",
        f"{stamp(hour)},dip,,{litres / 10:.3f},",
        f"{stamp(hour, 5)},meter,yard,{total:.2f},",
    ]

report = run([pump()], "time,kind,pump,value,until", shuffled(lines), exit_code=1)

# Error explains 40 L, which the leak passes after 800 hours.
assert single_spaced(report[5:]) == [
    "Unexplained loss 10.0 to 90.0 L",
    "",
    f"LOSS {stamp(LEAK_STARTS)} to {stamp(LEAK_STARTS + 801)} 0.0 to 80.1 L went missing",
    f"note {stamp(REPLACED, 5)} yard: the meter was replaced",
], report[:12]
