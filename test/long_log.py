#!/usr/bin/env python3
# Runs the built program, $PROGRAM, on twenty years of hourly dips and daily meter readings.
from yard import pump, run, stamp

HOURS = 20 * 365 * 24
LEAK_STARTS = HOURS - 1200

# It sells 100 L an hour, takes 12,000 L every five days, and at the end leaks 0.05 L an hour.
lines = []
for hour in range(HOURS + 1):
    litres = 15000 - 100 * (hour % 120) - 0.05 * max(hour - LEAK_STARTS, 0)
    lines.append(f"{stamp(hour)},dip,,{litres / 10:.3f}")
    if hour % 24 == 0:
        lines.append(f"{stamp(hour)},meter,yard,{100 * hour % 100000}")
    if hour % 120 == 119:
        lines.append(f"{stamp(hour, 30)},delivery,,12000")

report = run([pump(reading_error=1)], "time,kind,pump,value", lines, exit_code=1, timeout=120)
assert "Unexplained loss  18.0 to 102.0 L" in report, report[:6]
assert sum("rolled over" in line for line in report) == 100 * HOURS // 100000

# Error explains 42 L, which the leak passes just after 35 days. The next reading shows it.
losses = [line for line in report if line.startswith("LOSS")]
assert losses == [f"LOSS  {stamp(LEAK_STARTS)} to {stamp(LEAK_STARTS + 36 * 24)}"
                  "  1.2 to 85.2 L went missing"], losses
