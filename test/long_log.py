#!/usr/bin/env python3
# Runs the built program, $PROGRAM, on twenty years of hourly dips and daily meter readings.
import json, os, subprocess, tempfile
from datetime import datetime, timedelta

HOURS = 20 * 365 * 24
LEAK_STARTS = HOURS - 1200

scratch = tempfile.TemporaryDirectory()
os.chdir(scratch.name)

with open("tank.json", "w") as tank:
    json.dump({
        "chart": [[0, 0], [2000, 20000]], "chart_error": {}, "chart_curve": 0,
        "dip_error": 2, "delivery_error": {},
        "pumps": [{"name": "diesel", "top_flow": 40, "rollover": 100000,
                   "drift_percent": 0, "reading_error": 1}],
    }, tank)


def stamp(hour, minute=0):
    return (datetime(2007, 1, 1) + timedelta(hours=hour, minutes=minute)).isoformat() + "Z"


# It sells 100 L an hour, takes 12,000 L every five days, and at the end leaks 0.05 L an hour.
with open("log.csv", "w") as log:
    print("time,kind,pump,value", file=log)
    for hour in range(HOURS + 1):
        litres = 15000 - 100 * (hour % 120) - 0.05 * max(hour - LEAK_STARTS, 0)
        print(f"{stamp(hour)},dip,,{litres / 10:.3f}", file=log)
        if hour % 24 == 0:
            print(f"{stamp(hour)},meter,diesel,{100 * hour % 100000}", file=log)
        if hour % 120 == 119:
            print(f"{stamp(hour, 30)},delivery,,12000", file=log)

run = subprocess.run([os.environ["PROGRAM"], "tank.json", "log.csv"],
                     capture_output=True, text=True, timeout=120)
lines = run.stdout.splitlines()
assert run.returncode == 1, run
assert "Unexplained loss  18.0 to 102.0 L" in lines, lines[:6]
assert sum("rolled over" in line for line in lines) == 100 * HOURS // 100000

# Error explains 42 L, which the leak passes just after 35 days. The next reading shows it.
losses = [line for line in lines if line.startswith("LOSS")]
assert losses == [f"LOSS  {stamp(LEAK_STARTS)} to {stamp(LEAK_STARTS + 36 * 24)}"
                  "  1.2 to 85.2 L went missing"], losses
