#!/usr/bin/env python3
# Runs the built program, $PROGRAM, on a million lines in no order, of which half have a figure.
import json, os, random, subprocess, tempfile
from datetime import datetime, timedelta

HOURS = 500_000
BUSY, LEAK_STARTS = 100_000, HOURS - 1000

scratch = tempfile.TemporaryDirectory()
os.chdir(scratch.name)

with open("tank.json", "w") as tank:
    json.dump({
        "chart": [[0, 0], [2000, 20000]], "chart_error": {}, "chart_curve": 0,
        "dip_error": 2, "delivery_error": {},
        "pumps": [{"name": "yard", "top_flow": 40, "rollover": 1000,
                   "drift_percent": 0, "reading_error": 0}],
    }, tank)


def stamp(hour):
    return (datetime(1980, 1, 1) + timedelta(hours=hour)).isoformat() + "Z"


# The meter has time to go round twice in any hour, and in one it does. At the end the tank leaks
# 0.05 L an hour.
lines = []
for hour in range(HOURS + 1):
    litres = 19000 - (2000 if hour >= BUSY else 0) - 0.05 * max(hour - LEAK_STARTS, 0)
    lines += [
        f"{stamp(hour)},dip,,{litres / 10:.3f},",
        f"{stamp(hour)},meter,yard,200,{2 if hour == BUSY else 0}",
    ]

random.Random(1).shuffle(lines)
with open("log.csv", "w") as log:
    print("time,kind,pump,value,rollovers", *lines, sep="\n", file=log)

run = subprocess.run([os.environ["PROGRAM"], "tank.json", "log.csv"],
                     capture_output=True, text=True, timeout=30)
assert run.returncode == 1, (run.returncode, run.stderr)

# Error explains 40 L, which the leak passes after 800 hours.
report = [" ".join(line.split()) for line in run.stdout.splitlines()]
assert report[5:] == [
    "Unexplained loss 10.0 to 90.0 L",
    "",
    f"LOSS {stamp(LEAK_STARTS)} to {stamp(LEAK_STARTS + 801)} 0.0 to 80.1 L went missing",
    f"note {stamp(BUSY - 1)} to {stamp(BUSY)} yard: the meter rolled over 2 times",
], report[:12]
