#!/usr/bin/env python3
# Runs the built program, $PROGRAM, on a million lines in no order. One pump is locked for all but
# the last hours, and the other around each dip. Both are read each time.
import json, os, random, subprocess, tempfile
from datetime import datetime, timedelta

HOURS = 250_000
OPENS, LEAK_STARTS = HOURS - 10, HOURS - 1000

scratch = tempfile.TemporaryDirectory()
os.chdir(scratch.name)

with open("tank.json", "w") as tank:
    json.dump({
        "chart": [[0, 0], [2000, 20000]], "chart_error": {}, "chart_curve": 0,
        "dip_error": 2, "delivery_error": {},
        "pumps": [{"name": name, "top_flow": 40, "rollover": 100000,
                   "drift_percent": 0, "reading_error": error}
                  for name, error in [("yard", 0), ("spare", 50)]],
    }, tank)


def stamp(hour, minute=0):
    return (datetime(1990, 1, 1) + timedelta(hours=hour, minutes=minute)).isoformat() + "Z"


# It sells 0.05 L an hour, and at the end leaks as much again. The spare pump's readings stray.
rng = random.Random(1)
lines = [f"{stamp(0)},locked,spare,,{stamp(OPENS)}"]
for hour in range(HOURS + 1):
    litres = 19000 - 0.05 * (hour + max(hour - LEAK_STARTS, 0))
    lines += [
        f"{stamp(hour, -10)},locked,yard,,{stamp(hour, 10)}",
        f"{stamp(hour)},dip,,{litres / 10:.3f},",
        f"{stamp(hour, 5)},meter,yard,{0.05 * hour:.2f},",
        f"{stamp(hour)},meter,spare,{500 + (rng.randint(-50, 50) if 0 < hour < HOURS else 0)},",
    ]

rng.shuffle(lines)
with open("log.csv", "w") as log:
    print("time,kind,pump,value,until", *lines, sep="\n", file=log)

run = subprocess.run([os.environ["PROGRAM"], "tank.json", "log.csv"],
                     capture_output=True, text=True, timeout=30)
assert run.returncode == 1, (run.returncode, run.stderr)

# The dips explain 40 L, which the leak passes after 800 hours. The spare pump's error only counts in
# a period that goes past its lock.
report = [" ".join(line.split()) for line in run.stdout.splitlines()]
assert report[5:] == [
    "Unexplained loss -90.0 to 190.0 L",
    "",
    f"LOSS {stamp(LEAK_STARTS)} to {stamp(LEAK_STARTS + 801)} 0.0 to 80.1 L went missing",
], report[:12]
