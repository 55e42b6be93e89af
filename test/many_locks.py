#!/usr/bin/env python3
# Runs the built program, $PROGRAM, on a million lines in no order, of which a third are locks.
import json, os, random, subprocess, tempfile
from datetime import datetime, timedelta

HOURS = 333_333
REPLACED, LEAK_STARTS = 100_000, HOURS - 1000

scratch = tempfile.TemporaryDirectory()
os.chdir(scratch.name)

with open("tank.json", "w") as tank:
    json.dump({
        "chart": [[0, 0], [2000, 20000]], "chart_error": {}, "chart_curve": 0,
        "dip_error": 2, "delivery_error": {},
        "pumps": [{"name": "yard", "top_flow": 40, "rollover": 100000,
                   "drift_percent": 0, "reading_error": 0}],
    }, tank)


def stamp(hour, minute=0):
    return (datetime(1990, 1, 1) + timedelta(hours=hour, minutes=minute)).isoformat() + "Z"


# It sells 0.05 L an hour, and at the end leaks as much again. The meter is read five minutes after
# each dip, while the pump is locked, and is replaced once.
lines = [f"{stamp(REPLACED, 5)},replaced,yard,0,"]
for hour in range(HOURS + 1):
    litres = 19000 - 0.05 * (hour + max(hour - LEAK_STARTS, 0))
    total = 0.05 * (hour - REPLACED if hour > REPLACED else hour)
    lines += [
        f"{stamp(hour, -10)},locked,{'yard' if hour % 2 else ''},,{stamp(hour, 10)}",
        f"{stamp(hour)},dip,,{litres / 10:.3f},",
        f"{stamp(hour, 5)},meter,yard,{total:.2f},",
    ]

random.Random(1).shuffle(lines)
with open("log.csv", "w") as log:
    print("time,kind,pump,value,until", *lines, sep="\n", file=log)

run = subprocess.run([os.environ["PROGRAM"], "tank.json", "log.csv"],
                     capture_output=True, text=True, timeout=30)
assert run.returncode == 1, (run.returncode, run.stderr)

# Error explains 40 L, which the leak passes after 800 hours.
report = [" ".join(line.split()) for line in run.stdout.splitlines()]
assert report[5:] == [
    "Unexplained loss 10.0 to 90.0 L",
    "",
    f"LOSS {stamp(LEAK_STARTS)} to {stamp(LEAK_STARTS + 801)} 0.0 to 80.1 L went missing",
    f"note {stamp(REPLACED, 5)} yard: the meter was replaced",
], report[:12]
