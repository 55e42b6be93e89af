#!/usr/bin/env python3
# Runs the built program, $PROGRAM, on a million readings of a meter that creeps backward. Only
# readings that are far apart contradict each other, so a search that tries each pair would time out.
import json, os, subprocess, tempfile
from datetime import datetime, timedelta

READINGS = 1_000_000
CREEP_STARTS, CREEP_ENDS = 300_000, 700_000

scratch = tempfile.TemporaryDirectory()
os.chdir(scratch.name)

with open("tank.json", "w") as tank:
    json.dump({
        "chart": [[0, 0], [2000, 20000]], "chart_error": {}, "chart_curve": 0,
        "dip_error": 2, "delivery_error": {},
        "pumps": [{"name": "yard", "top_flow": 40, "rollover": 100000,
                   "drift_percent": 0, "reading_error": 100}],
    }, tank)


def stamp(minute):
    return (datetime(2025, 1, 1) + timedelta(minutes=minute)).isoformat() + "Z"


# It falls by a millilitre a minute, which takes 200,001 readings to outgrow the error.
with open("log.csv", "w") as log:
    print("time,kind,pump,value", file=log)
    print(f"{stamp(0)},dip,,1000\n{stamp(READINGS - 1)},dip,,1000", file=log)
    for minute in range(READINGS):
        fallen = min(max(minute, CREEP_STARTS), CREEP_ENDS) - CREEP_STARTS
        print(f"{stamp(minute)},meter,yard,{5000 - fallen / 1000:.3f}", file=log)

run = subprocess.run([os.environ["PROGRAM"], "tank.json", "log.csv"],
                     capture_output=True, text=True, timeout=30)
assert run.returncode == 4, (run.returncode, run.stderr)


def check(minute, why):
    return f"CHECK  {stamp(minute)} to {stamp(minute + 1)}  yard: not used, as it {why}"


beside = "shares a reading with an impossible step"
between = "lies between two readings that contradict each other"
lines = run.stdout.splitlines()
assert lines[8:] == [
    check(CREEP_STARTS - 1, beside),
    *(check(minute, between) for minute in range(CREEP_STARTS, CREEP_ENDS)),
    check(CREEP_ENDS, beside),
], lines[:12]
