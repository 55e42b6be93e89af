#!/usr/bin/env python3
# Runs the built program, $PROGRAM, on a million readings of a meter that creeps backward. Only
# readings that are far apart contradict each other, so a search that tries each pair would time out.
from yard import pump, run, stamp

READINGS = 1_000_000
CREEP_STARTS, CREEP_ENDS = 300_000, 700_000

# It falls by a millilitre a minute, which takes 200,001 readings to outgrow the error.
lines = [f"{stamp(minute=minute)},dip,,1000" for minute in (0, READINGS - 1)]
for minute in range(READINGS):
    fallen = min(max(minute, CREEP_STARTS), CREEP_ENDS) - CREEP_STARTS
    lines.append(f"{stamp(minute=minute)},meter,yard,{5000 - fallen / 1000:.3f}")

report = run([pump(reading_error=100)], "time,kind,pump,value", lines, exit_code=4)


def check(minute, why):
    return f"CHECK  {stamp(minute=minute)} to {stamp(minute=minute + 1)}  yard: not used, as it {why}"


beside = "shares a reading with an impossible step"
between = "lies between two readings that contradict each other"
assert report[8:] == [
    check(CREEP_STARTS - 1, beside),
    *(check(minute, between) for minute in range(CREEP_STARTS, CREEP_ENDS)),
    check(CREEP_ENDS, beside),
], report[:12]
