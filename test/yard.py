# What the scripts here share. It has no #! line, so it isn't run as one of them.
import json, os, random, subprocess, tempfile
from datetime import datetime, timedelta


def stamp(hour=0, minute=0):
    return (datetime(1980, 1, 1) + timedelta(hours=hour, minutes=minute)).isoformat() + "Z"


def pump(name="yard", rollover=100000, reading_error=0):
    return {"name": name, "top_flow": 40, "rollover": rollover,
            "drift_percent": 0, "reading_error": reading_error}


def shuffled(lines):
    return random.Random(1).sample(lines, len(lines))


# Runs the built program, $PROGRAM, and returns the lines of its report. The tank holds 10 L for each
# millimetre, and a dip is good to 2 mm.
def run(pumps, header, lines, exit_code, timeout=30):
    with tempfile.TemporaryDirectory() as scratch:
        with open(f"{scratch}/tank.json", "w") as tank:
            json.dump({"chart": [[0, 0], [2000, 20000]], "chart_error": {}, "chart_curve": 0,
                       "dip_error": 2, "delivery_error": {}, "pumps": pumps}, tank)

        with open(f"{scratch}/log.csv", "w") as log:
            print(header, *lines, sep="\n", file=log)

        ran = subprocess.run([os.environ["PROGRAM"], "tank.json", "log.csv"],
                             cwd=scratch, capture_output=True, text=True, timeout=timeout)

    assert ran.returncode == exit_code, (ran.returncode, ran.stderr)
    return ran.stdout.splitlines()


def single_spaced(report):
    return [" ".join(line.split()) for line in report]
