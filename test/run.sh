#!/bin/sh
# Runs the built program, $PROGRAM, on the example in README.md. It starts in an empty folder.
set -e
examples="$(dirname "$0")/../examples"

code=0
"$PROGRAM" "$examples/tank.json" "$examples/log.csv" > out || code=$?
[ "$code" = 1 ]
diff "$examples/report.txt" out
