#!/bin/sh
# Runs the built program, $PROGRAM, on the example in README.md.
set -e
examples="$(cd "$(dirname "$0")/../examples" && pwd)"
scratch="$(mktemp -d)"
trap 'rm -rf "$scratch"' EXIT
cd "$scratch"

code=0
"$PROGRAM" "$examples/tank.json" "$examples/log.csv" > out || code=$?
[ "$code" = 1 ]
diff "$examples/report.txt" out

# A report that can't be written exits with 3, and not with its verdict.
if [ -c /dev/full ]; then
  code=0
  "$PROGRAM" "$examples/tank.json" "$examples/log.csv" > /dev/full 2> err || code=$?
  [ "$code" = 3 ]
  grep -q "the report is incomplete" err
fi
