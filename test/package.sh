#!/bin/sh
# Uses the library as its callers do, from a project of their own.
set -e
library="$(cd "$(dirname "$0")/.." && pwd)"
scratch="$(mktemp -d)"
trap 'rm -rf "$scratch"' EXIT

cd "$scratch"
stet new caller tool empty > /dev/null
cd caller
stet add "$library" depot/tankstock

# It can import each public module, and README.md's example works there as it's written.
for file in $(cd "$library" && grep -lx 'pub module' *.stet); do
  module="${file%.stet}"
  [ "$module" = tankstock ] && name=depot/tankstock || name="depot/tankstock/$module"
  echo "import $name" > "src/uses_$module.stet"
done

sed -n '/^```stet$/,/^```$/p' "$library/README.md" | grep -v '^```' > src/example.tests
stet test > out 2>&1 || { cat out; exit 1; }
grep -q "1 test passed" out
