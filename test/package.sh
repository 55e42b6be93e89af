#!/bin/sh
# Uses the library as its callers do, from a project of their own.
set -e
library="$(cd "$(dirname "$0")/.." && pwd)"
scratch="$(mktemp -d)"
trap 'rm -rf "$scratch"' EXIT

cd "$scratch"
stet new caller tool empty > /dev/null
cd caller
stet add "$library" depot/tankstock
