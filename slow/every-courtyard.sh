#!/bin/sh
# Nothing proves that the search for a layout ends, so this builds every courtyard that there is.
set -eu
cd "$(dirname "$0")/.."

for hundreds in $(seq 0 99); do
  numbers="List.filled_by(100, i => max(1, $hundreds * 100 + i))"
  stet eval site/src/levels.stet "$numbers.all(n => build(n).puzzle.is_forgiving())" | grep -q '=> true' || {
    echo "A courtyard between ${hundreds}00 and ${hundreds}99 wasn't built."
    exit 1
  }
done

echo "All 9,999 courtyards were built."
