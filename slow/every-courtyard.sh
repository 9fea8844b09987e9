#!/bin/sh
# Nothing proves that the search for a layout ends, so this builds every courtyard that there is.
# It also checks that none has changed, since shared addresses and saved scores rely on that.
set -eu
cd "$(dirname "$0")/.."

while read -r first last fingerprint; do
  numbers="List.filled_by($last - $first + 1, i => $first + i)"
  are_fair="$numbers.all(n => build(n).puzzle.is_forgiving())"
  are_the_same="fingerprint($first, $last) == \"$fingerprint\""
  stet eval site/src/levels.stet --for 2m "$are_the_same and $are_fair" </dev/null | grep -q '=> true' || {
    echo "A courtyard between $first and $last has changed, or wasn't built."
    exit 1
  }
done <slow/fingerprints.txt

echo "All 9,999 courtyards were built, and none has changed."
