#!/bin/sh
# Runs --explain on large logs that have no explanation to find, which is when it has most to try.
set -eu
. "$(dirname "$0")/helpers.sh"
forge="$(dirname "$0")/forge.py"

# Explains what forge.py writes for these arguments, which has to take less than a minute.
explain() {
  python3 "$forge" "$@"
  echo "forge.py $*"
  expect_exit_within 60 1 log roots --explain
}

expect_count() {
  count=$(grep -c -- "$3" "$2") || true
  [ "$count" = "$1" ] || { echo "expected $1 of '$3' in $2, but got $count"; exit 1; }
}

explain 1000000 0 random
expect_count 1 out "^the map isn't explained, and has 1,000,000 new entries$"
expect_count 20 out '^  entry '
expect_count 1 out '^  and 999,980 more$'

explain 1000000 16 random
expect_count 65536 out "^subtree [01]*\\* isn't explained"

explain 1000000 0 one
expect_count 1 out "^the map isn't explained, and has 1,000,000 new entries$"

explain 100000 0 deep
expect_count 1 out "^the map isn't explained, and has 100,000 new entries$"
