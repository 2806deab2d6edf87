#!/bin/sh
# Tests the built program, $PROGRAM, against an operator that's written in Python.
set -eu
. "$(dirname "$0")/helpers.sh"
project="$(dirname "$0")/.."
publish="$project/test/publish.py"

expect_exit 1 "$project/sample/log" "$project/sample/roots"
expect_text out 'checkpoint 2 disagrees, after 8 entries'
expect_text out 'subtree 11* differs'
expect_exit 1 "$project/sample/log" "$project/sample/roots" --explain
expect_text out 'subtree 11* has the published root without entry 7'

python3 "$publish" 2000 100 0
for workers in 1 2 16 128; do
  expect_exit 0 log roots --workers $workers
  expect_text out 'verified 100 of 100 checkpoints, covering 2,000 entries'
done

# A log in a pipe can't be read by every worker, and mustn't be judged by its pieces.
cat log | expect_exit 2 /dev/stdin roots
expect_text err "it's a pipe"
expect_exit 2 . roots
expect_exit 2 missing roots
expect_text err 'no such file or folder'

# The rest of the log isn't read, or this terabyte of zeros would take minutes.
truncate -s 1T log
expect_exit_within 60 0 log roots
expect_text out 'the log goes on after 2,000 entries, and no checkpoint covers the rest'

# Millions of entries, of which the operator has dropped one.
prefix=$(python3 "$publish" 2000000 3 4 1500000)
expect_exit 1 log roots --workers 1
mv out single_threaded
expect_exit 1 log roots --workers 4
diff single_threaded out
expect_text out 'checkpoint 3 disagrees, after 2,000,000 entries'
test "$(grep '^subtree' out)" = "subtree $prefix* differs"

# --explain names that entry, just before the last line, and changes nothing else.
{
  sed '$d' single_threaded
  echo "subtree $prefix* has the published root without entry 1500000"
  echo "  entry 1500000: $(sed -n '1500000p' log | cut -d ' ' -f 1,2)"
  tail -n 1 single_threaded
} > expected
expect_exit 1 log roots --explain --workers 4
diff expected out

# A checkpoint after every entry, with the most workers. This takes a few seconds.
nothing=$(printf '%064d' 0)
seq 200000 | sed "s/.*/delete $nothing/" > log
seq 200000 | sed "s/$/ $nothing/" > roots
expect_exit_within 60 0 log roots --workers 128
expect_text out 'verified 200,000 of 200,000 checkpoints'
