#!/bin/sh
# Audits three million entries with a checkpoint after each, with the keys spread evenly and then
# all in one share. It takes a few minutes. Run it in an empty folder, with the built program's path
# in PROGRAM.
set -eu
. "$(dirname "$0")/../test/helpers.sh"
sweep="$(dirname "$0")/../test/sweep.py"

for shift in 240 0; do
  python3 "$sweep" 3000000 $shift
  for workers in 1 4 16 128; do
    expect_exit_within 60 0 log roots --workers $workers --log-level error
    grep -q '^verified 3,000,000 of 3,000,000 checkpoints' out
  done
done
