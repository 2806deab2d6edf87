#!/bin/sh
# Audits downloads that were padded with zeros. The files are sparse, so they take no disk.
set -eu
. "$(dirname "$0")/helpers.sh"
sample="$(dirname "$0")/../sample"
publish="$(dirname "$0")/publish.py"

# The sample's lie is in its first 8 entries. Reading a terabyte after those would take minutes.
expect_exit_within 20 1 "$sample/log" "$sample/roots"
mv out expected
grep -q '^checkpoint 2 disagrees' expected
for kept in '-n 11' '-c -3'; do
  head $kept "$sample/log" > log
  truncate -s 1T log
  for workers in 1 4 128; do
    expect_exit_within 20 1 log "$sample/roots" --workers $workers
    diff expected out
  done
done

# An honest log that's cut inside a key, and padded to more than a machine is likely to hold.
python3 "$publish" 100000 10 2
truncate -s 5000000 log
truncate -s 40G log
expect_exit_within 240 2 log roots --workers 1
diff - out << END
checkpoint 7 can't be checked: line 62484 of the log doesn't end, so it may have been cut short
verified 6 of 10 checkpoints, covering 60,000 entries
END
