#!/bin/sh
# Audits downloads that were padded with zeros. The files are sparse, so they take no disk.
set -eu
sample="$(dirname "$0")/../sample"
publish="$(dirname "$0")/publish.py"

# Prints the report and the exit code. The first argument is how many seconds the audit may take.
audit() {
  seconds=$1
  shift
  code=0
  timeout "$seconds" "$PROGRAM" "$@" 2> err || code=$?
  echo "exit code $code"
}

# The sample's lie is in its first 8 entries. Reading a terabyte after those would take minutes.
audit 20 "$sample/log" "$sample/roots" > expected
grep -q '^checkpoint 2 disagrees' expected
for kept in '-n 11' '-c -3'; do
  head $kept "$sample/log" > log
  truncate -s 1T log
  for workers in 1 4 128; do
    audit 20 log "$sample/roots" --workers $workers > out
    diff expected out
  done
done

# An honest log that's cut inside a key, and padded to more than a machine is likely to hold.
python3 "$publish" 100000 10 2
truncate -s 5000000 log
truncate -s 40G log
audit 240 log roots --workers 1 > out
diff - out << END
checkpoint 7 can't be checked: line 62484 of the log doesn't end, so it may have been cut short
verified 6 of 10 checkpoints, covering 60,000 entries
exit code 2
END
