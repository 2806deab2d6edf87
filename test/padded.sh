#!/bin/sh
# Audits downloads that were padded with zeros. The files are sparse, so they take no disk.
set -eu
sample="$(dirname "$0")/../sample"

# Prints the report and the exit code. The first argument is how many seconds the audit may take.
audit() {
  seconds=$1
  shift
  code=0
  timeout "$seconds" "$PROGRAM" "$@" 2> err || code=$?
  echo "exit code $code"
}

# The sample's lie is in its first 8 entries. Reading a terabyte after those would take minutes.
audit 20 "$sample/log" "$sample/roots" > expected
grep -q '^checkpoint 2 disagrees' expected
for kept in '-n 11' '-c -3'; do
  head $kept "$sample/log" > log
  truncate -s 1T log
  for workers in 1 4 128; do
    audit 20 log "$sample/roots" --workers $workers > out
    diff expected out
  done
done
