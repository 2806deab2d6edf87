#!/bin/sh
# Audits a large log with its last line's ending, without it, and with its last value cut short.
set -eu
publish="$(dirname "$0")/publish.py"

# Prints the report and the exit code, for the log without its last few bytes.
audit_without() {
  head -c "-$1" log > cut
  code=0
  "$PROGRAM" cut roots --explain 2> err || code=$?
  echo "exit code $code"
}

python3 "$publish" 2000 4 0
audit_without 1 > out
diff - out << END
every checkpoint agrees
verified 4 of 4 checkpoints, covering 2,000 entries
exit code 0
END

audit_without 2 > out
diff - out << END
checkpoint 4 can't be checked: line 2000 of the log doesn't end, so it may have been cut short
verified 3 of 4 checkpoints, covering 1,500 entries
exit code 2
END

# The lie isn't in the subtree of the last `set`, so that line's ending makes no difference.
python3 "$publish" 1999999 1 4 1500000 > prefix
tail -n 1 log | grep -q '^set '
audit_without 0 > ended
grep -qF "subtree $(cat prefix)* has the published root without entry 1500000" ended
audit_without 1 > out
diff ended out
