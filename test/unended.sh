#!/bin/sh
# Audits a large log with its last line's ending, without it, and with its last value cut short.
set -eu
. "$(dirname "$0")/helpers.sh"
publish="$(dirname "$0")/publish.py"

# Audits the log without its last few bytes. The second argument is the exit code to expect.
audit_without() {
  head -c "-$1" log > cut
  expect_exit "$2" cut roots --explain
}

python3 "$publish" 2000 4 0
audit_without 1 0
diff - out << END
every checkpoint agrees
verified 4 of 4 checkpoints, covering 2,000 entries
END

audit_without 2 2
diff - out << END
checkpoint 4 can't be checked: line 2000 of the log doesn't end, so it may have been cut short
verified 3 of 4 checkpoints, covering 1,500 entries
END

# The lie isn't in the subtree of the last `set`, so that line's ending makes no difference.
python3 "$publish" 1999999 1 4 1500000 > prefix
tail -n 1 log | grep -q '^set '
audit_without 0 1
mv out ended
grep -qF "subtree $(cat prefix)* has the published root without entry 1500000" ended
audit_without 1 1
diff ended out
