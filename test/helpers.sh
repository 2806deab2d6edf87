# What the scripts share. They read this file with `.`, so it doesn't begin with #!.

# usage: expect_exit_within SECONDS CODE ARGUMENT...
# Runs the program, saves what it prints in the files out and err, and checks its exit code. That's
# 124 if it runs out of time.
expect_exit_within() {
  seconds=$1
  expected_code=$2
  shift 2
  code=0
  timeout "$seconds" "$PROGRAM" "$@" > out 2> err || code=$?
  if [ "$code" != "$expected_code" ]; then
    echo "$*: expected exit code $expected_code, but got $code: $(tail -n 20 out err)"
    exit 1
  fi
}

# The same with no time limit.
expect_exit() {
  expect_exit_within 0 "$@"
}

expect_text() {
  grep -qF -- "$2" "$1" || { echo "expected '$2' in $1, but got: $(cat "$1")"; exit 1; }
}
