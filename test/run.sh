#!/bin/sh
# Tests the output and exit codes of the built program, $PROGRAM. It runs in an empty folder.
set -eu

# Runs a command, saves what it prints in the files out and err, and checks its exit code.
expect_exit() {
  expected_code=$1
  shift
  code=0
  "$@" > out 2> err || code=$?
  if [ "$code" != "$expected_code" ]; then
    echo "$*: expected exit code $expected_code, but got $code: $(cat err)"
    exit 1
  fi
}

expect_text() {
  grep -qF -- "$2" "$1" || { echo "expected '$2' in $1, but got: $(cat "$1")"; exit 1; }
}

printf 'ride R\nzone UTC\ncomponent car\ncomponent wheel in car\ntest roll covers car\nend\n' > ride
printf 'ride R\n2020-01-01 pass roll\nend\n' > history
expect_exit 0 "$PROGRAM" ride history
expect_text out 'CLEARED: R may reopen.'

printf 'ride R\n2020-01-01 pass roll\n2020-01-02 repair R-1 touches wheel\nend\n' > history
expect_exit 1 "$PROGRAM" ride history
expect_text out 'repair R-1 to wheel (2020-01-02) came after that pass'

# This one is judged by the machine's real clock.
printf 'ride R\n9020-01-01 pass roll\nend\n' > history
expect_exit 1 "$PROGRAM" ride history
expect_text out 'history:2: 9020-01-01 is in the future'

# So are a pass's age and the day of --on.
printf 'ride R\nzone UTC\ncomponent car\ntest roll covers car every 1 year\nend\n' > yearly
printf 'ride R\n2020-01-01 pass roll\nend\n' > history
expect_exit 1 "$PROGRAM" yearly history
expect_text out 'only good through 2020-12-31'
expect_exit 2 "$PROGRAM" yearly history --on 2020-12-31
expect_text err --on

expect_exit 1 "$PROGRAM" ride missing
expect_text out 'no such file or folder'

expect_exit 2 "$PROGRAM"
expect_exit 2 "$PROGRAM" ride history --help
expect_text err --help
expect_exit 0 "$PROGRAM" --help
expect_text out usage
