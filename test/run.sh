#!/bin/sh
# Tests the output and exit codes of the built program, $PROGRAM. It runs in an empty folder.
set -eu

# Runs a command, saves what it prints in the files out and err, and checks its exit code.
expect_exit() {
  expected_code=$1
  shift
  code=0
  "$@" > out 2> err || code=$?
  if [ "$code" != "$expected_code" ]; then
    echo "$*: expected exit code $expected_code, but got $code: $(cat err)"
    exit 1
  fi
}

expect_text() {
  grep -qF -- "$2" "$1" || { echo "expected '$2' in $1, but got: $(cat "$1")"; exit 1; }
}

printf 'batch b\njob j\nset a = 1\nset b = a + 1\n' > jobs
expect_exit 0 "$PROGRAM" plan jobs
expect_text out 'job j: 2 pieces'

expect_exit 4 "$PROGRAM" run db jobs --stop-after 1
expect_exit 1 "$PROGRAM" show db
expect_exit 0 "$PROGRAM" resume db
expect_exit 0 "$PROGRAM" show db
printf 'a = 1\nb = 2\n' | diff - out

# Output that was lost is no success.
expect_exit 3 sh -c '"$PROGRAM" show db > /dev/full'
expect_text err 'the output is incomplete'

expect_exit 3 "$PROGRAM" resume missing
[ ! -e missing ]

expect_exit 2 "$PROGRAM" plan missing
expect_text err 'no such file or folder'

expect_exit 0 "$PROGRAM" --help
expect_text out usage
