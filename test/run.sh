#!/bin/sh
# Tests the output and exit codes of the built program, $PROGRAM. It runs in an empty folder.
set -eu

# Runs a command, saves what it prints in the files out and err, and checks its exit code.
expect_exit() {
  expected_code=$1
  shift
  code=0
  "$@" > out 2> err || code=$?
  if [ "$code" != "$expected_code" ]; then
    echo "$*: expected exit code $expected_code, but got $code: $(cat err)"
    exit 1
  fi
}

expect_text() {
  grep -qF -- "$2" "$1" || { echo "expected '$2' in $1, but got: $(cat "$1")"; exit 1; }
}

printf '0.8 0.2\n0.2 0.8\n' > press
printf '44\n26\n' > job
expect_exit 0 "$PROGRAM" press job
expect_text out '1  50.0000'
expect_text out '2  20.0000'
expect_text out 'Optimal:'

mv out expected
expect_exit 0 "$PROGRAM" press - < job
diff expected out

printf '44 # caf\351\n2\3516\n' > latin1
expect_exit 2 "$PROGRAM" press latin1
expect_text err 'latin1: line 2:'

expect_exit 2 "$PROGRAM" press missing
expect_text err 'no such file or folder'

if [ -w /dev/full ]; then
  expect_exit 3 sh -c '"$PROGRAM" press job > /dev/full'
  expect_text err 'the output is incomplete'
fi

expect_exit 0 "$PROGRAM" --help
expect_text out usage
