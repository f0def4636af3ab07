#!/bin/sh
# Tests the output and exit codes of the built program, $PROGRAM. It runs in an empty folder.
set -eu

# Runs a command, saves what it prints in the files out and err, and checks its exit code.
expect_exit() {
  expected_code=$1
  shift
  code=0
  "$@" > out 2> err || code=$?
  if [ "$code" != "$expected_code" ]; then
    echo "$*: expected exit code $expected_code, but got $code: $(cat err)"
    exit 1
  fi
}

expect_text() {
  grep -qF -- "$2" "$1" || { echo "expected '$2' in $1, but got: $(cat "$1")"; exit 1; }
}

printf 'number\n1-2\n' > register.csv
printf 'tag,location\n1,A\n2,B\n' > survey.csv
expect_exit 0 "$PROGRAM" register.csv survey.csv
expect_text out '2 found'

expect_exit 2 "$PROGRAM" register.csv absent.csv
expect_text err 'no such file or folder'

expect_exit 0 "$PROGRAM" --help
expect_text out usage

if [ -e /dev/full ]; then
  expect_exit 3 sh -c '"$PROGRAM" register.csv survey.csv > /dev/full'
  expect_text err 'the output is incomplete'
fi
