#!/bin/sh
# Tests the output and exit codes of the built program, $PROGRAM. It runs in an empty folder.
set -eu

# Runs a command, saves what it prints in the files out and err, and checks its exit code.
expect_exit() {
  expected_code=$1
  shift
  code=0
  "$@" > out 2> err || code=$?
  if [ "$code" != "$expected_code" ]; then
    echo "$*: expected exit code $expected_code, but got $code: $(cat err)"
    exit 1
  fi
}

expect_text() {
  grep -qF -- "$2" "$1" || { echo "expected '$2' in $1, but got: $(cat "$1")"; exit 1; }
}

printf 'portal gate\nradio face sends 1\nlink gate face\n' > survey
expect_exit 0 "$PROGRAM" survey
expect_text out 'face   gate'

if [ -w /dev/full ]; then
  expect_exit 3 sh -c '"$PROGRAM" survey > /dev/full'
  expect_text err 'the output is incomplete'
  expect_exit 3 sh -c '"$PROGRAM" --help > /dev/full'
  expect_text err 'the output is incomplete'
fi

echo 'radio lost sends 1' >> survey
expect_exit 1 "$PROGRAM" survey
expect_text err 'no links lead from lost to the portal'

expect_exit 2 "$PROGRAM" missing
expect_text err 'no such file or folder'

expect_exit 0 "$PROGRAM" --help
expect_text out usage
