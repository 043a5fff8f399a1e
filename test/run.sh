#!/bin/sh
# Tests the output and exit codes of the built program, $PROGRAM. It runs in an empty folder.
set -eu

# Runs a command, saves what it prints in the files out and err, and checks its exit code.
expect_exit() {
  expected_code=$1
  shift
  code=0
  "$@" > out 2> err || code=$?
  if [ "$code" != "$expected_code" ]; then
    echo "$*: expected exit code $expected_code, but got $code: $(cat err)"
    exit 1
  fi
}

expect_text() {
  grep -qF -- "$2" "$1" || { echo "expected '$2' in $1, but got: $(cat "$1")"; exit 1; }
}

examples=$(dirname "$0")/../examples

expect_exit 1 "$PROGRAM" "$examples/sheet.txt" "$examples/script.txt"
diff "$examples/edit-list.txt" out

# The sheet may come from a pipe.
echo '1 | the ferry | slurred' | expect_exit 0 "$PROGRAM" /dev/stdin "$examples/script.txt"
expect_text out '1 accepted'

expect_exit 2 "$PROGRAM" missing "$examples/script.txt"
expect_text err 'no such file or folder'

# A list that couldn't be written mustn't pass for a whole one.
if [ -w /dev/full ]; then
  expect_exit 3 sh -c '"$0" "$@" > /dev/full' "$PROGRAM" "$examples/sheet.txt" "$examples/script.txt"
  expect_text err 'the output is incomplete'
fi

expect_exit 0 "$PROGRAM" --help
expect_text out usage
expect_text out 'typed as heard'
expect_text out 'as a run-up'
