#!/bin/sh
# Tests the output and exit codes of the built program, $PROGRAM. It runs in an empty folder.
set -eu

# Runs a command, saves what it prints in the files stdout and stderr, and checks its exit code.
expect_exit() {
  expected_code=$1
  shift
  code=0
  "$@" > stdout 2> stderr || code=$?
  if [ "$code" != "$expected_code" ]; then
    echo "$*: expected exit code $expected_code, but got $code: $(cat stderr)"
    exit 1
  fi
}

expect_text() {
  grep -qF -- "$2" "$1" || { echo "expected '$2' in $1, but got: $(cat "$1")"; exit 1; }
}

echo 'Sam and Jo plus two children, dinner only' > list.txt
expect_exit 1 "$PROGRAM" --events ceremony,dinner --out wedding/site list.txt
expect_text stdout 'ceremony      0        0          0'
expect_text stdout 'dinner        2        2          4'
expect_text wedding/site/labels.csv '1,Sam and Jo and 2 children,,yes'
expect_text wedding/site/questions.csv 'What is the full name of “Sam”?'

expect_exit 1 "$PROGRAM" --events ceremony,dinner --out . list.txt
cmp import.csv wedding/site/import.csv

expect_exit 2 "$PROGRAM" --events dinner --out out missing.csv
expect_text stderr 'no such file or folder'

expect_exit 0 "$PROGRAM" --help
expect_text stdout usage
