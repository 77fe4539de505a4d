#!/bin/sh
# Tests the output and exit codes of the built program, $PROGRAM. It runs in an empty folder.
set -eu

# Runs a command, saves what it prints in the files out and err, and checks its exit code.
expect_exit() {
  expected_code=$1
  shift
  code=0
  "$@" > out 2> err || code=$?
  if [ "$code" != "$expected_code" ]; then
    echo "$*: expected exit code $expected_code, but got $code: $(cat err)"
    exit 1
  fi
}

expect_text() {
  grep -qF -- "$2" "$1" || { echo "expected '$2' in $1, but got: $(cat "$1")"; exit 1; }
}

cat > plan <<'END'
[move]
move in: 2027-01-01
move out: 2027-12-31
[offer Four-weekly]
rent: 1200 every four weeks
[offer Monthly]
rent: 1200 monthly
END
expect_exit 0 "$PROGRAM" plan
expect_text out '1. Monthly'
expect_text out '14,400.00'
expect_text out '15,642.86'

# A report that was cut short mustn't pass for a whole one.
if [ -w /dev/full ]; then
  expect_exit 3 sh -c '"$PROGRAM" plan > /dev/full'
  expect_text err 'the output is incomplete'
fi

echo 'bond: 500' >> plan
expect_exit 1 "$PROGRAM" plan
expect_text err 'line 8'

expect_exit 2 "$PROGRAM" missing
expect_text err 'no such file or folder'

expect_exit 0 "$PROGRAM" --help
expect_text out usage
