#!/bin/sh
# Tests the output and exit codes of the built program, $PROGRAM. It runs in an empty folder.
set -eu

# Runs a command, saves what it prints in the files out and err, and checks its exit code.
expect_exit() {
  expected_code=$1
  shift
  code=0
  "$@" > out 2> err || code=$?
  if [ "$code" != "$expected_code" ]; then
    echo "$*: expected exit code $expected_code, but got $code: $(cat err)"
    exit 1
  fi
}

expect_text() {
  grep -qF -- "$2" "$1" || { echo "expected '$2' in $1, but got: $(cat "$1")"; exit 1; }
}

expect_boot() {
  expect_exit 0 "$PROGRAM" dev boot
  cmp "$1" out
}

# The trial's settings are large, and aren't text.
printf 'wifi=on\n' > good.conf
head -c 50000000 /dev/urandom > risky.conf

expect_exit 0 "$PROGRAM" dev stage good.conf
expect_exit 1 "$PROGRAM" dev confirm 1
expect_boot good.conf
expect_exit 0 "$PROGRAM" dev confirm 1
cp dev/slot-a confirmed-slot

# A trial that isn't confirmed runs out.
expect_exit 0 "$PROGRAM" dev stage risky.conf --boots 2
expect_boot risky.conf
expect_boot risky.conf
expect_boot good.conf

# A half-written one is passed over.
expect_exit 0 "$PROGRAM" dev stage - < risky.conf
head -c 25000000 dev/slot-b > torn
cp torn dev/slot-b
expect_boot good.conf
expect_exit 0 "$PROGRAM" dev status
expect_text out 'slot b: damaged'

# Boots that are killed at different moments never hand over more of a trial than it allows. Even
# its first byte counts as a handover.
expect_exit 0 "$PROGRAM" dev stage risky.conf --boots 3
handovers=0
for delay in 0.01 0.03 0.05 0.07 0.09 0.11 0.13 0.15 0.2 60 60 60; do
  timeout -s KILL "$delay" "$PROGRAM" dev boot > out 2> err || [ $? = 137 ]
  if [ -s out ] && ! cmp -s good.conf out; then handovers=$((handovers + 1)); fi
done
[ "$handovers" -le 3 ]
expect_boot good.conf
cmp confirmed-slot dev/slot-a

expect_exit 2 "$PROGRAM" dev stage missing
expect_text err 'no such file or folder'

expect_exit 2 "$PROGRAM" '' boot
expect_text err 'the path is empty'

expect_exit 0 "$PROGRAM" --help
expect_text out usage
