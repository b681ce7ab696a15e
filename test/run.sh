#!/bin/sh
# Tests the output and exit codes of the built program, $PROGRAM. It runs in an empty folder.
set -eu
umask 000

# Runs a command, saves what it prints in the files out and err, and checks its exit code.
expect_exit() {
  expected_code=$1
  shift
  code=0
  "$@" > out 2> err || code=$?
  if [ "$code" != "$expected_code" ]; then
    echo "$*: expected exit code $expected_code, but got $code: $(cat err)"
    exit 1
  fi
}

expect_text() {
  grep -qF -- "$2" "$1" || { echo "expected '$2' in $1, but got: $(cat "$1")"; exit 1; }
}

expect_boot() {
  expect_exit 0 "$PROGRAM" dev boot
  cmp "$1" out
}

# The trial's settings are as large as they may be, and aren't text.
printf 'wifi=on\n' > good.conf
head -c 1048576 /dev/urandom > risky.conf

expect_exit 0 "$PROGRAM" dev stage good.conf
expect_exit 1 "$PROGRAM" dev confirm 1
expect_boot good.conf
expect_exit 0 "$PROGRAM" dev confirm 1
cp dev/slot-a confirmed-slot

# A trial that isn't confirmed runs out.
expect_exit 0 "$PROGRAM" dev stage risky.conf --boots 2
expect_boot risky.conf
expect_boot risky.conf
expect_boot good.conf

# The store is private, even under this umask, until its owner shares it.
modes() { stat -c %a dev dev/slot-a dev/slot-b | paste -sd ' '; }
[ "$(modes)" = '700 600 600' ]
chmod 770 dev
chmod 660 dev/slot-a dev/slot-b
expect_exit 0 "$PROGRAM" dev stage risky.conf --boots 1
[ "$(modes)" = '770 660 660' ]

# A boot starts the confirmed profile under a lock that's held until it ends, and spares the trial.
expect_exit 0 flock -s dev timeout 20 "$PROGRAM" dev boot
cmp good.conf out
expect_text err "the store couldn't be locked"
expect_boot risky.conf

# A half-written trial is passed over.
expect_exit 0 "$PROGRAM" dev stage - < risky.conf
head -c 500000 dev/slot-b > torn
cp torn dev/slot-b
expect_boot good.conf
expect_exit 0 "$PROGRAM" dev status
expect_text out 'slot b: damaged'

# So is one that has grown far past any profile. It's mostly a hole, and takes no room on the disk.
expect_exit 0 "$PROGRAM" dev stage risky.conf
truncate -s 400M dev/slot-b
expect_boot good.conf
expect_text err 'slot b is damaged'
expect_exit 0 "$PROGRAM" dev stage risky.conf

# A named pipe is read to its end, though each write changes its modification time.
mkfifo slow.conf
{ printf wifi; sleep 0.2; printf '=on\n'; } > slow.conf &
expect_exit 0 "$PROGRAM" piped stage slow.conf
expect_exit 0 "$PROGRAM" piped show 1
cmp good.conf out

# One more byte is refused, and so is input that never ends.
expect_too_large() {
  expect_exit 1 "$PROGRAM" unmade stage "$1"
  expect_text err 'nothing was changed, because the profile is larger than 1048576 bytes'
  [ ! -s out ]
  [ ! -e unmade ]
}

head -c 1048577 /dev/urandom > over.conf
expect_too_large over.conf
expect_too_large - < over.conf
expect_too_large /dev/zero
yes | expect_too_large -

# A larger trial that's already in a slot still runs. A release with no limit wrote just these bytes
# for huge.conf, as generation 2 with three boots.
seq 7000000 | head -c 50000000 | LC_ALL=C tr 012 '\000\200\377' > huge.conf
{
  printf 'SLOT\367\205\240\000\203\066\004\016\023\307\112\002\133\200\360\372\002'
  cat huge.conf
  printf '\301\244\104\202\331\023\267\372\000\003'
} > huge-slot
cp huge-slot dev/slot-b
for _ in 1 2 3; do expect_boot huge.conf; done
expect_boot good.conf

# Boots that are killed at different moments never hand over more of a trial than it allows. Even
# its first byte counts as a handover.
cp huge-slot dev/slot-b
handovers=0
for delay in 0.01 0.03 0.05 0.07 0.09 0.11 0.13 0.15 0.2 60 60 60; do
  timeout -s KILL "$delay" "$PROGRAM" dev boot > out 2> err || [ $? = 137 ]
  if [ -s out ] && ! cmp -s good.conf out; then handovers=$((handovers + 1)); fi
done
[ "$handovers" -le 3 ]
expect_boot good.conf
cmp confirmed-slot dev/slot-a

# The largest profiles are rejected or rolled back, with the longest reason, and can still be read.
# It ends in U+10FEFF, which the library also uses to stand for a byte that isn't UTF-8.
reason=$(printf '%0196d\364\217\273\277' 0)
expect_back_out() {
  expect_exit 2 "$PROGRAM" dev "$1" "$2" --reason "$(printf 'not \377 UTF-8')"
  expect_exit 0 "$PROGRAM" dev "$1" "$2" --reason "$reason"
  expect_text out "generation $2 is rejected, and the next boot starts generation 1"
  expect_exit 0 "$PROGRAM" dev status
  expect_text out "slot b: generation $2, rejected: $reason"
  expect_exit 0 "$PROGRAM" dev show "$2"
  cmp "$3" out
  expect_boot good.conf
  cmp confirmed-slot dev/slot-a
  [ "$(modes)" = '770 660 660' ]
}

expect_back_out reject 2 huge.conf
expect_exit 0 "$PROGRAM" dev stage risky.conf
expect_boot risky.conf
expect_exit 0 "$PROGRAM" dev confirm 3
expect_back_out rollback 3 risky.conf

# Rollbacks that are killed at different moments leave a confirmed profile to start.
cp huge-slot dev/slot-b
expect_boot huge.conf
expect_exit 0 "$PROGRAM" dev confirm 2
for delay in 0.01 0.03 0.05 0.07 0.09 0.11 0.13 0.15 0.2 60; do
  timeout -s KILL "$delay" "$PROGRAM" dev rollback 2 > told 2> err || [ $? = 137 ]
  expect_exit 0 "$PROGRAM" dev boot
  cmp -s good.conf out || { [ ! -s told ] && cmp huge.conf out; } || exit 1
done
expect_boot good.conf

# The largest profiles are erased, along with whatever killed commands have left of them.
expect_erased() {
  expect_exit 0 "$PROGRAM" dev erase b
  expect_text out 'slot b is empty'
  [ "$(ls -A dev)" = slot-a ]
  cmp confirmed-slot dev/slot-a
}

expect_erased
expect_exit 0 "$PROGRAM" dev stage risky.conf
expect_exit 1 "$PROGRAM" dev erase a
expect_erased
expect_exit 1 "$PROGRAM" dev show 2

# This kills a boot as soon as its hidden file appears. It may be too late, so it has several tries.
for _ in 1 2 3 4 5; do
  cp huge-slot dev/slot-b
  : > err
  "$PROGRAM" dev boot > out 2> err &
  while [ ! -s err ] && [ -z "$(ls -A dev | grep -v '^slot-')" ]; do :; done
  kill -KILL $! 2> /dev/null || true
  wait $! || [ $? = 137 ]
  expect_erased
done

expect_boot good.conf

expect_exit 2 "$PROGRAM" dev stage missing
expect_text err 'no such file or folder'

expect_exit 2 "$PROGRAM" '' boot
expect_text err 'the path is empty'

expect_exit 0 "$PROGRAM" --help
expect_text out usage
