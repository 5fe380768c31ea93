#!/bin/sh
# Tests the output and exit codes of the built program, $PROGRAM. It runs in an empty folder.
set -eu

# Runs a command, saves what it prints in the files out and err, and checks its exit code.
expect_exit() {
  expected_code=$1
  shift
  code=0
  "$@" > out 2> err || code=$?
  if [ "$code" != "$expected_code" ]; then
    echo "$*: expected exit code $expected_code, but got $code: $(cat err)"
    exit 1
  fi
}

expect_text() {
  grep -qE -- "$2" "$1" || { echo "expected '$2' in $1, but got: $(cat "$1")"; exit 1; }
}

printf 'Red 50\nBlue 49\nGold 1\n' > in
expect_exit 0 "$PROGRAM" in
expect_text out '^Gold +1 +1\.0000 +20\.0000 +1 +1/5$'

expect_exit 0 "$PROGRAM" < in
expect_text out '^Gold +1 +1\.0000 +20\.0000 +1 +1/5$'

expect_exit 2 "$PROGRAM" missing
expect_text err 'no such file or folder'

# A few members may have any weights.
printf 'Red 30000000000000001\nBlue 30000000000000000\n' > few
expect_exit 0 "$PROGRAM" few
expect_text out '^Blue .* powerless'

# Many such members need a table that no limit allows.
for member in $(seq 100 199); do echo "Member $member 100000000000$member"; done > huge
expect_exit 4 "$PROGRAM" huge
expect_text err 'needs at least --memory 9536743165\.'

# The highest limit allows a table that no machine has room for.
for member in $(seq 100 199); do echo "Member $member 10000000000$member"; done > huge
expect_exit 102 "$PROGRAM" huge --memory 1073741824
expect_text err 'ran out of memory'
