#!/bin/sh
# Runs the built program on each build of the sample kernel, whose crashes and hangs are real.
set -eu
cp "$(dirname "$0")"/../suite/*.tasks .

# The suite runs twice, so that every crash has scripts after it, and is itself repeated.
suite='chain.tasks deadlock.tasks nested.tasks out-of-order.tasks'

# Checks a build's exit code, and its row of the table for each script, in both rounds.
expect_rows() {
  build=$1 expected_code=$2
  shift 2
  code=0
  "$PROGRAM" --build "$build" --timeout 3s $suite $suite > out 2> err || code=$?
  printf '%s\n' "$@" "$@" > expected
  sed -n '/^script  /,/^$/s/^[a-z-]*\.tasks  *//p' out | tr -s ' ' > rows
  if [ "$code" != "$expected_code" ] || ! diff expected rows; then
    echo "$build: exit code $code"
    cat out err
    exit 1
  fi
}

expect_line() {
  grep -qxF -- "$1" out || { echo "expected '$1' in: $(cat out)"; exit 1; }
}

chain='pass 8 steps' deadlock='pass 5 steps, 1 deadlock' nested='pass 8 steps' order='pass 6 steps'

expect_rows correct 0 "$chain" "$deadlock" "$nested" "$order"
test ! -s err

expect_rows shallow-boost 1 'mismatch differs at step 4' 'mismatch 1 deadlock, differs at step 5' "$nested" "$order"
expect_rows drop-to-base 1 'mismatch differs at step 6' "$deadlock" 'mismatch differs at step 5' 'mismatch differs at step 4'
expect_rows sticky-boost 1 "$chain" "$deadlock" 'mismatch differs at step 5' "$order"

expect_rows unlock-crash 1 "$chain" "$deadlock" "$nested" 'crash died at step 4'
expect_line 'out-of-order.tasks: crash at step 4 (line 10: unlock low outer)'
expect_line '6 passed, 0 mismatched, 2 crashed, 0 rejected'

expect_rows destroy-crash 1 "$chain" 'crash 1 deadlock, died at teardown' "$nested" "$order"

expect_rows cycle-hang 1 "$chain" 'crash 1 deadlock, hung at step 4' "$nested" "$order"
expect_line "  the library didn't answer in time"

expect_rows wild-priority 1 'mismatch differs at step 5' "$deadlock" 'mismatch differs at step 6' 'mismatch differs at step 5'
expect_line '  low: expected 1, but the library reports -2147483648, which is outside the range 0 to 255'

# A crash while the priorities are being read mustn't be taken for one that's out of range.
expect_rows read-crash 1 'crash died at step 3' 'crash died at step 3' "$nested" "$order"

expect_rows create-crash 1 "$chain" "$deadlock" "$nested" 'crash died at setup'
expect_line 'out-of-order.tasks: crash at setup'

# The kernel's exit code of 0 mustn't become the harness's, nor its message part of the report.
expect_rows unlock-exit 1 "$chain" "$deadlock" "$nested" 'crash died at step 4'
test "$(grep -c 'rtk: halted' out)" = 0

# The script runs twice in each round, as it isn't its process's first.
test "$(grep -c 'rtk: halted' err)" = 4

# This build's damage doesn't show unless another script follows out-of-order.tasks.
"$PROGRAM" --build correct $suite > expected
"$PROGRAM" --build late-crash $suite > out
diff expected out

suite='handover.tasks priority.tasks timeout.tasks'
handover='pass 13 steps' priority='pass 12 steps' timeout='pass 10 steps'
expect_rows correct 0 "$handover" "$priority" "$timeout"
expect_rows stale-boost 1 "$handover" "$priority" 'mismatch differs at step 5'
expect_rows blind-priority 1 'mismatch differs at step 6' 'mismatch differs at step 5' "$timeout"
expect_rows last-come 1 'mismatch differs at step 4' "$priority" "$timeout"
expect_line '  mutex a: expected held by first, but the library reports held by second'

# This script meets none of the other builds' bugs, as it has no unlock, and its one chain is only
# ever boosted from end to end by a priority change.
printf '%s\n' 'task low 5' 'task mid 5' 'task high 5' 'mutex a' 'mutex b' \
  'lock low a' 'lock mid b' 'lock mid a' 'lock high b' 'priority low 1' 'priority high 9' \
  'priority high 7' 'timeout high b' 'priority mid 3' 'timeout mid a' > calm.tasks
suite='calm.tasks'
for name in shallow-boost drop-to-base sticky-boost wild-priority unlock-crash destroy-crash \
  create-crash late-crash unlock-exit cycle-hang destroy-hang create-hang; do
  expect_rows "$name" 0 'pass 10 steps'
done
