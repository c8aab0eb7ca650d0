#!/bin/sh
# Runs the built program on the scripts in suite/, with builds of the sample kernel whose crashes and
# hangs are real. The bugs of the other builds are met in hangs.sh, leak.sh, signals.sh and blame.sh.
set -eu
. "$(dirname "$0")"/helpers.sh

# expect_two_rounds CODE BUILD
# Runs $suite twice over, so that every crash has scripts after it, and is itself repeated. Standard
# input has the rows of one round.
expect_two_rounds() {
  round=$(cat)
  printf '%s\n' "$round" "$round" | expect_rows "$1" --build "$2" --timeout 3s $suite $suite
}

suite='chain.tasks deadlock.tasks nested.tasks out-of-order.tasks'
expect_two_rounds 0 correct <<'END'
chain.tasks pass 8 steps
deadlock.tasks pass 5 steps, 1 deadlock
nested.tasks pass 8 steps
out-of-order.tasks pass 6 steps
END
test ! -s err

expect_two_rounds 1 shallow-boost <<'END'
chain.tasks mismatch differs at step 4
deadlock.tasks mismatch 1 deadlock, differs at step 5
nested.tasks pass 8 steps
out-of-order.tasks pass 6 steps
END

expect_two_rounds 1 drop-to-base <<'END'
chain.tasks mismatch differs at step 6
deadlock.tasks pass 5 steps, 1 deadlock
nested.tasks mismatch differs at step 5
out-of-order.tasks mismatch differs at step 4
END

expect_two_rounds 1 sticky-boost <<'END'
chain.tasks pass 8 steps
deadlock.tasks pass 5 steps, 1 deadlock
nested.tasks mismatch differs at step 5
out-of-order.tasks pass 6 steps
END

expect_two_rounds 1 unlock-crash <<'END'
chain.tasks pass 8 steps
deadlock.tasks pass 5 steps, 1 deadlock
nested.tasks pass 8 steps
out-of-order.tasks crash died at step 4
END
expect_line 'out-of-order.tasks: crash at step 4 (line 10: unlock low outer)'
expect_line '6 passed, 0 mismatched, 2 crashed, 0 rejected'

expect_two_rounds 1 destroy-crash <<'END'
chain.tasks pass 8 steps
deadlock.tasks crash 1 deadlock, died at teardown
nested.tasks pass 8 steps
out-of-order.tasks pass 6 steps
END

expect_two_rounds 1 cycle-hang <<'END'
chain.tasks pass 8 steps
deadlock.tasks crash 1 deadlock, hung at step 4
nested.tasks pass 8 steps
out-of-order.tasks pass 6 steps
END
expect_line "  the library didn't answer in time"

expect_two_rounds 1 wild-priority <<'END'
chain.tasks mismatch differs at step 5
deadlock.tasks pass 5 steps, 1 deadlock
nested.tasks mismatch differs at step 6
out-of-order.tasks mismatch differs at step 5
END
expect_line '  low: expected 1, but the library reports -2147483648, which is outside the range 0 to 255'

# A crash while the priorities are being read mustn't be taken for a wild reading.
expect_two_rounds 1 read-crash <<'END'
chain.tasks crash died at step 3
deadlock.tasks crash died at step 3
nested.tasks pass 8 steps
out-of-order.tasks pass 6 steps
END

expect_two_rounds 1 create-crash <<'END'
chain.tasks pass 8 steps
deadlock.tasks pass 5 steps, 1 deadlock
nested.tasks pass 8 steps
out-of-order.tasks crash died at setup
END
expect_line 'out-of-order.tasks: crash at setup'

# The kernel's exit code of 0 mustn't become the harness's, nor its message part of the report.
expect_two_rounds 1 unlock-exit <<'END'
chain.tasks pass 8 steps
deadlock.tasks pass 5 steps, 1 deadlock
nested.tasks pass 8 steps
out-of-order.tasks crash died at step 4
END
test "$(grep -c 'rtk: halted' out)" = 0

# The script runs twice in each round, as it isn't its process's first.
test "$(grep -c 'rtk: halted' err)" = 4

# This build's damage doesn't show unless another script follows out-of-order.tasks.
expect_code 0 --build correct $suite
mv out undamaged
expect_report 0 --build late-crash $suite < undamaged

suite='handover.tasks priority.tasks timeout.tasks'
expect_two_rounds 0 correct <<'END'
handover.tasks pass 13 steps
priority.tasks pass 12 steps
timeout.tasks pass 10 steps
END

expect_two_rounds 1 stale-boost <<'END'
handover.tasks pass 13 steps
priority.tasks pass 12 steps
timeout.tasks mismatch differs at step 5
END

expect_two_rounds 1 blind-priority <<'END'
handover.tasks mismatch differs at step 6
priority.tasks mismatch differs at step 5
timeout.tasks pass 10 steps
END

expect_two_rounds 1 last-come <<'END'
handover.tasks mismatch differs at step 4
priority.tasks pass 12 steps
timeout.tasks pass 10 steps
END
expect_line '  mutex a: expected held by first, but the library reports held by second'

# This script meets none of these builds' bugs, as it has no unlock, and its one chain is only
# ever boosted from end to end by a priority change.
write_script harmless.tasks 'task low 5' 'task mid 5' 'task high 5' 'mutex a' 'mutex b' \
  'lock low a' 'lock mid b' 'lock mid a' 'lock high b' 'priority low 1' 'priority high 9' \
  'priority high 7' 'timeout high b' 'priority mid 3' 'timeout mid a'
suite='harmless.tasks'
for build in shallow-boost drop-to-base sticky-boost wild-priority unlock-crash destroy-crash \
  create-crash late-crash unlock-exit cycle-hang destroy-hang create-hang; do
  echo 'harmless.tasks pass 10 steps' | expect_two_rounds 0 "$build"
done
