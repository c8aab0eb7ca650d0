#!/bin/sh
# Runs the built program with --keep-going, on kernels that really crash or are damaged.
set -eu
. "$(dirname "$0")"/helpers.sh

expect_code 0 --help
grep -q '^  --keep-going  ' out

write_script served.tasks 'task low 1' 'task high 9' 'mutex a' \
  'lock low a' 'lock high a' 'unlock low a' 'unlock high a'
write_script swap.tasks 'task t 3' 'mutex a' 'mutex b' 'lock t a' 'lock t b' 'unlock t a' 'unlock t b'
write_script solo.tasks 'task t 3' 'mutex a' 'lock t a' 'unlock t a'
write_script stray.tasks "$(cat solo.tasks)" 'lock ghost a'

# A priority outside the range still ends its script.
expect_report 1 --build wild-priority --keep-going served.tasks solo.tasks <<'END'
served.tasks: mismatch at step 3 (line 6: unlock low a)
  low: expected 1, but the library reports -2147483648, which is outside the range 0 to 255
    1 is its base priority, and no more urgent task is blocked behind it

script        result    detail
served.tasks  mismatch  differs at step 3
solo.tasks    pass      2 steps

1 passed, 1 mismatched, 0 crashed, 0 rejected
END

# A crash still gets its second run.
expect_report 2 --build late-crash --keep-going swap.tasks solo.tasks stray.tasks <<'END'
solo.tasks: crash at setup
  the library's process died
  before it, that process ran swap.tasks
  on its own: pass, 2 steps

stray.tasks: rejected: line 5: unknown task ghost

script       result    detail
swap.tasks   pass      4 steps
solo.tasks   crash     died at setup (on its own: pass)
stray.tasks  rejected  line 5: unknown task ghost

1 passed, 0 mismatched, 1 crashed, 1 rejected
END
