#!/bin/sh
# Runs the built program on kernels that really raise signals.
set -eu
. "$(dirname "$0")"/helpers.sh

expect_report 1 --build unlock-term order.tasks calm.tasks <<'END'
order.tasks: crash at step 4 (line 8: unlock low outer)
  the library's process died

script       result  detail
order.tasks  crash   died at step 4
calm.tasks   pass    2 steps

1 passed, 0 mismatched, 1 crashed, 0 rejected
END

expect_report 1 --build unlock-interrupt --keep-going \
  calm.tasks order.tasks order.tasks boost.tasks <<'END'
order.tasks: crash at step 4 (line 8: unlock low outer)
  the library's process died

order.tasks: crash at step 4 (line 8: unlock low outer)
  the library's process died

script       result  detail
calm.tasks   pass    2 steps
order.tasks  crash   died at step 4
order.tasks  crash   died at step 4
boost.tasks  pass    3 steps

2 passed, 0 mismatched, 2 crashed, 0 rejected
END
