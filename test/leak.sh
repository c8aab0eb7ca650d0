#!/bin/sh
# Runs the built program on a kernel that can make only two schedulers in a process.
set -eu
. "$(dirname "$0")"/helpers.sh

cp calm.tasks later.tasks
write_script cycle.tasks 'task left 2' 'task right 4' 'mutex a' 'mutex b' \
  'lock left a' 'lock right b' 'lock left b' 'lock right a'

expect_report 0 --build pool-leak calm.tasks boost.tasks <<'END'
script       result  detail
calm.tasks   pass    2 steps
boost.tasks  pass    3 steps

2 passed, 0 mismatched, 0 crashed, 0 rejected
END

expect_report 2 --build pool-leak calm.tasks boost.tasks order.tasks <<'END'
order.tasks: rejected: the library couldn't make a scheduler for it
  before it, that process ran 2 scripts, from calm.tasks to boost.tasks
  on its own: pass, 6 steps

script       result    detail
calm.tasks   pass      2 steps
boost.tasks  pass      3 steps
order.tasks  rejected  the library couldn't make a scheduler for it (on its own: pass)

2 passed, 0 mismatched, 0 crashed, 1 rejected
END

# The suite goes on in the second run's process, where that run has used up one scheduler.
expect_report 2 --build pool-leak \
  calm.tasks ghost.tasks boost.tasks order.tasks later.tasks cycle.tasks <<'END'
ghost.tasks: rejected: line 3: unknown task ghost

order.tasks: rejected: the library couldn't make a scheduler for it
  before it, that process ran 2 scripts, from calm.tasks to boost.tasks
  on its own: pass, 6 steps

cycle.tasks: rejected: the library couldn't make a scheduler for it
  before it, that process ran 2 scripts, from order.tasks to later.tasks
  on its own: pass, 4 steps, 1 deadlock

script       result    detail
calm.tasks   pass      2 steps
ghost.tasks  rejected  line 3: unknown task ghost
boost.tasks  pass      3 steps
order.tasks  rejected  the library couldn't make a scheduler for it (on its own: pass)
later.tasks  pass      2 steps
cycle.tasks  rejected  the library couldn't make a scheduler for it (on its own: pass)

3 passed, 0 mismatched, 0 crashed, 3 rejected
END
