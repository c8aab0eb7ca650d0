#!/bin/sh
# Runs the built program on suites in which a script really crashes in a process that others have used.
set -eu
. "$(dirname "$0")"/helpers.sh

cast=$(printf '%s\n' 'task low 1' 'task high 9' 'mutex a' 'mutex b')
write_script crossed.tasks "$cast" \
  'lock low a' 'lock low b' 'lock high b' 'unlock low a' 'unlock low b'
write_script again.tasks "$cast" 'lock high a' 'lock high b' 'unlock high a'
write_script plain.tasks "$cast" 'lock low a' 'lock high a' 'unlock low a'
write_script dead.tasks "$cast" 'lock low a' 'lock high b' 'lock low b' 'lock high a'
write_script single.tasks "$cast" 'lock low a'
write_script typo.tasks "$cast" 'lock low c'

# The script that crashes is sound, and the one before it did the damage.
expect_report 1 --build late-crash crossed.tasks plain.tasks <<'END'
plain.tasks: crash at setup
  the library's process died
  before it, that process ran crossed.tasks
  on its own: pass, 3 steps

script         result  detail
crossed.tasks  pass    5 steps
plain.tasks    crash   died at setup (on its own: pass)

1 passed, 0 mismatched, 1 crashed, 0 rejected
END

# A script that's rejected for its text never reached the process.
expect_report 2 --build late-crash plain.tasks crossed.tasks typo.tasks dead.tasks single.tasks <<'END'
typo.tasks: rejected: line 5: unknown mutex c

dead.tasks: crash at setup
  the library's process died
  before it, that process ran 2 scripts, from plain.tasks to crossed.tasks
  on its own: pass, 4 steps, 1 deadlock

script         result    detail
plain.tasks    pass      3 steps
crossed.tasks  pass      5 steps
typo.tasks     rejected  line 5: unknown mutex c
dead.tasks     crash     died at setup (on its own: pass)
single.tasks   pass      1 step

3 passed, 0 mismatched, 1 crashed, 1 rejected
END

# The suite goes on in the second run's process, which that run may have damaged.
expect_report 1 --build late-crash crossed.tasks again.tasks plain.tasks single.tasks <<'END'
again.tasks: crash at setup
  the library's process died
  before it, that process ran crossed.tasks
  on its own: pass, 3 steps

plain.tasks: crash at setup
  the library's process died
  before it, that process ran again.tasks
  on its own: pass, 3 steps

script         result  detail
crossed.tasks  pass    5 steps
again.tasks    crash   died at setup (on its own: pass)
plain.tasks    crash   died at setup (on its own: pass)
single.tasks   pass    1 step

2 passed, 0 mismatched, 2 crashed, 0 rejected
END

# Damage that no later script meets doesn't show.
expect_report 0 --build late-crash plain.tasks dead.tasks crossed.tasks <<'END'
dead.tasks: deadlock at step 4 (line 8: lock high a)
  high (base 9) is blocked on a, held by low
  low (base 1) is blocked on b, held by high

script         result  detail
plain.tasks    pass    3 steps
dead.tasks     pass    4 steps, 1 deadlock
crossed.tasks  pass    5 steps

3 passed, 0 mismatched, 0 crashed, 0 rejected
END

# A script that crashes or hangs in the same way on its own gets no more lines.
expect_report 1 --build unlock-crash plain.tasks crossed.tasks again.tasks single.tasks <<'END'
crossed.tasks: crash at step 4 (line 8: unlock low a)
  the library's process died

again.tasks: crash at step 3 (line 7: unlock high a)
  the library's process died

script         result  detail
plain.tasks    pass    3 steps
crossed.tasks  crash   died at step 4
again.tasks    crash   died at step 3
single.tasks   pass    1 step

2 passed, 0 mismatched, 2 crashed, 0 rejected
END

expect_report 1 --build cycle-hang --timeout 500ms plain.tasks dead.tasks single.tasks <<'END'
dead.tasks: deadlock at step 4 (line 8: lock high a)
  high (base 9) is blocked on a, held by low
  low (base 1) is blocked on b, held by high
dead.tasks: crash at step 4 (line 8: lock high a)
  the library didn't answer in time

script        result  detail
plain.tasks   pass    3 steps
dead.tasks    crash   1 deadlock, hung at step 4
single.tasks  pass    1 step

2 passed, 0 mismatched, 1 crashed, 0 rejected
END
