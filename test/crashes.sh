#!/bin/sh
# Checks the whole report of a real crash or hang outside a step's own call: in a reading, in the
# teardown and in the setup.
set -eu
. "$(dirname "$0")"/helpers.sh

cast=$(printf '%s\n' 'task low 1' 'task mid 5' 'task high 9' 'mutex a' 'mutex b')
write_script easy.tasks "$cast" 'lock low a' 'lock high a' 'unlock low a' 'unlock high a'
write_script middle.tasks "$cast" 'lock low a' 'lock mid b' 'lock mid a' 'unlock low a'
write_script self.tasks "$cast" 'lock mid a' 'lock mid a' 'lock high a'
write_script left.tasks "$cast" 'lock low a' 'lock high a'
write_script two.tasks 'task low 1' 'task high 9' 'mutex a' 'lock low a'

# A crash in a reading belongs to the step before it.
expect_report 1 --build read-crash easy.tasks middle.tasks easy.tasks <<'END'
middle.tasks: crash at step 3 (line 8: lock mid a)
  the library's process died

script        result  detail
easy.tasks    pass    4 steps
middle.tasks  crash   died at step 3
easy.tasks    pass    4 steps

2 passed, 0 mismatched, 1 crashed, 0 rejected
END

# A crash in the teardown fails a script whose every step agreed.
expect_report 1 --build destroy-crash self.tasks easy.tasks left.tasks <<'END'
self.tasks: deadlock at step 2 (line 7: lock mid a)
  mid (base 5) is blocked on a, held by mid
self.tasks: crash at teardown
  the library's process died

left.tasks: crash at teardown
  the library's process died

script      result  detail
self.tasks  crash   1 deadlock, died at teardown
easy.tasks  pass    4 steps
left.tasks  crash   died at teardown

1 passed, 0 mismatched, 2 crashed, 0 rejected
END

# The suite goes on after a hang in its very first setup.
expect_report 1 --build create-hang --timeout 2s two.tasks easy.tasks <<'END'
two.tasks: crash at setup
  the library didn't answer in time

script      result  detail
two.tasks   crash   hung at setup
easy.tasks  pass    4 steps

1 passed, 0 mismatched, 1 crashed, 0 rejected
END
