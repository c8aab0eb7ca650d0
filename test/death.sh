#!/bin/sh
# Runs the built program on a suite whose library's process really dies between two scripts.
set -eu
. "$(dirname "$0")"/helpers.sh

if ! command -v pgrep > /dev/null; then
  echo "it needs pgrep to find the library's process" > "$SKIP_FILE"
  exit 0
fi

# The third script is a pipe, so the harness waits there once the first two have run.
mkfifo next.tasks
expect_report 1 chain.tasks nested.tasks next.tasks timeout.tasks <<'END' &
next.tasks: crash at setup
  the library's process died
  before it, that process ran 2 scripts, from chain.tasks to nested.tasks
  on its own: pass, 6 steps

script         result  detail
chain.tasks    pass    8 steps
nested.tasks   pass    8 steps
next.tasks     crash   died at setup (on its own: pass)
timeout.tasks  pass    10 steps

3 passed, 0 mismatched, 1 crashed, 0 rejected
END
job=$!
exec 3> next.tasks

# The library's process is the last of that job's descendants.
library=$job
while child=$(pgrep -P "$library"); do library=$child; done
kill -KILL "$library"

# The harness has time to learn of the death first, so that its next call starts a new process.
sleep 1
cat out-of-order.tasks >&3
exec 3>&-
wait "$job"
