#!/bin/sh
# Runs the built program on a library that really can't be loaded again after a fault.
set -eu
. "$(dirname "$0")"/helpers.sh
cp "$project"/suite/*.tasks .

build_kernel <<'END'
static void hook(const char *place) {
  if (IS("HOW", "slow") && strcmp(place, "load") == 0) usleep(700000);
}
END

not_loaded="the library couldn't be loaded again"

# The load takes longer than the timeout, each time that it's tried.
export HOW=slow
expect_report 2 --build unlock-crash --timeout 500ms calm.tasks order.tasks boost.tasks calm.tasks <<END
order.tasks: crash at step 4 (line 8: unlock low outer)
  the library's process died
  before it, that process ran calm.tasks
  on its own: rejected, $not_loaded

boost.tasks: rejected: $not_loaded

calm.tasks: rejected: $not_loaded

script       result    detail
calm.tasks   pass      2 steps
order.tasks  crash     died at step 4 (on its own: rejected)
boost.tasks  rejected  $not_loaded
calm.tasks   rejected  $not_loaded

1 passed, 0 mismatched, 1 crashed, 2 rejected
END
unset HOW

# The first script is a pipe, so the kernel is built again once the harness has loaded it.
mkfifo first
(
  exec > first
  echo 'const char *const changed = "changed";' >> own/kernel/sample.c
  (cd own && stet build > ../built 2>&1)
  cat deadlock.tasks
) &
expect_rows 2 --build cycle-hang --timeout 3s first chain.tasks nested.tasks <<END
first crash 1 deadlock, hung at step 4
chain.tasks rejected $not_loaded
nested.tasks rejected $not_loaded
END
wait
