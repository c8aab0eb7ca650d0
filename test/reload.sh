#!/bin/sh
# Runs the built program on a library that really can't be loaded again after a fault.
set -eu
. "$(dirname "$0")"/helpers.sh

build_kernel <<'END'
static void hook(const char *place) {
  if (IS("HOW", "slow") && strcmp(place, "load") == 0) usleep(700000);
}
END

not_loaded="the library couldn't be loaded again"

# The load takes longer than the timeout, each time that it's tried.
export HOW=slow
expect_report 2 --build unlock-crash --timeout 500ms calm.tasks order.tasks boost.tasks calm.tasks <<END
order.tasks: crash at step 4 (line 8: unlock low outer)
  the library's process died
  before it, that process ran calm.tasks
  on its own: rejected, $not_loaded

boost.tasks: rejected: $not_loaded

calm.tasks: rejected: $not_loaded

script       result    detail
calm.tasks   pass      2 steps
order.tasks  crash     died at step 4 (on its own: rejected)
boost.tasks  rejected  $not_loaded
calm.tasks   rejected  $not_loaded

1 passed, 0 mismatched, 1 crashed, 2 rejected
END

# The harness looks for a wild reading after this crash, and so loads the library in the script.
expect_rows 1 --build read-crash --timeout 500ms chain.tasks <<END
chain.tasks crash died at step 3
END
unset HOW

# The library is swapped for one that does this as it loads, and is put back for the last script.
# Those two scripts are pipes, so that the harness waits for each swap.
mkfifo first last
library=$(echo own/tmp/main.foreign/src.kernel.*/library.so)
swap_during_suite() {
  printf '#include <stdlib.h>\n#include <unistd.h>\n%s { %s; }\n' \
    '__attribute__((constructor)) static void load(void)' "$1" > bad.c
  ${CC:-cc} -shared -fPIC bad.c -o bad.so
  {
    { mv "$library" good.so; mv bad.so "$library"; cat order.tasks; } > first
    { mv good.so "$library"; cat calm.tasks; } > last
  } &
}

for fault in 'abort()' 'exit(0)'; do
  swap_during_suite "$fault"
  expect_rows 2 --build unlock-crash first boost.tasks last <<END
first crash died at step 4
boost.tasks rejected $not_loaded
last pass 2 steps
END
  wait
done

# A load that never ends can't be interrupted, but the suite still ends with its table.
swap_during_suite 'for (;;) pause()'
expect_rows 2 --build unlock-crash --timeout 1s first boost.tasks last <<END
first crash died at step 4
boost.tasks rejected $not_loaded
last rejected $not_loaded
END
wait

# The kernel is built again once the harness has loaded it.
(
  exec > first
  echo 'const char *const changed = "changed";' >> own/kernel/sample.c
  (cd own && stet build > ../built 2>&1)
  cat deadlock.tasks
) &
expect_rows 2 --build cycle-hang --timeout 3s first chain.tasks nested.tasks <<END
first crash 1 deadlock, hung at step 4
chain.tasks rejected $not_loaded
nested.tasks rejected $not_loaded
END
wait
