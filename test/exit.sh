#!/bin/sh
# Runs the built program on a kernel that crashes as it exits, which only changes the exit code 0.
set -eu
. "$(dirname "$0")"/helpers.sh
: > empty.tasks

build_kernel <<'END'
static void hook(const char *place) {
  if (strcmp(place, "rtk_create") == 0) atexit(abort);
}
END

echo 'chain.tasks pass 8 steps' | expect_rows 101 chain.tasks
echo 'chain.tasks mismatch differs at step 4' | expect_rows 1 --build shallow-boost chain.tasks
expect_rows 2 chain.tasks empty.tasks <<'END'
chain.tasks pass 8 steps
empty.tasks rejected it has no steps
END
