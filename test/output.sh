#!/bin/sh
# Checks that a kernel loses none of its lines if it stays within the limits as README.md says to.
set -eu
. "$(dirname "$0")"/helpers.sh

expect_count() {
  count=$(grep -c "^src/kernel: $2" err) || true
  [ "$count" = "$1" ] || { echo "expected $1 of '$2', but got $count"; exit 1; }
}

expect_report 1 --build unlock-exit calm.tasks order.tasks <<'END'
order.tasks: crash at step 4 (line 8: unlock low outer)
  the library's process died

script       result  detail
calm.tasks   pass    2 steps
order.tasks  crash   died at step 4

1 passed, 0 mismatched, 1 crashed, 0 rejected
END
expect_count 2 'rtk: halted$'

# A file gets every line, though the report's reader is slow.
"$PROGRAM" --build unlock-exit $(yes out-of-order.tasks | head -n 400) 2> err | (sleep 10; cat) > out
expect_count 400 'rtk: halted$'

build_kernel <<'END'
static void hook(const char *place) {
  if (strcmp(place, "rtk_priority") != 0) return;
  puts("priority");
  if (IS("HOW", "paced")) thrd_sleep(&(struct timespec){.tv_nsec = 2000000}, NULL);
}
END

# A run of out-of-order.tasks has 4 readings of 2 tasks, and one of chain.tasks has 9 of 3.
expect_rows 1 --build unlock-exit out-of-order.tasks <<'END'
out-of-order.tasks crash died at step 4
END
expect_count 8 'priority$'
expect_count 1 'rtk: halted$'

export HOW=paced
{
  yes 'chain.tasks pass 8 steps' | head -n 40
  echo 'out-of-order.tasks crash died at step 4'
} | expect_rows 1 --build unlock-exit $(yes chain.tasks | head -n 40) out-of-order.tasks
expect_count $((40 * 27 + 2 * 8)) 'priority$'
expect_count 2 'rtk: halted$'
