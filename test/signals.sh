#!/bin/sh
# Runs the built program on kernels that really raise signals.
set -eu
. "$(dirname "$0")"/helpers.sh

expect_report 1 --build unlock-term order.tasks calm.tasks <<'END'
order.tasks: crash at step 4 (line 8: unlock low outer)
  the library's process died

script       result  detail
order.tasks  crash   died at step 4
calm.tasks   pass    2 steps

1 passed, 0 mismatched, 1 crashed, 0 rejected
END

expect_report 1 --build unlock-interrupt --keep-going \
  calm.tasks order.tasks order.tasks boost.tasks <<'END'
order.tasks: crash at step 4 (line 8: unlock low outer)
  the library's process died

order.tasks: crash at step 4 (line 8: unlock low outer)
  the library's process died

script       result  detail
calm.tasks   pass    2 steps
order.tasks  crash   died at step 4
order.tasks  crash   died at step 4
boost.tasks  pass    3 steps

2 passed, 0 mismatched, 2 crashed, 0 rejected
END

build_kernel <<'END'
static int raise_it(void *unused) { return raise(atoi(getenv("WHAT"))); }
static void handle(int number) { signal(number, handle); }

static void hook(const char *place) {
  // The handler is only set once in each process, and has to last.
  static int is_set;
  if (IS("HOW", "handled") && strcmp(place, "rtk_create") == 0 && !is_set++) {
    handle(atoi(getenv("WHAT")));
  }

  if (!IS("WHERE", place)) return;
  thrd_t thread;
  if (IS("HOW", "kill")) {
    kill(getpid(), atoi(getenv("WHAT")));
  } else if (IS("HOW", "thread")) {
    thrd_create(&thread, raise_it, NULL);
    thrd_join(thread, NULL);
  } else {
    raise_it(NULL);
  }
}
END

write_script all 'task low 1' 'task high 9' 'mutex a' \
  'lock low a' 'lock high a' 'timeout high a' 'priority high 7' 'unlock low a'
export WHERE WHAT HOW
ulimit -c 0

# After a crash, the second script is in a new process.
expect_twice() { printf 'all %s\n' "$2" "$2" | expect_rows "$1" all all; }

expect_crash_anywhere() {
  for place in create:setup priority:setup holder:setup 'lock:step 1' 'timeout:step 3' \
    'set_base_priority:step 4' 'unlock:step 5' destroy:teardown; do
    WHERE=rtk_${place%:*}
    expect_twice 1 "crash died at ${place#*:}"
  done
}

# Each signal that would end a plain C program is a crash, but for the three that README.md names.
for WHAT in $(seq 31); do
  HOW=raise WHERE=rtk_unlock
  case $(kill -l "$WHAT") in
    CHLD | CONT | URG | WINCH | STOP | TSTP | TTIN | TTOU) ;;
    HUP | PIPE | QUIT) expect_twice 0 'pass 5 steps' ;;
    *) expect_crash_anywhere ;;
  esac
done

# These are SIGINT and SIGTERM.
for WHAT in 2 15; do
  for HOW in kill thread; do expect_crash_anywhere; done

  HOW=handled WHERE=rtk_unlock
  expect_twice 0 'pass 5 steps'

  # A shell starts a job in the background with SIGINT ignored.
  HOW=raise
  (trap '' INT TERM; expect_crash_anywhere)

  WHERE=load
  expect_rows 2 all < /dev/null
done
