#!/bin/sh
# Runs the built program with --keep-going, on kernels that really crash or are damaged.
set -eu

"$PROGRAM" --help > out
grep -q '^  --keep-going  ' out

# Checks the exit code, and the whole report against standard input.
expect_report() {
  expected_code=$1
  shift
  cat > expected
  code=0
  "$PROGRAM" --keep-going "$@" > out 2> err || code=$?
  if ! diff expected out || [ "$code" != "$expected_code" ]; then
    echo "$*: exit code $code"
    exit 1
  fi
}

printf '%s\n' 'task low 1' 'task high 9' 'mutex a' \
  'lock low a' 'lock high a' 'unlock low a' 'unlock high a' > plain.tasks
printf '%s\n' 'task t 3' 'mutex a' 'mutex b' \
  'lock t a' 'lock t b' 'unlock t a' 'unlock t b' > order.tasks
printf '%s\n' 'task t 3' 'mutex a' 'lock t a' 'unlock t a' > calm.tasks
{ cat calm.tasks; echo 'lock ghost a'; } > ghost.tasks

# A priority outside the range still ends its script.
expect_report 1 --build wild-priority plain.tasks calm.tasks <<'END'
plain.tasks: mismatch at step 3 (line 6: unlock low a)
  low: expected 1, but the library reports -2147483648, which is outside the range 0 to 255
    1 is its base priority, and no more urgent task is blocked behind it

script       result    detail
plain.tasks  mismatch  differs at step 3
calm.tasks   pass      2 steps

1 passed, 1 mismatched, 0 crashed, 0 rejected
END

# A crash still gets its second run.
expect_report 2 --build late-crash order.tasks calm.tasks ghost.tasks <<'END'
calm.tasks: crash at setup
  the library's process died
  before it, that process ran order.tasks
  on its own: pass, 2 steps

ghost.tasks: rejected: line 5: unknown task ghost

script       result    detail
order.tasks  pass      4 steps
calm.tasks   crash     died at setup (on its own: pass)
ghost.tasks  rejected  line 5: unknown task ghost

1 passed, 0 mismatched, 1 crashed, 1 rejected
END
