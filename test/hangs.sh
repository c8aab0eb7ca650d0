#!/bin/sh
# Runs the built program on kernels that really hang: in the setup, in a reading and in the teardown.
# test/suite.sh has one that hangs in a step.
set -eu
cp "$(dirname "$0")"/../suite/*.tasks .

# The build hangs in the given script, and the scripts before and after it still pass.
expect_hang() {
  build=$1 script=$2 detail=$3
  code=0
  "$PROGRAM" --build "$build" --timeout 3s nested.tasks "$script" nested.tasks > out 2> err || code=$?
  printf '%s\n' 'pass 8 steps' "crash $detail" 'pass 8 steps' > expected
  sed -n '/^script  /,/^$/s/^[a-z-]*\.tasks  *//p' out | tr -s ' ' > rows
  if [ "$code" != 1 ] || ! diff expected rows; then
    echo "$build: exit code $code"
    cat out err
    exit 1
  fi
}

expect_hang create-hang out-of-order.tasks 'hung at setup'
expect_hang read-hang chain.tasks 'hung at step 3'
expect_hang destroy-hang deadlock.tasks '1 deadlock, hung at teardown'
