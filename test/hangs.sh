#!/bin/sh
# Runs the built program on kernels that really hang: in the setup, in a reading and in the teardown.
# test/suite.sh has one that hangs in a step.
set -eu
. "$(dirname "$0")"/helpers.sh

# The scripts before and after the one that hangs still pass.
expect_rows 1 --build create-hang --timeout 3s nested.tasks out-of-order.tasks nested.tasks <<'END'
nested.tasks pass 8 steps
out-of-order.tasks crash hung at setup
nested.tasks pass 8 steps
END

expect_rows 1 --build read-hang --timeout 3s nested.tasks chain.tasks nested.tasks <<'END'
nested.tasks pass 8 steps
chain.tasks crash hung at step 3
nested.tasks pass 8 steps
END

expect_rows 1 --build destroy-hang --timeout 3s nested.tasks deadlock.tasks nested.tasks <<'END'
nested.tasks pass 8 steps
deadlock.tasks crash 1 deadlock, hung at teardown
nested.tasks pass 8 steps
END
