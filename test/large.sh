#!/bin/sh
# Runs the built program on far more tasks, steps and scripts than a small kernel's suite has.
set -eu
. "$(dirname "$0")"/helpers.sh

# Each task takes its own mutex, and then blocks on the one before, which boosts the whole chain.
awk 'BEGIN {
  for (i = 0; i < 2000; i++) print "task t" i, i "\nmutex m" i "\nlock t" i, "m" i
  for (i = 1; i < 2000; i++) print "lock t" i, "m" i - 1
}' > chain
{ cat chain; echo 'lock t0 m1999'; } > ring
awk 'BEGIN { for (i = 0; i < 2000; i++) print "unlock t" i, "m" i }' >> chain
awk 'BEGIN {
  print "task a 1\ntask b 2\nmutex m\nlock a m"
  for (i = 0; i < 5000; i++) print "lock b m\nunlock a m\nlock a m\nunlock b m"
}' > long

expect_code 0 --max-priority 1999 --timeout 1m chain ring long
expect_line 'chain   pass    5,999 steps'
expect_line 'ring    pass    4,000 steps, 1 deadlock'
expect_line 'long    pass    20,001 steps'
test "$(grep -c 'is blocked on' out)" = 2000

# The ring's priorities fall one after another. It's then broken and closed again, and at last undone.
{
  cat ring
  awk 'BEGIN {
    for (i = 1999; i > 0; i--) print "priority t" i, 0
    for (i = 1; i < 20; i++) print "timeout t" i, "m" i - 1 "\nlock t" i, "m" i - 1
    for (i = 1; i < 2000; i++) print "timeout t" i, "m" i - 1
  }'
} > untied
expect_code 0 --max-priority 1999 --timeout 1m untied
expect_line 'untied  pass    8,036 steps, 20 deadlocks'

# This build only goes wrong at the very last step.
{ cat long; printf 'mutex n\nlock a n\nlock b m\nunlock a n\n'; } > late
expect_code 1 --build drop-to-base --timeout 1m late
expect_line 'late    mismatch  differs at step 20004'

write_script crashes 'task t 1' 'mutex a' 'mutex b' 'lock t a' 'lock t b' 'unlock t a'
write_script passes 'task t 1' 'mutex a' 'lock t a' 'unlock t a'
expect_code 1 --build unlock-crash --timeout 1m $(yes crashes passes | head -n 200)
test "$(grep -cxF 'crashes  crash   died at step 3' out)" = 200
test "$(grep -cxF 'passes   pass    2 steps' out)" = 200
expect_line '200 passed, 0 mismatched, 200 crashed, 0 rejected'

# Only the last of very many scripts meets the damage, and its second run is a long one.
expect_code 1 --build late-crash --timeout 1m $(yes passes | head -n 5000) crashes long
expect_line '  before it, that process ran 5,001 scripts, from passes to crashes'
expect_line '  on its own: pass, 20,001 steps'

# A boost is left behind at the third step, and stays for all the rest, among many deadlocks.
awk 'BEGIN {
  print "task a 1\ntask b 2\nmutex m\nmutex n\nlock a m\nlock b m\ntimeout b m\nlock b n"
  for (i = 0; i < 10000; i++) print "lock b n\ntimeout b n"
}' > stays
expect_code 1 --build stale-boost --keep-going --timeout 1m stays
expect_line 'stays   mismatch  10,000 deadlocks, differs at step 3 and 20,001 later steps'
awk 'BEGIN {
  for (step = 3; step <= 20004; step++) {
    if (step > 4 && step % 2) print "deadlock", step
    print "mismatch", step
  }
}' > expected
awk '$1 == "stays:" { print $2, $5 }' out | cmp expected -
