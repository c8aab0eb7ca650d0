// What the report says with --keep-going.
import system { FakeEnv, FakeLog, FakeStdout }
import ../kernel { Kernel }
import ../main { disk_with_suite, exit_code_of, write_script }
import ./scripts { calm, cast, pair, queue }

with Env = FakeEnv.new(),
  Fs, Disk = disk_with_suite(),
  Log = FakeLog.new(),
  Stdout, Console = FakeStdout.new()

const twice = cast
  + "lock low a\nlock low b\nlock high b\nunlock low b\nunlock high b\nunlock low a\n"
  + "lock mid a\nlock mid b\nlock high a\nunlock mid a\nunlock mid b\nunlock high a\n"

const retied_ring = cast
  + "mutex c\nlock low a\nlock mid b\nlock high c\nlock mid a\nlock high b\n"
  + "lock low c\ntimeout low c\nlock low c\n"

test "with --keep-going, each step that differs is shown" {
  write_script("twice.tasks", twice)
  expect exit_code_of("--build sticky-boost --keep-going twice.tasks") == 1
  expect Stdout.out == """
    twice.tasks: mismatch at step 4 (line 9: unlock low b)
      low: expected 1, but the library reports 9
        1 is its base priority, and no more urgent task is blocked behind it
    twice.tasks: mismatch at step 5 (line 10: unlock high b)
      low: expected 1, but the library reports 9
        1 is its base priority, and no more urgent task is blocked behind it
    twice.tasks: mismatch at step 10 (line 15: unlock mid a)
      mid: expected 5, but the library reports 9
        5 is its base priority, and no more urgent task is blocked behind it

    script       result    detail
    twice.tasks  mismatch  differs at step 4 and 2 later steps

    0 passed, 1 mismatched, 0 crashed, 0 rejected

    """
}

test "without --keep-going, only the first is" {
  write_script("twice.tasks", twice)
  expect exit_code_of("--build sticky-boost twice.tasks") == 1
  expect Stdout.out == """
    twice.tasks: mismatch at step 4 (line 9: unlock low b)
      low: expected 1, but the library reports 9
        1 is its base priority, and no more urgent task is blocked behind it

    script       result    detail
    twice.tasks  mismatch  differs at step 4

    0 passed, 1 mismatched, 0 crashed, 0 rejected

    """
}

test "a script that keeps going doesn't pass, though every later step agrees" {
  write_script("plain.tasks", pair + "unlock low a\nunlock high a\n")
  expect exit_code_of("--build shallow-boost --keep-going chain.tasks plain.tasks") == 1
  expect Stdout.out == """
    chain.tasks: mismatch at step 4 (line 11: lock high b)
      low: expected 9, but the library reports 5
        high (base 9) is blocked on b, held by mid
        mid (base 5) is blocked on a, held by low

    script       result    detail
    chain.tasks  mismatch  differs at step 4
    plain.tasks  pass      4 steps

    1 passed, 1 mismatched, 0 crashed, 0 rejected

    """
}

test "a wrong priority that stays is shown each time, against what the script alone gives" {
  stays = pair + "timeout high a\npriority high 4\n"
  write_script("stays.tasks", stays)
  write_script("stale.tasks", stays + "lock high a\nunlock low a\nunlock high a\n")
  expect exit_code_of("--build stale-boost --keep-going stale.tasks stays.tasks") == 1
  expect Stdout.out == """
    stale.tasks: mismatch at step 3 (line 6: timeout high a)
      low: expected 1, but the library reports 9
        1 is its base priority, and no more urgent task is blocked behind it
    stale.tasks: mismatch at step 4 (line 7: priority high 4)
      low: expected 1, but the library reports 9
        1 is its base priority, and no more urgent task is blocked behind it
    stale.tasks: mismatch at step 5 (line 8: lock high a)
      low: expected 4, but the library reports 9
        high (base 4) is blocked on a, held by low

    stays.tasks: mismatch at step 3 (line 6: timeout high a)
      low: expected 1, but the library reports 9
        1 is its base priority, and no more urgent task is blocked behind it
    stays.tasks: mismatch at step 4 (line 7: priority high 4)
      low: expected 1, but the library reports 9
        1 is its base priority, and no more urgent task is blocked behind it

    script       result    detail
    stale.tasks  mismatch  differs at step 3 and 2 later steps
    stays.tasks  mismatch  differs at step 3 and 1 later step

    0 passed, 2 mismatched, 0 crashed, 0 rejected

    """
}

test "deadlocks after a wrong priority are shown at their steps, and counted" {
  write_script("cycle.tasks", retied_ring)
  expect exit_code_of("--build shallow-boost --keep-going cycle.tasks") == 1
  expect Stdout.out == """
    cycle.tasks: mismatch at step 5 (line 11: lock high b)
      low: expected 9, but the library reports 5
        high (base 9) is blocked on b, held by mid
        mid (base 5) is blocked on a, held by low
    cycle.tasks: deadlock at step 6 (line 12: lock low c)
      low (base 1) is blocked on c, held by high
      high (base 9) is blocked on b, held by mid
      mid (base 5) is blocked on a, held by low
    cycle.tasks: mismatch at step 6 (line 12: lock low c)
      low: expected 9, but the library reports 5
        high (base 9) is blocked on b, held by mid
        mid (base 5) is blocked on a, held by low
    cycle.tasks: deadlock at step 8 (line 14: lock low c)
      low (base 1) is blocked on c, held by high
      high (base 9) is blocked on b, held by mid
      mid (base 5) is blocked on a, held by low

    script       result    detail
    cycle.tasks  mismatch  2 deadlocks, differs at step 5 and 1 later step

    0 passed, 1 mismatched, 0 crashed, 0 rejected

    """
}

test "--keep-going changes nothing for a correct kernel" {
  write_script("twice.tasks", twice)
  write_script("cycle.tasks", retied_ring)
  expect exit_code_of("--build correct --keep-going twice.tasks cycle.tasks") == 0
  expect Stdout.out == """
    cycle.tasks: deadlock at step 6 (line 12: lock low c)
      low (base 1) is blocked on c, held by high
      high (base 9) is blocked on b, held by mid
      mid (base 5) is blocked on a, held by low
    cycle.tasks: deadlock at step 8 (line 14: lock low c)
      low (base 1) is blocked on c, held by high
      high (base 9) is blocked on b, held by mid
      mid (base 5) is blocked on a, held by low

    script       result  detail
    twice.tasks  pass    12 steps
    cycle.tasks  pass    8 steps, 2 deadlocks

    2 passed, 0 mismatched, 0 crashed, 0 rejected

    """
}

test "a wrong holder ends a script even with --keep-going" {
  write_script("equal.tasks", queue + "unlock owner a\nunlock first a\n")
  write_script("lower.tasks", queue + "priority second 3\nunlock owner a\nunlock first a\n")
  expect exit_code_of("--build last-come --keep-going equal.tasks lower.tasks") == 1
  expect Kernel.unlock.calls.size == 2 and Kernel.stop.calls.size == 2
  expect Stdout.out.ends_with("""
    equal.tasks  mismatch  differs at step 4
    lower.tasks  mismatch  differs at step 5

    0 passed, 2 mismatched, 0 crashed, 0 rejected

    """)
}

test "the suite goes on after a wrong holder with --keep-going" {
  write_script("queue.tasks", queue + "unlock owner a\nunlock first a\nunlock second a\n")
  write_script("calm.tasks", calm)
  expect exit_code_of("--build last-come --keep-going queue.tasks calm.tasks") == 1
  expect Stdout.out == """
    queue.tasks: mismatch at step 4 (line 8: unlock owner a)
      mutex a: expected held by first, but the library reports held by second

    script       result    detail
    queue.tasks  mismatch  differs at step 4
    calm.tasks   pass      4 steps

    1 passed, 1 mismatched, 0 crashed, 0 rejected

    """
}
