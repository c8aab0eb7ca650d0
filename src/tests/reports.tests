// What the report says of passes, deadlocks and mismatches.
import system { FakeEnv, FakeLog, FakeStdout }
import ../main { disk_with_suite, exit_code_of, write_script }
import ./scripts { calm, cast, knot, ladder, queue }

with Env = FakeEnv.new(),
  Fs, Disk = disk_with_suite(),
  Log = FakeLog.new(),
  Stdout, Console = FakeStdout.new()

test "the correct build passes the suite, and its deadlock is reported" {
  expect exit_code_of("chain.tasks deadlock.tasks nested.tasks out-of-order.tasks") == 0
  expect Stdout.out == """
    deadlock.tasks: deadlock at step 4 (line 11: lock right a)
      right (base 4) is blocked on a, held by left
      left (base 2) is blocked on b, held by right

    script              result  detail
    chain.tasks         pass    8 steps
    deadlock.tasks      pass    5 steps, 1 deadlock
    nested.tasks        pass    8 steps
    out-of-order.tasks  pass    6 steps

    4 passed, 0 mismatched, 0 crashed, 0 rejected

    """
}

test "each of a script's deadlocks is shown at its own step" {
  write_script(
    "knots",
    "task a 1\ntask b 2\ntask c 3\ntask d 4\ntask e 5\n"
      + "mutex v\nmutex w\nmutex x\nmutex y\nmutex z\n"
      + "lock a v\nlock b w\nlock c x\nlock d y\nlock e z\n"
      + "lock a w\nlock d y\nlock b x\nlock c v\nlock e z\n",
  )
  expect exit_code_of("knots") == 0
  expect Stdout.out == """
    knots: deadlock at step 7 (line 17: lock d y)
      d (base 4) is blocked on y, held by d
    knots: deadlock at step 9 (line 19: lock c v)
      c (base 3) is blocked on v, held by a
      a (base 1) is blocked on w, held by b
      b (base 2) is blocked on x, held by c
    knots: deadlock at step 10 (line 20: lock e z)
      e (base 5) is blocked on z, held by e

    script  result  detail
    knots   pass    10 steps, 3 deadlocks

    1 passed, 0 mismatched, 0 crashed, 0 rejected

    """
}

test "a mismatch is shown with its chain, and the suite goes on" {
  expect exit_code_of("--build shallow-boost chain.tasks nested.tasks") == 1
  expect Stdout.out == """
    chain.tasks: mismatch at step 4 (line 11: lock high b)
      low: expected 9, but the library reports 5
        high (base 9) is blocked on b, held by mid
        mid (base 5) is blocked on a, held by low

    script        result    detail
    chain.tasks   mismatch  differs at step 4
    nested.tasks  pass      8 steps

    1 passed, 1 mismatched, 0 crashed, 0 rejected

    """
}

test "every task that differs is shown, each with its own chain" {
  write_script(
    "ladder",
    "task t0 0\ntask t1 1\ntask t2 2\ntask t3 3\ntask top 9\n"
      + "mutex m0\nmutex m1\nmutex m2\nmutex m3\n"
      + "lock t0 m0\nlock t1 m1\nlock t2 m2\nlock t3 m3\n"
      + "lock t3 m2\nlock t2 m1\nlock t1 m0\nlock top m3\n",
  )
  expect exit_code_of("--build shallow-boost ladder") == 1
  expect Stdout.out.starts_with("""
    ladder: mismatch at step 8 (line 17: lock top m3)
      t0: expected 9, but the library reports 3
        top (base 9) is blocked on m3, held by t3
        t3 (base 3) is blocked on m2, held by t2
        t2 (base 2) is blocked on m1, held by t1
        t1 (base 1) is blocked on m0, held by t0
      t1: expected 9, but the library reports 3
        top (base 9) is blocked on m3, held by t3
        t3 (base 3) is blocked on m2, held by t2
        t2 (base 2) is blocked on m1, held by t1
      t2: expected 9, but the library reports 3
        top (base 9) is blocked on m3, held by t3
        t3 (base 3) is blocked on m2, held by t2

    script
    """)
}

test "a drop below the residual priority is shown with the waiter that's left" {
  write_script(
    "residual.tasks",
    cast + "lock low a\nlock low b\nlock mid a\nlock high b\nunlock low b\nunlock low a\n",
  )
  write_script("calm.tasks", calm)
  expect exit_code_of("--build drop-to-base residual.tasks calm.tasks") == 1
  expect Stdout.out == """
    residual.tasks: mismatch at step 5 (line 10: unlock low b)
      low: expected 5, but the library reports 1
        mid (base 5) is blocked on a, held by low

    script          result    detail
    residual.tasks  mismatch  differs at step 5
    calm.tasks      pass      4 steps

    1 passed, 1 mismatched, 0 crashed, 0 rejected

    """
}

fn write_timeout_scripts() {
  write_script(
    "outer.tasks",
    ladder + "timeout high b\ntimeout mid a\nunlock mid b\nunlock low a\n",
  )
  write_script("middle.tasks", ladder + "timeout mid a\nunlock mid b\nunlock high b\n")
}

test "a timeout is counted like any step" {
  write_timeout_scripts()
  expect exit_code_of("--build correct outer.tasks middle.tasks") == 0
  expect Stdout.out == """
    script        result  detail
    outer.tasks   pass    8 steps
    middle.tasks  pass    7 steps

    2 passed, 0 mismatched, 0 crashed, 0 rejected

    """
}

test "a boost that outlasts a timeout is a mismatch" {
  write_timeout_scripts()
  expect exit_code_of("--build stale-boost outer.tasks middle.tasks") == 1
  expect Stdout.out == """
    outer.tasks: mismatch at step 5 (line 10: timeout high b)
      low: expected 5, but the library reports 9
        mid (base 5) is blocked on a, held by low
      mid: expected 5, but the library reports 9
        5 is its base priority, and no more urgent task is blocked behind it

    middle.tasks: mismatch at step 5 (line 10: timeout mid a)
      low: expected 1, but the library reports 9
        1 is its base priority, and no more urgent task is blocked behind it

    script        result    detail
    outer.tasks   mismatch  differs at step 5
    middle.tasks  mismatch  differs at step 5

    0 passed, 2 mismatched, 0 crashed, 0 rejected

    """
}

fn write_priority_scripts() {
  write_script(
    "holder.tasks",
    cast + "lock low a\npriority low 3\nlock high a\npriority low 2\nunlock low a\n",
  )
  write_script("waiter.tasks", ladder + "priority high 12\npriority high 0\npriority mid 0\n")
  write_script("alone.tasks", "task idle 0\npriority idle 255\n")
}

test "a priority change is counted like any step" {
  write_priority_scripts()
  build = each("correct", "stale-boost")
  expect exit_code_of("--build {build} holder.tasks waiter.tasks alone.tasks") == 0
  expect Stdout.out == """
    script        result  detail
    holder.tasks  pass    5 steps
    waiter.tasks  pass    7 steps
    alone.tasks   pass    1 step

    3 passed, 0 mismatched, 0 crashed, 0 rejected

    """
}

test "a priority change that ignores inheritance is a mismatch, shown with the present bases" {
  write_priority_scripts()
  expect exit_code_of("--build blind-priority holder.tasks waiter.tasks alone.tasks") == 1
  expect Stdout.out == """
    holder.tasks: mismatch at step 4 (line 9: priority low 2)
      low: expected 9, but the library reports 2
        high (base 9) is blocked on a, held by low

    waiter.tasks: mismatch at step 5 (line 10: priority high 12)
      low: expected 12, but the library reports 9
        high (base 12) is blocked on b, held by mid
        mid (base 5) is blocked on a, held by low
      mid: expected 12, but the library reports 9
        high (base 12) is blocked on b, held by mid

    script        result    detail
    holder.tasks  mismatch  differs at step 4
    waiter.tasks  mismatch  differs at step 5
    alone.tasks   pass      1 step

    1 passed, 2 mismatched, 0 crashed, 0 rejected

    """
}

test "a task that should be at its base priority is shown with the present one" {
  write_script("lowered.tasks", cast + "lock low a\npriority low 3\nlock high a\ntimeout high a\n")
  expect exit_code_of("--build stale-boost lowered.tasks") == 1
  expect Stdout.out.contains("\n    3 is its base priority, and no more urgent task")
}

const retied_knot = knot
  + "lock high a\ntimeout high a\npriority right 1\ntimeout left b\npriority left 3\n"
  + "lock left b\ntimeout right a\nunlock right b\nunlock left b\n"

test "a cycle is reported each time that it closes, and not while it stands" {
  write_script("cycle.tasks", retied_knot)
  expect exit_code_of("--build correct cycle.tasks") == 0
  expect Stdout.out == """
    cycle.tasks: deadlock at step 4 (line 9: lock right a)
      right (base 4) is blocked on a, held by left
      left (base 2) is blocked on b, held by right
    cycle.tasks: deadlock at step 10 (line 15: lock left b)
      left (base 3) is blocked on b, held by right
      right (base 1) is blocked on a, held by left

    script       result  detail
    cycle.tasks  pass    13 steps, 2 deadlocks

    1 passed, 0 mismatched, 0 crashed, 0 rejected

    """
}

test "a boost that's left in a cycle is a mismatch" {
  write_script("cycle.tasks", retied_knot)
  expect exit_code_of("--build stale-boost cycle.tasks") == 1
  expect Stdout.out == """
    cycle.tasks: deadlock at step 4 (line 9: lock right a)
      right (base 4) is blocked on a, held by left
      left (base 2) is blocked on b, held by right
    cycle.tasks: mismatch at step 6 (line 11: timeout high a)
      left: expected 4, but the library reports 9
        right (base 4) is blocked on a, held by left
      right: expected 4, but the library reports 9
        4 is its base priority, and no more urgent task is blocked behind it

    script       result    detail
    cycle.tasks  mismatch  1 deadlock, differs at step 6

    0 passed, 1 mismatched, 0 crashed, 0 rejected

    """
}

const second_is_served = "unlock owner a\nunlock second a\nunlock first a\n"

test "a waiter is ranked by its present priority, and then by when its wait began" {
  write_script("raised.tasks", queue + "priority second 6\n" + second_is_served)
  write_script(
    "kept.tasks",
    queue + "priority first 2\npriority first 5\nunlock owner a\nunlock first a\nunlock second a\n",
  )
  write_script("again.tasks", queue + "timeout first a\nlock first a\n" + second_is_served)
  expect exit_code_of("--build correct raised.tasks kept.tasks again.tasks") == 0
  expect Stdout.out == """
    script        result  detail
    raised.tasks  pass    7 steps
    kept.tasks    pass    8 steps
    again.tasks   pass    8 steps

    3 passed, 0 mismatched, 0 crashed, 0 rejected

    """
}

test "waking the wrong waiter is a mismatch, even if every priority agrees" {
  write_script("equal.tasks", queue + "unlock owner a\nunlock first a\n")
  write_script("lower.tasks", queue + "priority second 3\nunlock owner a\n")
  write_script("raised.tasks", queue + "priority second 6\n" + second_is_served)
  expect exit_code_of("--build last-come equal.tasks lower.tasks raised.tasks") == 1
  expect Stdout.out == """
    equal.tasks: mismatch at step 4 (line 8: unlock owner a)
      mutex a: expected held by first, but the library reports held by second

    lower.tasks: mismatch at step 5 (line 9: unlock owner a)
      second: expected 3, but the library reports 5
        3 is its base priority, and no more urgent task is blocked behind it
      mutex a: expected held by first, but the library reports held by second

    script        result    detail
    equal.tasks   mismatch  differs at step 4
    lower.tasks   mismatch  differs at step 5
    raised.tasks  pass      7 steps

    1 passed, 2 mismatched, 0 crashed, 0 rejected

    """
}
