// These tests run main on a fake disk, with the sample kernel's real C code.
import sim
import system { FakeDisk, FakeEnv, FakeLog, FakeStdout }
import tasks
import unicode
import ./kernel { Kernel, Reading, Scheduler, no_holder }

const suite = embed "../suite/"

fn disk_with_suite() -> FakeDisk {
  var disk = FakeDisk.new()
  for (name, bytes) in suite { disk.files[name] = bytes }
  disk
}

with Env = FakeEnv.new(),
  Fs, Disk = disk_with_suite(),
  Log = FakeLog.new(),
  Stdout, Console = FakeStdout.new()

fn exit_code_of(command: Str) -> u8 {
  Env.arguments = command.words().map(word => "{word}")
  main()
}

// A name stands for one script, so a test can't replace one of the suite's.
fn write_script(name: Str, contents: [u8]) {
  expect not Fs.files.has(name)
  Fs.files[name] = contents
}

test "the correct build passes the suite, and its deadlock is reported" {
  expect exit_code_of("chain.tasks deadlock.tasks nested.tasks out-of-order.tasks") == 0
  expect Stdout.out == """
    deadlock.tasks: deadlock at step 4 (line 11: lock right a)
      right (base 4) is blocked on a, held by left
      left (base 2) is blocked on b, held by right

    script              result  detail
    chain.tasks         pass    8 steps
    deadlock.tasks      pass    5 steps, 1 deadlock
    nested.tasks        pass    8 steps
    out-of-order.tasks  pass    6 steps

    4 passed, 0 mismatched, 0 crashed, 0 rejected

    """
}

test "each of a script's deadlocks is shown at its own step" {
  write_script(
    "knots",
    "task a 1\ntask b 2\ntask c 3\ntask d 4\ntask e 5\n"
      + "mutex v\nmutex w\nmutex x\nmutex y\nmutex z\n"
      + "lock a v\nlock b w\nlock c x\nlock d y\nlock e z\n"
      + "lock a w\nlock d y\nlock b x\nlock c v\nlock e z\n",
  )
  expect exit_code_of("knots") == 0
  expect Stdout.out == """
    knots: deadlock at step 7 (line 17: lock d y)
      d (base 4) is blocked on y, held by d
    knots: deadlock at step 9 (line 19: lock c v)
      c (base 3) is blocked on v, held by a
      a (base 1) is blocked on w, held by b
      b (base 2) is blocked on x, held by c
    knots: deadlock at step 10 (line 20: lock e z)
      e (base 5) is blocked on z, held by e

    script  result  detail
    knots   pass    10 steps, 3 deadlocks

    1 passed, 0 mismatched, 0 crashed, 0 rejected

    """
}

test "a script that goes on to unlock after its deadlock is told of the deadlock" {
  write_script(
    "crossed",
    "task left 2\ntask right 4\nmutex a\nmutex b\n"
      + "lock left a\nlock right b\nlock left b\nlock right a\n"
      + "unlock left b\nunlock left a\nunlock right a\nunlock right b\n",
  )
  expect exit_code_of("crossed") == 2 and Kernel.start never called
  expect Stdout.out.starts_with(
    "crossed: rejected: line 9: left can't run, as it's blocked on b by the deadlock at line 8\n"
  )
}

test "a mismatch is shown with its chain, and the suite goes on" {
  expect exit_code_of("--build shallow-boost chain.tasks nested.tasks") == 1
  expect Stdout.out == """
    chain.tasks: mismatch at step 4 (line 11: lock high b)
      low: expected 9, but the library reports 5
        high (base 9) is blocked on b, held by mid
        mid (base 5) is blocked on a, held by low

    script        result    detail
    chain.tasks   mismatch  differs at step 4
    nested.tasks  pass      8 steps

    1 passed, 1 mismatched, 0 crashed, 0 rejected

    """
}

test "every task that differs is shown, each with its own chain" {
  write_script(
    "ladder",
    "task t0 0\ntask t1 1\ntask t2 2\ntask t3 3\ntask top 9\n"
      + "mutex m0\nmutex m1\nmutex m2\nmutex m3\n"
      + "lock t0 m0\nlock t1 m1\nlock t2 m2\nlock t3 m3\n"
      + "lock t3 m2\nlock t2 m1\nlock t1 m0\nlock top m3\n",
  )
  expect exit_code_of("--build shallow-boost ladder") == 1
  expect Stdout.out.starts_with("""
    ladder: mismatch at step 8 (line 17: lock top m3)
      t0: expected 9, but the library reports 3
        top (base 9) is blocked on m3, held by t3
        t3 (base 3) is blocked on m2, held by t2
        t2 (base 2) is blocked on m1, held by t1
        t1 (base 1) is blocked on m0, held by t0
      t1: expected 9, but the library reports 3
        top (base 9) is blocked on m3, held by t3
        t3 (base 3) is blocked on m2, held by t2
        t2 (base 2) is blocked on m1, held by t1
      t2: expected 9, but the library reports 3
        top (base 9) is blocked on m3, held by t3
        t3 (base 3) is blocked on m2, held by t2

    script
    """)
}

const cast = "task low 1\ntask mid 5\ntask high 9\nmutex a\nmutex b\n"
const ladder = cast + "lock low a\nlock mid b\nlock mid a\nlock high b\n"
const calm = cast + "lock low a\nlock high a\nunlock low a\nunlock high a\n"

test "a drop below the residual priority is shown with the waiter that's left" {
  write_script(
    "residual.tasks",
    cast + "lock low a\nlock low b\nlock mid a\nlock high b\nunlock low b\nunlock low a\n",
  )
  write_script("calm.tasks", calm)
  expect exit_code_of("--build drop-to-base residual.tasks calm.tasks") == 1
  expect Stdout.out == """
    residual.tasks: mismatch at step 5 (line 10: unlock low b)
      low: expected 5, but the library reports 1
        mid (base 5) is blocked on a, held by low

    script          result    detail
    residual.tasks  mismatch  differs at step 5
    calm.tasks      pass      4 steps

    1 passed, 1 mismatched, 0 crashed, 0 rejected

    """
}

fn write_timeout_scripts() {
  write_script(
    "outer.tasks",
    ladder + "timeout high b\ntimeout mid a\nunlock mid b\nunlock low a\n",
  )
  write_script("middle.tasks", ladder + "timeout mid a\nunlock mid b\nunlock high b\n")
}

test "a timeout is counted like any step" {
  write_timeout_scripts()
  expect exit_code_of("--build correct outer.tasks middle.tasks") == 0
  expect Stdout.out == """
    script        result  detail
    outer.tasks   pass    8 steps
    middle.tasks  pass    7 steps

    2 passed, 0 mismatched, 0 crashed, 0 rejected

    """
}

test "a boost that outlasts a timeout is a mismatch" {
  write_timeout_scripts()
  expect exit_code_of("--build stale-boost outer.tasks middle.tasks") == 1
  expect Stdout.out == """
    outer.tasks: mismatch at step 5 (line 10: timeout high b)
      low: expected 5, but the library reports 9
        mid (base 5) is blocked on a, held by low
      mid: expected 5, but the library reports 9
        5 is its base priority, and no more urgent task is blocked behind it

    middle.tasks: mismatch at step 5 (line 10: timeout mid a)
      low: expected 1, but the library reports 9
        1 is its base priority, and no more urgent task is blocked behind it

    script        result    detail
    outer.tasks   mismatch  differs at step 5
    middle.tasks  mismatch  differs at step 5

    0 passed, 2 mismatched, 0 crashed, 0 rejected

    """
}

fn write_priority_scripts() {
  write_script(
    "holder.tasks",
    cast + "lock low a\npriority low 3\nlock high a\npriority low 2\nunlock low a\n",
  )
  write_script("waiter.tasks", ladder + "priority high 12\npriority high 0\npriority mid 0\n")
  write_script("alone.tasks", "task idle 0\npriority idle 255\n")
}

test "a priority change is counted like any step" {
  write_priority_scripts()
  build = each("correct", "stale-boost")
  expect exit_code_of("--build {build} holder.tasks waiter.tasks alone.tasks") == 0
  expect Stdout.out == """
    script        result  detail
    holder.tasks  pass    5 steps
    waiter.tasks  pass    7 steps
    alone.tasks   pass    1 step

    3 passed, 0 mismatched, 0 crashed, 0 rejected

    """
}

test "a priority change that ignores inheritance is a mismatch, shown with the present bases" {
  write_priority_scripts()
  expect exit_code_of("--build blind-priority holder.tasks waiter.tasks alone.tasks") == 1
  expect Stdout.out == """
    holder.tasks: mismatch at step 4 (line 9: priority low 2)
      low: expected 9, but the library reports 2
        high (base 9) is blocked on a, held by low

    waiter.tasks: mismatch at step 5 (line 10: priority high 12)
      low: expected 12, but the library reports 9
        high (base 12) is blocked on b, held by mid
        mid (base 5) is blocked on a, held by low
      mid: expected 12, but the library reports 9
        high (base 12) is blocked on b, held by mid

    script        result    detail
    holder.tasks  mismatch  differs at step 4
    waiter.tasks  mismatch  differs at step 5
    alone.tasks   pass      1 step

    1 passed, 2 mismatched, 0 crashed, 0 rejected

    """
}

test "a task that should be at its base priority is shown with the present one" {
  write_script("lowered.tasks", cast + "lock low a\npriority low 3\nlock high a\ntimeout high a\n")
  expect exit_code_of("--build stale-boost lowered.tasks") == 1
  expect Stdout.out.contains("\n    3 is its base priority, and no more urgent task")
}

const knot = "task left 2\ntask right 4\ntask high 9\nmutex a\nmutex b\n"
  + "lock left a\nlock right b\nlock left b\nlock right a\n"

const retied_knot = knot
  + "lock high a\ntimeout high a\npriority right 1\ntimeout left b\npriority left 3\n"
  + "lock left b\ntimeout right a\nunlock right b\nunlock left b\n"

test "a cycle is reported each time that it closes, and not while it stands" {
  write_script("cycle.tasks", retied_knot)
  expect exit_code_of("--build correct cycle.tasks") == 0
  expect Stdout.out == """
    cycle.tasks: deadlock at step 4 (line 9: lock right a)
      right (base 4) is blocked on a, held by left
      left (base 2) is blocked on b, held by right
    cycle.tasks: deadlock at step 10 (line 15: lock left b)
      left (base 3) is blocked on b, held by right
      right (base 1) is blocked on a, held by left

    script       result  detail
    cycle.tasks  pass    13 steps, 2 deadlocks

    1 passed, 0 mismatched, 0 crashed, 0 rejected

    """
}

test "a boost that's left in a cycle is a mismatch" {
  write_script("cycle.tasks", retied_knot)
  expect exit_code_of("--build stale-boost cycle.tasks") == 1
  expect Stdout.out == """
    cycle.tasks: deadlock at step 4 (line 9: lock right a)
      right (base 4) is blocked on a, held by left
      left (base 2) is blocked on b, held by right
    cycle.tasks: mismatch at step 6 (line 11: timeout high a)
      left: expected 4, but the library reports 9
        right (base 4) is blocked on a, held by left
      right: expected 4, but the library reports 9
        4 is its base priority, and no more urgent task is blocked behind it

    script       result    detail
    cycle.tasks  mismatch  1 deadlock, differs at step 6

    0 passed, 1 mismatched, 0 crashed, 0 rejected

    """
}

test "a script with an impossible timeout or priority never reaches the library" {
  write_script("other.tasks", cast + "lock low a\nlock high a\ntimeout high b\n")
  write_script("served.tasks", cast + "lock low a\nlock high a\nunlock low a\ntimeout high a\n")
  write_script("range.tasks", cast + "priority low 256\n")
  write_script("ghost.tasks", cast + "priority ghost 256\n")
  write_script("short.tasks", cast + "lock low a\nlock high a\ntimeout high\n")
  write_script(
    "stuck.tasks",
    knot + "timeout left b\nlock left b\npriority right 7\nunlock right b\n",
  )
  files = "other.tasks served.tasks range.tasks ghost.tasks short.tasks stuck.tasks"
  expect exit_code_of("--build correct {files}") == 2 and Kernel.start never called

  statements = "task NAME PRIORITY, mutex NAME, lock TASK MUTEX, unlock TASK MUTEX, "
    + "timeout TASK MUTEX or priority TASK PRIORITY"
  expect Stdout.out == """
    other.tasks: rejected: line 8: high isn't waiting for b

    served.tasks: rejected: line 9: high isn't waiting for a

    range.tasks: rejected: line 6: the priority 256 isn't a whole number from 0 to 255

    ghost.tasks: rejected: line 6: unknown task ghost

    short.tasks: rejected: line 8: expected {statements}

    stuck.tasks: rejected: line 13: right can't run, as it's blocked on a by the deadlock at line 11

    script        result    detail
    other.tasks   rejected  line 8: high isn't waiting for b
    served.tasks  rejected  line 9: high isn't waiting for a
    range.tasks   rejected  line 6: the priority 256 isn't a whole number from 0 to 255
    ghost.tasks   rejected  line 6: unknown task ghost
    short.tasks   rejected  line 8: expected {statements}
    stuck.tasks   rejected  line 13: right can't run, as it's blocked on a by the deadlock at line 11

    0 passed, 0 mismatched, 0 crashed, 6 rejected

    """
}

const queue = "task owner 1\ntask first 5\ntask second 5\nmutex a\n"
  + "lock owner a\nlock first a\nlock second a\n"

const second_is_served = "unlock owner a\nunlock second a\nunlock first a\n"

test "a waiter is ranked by its present priority, and then by when its wait began" {
  write_script("raised.tasks", queue + "priority second 6\n" + second_is_served)
  write_script(
    "kept.tasks",
    queue + "priority first 2\npriority first 5\nunlock owner a\nunlock first a\nunlock second a\n",
  )
  write_script("again.tasks", queue + "timeout first a\nlock first a\n" + second_is_served)
  expect exit_code_of("--build correct raised.tasks kept.tasks again.tasks") == 0
  expect Stdout.out == """
    script        result  detail
    raised.tasks  pass    7 steps
    kept.tasks    pass    8 steps
    again.tasks   pass    8 steps

    3 passed, 0 mismatched, 0 crashed, 0 rejected

    """
}

test "waking the wrong waiter is a mismatch, even if every priority agrees" {
  write_script("equal.tasks", queue + "unlock owner a\nunlock first a\n")
  write_script("lower.tasks", queue + "priority second 3\nunlock owner a\n")
  write_script("raised.tasks", queue + "priority second 6\n" + second_is_served)
  expect exit_code_of("--build last-come equal.tasks lower.tasks raised.tasks") == 1
  expect Stdout.out == """
    equal.tasks: mismatch at step 4 (line 8: unlock owner a)
      mutex a: expected held by first, but the library reports held by second

    lower.tasks: mismatch at step 5 (line 9: unlock owner a)
      second: expected 3, but the library reports 5
        3 is its base priority, and no more urgent task is blocked behind it
      mutex a: expected held by first, but the library reports held by second

    script        result    detail
    equal.tasks   mismatch  differs at step 4
    lower.tasks   mismatch  differs at step 5
    raised.tasks  pass      7 steps

    1 passed, 2 mismatched, 0 crashed, 0 rejected

    """
}

const pair = "task low 1\ntask high 9\nmutex a\nlock low a\nlock high a\n"

const twice = cast
  + "lock low a\nlock low b\nlock high b\nunlock low b\nunlock high b\nunlock low a\n"
  + "lock mid a\nlock mid b\nlock high a\nunlock mid a\nunlock mid b\nunlock high a\n"

const retied_ring = cast
  + "mutex c\nlock low a\nlock mid b\nlock high c\nlock mid a\nlock high b\n"
  + "lock low c\ntimeout low c\nlock low c\n"

test "with --keep-going, each step that differs is shown" {
  write_script("twice.tasks", twice)
  expect exit_code_of("--build sticky-boost --keep-going twice.tasks") == 1
  expect Stdout.out == """
    twice.tasks: mismatch at step 4 (line 9: unlock low b)
      low: expected 1, but the library reports 9
        1 is its base priority, and no more urgent task is blocked behind it
    twice.tasks: mismatch at step 5 (line 10: unlock high b)
      low: expected 1, but the library reports 9
        1 is its base priority, and no more urgent task is blocked behind it
    twice.tasks: mismatch at step 10 (line 15: unlock mid a)
      mid: expected 5, but the library reports 9
        5 is its base priority, and no more urgent task is blocked behind it

    script       result    detail
    twice.tasks  mismatch  differs at step 4 and 2 later steps

    0 passed, 1 mismatched, 0 crashed, 0 rejected

    """
}

test "without --keep-going, only the first is" {
  write_script("twice.tasks", twice)
  expect exit_code_of("--build sticky-boost twice.tasks") == 1
  expect Stdout.out == """
    twice.tasks: mismatch at step 4 (line 9: unlock low b)
      low: expected 1, but the library reports 9
        1 is its base priority, and no more urgent task is blocked behind it

    script       result    detail
    twice.tasks  mismatch  differs at step 4

    0 passed, 1 mismatched, 0 crashed, 0 rejected

    """
}

test "a script that keeps going doesn't pass, though every later step agrees" {
  write_script("plain.tasks", pair + "unlock low a\nunlock high a\n")
  expect exit_code_of("--build shallow-boost --keep-going chain.tasks plain.tasks") == 1
  expect Stdout.out == """
    chain.tasks: mismatch at step 4 (line 11: lock high b)
      low: expected 9, but the library reports 5
        high (base 9) is blocked on b, held by mid
        mid (base 5) is blocked on a, held by low

    script       result    detail
    chain.tasks  mismatch  differs at step 4
    plain.tasks  pass      4 steps

    1 passed, 1 mismatched, 0 crashed, 0 rejected

    """
}

test "a wrong priority that stays is shown each time, against what the script alone gives" {
  stays = pair + "timeout high a\npriority high 4\n"
  write_script("stays.tasks", stays)
  write_script("stale.tasks", stays + "lock high a\nunlock low a\nunlock high a\n")
  expect exit_code_of("--build stale-boost --keep-going stale.tasks stays.tasks") == 1
  expect Stdout.out == """
    stale.tasks: mismatch at step 3 (line 6: timeout high a)
      low: expected 1, but the library reports 9
        1 is its base priority, and no more urgent task is blocked behind it
    stale.tasks: mismatch at step 4 (line 7: priority high 4)
      low: expected 1, but the library reports 9
        1 is its base priority, and no more urgent task is blocked behind it
    stale.tasks: mismatch at step 5 (line 8: lock high a)
      low: expected 4, but the library reports 9
        high (base 4) is blocked on a, held by low

    stays.tasks: mismatch at step 3 (line 6: timeout high a)
      low: expected 1, but the library reports 9
        1 is its base priority, and no more urgent task is blocked behind it
    stays.tasks: mismatch at step 4 (line 7: priority high 4)
      low: expected 1, but the library reports 9
        1 is its base priority, and no more urgent task is blocked behind it

    script       result    detail
    stale.tasks  mismatch  differs at step 3 and 2 later steps
    stays.tasks  mismatch  differs at step 3 and 1 later step

    0 passed, 2 mismatched, 0 crashed, 0 rejected

    """
}

test "deadlocks after a wrong priority are shown at their steps, and counted" {
  write_script("cycle.tasks", retied_ring)
  expect exit_code_of("--build shallow-boost --keep-going cycle.tasks") == 1
  expect Stdout.out == """
    cycle.tasks: mismatch at step 5 (line 11: lock high b)
      low: expected 9, but the library reports 5
        high (base 9) is blocked on b, held by mid
        mid (base 5) is blocked on a, held by low
    cycle.tasks: deadlock at step 6 (line 12: lock low c)
      low (base 1) is blocked on c, held by high
      high (base 9) is blocked on b, held by mid
      mid (base 5) is blocked on a, held by low
    cycle.tasks: mismatch at step 6 (line 12: lock low c)
      low: expected 9, but the library reports 5
        high (base 9) is blocked on b, held by mid
        mid (base 5) is blocked on a, held by low
    cycle.tasks: deadlock at step 8 (line 14: lock low c)
      low (base 1) is blocked on c, held by high
      high (base 9) is blocked on b, held by mid
      mid (base 5) is blocked on a, held by low

    script       result    detail
    cycle.tasks  mismatch  2 deadlocks, differs at step 5 and 1 later step

    0 passed, 1 mismatched, 0 crashed, 0 rejected

    """
}

test "--keep-going changes nothing for a correct kernel" {
  write_script("twice.tasks", twice)
  write_script("cycle.tasks", retied_ring)
  expect exit_code_of("--build correct --keep-going twice.tasks cycle.tasks") == 0
  expect Stdout.out == """
    cycle.tasks: deadlock at step 6 (line 12: lock low c)
      low (base 1) is blocked on c, held by high
      high (base 9) is blocked on b, held by mid
      mid (base 5) is blocked on a, held by low
    cycle.tasks: deadlock at step 8 (line 14: lock low c)
      low (base 1) is blocked on c, held by high
      high (base 9) is blocked on b, held by mid
      mid (base 5) is blocked on a, held by low

    script       result  detail
    twice.tasks  pass    12 steps
    cycle.tasks  pass    8 steps, 2 deadlocks

    2 passed, 0 mismatched, 0 crashed, 0 rejected

    """
}

test "a wrong holder ends a script even with --keep-going" {
  write_script("equal.tasks", queue + "unlock owner a\nunlock first a\n")
  write_script("lower.tasks", queue + "priority second 3\nunlock owner a\nunlock first a\n")
  expect exit_code_of("--build last-come --keep-going equal.tasks lower.tasks") == 1
  expect Kernel.unlock.calls.size == 2 and Kernel.stop.calls.size == 2
  expect Stdout.out.ends_with("""
    equal.tasks  mismatch  differs at step 4
    lower.tasks  mismatch  differs at step 5

    0 passed, 2 mismatched, 0 crashed, 0 rejected

    """)
}

test "the suite goes on after a wrong holder with --keep-going" {
  write_script("queue.tasks", queue + "unlock owner a\nunlock first a\nunlock second a\n")
  write_script("calm.tasks", calm)
  expect exit_code_of("--build last-come --keep-going queue.tasks calm.tasks") == 1
  expect Stdout.out == """
    queue.tasks: mismatch at step 4 (line 8: unlock owner a)
      mutex a: expected held by first, but the library reports held by second

    script       result    detail
    queue.tasks  mismatch  differs at step 4
    calm.tasks   pass      4 steps

    1 passed, 1 mismatched, 0 crashed, 0 rejected

    """
}

const typo = "task t 1\nmutex m\nlock t m\nunlock t \x1b[2Jn\n"

test "an unknown name on the last line keeps the whole script from the library" {
  write_script("typo", typo)
  expect exit_code_of("typo") == 2
  expect Stdout.out.starts_with("typo: rejected: line 4: unknown mutex \u{fffd}[2Jn\n")
  expect Kernel.start never called and Kernel.lock never called
}

test "a script whose lines end in a bare CR is run, and not taken for one long comment" {
  write_script("cr", Fs.files["chain.tasks"].replace("\n", "\r"))
  expect exit_code_of("--build shallow-boost cr") == 1
  expect Stdout.out.starts_with("cr: mismatch at step 4 (line 11: lock high b)\n")
}

test "a step is shown plainly, whatever its script's line ends, spaces and names" {
  declarations = "# ends of three kinds\rtask t#1 2\r\ntask T#1 9 # another task\nmutex t#1\r\r"
  write_script("odd.tasks", declarations + "\tlock  t#1 t#1\rlock T#1 t#1\r\npriority t#1 +07")
  expect exit_code_of("--build blind-priority odd.tasks") == 1
  expect Stdout.out == """
    odd.tasks: mismatch at step 3 (line 8: priority t#1 7)
      t#1: expected 9, but the library reports 7
        T#1 (base 9) is blocked on t#1, held by t#1

    script     result    detail
    odd.tasks  mismatch  differs at step 3

    0 passed, 1 mismatched, 0 crashed, 0 rejected

    """
}

test "each script that's rejected is told its own reason" {
  write_script("blocked.tasks", cast + "lock low a\nlock high a\nlock high b\n")
  write_script(
    "behind.tasks",
    cast + "lock low a\nlock mid b\nlock low b\nlock mid a\nlock high a\nlock high b\n",
  )
  write_script("thief.tasks", cast + "lock low a\nunlock mid a\n")
  write_script("twice.tasks", cast + "task mid 6\nlock low a\n")
  write_script("below.tasks", "task idle 0\n" + calm)
  write_script("calm.tasks", calm)
  files = "blocked.tasks behind.tasks thief.tasks twice.tasks below.tasks calm.tasks"
  expect exit_code_of("--build correct --min-priority 1 --max-priority 9 {files}") == 2
  expect Stdout.out == """
    blocked.tasks: rejected: line 8: high can't run, as it's blocked on a

    behind.tasks: rejected: line 11: high can't run, as it's blocked on a by the deadlock at line 9

    thief.tasks: rejected: line 7: mid doesn't hold a

    twice.tasks: rejected: line 6: there's already a task named mid

    below.tasks: rejected: line 1: the priority 0 isn't a whole number from 1 to 9

    script         result    detail
    blocked.tasks  rejected  line 8: high can't run, as it's blocked on a
    behind.tasks   rejected  line 11: high can't run, as it's blocked on a by the deadlock at line 9
    thief.tasks    rejected  line 7: mid doesn't hold a
    twice.tasks    rejected  line 6: there's already a task named mid
    below.tasks    rejected  line 1: the priority 0 isn't a whole number from 1 to 9
    calm.tasks     pass      4 steps

    1 passed, 0 mismatched, 0 crashed, 5 rejected

    """
}

test "a script with no steps is rejected, and vouches for no kernel" {
  names = "task low 1\ntask high 9\nmutex a\nmutex b\n"
  write_script("empty.tasks", "")
  write_script("notes.tasks", "# to be written\n\n")
  write_script("names.tasks", names)
  write_script("twice.tasks", names + "mutex a\n")
  write_script("three.tasks", "task low 1\ntask mid 5\ntask high 9\nmutex a\nlock low a\n")
  files = "empty.tasks notes.tasks names.tasks twice.tasks three.tasks"
  expect exit_code_of("--build {each("shallow-boost", "create-crash")} {files}") == 2
  expect Kernel.start.calls.size == 1
  expect Stdout.out == """
    empty.tasks: rejected: it has no steps

    notes.tasks: rejected: it has no steps

    names.tasks: rejected: it has no steps

    twice.tasks: rejected: line 5: there's already a mutex named a

    script       result    detail
    empty.tasks  rejected  it has no steps
    notes.tasks  rejected  it has no steps
    names.tasks  rejected  it has no steps
    twice.tasks  rejected  line 5: there's already a mutex named a
    three.tasks  pass      1 step

    1 passed, 0 mismatched, 0 crashed, 4 rejected

    """
}

test "a script that's rejected doesn't stop the others" {
  write_script("typo", typo)
  write_script("binary", [0xff])
  expect exit_code_of("{each("typo", "missing", "binary")} chain.tasks") == 2
  expect Stdout.out.ends_with("1 passed, 0 mismatched, 0 crashed, 1 rejected\n")
}

// It narrows the range for a process's first script, so that the sample kernel refuses that one.
type RefusesFirst {}

RefusesFirst is Kernel {
  forward builds,
    end_process,
    open,
    load,
    lock,
    unlock,
    timeout,
    set_base,
    reading,
    last_reading,
    stop

  fn start(
    self,
    scheduler: Scheduler,
    lowest: Priority,
    highest: Priority,
    bases: [Priority],
    mutex_count: Size,
    is_reused: Bool,
  ) -> Kernel.start {
    scheduler.start(lowest, if is_reused { highest } else { lowest }, bases, mutex_count, is_reused)
  }
}

test "a script that the library has no scheduler for is rejected" with Kernel = RefusesFirst {} {
  expect exit_code_of("chain.tasks nested.tasks") == 2
  expect Stdout.out.starts_with("chain.tasks: rejected: the library couldn't make a scheduler")
  expect Stdout.out.ends_with("1 passed, 0 mismatched, 0 crashed, 1 rejected\n")
}

test "the priority range is the kernel's" {
  expect exit_code_of("--min-priority -4 --max-priority 8 chain.tasks") == 2
  expect Stdout.out.contains("line 4: the priority 9 isn't a whole number from -4 to 8")
}

test "the library is given the priority range" {
  (options, lowest, highest) = each(("", 0, 255), ("--min-priority -4 --max-priority 9", -4, 9))
  expect exit_code_of("{options} chain.tasks") == 0
  expect Kernel.start(lowest: lowest, highest: highest) called
}

test "a script can use the whole of the widest range" {
  extremes = "priority high -2147483648\npriority high 2147483647\n"
  write_script(
    "wide.tasks",
    pair + "priority high 70000\npriority low -300\n{extremes}unlock low a\n",
  )
  range = "--min-priority=-2147483648 --max-priority 2147483647"
  expect exit_code_of("--build correct {range} wide.tasks") == 0
  expect Stdout.out == """
    script      result  detail
    wide.tasks  pass    7 steps

    1 passed, 0 mismatched, 0 crashed, 0 rejected

    """
}

type SlowToStop { delay: Duration }

SlowToStop is Kernel {
  forward builds, open, load, start, lock, unlock, reading, last_reading, timeout, set_base

  fn end_process(self) {}

  fn stop(self, _scheduler: Scheduler) -> Kernel.stop {
    if tasks.sleep(@delay) is :woke { :ok } else { :canceled }
  }
}

test "a call counts as hung once it has taken longer than the timeout" {
  (option, timeout) = each(("", 5s), ("--timeout 3s", 3s), ("--timeout 2m", 2m))
  (delay, row) =
    each((timeout - 100ms, "pass    8 steps"), (timeout + 100ms, "crash   hung at teardown"))
  with Kernel = SlowToStop { delay } { _ = exit_code_of("{option} chain.tasks") }
  expect Stdout.out.contains("chain.tasks  {row}\n")
}

// The teardown takes so many ticks of 50 ms. A pause stops it too, and so passes as just one.
type WorksInStop { ticks: Int }

WorksInStop is Kernel {
  forward builds, open, load, start, lock, unlock, reading, last_reading, timeout, set_base

  fn end_process(self) {}

  fn stop(self, _scheduler: Scheduler) -> Kernel.stop {
    for _ in 0..@ticks {
      if tasks.sleep(50ms) is not :woke { return :canceled }
    }

    :ok
  }
}

// Suspends the whole program, as Ctrl-Z does, and then waits to be canceled. It has to be a task of
// its own, since a provider's `block_core` only holds up its own call.
fn suspend(after: Duration, pause: Duration) {
  if tasks.sleep(after) is not :woke { return }
  sim.block_core(pause)
  _ = tasks.sleep(24h)
}

test "a correct kernel isn't called hung because the run was suspended"
    with Kernel = WorksInStop { ticks: 60 } {
  (code, _) = tasks.race(() => exit_code_of("chain.tasks"), () => suspend(2s, 1h))
  expect code == 0
}

type PauseStart = Int where 0 <= it <= 5100

test "a call counts as hung by the time that the library had, wherever a pause falls in it" (
  after_ms: PauseStart,
  pause_ms: u32,
) {
  (ticks, row) = each((88, "pass    8 steps"), (102, "crash   hung at teardown"))
  with Kernel = WorksInStop { ticks } {
    _ = tasks.race(
      () => exit_code_of("--timeout 5s chain.tasks"),
      () => suspend(Duration.from_ms(after_ms), Duration.from_ms(pause_ms)),
    )
  }

  expect Stdout.out.contains("chain.tasks  {row}\n")
}

test "a wrong command line runs nothing" {
  command = each(
    "",
    "--build nightly chain.tasks",
    "--min-priority 9 --max-priority 1 chain.tasks",
    "--max-priority 2147483648 chain.tasks",
    "--timeout 0s chain.tasks",
    "--keep-going=yes chain.tasks",
  )
  expect exit_code_of(command) == 2 and Stdout.out == "" and Kernel.start never called
}

test "an unknown build is told the library's builds, in order" {
  expect exit_code_of("--build nightly chain.tasks") == 2 and Stdout.out == ""

  builds = "correct, shallow-boost, drop-to-base, sticky-boost, unlock-crash, destroy-crash, "
    + "read-crash, cycle-hang, wild-priority, create-crash, create-hang, read-hang, destroy-hang, "
    + "unlock-exit, late-crash, stale-boost, blind-priority, last-come, unlock-term, "
    + "unlock-interrupt, pool-leak"
  expect Log.lines.any(line => line.contains("the library's builds are {builds}"))
}

// What a kernel does with a script of one step, and the row that a run with that fate gets.
table Fate          | result: Str | detail: Str                           | spares_process: Bool {
  passes            | "pass"      | "1 step"                              | true
  passes_then_dies  | "pass"      | "1 step"                              | true
  differs           | "mismatch"  | "differs at step 1"                   | true
  no_scheduler      | "rejected"  | no_scheduler                          | true
  out_of_range      | "mismatch"  | "differs at step 1"                   | false
  wrong_holder      | "mismatch"  | "differs at step 1"                   | true
  unknown_holder    | "mismatch"  | "differs at step 1"                   | false
  dies_in_start     | "crash"     | "died at setup"                       | false
  dies_in_lock      | "crash"     | "died at step 1"                      | false
  dies_in_reading   | "crash"     | "died at step 1"                      | false
  hangs_in_lock     | "crash"     | "hung at step 1"                      | false
  hangs_in_reading  | "crash"     | "hung at step 1"                      | false
  garbles_stop      | "crash"     | "garbled at teardown"                 | false
  differs_then_dies | "crash"     | "differs at step 1, died at teardown" | false

  // These have a wrong priority at the setup, and only get to their step with --keep-going.
  starts_wrong      | "mismatch"  | "differs at setup"                    | true
  stays_wrong       | "mismatch"  | "differs at setup and 1 later step"   | true
  goes_wild         | "mismatch"  | "differs at setup and 1 later step"   | false
  starts_wrong_dies | "crash"     | "differs at setup, died at step 1"    | false

  // During these scripts, a new process can't load the library.
  load_fails        | "rejected"  | not_loaded                            | false
  load_hangs        | "rejected"  | not_loaded                            | false
}

fn Fate.is_wrong_at_setup(self) -> Bool {
  self is :starts_wrong | :stays_wrong | :goes_wild | :starts_wrong_dies
}

fn Fate.as_seen(self, keep_going: Bool) -> Fate {
  if @is_wrong_at_setup() and not keep_going { :starts_wrong } else { self }
}

const no_scheduler = "the library couldn't make a scheduler for it"
const not_loaded = "the library couldn't be loaded again"

fn Fate.details(self, name: Str) -> Text {
  step = "step 1 (line 3: lock t m)"
  differs = "{name}: mismatch at {step}\n  t: expected 1, but the library reports"
  why = "    1 is its base priority, and no more urgent task is blocked behind it\n"
  held = "{name}: mismatch at {step}\n  mutex m: expected held by t, but the library reports"
  died = "  the library's process died\n"
  setup = "{name}: mismatch at setup\n  t: expected 1, but the library reports 3\n{why}"
  match self {
    :passes | :passes_then_dies => ""
    :differs => "{differs} 2\n{why}"
    :no_scheduler | :load_fails | :load_hangs => "{name}: rejected: {@detail}\n"
    :out_of_range => "{differs} -1, which is outside the range 0 to 255\n{why}"
    :wrong_holder => "{held} free\n"
    :unknown_holder => "{held} held by an unknown task\n"
    :dies_in_start => "{name}: crash at setup\n{died}"
    :dies_in_lock | :dies_in_reading => "{name}: crash at {step}\n{died}"
    :hangs_in_lock | :hangs_in_reading =>
      "{name}: crash at {step}\n  the library didn't answer in time\n"
    :garbles_stop => "{name}: crash at teardown\n  the library's answer was garbled\n"
    :differs_then_dies => "{differs} 2\n{why}{name}: crash at teardown\n{died}"
    :starts_wrong => setup
    :stays_wrong => setup + Fate.differs.details(name)
    :goes_wild => setup + Fate.out_of_range.details(name)
    :starts_wrong_dies => setup + Fate.dies_in_lock.details(name)
  }
}

// A script has one fate as the first in its process, and another after any other script.
// A process that has run a script has loaded the library already.
data Fates { alone: Fate, after_others: Fate } where after_others.detail != not_loaded

// The fake kernel's memory. It's apart from the kernel, since a shared type's methods can't panic.
port Process {
  begin(script: Size) -> Fate
  is_used() -> Bool
  fate_alone(script: Int) -> Fate?
  fate() -> Fate
  reading() -> Reading
  set_reading(priority: Priority, holder: Int)
  end()
}

// `runs` has each script that was started, with the number of scripts before it in its process.
shared type FakeProcess {
  plan: List<Fates?>,
  runs: List<(Int, Int)> = [],
  started: Size = 0,
  current: Fate = :passes,
  state: Reading = Reading { priorities: [], holders: [] },
}

FakeProcess is Process {
  fn begin(edit self, script: Size) -> Fate {
    fates = @plan[script] else panic("a rejected script reached the library")
    @current = if @started == 0 { fates.alone } else { fates.after_others }
    @runs.push((script, @started))
    @started += 1
    priority: Priority = if @current.is_wrong_at_setup() { 3 } else { 1 }
    @state = Reading { priorities: [priority], holders: List.filled(script + 1, no_holder) }
    @current
  }

  fn is_used(self) -> Bool { @started > 0 }
  fn fate_alone(self, script: Int) -> Fate? { @plan[script]?.alone }
  fn fate(self) -> Fate { @current }
  fn reading(self) -> Reading { @state }

  fn set_reading(edit self, priority: Priority, holder: Int) {
    @state.priorities = [priority]
    @state.holders[0] = holder
  }

  fn end(edit self) {
    @started = 0
    @state = Reading { priorities: [], holders: [] }
  }
}

// It tells the scripts apart by how many mutexes they have.
type FatedKernel {}

FatedKernel is Kernel {
  forward builds, open, unlock, timeout, set_base

  fn end_process(self) { Process.end() }

  fn load(self, _scheduler: Scheduler) -> Kernel.load {
    if is_loaded() { :ok } else { :canceled }
  }

  fn start(
    self,
    _scheduler: Scheduler,
    _lowest: Priority,
    _highest: Priority,
    _bases: [Priority],
    mutex_count: Size,
    is_reused: Bool,
  ) -> Kernel.start {
    if not is_loaded() { return :canceled }
    if is_reused and not Process.is_used() { return :ok(:process_lost) }

    fate = Process.begin(mutex_count - 1)
    if fate == :dies_in_start { die() }
    :ok(if fate == :no_scheduler { :refused } else { :started })
  }

  fn lock(self, _scheduler: Scheduler, _task: Size, _mutex: Size) -> Kernel.lock {
    match Process.fate() {
      :dies_in_lock | :starts_wrong_dies => die()
      :hangs_in_lock => {
        _ = tasks.sleep(24h)
        return :canceled
      }
      :differs | :differs_then_dies | :dies_in_reading | :hangs_in_reading | :stays_wrong =>
        Process.set_reading(2, 0)
      :out_of_range | :goes_wild => Process.set_reading(-1, 0)
      :wrong_holder => Process.set_reading(1, no_holder)
      :unknown_holder => Process.set_reading(1, 1)
      else => Process.set_reading(1, 0)
    }

    :ok
  }

  fn reading(self, _scheduler: Scheduler, lowest: Priority, highest: Priority) -> Kernel.reading {
    reading = Process.reading()
    if reading.priorities == [2] and Process.fate() == :dies_in_reading { die() }
    if reading.priorities == [2] and Process.fate() == :hangs_in_reading {
      _ = tasks.sleep(24h)
      return :canceled
    }

    if not reading.is_in_range(lowest, highest) { panic("the guarded claim refused the reading") }
    :ok(reading)
  }

  fn last_reading(self, _scheduler: Scheduler) -> Kernel.last_reading {
    if is_loaded() { :ok(Process.reading()) } else { :canceled }
  }

  fn stop(self, _scheduler: Scheduler) -> Kernel.stop {
    if Process.fate() == :differs_then_dies { die() }
    if Process.fate() == :passes_then_dies { Process.end() }
    if Process.fate() == :garbles_stop { :malformed } else { :ok }
  }
}

// Whichever call is the first in a new process has to load the library. Each script is read once,
// just before it's run, so the reads say which one that's for.
fn is_loaded() -> Bool {
  if Process.is_used() { return true }

  fate = Process.fate_alone(Fs.read.calls.size - 1)
  if fate == Fate.load_fails { die() }
  fate != Fate.load_hangs or tasks.sleep(24h) is :woke
}

fn die() {
  Process.end()
  panic("the process died")
}

// Writes the scripts s0, s1 and so on, and returns their names. One with no fates has a mistake.
fn write_suite(plan: [Fates?]) -> List<Text> {
  var names = List<Text>(), text = "task t 1\nmutex m\nlock t m\n"
  for index, fates in plan {
    names.push("s{index}")
    write_script(names[index], if fates is none { "lock t m" } else { text })
    text.add("mutex m{index}\n")
  }

  names
}

// Runs a suite, and compares its whole report and each of its runs with a plain model's.
fn expect_fair_report(plan: [Fates?], keep_going: Bool) {
  sim.allow_panics(3 * plan.size)
  names = write_suite(plan)

  var details = "", rows: List<List<Text>> = [["script", "result", "detail"]]
  var runs = List<(Int, Int)>(), process = List<Text>(), has_died = false
  for index, name in names {
    fates = plan[index] else {
      details.add("{name}: rejected: line 1: unknown task t\n\n")
      rows.push([name, "rejected", "line 1: unknown task t"])
      continue
    }

    shown = if has_died {
      Fate.dies_in_start
    } else if process.is_empty() {
      fates.alone.as_seen(keep_going)
    } else {
      fates.after_others.as_seen(keep_going)
    }

    var latest = shown, detail: Text = shown.detail
    if not has_died and shown.detail != not_loaded { runs.push((index, process.size)) }
    details.add(shown.details(name))
    if (shown.result == "crash" or shown == :no_scheduler) and not process.is_empty() {
      latest = fates.alone.as_seen(keep_going)
      if latest.detail != not_loaded { runs.push((index, 0)) }
      if (latest.result, latest.detail) != (shown.result, shown.detail) {
        several = "{process.size} scripts, from {process[0]} to {process[process.size - 1]}"
        details.add("  before it, that process ran ")
        details.add(if process.size == 1 { process[0] } else { several })
        details.add("\n  on its own: {latest.result}, {latest.detail}\n")
        detail.add(" (on its own: {latest.result})")
      }

      process = []
    }

    if shown.result != "pass" { details.add("\n") }
    rows.push([name, shown.result, detail])
    process = if latest.spares_process { process + [name] } else { [] }
    has_died = latest == :passes_then_dies
  }

  [passed, mismatched, crashed, rejected] = ["pass", "mismatch", "crash", "rejected"].map(
    result => rows.count(row => row[1] == result)
  ) else panic("there are four results")
  totals = "{passed} passed, {mismatched} mismatched, {crashed} crashed, {rejected} rejected"

  option = if keep_going { "--keep-going" } else { "" }
  with Process = FakeProcess { plan } {
    with Kernel = FatedKernel {} {
      expect exit_code_of("{option} {names.join(" ")}")
        == if rejected > 0 { 2 } else if passed < plan.size { 1 } else { 0 }
    }

    expect Stdout.out == "{details}{unicode.format_table(rows, [])}\n{totals}\n"
    expect Process.runs == runs
  }
}

type Plan = List<Fates?> where 1 <= it.size <= 12

test "in any suite, a crash or a refusal stands, and is explained if the script does otherwise alone" (
  plan: Plan,
) {
  expect_fair_report(plan, keep_going: each(false, true))
}

// The last script shows what the harness takes its process to have run.
test "every first run is reported rightly with every second run, and the suite goes on" {
  sound = Fates { alone: :passes, after_others: :passes }
  tried = Fates {
    alone: each(Fate.all),
    after_others: each(Fate.all.filter(fate => fate.detail != not_loaded)),
  }

  victim = Fates { alone: :passes, after_others: :dies_in_start }
  expect_fair_report([sound, none, sound, tried, victim], keep_going: each(false, true))
}

test "a script is rejected only while the library can't be loaded, and no death is dropped for that" {
  earlier = each(Fate.all.filter(fate => not fate.spares_process) + [Fate.passes_then_dies])
  unloaded = Fates { alone: each(Fate.load_fails, Fate.load_hangs), after_others: :passes }
  sound = Fates { alone: :passes, after_others: :passes }
  plan: List<Fates?> = [Fates { alone: earlier, after_others: :passes }, unloaded, unloaded, sound]
  expect_fair_report(plan, keep_going: true)
}

test "a crash is shown even if its second run never ends" {
  sim.allow_panics(1)
  plan: List<Fates?> = [
    Fates { alone: :passes, after_others: :passes },
    Fates { alone: :hangs_in_lock, after_others: :dies_in_start },
  ]
  command = "--timeout 12h {write_suite(plan).join(" ")}"
  with Process = FakeProcess { plan } {
    with Kernel = FatedKernel {} {
      _ = tasks.race(
        () => exit_code_of(command),
        () => {
          _ = tasks.sleep(1h)
          expect Process.runs == [(0, 0), (1, 1), (1, 0)]
          expect Stdout.out == "s1: crash at setup\n  the library's process died\n"
        },
      )
    }
  }
}
