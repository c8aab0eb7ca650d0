// These tests run main on a fake disk, with the sample kernel's real C code. They cover the command
// line, and how scripts are read or rejected. Those in tests/ run main by the helpers here.
import system { FakeDisk, FakeEnv, FakeLog, FakeStdout }
import ./kernel { Kernel, Scheduler }
import ./tests/scripts { calm, cast, knot, pair }

const suite = embed "../suite/"

pub fn disk_with_suite() -> FakeDisk {
  var disk = FakeDisk.new()
  for (name, bytes) in suite { disk.files[name] = bytes }
  disk
}

with Env = FakeEnv.new(),
  Fs, Disk = disk_with_suite(),
  Log = FakeLog.new(),
  Stdout, Console = FakeStdout.new()

pub fn exit_code_of(command: Str) -> u8 {
  Env.arguments = command.words().map(word => "{word}")
  main()
}

// A name stands for one script, so a test can't replace one of the suite's.
pub fn write_script(name: Str, contents: [u8]) {
  expect not Fs.files.has(name)
  Fs.files[name] = contents
}

const typo = "task t 1\nmutex m\nlock t m\nunlock t \x1b[2Jn\n"

test "an unknown name on the last line keeps the whole script from the library" {
  write_script("typo", typo)
  expect exit_code_of("typo") == 2
  expect Stdout.out.starts_with("typo: rejected: line 4: unknown mutex \u{fffd}[2Jn\n")
  expect Kernel.start never called and Kernel.lock never called
}

test "a script whose lines end in a bare CR is run, and not taken for one long comment" {
  write_script("cr", Fs.files["chain.tasks"].replace("\n", "\r"))
  expect exit_code_of("--build shallow-boost cr") == 1
  expect Stdout.out.starts_with("cr: mismatch at step 4 (line 11: lock high b)\n")
}

test "a step is shown plainly, whatever its script's line ends, spaces and names" {
  declarations = "# ends of three kinds\rtask t#1 2\r\ntask T#1 9 # another task\nmutex t#1\r\r"
  write_script("odd.tasks", declarations + "\tlock  t#1 t#1\rlock T#1 t#1\r\npriority t#1 +07")
  expect exit_code_of("--build blind-priority odd.tasks") == 1
  expect Stdout.out == """
    odd.tasks: mismatch at step 3 (line 8: priority t#1 7)
      t#1: expected 9, but the library reports 7
        T#1 (base 9) is blocked on t#1, held by t#1

    script     result    detail
    odd.tasks  mismatch  differs at step 3

    0 passed, 1 mismatched, 0 crashed, 0 rejected

    """
}

test "each script that's rejected is told its own reason" {
  write_script("blocked.tasks", cast + "lock low a\nlock high a\nlock high b\n")
  write_script(
    "behind.tasks",
    cast + "lock low a\nlock mid b\nlock low b\nlock mid a\nlock high a\nlock high b\n",
  )
  write_script("thief.tasks", cast + "lock low a\nunlock mid a\n")
  write_script("twice.tasks", cast + "task mid 6\nlock low a\n")
  write_script("below.tasks", "task idle 0\n" + calm)
  write_script("calm.tasks", calm)
  files = "blocked.tasks behind.tasks thief.tasks twice.tasks below.tasks calm.tasks"
  expect exit_code_of("--build correct --min-priority 1 --max-priority 9 {files}") == 2
  expect Stdout.out == """
    blocked.tasks: rejected: line 8: high can't run, as it's blocked on a

    behind.tasks: rejected: line 11: high can't run, as it's blocked on a by the deadlock at line 9

    thief.tasks: rejected: line 7: mid doesn't hold a

    twice.tasks: rejected: line 6: there's already a task named mid

    below.tasks: rejected: line 1: the priority 0 isn't a whole number from 1 to 9

    script         result    detail
    blocked.tasks  rejected  line 8: high can't run, as it's blocked on a
    behind.tasks   rejected  line 11: high can't run, as it's blocked on a by the deadlock at line 9
    thief.tasks    rejected  line 7: mid doesn't hold a
    twice.tasks    rejected  line 6: there's already a task named mid
    below.tasks    rejected  line 1: the priority 0 isn't a whole number from 1 to 9
    calm.tasks     pass      4 steps

    1 passed, 0 mismatched, 0 crashed, 5 rejected

    """
}

test "a script that goes on to unlock after its deadlock is told of the deadlock" {
  write_script(
    "crossed",
    "task left 2\ntask right 4\nmutex a\nmutex b\n"
      + "lock left a\nlock right b\nlock left b\nlock right a\n"
      + "unlock left b\nunlock left a\nunlock right a\nunlock right b\n",
  )
  expect exit_code_of("crossed") == 2 and Kernel.start never called
  expect Stdout.out.starts_with(
    "crossed: rejected: line 9: left can't run, as it's blocked on b by the deadlock at line 8\n"
  )
}

test "a script with an impossible timeout or priority never reaches the library" {
  write_script("other.tasks", cast + "lock low a\nlock high a\ntimeout high b\n")
  write_script("served.tasks", cast + "lock low a\nlock high a\nunlock low a\ntimeout high a\n")
  write_script("range.tasks", cast + "priority low 256\n")
  write_script("ghost.tasks", cast + "priority ghost 256\n")
  write_script("short.tasks", cast + "lock low a\nlock high a\ntimeout high\n")
  write_script(
    "stuck.tasks",
    knot + "timeout left b\nlock left b\npriority right 7\nunlock right b\n",
  )
  files = "other.tasks served.tasks range.tasks ghost.tasks short.tasks stuck.tasks"
  expect exit_code_of("--build correct {files}") == 2 and Kernel.start never called

  statements = "task NAME PRIORITY, mutex NAME, lock TASK MUTEX, unlock TASK MUTEX, "
    + "timeout TASK MUTEX or priority TASK PRIORITY"
  expect Stdout.out == """
    other.tasks: rejected: line 8: high isn't waiting for b

    served.tasks: rejected: line 9: high isn't waiting for a

    range.tasks: rejected: line 6: the priority 256 isn't a whole number from 0 to 255

    ghost.tasks: rejected: line 6: unknown task ghost

    short.tasks: rejected: line 8: expected {statements}

    stuck.tasks: rejected: line 13: right can't run, as it's blocked on a by the deadlock at line 11

    script        result    detail
    other.tasks   rejected  line 8: high isn't waiting for b
    served.tasks  rejected  line 9: high isn't waiting for a
    range.tasks   rejected  line 6: the priority 256 isn't a whole number from 0 to 255
    ghost.tasks   rejected  line 6: unknown task ghost
    short.tasks   rejected  line 8: expected {statements}
    stuck.tasks   rejected  line 13: right can't run, as it's blocked on a by the deadlock at line 11

    0 passed, 0 mismatched, 0 crashed, 6 rejected

    """
}

test "a script with no steps is rejected, and vouches for no kernel" {
  names = "task low 1\ntask high 9\nmutex a\nmutex b\n"
  write_script("empty.tasks", "")
  write_script("notes.tasks", "# to be written\n\n")
  write_script("names.tasks", names)
  write_script("twice.tasks", names + "mutex a\n")
  write_script("three.tasks", "task low 1\ntask mid 5\ntask high 9\nmutex a\nlock low a\n")
  files = "empty.tasks notes.tasks names.tasks twice.tasks three.tasks"
  expect exit_code_of("--build {each("shallow-boost", "create-crash")} {files}") == 2
  expect Kernel.start.calls.size == 1
  expect Stdout.out == """
    empty.tasks: rejected: it has no steps

    notes.tasks: rejected: it has no steps

    names.tasks: rejected: it has no steps

    twice.tasks: rejected: line 5: there's already a mutex named a

    script       result    detail
    empty.tasks  rejected  it has no steps
    notes.tasks  rejected  it has no steps
    names.tasks  rejected  it has no steps
    twice.tasks  rejected  line 5: there's already a mutex named a
    three.tasks  pass      1 step

    1 passed, 0 mismatched, 0 crashed, 4 rejected

    """
}

test "a script that's rejected doesn't stop the others" {
  write_script("typo", typo)
  write_script("binary", [0xff])
  expect exit_code_of("{each("typo", "missing", "binary")} chain.tasks") == 2
  expect Stdout.out.ends_with("1 passed, 0 mismatched, 0 crashed, 1 rejected\n")
}

// It narrows the range for a process's first script, so that the sample kernel refuses that one.
type RefusesFirst {}

RefusesFirst is Kernel {
  forward builds,
    end_process,
    open,
    load,
    lock,
    unlock,
    timeout,
    set_base,
    reading,
    last_reading,
    stop

  fn start(
    self,
    scheduler: Scheduler,
    lowest: Priority,
    highest: Priority,
    bases: [Priority],
    mutex_count: Size,
    is_reused: Bool,
  ) -> Kernel.start {
    scheduler.start(lowest, if is_reused { highest } else { lowest }, bases, mutex_count, is_reused)
  }
}

test "a script that the library has no scheduler for is rejected" with Kernel = RefusesFirst {} {
  expect exit_code_of("chain.tasks nested.tasks") == 2
  expect Stdout.out.starts_with("chain.tasks: rejected: the library couldn't make a scheduler")
  expect Stdout.out.ends_with("1 passed, 0 mismatched, 0 crashed, 1 rejected\n")
}

test "the priority range is the kernel's" {
  expect exit_code_of("--min-priority -4 --max-priority 8 chain.tasks") == 2
  expect Stdout.out.contains("line 4: the priority 9 isn't a whole number from -4 to 8")
}

test "the library is given the priority range" {
  (options, lowest, highest) = each(("", 0, 255), ("--min-priority -4 --max-priority 9", -4, 9))
  expect exit_code_of("{options} chain.tasks") == 0
  expect Kernel.start(lowest: lowest, highest: highest) called
}

test "a script can use the whole of the widest range" {
  extremes = "priority high -2147483648\npriority high 2147483647\n"
  write_script(
    "wide.tasks",
    pair + "priority high 70000\npriority low -300\n{extremes}unlock low a\n",
  )
  range = "--min-priority=-2147483648 --max-priority 2147483647"
  expect exit_code_of("--build correct {range} wide.tasks") == 0
  expect Stdout.out == """
    script      result  detail
    wide.tasks  pass    7 steps

    1 passed, 0 mismatched, 0 crashed, 0 rejected

    """
}

test "a wrong command line runs nothing" {
  command = each(
    "",
    "--build nightly chain.tasks",
    "--min-priority 9 --max-priority 1 chain.tasks",
    "--max-priority 2147483648 chain.tasks",
    "--timeout 0s chain.tasks",
    "--keep-going=yes chain.tasks",
  )
  expect exit_code_of(command) == 2 and Stdout.out == "" and Kernel.start never called
}

test "an unknown build is told the library's builds, in order" {
  expect exit_code_of("--build nightly chain.tasks") == 2 and Stdout.out == ""

  builds = "correct, shallow-boost, drop-to-base, sticky-boost, unlock-crash, destroy-crash, "
    + "read-crash, cycle-hang, wild-priority, create-crash, create-hang, read-hang, destroy-hang, "
    + "unlock-exit, late-crash, stale-boost, blind-priority, last-come, unlock-term, "
    + "unlock-interrupt, pool-leak"
  expect Log.lines.any(line => line.contains("the library's builds are {builds}"))
}
