// These tests run the sample kernel's real C code.
import sim
import tasks
import ./comparison { Difference, Holder, WrongHolder }
import ./driver { History }
import ./inheritance { Priority, TaskId }
import ./kernel { Kernel, Scheduler, no_holder }
import ./model { Action, MutexId }
import ./script { PriorityRange }

const cast = "task low 1\ntask mid 5\ntask high 9\nmutex a\nmutex b\n"
const chain = "lock low a\nlock mid b\nlock mid a\nlock high b\nunlock low a\nunlock mid b"
const nested = "lock low a\nlock low b\nlock mid a\nlock high b\nunlock low b\nunlock low a"
const cycle = "lock low a\nlock mid b\nlock low b\nlock mid a\nlock high a"

fn parsed(text: Str) -> Script {
  Script.parse(text, PriorityRange { lowest: 0, highest: 255 })
}

fn run_on(build: Str, steps: Str, keep_going: Bool = false) -> Findings {
  run_alone(build, parsed(cast + steps), keep_going)
}

fn run_alone(build: Str, script: Script, keep_going: Bool = false) -> Findings {
  var driver = Driver.open(build, 1m)
  run(edit driver, "s", script, keep_going)
}

fn Findings.stages(self) -> List<Stage> { @mismatches.map(mismatch => mismatch.stage) }

test "a correct kernel has no findings" {
  expect run_on("correct", each("lock low a", chain, nested)) == Findings {}
}

test "the correct kernel settles a long cycle, whichever of its tasks changes" {
  ring = "mutex c\nlock low a\nlock mid b\nlock high c\nlock low b\nlock mid c\nlock high a\n"
  task = each("low", "mid", "high")
  findings = run_on("correct", "{ring}priority {task} 12\npriority {task} 0")
  expect findings.mismatches == [] and findings.crash is none and findings.deadlocks.size == 1
}

test "a kernel is only asked for a timeout or a priority change by a script that has one" {
  _ = run_on("correct", each(chain, nested, cycle))
  expect Kernel.timeout never called and Kernel.set_base never called
}

test "a boost that stops short is explained by the whole chain" {
  links: List<Link> = [
    Link { waiter: 2, base: 9, mutex: 1, holder: 1 },
    Link { waiter: 1, base: 5, mutex: 0, holder: 0 },
  ]
  expect run_on("shallow-boost", chain).mismatches == [
    Mismatch {
      stage: :step(3),
      differences: [Difference { task: 0, expected: 9, reported: 5, chain: links }],
    },
  ]

  expect Kernel.lock.calls.size == 4 and Kernel.unlock.calls.size == 0
}

test "a residual priority that's too low or too high is a mismatch" {
  (build, reported) = each(("drop-to-base", 1), ("sticky-boost", 9))
  links: List<Link> = [Link { waiter: 1, base: 5, mutex: 0, holder: 0 }]
  expect run_on(build, nested).mismatches == [
    Mismatch {
      stage: :step(4),
      differences: [Difference { task: 0, expected: 5, reported, chain: links }],
    },
  ]
}

const chain_readings: List<Reading> = [
  Reading { priorities: [1, 5, 9], holders: [no_holder, no_holder] },
  Reading { priorities: [1, 5, 9], holders: [0, no_holder] },
  Reading { priorities: [1, 5, 9], holders: [0, 1] },
  Reading { priorities: [5, 5, 9], holders: [0, 1] },
  Reading { priorities: [9, 9, 9], holders: [0, 1] },
  Reading { priorities: [1, 9, 9], holders: [1, 1] },
  Reading { priorities: [1, 5, 9], holders: [1, 2] },
]

// Gives the right readings for the first steps of `chain`, and returns the one that's due next.
fn read_rightly(count: Size) -> Reading {
  for reading in chain_readings[..count] { Kernel.reading.answer_next(:ok(reading)) }
  chain_readings[count]
}

fn stage_after(steps: Size) -> Stage {
  if steps == 0 { :setup } else { :step(steps - 1) }
}

test "a wrong priority is found wherever it first comes, from the setup to the last step" {
  wrong_at = each(0..7)
  right = read_rightly(wrong_at)
  Kernel.reading.answer_next(:ok(Reading { ..right, priorities: [0, right.priorities[1], 8] }))

  [mismatch] = run_on("correct", chain).mismatches else panic("there should be one mismatch")
  expect mismatch.stage == stage_after(wrong_at)
  expect mismatch.differences.map(difference => difference.task) == [0, 2]
  expect mismatch.wrong_holders == []
}

test "a wrong holder is found wherever it first comes, and no step is sent after it" {
  wrong_at = each(0..7)
  mutex = each(0, 1)
  (number, reported) = each((no_holder, Holder.free), (0, Holder.task(0)), (2, Holder.task(2)))
  var reading = read_rightly(wrong_at)
  right = replace(edit reading.holders[mutex], number)
  if right == number { return }
  Kernel.reading.answer_next(:ok(reading))

  expected: Holder = if right == no_holder { :free } else { :task(right) }
  expect run_on("correct", chain) == Findings {
    mismatches: [
      Mismatch {
        stage: stage_after(wrong_at),
        wrong_holders: [WrongHolder { mutex, expected, reported }],
      },
    ],
  }

  expect Kernel.lock.calls.size + Kernel.unlock.calls.size == wrong_at and Kernel.stop called
}

// Gives the first readings of `chain`, with high's priority wrong in each choice of them. Returns
// the mismatches that they should give.
fn read_unevenly(count: Size) -> List<Mismatch> {
  var mismatches = List<Mismatch>()
  for steps, right in chain_readings[..count] {
    var reading = copy right
    if each(false, true) {
      reading.priorities[2] = 20 + steps
      difference = Difference { task: 2, expected: 9, reported: 20 + steps, chain: [] }
      mismatches.push(Mismatch { stage: stage_after(steps), differences: [difference] })
    }

    Kernel.reading.answer_next(:ok(reading))
  }

  mismatches
}

test "a script that keeps going has a mismatch for just the readings that differed" {
  mismatches = read_unevenly(7)
  expect run_on("correct", chain, keep_going: true) == Findings { mismatches }
  expect Kernel.lock.calls.size == 4 and Kernel.unlock.calls.size == 2 and Kernel.stop called
}

test "a wrong holder ends a script that keeps going, whatever the priorities" {
  wrong_at = each(0..7)
  earlier = read_unevenly(wrong_at)
  var reading = chain_readings[wrong_at]
  reading.holders[0] = 2
  reading.priorities[2] = each(9, 8)
  Kernel.reading.answer_next(:ok(reading))

  findings = run_on("correct", chain, keep_going: true)
  expect findings.stages() == earlier.map(mismatch => mismatch.stage) + [stage_after(wrong_at)]
  expect Kernel.lock.calls.size + Kernel.unlock.calls.size == wrong_at and Kernel.stop called
}

test "a kernel that only goes wrong late in a long script is caught there" {
  findings = run_on("shallow-boost", "lock low a\nunlock low a\n".repeat(150) + chain)
  expect findings.stages() == [Stage.step(303)]
  expect Kernel.reading.calls.size == 305
}

test "a deadlock is reported once, and the script goes on" {
  links: List<Link> = [
    Link { waiter: 1, base: 5, mutex: 0, holder: 0 },
    Link { waiter: 0, base: 1, mutex: 1, holder: 1 },
  ]
  expect run_on("correct", cycle)
    == Findings { deadlocks: [Deadlock { stage: :step(3), cycle: links }] }
  expect Kernel.lock.calls.size == 5
}

// A real crash ends a test, so these providers panic in its place, and pass the other calls on to
// the library. The scripts in test/ have the real crashes and hangs.
type DiesInUnlock {}

DiesInUnlock is Kernel {
  forward builds,
    end_process,
    open,
    load,
    start,
    lock,
    reading,
    last_reading,
    stop,
    timeout,
    set_base

  fn unlock(self, _scheduler: Scheduler, _task: TaskId, _mutex: MutexId) -> Kernel.unlock {
    panic("the process died")
  }
}

type DiesInStop {}

DiesInStop is Kernel {
  forward builds,
    end_process,
    open,
    load,
    start,
    lock,
    unlock,
    reading,
    last_reading,
    timeout,
    set_base

  fn stop(self, _scheduler: Scheduler) -> Kernel.stop { panic("the process died") }
}

type HangsInLock {}

HangsInLock is Kernel {
  forward builds, open, load, start, unlock, reading, last_reading, stop, timeout, set_base

  fn end_process(self) { panic("the process died") }

  fn lock(self, _scheduler: Scheduler, _task: TaskId, _mutex: MutexId) -> Kernel.lock {
    _ = tasks.sleep(24h)
    :canceled
  }
}

test "a crash is recorded at its step, and the next script starts afresh"
    with Kernel = DiesInUnlock {} {
  sim.allow_panics(1)
  var driver = Driver.open("correct", 1m)
  expect run(edit driver, "crashes", parsed(cast + nested))
    == Findings { crash: Crash { stage: :step(4), fault: :died } }
  expect run(edit driver, "next", parsed(cast + "lock high a")) == Findings {}
  expect driver.history == History { count: 1, first: "next", last: "next" }
}

test "a crash at a step doesn't hide the mismatches before it" with Kernel = DiesInUnlock {} {
  sim.allow_panics(1)
  mismatches = read_unevenly(5)
  expect run_on("correct", chain, keep_going: true)
    == Findings { mismatches, crash: Crash { stage: :step(4), fault: :died } }
}

test "a crash in the teardown belongs to the script that has just run" with Kernel = DiesInStop {} {
  sim.allow_panics(1)
  expect run_on("correct", nested) == Findings { crash: Crash { stage: :teardown, fault: :died } }
}

test "a crash in the teardown doesn't hide the mismatch before it" with Kernel = DiesInStop {} {
  sim.allow_panics(1)
  findings = run_on("drop-to-base", nested)
  expect findings.stages() == [Stage.step(4)] and findings.crash?.stage == Stage.teardown
}

test "a kernel that doesn't answer has its process ended" with Kernel = HangsInLock {} {
  sim.allow_panics(1)
  expect run_on("correct", chain) == Findings { crash: Crash { stage: :step(0), fault: :hung } }
  expect Kernel.end_process called
}

type DiesInEndProcess {}

DiesInEndProcess is Kernel {
  forward builds, open, load, start, lock, unlock, reading, last_reading, stop, timeout, set_base

  fn end_process(self) { panic("the process died") }
}

test "a garbled answer is a crash" with Kernel = DiesInEndProcess {} {
  sim.allow_panics(1)
  Kernel.start.answer_next(:malformed)
  expect run_on("correct", chain) == Findings { crash: Crash { stage: :setup, fault: :garbled } }
}

// This is for the tests in which the harness gives up on a process, since ending the real one would
// end the test.
type IgnoresEndProcess {}

IgnoresEndProcess is Kernel {
  forward builds, open, load, start, lock, unlock, reading, last_reading, stop, timeout, set_base

  fn end_process(self) {}
}

test "a priority outside the range is a mismatch, and its process isn't used again"
    with Kernel = IgnoresEndProcess {} {
  sim.allow_panics(1)
  difference = Difference { task: 0, expected: 1, reported: -2_147_483_648, chain: [] }
  var driver = Driver.open("wild-priority", 1m)
  expect run(edit driver, "s", parsed(cast + nested))
    == Findings { mismatches: [Mismatch { stage: :step(5), differences: [difference] }] }
  expect driver.history is none and Kernel.end_process called and Kernel.stop never called
}

test "a garbled answer to any later call is a crash at that stage"
    with Kernel = IgnoresEndProcess {} {
  stage = each(Stage.setup, Stage.step(0), Stage.step(4), Stage.teardown)
  match stage {
    :setup => Kernel.reading.answer_next(:malformed)
    :step(0) => Kernel.lock.answer_next(:malformed)
    :step(_) => Kernel.unlock.answer_next(:malformed)
    :teardown => Kernel.stop.answer_next(:malformed)
  }

  expect run_on("correct", chain) == Findings { crash: Crash { stage, fault: :garbled } }
  expect Kernel.end_process.calls.size == 1
}

test "a garbled answer to a timeout or a priority change is a crash at that step"
    with Kernel = IgnoresEndProcess {} {
  Kernel.timeout.answer_next(:malformed)
  Kernel.set_base.answer_next(:malformed)
  expect run_on("correct", "lock low a\nlock high a\n{each("timeout high a", "priority high 3")}")
    == Findings { crash: Crash { stage: :step(2), fault: :garbled } }
}

test "a reading with too few or too many tasks or mutexes is a crash"
    with Kernel = IgnoresEndProcess {} {
  (task_count, mutex_count) = each((0, 2), (2, 2), (4, 2), (3, 0), (3, 1), (3, 3))
  Kernel.reading.answer_next(:ok(Reading {
    priorities: List.filled(task_count, Priority(1)),
    holders: List.filled(mutex_count, no_holder),
  }))

  expect run_on("correct", chain) == Findings { crash: Crash { stage: :setup, fault: :garbled } }
  expect Kernel.end_process called
}

// This kernel's first reading breaks the guarded claim.
type ReadsWildly { wild: Reading }

ReadsWildly is Kernel {
  forward builds, open, load, start, lock, unlock, stop, timeout, set_base

  fn end_process(self) {}

  fn reading(self, _scheduler: Scheduler, _lowest: Priority, _highest: Priority) -> Kernel.reading {
    panic("the reading broke the guarded claim")
  }

  fn last_reading(self, _scheduler: Scheduler) -> Kernel.last_reading { :ok(@wild) }
}

// A kernel has overwritten one of the glue's counts, so the reading runs on into other memory.
test "a reading that's both too long and out of range has its process ended" {
  sim.allow_panics(1)
  wild = each(
    Reading { priorities: [1, 5, 9, -77], holders: [no_holder, no_holder] },
    Reading { priorities: [1, 5, 9], holders: [no_holder, no_holder, -77] },
  )
  with Kernel = ReadsWildly { wild } {
    expect run_on("correct", chain) == Findings { crash: Crash { stage: :setup, fault: :garbled } }
    expect Kernel.end_process called
  }
}

test "an unknown holder is a mismatch, and its process isn't used again" {
  sim.allow_panics(1)
  wild = Reading { priorities: [1, 5, 9], holders: [2, each(3, -2, Int.max_value())] }
  wrong_holders: List<WrongHolder> = [
    WrongHolder { mutex: 0, expected: :free, reported: :task(2) },
    WrongHolder { mutex: 1, expected: :free, reported: :unknown },
  ]
  with Kernel = ReadsWildly { wild } {
    var driver = Driver.open("correct", 1m)
    expect run(edit driver, "s", parsed(cast + chain))
      == Findings { mismatches: [Mismatch { stage: :setup, wrong_holders }] }
    expect driver.history is none
    expect Kernel.end_process called and Kernel.lock never called and Kernel.stop never called
  }
}

test "both ends of the range are in it" {
  expect run_on("correct", "task idle 0\ntask top 255\nlock low a\nlock top a") == Findings {}
}

type FewPriorities = Int where 0 <= it <= 3
type FewTasks = Int where 0 <= it < 6
type FewMutexes = Int where 0 <= it < 4
type Verb = lock | unlock | timeout | priority
data Draw { verb: Verb, task: FewTasks, mutex: FewMutexes, base: FewPriorities }

// Makes a script of the drawn steps that can be taken.
fn drawn_script(bases: [FewPriorities; 6], draws: [Draw]) -> Script {
  var text = "mutex m0\nmutex m1\nmutex m2\nmutex m3\n"
  for task, base in bases { text.add("task t{task} {base}\n") }

  // A script needs a step. This one has a task and a mutex of its own, so it blocks no other.
  text.add("task spare 0\nmutex spare\nlock spare spare\n")

  var model = parsed(text).starting_model()
  for draw in draws {
    awaited = model.waits[draw.task]?.mutex else draw.mutex
    (action, task, operand) = match draw.verb {
      :lock => (Action.lock(draw.mutex), Size(draw.task), "m{draw.mutex}")
      :unlock =>
        (Action.unlock(draw.mutex), model.holders[draw.mutex] else draw.task, "m{draw.mutex}")
      :timeout => (Action.timeout(awaited), Size(draw.task), "m{awaited}")
      :priority => (Action.priority(draw.base), Size(draw.task), "{draw.base}")
    }

    model.apply(action, task) catch _ { continue }
    text.add("{draw.verb.name} t{task} {operand}\n")
  }

  parsed(text)
}

test "the correct kernel passes any script, and a task is reported each time that it's deadlocked" (
  bases: [FewPriorities; 6],
  draws: List<Draw>,
) {
  script = drawn_script(bases, draws)
  findings = run_alone("correct", script)
  expect findings.mismatches == [] and findings.crash is none

  var model = script.starting_model()
  for index, step in script.steps {
    were_deadlocked = List.filled_by(6, task => model.deadlock_of(task) is not none)
    model.apply(step.action, step.task)
    links = findings.deadlocks.flat_map(it => if it.stage == :step(index) { it.cycle } else { [] })
    for task, was_deadlocked in were_deadlocked {
      expect links.count(link => link.waiter == task)
        == if was_deadlocked or model.deadlock_of(task) is none { 0 } else { 1 }
    }
  }
}

test "a build only goes wrong at the kind of step that has its bug" (
  bases: [FewPriorities; 6],
  draws: List<Draw>,
) {
  (build, verb) = each(
    ("shallow-boost", Verb.lock),
    ("drop-to-base", Verb.unlock),
    ("sticky-boost", Verb.unlock),
    ("stale-boost", Verb.timeout),
    ("blind-priority", Verb.priority),
    ("last-come", Verb.unlock),
  )
  script = drawn_script(bases, draws)
  findings = run_alone(build, script)
  expect findings.crash is none

  mismatch = findings.mismatches.first() else return
  expect mismatch.wrong_holders.size == if build == "last-come" { 1 } else { 0 }
  expect mismatch.stage is :step(index)
    and verb == match script.steps[index].action {
      :lock(_) => Verb.lock
      :unlock(_) => Verb.unlock
      :timeout(_) => Verb.timeout
      :priority(_) => Verb.priority
    }
}

test "keeping going only adds to what's found, and misses no reading that differs" (
  bases: [FewPriorities; 6],
  draws: List<Draw>,
) {
  build = each("shallow-boost", "drop-to-base", "sticky-boost", "stale-boost", "blind-priority")
  script = drawn_script(bases, draws)
  var driver = Driver.open(build, 1m)
  findings = run(edit driver, "s", script, keep_going: true)
  expect findings.crash is none

  // The script is replayed against the readings that the library gave.
  var model = script.starting_model(), stages = List<Stage>(), has_wrong_holder = false
  for steps, call in Kernel.reading.calls {
    expect not has_wrong_holder
    if steps > 0 {
      model.apply(script.steps[steps - 1].action, script.steps[steps - 1].task)
    }

    some(:ok(reading)) = call.result else panic("each reading was answered")
    has_wrong_holder = reading.holders != model.holders.map(holder => holder else no_holder)
    if has_wrong_holder or reading.priorities != model.standings.map(it => it.priority) {
      stages.push(stage_after(steps))
    }
  }

  expect findings.stages() == stages
  expect has_wrong_holder or Kernel.reading.calls.size == script.steps.size + 1
  expect run(edit driver, "s", script).mismatches == findings.mismatches.first_items(1)
}
