// Runs one script on both the library and the model, and compares them after every step.
import ./driver { Driver, Fault, NoScheduler, OutOfRange, is_extended, is_left_by_run }
import ./inheritance { Priority, TaskId }
import ./kernel { Reading, no_holder }
import ./model { Link, Model, MutexId }
import ./script { Script }

// A step is named by its index in the script's steps.
pub type Stage = setup | step(Size) | teardown

pub fn Stage.is_before(self, other: Stage) -> Bool {
  match (self, other) {
    (:teardown, _) | (_, :setup) => false
    (:step(index), :step(other_index)) => index < other_index
    else => true
  }
}

// `chain` explains the expected priority. It's empty if that's the task's base priority.
pub data Difference { task: TaskId, expected: Priority, reported: Priority, chain: List<Link> }

pub type Holder = free | task(TaskId) | unknown
pub data WrongHolder { mutex: MutexId, expected: Holder, reported: Holder }

pub data Mismatch {
  stage: Stage,
  differences: List<Difference> = [],
  wrong_holders: List<WrongHolder> = [],
}

pub data Deadlock { stage: Stage, cycle: List<Link> }
pub data Crash { stage: Stage, fault: Fault }

// Each list is in the order of its stages. A crash comes after all that's in them.
pub data Findings {
  deadlocks: List<Deadlock> = [],
  mismatches: List<Mismatch> = [],
  crash: Crash? = none,
}

// With `keep_going`, a wrong priority doesn't end the script.
pub fn run(edit driver: Driver, name: Str, script: Script, keep_going: Bool = false) -> Findings {
  // The library is started, and read. Then each step is sent in order, and followed by one reading.
  claim before Driver.start(starter, started_name, started) {
    starter.history == old driver.history
      and started_name == name
      and started == script
      and Driver.start never called
  }

  claim before Driver.reading(_, read) {
    read == script and Driver.start returned _ and Driver.reading.calls.size == steps_sent()
  }

  claim before Driver.send(_, sent, index) {
    sent == script
      and index == steps_sent()
      and went_on_until(script, keep_going, index + 1)
      and Driver.reading.calls.size == index + 1
  }

  // **No impossible timeout.** One is only sent for a wait that the steps before it have left.
  claim before Driver.send(_, _, index) {
    if script.steps[index].action is :timeout(mutex) {
      script.model_after(index).waits_for(script.steps[index].task, mutex)
    }
  }

  // **A pass.** Every step was sent, and every reading agreed with the model.
  claim if succeeds and result.mismatches.is_empty() and result.crash is none {
    steps_sent() == script.steps.size
      and agreed_until(script, script.steps.size + 1)
      and Driver.stop returned _
  }

  // **Mismatches.** Each reading that differed has one, even if a crash comes after it. They're in
  // order, and no other reading has one.
  claim if succeeds {
    has_every_mismatch(result.mismatches, script, Driver.reading.calls.size)
  }

  claim if succeeds { are_real_mismatches(result.mismatches, script) }

  // **Keeping going.** Only a crash, or a reading that ends the script, leaves a step unsent.
  claim if succeeds and Driver.stop returned _ {
    steps_sent() == script.steps.size
      or (Driver.reading.calls[steps_sent()].result is some(reading)
        and not can_go_on(script.model_after(steps_sent()), reading, keep_going))
  }

  claim if succeeds and not keep_going { result.mismatches.size <= 1 }

  // **Deadlocks.** Each is reported at the step that closes it, even if the library crashes there.
  claim if succeeds { has_every_deadlock(result.deadlocks, script, steps_sent()) }
  claim if succeeds { are_real_deadlocks(result.deadlocks, script, steps_sent()) }

  // **Crashes.** Each is recorded with its kind and its stage, and none is made up.
  claim fails == (Driver.start failed NoScheduler(_))
  claim if succeeds {
    if result.crash is some(crash) {
      has_failed_with(crash.fault)
        and if Driver.stop called {
          crash.stage is :teardown
        } else {
          crash.stage.is_after(steps_sent())
        }
    } else {
      Fault.all.all(fault => not has_failed_with(fault))
    }
  }

  // Only a crash, or a reading that's out of range, keeps a script from finishing its teardown.
  claim if succeeds {
    (Driver.stop returned _) == (result.crash is none and Driver.reading never failed OutOfRange(_))
  }

  claim is_left_by_run(driver.history, old driver.history, name)

  var findings = Findings {}, stage = Stage.setup, model = script.starting_model()
  play(edit driver, name, script, keep_going, edit stage, edit model, edit findings) catch failure {
    match failure {
      Fault(fault) => {
        prove Driver.reading never failed OutOfRange(_)
        prove has_every_mismatch(findings.mismatches, script, Driver.reading.calls.size)
        findings.crash = Crash { stage, fault }
      }
      OutOfRange(reading) => {
        // This reading is compared with the same model that it would have been in `play`.
        prove stage.is_after(steps_sent()) and identical(model, script.model_after(steps_sent()))
        prove Driver.reading.calls.size == steps_sent() + 1
        prove went_on_until(script, keep_going, steps_sent())
        prove has_every_mismatch(findings.mismatches, script, steps_sent())
        findings.record(
          compare(stage, model, reading.reported) else panic("the model is always in range")
        )
        prove has_one_after(findings.mismatches, steps_sent())
        prove has_every_mismatch(findings.mismatches, script, steps_sent() + 1)
      }
      NoScheduler(reason) => fail reason
    }
  }

  // A step is only sent after a reading. Without this, a mismatch's claims take a long search.
  prove steps_sent() <= Driver.reading.calls.size
  findings
}

spec fn steps_sent() -> Int { Driver.send.calls.size }

// Each of the first `count` readings agreed with the model, as it was after the steps before it.
spec fn agreed_until(script: Script, count: Int) -> Bool {
  count <= Driver.reading.calls.size and every steps in 0..count {
    Driver.reading.calls[steps].result is some(reading)
      and agrees(script.model_after(steps), reading)
  }
}

// None of the first `count` readings ended the script.
spec fn went_on_until(script: Script, keep_going: Bool, count: Int) -> Bool {
  count <= Driver.reading.calls.size and every steps in 0..count {
    Driver.reading.calls[steps].result is some(reading)
      and can_go_on(script.model_after(steps), reading, keep_going)
  }
}

spec fn can_go_on(model: Model, reading: Reading, keep_going: Bool) -> Bool {
  opaque
  if keep_going { holders_agree(model, reading.holders) } else { agrees(model, reading) }
}

// A task that one of the first `count` steps deadlocks is in a cycle that's reported at that step.
spec fn has_every_deadlock(deadlocks: [Deadlock], script: Script, count: Int) -> Bool {
  every index in 0..count {
    every task in 0..script.tasks.size {
      if is_closed_at(script, index, task) {
        any deadlock in deadlocks {
          deadlock.stage.is_after(index + 1) and any link in deadlock.cycle { link.waiter == task }
        }
      }
    }
  }
}

// Each report is of a real cycle, which its step closed. They're in order, and no step has two.
spec fn are_real_deadlocks(deadlocks: [Deadlock], script: Script, count: Int) -> Bool {
  (every deadlock in deadlocks {
    deadlock.stage is :step(index)
      and index < count
      and deadlock.cycle.first() is some(first)
      and is_closed_at(script, index, first.waiter)
      and script.model_after(index + 1).is_chain(deadlock.cycle, first.waiter, first.waiter)
  })
    and every at in 1..deadlocks.size {
      deadlocks[at - 1].stage is :step(earlier)
        and deadlocks[at].stage is :step(later)
        and earlier < later
    }
}

spec fn is_closed_at(script: Script, index: Int, task: Int) -> Bool {
  script.model_after(index + 1).is_deadlocked(task)
    and not script.model_after(index).is_deadlocked(task)
}

// Each of the first `count` readings that differed, or was out of range, has a mismatch.
spec fn has_every_mismatch(mismatches: [Mismatch], script: Script, count: Int) -> Bool {
  count <= Driver.reading.calls.size and every steps in 0..count {
    has_one_after(mismatches, steps)
      or if Driver.reading.calls[steps].result is some(reading) {
        agrees(script.model_after(steps), reading)
      } else {
        Driver.reading never failed OutOfRange(_)
      }
  }
}

spec fn has_one_after(mismatches: [Mismatch], steps: Int) -> Bool {
  opaque
  any mismatch in mismatches { mismatch.stage.is_after(steps) }
}

// Each has just the differences of the reading at its stage. They're in order, and no stage has
// two.
spec fn are_real_mismatches(mismatches: [Mismatch], script: Script) -> Bool {
  (every mismatch in mismatches {
    steps = mismatch.steps_taken()
    mismatch.stage.is_after(steps)
      and steps < Driver.reading.calls.size
      and mismatch.lists_something()
      and if Driver.reading.calls[steps].result is some(reading) {
        mismatch.is_between(script.model_after(steps), reading)
      } else {
        any Driver.reading failed OutOfRange(wild) {
          mismatch.is_between(script.model_after(steps), wild.reported)
        }
      }
  })
    and every at in 1..mismatches.size {
      mismatches[at - 1].steps_taken() < mismatches[at].steps_taken()
    }
}

spec fn Mismatch.steps_taken(self) -> Int {
  if @stage is :step(index) { index + 1 } else { 0 }
}

spec fn has_failed_with(fault: Fault) -> Bool {
  Driver.start failed Fault(fault)
    or Driver.send failed Fault(fault)
    or Driver.reading failed Fault(fault)
    or Driver.stop failed Fault(fault)
}

spec fn Stage.is_after(self, steps: Int) -> Bool {
  if steps == 0 { self is :setup } else { self is :step(index) and index == steps - 1 }
}

// If this fails, `stage` and `model` say how far it got.
fn play(
  edit driver: Driver,
  name: Str,
  script: Script,
  keep_going: Bool,
  edit stage: Stage,
  edit model: Model,
  edit findings: Findings,
) {
  proved require stage == :setup and identical(model, script.starting_model())
  proved require findings == Findings {}

  driver.start(name, script)
  findings.record(compare(stage, model, driver.reading(script)))
  for index, step in script.steps {
    invariant steps_sent() == index and Driver.reading.calls.size == index + 1
    invariant stage.is_after(steps_sent()) and identical(model, script.model_after(index))
    invariant is_extended(driver.history, old driver.history, name)
    invariant went_on_until(script, keep_going, index)
    invariant has_every_deadlock(findings.deadlocks, script, index)
    invariant are_real_deadlocks(findings.deadlocks, script, index)
    invariant has_every_mismatch(findings.mismatches, script, index + 1)
    invariant are_real_mismatches(findings.mismatches, script)
    invariant Driver.reading.calls[index].result is some(reading)
      and findings.ends_script(keep_going) == not can_go_on(model, reading, keep_going)
    invariant keep_going or findings.mismatches.size <= 1
    invariant if findings.mismatches.is_empty() { agreed_until(script, index + 1) }

    if findings.ends_script(keep_going) { break }
    prove went_on_until(script, keep_going, index + 1)

    stage = :step(index)
    model.apply(step.action, step.task) catch _ { panic("a Script was rehearsed") }

    // Only the task that has just blocked can have closed a cycle. After any other step, its
    // cycle is one that was there before.
    if step.action is :lock(_) and model.deadlock_of(step.task) is some(cycle) {
      findings.deadlocks.push(Deadlock { stage, cycle })
    }

    driver.send(script, index)
    findings.record(compare(stage, model, driver.reading(script)))
  }

  // Left until the next script began, a crash here would be blamed on that one.
  stage = :teardown
  driver.stop()
}

// A wrong holder always ends the script. The later steps were written for the model's holders, so
// one could have a task unlock a mutex that the library never gave it.
fn Findings.ends_script(self, keep_going: Bool) -> Bool {
  @mismatches.last() is some(latest) and (not keep_going or latest.wrong_holders.size > 0)
}

fn Findings.record(edit self, take mismatch: Mismatch?) {
  claim @deadlocks == old @deadlocks and @crash == old @crash
  claim if old mismatch is some(found) {
    @mismatches == old @mismatches + [found]
  } else {
    @mismatches == old @mismatches
  }

  claim every steps: Int {
    has_one_after(@mismatches, steps)
      == (has_one_after(old @mismatches, steps)
        or (old mismatch is some(found) and found.stage.is_after(steps)))
  }

  if take mismatch is some(found) { @mismatches.push(found) }
}

fn compare(stage: Stage, model: Model, reading: Reading) -> Mismatch? {
  require reading.priorities.size == model.bases.size and reading.holders.size == model.holders.size
  claim (result is none) == agrees(model, reading)
  claim if result is some(mismatch) {
    mismatch.stage == stage and mismatch.lists_something() and mismatch.is_between(model, reading)
  }

  claim holders_agree(model, reading.holders)
    == not (result is some(it) and it.wrong_holders.size > 0)

  differences = compare_priorities(model, reading.priorities)
  wrong_holders = compare_holders(model, reading.holders)
  if differences.is_empty() and wrong_holders.is_empty() { return none }
  Mismatch { stage, differences, wrong_holders }
}

fn compare_priorities(model: Model, reported: [Priority]) -> List<Difference> {
  require reported.size == model.bases.size
  claim result.is_empty() == priorities_agree(model, reported)
  claim are_differences(result, model, reported)

  var differences = List<Difference>()
  for task, priority in reported {
    expected = model.priority(task)
    if priority != expected {
      differences.push(Difference {
        task,
        expected,
        reported: priority,
        chain: model.chain_to(task),
      })
    }
  }

  differences
}

fn compare_holders(model: Model, reported: [Int]) -> List<WrongHolder> {
  require reported.size == model.holders.size
  claim result.is_empty() == holders_agree(model, reported)
  claim are_wrong_holders(result, model, reported)

  var wrong_holders = List<WrongHolder>()
  for mutex, number in reported {
    expected = model.holders[mutex] else no_holder
    if number != expected {
      wrong_holders.push(WrongHolder {
        mutex,
        expected: holder_of(expected, model.bases.size),
        reported: holder_of(number, model.bases.size),
      })
    }
  }

  wrong_holders
}

fn holder_of(number: Int, task_count: Size) -> Holder {
  if number == no_holder {
    :free
  } else if 0 <= number < task_count {
    :task(number)
  } else {
    :unknown
  }
}

spec fn agrees(model: Model, reading: Reading) -> Bool {
  opaque
  priorities_agree(model, reading.priorities) and holders_agree(model, reading.holders)
}

spec fn priorities_agree(model: Model, reported: [Priority]) -> Bool {
  reported.size == model.standings.size
    and every task in 0..reported.size { reported[task] == model.standings[task].priority }
}

spec fn holders_agree(model: Model, reported: [Int]) -> Bool {
  reported.size == model.holders.size
    and every mutex in 0..reported.size { is_holder(reported[mutex], model.holders[mutex]) }
}

spec fn is_holder(number: Int, holder: TaskId?) -> Bool {
  if holder is some(task) { number == task } else { number == no_holder }
}

spec fn Mismatch.lists_something(self) -> Bool { @differences.size + @wrong_holders.size > 0 }

spec fn Mismatch.is_between(self, model: Model, reading: Reading) -> Bool {
  opaque
  are_differences(@differences, model, reading.priorities)
    and are_wrong_holders(@wrong_holders, model, reading.holders)
}

// Each task that differs is listed once, in order, with both priorities and the chain that explains
// the expected one. No other task is listed.
spec fn are_differences(differences: [Difference], model: Model, reported: [Priority]) -> Bool {
  opaque
  reported.size == model.standings.size
    and (every difference in differences { is_real(difference, model, reported) })
    and (every at in 1..differences.size { differences[at - 1].task < differences[at].task })
    and every task in 0..reported.size {
      reported[task] == model.standings[task].priority
        or any difference in differences { difference.task == task }
    }
}

spec fn is_real(difference: Difference, model: Model, reported: [Priority]) -> Bool {
  difference.task < reported.size
    and difference.task < model.standings.size
    and difference.reported == reported[difference.task]
    and difference.expected == model.standings[difference.task].priority
    and difference.reported != difference.expected
    and model.explains(difference.chain, difference.task)
}

// Each mutex whose holder differs is listed once, in order, with both holders. No other is listed.
spec fn are_wrong_holders(wrong_holders: [WrongHolder], model: Model, reported: [Int]) -> Bool {
  opaque
  reported.size == model.holders.size
    and (every wrong in wrong_holders { is_wrong(wrong, model, reported) })
    and (every at in 1..wrong_holders.size {
      wrong_holders[at - 1].mutex < wrong_holders[at].mutex
    })
    and every mutex in 0..reported.size {
      is_holder(reported[mutex], model.holders[mutex])
        or any wrong in wrong_holders { wrong.mutex == mutex }
    }
}

spec fn is_wrong(wrong: WrongHolder, model: Model, reported: [Int]) -> Bool {
  wrong.mutex < reported.size
    and wrong.mutex < model.holders.size
    and wrong.expected != wrong.reported
    and wrong.expected.stands_for(model.holders[wrong.mutex] else no_holder, model.bases.size)
    and wrong.reported.stands_for(reported[wrong.mutex], model.bases.size)
}

spec fn Holder.stands_for(self, number: Int, task_count: Int) -> Bool {
  match self {
    :free => number == no_holder
    :task(task) => number == task and task < task_count
    :unknown => number < no_holder or number >= task_count
  }
}
