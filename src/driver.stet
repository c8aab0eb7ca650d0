// Sends a script's steps to the library, one at a time, and outlives whatever the library does.
//
// The library has a process of its own, which scripts share. If that ends, the next call starts a
// new one. Only this module decides when a process is replaced, which is after:
// - a `Fault`, in any call
// - a `WildReading`
// - a refusal to make a scheduler, if the process had run earlier scripts
import reopen
import tasks
import ./kernel { Kernel, Reading, Scheduler }
import ./script { Script }

const timeout_slices = 10

pub type Driver {
  scheduler: Scheduler,
  timeout: Duration,                      // How long the library has for each call.
  pub readonly history: History? = none,  // This is none while the next script gets a new process.
}

// The scripts that one process has been started on: how many, and the names at both ends.
pub data History { count: Int, first: Text, last: Text }

// The history once a script has been run. Its process is only left for the next script by a
// teardown that returns, or by a refusal of its very first script.
pub spec fn is_left_by_run(history: History?, earlier: History?, name: Str) -> Bool {
  if Driver.stop returned _ or (earlier is none and Driver.start failed NotStarted(:refused)) {
    is_extended(history, earlier, name)
  } else {
    history is none
  }
}

// The history has the earlier scripts, if there were any, and then the one with this name.
pub spec fn is_extended(history: History?, earlier: History?, name: Str) -> Bool {
  opaque
  history is some(now)
    and now.last == name
    and if earlier is some(was) {
      now.count == was.count + 1 and now.first == was.first
    } else {
      now.count == 1 and now.first == name
    }
}

pub data UnknownBuild { known: List<Text> }

// Why a script wasn't started. The library may refuse one that has too many tasks, for example.
pub table NotStarted | message: Str {
  refused            | "the library couldn't make a scheduler for it"
  not_loaded         | "the library couldn't be loaded again"
}

// The library reported a priority outside the configured range, or a holder that's none of the
// tasks. That's most likely damaged memory, so its process has been ended, to keep the damage from
// the next script.
pub data WildReading { reported: Reading }

// After any of these, the process that had the script's scheduler is gone.
pub table Fault | message: Str {
  died          | "the library's process died"
  hung          | "the library didn't answer in time"
  garbled       | "the library's answer was garbled"
}

// With no name, this takes the library's first build. Only main's own task may call it.
pub fn Driver.open(build: Str?, timeout: Duration) -> Driver {
  claim if succeeds { result.timeout == timeout and result.history is none }
  claim before Kernel.open(name) { build is none or name == build }

  known = Kernel.builds()
  chosen = known.first_where(name => build is none or name == build)
    else fail UnknownBuild { known }
  Driver { scheduler: reopen.after_crash(() => Scheduler.open(chosen)), timeout }
}

// Makes a fresh scheduler with the script's tasks and mutexes, and adds its name to the history.
pub fn Driver.start(edit self, name: Str, script: Script) {
  claim before Kernel.start(_, lowest, highest, priorities, mutex_count, is_reused) {
    lowest == script.range.lowest
      and highest == script.range.highest
      and priorities == script.tasks.map(task => task.base)
      and mutex_count == script.mutexes.size
      and is_reused == (old @history is not none)
  }

  claim Kernel.start.calls.size <= 1
  claim if succeeds { Kernel.start returned :ok(:started) }
  claim if fails NotStarted(:refused) { Kernel.start returned :ok(:refused) }

  // Earlier scripts may have used up what this one needs, so their process is ended if it refuses.
  claim if fails NotStarted(:refused) { (Driver.end_process called) == (old @history is not none) }

  // The process is kept if it made a scheduler, or refused its very first.
  claim if succeeds or (fails NotStarted(:refused) and old @history is none) {
    is_extended(@history, old @history, name)
  } else {
    @history is none
  }

  // **A load is no crash.** A script in a new process only crashes once the library has loaded.
  claim before Kernel.start(_, _, _, _, _, _) { Kernel.load returned :ok }
  claim if fails Fault(_) { old @history is not none or Kernel.load returned :ok }
  claim if fails NotStarted(:not_loaded) { old @history is none and Kernel.start never called }

  is_reused = @history is not none
  @load() catch _ {
    // An earlier script's process needs no loading, unless it has died since.
    if is_reused { fail Fault.died }
    fail NotStarted.not_loaded
  }

  bases = script.tasks.map(task => task.base)
  range = script.range
  start = @contained(scheduler => {
    :ok(answer) = scheduler.start(
      range.lowest, range.highest, bases, script.mutexes.size, is_reused,
    ) else fail NoAnswer {}
    answer
  })

  match start {
    :started => @add_to_history(name)
    :refused => {
      if is_reused { @end_process() } else { @add_to_history(name) }
      fail NotStarted.refused
    }
    :process_lost => {
      @history = none
      fail Fault.died
    }
  }
}

fn Driver.add_to_history(edit self, name: Str) {
  @history = if @history is some(earlier) {
    History { count: earlier.count + 1, first: earlier.first, last: name }
  } else {
    History { count: 1, first: name, last: name }
  }
}

// This has a call and a timeout of its own, so that its faults aren't taken for a script's.
fn Driver.load(edit self) {
  claim if succeeds { Kernel.load returned :ok }

  @contained(scheduler => {
    if scheduler.load() is not :ok { fail NoAnswer {} }
  })
}

pub fn Driver.send(edit self, script: Script, index: Size) {
  require index < script.steps.size
  claim before Kernel.lock(_, task, mutex) {
    task < script.tasks.size and mutex < script.mutexes.size
  }

  claim before Kernel.unlock(_, task, mutex) {
    task < script.tasks.size and mutex < script.mutexes.size
  }

  claim before Kernel.timeout(_, task, mutex) {
    task < script.tasks.size and mutex < script.mutexes.size
  }

  claim before Kernel.set_base(_, task, base) {
    task < script.tasks.size and script.range.lowest <= base <= script.range.highest
  }

  // The library gets this step, once, and no other.
  claim before Kernel.lock(_, task, mutex) { script.steps[index].says(:lock(mutex), task) }
  claim before Kernel.unlock(_, task, mutex) { script.steps[index].says(:unlock(mutex), task) }
  claim before Kernel.timeout(_, task, mutex) { script.steps[index].says(:timeout(mutex), task) }
  claim before Kernel.set_base(_, task, base) { script.steps[index].says(:priority(base), task) }
  claim Kernel.lock.calls.size
      + Kernel.unlock.calls.size
      + Kernel.timeout.calls.size
      + Kernel.set_base.calls.size
    <= 1
  claim if succeeds { has_taken_a_step() }
  claim @history == if succeeds { old @history } else { none }

  step = script.steps[index]
  @contained(scheduler => {
    is_answered = match step.action {
      :lock(mutex) => scheduler.lock(step.task, mutex) is :ok
      :unlock(mutex) => scheduler.unlock(step.task, mutex) is :ok
      :timeout(mutex) => scheduler.timeout(step.task, mutex) is :ok
      :priority(base) => scheduler.set_base(step.task, base) is :ok
    }

    if not is_answered { fail NoAnswer {} }
  })
}

pub spec fn has_taken_a_step() -> Bool {
  Kernel.lock returned :ok
    or Kernel.unlock returned :ok
    or Kernel.timeout returned :ok
    or Kernel.set_base returned :ok
}

pub fn Driver.reading(edit self, script: Script) -> Reading {
  claim before Kernel.reading(_, lowest, highest) {
    lowest == script.range.lowest and highest == script.range.highest
  }

  // The result is a fresh reading, just as the library gave it.
  claim Kernel.reading.calls.size <= 1
  claim if succeeds {
    Kernel.reading returned :ok(result) and is_whole(result, script)
  }

  // A reading that's called wild really is, and the next script won't get its process.
  claim if fails WildReading(reading) {
    Kernel.last_reading returned :ok(reading.reported)
      and is_whole(reading.reported, script)
      and (reading.reported.priorities.any(priority => not script.range.has(priority))
        or reading.reported.holders.any(holder => holder < -1 or holder >= script.tasks.size))
      and Driver.end_process called
  }

  claim @history == if succeeds { old @history } else { none }

  range = script.range
  @contained(scheduler => {
    :ok(reported) = scheduler.reading(range.lowest, range.highest) else fail NoAnswer {}

    // The glue's counts of the tasks and mutexes are in memory that a buggy kernel can overwrite.
    if not is_whole(reported, script) { fail NoAnswer {} }
    reported
  }) catch fault {
    if fault != :died { fail fault }

    // An answer that breaks the guarded claim is a panic, as a crash is. But only then does the
    // process live on, and still have that answer. After a crash this loads the library again,
    // which doesn't make the crash a hang if it's slow.
    latest = @last_reading() catch :hung { fail fault }
    if not latest.is_wild(range.lowest, range.highest) { fail fault }

    @end_process()
    if not is_whole(latest, script) { fail Fault.garbled }
    fail WildReading { reported: latest }
  }
}

fn is_whole(reading: Reading, script: Script) -> Bool {
  reading.priorities.size == script.tasks.size and reading.holders.size == script.mutexes.size
}

fn Driver.last_reading(edit self) -> Reading {
  @contained(scheduler => {
    :ok(reading) = scheduler.last_reading() else fail NoAnswer {}
    reading
  })
}

pub fn Driver.stop(edit self) {
  claim if succeeds { Kernel.stop returned :ok }
  claim @history == if succeeds { old @history } else { none }

  @contained(scheduler => {
    if scheduler.stop() is not :ok { fail NoAnswer {} }
  })
}

// A call panics if the library's process ends under it. Keep all other work out of `call`, or a bug
// in the harness would be reported as the kernel's crash.
fn Driver.contained<T: Copy + Owned>(
  edit self,
  call: concurrent fn(Scheduler) -> T fails NoAnswer,
) -> T {
  // A process that hung or gave a garbled answer isn't left for the next script.
  claim if fails Fault(fault) { fault == :died or Driver.end_process called }
  claim @history == if succeeds { old @history } else { none }

  (answer, is_late) = tasks.isolated(
    () => tasks.race(() => answer_of(call, @scheduler), () => wait_out(@timeout))
  ) catch _ {
    @history = none
    fail Fault.died
  }

  if answer is some(value) { return value }

  // A call can't be interrupted, so a kernel that's stuck in a loop would stay there.
  @end_process()
  fail if is_late { Fault.hung } else { Fault.garbled }
}

// Returns false if it's canceled first. The clock runs on while the program is suspended, as by
// Ctrl-Z, so this waits in slices. However long a pause is, it then uses up only one of them.
fn wait_out(timeout: Duration) -> Bool {
  for _ in 0..timeout_slices {
    if tasks.sleep(timeout / timeout_slices) is not :woke { return false }
  }

  true
}

fn answer_of<T>(call: fn(Scheduler) -> T fails NoAnswer, scheduler: Scheduler) -> T? {
  call(scheduler) catch _ { return none }
}

fn Driver.end_process(edit self) {
  @history = none

  // The call can't return, so it's meant to panic.
  tasks.isolated(() => Kernel.end_process()) catch _ {}
}
