// Sends a script's steps to the library, one at a time.
import ./inheritance { Priority }
import ./kernel { Kernel, Scheduler }
import ./script { Script }

pub type Driver { scheduler: Scheduler }

pub data UnknownBuild { known: List<Text> }

// The library couldn't make a scheduler for the script, as when it has too many tasks.
pub data NoScheduler {}

// With no name, this takes the library's first build.
pub fn Driver.open(build: Str?) -> Driver {
  known = Kernel.builds()
  chosen = known.first_where(name => build is none or name == build)
    else fail UnknownBuild { known }
  Driver { scheduler: Scheduler.open(chosen) }
}

// Makes a fresh scheduler with the script's tasks and mutexes.
pub fn Driver.start(self, script: Script) {
  bases = script.tasks.map(task => task.base)
  :ok(is_started) = @scheduler.start(
    script.range.lowest, script.range.highest, bases, script.mutexes.size,
  ) else fail NoAnswer {}
  if not is_started { fail NoScheduler {} }
}

pub fn Driver.send(self, script: Script, index: Size) {
  require index < script.steps.size
  claim before Kernel.lock(_, task, mutex) {
    task < script.tasks.size and mutex < script.mutexes.size
  }

  claim before Kernel.unlock(_, task, mutex) {
    task < script.tasks.size and mutex < script.mutexes.size
  }

  step = script.steps[index]
  is_answered = match step.action {
    :lock => @scheduler.lock(step.task, step.mutex) is :ok
    :unlock => @scheduler.unlock(step.task, step.mutex) is :ok
  }

  if not is_answered { fail NoAnswer {} }
}

pub fn Driver.priorities(self) -> List<Priority> {
  :ok(reported) = @scheduler.priorities() else fail NoAnswer {}
  reported
}

pub fn Driver.stop(self) {
  if @scheduler.stop() is not :ok { fail NoAnswer {} }
}
