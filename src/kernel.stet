// The kernel library under test. kernel.c answers the port, by the functions in kernel/rtk.h.
import ./inheritance { Priority, TaskId }
import ./model { MutexId }

// Holds the library's scheduler and its mutex table, from each `start` to its `stop`.
pub foreign type Scheduler

pub const no_holder = -1

// Each task's effective priority, and each mutex's holder, which is a task's number or `no_holder`.
// A buggy kernel may give any other number.
pub data Reading { priorities: List<Priority>, holders: List<Int> }

// A wild reading has a priority outside the range, or a holder that's none of the tasks.
pub fn Reading.is_wild(self, lowest: Priority, highest: Priority) -> Bool {
  not @priorities.all(priority => lowest <= priority <= highest)
    or not @holders.all(holder => holder == no_holder or 0 <= holder < @priorities.size)
}

pub type Start =
  | started
  | refused       // The library couldn't make a scheduler.
  | process_lost  // The earlier script's process has died. No kernel code was run in this new one.

// The operations that run the kernel's code may never return, so their caller sets a deadline.
pub port Kernel {
  builds() readonly -> List<Text>

  // Ends the library's process at once, even if another call is still running.
  end_process()

  // This runs none of the kernel's code, so it's safe to repeat after a crash.
  Scheduler.open(build: Str) -> Scheduler
    require not build.has(0)

  // Does nothing, and runs none of the kernel's code. Like any call, it first starts a process and
  // loads the library if there's none.
  Scheduler.load(self) within forever

  // `is_reused` says that the process should have been started on an earlier script.
  Scheduler.start(
    self,
    lowest: Priority,
    highest: Priority,
    bases: [Priority],
    mutex_count: Size,
    is_reused: Bool,
  ) within forever -> Start

  Scheduler.lock(self, task: TaskId, mutex: MutexId) within forever
  Scheduler.unlock(self, task: TaskId, mutex: MutexId) within forever
  Scheduler.timeout(self, task: TaskId, mutex: MutexId) within forever
  Scheduler.set_base(self, task: TaskId, base: Priority) within forever

  Scheduler.reading(self, lowest: Priority, highest: Priority) within forever -> Reading
    guarded claim if result is :ok(reported) { not reported.is_wild(lowest, highest) }

  // Returns what `reading` last read, even if that broke its claim. It's empty after a crash.
  Scheduler.last_reading(self) within forever -> Reading

  Scheduler.stop(self) within forever
}
