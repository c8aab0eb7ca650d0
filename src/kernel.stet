// The kernel library under test. kernel.c answers the port, by the functions in kernel/rtk.h.
import ./inheritance { Priority, TaskId }
import ./model { MutexId }

// Holds the library's scheduler and its mutex table, from each `start` to its `stop`.
pub foreign type Scheduler

// The operations that run the kernel's code may never return, so their caller sets a deadline.
pub port Kernel {
  builds() readonly -> List<Text>

  // Ends the library's process at once, even if another call is still running.
  end_process()

  // This runs none of the kernel's code, so it's safe to repeat after a crash.
  Scheduler.open(build: Str) -> Scheduler
    require not build.has(0)

  // Returns false if the library couldn't make a scheduler.
  Scheduler.start(
    self,
    lowest: Priority,
    highest: Priority,
    bases: [Priority],
    mutex_count: Size,
  ) within forever -> Bool

  Scheduler.lock(self, task: TaskId, mutex: MutexId) within forever
  Scheduler.unlock(self, task: TaskId, mutex: MutexId) within forever
  Scheduler.timeout(self, task: TaskId, mutex: MutexId) within forever
  Scheduler.set_base(self, task: TaskId, base: Priority) within forever

  // Returns the effective priority of each task.
  Scheduler.priorities(self, lowest: Priority, highest: Priority) within forever -> List<Priority>
    guarded claim if result is :ok(reported) {
      reported.all(priority => lowest <= priority <= highest)
    }

  // Returns what `priorities` last read, even if its claim refused that. It's empty after a crash.
  Scheduler.last_reading(self) within forever -> List<Priority>

  Scheduler.stop(self) within forever
}
