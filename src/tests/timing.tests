// When a call counts as hung, even if the run is suspended during it.
import sim
import system { FakeEnv, FakeLog, FakeStdout }
import tasks
import ../kernel { Kernel, Scheduler }
import ../main { disk_with_suite, exit_code_of }

with Env = FakeEnv.new(),
  Fs, Disk = disk_with_suite(),
  Log = FakeLog.new(),
  Stdout, Console = FakeStdout.new()

const tick = 50ms

// Its teardown takes this much work, a tick at a time. A pause stops the work too, and so passes as
// just one tick.
type SlowToStop { work: Duration }

SlowToStop is Kernel {
  forward builds, open, load, start, lock, unlock, reading, last_reading, timeout, set_base

  fn end_process(self) {}

  fn stop(self, _scheduler: Scheduler) -> Kernel.stop {
    for _ in 0..@work.ms() / tick.ms() {
      if tasks.sleep(tick) is not :woke { return :canceled }
    }

    :ok
  }
}

test "a call counts as hung once it has taken longer than the timeout" {
  (option, timeout) = each(("", 5s), ("--timeout 3s", 3s), ("--timeout 2m", 2m))
  (work, row) =
    each((timeout - 100ms, "pass    8 steps"), (timeout + 100ms, "crash   hung at teardown"))
  with Kernel = SlowToStop { work } { _ = exit_code_of("{option} chain.tasks") }
  expect Stdout.out.contains("chain.tasks  {row}\n")
}

// Suspends the whole program, as Ctrl-Z does, and then waits to be canceled. It has to be a task of
// its own, since a provider's `block_core` only holds up its own call.
fn suspend(after: Duration, pause: Duration) {
  if tasks.sleep(after) is not :woke { return }
  sim.block_core(pause)
  _ = tasks.sleep(24h)
}

test "a correct kernel isn't called hung because the run was suspended"
    with Kernel = SlowToStop { work: 3s } {
  (code, _) = tasks.race(() => exit_code_of("chain.tasks"), () => suspend(2s, 1h))
  expect code == 0
}

type PauseStart = Int where 0 <= it <= 5100

test "a call counts as hung by the time that the library had, wherever a pause falls in it" (
  after_ms: PauseStart,
  pause_ms: u32,
) {
  (work, row) = each((4400ms, "pass    8 steps"), (5100ms, "crash   hung at teardown"))
  with Kernel = SlowToStop { work } {
    _ = tasks.race(
      () => exit_code_of("--timeout 5s chain.tasks"),
      () => suspend(Duration.from_ms(after_ms), Duration.from_ms(pause_ms)),
    )
  }

  expect Stdout.out.contains("chain.tasks  {row}\n")
}
