// A fake kernel, on which each script meets the fate that a test has planned for it.
import system { Fs }
import tasks
import ../inheritance { Priority }
import ../kernel { Kernel, Reading, Scheduler, no_holder }

// What a kernel does with a script of one step, and the row that a run with that fate gets.
// `spares_process` says whether a process whose first script has that fate is kept for the next.
pub table Fate      | result: Str | detail: Str                           | spares_process: Bool {
  passes            | "pass"      | "1 step"                              | true
  passes_then_dies  | "pass"      | "1 step"                              | true
  differs           | "mismatch"  | "differs at step 1"                   | true
  no_scheduler      | "rejected"  | no_scheduler                          | true
  out_of_range      | "mismatch"  | "differs at step 1"                   | false
  wrong_holder      | "mismatch"  | "differs at step 1"                   | true
  unknown_holder    | "mismatch"  | "differs at step 1"                   | false
  dies_in_start     | "crash"     | "died at setup"                       | false
  dies_in_lock      | "crash"     | "died at step 1"                      | false
  dies_in_reading   | "crash"     | "died at step 1"                      | false
  hangs_in_lock     | "crash"     | "hung at step 1"                      | false
  hangs_in_reading  | "crash"     | "hung at step 1"                      | false
  garbles_stop      | "crash"     | "garbled at teardown"                 | false
  differs_then_dies | "crash"     | "differs at step 1, died at teardown" | false

  // These have a wrong priority at the setup, and only get to their step with --keep-going.
  starts_wrong      | "mismatch"  | "differs at setup"                    | true
  stays_wrong       | "mismatch"  | "differs at setup and 1 later step"   | true
  goes_wild         | "mismatch"  | "differs at setup and 1 later step"   | false
  starts_wrong_dies | "crash"     | "differs at setup, died at step 1"    | false

  // During these scripts, a new process can't load the library.
  load_fails        | "rejected"  | not_loaded                            | false
  load_hangs        | "rejected"  | not_loaded                            | false
}

pub fn Fate.is_wrong_at_setup(self) -> Bool {
  self is :starts_wrong | :stays_wrong | :goes_wild | :starts_wrong_dies
}

pub fn Fate.fails_to_load(self) -> Bool { self is :load_fails | :load_hangs }

const no_scheduler = "the library couldn't make a scheduler for it"
const not_loaded = "the library couldn't be loaded again"

// A script has one fate as the first in its process, and another after any other script.
// A process that has run a script has loaded the library already.
pub data Fates { alone: Fate, after_others: Fate } where not after_others.fails_to_load()

// What the kernel can report for a script's one task, whose base priority is 1.
const right_priority = 1
const wrong_after_lock = 2
const wrong_at_setup = 3
const wild_priority = -1

// The number of that task, and of one that isn't there.
const only_task = 0
const unknown_task = 1

// The fake kernel's memory. It's apart from the kernel, since a shared type's methods can't panic.
pub port Process {
  begin(script: Size) -> Fate
  is_used() -> Bool
  fate_alone(script: Int) -> Fate?
  fate() -> Fate
  reading() -> Reading
  has_locked() -> Bool
  lock(priority: Priority, holder: Int)  // Takes the script's step, which leaves this reading.
  end()
}

// `runs` has each script that was started, with the number of scripts before it in its process.
pub shared type FakeProcess {
  plan: List<Fates?>,
  pub runs: List<(Int, Int)> = [],
  started: Size = 0,
  current: Fate = :passes,
  is_past_lock: Bool = false,
  state: Reading = Reading { priorities: [], holders: [] },
}

pub fn FakeProcess.new(plan: [Fates?]) -> FakeProcess { FakeProcess { plan } }

pub FakeProcess is Process {
  fn begin(edit self, script: Size) -> Fate {
    fates = @plan[script] else panic("a rejected script reached the library")
    @current = if @started == 0 { fates.alone } else { fates.after_others }
    @runs.push((script, @started))
    @started += 1
    @is_past_lock = false
    priority: Priority = if @current.is_wrong_at_setup() { wrong_at_setup } else { right_priority }
    @state = Reading { priorities: [priority], holders: List.filled(script + 1, no_holder) }
    @current
  }

  fn is_used(self) -> Bool { @started > 0 }
  fn fate_alone(self, script: Int) -> Fate? { @plan[script]?.alone }
  fn fate(self) -> Fate { @current }
  fn reading(self) -> Reading { @state }
  fn has_locked(self) -> Bool { @is_past_lock }

  fn lock(edit self, priority: Priority, holder: Int) {
    @is_past_lock = true
    @state.priorities = [priority]
    @state.holders[0] = holder
  }

  fn end(edit self) {
    @started = 0
    @state = Reading { priorities: [], holders: [] }
  }
}

// It tells the scripts apart by how many mutexes they have.
pub data FatedKernel {}

pub FatedKernel is Kernel {
  forward builds, open, unlock, timeout, set_base

  fn end_process(self) { Process.end() }

  fn load(self, _scheduler: Scheduler) -> Kernel.load {
    if is_loaded() { :ok } else { :canceled }
  }

  fn start(
    self,
    _scheduler: Scheduler,
    _lowest: Priority,
    _highest: Priority,
    _bases: [Priority],
    mutex_count: Size,
    is_reused: Bool,
  ) -> Kernel.start {
    if not is_loaded() { return :canceled }
    if is_reused and not Process.is_used() { return :ok(:process_lost) }

    fate = Process.begin(mutex_count - 1)
    if fate == :dies_in_start { die() }
    :ok(if fate == :no_scheduler { :refused } else { :started })
  }

  fn lock(self, _scheduler: Scheduler, _task: Size, _mutex: Size) -> Kernel.lock {
    match Process.fate() {
      :dies_in_lock | :starts_wrong_dies => die()
      :hangs_in_lock => {
        _ = tasks.sleep(24h)
        return :canceled
      }
      :differs | :differs_then_dies | :stays_wrong => Process.lock(wrong_after_lock, only_task)
      // These readings never finish, so the wrong priority in them mustn't be reported.
      :dies_in_reading | :hangs_in_reading => Process.lock(wrong_after_lock, only_task)
      :out_of_range | :goes_wild => Process.lock(wild_priority, only_task)
      :wrong_holder => Process.lock(right_priority, no_holder)
      :unknown_holder => Process.lock(right_priority, unknown_task)
      else => Process.lock(right_priority, only_task)
    }

    :ok
  }

  fn reading(self, _scheduler: Scheduler, lowest: Priority, highest: Priority) -> Kernel.reading {
    // The setup's reading is answered, and it's the step's that dies or hangs.
    if Process.has_locked() and Process.fate() == :dies_in_reading { die() }
    if Process.has_locked() and Process.fate() == :hangs_in_reading {
      _ = tasks.sleep(24h)
      return :canceled
    }

    reading = Process.reading()
    if reading.is_wild(lowest, highest) { panic("the reading broke the guarded claim") }
    :ok(reading)
  }

  fn last_reading(self, _scheduler: Scheduler) -> Kernel.last_reading {
    if is_loaded() { :ok(Process.reading()) } else { :canceled }
  }

  fn stop(self, _scheduler: Scheduler) -> Kernel.stop {
    if Process.fate() == :differs_then_dies { die() }
    if Process.fate() == :passes_then_dies { Process.end() }
    if Process.fate() == :garbles_stop { :malformed } else { :ok }
  }
}

// Whichever call is the first in a new process has to load the library. Each script is read once,
// just before it's run, so the reads say which one that's for.
fn is_loaded() -> Bool {
  if Process.is_used() { return true }

  fate = Process.fate_alone(Fs.read.calls.size - 1)
  if fate == Fate.load_fails { die() }
  fate != Fate.load_hangs or tasks.sleep(24h) is :woke
}

fn die() {
  Process.end()
  panic("the process died")
}
