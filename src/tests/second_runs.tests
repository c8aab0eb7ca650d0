// Runs whole suites on the fake kernel, and compares them with a plain model of second runs.
import sim
import system { FakeEnv, FakeLog, FakeStdout }
import tasks
import unicode
import ../kernel { Kernel }
import ../main { disk_with_suite, exit_code_of, write_script }
import ./fated_kernel { FakeProcess, Fate, FatedKernel, Fates, Process }

with Env = FakeEnv.new(),
  Fs, Disk = disk_with_suite(),
  Log = FakeLog.new(),
  Stdout, Console = FakeStdout.new()

fn Fate.as_seen(self, keep_going: Bool) -> Fate {
  if @is_wrong_at_setup() and not keep_going { :starts_wrong } else { self }
}

fn Fate.details(self, name: Str) -> Text {
  step = "step 1 (line 3: lock t m)"
  differs = "{name}: mismatch at {step}\n  t: expected 1, but the library reports"
  why = "    1 is its base priority, and no more urgent task is blocked behind it\n"
  held = "{name}: mismatch at {step}\n  mutex m: expected held by t, but the library reports"
  died = "  the library's process died\n"
  setup = "{name}: mismatch at setup\n  t: expected 1, but the library reports 3\n{why}"
  match self {
    :passes | :passes_then_dies => ""
    :differs => "{differs} 2\n{why}"
    :no_scheduler | :load_fails | :load_hangs => "{name}: rejected: {@detail}\n"
    :out_of_range => "{differs} -1, which is outside the range 0 to 255\n{why}"
    :wrong_holder => "{held} free\n"
    :unknown_holder => "{held} held by an unknown task\n"
    :dies_in_start => "{name}: crash at setup\n{died}"
    :dies_in_lock | :dies_in_reading => "{name}: crash at {step}\n{died}"
    :hangs_in_lock | :hangs_in_reading =>
      "{name}: crash at {step}\n  the library didn't answer in time\n"
    :garbles_stop => "{name}: crash at teardown\n  the library's answer was garbled\n"
    :differs_then_dies => "{differs} 2\n{why}{name}: crash at teardown\n{died}"
    :starts_wrong => setup
    :stays_wrong => setup + Fate.differs.details(name)
    :goes_wild => setup + Fate.out_of_range.details(name)
    :starts_wrong_dies => setup + Fate.dies_in_lock.details(name)
  }
}

// Writes the scripts s0, s1 and so on, and returns their names. One with no fates has a mistake.
fn write_suite(plan: [Fates?]) -> List<Text> {
  var names = List<Text>(), text = "task t 1\nmutex m\nlock t m\n"
  for index, fates in plan {
    names.push("s{index}")
    write_script(names[index], if fates is none { "lock t m" } else { text })
    text.add("mutex m{index}\n")
  }

  names
}

// Runs a suite, and compares its whole report and each of its runs with a plain model's.
fn expect_fair_report(plan: [Fates?], keep_going: Bool) {
  sim.allow_panics(3 * plan.size)
  names = write_suite(plan)

  var details = "", rows: List<List<Text>> = [["script", "result", "detail"]]
  var runs = List<(Int, Int)>(), process = List<Text>(), has_died = false
  for index, name in names {
    fates = plan[index] else {
      details.add("{name}: rejected: line 1: unknown task t\n\n")
      rows.push([name, "rejected", "line 1: unknown task t"])
      continue
    }

    shown = if has_died {
      Fate.dies_in_start
    } else if process.is_empty() {
      fates.alone.as_seen(keep_going)
    } else {
      fates.after_others.as_seen(keep_going)
    }

    var latest = shown, detail: Text = shown.detail
    if not has_died and not shown.fails_to_load() { runs.push((index, process.size)) }
    details.add(shown.details(name))
    if (shown.result == "crash" or shown == :no_scheduler) and not process.is_empty() {
      latest = fates.alone.as_seen(keep_going)
      if not latest.fails_to_load() { runs.push((index, 0)) }
      if (latest.result, latest.detail) != (shown.result, shown.detail) {
        several = "{process.size} scripts, from {process[0]} to {process[process.size - 1]}"
        details.add("  before it, that process ran ")
        details.add(if process.size == 1 { process[0] } else { several })
        details.add("\n  on its own: {latest.result}, {latest.detail}\n")
        detail.add(" (on its own: {latest.result})")
      }

      process = []
    }

    if shown.result != "pass" { details.add("\n") }
    rows.push([name, shown.result, detail])
    process = if latest.spares_process { process + [name] } else { [] }
    has_died = latest == :passes_then_dies
  }

  [passed, mismatched, crashed, rejected] = ["pass", "mismatch", "crash", "rejected"].map(
    result => rows.count(row => row[1] == result)
  ) else panic("there are four results")
  totals = "{passed} passed, {mismatched} mismatched, {crashed} crashed, {rejected} rejected"

  option = if keep_going { "--keep-going" } else { "" }
  with Process = FakeProcess(plan) {
    with Kernel = FatedKernel {} {
      expect exit_code_of("{option} {names.join(" ")}")
        == if rejected > 0 { 2 } else if passed < plan.size { 1 } else { 0 }
    }

    expect Stdout.out == "{details}{unicode.format_table(rows, [])}\n{totals}\n"
    expect Process.runs == runs
  }
}

type Plan = List<Fates?> where 1 <= it.size <= 12

test "in any suite, a crash or a refusal stands, and is explained if the script does otherwise alone" (
  plan: Plan,
) {
  expect_fair_report(plan, keep_going: each(false, true))
}

// The last script shows what the harness takes its process to have run.
test "every first run is reported rightly with every second run, and the suite goes on" {
  sound = Fates { alone: :passes, after_others: :passes }
  tried = Fates {
    alone: each(Fate.all),
    after_others: each(Fate.all.filter(fate => not fate.fails_to_load())),
  }

  victim = Fates { alone: :passes, after_others: :dies_in_start }
  expect_fair_report([sound, none, sound, tried, victim], keep_going: each(false, true))
}

test "a script is rejected only while the library can't be loaded, and no death is dropped for that" {
  earlier = each(Fate.all.filter(fate => not fate.spares_process) + [Fate.passes_then_dies])
  unloaded = Fates { alone: each(Fate.load_fails, Fate.load_hangs), after_others: :passes }
  sound = Fates { alone: :passes, after_others: :passes }
  plan: List<Fates?> = [Fates { alone: earlier, after_others: :passes }, unloaded, unloaded, sound]
  expect_fair_report(plan, keep_going: true)
}

test "a crash is shown even if its second run never ends" {
  sim.allow_panics(1)
  plan: List<Fates?> = [
    Fates { alone: :passes, after_others: :passes },
    Fates { alone: :hangs_in_lock, after_others: :dies_in_start },
  ]
  command = "--timeout 12h {write_suite(plan).join(" ")}"
  with Process = FakeProcess(plan) {
    with Kernel = FatedKernel {} {
      _ = tasks.race(
        () => exit_code_of(command),
        () => {
          _ = tasks.sleep(1h)
          expect Process.runs == [(0, 0), (1, 1), (1, 0)]
          expect Stdout.out == "s1: crash at setup\n  the library's process died\n"
        },
      )
    }
  }
}
