// inherit [OPTIONS] SCRIPT...
//
// Runs a suite of task scripts on the kernel library, and ends with a table of the results.
import cli
import io
import printf
import system
import ./driver { Driver, NotStarted, has_taken_a_step, is_left_by_run }
import ./harness
import ./inheritance { Priority }
import ./kernel { Kernel }
import ./report { Report }
import ./script { PriorityRange, Script }

type Scripts = List<cli.File> where it.size > 0
type Timeout = Duration where it > 0s, "must be more than zero"

// Checks a kernel's priority inheritance against a model, step by step.
data Options {
  scripts: Scripts,
  build: Text?,                  // which of the library's builds to test, if not its first
  min_priority: Priority = 0,    // the kernel's least urgent priority
  max_priority: Priority = 255,  // the kernel's most urgent priority
  timeout: Timeout = 5s,         // how long the library may take over one call
  keep_going: Bool,              // go on with a script after a wrong priority
} where min_priority <= max_priority, "--min-priority is above --max-priority"

Options is cli.Cli { scripts as "SCRIPT", build as "--build NAME" }

// The kernel is only driven by `check_script`, and only through the functions whose claims say how.
claim never uses Kernel.start except [Driver.start]
claim never uses Kernel.lock except [Driver.send]
claim never uses Kernel.unlock except [Driver.send]
claim never uses Kernel.timeout except [Driver.send]
claim never uses Kernel.set_base except [Driver.send]
claim never uses Driver.start except [harness.run]
claim never uses Driver.send except [harness.run]
claim never uses harness.run except [run_once]
claim never uses run_once except [run_script]
claim never uses run_script except [check_script]

// Prints the script's details.
fn check_script(
  edit driver: Driver,
  range: PriorityRange,
  file: cli.File,
  keep_going: Bool,
) -> Report {
  // Nothing is sent to the library until the whole script has been accepted.
  claim before Driver.start(_, _, started) { Script.parse(range: range) returned started }
  claim before Script.parse(parsed, _) {
    any io.read_text(path) returned whole { path == file.path() and parsed == whole }
  }

  claim before run_script(_, _, _, going) { going == keep_going }

  // A script's report is its run's. One that wasn't run is rejected, and is no part of the history.
  claim run_script.calls.size <= 1
  claim if run_script called {
    run_script returned result
  } else {
    result.verdict == :rejected and driver.history == old driver.history
  }

  // **A pass tested something.** The library took at least one step.
  claim if result.verdict == :pass { has_taken_a_step() }

  name = file.text()
  text = io.read_text(file.path()) catch e { return reject(name, "{e.reason}") }
  script = Script.parse(text, range) catch rejection { return reject(name, rejection.message()) }
  run_script(edit driver, name, script, keep_going)
}

fn reject(name: Str, reason: Str) -> Report {
  outcome = Report.rejected(name, reason)
  print_lines(outcome.details)
  outcome
}

// A crash or a refusal may come from what an earlier script left, so the script is tried alone.
fn run_script(edit driver: Driver, name: Str, script: Script, keep_going: Bool) -> Report {
  claim before run_once(_, run_name, run, going) {
    run_name == name and run == script and going == keep_going
  }

  // The first run looks for the process that the earlier scripts left. A second has a new one.
  claim before run_once(runner, _, _, _) {
    runner.history == if run_once never called { old driver.history } else { none }
  }

  // It runs again just after a crash or a rejection in a process that had run others, and never a
  // third time.
  claim run_once.calls.size
    == if result.verdict is :crash | :rejected and old driver.history is not none { 2 } else { 1 }

  // **The first run stands,** whatever a second does, and is printed before a second starts.
  claim run_once.calls[0].result is some(first)
    and result.verdict == first.verdict
    and result.details == first.details
    and print_lines(first.details) returned _

  claim before run_once(_, _, _, _) {
    every run_once(_, _, _, _) returned first { print_lines(first.details) returned _ }
  }

  // **Another result is told,** with what the process ran first. The same one adds nothing.
  claim run_once.calls[0].result is some(first)
    and last run_once returned alone
    and if alone.verdict == first.verdict and alone.summary == first.summary {
      print_lines.calls.size == 1 and result.summary == first.summary
    } else {
      any report.describe_second_run(earlier, described) returned lines {
        old driver.history == earlier and described == alone and print_lines(lines) returned _
      }
    }

  // The suite goes on in the process that the last run left.
  claim last run_once(runner, _, _, _) returned _ and driver.history == runner.history

  history = driver.history
  var outcome = run_once(edit driver, name, script, keep_going)

  // This can't wait for the second run, in which some kernels would stall the harness.
  print_lines(outcome.details)

  if outcome.verdict is :crash | :rejected and history is some(earlier) {
    alone = run_once(edit driver, name, script, keep_going)
    if not alone.has_same_row(outcome) {
      print_lines(report.describe_second_run(earlier, alone))
      outcome.note_second_run(alone)
    }
  }

  outcome
}

fn run_once(edit driver: Driver, name: Str, script: Script, keep_going: Bool) -> Report {
  claim before harness.run(runner, run_name, run, going) {
    runner.history == old driver.history
      and run_name == name
      and run == script
      and going == keep_going
  }

  // A run's report has all that it found. It's only rejected if the library wasn't started.
  claim harness.run.calls.size == 1
  claim (result.verdict == :rejected) == not harness.run returned _
  claim every harness.run(_, _, _, _) returned findings {
    report.is_verdict(result.verdict, findings)
      and result.details.size == report.lines_for(findings)
  }

  // A load is only ever missed in a new process, so it never leads to a second run.
  claim if old driver.history is not none { Driver.start never failed NotStarted(:not_loaded) }

  claim is_left_by_run(driver.history, old driver.history, name)

  findings = harness.run(edit driver, name, script, keep_going) catch NotStarted(reason) {
    return Report.rejected(name, reason.message)
  }

  Report.of(name, script, findings)
}

// Names come from scripts, and so may hold anything.
fn print_lines(lines: [Text]) {
  for line in lines { Console.print(printf.replace_control_chars(line)) }
}

fn main() -> u8 {
  // Each script is checked in turn, with the options that were given.
  claim before Driver.open(build, timeout) {
    any cli.read<Options>(_, _, _, _, _) returned given {
      build == given.build and timeout == given.timeout
    }
  }

  claim before check_script(_, checked_range, checked_file, going) {
    any cli.read<Options>(_, _, _, _, _) returned given {
      checked_range.lowest == given.min_priority
        and checked_range.highest == given.max_priority
        and going == given.keep_going
        and check_script.calls.size < given.scripts.size
        and identical(checked_file, given.scripts[check_script.calls.size])
    }
  }

  // Only the command line can keep the suite from starting, and an unknown build is no success.
  claim cli.read<Options> called and (cli.read<Options> never returned _ or Driver.open called)
  claim if Driver.open failed _ { result == 2 }

  // **The whole suite runs,** whatever happens to a script, and only succeeds if every one passes.
  claim Driver.open never returned _ or any cli.read<Options>(_, _, _, _, _) returned given {
    check_script.calls.size == given.scripts.size
  }

  claim Driver.open never returned _
    or (result == 0) == every check_script(_, _, _, _) returned checked { checked.verdict == :pass }

  options = cli.read<Options>("inherit") catch e { return cli.report(e) }
  range = PriorityRange { lowest: options.min_priority, highest: options.max_priority }
  var driver = Driver.open(options.build, options.timeout) catch unknown {
    return cli.report(
      cli.invalid(
        "inherit",
        "the library's builds are {system.unquoted_line(unknown.known.join(", "))}",
      )
    )
  }

  var reports = List<Report>()
  for done, file in options.scripts {
    invariant check_script.calls.size == done

    var outcome = check_script(edit driver, range, file, options.keep_going)
    if outcome.details.size > 0 { Console.print("") }

    // They've been printed, and with --keep-going a whole suite's could fill the memory.
    outcome.details = []
    reports.push(outcome)
  }

  print_lines(report.table_of(reports))
  report.exit_code(reports)
}
