// inherit [OPTIONS] SCRIPT...
//
// Runs a suite of task scripts on the kernel library, and ends with a table of the results.
import cli
import io
import printf
import system
import ./driver { Driver, NoScheduler }
import ./harness
import ./inheritance { Priority }
import ./kernel { Kernel }
import ./report { Report }
import ./script { PriorityRange, Script }

type Scripts = List<cli.File> where it.size > 0
type Timeout = Duration where it > 0s, "must be more than zero"

// Checks a kernel's priority inheritance against a model, step by step.
data Options {
  scripts: Scripts,
  build: Text?,                  // which of the library's builds to test, if not its first
  min_priority: Priority = 0,    // the kernel's least urgent priority
  max_priority: Priority = 255,  // the kernel's most urgent priority
  timeout: Timeout = 5s,         // how long the library may take over one call
} where min_priority <= max_priority, "--min-priority is above --max-priority"

Options is cli.Cli { scripts as "SCRIPT", build as "--build NAME" }

// The kernel is only driven by `check_script`, and only through the functions whose claims say how.
claim never uses Kernel.start except [Driver.start]
claim never uses Kernel.lock except [Driver.send]
claim never uses Kernel.unlock except [Driver.send]
claim never uses Driver.start except [harness.run]
claim never uses Driver.send except [harness.run]
claim never uses harness.run except [check_script]

fn check_script(driver: Driver, range: PriorityRange, file: cli.File) -> Report {
  // Nothing is sent to the library until the whole script has been accepted.
  claim before Driver.start(_, started) { Script.parse(range: range) returned started }
  claim before Script.parse(parsed, _) {
    any io.read_text(path) returned whole { path == file.path() and parsed == whole }
  }

  // A script's report has all that its run found. One that wasn't run is rejected.
  claim harness.run.calls.size <= 1
  claim (result.verdict == :rejected) == not harness.run returned _
  claim every harness.run(_, _) returned findings {
    report.is_verdict(result.verdict, findings)
      and result.details.size == report.lines_for(findings)
  }

  name = file.text()
  text = io.read_text(file.path()) catch e { return Report.rejected(name, "{e.reason}") }
  script = Script.parse(text, range) catch rejection {
    return Report.rejected(name, rejection.message())
  }

  findings = harness.run(driver, script) catch NoScheduler(_) {
    return Report.rejected(name, "the library couldn't make a scheduler for it")
  }

  Report.of(name, script, findings)
}

// Names come from scripts, and so may hold anything.
fn print_lines(lines: [Text]) {
  for line in lines { Console.print(printf.replace_control_chars(line)) }
}

fn main() -> u8 {
  // Each script is checked in turn, with the options that were given.
  claim before Driver.open(build, timeout) {
    any cli.read<Options>(_, _, _, _, _) returned given {
      build == given.build and timeout == given.timeout
    }
  }

  claim before check_script(_, checked_range, checked_file) {
    any cli.read<Options>(_, _, _, _, _) returned given {
      checked_range.lowest == given.min_priority
        and checked_range.highest == given.max_priority
        and check_script.calls.size < given.scripts.size
        and identical(checked_file, given.scripts[check_script.calls.size])
    }
  }

  // Only the command line can keep the suite from starting, and an unknown build is no success.
  claim cli.read<Options> called and (cli.read<Options> never returned _ or Driver.open called)
  claim if Driver.open failed _ { result == 2 }

  // **The whole suite runs,** whatever happens to a script, and only succeeds if every one passes.
  claim Driver.open never returned _ or any cli.read<Options>(_, _, _, _, _) returned given {
    check_script.calls.size == given.scripts.size
  }

  claim Driver.open never returned _
    or (result == 0) == every check_script(_, _, _) returned checked { checked.verdict == :pass }

  options = cli.read<Options>("inherit") catch e { return cli.report(e) }
  range = PriorityRange { lowest: options.min_priority, highest: options.max_priority }
  driver = Driver.open(options.build, options.timeout) catch unknown {
    return cli.report(
      cli.invalid(
        "inherit",
        "the library's builds are {system.unquoted_line(unknown.known.join(", "))}",
      )
    )
  }

  var reports = List<Report>()
  for done, file in options.scripts {
    invariant check_script.calls.size == done

    outcome = check_script(driver, range, file)
    print_lines(outcome.details)
    if outcome.details.size > 0 { Console.print("") }
    reports.push(outcome)
  }

  print_lines(report.table_of(reports))
  report.exit_code(reports)
}
