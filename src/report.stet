// Words what happened to each script, and the table at the end of a suite.
import unicode
import ./comparison { Difference, Holder, Mismatch, WrongHolder }
import ./driver { History }
import ./harness { Deadlock, Findings }
import ./model { Link }
import ./script { Script }
import ./stage { Stage }

// A run exits with the highest code among its scripts.
pub table Verdict | exit_code: u8 | total: Str {
  pass            | 0             | "passed"
  mismatch        | 1             | "mismatched"
  crash           | 1             | "crashed"
  rejected        | 2             | "rejected"
}

// `details` are the lines to print as soon as the script has run. `summary` goes in the table.
pub data Report { name: Text, verdict: Verdict, summary: Text, details: List<Text> }

pub fn Report.rejected(name: Str, reason: Str) -> Report {
  Report { name, verdict: :rejected, summary: reason, details: ["{name}: rejected: {reason}"] }
}

pub fn Report.of(name: Str, script: Script, findings: Findings) -> Report {
  claim is_verdict(result.verdict, findings)
  claim result.details.size == lines_for(findings)
  claim before describe_steps(_, _, _, mismatches) { mismatches == findings.mismatches }

  var details = describe_steps(name, script, findings.deadlocks, findings.mismatches)
  var events = List<Text>()
  if findings.deadlocks.size > 0 {
    events.push(findings.deadlocks.size.with_noun("deadlock", "deadlocks"))
  }

  if findings.mismatches.first() is some(first) {
    later = findings.mismatches.size - 1
    rest = if later == 0 { "" } else { " and {later.with_noun("later step", "later steps")}" }
    events.push("differs at {stage_name(first.stage)}{rest}")
  }

  if findings.crash is some(crash) {
    events.push("{crash.fault.name} at {stage_name(crash.stage)}")
    details.push("{name}: crash at {describe_stage(script, crash.stage)}")
    details.push("  {crash.fault.message}")
  }

  verdict = verdict_of(findings.mismatches.size > 0, findings.crash is not none)
  if verdict == :pass {
    events.insert(0, script.steps.size.with_noun("step", "steps"))
  }

  Report { name, verdict, summary: events.join(", "), details }
}

// Merges the two lists by their stages. At one step, the deadlock comes first.
fn describe_steps(
  name: Str,
  script: Script,
  deadlocks: [Deadlock],
  mismatches: [Mismatch],
) -> List<Text> {
  claim result.size == lines_for_deadlocks(deadlocks) + lines_for_mismatches(mismatches)

  // Each mismatch is described once, in order.
  claim describe_mismatch.calls.size == mismatches.size
  claim before describe_mismatch(_, _, described) {
    mismatches.get(describe_mismatch.calls.size) == described
  }

  var lines = List<Text>(), shown: Size = 0
  for mismatch in mismatches {
    while shown < deadlocks.size and not mismatch.stage.is_before(deadlocks[shown].stage) {
      lines.append(describe_deadlock(name, script, deadlocks[shown]))
      shown += 1
    }

    lines.append(describe_mismatch(name, script, mismatch))
  }

  for deadlock in deadlocks[shown..] { lines.append(describe_deadlock(name, script, deadlock)) }
  lines
}

fn describe_deadlock(name: Str, script: Script, deadlock: Deadlock) -> List<Text> {
  claim result.size == 1 + deadlock.cycle.size

  var lines: List<Text> = ["{name}: deadlock at {describe_stage(script, deadlock.stage)}"]
  for link in deadlock.cycle { lines.push("  {describe_link(script, link)}") }
  lines
}

fn describe_mismatch(name: Str, script: Script, mismatch: Mismatch) -> List<Text> {
  claim result.size == 1 + lines_for_differences(mismatch.differences) + mismatch.wrong_holders.size

  var lines: List<Text> = ["{name}: mismatch at {describe_stage(script, mismatch.stage)}"]
  for difference in mismatch.differences { lines.append(explain(script, difference)) }

  lines.append(mismatch.wrong_holders.map(wrong => describe_wrong_holder(script, wrong)))
  lines
}

pub fn Report.has_same_row(self, other: Report) -> Bool {
  @verdict == other.verdict and @summary == other.summary
}

// The lines that follow a crash or a refusal, if the script did otherwise on its own. `earlier` has
// the scripts that its first run's process had run.
pub fn describe_second_run(earlier: History, alone: Report) -> List<Text> {
  scripts = if earlier.count == 1 {
    earlier.first
  } else {
    "{earlier.count.with_noun("script", "scripts")}, from {earlier.first} to {earlier.last}"
  }

  ["  before it, that process ran {scripts}", "  on its own: {alone.verdict.name}, {alone.summary}"]
}

// Adds the second run's result to the first run's row of the table.
pub fn Report.note_second_run(edit self, alone: Report) {
  @summary.add(" (on its own: {alone.verdict.name})")
}

pub spec fn is_verdict(verdict: Verdict, findings: Findings) -> Bool {
  verdict != :rejected
    and (verdict == :pass) == (findings.mismatches.is_empty() and findings.crash is none)
    and (verdict == :crash) == (findings.crash is not none)
}

// No deadlock, differing task, wrong holder or link of a chain is left out, however many there are.
pub spec fn lines_for(findings: Findings) -> Int {
  lines_for_deadlocks(findings.deadlocks)
    + lines_for_mismatches(findings.mismatches)
    + (if findings.crash is none { 0 } else { 2 })
}

spec fn lines_for_deadlocks(deadlocks: [Deadlock]) -> Int {
  deadlocks.sum(deadlock => 1 + deadlock.cycle.size)
}

spec fn lines_for_mismatches(mismatches: [Mismatch]) -> Int {
  mismatches.sum(it => 1 + lines_for_differences(it.differences) + it.wrong_holders.size)
}

spec fn lines_for_differences(differences: [Difference]) -> Int {
  differences.sum(difference => 1 + max(difference.chain.size, 1))
}

table verdict_of(has_mismatch: Bool, has_crash: Bool) -> Verdict {
  _     | true  => :crash
  true  | false => :mismatch
  false | false => :pass
}

fn stage_name(stage: Stage) -> Text {
  match stage {
    :setup => "setup"
    :step(index) => "step {index + 1}"
    :teardown => "teardown"
  }
}

fn describe_stage(script: Script, stage: Stage) -> Text {
  :step(index) = stage else return stage_name(stage)
  step = script.steps[index]
  task = script.tasks[step.task].name
  statement = match step.action {
    :lock(mutex) => "lock {task} {script.mutexes[mutex]}"
    :unlock(mutex) => "unlock {task} {script.mutexes[mutex]}"
    :timeout(mutex) => "timeout {task} {script.mutexes[mutex]}"
    :priority(base) => "priority {task} {base}"
  }

  "{stage_name(stage)} (line {step.line}: {statement})"
}

fn describe_link(script: Script, link: Link) -> Text {
  waiter = script.tasks[link.waiter]
  holder = script.tasks[link.holder]
  "{waiter.name} (base {link.base}) is blocked on {script.mutexes[link.mutex]}, held by {holder.name}"
}

fn explain(script: Script, difference: Difference) -> List<Text> {
  claim result.size == 1 + max(difference.chain.size, 1)

  task = script.tasks[difference.task]
  var lines: List<Text> = [
    "  {task.name}: expected {difference.expected}, but the library reports {difference.reported}",
  ]
  if not script.range.has(difference.reported) {
    lines[0].add(", which is outside the range {script.range}")
  }

  for link in difference.chain { lines.push("    {describe_link(script, link)}") }
  if difference.chain.is_empty() {
    lines.push(
      "    {difference.expected} is its base priority, and no more urgent task is blocked behind it"
    )
  }

  lines
}

fn describe_wrong_holder(script: Script, wrong: WrongHolder) -> Text {
  expected = describe_holder(script, wrong.expected)
  reported = describe_holder(script, wrong.reported)
  "  mutex {script.mutexes[wrong.mutex]}: expected {expected}, but the library reports {reported}"
}

fn describe_holder(script: Script, holder: Holder) -> Text {
  match holder {
    :free => "free"
    :task(task) => "held by {script.tasks[task].name}"
    :unknown => "held by an unknown task"
  }
}

// The table of results, with a row for each script, and then the totals.
pub fn table_of(reports: [Report]) -> List<Text> {
  var rows: List<List<Text>> = [["script", "result", "detail"]]
  for report in reports {
    rows.push([report.name, report.verdict.name, report.summary])
  }

  totals = Verdict.all.map(
    verdict => "{reports.count(report => report.verdict == verdict)} {verdict.total}"
  )
  unicode.format_table(rows, []).lines().map(line => "{line}") + ["", totals.join(", ")]
}

pub fn exit_code(reports: [Report]) -> u8 {
  claim (result == 0) == every report in reports { report.verdict == :pass }
  claim (result == 2) == any report in reports { report.verdict == :rejected }
  claim result <= 2

  var code: u8 = 0
  for report in reports { code = max(code, report.verdict.exit_code) }
  code
}
