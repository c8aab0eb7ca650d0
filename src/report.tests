import ./harness { Crash }
import ./script { PriorityRange }

fn report_of(findings: Findings) -> Report {
  text = "task low 1\ntask high 9\nmutex a\nlock low a\nlock high a\nlock low a"
  Report.of("s", Script.parse(text, PriorityRange { lowest: 0, highest: 9 }), findings)
}

expect report_of(Findings {})
  == Report { name: "s", verdict: :pass, summary: "3 steps", details: [] }

test "a deadlock is shown, and doesn't fail the script" {
  deadlock = Deadlock { stage: :step(2), cycle: [Link { waiter: 0, base: 1, mutex: 0, holder: 0 }] }
  report = report_of(Findings { deadlocks: [deadlock] })
  expect report.verdict == :pass and report.summary == "3 steps, 1 deadlock"
  expect report.details
    == ["s: deadlock at step 3 (line 6: lock low a)", "  low (base 1) is blocked on a, held by low"]
}

test "a mismatch and a crash after it are both shown" {
  differences: List<Difference> = [
    Difference {
      task: 0,
      expected: 9,
      reported: 1,
      chain: [Link { waiter: 1, base: 9, mutex: 0, holder: 0 }],
    },
    Difference { task: 1, expected: 9, reported: 1, chain: [] },
  ]
  report = report_of(Findings {
    mismatches: [Mismatch { stage: :step(1), differences }],
    crash: Crash { stage: :teardown, fault: :hung },
  })

  expect report.verdict == :crash and report.summary == "differs at step 2, hung at teardown"
  expect report.details == [
    "s: mismatch at step 2 (line 5: lock high a)",
    "  low: expected 9, but the library reports 1",
    "    high (base 9) is blocked on a, held by low",
    "  high: expected 9, but the library reports 1",
    "    9 is its base priority, and no more urgent task is blocked behind it",
    "s: crash at teardown",
    "  the library didn't answer in time",
  ]
}

fn mismatch_at(stage: Stage) -> Mismatch {
  Mismatch { stage, differences: [Difference { task: 0, expected: 1, reported: 2, chain: [] }] }
}

fn deadlock_at(stage: Stage) -> Deadlock {
  Deadlock { stage, cycle: [Link { waiter: 0, base: 1, mutex: 0, holder: 0 }] }
}

test "the table names the first difference, and counts the rest" {
  stages: List<Stage> = [:setup, :step(0), :step(2)]
  (from, to, summary) = each(
    (0, 1, "differs at setup"),
    (0, 2, "differs at setup and 1 later step"),
    (0, 3, "differs at setup and 2 later steps"),
    (1, 3, "differs at step 1 and 1 later step"),
  )
  report = report_of(Findings { mismatches: stages[from..to].map(mismatch_at) })
  expect report.verdict == :mismatch and report.summary == summary
}

test "deadlocks and mismatches are shown by their steps, and at one step the deadlock is first" {
  var findings = Findings { crash: Crash { stage: :teardown, fault: :died } }, lines = List<Text>()
  stages: List<Stage> = [:setup, :step(0), :step(1), :step(2)]
  for stage in stages {
    if stage != :setup and each(false, true) {
      findings.deadlocks.push(deadlock_at(stage))
      lines.append(report_of(Findings { deadlocks: [deadlock_at(stage)] }).details)
    }

    if each(false, true) {
      findings.mismatches.push(mismatch_at(stage))
      lines.append(report_of(Findings { mismatches: [mismatch_at(stage)] }).details)
    }
  }

  expect report_of(findings).details
    == lines + ["s: crash at teardown", "  the library's process died"]
}

test "wrong holders are shown after the tasks that differ" {
  text = "task low 1\ntask high 9\nmutex a\nmutex b\nmutex c\npriority low +02"
  mismatch = Mismatch {
    stage: :step(0),
    differences: [Difference { task: 0, expected: 2, reported: 1, chain: [] }],
    wrong_holders: [
      WrongHolder { mutex: 0, expected: :free, reported: :task(1) },
      WrongHolder { mutex: 1, expected: :task(0), reported: :free },
      WrongHolder { mutex: 2, expected: :task(1), reported: :unknown },
    ],
  }

  script = Script.parse(text, PriorityRange { lowest: 0, highest: 9 })
  expect Report.of("s", script, Findings { mismatches: [mismatch] }).details == [
    "s: mismatch at step 1 (line 6: priority low 2)",
    "  low: expected 2, but the library reports 1",
    "    2 is its base priority, and no more urgent task is blocked behind it",
    "  mutex a: expected free, but the library reports held by high",
    "  mutex b: expected held by low, but the library reports free",
    "  mutex c: expected held by high, but the library reports held by an unknown task",
  ]
}

test "the table has a row for each script, and counts each once" {
  crashed = report_of(Findings { crash: Crash { stage: :step(0), fault: :died } })
  reports = [
    crashed,
    report_of(Findings {}),
    crashed,
    Report.rejected("misspelled", "line 1: oops"),
  ]
  expect table_of(reports) == [
    "script      result    detail",
    "s           crash     died at step 1",
    "s           pass      3 steps",
    "s           crash     died at step 1",
    "misspelled  rejected  line 1: oops",
    "",
    "1 passed, 0 mismatched, 2 crashed, 1 rejected",
  ]
  expect exit_code(reports[1..2]) == 0 and exit_code(reports[..2]) == 1 and exit_code(reports) == 2
}
