const bytes = PriorityRange { lowest: 0, highest: 255 }

test "a script's names become positions" {
  script = Script.parse(
    "\u{feff}# two tasks\r\ntask low 0\n\n\ttask  high 255 # urgent\nmutex a\nmutex low\nlock high low\nunlock high low",
    bytes,
  )
  expect script.tasks == [Task { name: "low", base: 0 }, Task { name: "high", base: 255 }]
  expect script.mutexes == ["a", "low"]
  expect script.steps
    == [Step { line: 7, action: :lock(1), task: 1 }, Step { line: 8, action: :unlock(1), task: 1 }]
}

expect Script.parse("", bytes) fails Rejection { line: none, problem: :no_steps }

test "a range may have just one priority, and a negative one" {
  range = PriorityRange { lowest: -3, highest: -3 }
  expect Script.parse("task t -3\nmutex m\nlock t m", range).tasks[0].base == -3
}

fn rejection_of(text: Str) -> Text {
  _ = Script.parse(text, bytes) catch e { return e.message() }
  "accepted"
}

// The lines come after three that declare the tasks t and u, and the mutex m.
fn rejection(lines: Str) -> Text { rejection_of("task t 1\ntask u 2\nmutex m\n{lines}") }

test rejection {
  "# lock t m"                                 => "it has no steps"
  "lock ghost m"                               => "line 4: unknown task ghost"
  "lock t m\nunlock t ghost"                   => "line 5: unknown mutex ghost"
  "lock m t"                                   => "line 4: unknown task m"
  "lock t m#2"                                 => "line 4: unknown mutex m#2"
  "lock T m"                                   => "line 4: unknown task T"
  "lock t late\nmutex late"                    => "line 4: unknown mutex late"
  "task t 5"                                   => "line 4: there's already a task named t"
  "mutex m"                                    => "line 4: there's already a mutex named m"
  "task v 256"                                 => "line 4: the priority 256 isn't a whole number from 0 to 255"
  "task v -1"                                  => "line 4: the priority -1 isn't a whole number from 0 to 255"
  "task v high"                                => "line 4: the priority high isn't a whole number from 0 to 255"
  "unlock t m"                                 => "line 4: t doesn't hold m"
  "lock t m\nunlock u m"                       => "line 5: u doesn't hold m"
  "mutex n\nlock t m\nlock u m\nlock u n"      => "line 7: u can't run, as it's blocked on m"
  "lock t m\nlock u m\nunlock t m\nunlock u m" => "accepted"
  "lock t m\nlock t m\nlock u m"               => "accepted"
}

test "a timeout has to name a wait that exists" {
  (lines, outcome) = each(
    ("timeout ghost phantom", "line 4: unknown task ghost"),
    ("timeout t phantom", "line 4: unknown mutex phantom"),
    ("timeout t m", "line 4: t isn't waiting for m"),
    ("lock t m\ntimeout t m", "line 5: t isn't waiting for m"),
    ("mutex n\nlock t m\nlock u m\ntimeout u n", "line 7: u isn't waiting for n"),
    ("lock t m\nlock u m\nunlock t m\ntimeout u m", "line 7: u isn't waiting for m"),
    ("lock t m\nlock u m\ntimeout u m\ntimeout u m", "line 7: u isn't waiting for m"),
    ("lock t m\nlock u m\ntimeout u m\nunlock u m", "line 7: u doesn't hold m"),
    ("lock t m\nlock t m\ntimeout t m\nunlock t m", "accepted"),
  )
  expect rejection(lines) == outcome
}

test "any task's priority may change, to one in the range" {
  (lines, outcome) = each(
    ("priority ghost 256", "line 4: unknown task ghost"),
    ("priority t 256", "line 4: the priority 256 isn't a whole number from 0 to 255"),
    ("priority t -1", "line 4: the priority -1 isn't a whole number from 0 to 255"),
    ("priority t m", "line 4: the priority m isn't a whole number from 0 to 255"),
    ("priority t 0\npriority t 255", "accepted"),
    ("lock t m\nlock t m\nlock u m\npriority t 3\npriority u 4", "accepted"),
  )
  expect rejection(lines) == outcome
}

test "a line of any other shape is rejected" {
  line = each(
    "task v",
    "task v 1 2",
    "mutex",
    "mutex a b",
    "lock t",
    "lock t m m",
    "grab t m",
    "timeout t",
    "timeout t m m",
    "priority t",
    "priority t 1 2",
  )
  expect Script.parse(line, bytes) fails Rejection { line: 1, problem: :not_a_statement }
}

table Word | text: Str {
  task     | "task "
  mutex    | "mutex "
  lock     | "lock "
  unlock   | "unlock "
  timeout  | "timeout "
  priority | "priority "
  name     | "a "
  number   | "1 "
  huge     | "99999999999999999999 "
  comment  | "#"
  line_end | "\n"
}

test "any jumble of words is read, or rejected at one of its lines or for having no steps" (
  words: List<Word>,
) {
  text = words.map(word => word.text).join("")
  _ = Script.parse(text, bytes) catch rejected {
    if rejected.problem == :no_steps {
      expect rejected.line is none
      expect text.lines()
        .all(line => line.words().first() is not some("lock" | "unlock" | "timeout" | "priority"))
    } else {
      expect rejected.line is some(line) and 1 <= line <= text.lines().size
    }

    return
  }
}

table Space | text: Str {
  one       | " "
  tab       | "\t"
  several   | " \t "
}

table Remark | text: Str {
  nothing    | ""
  plain      | " # why"
  statement  | "\t#lock ghost m # twice"
}

table Ending | text: Str {
  lf         | "\n"
  cr_lf      | "\r\n"
  cr         | "\r"
}

data Layout { is_indented: Bool, space: Space, remark: Remark, ending: Ending }

fn Layout.line(self, words: [Str]) -> Text {
  indent = if @is_indented { @space.text } else { "" }
  "{indent}{words.join(@space.text)}{@remark.text}{@ending.text}"
}

// The word may have any character but a space. Its first keeps it from beginning a comment.
fn word_from(drawn: Str) -> Text { "n" + drawn.words().list().join("") }

// The claims split a script with the parser's own `lines_of` and `words_of`, so this checks those.
test "a script reads back as it was written, whatever its names and its layout" (
  drawn_task: Text,
  drawn_mutex: Text,
  layouts: [Layout; 5],
) {
  task = word_from(drawn_task)
  mutex = word_from(drawn_mutex)
  text = layouts[0].line(["#", "a", "heading"])
    + layouts[1].line(["task", task, "1"])
    + layouts[2].line(["mutex", mutex])
    + layouts[3].line(["lock", task, mutex])
    + layouts[4].line(["unlock", task, mutex])

  script = Script.parse(text, bytes)
  expect script.tasks == [Task { name: task, base: 1 }] and script.mutexes == [mutex]
  expect script.steps
    == [Step { line: 4, action: :lock(0), task: 0 }, Step { line: 5, action: :unlock(0), task: 0 }]
}

test "a declared name with any mark and more text after it is unknown" {
  suffix = "{Char(u8(each(0x21..0x7f)))}2"
  expect rejection("lock t m{suffix}") == "line 4: unknown mutex m{suffix}"
  expect rejection("lock t{suffix} m") == "line 4: unknown task t{suffix}"
}

type FewTasks = Int where 0 <= it < 5

// Follows the blocked chain until it ends, or has gone on so long that it must be in a cycle.
fn task_in_cycle(blockers: [Int?], start: Int) -> Int? {
  var task = start
  for _ in blockers { task = try blockers[task] }
  task
}

// Each task holds a mutex of its own, so a lock of another's blocks it on that task.
test "a step by a blocked task is blamed on a deadlock just when its chain leads to one" (
  draws: List<(FewTasks, FewTasks)>,
) {
  var lines = [0, 1, 2, 3, 4].flat_map(n => ["task t{n} 1", "mutex m{n}", "lock t{n} m{n}"])
  var blockers = List<Int?>.filled(5, none), closing_lines = Map<Int, Int>()
  for (task, holder) in draws {
    if blockers[task] is some(awaited) {
      if holder > 1 {
        lines.push("priority t{task} {holder}")
        continue
      }

      blockers[task] = none
      lines.push("timeout t{task} m{awaited}")
    } else {
      blockers[task] = holder
      lines.push("lock t{task} m{holder}")
    }

    members = [0, 1, 2, 3, 4].filter_map(other => task_in_cycle(blockers, other))
    closing_lines.retain((member, _) => members.has(member))
    for member in members { _ = closing_lines.get_or_insert(member, lines.size) }
  }

  for task, blocker in blockers {
    holder = blocker else continue
    var expected = "line {lines.size + 1}: t{task} can't run, as it's blocked on m{holder}"
    if task_in_cycle(blockers, task) is some(member) {
      expected.add(" by the deadlock at line {closing_lines[member]}")
    }

    for verb in ["lock", "unlock"] {
      expect rejection_of("{lines.join("\n")}\n{verb} t{task} m{task}") == expected
    }
  }
}
