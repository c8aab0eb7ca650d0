// Reads a task script. The whole of it is checked here, and only a Script can be run, so a script
// with a mistake on any line never reaches the library.
import ./inheritance { Priority, TaskId }
import ./model { Action, Link, Misstep, Model, MutexId }

// The priorities that the kernel is configured for, including both ends.
pub data PriorityRange { lowest: Priority, highest: Priority }

pub fn PriorityRange.has(self, priority: Int) -> Bool { @lowest <= priority <= @highest }

pub PriorityRange is Shown {
  fn text(self) -> Text { "{@lowest} to {@highest}" }
}

pub data Task { name: Text, base: Priority }
pub data Step { line: Int, action: Action, task: TaskId }

pub spec fn Step.says(self, action: Action, task: Int) -> Bool {
  @action == action and @task == task
}

pub type Script {
  pub readonly range: PriorityRange,
  pub readonly tasks: List<Task> = [],
  pub readonly mutexes: List<Text> = [],
  pub readonly steps: List<Step> = [],
}
  // **No unknown names.** Each step is about a task and a mutex that the script declares.
  claim every step in @steps { step.task < @tasks.size and step.action.fits(@mutexes.size) }
  // **No base priority is outside the range,** at the start or after any step.
  claim every task in @tasks { @range.lowest <= task.base <= @range.highest }
  claim every step in @steps {
    if step.action is :priority(base) { @range.lowest <= base <= @range.highest }
  }

pub type Problem =
  | not_a_statement
  | bad_priority(Text, PriorityRange)
  | repeated_task(Text)
  | repeated_mutex(Text)
  | unknown_task(Text)
  | unknown_mutex(Text)
  | blocked(task: Text, mutex: Text)
  | deadlocked(task: Text, mutex: Text, closing_line: Int)
  | not_the_holder(task: Text, mutex: Text)
  | not_waiting(task: Text, mutex: Text)
  | no_steps

// `line` is none if the problem is with the whole script.
pub data Rejection { line: Int?, problem: Problem }

pub fn Rejection.message(self) -> Text {
  reason = match @problem {
    :not_a_statement => "expected task NAME PRIORITY, mutex NAME, lock TASK MUTEX, unlock TASK MUTEX, timeout TASK MUTEX or priority TASK PRIORITY"
    :bad_priority(word, range) => "the priority {word} isn't a whole number from {range}"
    :repeated_task(name) => "there's already a task named {name}"
    :repeated_mutex(name) => "there's already a mutex named {name}"
    :unknown_task(name) => "unknown task {name}"
    :unknown_mutex(name) => "unknown mutex {name}"
    :blocked(task, mutex) => "{task} can't run, as it's blocked on {mutex}"
    :deadlocked(task, mutex, closing_line) =>
      "{task} can't run, as it's blocked on {mutex} by the deadlock at line {closing_line}"
    :not_the_holder(task, mutex) => "{task} doesn't hold {mutex}"
    :not_waiting(task, mutex) => "{task} isn't waiting for {mutex}"
    :no_steps => "it has no steps"
  }

  if @line is some(line) { "line {line}: {reason}" } else { reason }
}

// The names that have been declared so far. Tasks and mutexes are named separately.
data Names { tasks: Map<Text, TaskId> = Map(), mutexes: Map<Text, MutexId> = Map() }

fn Names.task(self, name: Str) -> TaskId { @tasks.get(name) else fail Problem.unknown_task(name) }

fn Names.mutex(self, name: Str) -> MutexId {
  @mutexes.get(name) else fail Problem.unknown_mutex(name)
}

pub fn Script.parse(text: Str, range: PriorityRange) -> Script {
  // **What's accepted is what was written.** A line that names an unknown task or mutex can't be
  // skipped, or taken to mean some other one.
  claim if succeeds {
    result.range == range and result.is_written_in(lines_of(text))
  }

  claim if succeeds { result.steps.size > 0 and result.can_take(result.steps.size) }

  var script = Script { range }, names = Names {}
  lines = lines_of(text)
  for index, line in lines {
    invariant names.fit(script) and script.range == range and script.is_written_in(lines[..index])

    script.add_statement(edit names, index + 1, words_of(line)) catch problem {
      fail Rejection { line: index + 1, problem }
    }
  }

  if script.steps.is_empty() { fail Rejection { line: none, problem: :no_steps } }
  script.rehearse()
  script
}

// A line ends in LF, CR LF or CR. `lines` also drops a byte-order mark.
fn lines_of(text: Str) -> List<Str> { text.lines().flat_map(line => line.split('\r').list()) }

// A comment runs from a word that begins with # to the end of the line.
fn words_of(line: Str) -> List<Str> {
  var words = line.words().list()
  if words.find_where(word => word.starts_with("#")) is some(comment) { words.truncate(comment) }
  words
}

// The steps are the lines that begin with a step's word, in order. Any other line with words
// declares one of the tasks or mutexes, and each of those comes from such a line.
spec fn Script.is_written_in(self, lines: [Str]) -> Bool {
  (every index, line in lines {
    if is_step(words_of(line)) {
      any step in @steps { step.line == index + 1 }
    } else {
      words_of(line).is_empty() or @has_declared(words_of(line))
    }
  })
    and (every step in @steps {
      1 <= step.line <= lines.size and @spells(step, words_of(lines[step.line - 1]))
    })
    and (every at in 1..@steps.size { @steps[at - 1].line < @steps[at].line })
    and (every task in @tasks {
      any line in lines { declares_task(words_of(line), task) }
    })
    and every mutex in @mutexes {
      any line in lines { declares_mutex(words_of(line), mutex) }
    }
}

spec fn is_step(words: [Str]) -> Bool {
  words.size > 0
    and (words[0] == "lock"
      or words[0] == "unlock"
      or words[0] == "timeout"
      or words[0] == "priority")
}

spec fn Script.spells(self, step: Step, words: [Str]) -> Bool {
  words.size == 3
    and step.task < @tasks.size
    and words[1] == @tasks[step.task].name
    and match step.action {
      :lock(mutex) => words[0] == "lock" and @mutexes.get(mutex) == words[2]
      :unlock(mutex) => words[0] == "unlock" and @mutexes.get(mutex) == words[2]
      :timeout(mutex) => words[0] == "timeout" and @mutexes.get(mutex) == words[2]
      :priority(base) => words[0] == "priority" and words[2].to_int() == base
    }
}

spec fn Script.has_declared(self, words: [Str]) -> Bool {
  (any task in @tasks { declares_task(words, task) })
    or any mutex in @mutexes { declares_mutex(words, mutex) }
}

spec fn declares_task(words: [Str], task: Task) -> Bool {
  words.size == 3
    and words[0] == "task"
    and words[1] == task.name
    and words[2].to_int() == task.base
}

spec fn declares_mutex(words: [Str], name: Str) -> Bool {
  words.size == 2 and words[0] == "mutex" and words[1] == name
}

spec fn Names.fit(self, script: Script) -> Bool {
  (every name, task in @tasks { task < script.tasks.size and script.tasks[task].name == name })
    and every name, mutex in @mutexes {
      mutex < script.mutexes.size and script.mutexes[mutex] == name
    }
}

fn Script.add_statement(edit self, edit names: Names, line: Int, words: [Str]) {
  proved require names.fit(self)
  claim names.fit(self)

  match words {
    [] => {}
    ["task", name, priority] => {
      if names.tasks.has(name) { fail Problem.repeated_task(name) }
      base = parse_priority(priority, @range)
      names.tasks[name] = @tasks.size
      @tasks.push(Task { name, base })
    }
    ["mutex", name] => {
      if names.mutexes.has(name) { fail Problem.repeated_mutex(name) }
      names.mutexes[name] = @mutexes.size
      @mutexes.push(name)
    }
    ["lock", task, mutex] =>
      @steps.push(Step { line, task: names.task(task), action: :lock(names.mutex(mutex)) })
    ["unlock", task, mutex] =>
      @steps.push(Step { line, task: names.task(task), action: :unlock(names.mutex(mutex)) })
    ["timeout", task, mutex] =>
      @steps.push(Step { line, task: names.task(task), action: :timeout(names.mutex(mutex)) })
    ["priority", task, base] => @steps.push(Step {
      line,
      task: names.task(task),
      action: :priority(parse_priority(base, @range)),
    })
    else => fail Problem.not_a_statement
  }
}

fn parse_priority(word: Str, range: PriorityRange) -> Priority {
  if word.to_int() is some(number) and range.has(number) { return Priority(number) }
  fail Problem.bad_priority(word, range)
}

// Plays the script on the model alone, to find a step that no task could take. A kernel may do
// anything with such a step, and mustn't be blamed for it.
fn Script.rehearse(self) {
  claim succeeds == @can_take(@steps.size)

  var rehearsal = @starting_model()
  for index, step in @steps {
    invariant identical(rehearsal, @model_after(index)) and @can_take(index)

    rehearsal.apply(step.action, step.task) catch misstep {
      task = @tasks[step.task].name
      problem: Problem = match misstep {
        :blocked_on(mutex) => match rehearsal.deadlock_ahead_of(step.task) {
          some(cycle) => :deadlocked(task, @mutexes[mutex], closing_line_of(cycle, @steps[..index]))
          none => :blocked(task, @mutexes[mutex])
        }
        :not_holding(mutex) => :not_the_holder(task, @mutexes[mutex])
        :not_waiting_for(mutex) => :not_waiting(task, @mutexes[mutex])
      }

      fail Rejection { line: step.line, problem }
    }
  }
}

// A cycle is closed by the last lock that any of its tasks takes.
fn closing_line_of(cycle: [Link], taken: [Step]) -> Int {
  members = Set.of(cycle.map(link => link.waiter))
  closing = taken.last_where(step => step.action is :lock(_) and members.has(step.task))
    else panic("a blocked task has tried a lock")
  closing.line
}

// The model allows each of the first `count` steps, when its turn comes.
spec fn Script.can_take(self, count: Int) -> Bool {
  count <= @steps.size and every index in 0..count {
    @model_after(index).allows(@steps[index].action, @steps[index].task)
  }
}

pub fn Script.starting_model(self) -> Model {
  claim result.bases == @tasks.map(task => task.base) and result.holders.size == @mutexes.size
  claim every holder in result.holders { holder is none }

  Model.new(@tasks.map(task => task.base), @mutexes.size)
}

// The model once the first `count` steps have been taken.
pub spec fn Script.model_after(self, count: Int) -> Model {
  if count <= 0 or count > @steps.size { return @starting_model() }
  stepped(@model_after(count - 1), @steps[count - 1])
}

// This is only for `model_after`, since a spec function can't call a method that edits.
fn stepped(model: Model, step: Step) -> Model {
  var next = copy model
  next.apply(step.action, step.task) catch _ {}
  next
}
