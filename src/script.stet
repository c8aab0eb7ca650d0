// Reads a task script. The whole of it is checked here, and only a Script can be run, so a script
// with a mistake on any line never reaches the library.
import ./inheritance { Priority, TaskId }
import ./model { Action, Misstep, Model, MutexId }

// The priorities that the kernel is configured for, including both ends.
pub data PriorityRange { lowest: Priority, highest: Priority }

pub fn PriorityRange.has(self, priority: Int) -> Bool { @lowest <= priority <= @highest }

pub PriorityRange is Shown {
  fn text(self) -> Text { "{@lowest} to {@highest}" }
}

pub data Task { name: Text, base: Priority }
pub data Step { line: Int, action: Action, task: TaskId, mutex: MutexId }

pub spec fn Step.says(self, action: Action, task: Int, mutex: Int) -> Bool {
  @action == action and @task == task and @mutex == mutex
}

pub type Script {
  pub readonly range: PriorityRange,
  pub readonly tasks: List<Task> = [],
  pub readonly mutexes: List<Text> = [],
  pub readonly steps: List<Step> = [],
}
  // **No unknown names.** Each step is about a task and a mutex that the script declares.
  claim every step in @steps { step.task < @tasks.size and step.mutex < @mutexes.size }
  claim every task in @tasks { @range.lowest <= task.base <= @range.highest }

pub type Problem =
  | not_a_statement
  | bad_priority(Text, PriorityRange)
  | repeated_task(Text)
  | repeated_mutex(Text)
  | unknown_task(Text)
  | unknown_mutex(Text)
  | blocked(task: Text, mutex: Text)
  | not_the_holder(task: Text, mutex: Text)

pub data Rejection { line: Int, problem: Problem }

pub fn Rejection.message(self) -> Text {
  reason = match @problem {
    :not_a_statement =>
      "expected task NAME PRIORITY, mutex NAME, lock TASK MUTEX or unlock TASK MUTEX"
    :bad_priority(word, range) => "the priority {word} isn't a whole number from {range}"
    :repeated_task(name) => "there's already a task named {name}"
    :repeated_mutex(name) => "there's already a mutex named {name}"
    :unknown_task(name) => "unknown task {name}"
    :unknown_mutex(name) => "unknown mutex {name}"
    :blocked(task, mutex) => "{task} can't run, as it's blocked on {mutex}"
    :not_the_holder(task, mutex) => "{task} doesn't hold {mutex}"
  }

  "line {@line}: {reason}"
}

// The names that have been declared so far. Tasks and mutexes are named separately.
data Names { tasks: Map<Text, TaskId> = Map(), mutexes: Map<Text, MutexId> = Map() }

pub fn Script.parse(text: Str, range: PriorityRange) -> Script {
  var script = Script { range }, names = Names {}
  for index, line in text.trim_prefix("\u{feff}").lines() {
    (statement, _comment) = line.cut('#')
    script.add_statement(edit names, index + 1, statement.words().list()) catch problem {
      fail Rejection { line: index + 1, problem }
    }
  }

  script.rehearse()
  script
}

spec fn Names.fit(self, script: Script) -> Bool {
  (every _, task in @tasks { task < script.tasks.size })
    and every _, mutex in @mutexes { mutex < script.mutexes.size }
}

fn Script.add_statement(edit self, edit names: Names, line: Int, words: [Str]) {
  proved require names.fit(self)
  claim names.fit(self)

  match words {
    [] => {}
    ["task", name, priority] => {
      if names.tasks.has(name) { fail Problem.repeated_task(name) }
      base = parse_priority(priority, @range) else fail Problem.bad_priority(priority, @range)
      names.tasks[name] = @tasks.size
      @tasks.push(Task { name, base })
    }
    ["mutex", name] => {
      if names.mutexes.has(name) { fail Problem.repeated_mutex(name) }
      names.mutexes[name] = @mutexes.size
      @mutexes.push(name)
    }
    [verb, task_name, mutex_name] => {
      action = Action.from_name(verb) else fail Problem.not_a_statement
      task = names.tasks.get(task_name) else fail Problem.unknown_task(task_name)
      mutex = names.mutexes.get(mutex_name) else fail Problem.unknown_mutex(mutex_name)
      @steps.push(Step { line, action, task, mutex })
    }
    else => fail Problem.not_a_statement
  }
}

fn parse_priority(word: Str, range: PriorityRange) -> Priority? {
  number = try word.to_int()
  if range.has(number) { Priority(number) } else { none }
}

// Plays the script on the model alone, to find a step that no task could take. A kernel may do
// anything with such a step, and mustn't be blamed for it.
fn Script.rehearse(self) {
  var rehearsal = @starting_model()
  for step in @steps {
    rehearsal.apply(step.action, step.task, step.mutex) catch misstep {
      task = @tasks[step.task].name
      problem: Problem = match misstep {
        :blocked_on(mutex) => :blocked(task, @mutexes[mutex])
        :not_the_holder => :not_the_holder(task, @mutexes[step.mutex])
      }

      fail Rejection { line: step.line, problem }
    }
  }
}

pub fn Script.starting_model(self) -> Model {
  claim result.bases == @tasks.map(task => task.base) and result.holders.size == @mutexes.size
  claim every holder in result.holders { holder is none }

  Model.new(@tasks.map(task => task.base), @mutexes.size)
}

// The model once the first `count` steps have been taken.
pub spec fn Script.model_after(self, count: Int) -> Model {
  if count <= 0 or count > @steps.size { return @starting_model() }
  stepped(@model_after(count - 1), @steps[count - 1])
}

// This is only for `model_after`, since a spec function can't call a method that edits.
fn stepped(model: Model, step: Step) -> Model {
  var next = copy model
  next.apply(step.action, step.task, step.mutex) catch _ {}
  next
}
