// Compares one of the library's readings with the model.
import ./inheritance { Priority, TaskId }
import ./kernel { Reading, no_holder }
import ./model { Link, Model, MutexId }
import ./stage { Stage }

// `chain` explains the expected priority. It's empty if that's the task's base priority.
pub data Difference { task: TaskId, expected: Priority, reported: Priority, chain: List<Link> }

pub type Holder = free | task(TaskId) | unknown
pub data WrongHolder { mutex: MutexId, expected: Holder, reported: Holder }

pub data Mismatch {
  stage: Stage,
  differences: List<Difference> = [],
  wrong_holders: List<WrongHolder> = [],
}

pub fn compare(stage: Stage, model: Model, reading: Reading) -> Mismatch? {
  require reading.priorities.size == model.bases.size and reading.holders.size == model.holders.size
  claim (result is none) == agrees(model, reading)
  claim if result is some(mismatch) {
    mismatch.stage == stage and mismatch.lists_something() and mismatch.is_between(model, reading)
  }

  claim holders_agree(model, reading.holders)
    == not (result is some(it) and it.wrong_holders.size > 0)

  differences = compare_priorities(model, reading.priorities)
  wrong_holders = compare_holders(model, reading.holders)
  if differences.is_empty() and wrong_holders.is_empty() { return none }
  Mismatch { stage, differences, wrong_holders }
}

fn compare_priorities(model: Model, reported: [Priority]) -> List<Difference> {
  require reported.size == model.bases.size
  claim result.is_empty() == priorities_agree(model, reported)
  claim are_differences(result, model, reported)

  var differences = List<Difference>()
  for task, priority in reported {
    expected = model.priority(task)
    if priority != expected {
      differences.push(Difference {
        task,
        expected,
        reported: priority,
        chain: model.chain_to(task),
      })
    }
  }

  differences
}

fn compare_holders(model: Model, reported: [Int]) -> List<WrongHolder> {
  require reported.size == model.holders.size
  claim result.is_empty() == holders_agree(model, reported)
  claim are_wrong_holders(result, model, reported)

  var wrong_holders = List<WrongHolder>()
  for mutex, number in reported {
    expected = model.holders[mutex] else no_holder
    if number != expected {
      wrong_holders.push(WrongHolder {
        mutex,
        expected: holder_of(expected, model.bases.size),
        reported: holder_of(number, model.bases.size),
      })
    }
  }

  wrong_holders
}

fn holder_of(number: Int, task_count: Size) -> Holder {
  if number == no_holder {
    :free
  } else if 0 <= number < task_count {
    :task(number)
  } else {
    :unknown
  }
}

pub spec fn agrees(model: Model, reading: Reading) -> Bool {
  opaque
  priorities_agree(model, reading.priorities) and holders_agree(model, reading.holders)
}

spec fn priorities_agree(model: Model, reported: [Priority]) -> Bool {
  reported.size == model.standings.size
    and every task in 0..reported.size { reported[task] == model.standings[task].priority }
}

pub spec fn holders_agree(model: Model, reported: [Int]) -> Bool {
  reported.size == model.holders.size
    and every mutex in 0..reported.size { is_holder(reported[mutex], model.holders[mutex]) }
}

spec fn is_holder(number: Int, holder: TaskId?) -> Bool {
  if holder is some(task) { number == task } else { number == no_holder }
}

pub spec fn Mismatch.lists_something(self) -> Bool { @differences.size + @wrong_holders.size > 0 }

pub spec fn Mismatch.is_between(self, model: Model, reading: Reading) -> Bool {
  opaque
  are_differences(@differences, model, reading.priorities)
    and are_wrong_holders(@wrong_holders, model, reading.holders)
}

// Each task that differs is listed once, in order, with both priorities and the chain that explains
// the expected one. No other task is listed.
spec fn are_differences(differences: [Difference], model: Model, reported: [Priority]) -> Bool {
  opaque
  reported.size == model.standings.size
    and (every difference in differences { is_real(difference, model, reported) })
    and (every at in 1..differences.size { differences[at - 1].task < differences[at].task })
    and every task in 0..reported.size {
      reported[task] == model.standings[task].priority
        or any difference in differences { difference.task == task }
    }
}

spec fn is_real(difference: Difference, model: Model, reported: [Priority]) -> Bool {
  difference.task < reported.size
    and difference.task < model.standings.size
    and difference.reported == reported[difference.task]
    and difference.expected == model.standings[difference.task].priority
    and difference.reported != difference.expected
    and model.explains(difference.chain, difference.task)
}

// Each mutex whose holder differs is listed once, in order, with both holders. No other is listed.
spec fn are_wrong_holders(wrong_holders: [WrongHolder], model: Model, reported: [Int]) -> Bool {
  opaque
  reported.size == model.holders.size
    and (every wrong in wrong_holders { is_wrong(wrong, model, reported) })
    and (every at in 1..wrong_holders.size {
      wrong_holders[at - 1].mutex < wrong_holders[at].mutex
    })
    and every mutex in 0..reported.size {
      is_holder(reported[mutex], model.holders[mutex])
        or any wrong in wrong_holders { wrong.mutex == mutex }
    }
}

spec fn is_wrong(wrong: WrongHolder, model: Model, reported: [Int]) -> Bool {
  wrong.mutex < reported.size
    and wrong.mutex < model.holders.size
    and wrong.expected != wrong.reported
    and wrong.expected.stands_for(model.holders[wrong.mutex] else no_holder, model.bases.size)
    and wrong.reported.stands_for(reported[wrong.mutex], model.bases.size)
}

spec fn Holder.stands_for(self, number: Int, task_count: Int) -> Bool {
  match self {
    :free => number == no_holder
    :task(task) => number == task and task < task_count
    :unknown => number < no_holder or number >= task_count
  }
}
