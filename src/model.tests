fn Model.priorities(self) -> List<Priority> { @standings.map(standing => standing.priority) }

test "a task drops to the waiters that remain, in whatever order it unlocks" {
  var model = Model.new([1, 5, 9], 2)
  model.lock(0, 0)
  model.lock(0, 1)
  model.lock(1, 1)
  model.lock(2, 0)
  expect model.priorities() == [9, 5, 9]

  first = each(0, 1)
  model.unlock(0, first)
  expect model.priorities() == [if first == 0 { 5 } else { 9 }, 5, 9]
  model.unlock(0, 1 - first)
  expect model.priorities() == [1, 5, 9]
}

test "a mutex goes to a boosted waiter before one with a higher base priority" {
  var model = Model.new([1, 5, 2, 9], 2)
  model.lock(0, 0)
  model.lock(1, 0)
  model.lock(2, 1)
  model.lock(2, 0)
  model.lock(3, 1)
  expect model.chain_to(0) == [
    Link { waiter: 3, base: 9, mutex: 1, holder: 2 },
    Link { waiter: 2, base: 2, mutex: 0, holder: 0 },
  ]
  model.unlock(0, 0)
  expect model.holders == [2, 2] and model.priorities() == [1, 5, 9, 9]
}

test "equal waiters are served in the order that they came" {
  var model = Model.new([1, 5, 5], 1)
  first = each(1, 2)
  for task in [0, first, 3 - first] { model.lock(task, 0) }
  model.unlock(0, 0)
  expect model.holders == [first]
}

test "locking a mutex twice is a deadlock" {
  var model = Model.new([3], 1)
  model.lock(0, 0)
  expect model.deadlock_of(0) is none
  model.lock(0, 0)
  expect model.deadlock_of(0) == [Link { waiter: 0, base: 3, mutex: 0, holder: 0 }]
  expect model.unlock(0, 0) fails :blocked_on(0)
}

test "a task that times out of its own mutex still holds it" {
  var model = Model.new([3], 1)
  model.lock(0, 0)
  model.lock(0, 0)
  model.time_out(0, 0)
  expect model.holders == [0] and model.deadlock_of(0) is none
  expect model.time_out(0, 0) fails :not_waiting_for(0)
}

test "the tasks of a cycle don't keep a boost whose cause has gone" {
  var model = Model.new([2, 4, 9], 2)
  for (task, mutex) in [(0, 0), (1, 1), (0, 1), (1, 0), (2, 0)] { model.lock(task, mutex) }
  expect model.priorities() == [9, 9, 9]

  if each(true, false) { model.time_out(2, 0) } else { model.set_base(2, 0) }
  expect model.priorities()[..2] == [4, 4]
  model.set_base(1, 1)
  expect model.priorities()[..2] == [2, 2]
}

// The spec's rules, written the slow way, with a queue for each mutex whose head is its holder.
data Plain { bases: List<Priority>, queues: List<List<TaskId>> }

fn Plain.is_blocked(self, task: TaskId) -> Bool {
  @queues.any(queue => queue.size > 0 and queue[1..].has(task))
}

fn Plain.blocked_behind(self, task: TaskId) -> List<TaskId> {
  var behind = List<TaskId>()
  for _ in @bases {
    for queue in @queues {
      if queue.size > 0 and (queue[0] == task or behind.has(queue[0])) {
        for waiter in queue[1..] { behind.push_unique(waiter) }
      }
    }
  }

  behind
}

fn Plain.priority(self, task: TaskId) -> Priority {
  var highest = @bases[task]
  for waiter in @blocked_behind(task) { highest = max(highest, @bases[waiter]) }
  highest
}

// Returns false if the step can't be taken.
fn Plain.apply(edit self, action: Action, task: TaskId) -> Bool {
  match action {
    :lock(mutex) => @lock(task, mutex)
    :unlock(mutex) => @unlock(task, mutex)
    :timeout(mutex) => @time_out(task, mutex)
    :priority(base) => {
      @bases[task] = base
      true
    }
  }
}

fn Plain.lock(edit self, task: TaskId, mutex: MutexId) -> Bool {
  if @is_blocked(task) { return false }
  @queues[mutex].push(task)
  true
}

fn Plain.unlock(edit self, task: TaskId, mutex: MutexId) -> Bool {
  if @is_blocked(task) or @queues[mutex].first() != task { return false }
  var queue = copy @queues[mutex][1..]
  if queue.map(waiter => @priority(waiter)).max() is some(highest) {
    next = queue.find_where(waiter => @priority(waiter) == highest) else panic("one is highest")
    successor = queue.remove(next)
    queue.insert(0, successor)
  }

  @queues[mutex] = queue
  true
}

fn Plain.time_out(edit self, task: TaskId, mutex: MutexId) -> Bool {
  if @queues[mutex].is_empty() { return false }
  place = @queues[mutex][1..].find(task) else return false
  _ = @queues[mutex].remove(place + 1)
  true
}

type FewPriorities = Int where -1 <= it <= 3
type FewTasks = Int where 0 <= it < 6
type FewMutexes = Int where 0 <= it < 4
type Verb = lock | unlock | timeout | priority

test "the model agrees with a plain one" (
  bases: [FewPriorities; 6],
  steps: List<(Verb, FewTasks, FewMutexes, FewPriorities)>,
) {
  var plain = Plain { bases: bases.map(base => base), queues: [[], [], [], []] }
  var model = Model.new(plain.bases, 4)
  for (verb, drawn_task, mutex, base) in steps {
    // Most timeouts are of the task's own wait, and most unlocks are by the holder, or few of them
    // could be taken.
    action: Action = match verb {
      :lock => :lock(mutex)
      :unlock => :unlock(mutex)
      :priority => :priority(base)
      :timeout =>
        :timeout(if drawn_task > 0 { model.waits[drawn_task]?.mutex else mutex } else { mutex })
    }

    task = if verb == :unlock and drawn_task > 0 {
      plain.queues[mutex].first() else drawn_task
    } else {
      drawn_task
    }

    before = model.priority(task)
    if plain.apply(action, task) {
      model.apply(action, task)
    } else {
      expect model.apply(action, task) fails _
    }

    if verb == :unlock { expect model.priority(task) <= before }
    expect model.holders == plain.queues.map(queue => queue.first())
    for each_task in 0..6 {
      expect model.priority(each_task) == plain.priority(each_task)
      expect (model.deadlock_of(each_task) is not none)
        == plain.blocked_behind(each_task).has(each_task)

      var reached = model.standings[each_task].source
      expect plain.bases[reached] == plain.priority(each_task)
      for link in model.chain_to(each_task) {
        queue = plain.queues[link.mutex]
        expect link.waiter == reached and queue[1..].has(link.waiter) and queue[0] == link.holder
        expect link.base == plain.bases[link.waiter]
        reached = link.holder
      }

      expect reached == each_task
    }
  }
}
