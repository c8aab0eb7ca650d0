// The harness's own model of a scheduler: who holds each mutex, who waits for it, and the
// priorities that follow from that.
import ./inheritance { Priority, Standing, TaskId }

// A mutex's position in its script.
pub type MutexId = Size

// What a step does to its task.
pub type Action = lock(MutexId) | unlock(MutexId) | timeout(MutexId) | priority(Priority)

pub fn Action.fits(self, mutex_count: Int) -> Bool {
  match self {
    :lock(mutex) | :unlock(mutex) | :timeout(mutex) => mutex < mutex_count
    :priority(_) => true
  }
}

// `turn` orders the waits by when they began.
pub data Wait { mutex: MutexId, turn: Int }

// A step that no task could take, whatever the kernel.
pub type Misstep = blocked_on(MutexId) | not_holding(MutexId) | not_waiting_for(MutexId)

pub type Model {
  pub readonly bases: List<Priority>,
  pub readonly holders: List<TaskId?>,  // For each mutex.
  pub readonly waits: List<Wait?>,
  pub readonly blockers: List<TaskId?>,
  pub readonly standings: List<Standing>,
  next_turn: Int = 0,
}
  claim @waits.size == @bases.size and are_consistent(@holders, @waits)
  claim are_blockers(@holders, @waits, @blockers)
  claim every wait in @waits {
    if wait is some(it) { it.turn < @next_turn }
  }
  // **The right priority.** With `inheritance.boosts_are_transitive`, these say that each task is
  // at the highest base priority among itself and the tasks whose chains lead to it.
  claim inheritance.has_no_inversion(@bases, @blockers, @standings)
  claim inheritance.has_sources(@bases, @blockers, @standings)

// Each holder is a task, and no task is left waiting for a free mutex.
spec fn are_consistent(holders: [TaskId?], waits: [Wait?]) -> Bool {
  (every mutex in 0..holders.size {
    if holders[mutex] is some(task) { task < waits.size }
  })
    and every task in 0..waits.size {
      if waits[task] is some(wait) {
        wait.mutex < holders.size and holders[wait.mutex] is not none
      }
    }
}

spec fn are_blockers(holders: [TaskId?], waits: [Wait?], blockers: [TaskId?]) -> Bool {
  blockers.size == waits.size and every task in 0..waits.size {
    if waits[task] is some(wait) {
      wait.mutex < holders.size and blockers[task] == holders[wait.mutex]
    } else {
      blockers[task] is none
    }
  }
}

fn blockers_of(holders: [TaskId?], waits: [Wait?]) -> List<TaskId?> {
  proved require are_consistent(holders, waits)
  claim are_blockers(holders, waits, result) and inheritance.is_graph(result)

  waits.map(wait => if wait is some(it) { holders[it.mutex] } else { none })
}

pub fn Model.new(bases: [Priority], mutex_count: Size) -> Model {
  claim result.bases == bases and result.holders.size == mutex_count
  claim every holder in result.holders { holder is none }

  holders = List<TaskId?>.filled(mutex_count, none)
  waits = List<Wait?>.filled(bases.size, none)
  blockers = blockers_of(holders, waits)
  standings = inheritance.standings_of(bases, blockers)
  Model { bases, holders, waits, blockers, standings }
}

pub fn Model.priority(self, task: TaskId) -> Priority { @standings[task].priority }

// **No boost outlives its cause.** Whatever steps led to a model, each task is at exactly the
// highest present base priority among itself and the tasks that are still blocked behind it.
pub proof fn no_boost_outlives_its_cause(model: Model, task: Int) {
  require 0 <= task < model.bases.size
  claim model.standings[task].priority >= model.bases[task]
  claim every behind in 0..model.bases.size {
    if inheritance.leads_to(model.blockers, behind, task) {
      model.standings[task].priority >= model.bases[behind]
    }
  } by {
    prove every links: Int {
      if inheritance.follow(model.blockers, behind, links) == task {
        model.standings[task].priority >= model.bases[behind]
      }
    } by {
      inheritance.boosts_are_transitive(model.bases, model.blockers, model.standings, behind, links)
    }
  }

  claim model.standings[task].priority == model.bases[task] or any behind in 0..model.bases.size {
    inheritance.leads_to(model.blockers, behind, task)
      and model.standings[task].priority == model.bases[behind]
  }
}

pub fn Model.apply(edit self, action: Action, task: TaskId) {
  require task < @bases.size and action.fits(@holders.size)
  claim terminates
  claim @bases.size == old @bases.size and @holders.size == old @holders.size
  claim fails == not (old self).allows(action, task)

  // The claims about a script replay it with this function, so it has to say all that a step does.
  claim if succeeds and action is :lock(mutex) {
    @holders[mutex] == ((old @holders)[mutex] else task)
      and @waits_for(task, mutex) == ((old @holders)[mutex] is not none)
  }

  claim if succeeds and action is :unlock(mutex) {
    @holders[mutex] == (old self).next_holder(mutex)
      and @holders[mutex] != task
      and not @waits_for(task, mutex)
  }

  claim every other in 0..@bases.size {
    @bases[other]
      == if action is :priority(base) and other == task { base } else { (old @bases)[other] }
  }

  claim every other in 0..@holders.size {
    (action is :lock(mutex) | :unlock(mutex) and mutex == other)
      or @holders[other] == (old @holders)[other]
  }

  claim every other in 0..@waits.size {
    if succeeds and action is :unlock(mutex) and @holders[mutex] == other {
      @waits[other] is none
    } else if succeeds and action is :timeout(_) and other == task {
      @waits[other] is none
    } else {
      (action is :lock(_) and other == task) or @waits[other] == (old @waits)[other]
    }
  }

  // Only a lock can deadlock a task: the one that takes it, and the others in that task's cycle.
  claim every other in 0..@bases.size {
    if @is_deadlocked(other) and not (old self).is_deadlocked(other) {
      action is :lock(_) and @is_deadlocked(task) and inheritance.leads_to(@blockers, task, other)
    }
  } by {
    inheritance.new_cycles_pass_through(old @blockers, @blockers, task, other)
    inheritance.free_tasks_lead_nowhere(@blockers, task, task)
  }

  claim if succeeds and action is :lock(_) | :unlock(_) { not (old self).is_deadlocked(task) } by {
    inheritance.free_tasks_lead_nowhere(old @blockers, task, task)
  }

  match action {
    :lock(mutex) => @lock(task, mutex)
    :unlock(mutex) => @unlock(task, mutex)
    :timeout(mutex) => @time_out(task, mutex)
    :priority(base) => @set_base(task, base)
  }
}

// A blocked task can't lock or unlock, only a mutex's holder can unlock it, and only a wait that
// exists can time out.
pub spec fn Model.allows(self, action: Action, task: Int) -> Bool {
  0 <= task < @waits.size and match action {
    :lock(mutex) => mutex < @holders.size and @waits[task] is none
    :unlock(mutex) => mutex < @holders.size and @waits[task] is none and @holders[mutex] == task
    :timeout(mutex) => @waits_for(task, mutex)
    :priority(_) => true
  }
}

// Takes the mutex if it's free. Otherwise the task blocks, even if it's the holder itself.
fn Model.lock(edit self, task: TaskId, mutex: MutexId) {
  require task < @bases.size and mutex < @holders.size
  claim @bases == old @bases and @holders.size == old @holders.size
  claim fails == (old @waits[task] is not none)
  claim if fails { identical(self, old self) }
  claim if succeeds {
    if old @holders[mutex] is none {
      @holders[mutex] == task and @waits[task] is none
    } else {
      @holders[mutex] == old @holders[mutex] and @waits_for(task, mutex)
    }
  }

  claim every other in 0..@holders.size {
    other == mutex or @holders[other] == (old @holders)[other]
  }

  claim every other in 0..@waits.size { other == task or @waits[other] == (old @waits)[other] }
  claim every other in 0..@waits.size {
    if succeeds and other != task and @waits_for(task, mutex) and @waits_for(other, mutex) {
      @came_before(other, task)
    }
  }

  if @waits[task] is some(wait) { fail Misstep.blocked_on(wait.mutex) }

  if @holders[mutex] is none {
    @holders[mutex] = task
  } else {
    @waits[task] = Wait { mutex, turn: @next_turn }
    @next_turn += 1
  }

  @blockers = blockers_of(@holders, @waits)
  @standings = inheritance.standings_of(@bases, @blockers)
}

// Hands the mutex to its next waiter, or leaves it free.
fn Model.unlock(edit self, task: TaskId, mutex: MutexId) {
  require task < @bases.size and mutex < @holders.size
  claim @bases == old @bases and @holders.size == old @holders.size
  claim fails == old (@waits[task] is not none or @holders[mutex] != task)
  claim if fails { identical(self, old self) }
  claim if succeeds {
    @holders[mutex] != task and @holders[mutex] == old @next_holder(mutex)
  }

  claim every other in 0..@holders.size {
    other == mutex or @holders[other] == (old @holders)[other]
  }

  claim every other in 0..@waits.size {
    if succeeds and @holders[mutex] == other {
      @waits[other] is none
    } else {
      @waits[other] == (old @waits)[other]
    }
  }

  // **The residual priority.** The task is never below its base or a waiter on a mutex that it
  // still holds, and never above them all.
  claim @priority(task) >= @bases[task]
  claim every waiter in 0..@waits.size {
    if @waits_on_holder(waiter, task) { @priority(task) >= @priority(waiter) }
  }

  claim @priority(task) == @bases[task] or any waiter in 0..@waits.size {
    @waits_on_holder(waiter, task) and @priority(task) == @priority(waiter)
  } by {
    inheritance.boosts_have_a_waiter(@bases, @blockers, @standings, task)
  }

  if @waits[task] is some(wait) { fail Misstep.blocked_on(wait.mutex) }
  if @holders[mutex] != task { fail Misstep.not_holding(mutex) }

  successor = @next_holder(mutex)
  @holders[mutex] = successor
  if successor is some(waiter) { @waits[waiter] = none }

  @blockers = blockers_of(@holders, @waits)
  @standings = inheritance.standings_of(@bases, @blockers)
}

// Ends the task's wait, without giving it the mutex.
fn Model.time_out(edit self, task: TaskId, mutex: MutexId) {
  require task < @bases.size
  claim @bases == old @bases and @holders == old @holders
  claim fails == not (old self).waits_for(task, mutex)
  claim if fails { identical(self, old self) } else { @waits[task] is none }
  claim every other in 0..@waits.size { other == task or @waits[other] == (old @waits)[other] }

  if @waits[task]?.mutex != mutex { fail Misstep.not_waiting_for(mutex) }

  @waits[task] = none
  @blockers = blockers_of(@holders, @waits)
  @standings = inheritance.standings_of(@bases, @blockers)
}

// If the task is waiting, it keeps its turn.
fn Model.set_base(edit self, task: TaskId, base: Priority) {
  require task < @bases.size
  claim @bases.size == old @bases.size and @bases[task] == base
  claim every other in 0..@bases.size { other == task or @bases[other] == (old @bases)[other] }
  claim @holders == old @holders and @waits == old @waits

  @bases[task] = base
  @standings = inheritance.standings_of(@bases, @blockers)
}

// The most urgent task that waits for the mutex. Among equals, it's the one that came first.
fn Model.next_holder(self, mutex: MutexId) -> TaskId? {
  claim if result is some(next) { next < @waits.size and @waits_for(next, mutex) }
  claim every waiter in 0..@waits.size {
    if @waits_for(waiter, mutex) { result is some(next) and not @outranks(waiter, next) }
  }

  var best: (TaskId, Wait)? = none
  for task, maybe_wait in @waits {
    invariant if best is some((leader, its_wait)) {
      leader < @waits.size and @waits[leader] == its_wait and its_wait.mutex == mutex
    }

    // No waiter so far should be served before the leader.
    invariant every waiter in 0..task {
      if @waits_for(waiter, mutex) { best is some((leader, _)) and not @outranks(waiter, leader) }
    }

    wait = maybe_wait else continue
    if wait.mutex != mutex { continue }
    if best is some((rival, rival_wait))
        and (-@priority(rival), rival_wait.turn) < (-@priority(task), wait.turn) {
      continue
    }

    best = (task, wait)
  }

  (try best).0
}

pub spec fn Model.waits_for(self, task: Int, mutex: Int) -> Bool {
  @waits[task] is some(wait) and wait.mutex == mutex
}

spec fn Model.came_before(self, first: Int, second: Int) -> Bool {
  @waits[first] is some(earlier) and @waits[second] is some(later) and earlier.turn < later.turn
}

spec fn Model.outranks(self, waiter: Int, rival: Int) -> Bool {
  @standings[waiter].priority > @standings[rival].priority
    or (@standings[waiter].priority == @standings[rival].priority and @came_before(waiter, rival))
}

spec fn Model.waits_on_holder(self, waiter: Int, holder: Int) -> Bool {
  @waits[waiter] is some(wait) and @holders[wait.mutex] == holder
}

// One link of a blocked chain. `base` is the waiter's base priority at the time.
pub data Link { waiter: TaskId, base: Priority, mutex: MutexId, holder: TaskId }

// Each link's waiter really waits for its mutex, which its holder really holds. The first waiter is
// `from`, each holder is the next waiter, and the last holder is `to`.
pub spec fn Model.is_chain(self, links: [Link], from: Int, to: Int) -> Bool {
  (every link in links {
    link.waiter < @waits.size
      and link.base == @bases[link.waiter]
      and @waits_for(link.waiter, link.mutex)
      and @holders[link.mutex] == link.holder
  })
    and (every at in 1..links.size { links[at - 1].holder == links[at].waiter })
    and if links.is_empty() {
      from == to
    } else {
      links[0].waiter == from and links[links.size - 1].holder == to
    }
}

// The links lead to `task` from one whose base priority is the priority that `task` has. There are
// none just when that's its own base priority.
pub spec fn Model.explains(self, links: [Link], task: Int) -> Bool {
  source = if links.is_empty() { task } else { links[0].waiter }
  0 <= task < @bases.size
    and @is_chain(links, source, task)
    and @bases[source] == @standings[task].priority
    and links.is_empty() == (@standings[task].priority == @bases[task])
}

fn Model.link_from(self, waiter: TaskId) -> Link {
  wait = @waits[waiter] else panic("a task in the middle of a chain is blocked")
  holder = @blockers[waiter] else panic("a mutex that's waited for has a holder")
  Link { waiter, base: @bases[waiter], mutex: wait.mutex, holder }
}

// The chain that gives a task its priority. It's empty if the task is at its base priority.
pub fn Model.chain_to(self, task: TaskId) -> List<Link> {
  require task < @bases.size
  claim terminates
  claim @explains(result, task)

  chain = inheritance.chain_of(@blockers, @standings[task])
  chain[..chain.size - 1].map(waiter => @link_from(waiter))
}

pub spec fn Model.is_deadlocked(self, task: Int) -> Bool {
  inheritance.leads_to(@blockers, task, task)
}

// The cycle that a task is part of, if it's in one.
pub fn Model.deadlock_of(self, task: TaskId) -> List<Link>? {
  require task < @bases.size
  claim terminates
  claim (result is not none) == @is_deadlocked(task)
  claim if result is some(links) { links.size > 0 and @is_chain(links, task, task) }
  claim every other in 0..@bases.size {
    if result is some(links) and inheritance.leads_to(@blockers, task, other) {
      any link in links { link.waiter == other }
    }
  }

  cycle = try inheritance.cycle_through(@blockers, task)
  cycle.map(waiter => @link_from(waiter))
}

// The cycle that a task is part of, or that its blocked chain leads into.
pub fn Model.deadlock_ahead_of(self, task: TaskId) -> List<Link>? {
  require task < @bases.size
  claim terminates

  // A chain that has as many links as there are tasks has got into a cycle.
  var reached = task
  for _ in @bases { reached = try @blockers[reached] }
  @deadlock_of(reached)
}
