// Priority inheritance over the graph of who is blocked on whom. A task is blocked on at most one
// other, so `blockers[task]` is the task that holds the mutex it waits for, or none if it can run.
part proofs/cycles

// These are the values of a C `int32_t`. A larger one is more urgent.
pub type Priority = Int where -2_147_483_648 <= it <= 2_147_483_647

// A task's position in its script.
pub type TaskId = Size

// A task's effective priority, and where that comes from.
pub data Standing {
  priority: Priority,
  source: TaskId,  // The task whose base priority this is, which may be the task itself.
  distance: Int,   // How many links of the blocked chain lead from `source` to the task.
}

pub spec fn is_graph(blockers: [TaskId?]) -> Bool {
  every task in 0..blockers.size {
    if blockers[task] is some(holder) { holder < blockers.size }
  }
}

// The task that's `links` links along the blocked chain from `start`, if the chain is that long.
pub spec fn follow(blockers: [TaskId?], start: Int, links: Int) -> Int? {
  if links <= 0 { return start }
  previous = try follow(blockers, start, links - 1)
  if 0 <= previous < blockers.size and blockers[previous] is some(holder) { holder } else { none }
}

// The blocked chain from `start` reaches `end`. If they're the same task, it's deadlocked.
pub spec fn leads_to(blockers: [TaskId?], start: Int, end: Int) -> Bool {
  any links: Int { links > 0 and follow(blockers, start, links) == end }
}

// Each priority is the base priority of the task itself, or of one whose chain leads to it. So
// the tasks of a cycle can't keep each other boosted to a priority that none of them was given.
// A task is its own source unless it has been boosted.
pub spec fn has_sources(bases: [Priority], blockers: [TaskId?], standings: [Standing]) -> Bool {
  bases.size == standings.size and every task in 0..standings.size {
    standings[task].source < bases.size
      and standings[task].priority == bases[standings[task].source]
      and standings[task].distance >= 0
      and (standings[task].distance == 0 or standings[task].priority > bases[task])
      and follow(blockers, standings[task].source, standings[task].distance) == task
  }
}

// No task is below its base priority, or below a task that's blocked on it.
pub spec fn has_no_inversion(
  bases: [Priority],
  blockers: [TaskId?],
  standings: [Standing],
) -> Bool {
  bases.size == standings.size
    and blockers.size == standings.size
    and every task in 0..standings.size {
      standings[task].priority >= bases[task]
        and if blockers[task] is some(holder) {
          holder < standings.size and standings[holder].priority >= standings[task].priority
        }
    }
}

// Works out every task's effective priority.
pub fn standings_of(bases: [Priority], blockers: [TaskId?]) -> List<Standing> {
  proved require bases.size == blockers.size and is_graph(blockers)
  claim terminates
  claim has_no_inversion(bases, blockers, result)
  claim has_sources(bases, blockers, result)

  var standings = List.filled_by(bases.size, task => Standing {
    priority: bases[task],
    source: task,
    distance: 0,
  })

  // Any order gives the same priorities. With the most urgent first, no task is raised twice.
  order = List.filled_by(bases.size, task => task).sorted_by(task => -bases[task])
  for done, start in order {
    invariant every task in order[..done] { has_lent(blockers, standings, task) }

    lend_along_chain(bases, blockers, edit standings, start)
  }

  standings
}

spec fn has_lent(blockers: [TaskId?], standings: [Standing], task: Int) -> Bool {
  if blockers[task] is some(holder) {
    standings[holder].priority >= standings[task].priority
  } else {
    true
  }
}

// Raises the tasks that `start` is blocked behind to its priority. It stops at the first that's
// already as high, so it can't go round a cycle twice.
fn lend_along_chain(
  bases: [Priority],
  blockers: [TaskId?],
  edit standings: [Standing],
  start: TaskId,
) {
  proved require standings.size == blockers.size and start < blockers.size and is_graph(blockers)
  proved require has_sources(bases, blockers, standings)
  claim terminates
  claim has_sources(bases, blockers, standings)
  claim every task in 0..blockers.size {
    standings[task].priority >= (old standings)[task].priority
  }

  claim every task in 0..blockers.size {
    if task == start or has_lent(blockers, old standings, task) {
      has_lent(blockers, standings, task)
    }
  }

  lent = standings[start].priority
  var waiter = start
  while blockers[waiter] is some(holder) and standings[holder].priority < lent {
    invariant waiter < blockers.size and standings[waiter].priority == lent

    // The only task that may have become more urgent than its holder is the one just raised.
    invariant every task in 0..blockers.size {
      if task != waiter and (task == start or has_lent(blockers, old standings, task)) {
        has_lent(blockers, standings, task)
      }
    }

    decreases standings.count(standing => standing.priority < lent)

    standings[holder] = Standing { ..standings[waiter], distance: standings[waiter].distance + 1 }
    waiter = holder
  }
}

// A boost reaches every task along a blocked chain, however long that is.
pub proof fn boosts_are_transitive(
  bases: [Priority],
  blockers: [TaskId?],
  standings: [Standing],
  waiter: Int,
  links: Int,
) {
  require has_no_inversion(bases, blockers, standings), 0 <= waiter < standings.size
  claim if follow(blockers, waiter, links) is some(holder) {
    0 <= holder < standings.size and standings[holder].priority >= standings[waiter].priority
  }

  if links > 0 {
    boosts_are_transitive(bases, blockers, standings, waiter, links - 1)
  }
}

// A task is only above its base priority while a task that's directly blocked on it is as high.
pub proof fn boosts_have_a_waiter(
  bases: [Priority],
  blockers: [TaskId?],
  standings: [Standing],
  task: Int,
) {
  require has_no_inversion(bases, blockers, standings), has_sources(bases, blockers, standings)
  require 0 <= task < standings.size
  claim standings[task].priority == bases[task] or any waiter in 0..standings.size {
    blockers[waiter] == task and standings[waiter].priority == standings[task].priority
  }

  boosts_are_transitive(
    bases,
    blockers,
    standings,
    standings[task].source,
    standings[task].distance - 1,
  )
}

// The blocked chain that a task's priority came along, from its source to the task itself.
pub fn chain_of(blockers: [TaskId?], standing: Standing) -> List<TaskId> {
  proved require is_graph(blockers) and standing.source < blockers.size and standing.distance >= 0
  claim terminates
  claim every links, task in result { follow(blockers, standing.source, links) == task }
  claim if follow(blockers, standing.source, standing.distance) is not none {
    result.size == standing.distance + 1
  }

  var chain: List<TaskId> = [standing.source], waiter = standing.source
  while chain.size <= standing.distance and blockers[waiter] is some(holder) {
    invariant waiter < blockers.size
      and 1 <= chain.size <= standing.distance + 1
      and waiter == chain[chain.size - 1]
    decreases standing.distance + 1 - chain.size

    chain.push(holder)
    waiter = holder
  }

  chain
}

// If the blocked chain from `start` comes back to it, returns the tasks on the way, beginning with
// `start`. A task that only waits behind a cycle isn't part of it.
pub fn cycle_through(blockers: [TaskId?], start: TaskId) -> List<TaskId>? {
  proved require is_graph(blockers) and start < blockers.size
  claim terminates
  claim if result is some(cycle) {
    cycle.size > 0
      and follow(blockers, start, cycle.size) == start
      and every links, task in cycle { follow(blockers, start, links) == task }
  }

  claim every other in 0..blockers.size {
    if result is some(cycle) and leads_to(blockers, start, other) { cycle.has(other) }
  }

  claim if result is none {
    every links: Int {
      if links > 0 { follow(blockers, start, links) != start }
    }
  }

  var chain = List<TaskId>(), is_seen = List.filled(blockers.size, false), next: TaskId? = start
  while next is some(task) and not is_seen[task] {
    invariant if next is some(it) {
      it < blockers.size and follow(blockers, start, chain.size) == it
    }

    invariant is_seen[start] == (chain.size > 0)
    invariant if chain.size == 0 { next == start and not is_seen.has(true) }
    invariant every seen in 0..blockers.size {
      if is_seen[seen] and blockers[seen] is some(holder) {
        next == holder or (is_seen[holder] and holder != start)
      }
    }

    decreases is_seen.count(seen => not seen)

    is_seen[task] = true
    chain.push(task)
    next = blockers[task]
  }

  if next == start {
    prove every links: Int {
      if follow(blockers, start, links) is some(task) {
        any member in chain { member == task }
      }
    } by {
      chain_stays_in_cycle(blockers, chain, start, links)
    }

    return chain
  }

  prove every links: Int {
    if links > 0 { follow(blockers, start, links) != start }
  } by {
    chain_stays_among(blockers, is_seen, start, links)
  }

  none
}

// If each marked task is blocked on a marked one other than `start`, or on none, then the chain
// from `start` never leaves them, and never comes back.
proof fn chain_stays_among(blockers: [TaskId?], is_marked: [Bool], start: Int, links: Int) {
  require is_graph(blockers),
    is_marked.size == blockers.size,
    0 <= start < blockers.size,
    is_marked[start]
  require every task in 0..blockers.size {
    if is_marked[task] and blockers[task] is some(holder) { is_marked[holder] and holder != start }
  }

  claim if follow(blockers, start, links) is some(task) {
    0 <= task < blockers.size and is_marked[task] and (links <= 0 or task != start)
  }

  if links > 0 { chain_stays_among(blockers, is_marked, start, links - 1) }
}
