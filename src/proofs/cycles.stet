// Lemmas about which tasks are in a cycle, and how a step can close a new one.
part of inheritance

// A chain that's followed in two parts ends where the whole does.
proof fn chains_join(blockers: [TaskId?], start: Int, first: Int, rest: Int) {
  require first >= 0, rest >= 0
  claim if follow(blockers, start, first) is some(middle) {
    follow(blockers, start, first + rest) == follow(blockers, middle, rest)
  } else {
    follow(blockers, start, first + rest) is none
  }

  if rest > 0 { chains_join(blockers, start, first, rest - 1) }
}

pub proof fn free_tasks_lead_nowhere(blockers: [TaskId?], start: Int, end: Int) {
  require 0 <= start < blockers.size
  claim if blockers[start] is none { not leads_to(blockers, start, end) }

  prove every links: Int {
    if blockers[start] is none and links > 0 { follow(blockers, start, links) is none }
  }
}

// Once a chain has come back to its start, it only meets the same tasks again.
proof fn chain_stays_in_cycle(blockers: [TaskId?], cycle: [TaskId], start: Int, links: Int) {
  require cycle.size > 0, follow(blockers, start, cycle.size) == start
  require every at, task in cycle { follow(blockers, start, at) == task }
  claim any task in cycle { follow(blockers, start, links) == task }

  if links >= cycle.size {
    chains_join(blockers, start, cycle.size, links - cycle.size)
    chain_stays_in_cycle(blockers, cycle, start, links - cycle.size)
  }
}

// Apart from `mover`, each task is blocked on the same one as before, on one that can run, or on
// none.
pub spec fn only_blocks(before: [TaskId?], after: [TaskId?], mover: Int) -> Bool {
  before.size == after.size and is_graph(after) and every task in 0..after.size {
    if task != mover and after[task] is some(holder) {
      before[task] == holder or after[holder] is none
    }
  }
}

// Then a chain that ends at a blocked task was there before, or passes through `mover`.
proof fn new_chains_pass_through(
  before: [TaskId?],
  after: [TaskId?],
  mover: Int,
  start: Int,
  links: Int,
) {
  require only_blocks(before, after, mover)
  claim if follow(after, start, links) is some(end)
      and follow(after, start, links + 1) is not none {
    follow(before, start, links) == end or any at in 0..links { follow(after, start, at) == mover }
  }

  if links > 0 {
    new_chains_pass_through(before, after, mover, start, links - 1)
  }
}

// So a task that has just become deadlocked is in a cycle with `mover`.
pub proof fn new_cycles_pass_through(before: [TaskId?], after: [TaskId?], mover: Int, task: Int) {
  require only_blocks(before, after, mover)
  claim if leads_to(after, task, task) and not leads_to(before, task, task) {
    leads_to(after, mover, mover) and leads_to(after, mover, task)
  }

  prove every links: Int {
    if links > 0 and follow(after, task, links) == task and follow(before, task, links) != task {
      leads_to(after, mover, mover) and leads_to(after, mover, task)
    }
  } by {
    chains_join(after, task, 1, links - 1)
    new_chains_pass_through(before, after, mover, task, links)
    prove every at in 0..links {
      if follow(after, task, at) == mover {
        follow(after, mover, links) == mover and follow(after, mover, links - at) == task
      }
    } by {
      chains_join(after, task, at, links - at)
      chains_join(after, task, at, links)
      chains_join(after, task, links, at)
    }
  }
}
