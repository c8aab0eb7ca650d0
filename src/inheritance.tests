fn priorities(bases: [Priority], blockers: [TaskId?]) -> List<Priority> {
  require bases.size == blockers.size
  require blockers.all(blocker => (blocker else 0) < blockers.size)

  standings_of(bases, blockers).map(standing => standing.priority)
}

test priorities {
  [], []                     => []
  [1, 9], [none, none]       => [1, 9]
  [1, 9], [none, 0]          => [9, 9]
  [9, 1], [none, 0]          => [9, 1]
  [1, 5, 9], [none, 0, 1]    => [9, 9, 9]
  [1, 9, 5], [none, 0, 1]    => [9, 9, 5]
  [1, 5, 9], [none, 0, 0]    => [9, 5, 9]
  [-7, -3], [none, 0]        => [-3, -3]
  [4], [0]                   => [4]
  [1, 5, 3], [1, 0, none]    => [5, 5, 3]
  [1, 5, 9, 2], [1, 0, 0, 1] => [9, 9, 9, 2]
}

test "a boost names the task that it came from" {
  expect standings_of([1, 5, 9], [none, 0, 1])[0]
    == Standing { priority: 9, source: 2, distance: 2 }
}

test "a waiter that's only as urgent as the holder lends it nothing" {
  expect standings_of([5, 5], [none, 0])[0] == Standing { priority: 5, source: 0, distance: 0 }
}

test "a chain runs from the source of a boost to the task that has it" {
  blockers: List<TaskId?> = [none, 0, 1]
  standings = standings_of([1, 5, 9], blockers)
  expect chain_of(blockers, standings[0]) == [2, 1, 0]
  expect chain_of(blockers, standings[2]) == [2]
}

test "a chain into a cycle doesn't go round it" {
  blockers: List<TaskId?> = [1, 0, 0]
  expect chain_of(blockers, standings_of([1, 5, 9], blockers)[1]) == [2, 0, 1]
}

test cycle_through {
  [none], 0       => none
  [none, 0, 1], 2 => none
  [0], 0          => [0]
  [1, 2, 0], 1    => [1, 2, 0]
  [1, 0, 0], 2    => none
}
