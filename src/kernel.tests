// These tests call the real C code, in its sandbox.
import sim
import tasks

expect Kernel.builds().first() == "correct"

test "the library keeps its tasks and mutexes from one call to the next" {
  scheduler = Scheduler.open("correct")
  expect scheduler.start(0, 9, [1, 9], 1, is_reused: false) == :ok(:started)
  expect scheduler.lock(0, 0) is :ok and scheduler.lock(1, 0) is :ok
  expect scheduler.reading(0, 9) == :ok(Reading { priorities: [9, 9], holders: [0] })
  expect scheduler.unlock(0, 0) is :ok
  expect scheduler.reading(0, 9) == :ok(Reading { priorities: [1, 9], holders: [1] })
  expect scheduler.stop() is :ok

  expect scheduler.start(0, 9, [], 0, is_reused: false) == :ok(:started)
    and scheduler.reading(0, 9) == :ok(Reading { priorities: [], holders: [] })
}

test "the library makes no scheduler for a build that it doesn't have" {
  expect Scheduler.open("nightly").start(0, 9, [1], 1, is_reused: false) == :ok(:refused)
}

// After a crash, the handle is opened again, just as it's opened here.
test "a handle knows whether it has been started on a script, even one that was refused" {
  scheduler = Scheduler.open("correct")
  expect scheduler.start(0, 9, [1], 0, is_reused: true) == :ok(:process_lost)
  expect scheduler.start(0, 9, [10], 0, is_reused: false) == :ok(:refused)
  expect scheduler.start(0, 9, [1], 0, is_reused: true) == :ok(:started)
}

// The sample kernel refuses a base priority outside its range, which shows what range it was given.
test "the library gets both ends of the range" {
  (base, start) =
    each((-4, Start.refused), (-3, Start.started), (8, Start.started), (9, Start.refused))
  expect Scheduler.open("correct").start(-3, 8, [base], 1, is_reused: false) == :ok(start)
}

test "the widest priorities cross to the library and back" {
  lowest = -2_147_483_648
  highest = 2_147_483_647
  scheduler = Scheduler.open("correct")
  expect scheduler.start(lowest, highest, [highest, lowest], 1, is_reused: false) == :ok(:started)
  expect scheduler.reading(lowest, highest)
    == :ok(Reading { priorities: [highest, lowest], holders: [no_holder] })
}

test "a reading just past either end of the range panics, and can still be fetched" {
  sim.allow_panics(1)
  (lowest, highest) = each((2, 9), (1, 8))
  scheduler = Scheduler.open("correct")
  expect scheduler.start(0, 9, [1, 9], 0, is_reused: false) == :ok(:started)
  expect tasks.isolated(() => scheduler.reading(lowest, highest)) fails _
  expect scheduler.last_reading() == :ok(Reading { priorities: [1, 9], holders: [] })
}

test "a holder is wild unless it's a task, or stands for none" {
  (holder, is_wild) = each((-2, true), (no_holder, false), (0, false), (1, false), (2, true))
  expect Reading { priorities: [1, 9], holders: [0, holder] }.is_wild(0, 9) == is_wild
}
