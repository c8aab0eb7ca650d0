// These tests call the real C code, in its sandbox.
import sim
import tasks

expect Kernel.builds().first() == "correct"

test "the library keeps its tasks and mutexes from one call to the next" {
  scheduler = Scheduler.open("correct")
  expect scheduler.start(0, 9, [1, 9], 1) == :ok(true)
  expect scheduler.lock(0, 0) is :ok and scheduler.lock(1, 0) is :ok
  expect scheduler.reading(0, 9) == :ok(Reading { priorities: [9, 9], holders: [0] })
  expect scheduler.unlock(0, 0) is :ok
  expect scheduler.reading(0, 9) == :ok(Reading { priorities: [1, 9], holders: [1] })
  expect scheduler.stop() is :ok

  expect scheduler.start(0, 9, [], 0) == :ok(true)
    and scheduler.reading(0, 9) == :ok(Reading { priorities: [], holders: [] })
}

test "the library makes no scheduler for a build that it doesn't have" {
  expect Scheduler.open("nightly").start(0, 9, [1], 1) == :ok(false)
}

// The sample kernel refuses a base priority outside its range, which shows what range it was given.
test "the library gets both ends of the range" {
  (base, is_started) = each((-4, false), (-3, true), (8, true), (9, false))
  expect Scheduler.open("correct").start(-3, 8, [base], 1) == :ok(is_started)
}

test "the widest priorities cross to the library and back" {
  lowest = -2_147_483_648
  highest = 2_147_483_647
  scheduler = Scheduler.open("correct")
  expect scheduler.start(lowest, highest, [highest, lowest], 1) == :ok(true)
  expect scheduler.reading(lowest, highest)
    == :ok(Reading { priorities: [highest, lowest], holders: [no_holder] })
}

test "a reading just past either end of the range is refused, and can still be fetched" {
  sim.allow_panics(1)
  (lowest, highest) = each((2, 9), (1, 8))
  scheduler = Scheduler.open("correct")
  expect scheduler.start(0, 9, [1, 9], 0) == :ok(true)
  expect tasks.isolated(() => scheduler.reading(lowest, highest)) fails _
  expect scheduler.last_reading() == :ok(Reading { priorities: [1, 9], holders: [] })
}

test "a holder is in range if it's a task, or stands for none" {
  (holder, is_in_range) = each((-2, false), (no_holder, true), (0, true), (1, true), (2, false))
  expect Reading { priorities: [1, 9], holders: [0, holder] }.is_in_range(0, 9) == is_in_range
}
