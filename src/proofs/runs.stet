// The terms that the claims in harness.stet use, about the calls that a run has made so far.
part of harness

spec fn steps_sent() -> Int { Driver.send.calls.size }

// Each of the first `count` readings agreed with the model, as it was after the steps before it.
spec fn agreed_until(script: Script, count: Int) -> Bool {
  count <= Driver.reading.calls.size and every steps in 0..count {
    Driver.reading.calls[steps].result is some(reading)
      and agrees(script.model_after(steps), reading)
  }
}

// None of the first `count` readings ended the script.
spec fn went_on_until(script: Script, keep_going: Bool, count: Int) -> Bool {
  count <= Driver.reading.calls.size and every steps in 0..count {
    Driver.reading.calls[steps].result is some(reading)
      and can_go_on(script.model_after(steps), reading, keep_going)
  }
}

spec fn can_go_on(model: Model, reading: Reading, keep_going: Bool) -> Bool {
  opaque
  if keep_going { holders_agree(model, reading.holders) } else { agrees(model, reading) }
}

// A task that one of the first `count` steps deadlocks is in a cycle that's reported at that step.
spec fn has_every_deadlock(deadlocks: [Deadlock], script: Script, count: Int) -> Bool {
  every index in 0..count {
    every task in 0..script.tasks.size {
      if is_closed_at(script, index, task) {
        any deadlock in deadlocks {
          deadlock.stage.is_reached_in(index + 1)
            and any link in deadlock.cycle { link.waiter == task }
        }
      }
    }
  }
}

// Each report is of a real cycle, which its step closed. They're in order, and no step has two.
spec fn are_real_deadlocks(deadlocks: [Deadlock], script: Script, count: Int) -> Bool {
  (every deadlock in deadlocks {
    deadlock.stage is :step(index)
      and index < count
      and deadlock.cycle.first() is some(first)
      and is_closed_at(script, index, first.waiter)
      and script.model_after(index + 1).is_chain(deadlock.cycle, first.waiter, first.waiter)
  })
    and every at in 1..deadlocks.size {
      deadlocks[at - 1].stage is :step(earlier)
        and deadlocks[at].stage is :step(later)
        and earlier < later
    }
}

spec fn is_closed_at(script: Script, index: Int, task: Int) -> Bool {
  script.model_after(index + 1).is_deadlocked(task)
    and not script.model_after(index).is_deadlocked(task)
}

// Each of the first `count` readings that differed, or was wild, has a mismatch.
spec fn has_every_mismatch(mismatches: [Mismatch], script: Script, count: Int) -> Bool {
  count <= Driver.reading.calls.size and every steps in 0..count {
    has_one_for_reading(mismatches, steps)
      or if Driver.reading.calls[steps].result is some(reading) {
        agrees(script.model_after(steps), reading)
      } else {
        Driver.reading never failed WildReading(_)
      }
  }
}

spec fn has_one_for_reading(mismatches: [Mismatch], steps: Int) -> Bool {
  opaque
  any mismatch in mismatches { mismatch.stage.is_reached_in(steps) }
}

// Each has just the differences of the reading at its stage. They're in order, and no stage has
// two.
spec fn are_real_mismatches(mismatches: [Mismatch], script: Script) -> Bool {
  (every mismatch in mismatches {
    steps = steps_taken(mismatch)
    mismatch.stage.is_reached_in(steps)
      and steps < Driver.reading.calls.size
      and mismatch.lists_something()
      and if Driver.reading.calls[steps].result is some(reading) {
        mismatch.is_between(script.model_after(steps), reading)
      } else {
        any Driver.reading failed WildReading(wild) {
          mismatch.is_between(script.model_after(steps), wild.reported)
        }
      }
  })
    and every at in 1..mismatches.size {
      steps_taken(mismatches[at - 1]) < steps_taken(mismatches[at])
    }
}

spec fn steps_taken(mismatch: Mismatch) -> Int {
  if mismatch.stage is :step(index) { index + 1 } else { 0 }
}

spec fn has_failed_with(fault: Fault) -> Bool {
  Driver.start failed Fault(fault)
    or Driver.send failed Fault(fault)
    or Driver.reading failed Fault(fault)
    or Driver.stop failed Fault(fault)
}
