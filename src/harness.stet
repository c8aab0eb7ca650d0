// Runs one script on both the library and the model, and collects what differs, deadlocks or
// crashes.
part proofs/runs

import ./comparison { Mismatch, agrees, compare, holders_agree }
import ./driver { Driver, Fault, NotStarted, WildReading, is_extended, is_left_by_run }
import ./kernel { Reading }
import ./model { Link, Model }
import ./script { Script }
import ./stage { Stage }

pub data Deadlock { stage: Stage, cycle: List<Link> }
pub data Crash { stage: Stage, fault: Fault }

// Each list is in the order of its stages. A crash comes after all that's in them.
pub data Findings {
  deadlocks: List<Deadlock> = [],
  mismatches: List<Mismatch> = [],
  crash: Crash? = none,
}

// With `keep_going`, a wrong priority doesn't end the script.
pub fn run(edit driver: Driver, name: Str, script: Script, keep_going: Bool = false) -> Findings {
  // The library is started, and read. Then each step is sent in order, and followed by one reading.
  claim before Driver.start(starter, started_name, started) {
    starter.history == old driver.history
      and started_name == name
      and started == script
      and Driver.start never called
  }

  claim before Driver.reading(_, read) {
    read == script and Driver.start returned _ and Driver.reading.calls.size == steps_sent()
  }

  claim before Driver.send(_, sent, index) {
    sent == script
      and index == steps_sent()
      and went_on_until(script, keep_going, index + 1)
      and Driver.reading.calls.size == index + 1
  }

  // **No impossible timeout.** One is only sent for a wait that the steps before it have left.
  claim before Driver.send(_, _, index) {
    if script.steps[index].action is :timeout(mutex) {
      script.model_after(index).waits_for(script.steps[index].task, mutex)
    }
  }

  // **A pass.** Every step was sent, and every reading agreed with the model.
  claim if succeeds and result.mismatches.is_empty() and result.crash is none {
    steps_sent() == script.steps.size
      and agreed_until(script, script.steps.size + 1)
      and Driver.stop returned _
  }

  // **Mismatches.** Each reading that differed has one, even if a crash comes after it. They're in
  // order, and no other reading has one.
  claim if succeeds {
    has_every_mismatch(result.mismatches, script, Driver.reading.calls.size)
  }

  claim if succeeds { are_real_mismatches(result.mismatches, script) }

  // **Keeping going.** Only a crash, or a reading that ends the script, leaves a step unsent.
  claim if succeeds and Driver.stop returned _ {
    steps_sent() == script.steps.size
      or (Driver.reading.calls[steps_sent()].result is some(reading)
        and not can_go_on(script.model_after(steps_sent()), reading, keep_going))
  }

  claim if succeeds and not keep_going { result.mismatches.size <= 1 }

  // **Deadlocks.** Each is reported at the step that closes it, even if the library crashes there.
  claim if succeeds { has_every_deadlock(result.deadlocks, script, steps_sent()) }
  claim if succeeds { are_real_deadlocks(result.deadlocks, script, steps_sent()) }

  // **Crashes.** Each is recorded with its kind and its stage, and none is made up.
  claim fails == (Driver.start failed NotStarted(_))
  claim if succeeds {
    if result.crash is some(crash) {
      has_failed_with(crash.fault)
        and if Driver.stop called {
          crash.stage is :teardown
        } else {
          crash.stage.is_reached_in(steps_sent())
        }
    } else {
      Fault.all.all(fault => not has_failed_with(fault))
    }
  }

  // Only a crash, or a wild reading, keeps a script from finishing its teardown.
  claim if succeeds {
    (Driver.stop returned _)
      == (result.crash is none and Driver.reading never failed WildReading(_))
  }

  claim is_left_by_run(driver.history, old driver.history, name)

  var findings = Findings {}, stage = Stage.setup, model = script.starting_model()
  play(edit driver, name, script, keep_going, edit stage, edit model, edit findings) catch failure {
    match failure {
      Fault(fault) => {
        prove Driver.reading never failed WildReading(_)
        prove has_every_mismatch(findings.mismatches, script, Driver.reading.calls.size)
        findings.crash = Crash { stage, fault }
      }
      WildReading(wild) => {
        // This reading is compared with the same model that it would have been in `play`.
        prove stage.is_reached_in(steps_sent())
          and identical(model, script.model_after(steps_sent()))
        prove Driver.reading.calls.size == steps_sent() + 1
        prove went_on_until(script, keep_going, steps_sent())
        prove has_every_mismatch(findings.mismatches, script, steps_sent())
        findings.record(
          compare(stage, model, wild.reported) else panic("a wild reading differs from the model")
        )
        prove has_one_for_reading(findings.mismatches, steps_sent())
        prove has_every_mismatch(findings.mismatches, script, steps_sent() + 1)
      }
      NotStarted(reason) => fail reason
    }
  }

  // A step is only sent after a reading. Without this, a mismatch's claims take a long search.
  prove steps_sent() <= Driver.reading.calls.size
  findings
}

// If this fails, `stage` and `model` say how far it got.
fn play(
  edit driver: Driver,
  name: Str,
  script: Script,
  keep_going: Bool,
  edit stage: Stage,
  edit model: Model,
  edit findings: Findings,
) {
  proved require stage == :setup and identical(model, script.starting_model())
  proved require findings == Findings {}

  driver.start(name, script)
  findings.record(compare(stage, model, driver.reading(script)))
  for index, step in script.steps {
    invariant steps_sent() == index and Driver.reading.calls.size == index + 1
    invariant stage.is_reached_in(steps_sent()) and identical(model, script.model_after(index))
    invariant is_extended(driver.history, old driver.history, name)
    invariant went_on_until(script, keep_going, index)
    invariant has_every_deadlock(findings.deadlocks, script, index)
    invariant are_real_deadlocks(findings.deadlocks, script, index)
    invariant has_every_mismatch(findings.mismatches, script, index + 1)
    invariant are_real_mismatches(findings.mismatches, script)
    invariant Driver.reading.calls[index].result is some(reading)
      and findings.ends_script(keep_going) == not can_go_on(model, reading, keep_going)
    invariant keep_going or findings.mismatches.size <= 1
    invariant if findings.mismatches.is_empty() { agreed_until(script, index + 1) }

    if findings.ends_script(keep_going) { break }
    prove went_on_until(script, keep_going, index + 1)

    stage = :step(index)
    model.apply(step.action, step.task) catch _ { panic("a Script was rehearsed") }

    // Only the task that has just blocked can have closed a cycle. After any other step, its
    // cycle is one that was there before.
    if step.action is :lock(_) and model.deadlock_of(step.task) is some(cycle) {
      findings.deadlocks.push(Deadlock { stage, cycle })
    }

    driver.send(script, index)
    findings.record(compare(stage, model, driver.reading(script)))
  }

  // Left until the next script began, a crash here would be blamed on that one.
  stage = :teardown
  driver.stop()
}

// A wrong holder always ends the script. The later steps were written for the model's holders, so
// one could have a task unlock a mutex that the library never gave it.
fn Findings.ends_script(self, keep_going: Bool) -> Bool {
  @mismatches.last() is some(latest) and (not keep_going or latest.wrong_holders.size > 0)
}

fn Findings.record(edit self, take mismatch: Mismatch?) {
  claim @deadlocks == old @deadlocks and @crash == old @crash
  claim if old mismatch is some(found) {
    @mismatches == old @mismatches + [found]
  } else {
    @mismatches == old @mismatches
  }

  claim every steps: Int {
    has_one_for_reading(@mismatches, steps)
      == (has_one_for_reading(old @mismatches, steps)
        or (old mismatch is some(found) and found.stage.is_reached_in(steps)))
  }

  if take mismatch is some(found) { @mismatches.push(found) }
}
