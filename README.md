# Priority Inheritance Harness

This program tests the mutexes of a small real-time kernel in user space, before you port it to
hardware. Your kernel is a C library, and you write scripts in which tasks lock and unlock mutexes.
The harness drives the library through each script, and after every step compares each task's priority
and each mutex's holder with its own model of priority inheritance. In that model, a task runs at the
highest base priority among itself and the tasks that are blocked on it, directly or through a chain.

The harness prints the first step that differs, with the chain of blocked tasks that explains the
expected value. If the library crashes or hangs, that's recorded against the script, and the rest of
the suite runs on a fresh scheduler.

The model, and the rules for running a script, are [proved](#whats-proved). The C code, noticing a
crash and the printed report are [only tested](#whats-only-tested).

## A first run
Build the harness with `stet build`, which needs a C compiler. It writes the program tmp/main, which
calls itself `inherit` in its messages, and the folder tmp/main.foreign that has to stay beside it.

It comes with a sample kernel, and with some scripts in suite/. This one is suite/chain.tasks.

    # A boost passes along a chain: high waits for mid, which waits for low.
    task low 1
    task mid 5
    task high 9
    mutex a
    mutex b

    lock low a
    lock mid b
    lock mid a     # low rises to 5
    lock high b    # mid and low rise to 9
    unlock low a   # low drops to 1, and mid gets a
    unlock mid a
    unlock mid b   # mid drops to 5
    unlock high b

The sample kernel has several builds, one that's correct and others that each have a bug. In the
build `shallow-boost`, a boost only reaches the first holder in a chain, and that script catches it.

    $ tmp/main --build shallow-boost suite/chain.tasks suite/nested.tasks
    suite/chain.tasks: mismatch at step 4 (line 11: lock high b)
      low: expected 9, but the library reports 5
        high (base 9) is blocked on b, held by mid
        mid (base 5) is blocked on a, held by low

    script              result    detail
    suite/chain.tasks   mismatch  differs at step 4
    suite/nested.tasks  pass      8 steps

    1 passed, 1 mismatched, 0 crashed, 0 rejected

Without `--build`, the correct build is tested, and both scripts pass.

## Writing a script
A script is a file with one statement on each line, which may end in LF, CR LF or CR. A word that
begins with `#` starts a comment. A name is any other word, and is declared before it's used. The
steps run in the order that they're written.

    task low 1        # a name and a base priority
    task high 9
    mutex a
    lock low a
    lock high a       # high blocks, and low rises to 9
    timeout high a    # high stops waiting, and low drops to 1
    lock high a
    priority high 7   # high's base priority changes, and low drops from 9 to 7
    unlock low a      # high gets the mutex, and low drops to 1

A released mutex goes to the waiter with the highest priority, counting any boost, and among equals to
the one that has waited longest.

A script is rejected, and none of it is sent to the library, if it has an unknown or repeated name,
a base priority outside the range, a lock or an unlock by a blocked task, an unlock by a task that
isn't the holder, or a timeout by a task that isn't waiting for that mutex. A script with no steps is
rejected too, even if it declares tasks.

A deadlock is reported with its cycle, and doesn't fail the script. But its tasks, and any that wait
behind them, stay blocked until a timeout ends a wait. If one locks or unlocks meanwhile, the script
is rejected, and the reason names the line that last closed the cycle. A cycle is reported and
counted each time that it closes, up to where the script ends.

## Reading the report
A run of a script has three stages. In the *setup*, the library makes a scheduler with the script's
tasks and mutexes. Then it's sent the *steps*, one at a time. In the *teardown*, it destroys the
scheduler. After the setup and after each step, the harness takes a *reading*, in which it asks for
every task's priority and every mutex's holder.

The report ends with a table that gives each script one of four results.

| Result | What it means |
|-|-|
| `pass` | Every reading agreed with the model. |
| `mismatch` | A reading differed from the model. The script ends there, unless you ask it to [keep going](#keeping-going-after-a-wrong-priority). |
| `crash` | At some stage the library `died`, `hung` or `garbled` its answer. The script ends there. |
| `rejected` | The script has a mistake or can't be read, or the library couldn't be started on it. The other scripts still run. |

The library runs in a sandboxed process of its own. It has *died* if that process ends, even by
`exit(0)`, and it has *hung* if a call outlasts the timeout. An answer is *garbled* if it isn't one that
the call could give, such as a reading with the wrong number of tasks, which points to damaged memory.

A wrong holder is a mismatch even if every priority agrees. It gets a line after any tasks that differ:

      mutex a: expected held by first, but the library reports held by second

Either side may be `free`. A holder that's none of the script's tasks is `held by an unknown task`.

A reading is *wild* if it has such a holder, or a priority outside the range. That's a mismatch too,
but it most likely comes from damaged memory, so the library's process is replaced with no teardown.

## Options and exit codes
Run it as `tmp/main [OPTIONS] SCRIPT...`.

| Option | Default | What it sets |
|-|-|-|
| `--build NAME` | the library's first | Which of the library's builds to test |
| `--min-priority N`, `--max-priority N` | 0, 255 | The kernel's priority range. A larger number is more urgent |
| `--timeout TIME` | 5s | How long the library may take over one call before it counts as hung. Loading it again gets as long |
| `--keep-going` | off | Whether a script goes on after a wrong priority. It takes no value |

The harness exits with 0 if every script passed, and 1 after a mismatch or a crash. It exits with 2 if
the command line was wrong or any script was rejected, whatever happened to the others. It exits with
101 if the report couldn't be written, and with 101 in place of 0 if the library's process didn't end
cleanly after it.

The report goes to standard output. A crash's signal and trace, and what the kernel prints, go to
standard error, [within some limits](#what-your-kernel-prints). Traces may be left out when crashes
come quickly.

## Testing your own kernel
Put its sources in kernel/, with a file that implements kernel/rtk.h on top of them, as kernel/sample.c
does. The file src/kernel.c is the *glue*, the C code that passes the harness's calls on to those
functions. Name your sources in place of kernel/sample.c on its `// cc:` line, and build again.

Your kernel has to supply all of these, and kernel/rtk.h says what each does.
There are some [limits](#limits) on what it may print, and on the faults that the harness can catch.

| Your kernel supplies | It's used |
|-|-|
| `rtk_builds` | Once, before the suite |
| `rtk_create`, `rtk_destroy` | At each script's setup and teardown |
| `rtk_lock`, `rtk_unlock` | For a `lock` or an `unlock` step |
| `rtk_timeout`, which ends a task's wait | Only for a `timeout` step |
| `rtk_set_base_priority` | Only for a `priority` step |
| `rtk_priority` | For every task, at the setup and after each step |
| `rtk_holder`, which gives a task's number or `RTK_NO_HOLDER` | For every mutex, at the same times |

If your kernel has no timed waits, or its priorities can't change, that function can be a stub that
calls `abort`. Only a script that has the step will reach it.

Coverage and leak checkers, such as gcc's `--coverage` and `-fsanitize=leak`, aren't supported.

The tests are written for the sample kernel, whose builds are `correct`, `shallow-boost`,
`drop-to-base`, `sticky-boost`, `stale-boost`, `blind-priority`, `last-come`, `wild-priority`,
`unlock-crash`, `read-crash`, `destroy-crash`, `create-crash`, `late-crash`, `unlock-exit`,
`unlock-term`, `unlock-interrupt`, `pool-leak`, `cycle-hang`, `read-hang`, `destroy-hang` and
`create-hang`.

## Keeping going after a wrong priority
A script ends at its first mismatch. With `--keep-going`, the steps after a wrong priority are sent
and compared as usual, against what the script alone leads to. Each step that differs is printed in
full, in order among the deadlocks. The table names the first, and counts the rest.

    $ tmp/main --build stale-boost --keep-going suite/timeout.tasks
    suite/timeout.tasks: mismatch at step 5 (line 12: timeout high b)
      low: expected 5, but the library reports 9
        mid (base 5) is blocked on a, held by low
      mid: expected 5, but the library reports 9
        5 is its base priority, and no more urgent task is blocked behind it
    suite/timeout.tasks: mismatch at step 7 (line 14: timeout mid a)
      low: expected 1, but the library reports 9
        1 is its base priority, and no more urgent task is blocked behind it
    suite/timeout.tasks: mismatch at step 8 (line 15: unlock mid b)
      low: expected 1, but the library reports 9
        1 is its base priority, and no more urgent task is blocked behind it
    suite/timeout.tasks: mismatch at step 9 (line 16: unlock high b)
      low: expected 1, but the library reports 9
        1 is its base priority, and no more urgent task is blocked behind it

    script               result    detail
    suite/timeout.tasks  mismatch  differs at step 5 and 3 later steps

    0 passed, 1 mismatched, 0 crashed, 0 rejected

A wrong holder still ends the script, since its later steps may be ones that your kernel can't take.
So does a wild reading. A crash after mismatches makes the result a crash, and all of them are shown
before it.

A script's lines are printed once it has ended, and are held in memory until then. That can be a lot
if a chain of hundreds of tasks is wrong at every step.

## When one script's damage shows in another
Each script gets a fresh scheduler, but scripts share the library's process until a fault ends it,
since that's how damage to the kernel's own memory shows at all. So a script that crashes in a process
that had been started on earlier ones gets a *second run*, in a new process. The crash stands, in the
totals and the exit code too. If the second run's result or detail is different, the report says so.

    $ tmp/main --build late-crash suite/out-of-order.tasks suite/nested.tasks
    suite/nested.tasks: crash at setup
      the library's process died
      before it, that process ran suite/out-of-order.tasks
      on its own: pass, 8 steps

    script                    result  detail
    suite/out-of-order.tasks  pass    6 steps
    suite/nested.tasks        crash   died at setup (on its own: pass)

    1 passed, 0 mismatched, 1 crashed, 0 rejected

A process that dies between two scripts, as by a thread or a timer that the kernel left running, is a
crash at the next one's setup, and is reported in the same way.

If the library *refuses* a script, by making no scheduler for it, the script is rejected. If its
process had run earlier scripts, they may have leaked what it needs. So that process is replaced, and
the script gets the same second run. The rejection stands, in the totals and the exit code too, and
the suite goes on in the new process.

    $ tmp/main --build pool-leak suite/chain.tasks suite/nested.tasks suite/timeout.tasks
    suite/timeout.tasks: rejected: the library couldn't make a scheduler for it
      before it, that process ran 2 scripts, from suite/chain.tasks to suite/nested.tasks
      on its own: pass, 10 steps

    script               result    detail
    suite/chain.tasks    pass      8 steps
    suite/nested.tasks   pass      8 steps
    suite/timeout.tasks  rejected  the library couldn't make a scheduler for it (on its own: pass)

    2 passed, 0 mismatched, 0 crashed, 1 rejected

A mismatch can also come from what an earlier script left, but it isn't run again. To tell, run that
script alone.

## Limits
### What your kernel prints
Your kernel's lines go to standard error, each after `src/kernel: `. Stet's runtime passes them out of the
sandbox, and can lose some. The harness can't change that without letting your kernel write files or
leave its sandbox. These limits never affect the report.

| The limit | To stay within it |
|-|-|
| Only 1,000 lines in a second get through, from all scripts and processes together. The rest of that second's are dropped, with a notice, even if they're your kernel's last words. | Run just the script that you're after, if it prints fewer. Otherwise pause for 2 ms after each line, as below, and allow for that in `--timeout`. |
| Lines are dropped while standard error is full, as it is behind a pager that's waiting or a terminal that's paused. So are those on how a process ended. There may be no notice. | Send it to a file, as in `tmp/main SCRIPT... 2> kernel.log`, and read that. |
| An unfinished line on the kernel's standard output is lost if its process crashes or is replaced. | End each line with `\n`, or print to `stderr`. |
| A line of over 8,192 bytes is split into several. Empty lines are left out. Control characters but for tabs, and bytes that aren't UTF-8, are replaced. | Print short lines of text. |

    printf("priority %zu\n", task);
    thrd_sleep(&(struct timespec){.tv_nsec = 2000000}, NULL);  // This is in <threads.h>.

### Signals
A signal that would end a plain C program, such as SIGSEGV, SIGTERM or SIGINT, is a crash unless your
kernel handles it. The exceptions are SIGHUP, SIGPIPE and SIGQUIT, which are ignored, so don't panic
with those. Set a handler for SIGTERM, SIGINT or SIGHUP in `rtk_create` or later, since one that's set
as the library loads is replaced.

Ctrl-C ends the harness, and no script is blamed. A suite under `nohup` survives a hangup. But if the
harness was started with SIGINT ignored, as by `&` in a shell script, Ctrl-C ends only the library's
process, which counts as a crash. Start such a suite with `setsid`, and Ctrl-C reaches neither.

### Stalls, loading and exiting
The glue only uses ISO C's library, which limits how it can end a kernel. One that suspends its own
process, or closes descriptors that it didn't open, stalls the harness with no table, whatever the
timeout.

No script is blamed for a fault as the library first loads, or as it exits after the suite.

| The library | What you get |
|-|-|
| crashes as it loads | The exit code 2, and no table |
| hangs as it loads | The harness stalls with no table, whatever the timeout |
| crashes as it exits, as in an `atexit` handler | The table, and then the exit code 101 in place of 0 |
| hangs as it exits | The table, and ten seconds later the exit code 101 in place of 0 |

After a fault as the library exits, the exit code 1 or 2 stays as it is, and only standard error tells.

Each new process has to load the library again. If it's gone, as after a `stet build` during the suite,
or crashes as it loads, or doesn't load within the timeout, the script is `rejected`, with the reason
`the library couldn't be loaded again`. It gets no second run, and each later script tries afresh. If
this befalls a second run, the first result stands, and the report adds `on its own: rejected` with
that reason. A crash in `rtk_create` is still the script's.

A load can't be interrupted, so the harness gives a late one up to ten seconds more before it goes on.
If that load never ends, no other can begin, and each later script waits for it and is rejected.

## What's proved
`stet prove` proves these rules, which are about the harness. Nothing is proved about a kernel, or
about any of the C code.

**The model**
- Each task is always at the highest present base priority among itself and the tasks that are
  blocked on it, directly or through a chain of any length, even in a cycle. So no boost outlives a
  timeout or a priority change that removes its cause.
- After an unlock, the releasing task is at exactly the highest of its base priority and the
  effective priorities of the waiters on the mutexes that it still holds. The mutex goes to the most
  urgent waiter, and among equals to the one that came first.
- A lock or an unlock changes the holder of no mutex but the one that it names.
- A timeout ends its task's wait and no other, and changes no holder or base priority. A priority
  step sets its task's base priority and no other, and changes no holder, wait or order of arrival.
- Working out priorities, chains and cycles always ends.

**Reading a script**
- The library is only started on a script that has been accepted in full.
- An accepted script's steps are its `lock`, `unlock`, `timeout` and `priority` lines, in order, each
  with the declared task, and the declared mutex or the priority, that it names. No blocked task
  locks or unlocks, and no task unlocks a mutex that it doesn't hold.
- No line is skipped. Every other line with words declares one of the script's tasks or mutexes.

**Each run of a script**
- The library is given the script's priority range, its base priorities and its number of mutexes.
- It's never sent a base priority outside the range, or a timeout for a wait that the model doesn't
  have. It's only asked for a timeout or a priority change by a step that says so.
- A pass means that every step was sent to the library, once and in order, and that every reading
  agreed with the model.
- A script that passes has had at least one step taken by the library.
- Each reading that differs is recorded as a mismatch, once and in order, and no other reading is.
  The script then doesn't pass, whatever its later steps do. What's expected comes from the script alone.
- No step is sent after a wrong holder or a wild reading, or without `--keep-going` after any
  mismatch. Otherwise every step is sent, unless the library crashes.
- A mismatch names its step, and lists every task that differs and no other. Each has a chain of real
  waits that leads to it from a task whose base priority is the expected one, unless it should be at
  its own base priority. It also lists every mutex whose holder differs and no other, in order, with
  both holders.
- Each link of a chain or a cycle has its waiter's base priority at that step.
- Up to where a script stops, a deadlock is recorded once each time that a step closes it, with all
  the tasks of its cycle. No other cycle is recorded.
- A crash or a hang that the harness notices is recorded against the script, with its kind and its
  step, and makes the script's result a crash. After a hang or a garbled answer, the harness asks
  the library's process to end.
- A run in a new process only counts as a crash once the library has loaded there. One that's rejected
  for want of a load was sent nothing.

**Running a suite**
- Once the command line is accepted and its build is found, every script is checked, in order,
  whatever happened to those before it. The harness then chooses the exit code 0 exactly when all
  of them passed.
- A script's report has as many lines as its deadlocks, mismatches and crash need, and each mismatch
  is put into words once.
- Every run of a script, including a second, keeps going just when `--keep-going` was given.

**A second run**
- The harness keeps a history of the library's process: how many scripts it has run, and the first and
  the last of them. Each script that reaches the library is added, and no other. A crash, a wild
  reading or a failed load empties the history, and so does a refusal if it had earlier scripts. After
  such a refusal, the harness asks the process to end.
- A script runs a second time exactly when it crashed or was refused, and the history had earlier
  scripts. It never runs a third time.
- The first run's result stands, and is reported before a second run starts.
- If the second run's result or detail differs, that's reported too, from that run and the history.
  Otherwise no line is added, and the table's detail stays as it was.

### Where the proofs stop
- They cover the calls that return. Apart from the model's own loops, they don't show that the
  harness can't panic or wait forever.
- Those about a whole script assume that the model gets through its steps without a panic.
  `stet prove` lists that assumption as `stepped`.
- They end at the calls into src/kernel.c.
- They're about what the harness finds and records, and not about what you see. The report's words,
  the order of its lines, and that all of them get printed, are only tested.
- They take a script's lines and words as given, and don't say that a good script is accepted.

### What's checked at run time
Each reading is checked against the priority range, for holders that are none of the tasks, and for
having one priority for each task and one holder for each mutex. The proofs above are about the
readings that pass, and those that are recognized as wild.

## What's only tested
`stet test --scripts` runs the tests in src/, and the scripts in test/ that drive the built program.
No proof covers these parts:
- Splitting a script into lines and words, accepting good scripts, rejecting a repeated name, and the
  reason given for a rejection, including the deadlock that it names.
- The glue, against the sample kernel.
- Noticing a crash, an exit or a hang, the time that `--timeout` allows, even across a pause, and
  getting a fresh process afterward. The scripts in test/ have real crashes and real hangs in the
  setup, a step, a reading and the teardown, and a kernel that calls `exit(0)`.
- Which signals are crashes. test/signals.sh raises each fatal one in each of a kernel's functions,
  and test/terminal.py has Ctrl-C and a hangup.
- Noticing that the library couldn't be loaded again. test/reload.sh has one that's built again, one
  that's slow, and ones that crash or hang as they load.
- That the kernel's lines all arrive if it stays within the limits, in test/output.sh.
- Noticing that a process died between two scripts. test/death.sh kills a real one.
- That the history is carried through the suite, and matches the real process.
  Generated suites on a fake kernel are compared with a plain model. test/blame.sh has real damage,
  and test/leak.sh a real leak.
- Telling a wild reading from a crash.
- The report as it's printed, and the table with its count of later steps.

The model is also tested against a plain one, and against the sample kernel, on generated scripts.
