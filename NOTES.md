# Notes

## Open questions
- May the glue use POSIX's `sigaction`? SPEC.md allows only C's standard library, which can't tell who sent a signal. So if the harness was started with SIGINT ignored, as by `&` in a shell script, a Ctrl-C counts as the kernel's crash. That's the safer mistake, as it keeps rule 16.

## Rules that must always hold
1. I'm held to the right priority: the highest of a task's base priority and those of all the tasks blocked on it, directly or through a chain.
2. After an unlock, the releasing task is at the highest of its base priority and the waiters on the mutexes it still holds, never below and never above.
3. A deadlock is reported as one, and never hangs the harness.
4. A script that names an unknown task or mutex never reaches my kernel.
5. A script passes only if my kernel agreed with the model after every step. Otherwise I see the first step that differed, and the chain that explains it.
6. A crash is recorded against the script that was running, and the rest of the suite still runs, on a fresh scheduler.
7. A crash is never dropped or turned into a pass, whatever a second run does.
8. If a script would get another result on its own than the crash that I'm shown, I'm told, along with what its process ran first.
9. A script that passes has sent at least one step to my kernel.
10. No boost outlives its cause. After a timeout or a priority change, each task is expected at exactly the highest present base priority among itself and the tasks still blocked behind it, even in a cycle.
11. A script passes only if my kernel agreed on every holder after every step. After a wrong holder, it's sent no further step.
12. A timeout for a wait that doesn't exist, or a base priority outside the range, never reaches my kernel.
13. A script that differed at any step never passes, even if every later step agrees.
14. Every step at which my kernel was seen to differ is shown, once and in order, and no other step is.
15. Without `--keep-going`, no step is sent after any mismatch.
16. A script during which my kernel raised SIGTERM or SIGINT, and didn't handle it, never passes.
17. A script isn't called a crash because the library couldn't be loaded.
18. If my kernel refuses a script that would get another result on its own, I'm told, along with what its process ran first.

## Other rules
- Priorities and holders are also compared before the first step, and a difference there is "at setup".
- A script stops at a crash, and without `--keep-going` at its first mismatch. A deadlock after where it stops isn't reported.
- With `--keep-going`, a script goes on after a wrong priority that's in range, even at setup. What's expected follows from the script alone. A wrong holder still ends it (rule 11), whatever the priorities at that step. The step that ends it is shown and counted like the others.
- A mismatch shows every task that differs at its step, and then every mutex, in the order declared, even if that repeats the step before.
- A script's deadlocks and mismatches are shown in the order of their steps, and at one step the deadlock comes first. A crash comes last.
- The table names a script's first difference, and counts the later steps that differ, as in "differs at setup and 1,200 later steps".
- A priority outside the range is a mismatch, and so is a holder that's none of the script's tasks. The library's process is then replaced, with no teardown.
- A hang, an exit or a garbled answer counts as a crash. So does a crash in the teardown. A crash after any mismatches makes the result a crash, and all of them are shown.
- Scripts share a process. A crash of any kind, at any stage, gets one second run, unless the script was its process's first. So does a refusal to make a scheduler, whose process is then ended without running its `atexit` handlers. A process that refuses its first script is kept. If the second run leaves its process alive, the suite goes on in it, with that script as its first.
- A process that dies between two scripts is a crash at the setup of the next one that reaches the library, with the usual second run. That's so even if the library can't be loaded again (rule 7), which the second run then shows. If the process had run no script yet, or no script follows, none is blamed.
- Among the scripts that a process ran, one that the library couldn't make a scheduler for counts, and one that was rejected for its text doesn't. Several are given as "2 scripts, from FIRST to LAST".
- A second run uses the script as it was first read, and has the same options and the whole timeout again. Its deadlocks and mismatches aren't printed, so rule 14 is about the first run. But its crash's trace and what the kernel prints still go to standard error, within README.md's limits.
- Loading the library again has a whole timeout of its own.
- The timeout covers a whole reading, with every task's priority and every mutex's holder. A crash in any part of it leaves nothing to compare. Suspending the run, as by Ctrl-Z, uses up at most a tenth of it each time.
- A script that can't be read, isn't UTF-8, or that the library can't make a scheduler for, is rejected. The others still run.
- A script with no steps is rejected, and none of it is sent. If one of its lines has a mistake, that's the reason given.
- A script may end with mutexes held and tasks blocked.
- Names are case-sensitive, and a task and a mutex may share one. Priorities are 32-bit signed numbers.
- A larger priority is more urgent.
- A released mutex goes to the waiter with the highest effective priority, and among equals to the one that has waited longest. A change of priority keeps a waiter's place among equals. A task that times out and waits again is a new arrival.
- A timeout ends a task's wait without giving it the mutex, and it keeps what it holds. A base priority can change while its task is blocked or deadlocked.
- Every base priority in a report is the one at that step. A step's priority is shown as a plain number, so `priority t +07` is shown as `priority t 7`.
- "Nested" means holding several mutexes at once. A task that locks a mutex it holds is blocked on itself, which is a deadlock.
- A deadlock doesn't fail a script. It's reported, the step is sent to the library, and the script goes on with the tasks that can still run. A kernel that refuses the lock instead of blocking may mismatch. A script with a later lock or unlock for a deadlocked task is rejected whole, and the reason names the line that last closed the cycle.
- A timeout by a task in a cycle ends that deadlock. If the cycle closes again, it's reported and counted again, but one that merely stands isn't.
- The C glue only uses ISO C's library. So a kernel that suspends its own process, or closes descriptors that it didn't open, stalls the harness, whatever the timeout.
- No script is blamed for a fault as the library first loads, or as it exits after the suite. README.md says what each gives. The kernel's `atexit` handlers are run as it exits after the suite.
