# Notes
These rules are in the words of an engineer whose kernel is being tested. README.md explains the terms.

## Rules that must always hold
1. My kernel is held to the right priority. After any step, even in a cycle, each task is expected at exactly the highest present base priority among itself and the tasks still blocked on it, directly or through a chain. So no boost outlives its cause, and after an unlock the releasing task is never below or above the highest of its base priority and the waiters on the mutexes it still holds.
2. A deadlock is reported as one, and never hangs the harness.
3. A script never reaches my kernel if it has an unknown task or mutex, a timeout for a wait that doesn't exist, or a base priority outside the range.
4. A script passes only if my kernel took at least one step, and agreed with the model on every priority and every holder after every step. Otherwise I'm shown each step at which it was seen to differ, once and in order, with the chain that explains it, and no other step.
5. After a wrong holder, my kernel is sent no further step of that script.
6. A crash is recorded against the script that was running, and the rest of the suite still runs, on a fresh scheduler. It's never dropped or turned into a pass, whatever a second run does. A SIGTERM or SIGINT that my kernel raises and doesn't handle is a crash too.
7. A script isn't called a crash because the library couldn't be loaded.
8. If my kernel crashes on a script or refuses it, and that script would get another result on its own, I'm told, along with what its process ran first.

## Other rules
### Scripts
- A script that can't be read or isn't UTF-8 is rejected.
- If a script has no steps and one of its lines has a mistake, the mistake is the reason given.
- A script may end with mutexes held and tasks blocked.
- Names are case-sensitive, and a task and a mutex may share one. Priorities are 32-bit signed numbers.
- A task that times out and waits again is a new arrival among the mutex's waiters.
- A base priority can change while its task is blocked or deadlocked.
- "Nested" means holding several mutexes at once. A task that locks a mutex it holds is blocked on itself, which is a deadlock.
- The step that closes a deadlock is sent to the library, so a kernel that doesn't block the task there may mismatch.

### The report
- A mismatch shows its tasks, and then its mutexes, in the order declared, even if that repeats the step before.
- At one step, a deadlock is shown before a mismatch.
- With `--keep-going`, a script also goes on after a wrong priority at the setup. A step that ends it is shown and counted like the others.
- A step's priority is shown as a plain number, so `priority t +07` is shown as `priority t 7`.

### The library's process
- The timeout covers a whole reading, and a crash in any part of one leaves nothing to compare.
- Suspending the run, as by Ctrl-Z, uses up at most a tenth of the timeout each time.
- A process that's replaced doesn't run its `atexit` handlers. They only run as the last one exits after the suite.
- A process that refuses its first script is kept, and that script counts among those that it ran. One that was rejected for its text doesn't.
- If a second run leaves its process alive, the suite goes on in it, with that script as its first.
- A second run uses the script as it was first read, and has the same options and the whole timeout again. Its deadlocks and mismatches aren't printed, so rule 4 is about the first run. But its crash's trace and what the kernel prints still go to standard error.
- A process that dies between two scripts is a crash for the next one that reaches the library, even if the library can't be loaded again (rule 6), which the second run then shows. If the process had run no script yet, or no script follows, none is blamed.
