# Notes

## Open questions
The spec is silent on these. Each has the answer that the harness uses today.

- **Who gets a released mutex?** The waiter with the highest effective priority, and among equals the one that has waited longest. A kernel that breaks ties another way will part from the model, but it's only noticed once a priority differs.
- **Does "nested" include locking the same mutex twice?** No. It means holding several at once. A task that locks a mutex it holds is blocked on itself, which is a deadlock.
- **Does a deadlock fail a script?** No. It's reported, the step is sent to the library, and the script goes on with the tasks that can still run. The script passes if the library's priorities agree throughout. A kernel that refuses the lock instead of blocking may mismatch.
- **Which way do priorities run?** A larger number is more urgent.

## Rules that must always hold
1. I'm held to the right priority: the highest of a task's base priority and those of all the tasks blocked on it, directly or through a chain.
2. After an unlock, the releasing task is at the highest of its base priority and the waiters on the mutexes it still holds, never below and never above.
3. A deadlock is reported as one, and never hangs the harness.
4. A script that names an unknown task or mutex never reaches my kernel.
5. A script passes only if my kernel agreed with the model after every step. Otherwise I see the first step that differed, and the chain that explains it.
6. A crash is recorded against the script that was running, and the rest of the suite still runs, on a fresh scheduler.

## Other rules
- Priorities are also compared before the first step, and a difference there is "at setup". Only priorities are compared, and not who holds each mutex.
- A script stops at its first mismatch or crash, so a deadlock later in it isn't reported. Every task that differs at that step is shown.
- A priority outside the range is a mismatch. The library's process is then replaced, with no teardown.
- A hang, an exit or a garbled answer counts as a crash. So does a crash in the teardown, even after a mismatch, and then both are shown.
- A kernel that suspends its own process, or closes file descriptors that it didn't open, can't be ended. It stalls the harness, whatever the timeout.
- A kernel that crashes or hangs as its process exits, as in an `atexit` handler, does so after the table is printed. No script is blamed, and the exit code is 101.
- Each script gets a fresh scheduler, but scripts share the library's process until it's replaced. So memory that a kernel damages unnoticed can crash a later script. Running that script alone tells which it was.
- A script that can't be read, isn't UTF-8, or that the library can't make a scheduler for, is rejected. The others still run.
- A script may end with mutexes held and tasks blocked. One with no steps passes, if the priorities agree at setup.
- Names are case-sensitive, and a task and a mutex may share one. Priorities are 32-bit signed numbers.
