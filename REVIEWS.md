# Reviews

## 2027-01-07, at cc4129f
No bug showed with the sample kernel. Two showed with a kernel of one's own, built as README.md says.
Each needs one changed line in kernel/sample.c, and no change to the harness.

### Bugs
**1. A kernel that ends itself by `raise(SIGTERM)` or `raise(SIGINT)` passes.**
- Input: in `rtk_unlock`, change the `UNLOCK_CRASH` line's `raise(SIGSEGV)` to `raise(SIGTERM)`, as a
  kernel's panic might have it. Build, and run `tmp/main --build unlock-crash suite/out-of-order.tasks`.
- Right answer: `crash`, `died at step 4`, and the exit code 1. Both signals are ISO C, and the same
  kernel dies of them when a plain C program calls it. SPEC.md has a crash recorded against its script,
  and NOTES.md's rule 7 says that one is never turned into a pass.
- It did: `pass  6 steps`, with the exit code 0 and nothing on standard error. The kernel ran on past its
  panic. SIGINT, SIGHUP and SIGPIPE do the same. SIGSEGV, SIGFPE, SIGALRM, SIGUSR1, `abort` and
  `_Exit` are all reported as crashes.

**2. A kernel that prints a trace loses most of it, and its last words before a crash.**
- Input: begin `rtk_priority` with `printf("priority %zu\n", task_number);`. Build, and run
  `tmp/main --build unlock-exit $(yes suite/chain.tasks | head -n 40) suite/out-of-order.tasks 2> err`.
- Right answer: err has every line, and `rtk: halted`, which the kernel prints as it dies. README.md says
  that anything the kernel prints goes to standard error, and NOTES.md says so of a second run too.
- It did: err has the first 1,000 lines, and then `src/kernel printed over 1000 lines in a second, so
  the rest were dropped.` `rtk: halted` isn't there, from either run, though it is if that script runs
  alone. One script of 1,003 steps loses it too. The table is right.

### For the owner to decide
README.md or NOTES.md names each of these gaps. I saw each one, all but the last on a changed kernel.
- A kernel that raises SIGSTOP, or hangs as it first loads, stalls the harness with no table, whatever
  `--timeout` is. Without a time limit of its own, a CI job would never end.
- Loading only counts against the timeout after a fault. With a library that takes 700 ms to load and
  `--timeout 500ms`, scripts pass until one crashes. Every later one is then `hung at setup`.
- If the kernel's process dies after the last script that reaches it, as by a timer that it left
  running, the table shows no crash. There's only a line on standard error.
- Damage from an earlier script can give a good one `differs at setup`, with no hint of that, since
  only a crash gets a second run.
- With `--keep-going`, a chain of 256 tasks on `shallow-boost` prints 146 MB and takes 328 MB of memory.

### What I tried
- 1,500 random scripts with ties, cycles, timeouts and priority changes, against a model of my own, on
  eight builds, with and without `--keep-going`. Every mismatch, deadlock and row agreed, and every link
  that was printed was a real wait.
- Odd scripts: a byte-order mark, mixed line ends, keywords and control characters as names, UTF-16, one
  that's empty, cut short or doubled, links, folders, pipes, and the harness's own output. Odd options,
  the widest range, and full or closed outputs.
- The sample's builds that crash or hang, with six runs at once of those that crash. Kernels that
  overflow the stack, overrun the heap, use timers, read standard input, print forever, or crash or
  hang as they load or exit. A crash after mismatches and a deadlock. Pausing, interrupting and killing
  the harness, which left no process behind.
- A million steps took 10 s, a chain of 10,000 tasks 26 s, and 3,000 scripts with 1,500 crashes 32 s.

### What's called proved
`stet prove` still passed with these three slips in a scratch copy, so README.md now claims less.
- A script is given up after its 100th mismatch, and marked as out of range when no reading was.
- A script's mismatches are put in its report in reverse order.
- Only the first ten lines of a script's report are printed.

## 2027-01-07, a second look, at ab7e6d3
This one looked at what goes on around a run, and found three more bugs. The code is the same as in
the review above, so its two bugs stand. `raise(SIGQUIT)` is passed too, as in its first.

### Bugs
**1. Building again while a suite runs has good scripts recorded as crashes.**
- Input: start `tmp/main --build cycle-hang suite/deadlock.tasks suite/chain.tasks suite/nested.tasks`.
  During its five-second hang, change the kernel's code, and run `stet build`. Changing `rtk: halted` to
  `rtk: stopped` in kernel/sample.c is enough. An engineer who starts on a fix mid-suite would do this.
- Right answer: chain and nested pass, as they do with the kernel before the change and after it. If the
  harness can't go on, it should say so, and blame no script. SPEC.md and NOTES.md's rule 6 have a crash
  recorded against the script that was running, and the rest of the suite run on a fresh scheduler.
- It did: both are `crash  died at setup`, with `0 passed, 0 mismatched, 3 crashed` and the exit code 1.
  So is every script after the next fault, though no kernel code ran for any of them. The report reads
  just as if `rtk_create` had crashed. Only standard error, among the traces, says that library.so is gone.

**2. A slow reader, such as a pager, silently loses what the kernel prints and its crashes' signals.**
- Input, with the sample kernel: `tmp/main --build unlock-exit $(yes suite/out-of-order.tasks | head -n 400)
  2>&1 | (sleep 10; cat) | grep -c halted`.
- Right answer: 400, as it is without the `sleep`. README.md says that a crash's signal, and anything the
  kernel prints, go to standard error.
- It did: 360, and 40 of the lines on how the process ended are missing too. With
  `printf("priority %0100zu\n", task_number);` at the top of `rtk_priority`, 30 runs of chain.tasks and
  then out-of-order.tasks gave 496 of the 826 lines. Neither `rtk: halted` nor the process's exit was
  shown at all. The table is right. Unlike the second bug above, this needs fewer than 1,000 lines, and
  nothing says that they were dropped.

**3. A kernel's crash as it exits only gives the exit code 101 if every script passed.** This is minor.
- Input: begin `rtk_create` with `atexit(abort);`. Build, and run
  `tmp/main --build shallow-boost suite/chain.tasks`.
- Right answer: the table, and then the exit code 101. README.md says so twice, with no exception.
- It did: the exit code 1, or 2 with a rejected script. A hang at exit is hidden likewise. So a CI job
  that puts up with a known mismatch misses a new crash, which is only a line on standard error.

### For the owner to decide
- NOTES.md says that `atexit` handlers are run for coverage and leak checkers, but gcc's don't work. With
  `--coverage` on the `// cc:` line, the suite passes and writes no data (`.gcda:Cannot open`). With
  `-fsanitize=address` or `-fsanitize=leak`, the library doesn't load. `-fsanitize=undefined` does load.
- If a kernel leaks a fixed pool of schedulers, a good script is `rejected` once the pool runs out, with
  the exit code 2. There's no second run and no hint of the earlier scripts, and it passes on its own.
- When crashes come quickly, most of their traces are left out: 100 were printed for 400 crashes.
  Standard error says that some were.

### What I tried, and found right
- Killing the library's process at a random moment of a 1,000-script suite gave exactly one crash in each
  of 200 runs. Up to 2,000 kills in one suite never stalled it.
- Kernels that end by `assert`, `quick_exit`, `thrd_exit`, a trap or a fault handler of their own, that
  hang with signals blocked or with stdio locked, that use 4 MB of stack, or that print half a line.
  Kernels with functions of their own named `send`, `read`, `wait` and so on. A changed header is rebuilt.
- Hangs on one core, eight suites at once, 32 descriptors, an empty environment, and starting by a link.
- Scripts whose file names aren't UTF-8, or are wide or very long. A million tasks and mutexes took 1.5 s.
