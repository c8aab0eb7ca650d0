# Reviews

## 2027-01-07, at cc4129f
No bug showed with the sample kernel. Two showed with a kernel of one's own, built as README.md says.
Each needs one changed line in kernel/sample.c, and no change to the harness.

### Bugs
**1. A kernel that ends itself by `raise(SIGTERM)` or `raise(SIGINT)` passes.**
- Input: in `rtk_unlock`, change the `UNLOCK_CRASH` line's `raise(SIGSEGV)` to `raise(SIGTERM)`, as a
  kernel's panic might have it. Build, and run `tmp/main --build unlock-crash suite/out-of-order.tasks`.
- Right answer: `crash`, `died at step 4`, and the exit code 1. Both signals are ISO C, and the same
  kernel dies of them when a plain C program calls it. SPEC.md has a crash recorded against its script,
  and NOTES.md's rule 7 says that one is never turned into a pass.
- It did: `pass  6 steps`, with the exit code 0 and nothing on standard error. The kernel ran on past its
  panic. SIGINT, SIGHUP and SIGPIPE do the same. SIGSEGV, SIGFPE, SIGALRM, SIGUSR1, `abort` and
  `_Exit` are all reported as crashes.

**2. A kernel that prints a trace loses most of it, and its last words before a crash.**
- Input: begin `rtk_priority` with `printf("priority %zu\n", task_number);`. Build, and run
  `tmp/main --build unlock-exit $(yes suite/chain.tasks | head -n 40) suite/out-of-order.tasks 2> err`.
- Right answer: err has every line, and `rtk: halted`, which the kernel prints as it dies. README.md says
  that anything the kernel prints goes to standard error, and NOTES.md says so of a second run too.
- It did: err has the first 1,000 lines, and then `src/kernel printed over 1000 lines in a second, so
  the rest were dropped.` `rtk: halted` isn't there, from either run, though it is if that script runs
  alone. One script of 1,003 steps loses it too. The table is right.

### For the owner to decide
README.md or NOTES.md names each of these gaps. I saw each one, all but the last on a changed kernel.
- A kernel that raises SIGSTOP, or hangs as it first loads, stalls the harness with no table, whatever
  `--timeout` is. Without a time limit of its own, a CI job would never end.
- Loading only counts against the timeout after a fault. With a library that takes 700 ms to load and
  `--timeout 500ms`, scripts pass until one crashes. Every later one is then `hung at setup`.
- If the kernel's process dies after the last script that reaches it, as by a timer that it left
  running, the table shows no crash. There's only a line on standard error.
- Damage from an earlier script can give a good one `differs at setup`, with no hint of that, since
  only a crash gets a second run.
- With `--keep-going`, a chain of 256 tasks on `shallow-boost` prints 146 MB and takes 328 MB of memory.

### What I tried
- 1,500 random scripts with ties, cycles, timeouts and priority changes, against a model of my own, on
  eight builds, with and without `--keep-going`. Every mismatch, deadlock and row agreed, and every link
  that was printed was a real wait.
- Odd scripts: a byte-order mark, mixed line ends, keywords and control characters as names, UTF-16, one
  that's empty, cut short or doubled, links, folders, pipes, and the harness's own output. Odd options,
  the widest range, and full or closed outputs.
- The sample's builds that crash or hang, with six runs at once of those that crash. Kernels that
  overflow the stack, overrun the heap, use timers, read standard input, print forever, or crash or
  hang as they load or exit. A crash after mismatches and a deadlock. Pausing, interrupting and killing
  the harness, which left no process behind.
- A million steps took 10 s, a chain of 10,000 tasks 26 s, and 3,000 scripts with 1,500 crashes 32 s.

### What's called proved
`stet prove` still passed with these three slips in a scratch copy, so README.md now claims less.
- A script is given up after its 100th mismatch, and marked as out of range when no reading was.
- A script's mismatches are put in its report in reverse order.
- Only the first ten lines of a script's report are printed.
