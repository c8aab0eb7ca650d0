# inherit

A harness for a real-time kernel's priority inheritance. It drives a C kernel library through task
scripts, and after every step compares each task's priority with its own model. It prints the first
step that differs, with the blocked chain that explains the expected value. If the library crashes
or hangs, that's recorded against the script, and the suite goes on with a fresh scheduler.

## Running it
Build it with `stet build`, which needs a C compiler. It writes tmp/main, and the folder
tmp/main.foreign that has to stay beside it.

    $ tmp/main --build shallow-boost suite/chain.tasks suite/nested.tasks
    suite/chain.tasks: mismatch at step 4 (line 11: lock high b)
      low: expected 9, but the library reports 5
        high (base 9) is blocked on b, held by mid
        mid (base 5) is blocked on a, held by low

    script              result    detail
    suite/chain.tasks   mismatch  differs at step 4
    suite/nested.tasks  pass      8 steps

    1 passed, 1 mismatched, 0 crashed, 0 rejected

| Option | Default | What it sets |
|-|-|-|
| `--build NAME` | the library's first | Which of the library's builds to test |
| `--min-priority N`, `--max-priority N` | 0, 255 | The kernel's priority range. A larger number is more urgent |
| `--timeout TIME` | 5s | How long the library may take over one call before it counts as hung |

It exits with 0 if every script passed, and 1 after a mismatch or a crash. It exits with 2 if the
command line was wrong or any script was rejected, whatever happened to the others. The report goes
to standard output. A crash's signal and trace, and anything the kernel prints, go to standard error.

## Scripts
A script is a file with one statement on each line. A name is any word, and is declared before it's
used. The steps run in the order that they're written. There are more in suite/.

    task low 1      # a name and a base priority
    task high 9
    mutex a
    lock low a
    lock high a     # high blocks, and low rises to 9
    unlock low a    # high gets the mutex, and low drops to 1

A script is rejected, and none of it is sent to the library, if it has an unknown or repeated name,
a base priority outside the range, a step by a blocked task, or an unlock by a task that isn't the
holder. A deadlock is reported with its cycle, and doesn't fail the script.

## Testing your own kernel
Put its sources in kernel/, with a file that implements kernel/rtk.h on top of them. Name them in
place of kernel/sample.c on the `// cc:` line of src/kernel.c, and build again. The library runs in
a sandboxed process of its own. The tests are written for the sample kernel, whose builds are
`correct`, `shallow-boost`, `drop-to-base`, `sticky-boost`, `wild-priority`, `unlock-crash`,
`read-crash`, `destroy-crash`, `create-crash`, `unlock-exit`, `cycle-hang`, `read-hang`,
`destroy-hang` and `create-hang`.

## What's proved
These are about the harness. Nothing is proved about a kernel, or about any of the C code.
- In the model, each task is always at the highest base priority among itself and the tasks that
  are blocked on it, directly or through a chain of any length, even in a cycle.
- After an unlock, the releasing task is at exactly the highest of its base priority and the
  effective priorities of the waiters on the mutexes that it still holds.
- Working out priorities, chains and cycles always ends. The model finds a task deadlocked exactly
  when its chain leads back to it.
- Comparing a reading with the model finds a mismatch exactly when some task's priority differs.
- The library is only started on a script that has been accepted in full, and a lock or an unlock is
  only sent for a task and a mutex that the script declares.

Each reading is checked at run time against the priority range.

The rest is only tested: reading scripts and looking up their names, which of two equal waiters gets
a mutex, that a comparison and a search for a deadlock follow every step, the chains and the table
that are printed, and the recovery from crashes and hangs. The model is also tested against a plain
one, and against the sample kernel, on generated scripts.
