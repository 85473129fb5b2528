# Reviews

## 2027-01-09, of 2bad0f1 (second review)
**Two bugs found.** Neither is a wrong answer. All of this ran in separate projects that import the package,
or in a scratch clone, with stet 20270105-b000e3838. Below, `;` is a line break, settings and allowances are
the defaults unless given, and the wheel's limit is 20 and the log's 5000.

### Bug 1: a program that imports the package can't be released
- **Input:** `stet new user tool`, and in it `stet add PATH_TO_THIS_FOLDER farm/evict`. Remove the starter's
  src/rules.stet, src/main.tests and test/, put README.md's first example in src/main.stet, and run
  `stet release`.
- **Right answer:** a release in out/. SPEC.md asks for "a package that other programs import", and a release
  is how a Stet program is shipped.
- **What it did:** it built nothing, and ended with:
  ```text
  release: FAILED: 3 claims aren't proved (deps/farm.evict/kernel/add_ons.stet:55, deps/farm.evict/kernel/add_ons.stet:329, deps/farm.evict/proofs/priorities.stet:110).
  ```
  It did the same with an empty `STET_CACHE`, with this project's proofs/found/ copied in, and for a second,
  unrelated caller. The user's `stet prove --thorough` fails on the same three, and `stet prove deps` on
  add_ons.stet:329.
- **Where it doesn't show:** in this project, `stet prove --thorough`, `stet release` and
  `stet release demo/main.stet` all pass, so the gate misses it. The user's `stet build` works too, and so does
  a release of a program that only calls `Kernel().is_idle()`. I didn't find out whether the toolchain shares
  the blame.

### Bug 2: locks that nobody is waiting for any more slow down every urgent task
- **Input:** add the wheel, and steering as `lock wheel; return 7`. Then, N times over, add a region with a
  limit of 1,000,000,000 and a routine that locks it, runs `x = 1` twelve times and returns. Start that routine
  twice, so that one task waits for the other, and `run(100)`. The kernel is now idle, and no lock is held.
  Then, a million times, `start(steer, 0, priority: 1)` and `run(10)`.
- **Right answer:** well under a second for that million, as when each pair of tasks ran one after the other.
  README.md only gives a cost for "each lock that has a waiter", and none has one.
- **What it did:**

  | N | Each lock once had a waiter | None ever had one |
  |-|-|-|
  | 10,000 | 26 s | 0.1 s |
  | 100,000 | 373 s | 0.1 s |

  It takes many locks with long limits. It didn't happen with limits of 5000, with steering at priority 0, or
  after a task had since waited out the wheel's limit. With 100 locks, the million took 0.3 s.

### What else I tried
- 20,000 random scenarios, with 2 million events, each run five ways: on a new kernel, on one that had already
  done other work, with the priorities spread up to 255, with 31 unused regions before each real one, and with
  the kernel copied, run ahead and put back. All five always gave the same events and words.
- All 11 operators on 56 by 56 values, many at the ends of 32 and 64 bits, agreed with Python's integers.
- Scripts with a million constants or labels compiled in under a second. Calls nested 100,000 deep worked, in
  7 s if all were add-ons. Bursts of 5,000 overdue waiters, or of 100,000 add-ons under one lock, left later
  work as fast as before.
- The demo runs, and the benchmark's times were about what README.md gives, or better.

### More for the owner to decide
These follow from what README.md, NOTES.md or the types say, but could hurt a user. I saw each one happen.
1. **An add-on can get the reserve drained, and stop steering for good.** A built-in allocates a block, divides
   by what an add-on returns, and frees the block. The add-on returns 0, so each task fails and leaks its block.
   After 256 of them, steering failed for want of a block, even with the add-on uninstalled. None was disabled.
2. **Leaked blocks outlive their add-on, and no call of the kernel frees them.** One that leaks a block in each
   call was installed 28 times and then uninstalled. A sound add-on was then aborted on each allocation. `enable`
   doesn't help the leaky one either, which is disabled again at its next allocation.
3. **Two more ways in which a sound add-on is disabled.**
   - It allocates a block and frees it, nine times in one call. It never has two, but is told that it has too many.
   - It calls steering's built-in, which stores to the wheel and returns, and then computes for 40 ticks while
     another task wants the wheel. It's disabled as a hog, though it has no `lock` of its own.
4. **Each task's place keeps the largest undo log that it ever had.** One add-on with 100,000 changes ran 1000
   times, never twice at once. Alone, that took 13 MB. Among 500 short tasks each time, it took 884 MB.
5. **Reading or setting a whole region is quadratic while an add-on has changed all of it.** With 300,000 words,
   reading each once took 14 s, and setting each once 17 s.
6. **A number that's just out of range ends the whole program.** A deadline of -1, as `due - kernel.now` gives
   when it's late, panics. So do an allowance of 0 ticks, a time limit of 0 and `run(Int.max_value())`, if the
   value is only known at run time. README.md gives none of those ranges.

### Small things
- NOTES.md says that tasks get turns "in the order in which they were started", but a new task joins the back
  of the round as it then stands. Start two tasks of 20 instructions, and after tick 10 one of 10. The turns go
  1, 2, 1, 3, 2, and not 1, 2, 3, 1, 2.
- Each call of an add-on costs time for every lock that its task holds, which README.md doesn't mention. Under
  10,000 locks, 100,000 calls took 3 s, against 6 ms under one.

## 2027-01-09, of 85a83d1
**No bug found.** All of this ran in a separate project that imports the package, or in a scratch clone.
- README.md's three examples print what it shows. 44 odd scripts (CR LF, a byte order mark, keywords as
  names, the ends of 64 bits, bad blocks) either ran correctly or were refused with a line number, apart
  from the two under "Small things". Settings, limits and deadlines at their largest work too.
- 100,000 random kernels, with up to 13 contended locks, priorities, deadlines, readings and replaced
  add-ons, made 18 million events. None panicked, stuck, lost a reading or a block, or kept half of an
  update, and running a tick at a time gave the same events as longer runs.
- The project's plain model, widened to 6 locks, 16 tasks and longer turns, agreed in 275,000 runs.
- Twelve loads of 10,000 and 40,000 tasks, locks, nested calls or blocks. The slowest took 0.3 s and 9 s,
  for that many overdue waiters behind as many hogs. README.md names the costs that grew faster than the load.

### For the owner to decide
Each of these is as README.md or NOTES.md says, but could hurt a user. I saw each one happen. Settings are
the defaults, the wheel's limit is 20 and the log's 5000, and `;` is a line break.
1. **A stuck add-on of low priority can hold up overdue steering.** At priority 0, an add-on locks the log
   and spins. Two ticks later, one at priority 2 locks a third region and waits for the log, and steering
   (priority 1, deadline 5) wants that region. Steering was due at tick 7 and finished at tick 1005, once the
   stuck add-on's allowance had run out. NOTES.md spares it, though its rule 12 reads as if it didn't.
2. **An add-on that returns can stop steering for good.** `lock wheel; store wheel 0 -1` commits, and a
   built-in that divides by that word plus 1 then fails in every task. Nothing is disabled, and any add-on
   may write to any region.
3. **A stuck add-on may never be disabled, and costs steering time on each call.** With a deadline of 10,
   steering's own spinning add-on cost 10 ticks in each of three tasks. One that spins on the log, while a
   built-in holds the wheel and waits for the log, cost the wheel's whole limit three times out of three.
4. **A sound add-on can be disabled for what others did.** In all but the first, the faulty one stays enabled.
   - It locks the wheel in the last tick of its turn, steering begins to wait in the last tick of its own, and
     two busy tasks have their turns. It's disabled at tick 40, with no tick in which to return.
   - It has 501 ticks and calls one that spins with 1000. Or it holds the wheel, which steering wants, and
     calls one that spins.
   - It needs 8 of its 10 ticks, and its caller loops until it runs out in the middle of it.
   - It allocates a block for a caller that leaks it, nine times over. Or it divides by a 0 that it was passed.
5. **A reading can be lost.** With a word at 10, an add-on loads it, the program sets 500, and the add-on
   stores what it loaded plus 1. The word reads 11, and nobody is told.
6. **A `Region` from another kernel writes to the wrong place.** `set_word` with another kernel's gps set
   this one's wheel to 77, with no error.
7. **A built-in that faults leaves half of its work.** `lock wheel; store wheel 0 45; x = 1 / input; store
   wheel 0 0`, given 0, leaves the wheel at 45.
8. **`uninstall` doesn't stop a stuck call.** It ran its whole 1000 ticks. Its event then said "aborted and
   disabled", though `disabled_add_ons()` was empty.

### Small things
- A lone CR doesn't end a line, so `# hi`, a CR and `return 7` is all one comment, and returns 0.
- `if = load wheel goto 0`, with variables named `if` and `goto`, is read as a branch and refused.

### What's called proved
Three slips that I planted in a scratch clone each passed `stet prove` of the function that had it: not
counting an add-on's ticks, restarting a lock's timer in `enable`, and a `run` that runs nothing unless it's
given over a million ticks. So those jobs are only tested.
