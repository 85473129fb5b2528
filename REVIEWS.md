# Reviews

## 2027-01-09, of 85a83d1
**No bug found.** All of this ran in a separate project that imports the package, or in a scratch clone.
- README.md's three examples print what it shows. 44 odd scripts (CR LF, a byte order mark, keywords as
  names, the ends of 64 bits, bad blocks) either ran correctly or were refused with a line number, apart
  from the two under "Small things". Settings, limits and deadlines at their largest work too.
- 100,000 random kernels, with up to 13 contended locks, priorities, deadlines, readings and replaced
  add-ons, made 18 million events. None panicked, stuck, lost a reading or a block, or kept half of an
  update, and running a tick at a time gave the same events as longer runs.
- The project's plain model, widened to 6 locks, 16 tasks and longer turns, agreed in 275,000 runs.
- Twelve loads of 10,000 and 40,000 tasks, locks, nested calls or blocks. The slowest took 0.3 s and 9 s,
  for that many overdue waiters behind as many hogs. README.md names the costs that grew faster than the load.

### For the owner to decide
Each of these is as README.md or NOTES.md says, but could hurt a user. I saw each one happen. Settings are
the defaults, the wheel's limit is 20 and the log's 5000, and `;` is a line break.
1. **A stuck add-on of low priority can hold up overdue steering.** At priority 0, an add-on locks the log
   and spins. Two ticks later, one at priority 2 locks a third region and waits for the log, and steering
   (priority 1, deadline 5) wants that region. Steering was due at tick 7 and finished at tick 1005, once the
   stuck add-on's allowance had run out. NOTES.md spares it, though its rule 12 reads as if it didn't.
2. **An add-on that returns can stop steering for good.** `lock wheel; store wheel 0 -1` commits, and a
   built-in that divides by that word plus 1 then fails in every task. Nothing is disabled, and any add-on
   may write to any region.
3. **A stuck add-on may never be disabled, and costs steering time on each call.** With a deadline of 10,
   steering's own spinning add-on cost 10 ticks in each of three tasks. One that spins on the log, while a
   built-in holds the wheel and waits for the log, cost the wheel's whole limit three times out of three.
4. **A sound add-on can be disabled for what others did.** In all but the first, the faulty one stays enabled.
   - It locks the wheel in the last tick of its turn, steering begins to wait in the last tick of its own, and
     two busy tasks have their turns. It's disabled at tick 40, with no tick in which to return.
   - It has 501 ticks and calls one that spins with 1000. Or it holds the wheel, which steering wants, and
     calls one that spins.
   - It needs 8 of its 10 ticks, and its caller loops until it runs out in the middle of it.
   - It allocates a block for a caller that leaks it, nine times over. Or it divides by a 0 that it was passed.
5. **A reading can be lost.** With a word at 10, an add-on loads it, the program sets 500, and the add-on
   stores what it loaded plus 1. The word reads 11, and nobody is told.
6. **A `Region` from another kernel writes to the wrong place.** `set_word` with another kernel's gps set
   this one's wheel to 77, with no error.
7. **A built-in that faults leaves half of its work.** `lock wheel; store wheel 0 45; x = 1 / input; store
   wheel 0 0`, given 0, leaves the wheel at 45.
8. **`uninstall` doesn't stop a stuck call.** It ran its whole 1000 ticks. Its event then said "aborted and
   disabled", though `disabled_add_ons()` was empty.

### Small things
- A lone CR doesn't end a line, so `# hi`, a CR and `return 7` is all one comment, and returns 0.
- `if = load wheel goto 0`, with variables named `if` and `goto`, is read as a branch and refused.

### What's called proved
Three slips that I planted in a scratch clone each passed `stet prove` of the function that had it: not
counting an add-on's ticks, restarting a lock's timer in `enable`, and a `run` that runs nothing unless it's
given over a million ticks. So those jobs are only tested.
