# Notes

## Open questions about the spec
None.

## What must always hold
1. An abort puts kernel data back exactly as it was, and loses nobody else's work. A word that the
   program has set is such work, so an abort never takes a word back to before it was last set.
2. An abort releases every lock and block that the add-on acquired, including through nested calls.
3. A change that wouldn't fit in the undo log is never made.
4. Nobody else sees a change to kernel data that may still be undone.
5. A lock's time limit causes an abort only when another task is waiting. No add-on is charged for the
   time in which the lock's holder is less urgent than another unfinished task.
6. A faulty add-on can't stall steering beyond the limits, priorities and deadlines that the program
   chose. It's aborted on time, whether it holds a lock or blocks the built-in script that does, and
   the built-in routine does its job.
7. Every abort is reported with its reason.
8. A disabled add-on isn't running in any task, and isn't started again until it's enabled.
9. Whatever add-ons allocate or leak, together they never have more than the heap less its reserve.
10. While a task is unfinished, no task of lower priority runs, except on a turn that's lent to it.
11. An overdue task is never inside an add-on. If it's waiting, the first add-on along its chain of waits
    can only be in a task of higher priority. That add-on may itself be waiting for one of any priority,
    which the deadline doesn't abort, so a stuck add-on of low priority can still hold the task up.
12. A task that's started late, with a deadline below 0, behaves just as one with a deadline of 0.
13. A word that the program sets reads back at once. Setting it changes no other word, and moves no
    lock, block or task, nor the clock.
14. A script means the same, with the same line numbers, whichever of the three line endings it uses.
15. A lock that nobody is waiting for costs other tasks no time, whether or not it once had a waiter.
16. A failed task gives back its scratch blocks, as README.md defines them, and never one whose number it
    left where another task can read it.
17. A program that imports the package can be released, with no edit to its copy, whichever calls it makes.

## Other rules
These are the ones that neither SPEC.md nor README.md gives.

**Turns**
- The tasks of one priority take turns in a round. A task goes to the back when its turn is over, and a
  new one joins the back of the round as it then stands. So the order isn't that of their numbers: if
  task 3 starts just after task 1's first turn, the turns go 1, 2, 1, 3, 2.
- A lent tick comes out of the lender's turn.
- A higher priority takes over at the next tick. The interrupted task keeps its place and the rest of
  its turn. If it ends on a lent turn, the task after it gets a whole turn.

**Locks**
- A lock's time limit starts again when the lock changes hands, or nobody is waiting any more.
- An add-on has one count of its time at each lock, which all of its calls add to, in any task. It
  counts both while the lock's built-in holder is calling it and while it's blocking that holder, but
  not before or between those calls.
  - So a sound add-on that the holder calls in a long loop is disabled, unless the limit has room for
    all of its calls. So is one that uses the limit up by blocking, if the holder then calls it.
  - Once it has no time left, any call of it that comes to block the holder is aborted in that same
    tick, even while the lock's counts stand still.
- Blocking a holder only counts if a task other than the add-on's is waiting for the holder's lock. If a
  nested add-on returns and its caller inherits the lock that blocks, the caller has its own count.
- Whether a tick counts against a lock's limit goes by the holder's urgency when the tick begins. A pause
  stops all of that lock's counts, and they keep what they had.
- Waits add up. A task can wait one time limit for each add-on in each task that's ahead of it, at
  each lock that it takes.
- An aborted task stops waiting, and so stops lending its urgency, before its locks are released.
- A deadlock that has an add-on in it lasts until a time limit or a deadline aborts an add-on. One
  among built-in scripts fails the task that would have completed it.
- Locking a lock that the task has does nothing, and so does unlocking one that a caller took.
  Unlocking one that the task doesn't have is a fault.

**The order of aborts within a tick**
- Faults and spent allowances go first, and then add-ons that have hogged their own locks. Next are those
  that have blocked a holder, by the order in which the holders' regions were added. Last, the
  lowest-numbered overdue task that has an add-on to abort does so. Those two repeat until none is due,
  so an abort along a chain that one deadline's abort brings about comes before the next deadline's.
- Disabling an add-on aborts its calls in other tasks straight after the abort that disables it, in order
  of task number. A call that has returned stands, even if its caller has yet to commit.
- An add-on that returns in its deadline's tick is in time, and one that's called in that tick is
  aborted. Any add-on that comes into an overdue task's way is aborted in the tick in which it does.
- If several nested add-ons run out at once, the innermost goes first. If it has used over half of its own
  allowance, it takes the blame for the rest. A callee that returns on its caller's last tick, or is
  aborted in it for some other reason, is no longer being called, and doesn't take the blame.

**Calls**
- When a nested add-on is aborted, its caller carries on, with the built-in script's result.
- A call of a routine whose add-on the task is already inside runs the built-in script.
- A store that a reading has replaced still counts as a change, and still keeps the lock held.
- The calls of an add-on that has been replaced or uninstalled keep their limits, and if one of them gets
  it disabled, the rest are aborted. The kernel keeps every script that it has been given.
- A `Region` or `Routine` from another kernel isn't refused. It means the one with the same number
  here, and the call panics if there is none.

**Blocks**
- A block counts against the innermost add-on that was running when it was allocated. An add-on that's
  installed again starts from no blocks.
- The reserve also binds a built-in script that an add-on has called. It may be larger than the heap, and
  then add-ons get no blocks.
- A block leaves the heap as soon as it's allocated, so `free_blocks` shows unfinished add-ons' too.
  Its number may be reused once it's freed.
- A failed task's scratch blocks go back before its locks are released. The newest goes first, so the
  oldest is the next to be allocated. Allocating or freeing another block isn't a store.

**Scripts**
- A script can only name regions and routines that were added before it.
- A variable can't be named `call`, `free`, `load` or `store`.
