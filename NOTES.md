# Notes

## Open questions about the spec
None.

## What must always hold
1. An abort puts kernel data back exactly as it was, and loses nobody else's work. A word that the
   program has set is such work, so an abort never takes a word back to before it was last set.
2. An abort releases every lock and block that the add-on acquired, including through nested calls.
3. A change that wouldn't fit in the undo log is never made.
4. A lock's time limit causes an abort only when another task is waiting.
5. A faulty add-on can't stall steering: it's aborted on time, and the built-in routine does its job.
   The rules below say how that depends on the limits, priorities and deadlines that the caller chose.
6. Nobody else sees a change to kernel data that may still be undone.
7. Every abort is reported with its reason, and a disabled add-on isn't started again.
8. Whatever add-ons allocate or leak, together they never have more than the heap less its reserve.
9. An add-on can't outstay a lock's time limit by blocking the built-in script that holds it.
10. A disabled add-on isn't running in any task.
11. While a task is unfinished, no task of lower priority runs, except on a turn that's lent to it.
12. An overdue task is never inside an add-on, and only a higher-priority task's add-on can be in its
    way.
13. No add-on is charged a lock's time while the lock's holder is less urgent than another unfinished
    task.
14. Straight after the program sets a word, it reads back the value that it set.
15. Setting a word changes no other word, and moves no lock, block or task, nor the clock.
16. A task that's started late, with a deadline below 0, behaves just as one with a deadline of 0.
17. A script means the same, with the same line numbers, whichever of the three line endings it uses.
18. A lock that nobody is waiting for costs other tasks no time, whether or not it once had a waiter.
19. A failed task gives back its scratch blocks, as README.md defines them, and never one whose number it
    left where another task can read it.
20. A program that imports the package can be released, with no edit to its copy, whichever calls it makes.

## Other rules
- Only the tasks of the highest priority that has an unfinished task get turns, in the order in which
  they were started. A task that's waiting for a lock still counts, and lends its turn to the holder,
  whatever the holder's priority. A lent tick comes out of the lender's turn.
- A higher priority takes over at the next tick. The interrupted task keeps its place and the rest of
  its turn. If it ends on a lent turn, the task after it gets a whole turn.
- A task's urgency is the highest priority among itself and all tasks that wait for it, directly or
  through any chain of waits. A released lock goes to the waiter that's most urgent at that moment, and
  among equals to the one that came first. An aborted task stops waiting before its locks are released.
- Time is the kernel's own clock, with one tick for each instruction. It stops while there are no
  tasks, and the package never reads a real clock.
- A lock's time limit counts only the time in which somebody waits, and starts again for each new
  holder. Other tasks' turns count, so on a busy kernel, a sound add-on can be disabled before it has
  had one tick in which to let go.
- A tick counts against a lock's limit only if, when it begins, the holder's urgency is the highest
  priority of any unfinished task. Otherwise that lock's counts stand still, and keep what they had.
  That includes calls under a built-in holder, and blocking along a chain.
- If a built-in script takes a lock outside any add-on, each add-on that it then calls is bound by
  the lock's time limit. All of that add-on's calls share one limit until the lock changes hands or
  nobody is waiting. The time before and between those calls doesn't count. A sound add-on that's
  called in a long loop is disabled too, unless the limit has room for all of its calls.
- An add-on that holds a lock answers for it, whatever it calls or waits for.
- A lock's time limit passes along a chain of waits. Say a built-in script, outside any add-on, holds
  the wheel and waits for a second lock, directly or through more such scripts. Each tick of that
  counts against the wheel's limit for the add-on that answers for the second lock, if a task other
  than that add-on's is waiting for the wheel. At the limit it's aborted, and stays enabled.
  - Its calls add up, in any task, until the wheel changes hands or nobody is waiting for it. Once
    it has no time left, any call of it that comes to block the wheel is aborted in that same tick,
    even while the wheel's counts stand still.
  - An add-on has one count at each lock, whether it blocks the holder or is called by it. So if it
    uses the limit up by blocking, and the holder then calls it, it's disabled as a hog.
  - If a nested add-on returns and its caller inherits the second lock, the caller has its own count.
  - Within a tick, aborts for an add-on's own locks come first. If several limits run out along
    chains, the region that was added first goes first.
- Waits add up. A task can wait one time limit for each add-on in each task that's ahead of it, at
  each lock that it takes.
- Only its allowance or its task's deadline stops an add-on that nobody is waiting for. So without a
  deadline, a stuck add-on of steering's own delays steering by all of its ticks.
- A deadline counts every tick from the task's start. A task that's unfinished at the end of its
  deadline's tick is overdue from then on, and with 0 or less from the start. It keeps its priority and
  runs to its end. The aborts that it causes give its number, and don't disable.
  - If it's inside add-ons, its outermost one is aborted, even one that it called in that last tick.
    Its later calls run built-in scripts, with no event.
  - When it waits for a lock, the add-on in its way is aborted. That's the one that answers for the
    lock or, if the holder is a waiting built-in script outside any add-on, for the lock at the end of
    that chain. Any add-on that comes into its way later is aborted in the tick in which it does.
  - An add-on in a task whose own priority is higher than the overdue task's is spared. So is any
    add-on that the spared one is waiting for.
  - Within a tick, aborts for any other reason go first. Then the lowest-numbered overdue task that has
    an add-on to abort does so. Both repeat until none is due, so an abort along a chain that one
    deadline's abort brings about comes before the next deadline's.
- A deadlock that has an add-on in it lasts until a time limit or a deadline aborts an add-on. One
  among built-in scripts fails the task that would have completed it.
- A failed task's scratch blocks go back before its locks are released. The newest goes first, so the
  oldest is the next to be allocated. Allocating or freeing another block isn't a store.
- The first abort that's an add-on's own doing disables it, and the caller can enable it again.
- Disabling an add-on aborts its calls in all other tasks, in order of task number, straight after the
  abort that disables it. A call that has returned stands, even if its caller has yet to commit.
- After an abort, the built-in script gets the call's original input.
- When a nested add-on is aborted, its caller carries on, with the built-in script's result.
- An add-on's ticks and changes include those of all that it calls. If several add-ons run out at
  once, the innermost goes first. Time spent waiting doesn't count as ticks.
- When an add-on runs out of ticks or changes, the innermost add-on that it's in the middle of calling,
  and that has used more than half of its own allowance of the same thing in that call, is aborted and
  disabled instead. Any caller of that one that has no ticks left is then aborted, and stays enabled.
  - That holds too if the callee's own allowance runs out at the same moment as its caller's.
  - A callee that returns on its caller's last tick, or is aborted in it for some other reason, is no
    longer being called, and doesn't take the blame.
- Each store, allocate and free is one change, even if it repeats an earlier one.
- The program can set a region's word between runs, whoever holds the lock. That takes no tick, makes
  no event, isn't a wait for the lock and uses no allowance. An index outside the region is refused.
  - The value is committed at once, and replaces what unfinished add-ons have stored to that word, at
    any depth of nesting, whether they go on to return or are aborted. Those stores still count as
    changes, and still keep the lock held.
  - A later store replaces it as usual, even one that was worked out from an earlier load. If that
    store is undone, the word goes back to the value that was set.
- A block counts against the innermost add-on that was running when it was allocated, until it's
  freed and that's committed. An add-on that's installed again starts from no blocks.
- An allocation inside an add-on, or in anything that it calls, is treated as finding the heap empty
  if it would leave fewer free blocks than the reserve. A built-in script outside any add-on may use
  every block. The reserve may be larger than the heap, and then add-ons get no blocks.
- A block leaves the heap as soon as it's allocated, so `free_blocks` shows unfinished add-ons' too.
- A block's number may be reused once it's freed, and 0 is never a block.
- A call of a routine whose add-on the task is already inside runs the built-in script.
- A script can only name regions and routines that were added before it.
- Locking a lock that the task has does nothing, and so does unlocking one that a caller took.
  Unlocking one that the task doesn't have is a fault.
- Replacing or uninstalling an add-on doesn't stop calls of it that are under way. They keep their
  limits, and if one of them gets it disabled, the rest are aborted. The kernel keeps every script
  that it has been given.
- A `Region` or `Routine` from another kernel isn't refused. It means the one with the same number
  here, and the call panics if there is none.
- Any script may use any region. There are no permissions.
- A variable can't be named `call`, `free`, `load` or `store`.
