# Notes

## Open questions about the spec
tests/open_questions.tests shows the harm that each of the first five allows.
- **Should some of the heap be kept for built-in scripts?** Here none is. If the add-ons' allowances
  add up to the whole heap, or one that leaks is installed again and again, steering can fail for
  want of a block. A reserve would stop that, but somebody has to choose its size.
- **Should other tasks' turns count toward a lock's time limit?** Here they do, which bounds
  steering's wait. But on a busy kernel, a sound add-on can be disabled before it has had one tick in
  which to let go. It could be aborted and left enabled instead.
- **Who is to blame in a nested call?** Here it's the add-on that faulted, whose allowance ran out,
  or that has the lock. So an add-on answers for the time that its callees take, and with equal
  allowances, a stuck callee stays enabled while its caller is disabled. Both could be disabled.
- **Should disabling an add-on abort its calls in other tasks?** Here they carry on, so steering can
  wait one time limit for each of them. Aborting them would also undo calls that were going well.
- **Should a lock's time limit pass along a chain of waits?** Here it doesn't. If a built-in script
  holds the wheel and waits for a lock with a long limit, an add-on that has that lock can stall
  steering for all of it. The wheel's limit could apply instead, and cut that add-on's time short.
- **When does a lock's time limit start?** "Holds a lock too long while others wait" could count
  from when the lock was taken, or from when somebody began to wait. Here it counts only the time in
  which somebody waits, so an add-on isn't disabled the instant that another task turns up.
- **Which aborts disable an add-on?** The spec doesn't say. Here the first abort that's the add-on's
  own doing disables it, and the caller can enable it again.
- **Does an add-on "hold" its built-in caller's lock?** Here it does, and its calls add up, so that
  it can't stall steering by returning just in time. A sound one that's called in a long loop is
  disabled too, unless the lock's limit has room for all of its calls.
- **What is time?** Here it's ticks of the kernel's own clock, one for each instruction, so that
  every run can be repeated exactly. The package doesn't read a real clock.

## What must always hold
1. An abort puts kernel data back exactly as it was, and loses nobody else's work.
2. An abort releases every lock and block that the add-on acquired, including through nested calls.
3. A change that wouldn't fit in the undo log is never made.
4. A lock's time limit causes an abort only when another task is waiting.
5. A faulty add-on can't stall steering: it's aborted on time, and the built-in routine does its job.
   The open questions say where that depends on the limits that the caller chose.
6. Nobody else sees a change to kernel data that may still be undone.
7. Every abort is reported with its reason, and a disabled add-on isn't started again.

## Other rules
- Tasks take turns in the order in which they were started, and have no priorities. A task that's
  waiting for a lock lends its turn to the holder. Waiters get a lock in the order in which they came.
- The clock stops while there are no tasks.
- A lock's time limit starts again for each new holder.
- If a built-in script takes a lock outside any add-on, each add-on that it then calls is bound by
  the lock's time limit. All of that add-on's calls share one limit until the lock changes hands or
  nobody is waiting. The time before and between those calls doesn't count.
- Waits add up. A task can wait one time limit for each add-on in each task that's ahead of it, at
  each lock that it takes.
- Only its allowance stops an add-on that nobody is waiting for, so a stuck add-on of steering's own
  delays steering by all of its ticks.
- A deadlock that has an add-on in it lasts until a time limit aborts an add-on. One among built-in
  scripts fails the task that would have completed it.
- A built-in script that faults outside any add-on ends its task and releases its locks. Its changes
  stay, since they weren't logged.
- After an abort, the built-in script gets the call's original input.
- When a nested add-on is aborted, its caller carries on, with the built-in script's result.
- An add-on's ticks and changes include those of all that it calls. If several add-ons run out at
  once, the innermost goes first. Time spent waiting doesn't count as ticks.
- Each store, allocate and free is one change, even if it repeats an earlier one.
- A block counts against the innermost add-on that was running when it was allocated, until it's
  freed and that's committed. An add-on that's installed again starts from no blocks.
- A block leaves the heap as soon as it's allocated, so `free_blocks` shows unfinished add-ons' too.
- A block's number may be reused once it's freed, and 0 is never a block.
- A call of a routine whose add-on the task is already inside runs the built-in script.
- A script can only name regions and routines that were added before it.
- Locking a lock that the task has does nothing, and so does unlocking one that a caller took.
  Unlocking one that the task doesn't have is a fault.
- Disabling, replacing or uninstalling an add-on doesn't stop calls of it that are under way. They
  keep their limits. The kernel keeps every script that it has been given.
- A `Region` or `Routine` from another kernel isn't refused. It means the one with the same number
  here, and the call panics if there is none.
- Any script may use any region. There are no permissions.
- A variable can't be named `call`, `free`, `load` or `store`.
