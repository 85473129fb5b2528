# Notes

## Open questions about the spec
- **When does a lock's time limit start?** "Holds a lock too long while others wait" could count
  from when the lock was taken, or from when somebody began to wait. Here it counts only the time in
  which somebody waits, so an add-on isn't disabled the instant that another task turns up.
- **Which aborts disable an add-on?** The spec doesn't say. Here the first abort that's the add-on's
  own doing disables it, and the caller can enable it again.
- **Who is to blame in a nested call?** Here it's the add-on that faulted, whose allowance ran out,
  or that has the lock. So an add-on answers for the time that its callees take.
- **What is time?** Here it's ticks of the kernel's own clock, one for each instruction, so that
  every run can be repeated exactly. The package doesn't read a real clock.

## What must always hold
1. An abort puts kernel data back exactly as it was, and loses nobody else's work.
2. An abort releases every lock and block that the add-on acquired, including through nested calls.
3. A change that wouldn't fit in the undo log is never made.
4. A lock's time limit causes an abort only when another task is waiting.
5. A faulty add-on can't stall steering: it's aborted on time, and the built-in routine does its job.
6. Nobody else sees a change that may still be undone.
7. Every abort is reported with its reason, and a disabled add-on isn't started again.
