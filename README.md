# evict
A small kernel that runs scripted add-ons inside tasks. If an add-on faults, exceeds its allowance or
holds a lock too long while another task waits, the kernel undoes its changes, releases its locks
and blocks, disables it, and runs the built-in routine in its place.

Add it to a project with `stet add PATH_TO_THIS_FOLDER farm/evict`. That project's first `stet release`
proves the kernel's claims again, which takes a minute or two.

```stet
import farm/evict { Allowance, Kernel }

fn main() {
  var kernel = Kernel()
  wheel = kernel.add_region("wheel", [0], time_limit: 20)
  steer = kernel.add_routine("steer", "lock wheel\nstore wheel 0 input\nreturn input")
  turn = kernel.add_routine("turn", "return 0")

  stuck = "lock wheel\nstore wheel 0 45\nspin:\ngoto spin"
  kernel.install(turn, "headland-turn", stuck, Allowance { ticks: 5000 })

  kernel.start(turn, 0)
  kernel.start(steer, 8)
  for event in kernel.run(100) { Console.print("{event}") }
  if kernel.word(wheel, 0) is some(angle) { Console.print("the wheel is at {angle}") }
  Console.print("disabled: {kernel.disabled_add_ons().join(", ")}")
}
```
```text
tick 31: task 1 aborted and disabled headland-turn in turn, line 4: it kept a task waiting too long for wheel
tick 33: task 2 finished with 8
tick 34: task 1 finished with 0
the wheel is at 8
disabled: headland-turn
```
demo/main.stet is a longer example. Build it with `stet build demo/main.stet -o tmp/demo`.

## Steering on time
By default, steering takes its turn like any other task. Give it a priority, so that it runs ahead of
them, and a deadline, after which add-ons may no longer delay it. With the kernel above:

```stet
kernel.start(turn, 0)
_ = kernel.run(5)
kernel.start(steer, 8, priority: 1, deadline: 10)
for event in kernel.run(100) { Console.print("{event}") }
```
```text
tick 15: task 1 aborted headland-turn in turn, line 4: task 2 was overdue
tick 17: task 2 finished with 8
tick 18: task 1 finished with 0
```
- **A priority** is from 0 to 255. Only the highest that has an unfinished task gets turns. A waiting
  task lends its turns to the lock's holder, and makes that one as *urgent* as itself, through any chain
  of waits. A released lock goes to its most urgent waiter, or the first among equals. A lock's time
  limit stands still while its holder is less urgent than another unfinished task.
- **A deadline** counts every tick from the task's start. A task that's still unfinished then is
  *overdue*. Its outermost add-on is aborted, and its later calls run built-in scripts. Whenever it waits
  for a lock, the add-on in its way is aborted too, unless that one's task has a higher priority.
  A deadline below 0 acts as 0, so `due - kernel.now` is safe to give even when it's late.

A deadline is when steering gives up on add-ons, and not when it ends. These can still make it late:
- Its own built-in script, which starts from the top once its add-on is aborted. Leave time for that.
- Tasks of a higher priority, along with their add-ons and any add-on that they're waiting for, and the
  turns of tasks of the same priority. Being overdue wins it no turns, so give steering the highest
  priority, and share that with nothing.
- A built-in script that holds a lock that it needs, or that such a holder is waiting for. Nothing limits
  those, and that includes the script that takes over from an aborted add-on.

Two things to beware of:
- **Low priorities can starve.** They only run on lent turns for as long as a higher one has work,
  even if that's a stuck add-on.
- **A stuck add-on that a deadline always cuts short is never disabled,** since it broke no limit of its
  own, so it costs steering the whole deadline each time. To have it disabled, allow it fewer ticks than
  it gets to run before the deadline.

## Handing in a reading
Between runs, the program can set a word of a region itself. That works at once, even if a task holds
the lock. It takes no tick, doesn't count as waiting, and uses none of any add-on's allowance.

```stet
var kernel = Kernel()
gps = kernel.add_region("gps", [0, 0, 0], time_limit: 20)
watch = kernel.add_routine("watch", "return 0")
first_fix = "lock gps\nagain:\nx = load gps 0\nif x == 0 goto again\nreturn x"
kernel.install(watch, "first-fix", first_fix)

kernel.start(watch, 0)
_ = kernel.run(101)
kernel.set_word(gps, 0, 9) catch e { Console.print("refused: {e}") }
for event in kernel.run(100) { Console.print("{event}") }
```
```text
tick 104: task 1 finished with 9
```
- **A script that loads a word twice under one lock may now see two values.** Likewise, two words that
  it loads may come from different readings. If it needs a steady value, it should load it once.
- **No abort undoes a reading.** It replaces whatever an unfinished add-on has stored to that word,
  whether that add-on goes on to return or is aborted.
- **A later store replaces a reading,** even one that the script worked out from an earlier load. If
  that store is undone, the reading comes back. To lose none, keep readings in words that scripts only
  load.

## When a built-in script fails
A built-in script that faults outside any add-on ends its task. Its locks are released and its changes
stay, but its *scratch* blocks go back to the heap, with no tick and no event. A task that finishes keeps
all of its blocks.

**A block is scratch if the task allocated it outside any add-on, has held its region's lock ever since,
and has stored nothing outside that block since.** Every other block stays, with its contents. A store by
an add-on that the task calls counts too, unless it's undone. What was stored makes no difference, since a
script can disguise a block's number.

So a failure can still leak these, and only a script's `free` gets them back:
- A block that was followed by a store to anything else, even to another new block, or by an add-on that
  only wrote to a log. To avoid that, call add-ons and do risky sums before you allocate.
- A block whose lock was released, as when it came from a routine that took the lock itself.
- A block that an add-on allocated before it returned. It still counts against that add-on's allowance.

## Calls
| Call | What it does |
|-|-|
| `Kernel(Settings { turn, blocks, block_words, reserve })` | Makes a kernel. By default, a task's turn is 10 ticks, and the heap has 256 blocks of 8 words. Add-ons have to leave `reserve` blocks free for built-in scripts, by default an eighth of the heap. |
| `add_region(name, contents, time_limit)` | Adds words of kernel data, with a lock. An add-on may keep others waiting for it for `time_limit` ticks. |
| `add_routine(name, script)` | Adds a routine and its built-in script, which is trusted and has no limits. |
| `install(routine, name, script, allowance)` | Puts an add-on in front of a routine. A bad script fails with its line and the mistake. |
| `uninstall(routine)`, `enable(routine)` | Removes its add-on, or gives a disabled one another chance. |
| `start(routine, input, priority, deadline)` | Starts a task, and returns its number. By default, it has priority 0 and no deadline. |
| `run(ticks)` | Runs the tasks in turn, for that long or until `is_idle()`, and returns what happened. |
| `disabled_add_ons()` | Names the add-ons that are disabled. |
| `word(region, index)`, `block_word(region, block, index)` | Reads kernel data, leaving out changes that may still be undone. |
| `set_word(region, index, value)` | Sets a region's word at once, whoever has the lock. An index outside the region fails with `BadIndex`, and changes nothing. Words of blocks can't be set. |
| `holder(region)`, `free_blocks()`, `now` | Show who has a lock, what's left of the heap (with the reserve), and the clock. |

Each event has a time, a task, and what happened: `:finished(result)`, `:aborted(abort)`, or
`:failed(failure)` if a built-in script faulted outside any add-on. An abort has the add-on, its
routine, its line and a reason, and `reason.disables()` says whether that abort disabled the add-on.

| Reason | Disables | When |
|-|-|-|
| `:fault(fault)` | Yes | It, or a built-in script that it called, overflowed, divided by zero, went out of bounds, or misused a lock or a block. |
| `:fault(:out_of_memory)` | No | It wanted a block, and none was free beyond the reserve. |
| `:out_of_ticks` | Yes | It ran `Allowance.ticks` instructions (1000 by default) without returning. |
| `:undo_log_full` | Yes | It tried to make more than `Allowance.changes` changes (64). |
| `:too_many_blocks` | Yes | It tried to have more than `Allowance.blocks` blocks (8), counting those left from earlier calls. |
| `:hogged_lock(region)` | Yes | It kept a task waiting for the region's time limit. |
| `:blocked_holder(region)` | No | It did so by blocking the built-in script that holds the region, which was waiting for the add-on's lock, directly or through more such scripts. |
| `:exhausted_caller(resource)` | Yes | An add-on that had called it ran out of `:ticks` or `:changes`, and it takes the blame (see below). |
| `:exhausted_by_callee` | No | It had no ticks left once an add-on that it called had taken the blame. |
| `:caller_aborted` | No | An add-on that had called it was aborted. |
| `:disabled_elsewhere` | No | An abort in another task had just disabled it, which ends all of its calls. |
| `:overdue_task(task)` | No | That task was overdue, and the add-on was its own or was in its way. |

Time is the kernel's own: one instruction is one tick, and the same calls always give the same
events. The clock stops while there are no tasks. A lock's limit counts the turns of other tasks that are
as urgent as its holder, so leave room for those. An add-on that holds a lock answers for it, whatever it
calls or waits for. Only its allowance or its task's deadline stops one that nobody is waiting for.

Each store, allocate and free is one change, even if it repeats an earlier one, and waiting uses no
ticks. After an abort, the built-in script gets the call's original input. Replacing or uninstalling an
add-on doesn't stop a call that's under way. Any script may use any region.

## Ranges
| Number | Range | Outside it |
|-|-|-|
| `deadline` | Any Int. Below 0 acts as 0, and one past the clock's last tick never comes. | |
| `input`, and the value of a word | Any Int | |
| `priority` | 0 to 255 (`Priority`) | Panics |
| `Settings.turn`, `time_limit`, `Allowance.ticks` | 1 to 2^56 (`Ticks`) | Panics |
| `Settings.blocks`, `block_words` and `reserve` | 0 to 2^56 (`Size`) | Panics |
| `Allowance.changes` and `blocks`, and the `ticks` of `run` | 0 to 2^56 (`Size`) | Panics |
| `index` | 0 to one less than the words in the region or block | Reading gives none, and `set_word` fails with `BadIndex` |
| `block` | 1 to `Settings.blocks` | `block_word` gives none |

**A panic ends the whole program,** unless it's in a request or the like, and `catch` doesn't stop it. A
literal that's out of range doesn't compile. Test any other number first, with `Priority.of(n)`,
`Ticks.of(n)` or `Size.of(n)`, which give none outside the range. The heap is made at once, so `Kernel()`
also ends the program if `blocks * (block_words + 1)` words don't fit in memory.

## Who is blamed for a spent allowance
An add-on's ticks and changes include those of all that it calls. When it runs out, the kernel blames
the innermost add-on that it's in the middle of calling, and that has used more than half of its own
allowance of the same thing in that call. If there is none, it blames the one that ran out.

That's a guess, and it picks the wrong one in these cases:
- **A sound callee is disabled** if its caller has wasted its allowance, or was given too little, and
  happens to run out when the callee is past half of its own. The caller stays enabled. To prevent
  that, give each add-on at least twice what it needs.
- **A sound caller is disabled** if it runs out before a stuck callee is past half. With 501 ticks, it
  takes the blame for a callee that spins with 1000, and that one stays enabled. The same goes for a
  wasteful callee that has just returned, or that spreads its waste over many short calls.
- **A sound add-on between the two is disabled** if the stuck one that it calls has a much larger
  allowance, since the stuck one's use counts as its own.

## Scripts
A script has one statement on each line, with spaces between its words, and `#` starts a comment.
A line ends with a line feed, a carriage return, or a carriage return and then a line feed.
Values are 64-bit integers. Variables start at 0, apart from `input`, which is the call's argument.
Below, any value that's read can be a number, or a variable that the script sets somewhere.

| Statement | Meaning |
|-|-|
| `x = a`, `x = a + b` | Also `-`, `*`, `/` and `%`. Division rounds toward 0. |
| `name:`, `goto name`, `if a < b goto name` | Also `==`, `!=`, `<=`, `>` and `>=`. |
| `x = call routine a`, `return a` | A script that runs off its end returns 0. |
| `lock region`, `unlock region` | Any use of a region needs its lock. Returning releases the call's locks. |
| `x = load region index`, `store region index a` | Reads or writes one of the region's words. |
| `block = allocate region`, `free region block` | A new block is all zeros, and is covered by that region's lock. |
| `x = load region block index`, `store region block index a` | Reads or writes a word of a block. |

Once an add-on, or anything that it calls, has changed a region, the lock stays held until the
task's outermost add-on ends or the change is undone, even after `unlock`. The kernel doesn't judge
what an add-on computes: one that returns within its limits has its changes kept.

## What's proved
These are proved of the kernel itself, for any scripts, any number of tasks and any order of calls.
A change is *committed* once it can't be undone: when the task's outermost add-on returns, or at once if
it's made outside any add-on or by `set_word`.

**Aborts**
- **An abort restores kernel data exactly.** Each word under the task's locks goes back to its committed
  value, or to what the add-on's callers had left in it. A word that the program has set since goes back
  to that value. No other word changes. A new block stays blank, but nobody can read a free one.
- **An abort releases every lock and block that the add-on acquired,** including through nested calls. Its
  task keeps the locks that it had before, and waits for none. No other task loses a lock, and no other
  block moves.
- **An abort is reported, and the built-in script takes over** with the call's input. The event has the
  add-on's name and the reason, and no other add-on is disabled.
- **Once the kernel has noticed a fault, a spent allowance or a hogged lock, it aborts** and commits nothing.
- **A disabled add-on isn't running in any task,** and is never started. Disabling it aborts nothing in a
  task that isn't inside it.

**Allowances**
- **A change that wouldn't fit in the undo log is never made,** and each change inside an add-on can be
  undone.
- **No add-on gets past its allowance** of changes, ticks or blocks. Its changes and ticks include those
  of all that it calls.
- **An add-on is only aborted for an allowance that has run out.** That's either its own, or a caller's
  if it has itself used over half of its own.
- **Add-ons together never have more blocks than the heap less its reserve,** counting those that they
  leaked before they were replaced. No allocation inside an add-on leaves fewer free than the reserve,
  and a built-in script outside any add-on gets a block whenever one is free.

**Locks**
- **A lock's time limit only causes an abort while another task is waiting** for that lock, and once
  its timer has run for the whole limit, not counting pauses. The timer starts with the first waiter,
  and again for each new holder.
- **A hog is aborted on time.** In one call, an add-on keeps a lock's queue waiting for at most the time
  limit, plus any time for which the lock has been paused under that holder. The one exception is the last
  tick of the 64-bit clock, and a wait within one limit of that panics.
- **An add-on that blocks a lock's built-in holder is aborted once its time at that lock is used up,** if
  another task wants the lock, however long the chain of waiting built-in scripts. It isn't aborted for that
  any sooner, and no other add-on is but those that it has called.
- **A lock that has a waiter is paused exactly while its holder is less urgent than another unfinished
  task.** No add-on is charged for a pause, and each keeps the time that it had left.
- **A released lock goes to its most urgent waiter,** and among equals to the one that came first. A
  lock's queue has exactly the tasks that wait for it.
- **The locks that are watched for time limits and pauses are exactly those that have a waiter.** What that
  costs in time is only measured.

**Priorities and deadlines**
- **While a task is unfinished, none of lower priority runs,** except on a turn that's lent to it,
  through a chain of waits, by a task of the highest unfinished priority.
- **An overdue task is never inside an add-on.** If it's waiting, the first add-on along its chain of waits
  can only be in a task of higher priority. That one may itself be waiting for an add-on of any priority,
  which the deadline doesn't abort.
- **A deadline is dealt with in its own tick, and aborts nothing sooner.** It only aborts its own task's
  outermost add-on, or the one in its way in a task of no higher priority.

**What the program sees**
- **`word` and `block_word` give the committed value.** A word that may still be undone stays under
  its task's lock, and an outermost add-on that returns has all of its changes committed.
- **A word that the program sets reads back as set,** and has that value in the data that scripts load
  from. No other word, lock, block or task changes, nor the clock. It makes no event and uses no allowance.
  It's refused exactly when the index is outside the region, and then nothing changes.
- **The kernel is idle exactly when every task has ended.** Then no lock is held, and each block is
  in the heap or in a region.
- **Giving back a failed task's blocks takes no tick and makes no event,** and changes no word of a region
  and no block's contents.
- **`add_region`, `install` and `start` record the limits, priority and deadline that they're given.**
  A deadline below 0 is recorded as 0. An add-on that's refused changes nothing.

Two gaps apply to many of these rules:
- **The rules about ticks and time limits go by the kernel's own counts, and keeping those counts is only
  tested.** That includes taking each instruction off an add-on's ticks, taking each tick of blocking off
  its time at a lock, adding up its repeated calls under one lock, and never restarting a timer early.
- **The proofs are about calls that return.** It's only tested that `run` runs the tasks for the ticks that
  it's given, that it ends, and that the run-time checks of the kernel's own indexes and sums pass.

The main claims are on `Kernel`, `Core.abort`, `Core.release` and `Core.run_task`, in the terms that
kernel/rules defines, and `stet prove --list-claims` prints them.

## What's only tested
- That a program which imports the package can be released. slow/release.sh tries the first example, and a
  program that makes every public call. It's too slow for `stet test`, so run it after changing the kernel.
- That steering finishes in time. The proofs limit each add-on, but don't add up the waits, and say
  nothing of fair turns within a priority, of what an interrupted task keeps of its turn, or of
  deadlocks among built-in scripts.
- What scripts compile to and compute, when they fault, that each instruction counts as one tick,
  that a load needs its lock, and that an enabled add-on is the one that runs.
- That the interpreter's faults and refused changes all reach the code that aborts.
- That limits, priorities and deadlines stay as they were recorded, and that only `enable` revives a disabled add-on.
- Which of several nested add-ons is blamed, which reasons disable one, and that an add-on is charged
  for all the unpaused time in which it's called by a lock's built-in holder or blocks it, and nothing
  else.
- The order of the aborts within a tick, that an add-on gets a block while there's one beyond the
  reserve, and that built-in scripts never wait in a cycle.
- Which blocks a failed task gives back, and that a script means the same with any line endings.
- That a task which is started late gives the same events as one with a deadline of 0.
- The rest of each event, that `run` returns them all, and what `disabled_add_ons`, `holder` and
  `free_blocks` say.

The kernel is compared, on random scripts in up to seven tasks, with a plain model that has no undo
log. Other random tests check that aborted add-ons leave no trace, that no task's update is lost, and
that steering gets its answer within a fixed time beside add-ons that never end, even if it takes
several locks, makes calls and has faulty add-ons of its own. That time is generous, so examples
check the exact ticks, with up to 260 tasks and 130 locks. Two more check that a busy higher priority
only puts off what others do, and that once steering of the highest priority is overdue, it only waits
for built-in scripts. Others set words while add-ons nest and abort, and check that no reading is lost.
Another has a task fail after leaving its blocks' numbers in all sorts of places, and checks that it
gives back its scratch and no block that can still be found.

## Speed
bench/main.stet times it. On one core of a server, an instruction took 2 to 4 ns, a short task whose
add-on commits 90 ns, and one that aborts and falls back 190 ns. Making and undoing three million
changes in one call took 0.16 s. A task's stack and undo log grow on demand and are then reused.

Ticks don't all take the same time. A call copies its script's variables and constants, which took
35 µs for a script with 200,000. Each check of the time limits visits every lock that has a waiter, so
evicting 10,000 hogs of different locks took 0.4 s. Disabling an add-on visits every task, which
added 0.35 s to that. While built-in scripts wait in chains, each lock in them is visited at least
once a turn, for 8 to 40 ns each. `word` searches the holder's undo log, and other steps grow with the
length of a lock's queue, a chain of waiters or a nest of add-ons.

`set_word` searches the whole undo log of the lock's holder, which took 22 ns for 64 changes and 7 ms
for three million.

Allocating a million scratch blocks in one task, and giving them back as it failed, took 0.25 s.

A short task with a priority and a deadline took about 0.5 µs, beside 200 stuck add-ons. Among mixed
priorities, releasing a lock may search all the tasks that wait for it, through any chain. So serving
10,000 waiters of 250 priorities took 0.5 s, and unwinding a chain of 3,000 for an urgent task 1 s.
Each lock that has a waiter is also visited, and may have its queue searched, when the highest priority
changes or a task begins or stops waiting for a lower one. With 10,000 such locks, that added 0.6 ms to
an urgent task. Each lock that an overdue task is waiting for is visited at least once a turn, and so
are those waiters while an add-on is in their way.
