# evict
This Stet package is a small kernel for a farm machine's controller, whose steering mustn't stall.
Farmers share add-ons for that controller, and some of those are faulty. If an add-on crashes, runs for
too long or keeps steering waiting, the kernel undoes its changes, releases what it held, and runs the
controller's own routine in its place. It then tells your program what it aborted and why.

There are five words to know:
- A **region** is a named list of 64-bit numbers, called words, such as the wheel's angle. A script has
  to hold a region's lock to use it. The lock's *time limit* says how long an add-on may keep others
  waiting for it.
- A **routine** is a job that the controller can do, such as steering. It has a *built-in* script, which
  is trusted and has no limits.
- An **add-on** is someone else's script, which runs in place of a routine's built-in one. Its
  *allowance* limits how long it runs, how many changes it makes and how many blocks it allocates.
  If it's aborted through its own fault, it's also *disabled*, and isn't run again until you enable it.
- A **task** is one run of a routine. Several can be under way at once, and they take turns. You
  can give one a priority and a deadline.
- A **tick** is the time that one instruction of a script takes. The kernel never reads a real clock, so
  the same calls always give the same results. Its own clock stops while there are no tasks.

The kernel keeps an add-on's changes in an *undo log* until it returns. Scripts allocate *blocks* of words
from a fixed heap, part of which is a *reserve* that add-ons can't take.

## A first example
Make a project, and add this package to it:

```sh
stet new controller tool empty
cd controller
stet add PATH_TO_THIS_FOLDER farm/evict
```

Put this in src/main.stet. It installs an add-on that turns the wheel to 45 and then gets stuck, while a
second task is trying to steer to 8.

```stet
import farm/evict { Allowance, Kernel }

fn main() {
  var kernel = Kernel()
  wheel = kernel.add_region("wheel", [0], time_limit: 20)
  steer = kernel.add_routine("steer", "lock wheel\nstore wheel 0 input\nreturn input")
  turn = kernel.add_routine("turn", "return 0")

  stuck = "lock wheel\nstore wheel 0 45\nspin:\ngoto spin"
  kernel.install(turn, "headland-turn", stuck, Allowance { ticks: 5000 })

  kernel.start(turn, 0)
  kernel.start(steer, 8)
  for event in kernel.run(100) { Console.print("{event}") }
  if kernel.word(wheel, 0) is some(angle) { Console.print("the wheel is at {angle}") }
  Console.print("disabled: {kernel.disabled_add_ons().join(", ")}")
}
```

Run it with `stet run src/main.stet`. The kernel evicts the add-on, and steering gets the wheel:

```text
tick 31: task 1 aborted and disabled headland-turn in turn, line 4: it kept a task waiting too long for wheel
tick 33: task 2 finished with 8
tick 34: task 1 finished with 0
the wheel is at 8
disabled: headland-turn
```

The project's first `stet release` proves the kernel's claims again, which takes a minute or two.
demo/main.stet is a longer example, which `stet run demo/main.stet` runs from this folder.

## What's proved, and what's only tested
These rules are proved for any scripts, any number of tasks and any order of calls:
- An abort restores kernel data exactly, apart from the words that your program has set since. It
  releases every lock and block that the add-on acquired, including through nested calls. It makes an
  event, and the built-in script takes over with the call's input.
- A change that wouldn't fit in the undo log is never made.
- The words that your program reads never show a change that may still be undone. A word that it sets
  reads back as set, and no other word changes.
- No add-on gets past its allowance, and together they never have more blocks than the heap less its
  reserve. A disabled add-on isn't running in any task.
- A lock's time limit causes an abort only while another task is waiting. An add-on that has used up
  that limit is aborted, whether it holds the lock or blocks the built-in script that does.
- While a task is unfinished, none of lower priority runs, except on the turn of one that's waiting for
  it. A task that's past its deadline is never inside an add-on.

The rules about an allowance of ticks and about time limits go by the kernel's own counts, and keeping
those counts is only tested. The proofs also only cover calls that return.
`stet prove --list-claims` prints all of the claims.

These are only tested:
- **Steering finishes in time.** The proofs limit each add-on, but don't add up the waits.
- Scripts compute what they should, and each of their faults reaches the code that aborts.
- `run` ends without a panic, runs the tasks in fair turns for the ticks that it's given, and returns
  every event in the right order.
- The right add-on is blamed and disabled, and it stays disabled until it's enabled.
- Limits, priorities and deadlines stay as they were given, and a failed task gives back the right blocks.
- A program that imports the package can be released.

The tests check exact ticks in examples. They also compare the kernel with a plain model on random
scripts, and check that steering gets its answer beside random add-ons that never end.

## Working on the package
A change has to pass `stet prove --thorough` and then `stet test --thorough --scripts`. NOTES.md has the
rules that must always hold, and the finest points of behavior.

| Where | What it's for |
|-|-|
| evict.stet | It has the calls that users make. |
| kernel/ | It has a file for each of the kernel's jobs. Start with core.stet and scheduler.stet. |
| kernel/rules/, proofs/ | The first defines the terms that claims use, and the second has lemmas and saved proofs. |
| tests/ | `stet test` runs these tests of the public calls, and the model is here too. A test that needs a module's private parts is in a .tests file beside that module. |
| test/ | `stet test --scripts` builds and runs the program here, which checks speed on a real clock. |
| slow/ | `sh slow/release.sh` releases the first example, and a program that makes every call, from new projects. It takes minutes, so no other command runs it. Run it after any change to the kernel or its proofs. |
| bench/ | It has the benchmark. Build it with `stet build bench/main.stet -o tmp/bench`. |

## Reference

### Calls
| Call | What it does |
|-|-|
| `Kernel(Settings { turn, blocks, block_words, reserve })` | Makes a kernel. By default, a task's turn is 10 ticks, and the heap has 256 blocks of 8 words. Add-ons have to leave `reserve` blocks free for built-in scripts, by default an eighth of the heap. |
| `add_region(name, contents, time_limit)` | Adds words of kernel data, with a lock. An add-on may keep others waiting for it for `time_limit` ticks. |
| `add_routine(name, script)` | Adds a routine and its built-in script, which is trusted and has no limits. |
| `install(routine, name, script, allowance)` | Puts an add-on in front of a routine. A bad script fails with its line and the mistake, and changes nothing. |
| `uninstall(routine)`, `enable(routine)` | Removes its add-on, or gives a disabled one another chance. |
| `start(routine, input, priority, deadline)` | Starts a task, and returns its number. By default, it has priority 0 and no deadline. |
| `run(ticks)` | Runs the tasks in turn, for that long or until `is_idle()`, and returns what happened. |
| `disabled_add_ons()` | Names the add-ons that are disabled. |
| `word(region, index)`, `block_word(region, block, index)` | Reads kernel data, leaving out changes that may still be undone. |
| `set_word(region, index, value)` | Sets a region's word at once, whoever has the lock. An index outside the region fails with `BadIndex`, and changes nothing. Words of blocks can't be set. |
| `holder(region)`, `free_blocks()`, `now` | Show who has a lock, what's left of the heap (with the reserve), and the clock. |

Each event has a time, a task, and what happened: `:finished(result)`, `:aborted(abort)`, or
`:failed(failure)` if a built-in script faulted outside any add-on. An abort has the add-on, its
routine, its line and a reason, and `reason.disables()` says whether that abort disabled the add-on.

| Reason | Disables | When |
|-|-|-|
| `:fault(fault)` | Yes | It, or a built-in script that it called, overflowed, divided by zero, went out of bounds, or misused a lock or a block. |
| `:fault(:out_of_memory)` | No | It wanted a block, and none was free beyond the reserve. |
| `:out_of_ticks` | Yes | It ran `Allowance.ticks` instructions (1000 by default) without returning. |
| `:undo_log_full` | Yes | It tried to make more than `Allowance.changes` changes (64). |
| `:too_many_blocks` | Yes | It tried to have more than `Allowance.blocks` blocks (8), counting those left from earlier calls. |
| `:hogged_lock(region)` | Yes | It kept a task waiting for the region's time limit. |
| `:blocked_holder(region)` | No | It did so by blocking the built-in script that holds the region, which was waiting for the add-on's lock, directly or through more such scripts. |
| `:exhausted_caller(resource)` | Yes | An add-on that had called it ran out of `:ticks` or `:changes`, and it takes the blame (see below). |
| `:exhausted_by_callee` | No | It had no ticks left once an add-on that it called had taken the blame. |
| `:caller_aborted` | No | An add-on that had called it was aborted. |
| `:disabled_elsewhere` | No | An abort in another task had just disabled it, which ends all of its calls. |
| `:overdue_task(task)` | No | That task was overdue, and the add-on was its own or was in its way. |

### Scripts
A script has one statement on each line, with spaces between its words, and `#` starts a comment.
A line ends with a line feed, a carriage return, or a carriage return and then a line feed.
Values are 64-bit integers. Variables start at 0, apart from `input`, which is the call's argument.
Below, any value that's read can be a number, or a variable that the script sets somewhere.

| Statement | Meaning |
|-|-|
| `x = a`, `x = a + b` | Also `-`, `*`, `/` and `%`. Division rounds toward 0. |
| `name:`, `goto name`, `if a < b goto name` | Also `==`, `!=`, `<=`, `>` and `>=`. |
| `x = call routine a`, `return a` | A script that runs off its end returns 0. |
| `lock region`, `unlock region` | Any use of a region needs its lock. Returning releases the call's locks. |
| `x = load region index`, `store region index a` | Reads or writes one of the region's words. |
| `block = allocate region`, `free region block` | A new block is all zeros, and is covered by that region's lock. |
| `x = load region block index`, `store region block index a` | Reads or writes a word of a block. |

Any script may use any region. The kernel doesn't judge what an add-on computes, so one that returns
within its limits has its changes kept. They're *committed*, and can no longer be undone, when the task's
outermost add-on returns. A change that's made outside any add-on is committed at once.

### Locks
A lock's time limit only counts while another task is waiting. It counts the turns of other tasks too, so
leave room for those, or a sound add-on can be disabled before it has had a tick in which to let go. Only
its allowance or its task's deadline stops an add-on that nobody is waiting for.

An add-on that holds a lock answers for it, whatever it calls or waits for. **It also answers for a lock
that its callee took to make a change.** Once an add-on, or anything that it calls, has changed a region,
the lock stays held until the change is committed or undone, even after `unlock` or `return`. So an add-on
that calls steering and then computes for too long is disabled as a hog, though it has no `lock` of its own.

### Allowances and blocks
An add-on's ticks and changes are counted for each call, and include those of all that it calls. Waiting
uses no ticks. Each store, allocate and free is one change, even if it repeats an earlier one.

- **A freed block counts against its add-on until the free is committed.** So with the default of 8, an
  add-on that allocates and frees a block nine times in one call is disabled.
- **Leaked blocks outlive their add-on.** Disabling, replacing or uninstalling it frees none of them. Only
  a script's `free` does.
- **Uninstalling or replacing an add-on doesn't stop a call that's under way.** If that call is later
  reported as aborted and disabled, `disabled_add_ons()` doesn't list the add-on, as it's no longer installed.

### Steering on time
By default, steering takes its turn like any other task. Give it a priority, so that it runs ahead of
them, and a deadline, after which add-ons may no longer delay it. To try that, put these lines in the
first example, in place of the three that start and run its tasks. Its events are then as follows.

```stet
kernel.start(turn, 0)
_ = kernel.run(5)
kernel.start(steer, 8, priority: 1, deadline: 10)
for event in kernel.run(100) { Console.print("{event}") }
```
```text
tick 15: task 1 aborted headland-turn in turn, line 4: task 2 was overdue
tick 17: task 2 finished with 8
tick 18: task 1 finished with 0
```
- **A priority** is from 0 to 255. Only the highest that has an unfinished task gets turns. A waiting
  task lends its turns to the lock's holder, and makes that one as *urgent* as itself, through any chain
  of waits. A released lock goes to its most urgent waiter, or the first among equals. A lock's time
  limit stands still while its holder is less urgent than another unfinished task.
- **A deadline** counts every tick from the task's start. A task that's still unfinished then is
  *overdue*. Its outermost add-on is aborted, and its later calls run built-in scripts, with no event.
  Whenever it waits for a lock, the first add-on along its chain of waits is aborted too, unless that
  one's task has a higher priority. A deadline below 0 acts as 0, so it's safe to give `due - kernel.now`
  even when that's late.

A deadline is when steering gives up on add-ons, and not when it ends. These can still make it late:
- Its own built-in script, which starts from the top once its add-on is aborted. Leave time for that.
- Tasks of a higher priority, along with their add-ons and any add-on that they're waiting for, and the
  turns of tasks of the same priority. Being overdue wins it no turns, so give steering the highest
  priority, and share that with nothing.
- A built-in script that holds a lock that it needs, or that such a holder is waiting for. Nothing limits
  those, and that includes the script that takes over from an aborted add-on.

Two things to beware of:
- **Low priorities can starve.** They only run on lent turns for as long as a higher one has work,
  even if that's a stuck add-on.
- **A stuck add-on that a deadline always cuts short is never disabled,** since it broke no limit of its
  own, so it costs steering the whole deadline each time. To have it disabled, allow it fewer ticks than
  it gets to run before the deadline.

### Handing in a reading
Between runs, the program can set a word of a region itself. That works at once, even if a task holds
the lock. It takes no tick, doesn't count as waiting, and uses none of any add-on's allowance.

```stet
var kernel = Kernel()
gps = kernel.add_region("gps", [0, 0, 0], time_limit: 20)
watch = kernel.add_routine("watch", "return 0")
first_fix = "lock gps\nagain:\nx = load gps 0\nif x == 0 goto again\nreturn x"
kernel.install(watch, "first-fix", first_fix)

kernel.start(watch, 0)
_ = kernel.run(101)
kernel.set_word(gps, 0, 9) catch e { Console.print("refused: {e}") }
for event in kernel.run(100) { Console.print("{event}") }
```
```text
tick 104: task 1 finished with 9
```
- **A script that loads a word twice under one lock may now see two values.** Likewise, two words that
  it loads may come from different readings. If it needs a steady value, it should load it once.
- **No abort undoes a reading.** It replaces whatever an unfinished add-on has stored to that word,
  whether that add-on goes on to return or is aborted.
- **A later store replaces a reading,** even one that the script worked out from an earlier load. If
  that store is undone, the reading comes back. To lose none, keep readings in words that scripts only
  load.

### When a built-in script fails
A built-in script that faults outside any add-on ends its task. Its locks are released and its changes
stay, but its *scratch* blocks go back to the heap, with no tick and no event. A task that finishes keeps
all of its blocks.

**A block is scratch if the task allocated it outside any add-on, has held its region's lock ever since,
and has stored nothing outside that block since.** Every other block stays, with its contents. A store by
an add-on that the task calls counts too, unless it's undone. What was stored makes no difference, since a
script can disguise a block's number.

So a failure can still leak these, and only a script's `free` gets them back:
- A block that was followed by a store to anything else, even to another new block, or by an add-on that
  only wrote to a log. To avoid that, call add-ons and do risky sums before you allocate.
- A block whose lock was released, as when it came from a routine that took the lock itself.
- A block that an add-on allocated before it returned. It still counts against that add-on's allowance.

### Who is blamed for a spent allowance
An add-on's ticks and changes include those of all that it calls. When it runs out, the kernel blames
the innermost add-on that it's in the middle of calling, and that has used more than half of its own
allowance of the same thing in that call. If there is none, it blames the one that ran out.

That's a guess, and it picks the wrong one in these cases:
- **A sound callee is disabled** if its caller has wasted its allowance, or was given too little, and
  happens to run out when the callee is past half of its own. The caller stays enabled. To prevent
  that, give each add-on at least twice what it needs.
- **A sound caller is disabled** if it runs out before a stuck callee is past half. With 501 ticks, it
  takes the blame for a callee that spins with 1000, and that one stays enabled. The same goes for a
  wasteful callee that has just returned, or that spreads its waste over many short calls.
- **A sound add-on between the two is disabled** if the stuck one that it calls has a much larger
  allowance, since the stuck one's use counts as its own.

### Ranges
| Number | Range | Outside it |
|-|-|-|
| `deadline` | Any Int. Below 0 acts as 0, and one past the clock's last tick never comes. | |
| `input`, and the value of a word | Any Int | |
| `priority` | 0 to 255 (`Priority`) | Panics |
| `Settings.turn`, `time_limit`, `Allowance.ticks` | 1 to 2^56 (`Ticks`) | Panics |
| `Settings.blocks`, `block_words` and `reserve` | 0 to 2^56 (`Size`) | Panics |
| `Allowance.changes` and `blocks`, and the `ticks` of `run` | 0 to 2^56 (`Size`) | Panics |
| `index` | 0 to one less than the words in the region or block | Reading gives none, and `set_word` fails with `BadIndex` |
| `block` | 1 to `Settings.blocks` | `block_word` gives none |

**A panic ends the whole program,** unless it's in a request or the like, and `catch` doesn't stop it. A
literal that's out of range doesn't compile. Test any other number first, with `Priority.of(n)`,
`Ticks.of(n)` or `Size.of(n)`, which give none outside the range. The heap is made at once, so `Kernel()`
also ends the program if `blocks * (block_words + 1)` words don't fit in memory. A wait
that begins within one time limit of the 64-bit clock's last tick panics too.

### Speed and memory
On one core of a server, an instruction took 1 to 4 ns, a short task whose add-on commits 90 ns, and one
that aborts and falls back 190 ns. A short task with a priority and a deadline took about 0.5 µs, beside
200 stuck add-ons. Making and undoing three million changes in one call took 0.16 s.

**Each task's place keeps the memory of its largest undo log.** A new task reuses the place of one that
has ended, and a place's stack and log grow on demand and never shrink. So if an add-on that makes many
changes runs among many other tasks, each of their places can come to hold a log of that size.

Ticks don't all take the same time, and these steps cost more as the kernel grows:

| Step | What it costs time for |
|-|-|
| Calling an add-on | **Each lock that its task holds.** Under 10,000 locks, a call took about 30 µs. |
| Any call | Each of its script's variables and constants. |
| `word`, `block_word` and `set_word` | Each entry in the undo log of the lock's holder. |
| Checking the time limits | Each lock that has a waiter. Evicting 10,000 hogs of different locks took 0.4 s. |
| Disabling an add-on | Each task. |
| Releasing a lock, among mixed priorities | Each task that waits for it, through any chain. Serving 10,000 waiters of 250 priorities took 0.5 s. |
| Changing the highest priority, or beginning or ending a wait for a task of a lower one | Each lock that has a waiter, and perhaps its queue. With 10,000 such locks, that added 0.6 ms to an urgent task. |
| Each turn | Each lock in a chain of waiting built-in scripts, each lock that an overdue task is waiting for, and those waiters while an add-on is in their way. |

Other steps grow with the length of a lock's queue, a chain of waiters or a nest of add-ons.
