// The program sets words itself, as it would to hand in a sensor's readings.
import evict { Allowance, BadIndex, Kernel, Region }

import ./helpers { extended, finish, kernel_with_wheel_and_log, routine }

fn kernel_with_gps() -> (Kernel, Region) {
  var kernel = Kernel()
  gps = kernel.add_region("gps", [0, 0, 0], time_limit: 20)
  (kernel, gps)
}

fn words(kernel: Kernel, gps: Region) -> List<Int> {
  List.filled_by(3, index => kernel.word(gps, index) else panic("it has three words"))
}

const read_word = "lock gps; x = load gps 1; return x"

test "a word can be set to any value, with no task, lock, event or tick" {
  var (kernel, gps) = kernel_with_gps()
  kernel.set_word(gps, 1, 42)
  expect words(kernel, gps) == [0, 42, 0] and kernel.holder(gps) is none
  expect kernel.run(100).is_empty() and kernel.now == 0
  kernel.set_word(gps, 0, Int.min_value())
  kernel.set_word(gps, 2, Int.max_value())
  expect words(kernel, gps) == [Int.min_value(), 42, Int.max_value()]
}

test "a task that was started earlier loads the new value" {
  var (kernel, gps) = kernel_with_gps()
  kernel.set_word(gps, 1, 5)
  kernel.start(routine(edit kernel, "read", read_word), 0)
  kernel.set_word(gps, 1, 8)
  expect finish(edit kernel) == ["tick 3: task 1 finished with 8"]
}

test "an index outside the region is refused" {
  var (kernel, gps) = kernel_with_gps()
  next = kernel.add_region("next", [0], time_limit: 20)
  index = each(-1, 3, Int.min_value(), Int.max_value())
  expect kernel.set_word(gps, index, 7) fails BadIndex { index: refused, size: 3 }
    and refused == index
  expect words(kernel, gps) == [0, 0, 0] and kernel.word(next, 0) == 0
}

expect "{BadIndex { index: -1, size: 3 }}" == "index -1 is outside a region of 3 words"

test "a script may store to a word that was set" {
  var (kernel, gps) = kernel_with_gps()
  kernel.set_word(gps, 1, 42)
  script = "lock gps; x = load gps 1; x = x + 1; store gps 1 x; return x"
  kernel.start(routine(edit kernel, "bump", script), 0)
  expect finish(edit kernel) == ["tick 5: task 1 finished with 43"] and kernel.word(gps, 1) == 43
}

test "two loads under one lock may see two values" {
  var (kernel, gps) = kernel_with_gps()
  kernel.set_word(gps, 1, 10)
  script = "lock gps; a = load gps 1; b = load gps 1; x = b - a; return x"
  task = kernel.start(routine(edit kernel, "moved", script), 0)
  expect kernel.run(2).is_empty()
  kernel.set_word(gps, 1, 25)
  expect kernel.word(gps, 1) == 25 and kernel.holder(gps) == task
  expect finish(edit kernel) == ["tick 5: task 1 finished with 15"]
}

test "setting a word isn't a wait for the lock, or a change by the add-on that holds it" {
  var (kernel, gps) = kernel_with_gps()
  watch = "lock gps; again:; x = load gps 0; if x == 0 goto again; return x"
  kernel.start(extended(edit kernel, "watch", "return -1", watch, Allowance { changes: 0 }), 0)
  expect kernel.run(11).is_empty()
  kernel.set_word(gps, 2, 4)
  expect kernel.run(90).is_empty()
  kernel.set_word(gps, 0, 9)
  expect finish(edit kernel) == ["tick 104: task 1 finished with 9"]
  expect words(kernel, gps) == [9, 0, 4]
}

test "an abort keeps a reading, and undoes the add-on's stores before and after it" {
  var (kernel, gps) = kernel_with_gps()
  faulty = "lock gps; store gps 0 5; store gps 1 6; store gps 1 7; x = 1 / 0"
  kernel.start(extended(edit kernel, "read", read_word, faulty), 0)
  expect kernel.run(each(0..=4)).is_empty()
  kernel.set_word(gps, 1, 42)
  expect words(kernel, gps) == [0, 42, 0]
  expect finish(edit kernel) == [
    "tick 5: task 1 aborted and disabled read+ in read, line 5: it divided by zero",
    "tick 8: task 1 finished with 42",
  ]

  expect words(kernel, gps) == [0, 42, 0]
}

test "when an add-on returns, the later of its store and the reading stands" {
  var (kernel, gps) = kernel_with_gps()
  sound = "lock gps; store gps 0 5; store gps 1 6; x = load gps 1; return x"
  kernel.start(extended(edit kernel, "write", "", sound), 0)
  (after, last) = each((2, 6), (3, 42))
  expect kernel.run(after).is_empty()
  kernel.set_word(gps, 1, 42)
  expect kernel.run(1).is_empty() and words(kernel, gps) == [0, 42, 0]
  expect finish(edit kernel) == ["tick 5: task 1 finished with {last}"]
  expect words(kernel, gps) == [5, last, 0]
}

test "a nested add-on's abort doesn't bring back what its caller stored before the reading" {
  var (kernel, gps) = kernel_with_gps()
  _ = extended(edit kernel, "read", read_word, "store gps 1 7; store gps 0 8; x = 1 / 0")
  outer = "lock gps; store gps 0 5; store gps 1 6; x = call read 0; return x"
  kernel.start(extended(edit kernel, "outer", "", outer), 0)
  expect kernel.run(each(3..=6)).is_empty()
  kernel.set_word(gps, 1, 42)
  expect finish(edit kernel) == [
    "tick 7: task 1 aborted and disabled read+ in read, line 3: it divided by zero",
    "tick 11: task 1 finished with 42",
  ]

  expect words(kernel, gps) == [5, 42, 0]
}

test "a store that a reading replaced still counts as a change, and still keeps the lock held" {
  var (kernel, gps) = kernel_with_gps()
  twice = "lock gps; store gps 1 6; unlock gps; store gps 1 7"
  task = kernel.start(extended(edit kernel, "twice", "", twice, Allowance { changes: 1 }), 0)
  expect kernel.run(2).is_empty()
  kernel.set_word(gps, 1, 42)
  expect kernel.run(1).is_empty() and kernel.holder(gps) == task
  expect kernel.run(1) is [event]
    and event.what is :aborted(abort)
    and abort.reason is :undo_log_full
  expect words(kernel, gps) == [0, 42, 0]
}

test "a store that was worked out from an earlier load replaces a reading" {
  var (kernel, wheel, _) = kernel_with_wheel_and_log()
  kernel.set_word(wheel, 0, 10)
  bump = "lock wheel; x = load wheel 0; x = x + 1; store wheel 0 x; return x"
  kernel.start(extended(edit kernel, "bump", "return 0", bump), 0)
  expect kernel.run(2).is_empty()
  kernel.set_word(wheel, 0, 500)
  expect kernel.word(wheel, 0) == 500
  expect finish(edit kernel) == ["tick 5: task 1 finished with 11"] and kernel.word(wheel, 0) == 11
}
