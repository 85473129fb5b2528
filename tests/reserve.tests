// The blocks that are kept for built-in scripts.
import evict { Allowance, Settings }

import ./helpers { extended, finish, kernel_with_wheel_and_log, routine, spin }

const greedy = "lock log; again:; b = allocate log; goto again"
const whole_heap = Allowance { changes: 256, blocks: 256 }
const empty = "the heap had no free block"

test "an add-on that reaches the reserve is aborted as for an empty heap, and stays enabled" {
  var (kernel, _, _) = kernel_with_wheel_and_log()
  kernel.start(extended(edit kernel, "map", "", greedy, whole_heap), 0)
  expect kernel.run(448).is_empty() and kernel.free_blocks() == 32
  expect finish(edit kernel)[0] == "tick 450: task 1 aborted map+ in map, line 3: {empty}"
  expect kernel.disabled_add_ons().is_empty() and kernel.free_blocks() == 256
}

test "the reserve is an eighth of the heap, rounded down, or any number that's given" {
  (settings, fewest_free) = each(
    (Settings { blocks: 7 }, 0),
    (Settings { blocks: 8 }, 1),
    (Settings { blocks: 23 }, 2),
    (Settings { reserve: 0 }, 0),
    (Settings { reserve: 255 }, 255),
    (Settings { reserve: 256 }, 256),
    (Settings { reserve: 1 << 56 }, 256),
  )

  var (kernel, _, _) = kernel_with_wheel_and_log(settings)
  kernel.start(extended(edit kernel, "map", "", greedy, whole_heap), 0)
  expect kernel.run(1 + 2 * (settings.blocks - fewest_free)).is_empty()
  expect kernel.free_blocks() == fewest_free
  expect kernel.run(1).size == 1 and kernel.free_blocks() == settings.blocks
}

test "a leaking add-on leaves the reserve however often it's installed, for a built-in script" {
  var (kernel, _, _) = kernel_with_wheel_and_log()
  leak = routine(edit kernel, "leak", "")
  for _ in 0..32 {
    kernel.install(leak, "leak+", "lock log\nb = allocate log")
    for _ in 0..9 { kernel.start(leak, 0) }
    _ = finish(edit kernel)
  }

  expect kernel.free_blocks() == 32
  kernel.start(routine(edit kernel, "fill", "lock log{"; b = allocate log".repeat(33)}"), 0)
  expect kernel.run(33).is_empty() and kernel.free_blocks() == 0
  expect finish(edit kernel)[0].ends_with("failed in fill, line 34: {empty}")
  expect kernel.free_blocks() == 32
}

test "steering gets a block beside a stuck add-on that was allowed the whole heap" {
  var (kernel, _, _) = kernel_with_wheel_and_log()
  stuck = "lock log; {"b = allocate log; ".repeat(each(224, 255, 256))}{spin}"
  kernel.start(extended(edit kernel, "map", "", stuck, whole_heap), 0)
  _ = kernel.run(300)
  kernel.start(routine(edit kernel, "steer", "lock wheel; b = allocate wheel; return 7"), 0)
  expect finish(edit kernel)[0].ends_with("task 2 finished with 7")
}

test "a built-in script can't use the reserve for an add-on, but can in that add-on's place" {
  var (kernel, _, _) = kernel_with_wheel_and_log(Settings { blocks: 1, reserve: 1 })
  _ = routine(edit kernel, "make", "lock log; b = allocate log; return b")
  script = "b = call make 0; return b"
  kernel.start(extended(edit kernel, "map", script, script), 0)
  expect finish(edit kernel)
    == ["tick 3: task 1 aborted map+ in map, line 1: {empty}", "tick 8: task 1 finished with 1"]
}
