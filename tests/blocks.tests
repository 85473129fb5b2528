import evict { Allowance, Kernel, Region, Settings }

import ./helpers { extended, finish, kernel_with_wheel_and_log, pause, routine }

const make = "lock log; b = allocate log; store log b 1 input; return b"

fn kernel_with_log(blocks: Size = 3) -> (Kernel, Region) {
  var kernel = Kernel(Settings { blocks, block_words: 2 })
  log = kernel.add_region("log", [], time_limit: 10)
  _ = kernel.add_region("other", [], time_limit: 10)
  (kernel, log)
}

test "a block outlives its task, and is blank when it's reused" {
  var (kernel, log) = kernel_with_log()
  kernel.start(extended(edit kernel, "make", "", make), 7)
  expect kernel.run(3).is_empty() and kernel.block_word(log, 1, 1) is none
  expect finish(edit kernel) == ["tick 4: task 1 finished with 1"]
  expect kernel.block_word(log, 1, 1) == 7 and kernel.block_word(log, 1, 2) is none

  reuse = "lock log; free log 1; b = allocate log; x = load log 1 1; return x"
  kernel.start(routine(edit kernel, "reuse", reuse), 0)
  expect finish(edit kernel) == ["tick 9: task 2 finished with 0"] and kernel.free_blocks() == 2
}

test "an abort frees what nested calls allocated, and brings back what they freed" {
  var (kernel, log) = kernel_with_log()
  kernel.start(extended(edit kernel, "make", make, make), 7)
  _ = finish(edit kernel)

  _ = extended(edit kernel, "drop", "", "lock log; store log 1 1 9; free log 1")
  script = "x = call drop 0; x = call make 8; x = allocate log; x = 1 / 0"
  kernel.start(extended(edit kernel, "bad", "", script), 0)
  expect kernel.run(11).is_empty() and kernel.free_blocks() == 0
  expect kernel.block_word(log, 1, 1) == 7 and kernel.block_word(log, 2, 1) is none
  expect kernel.run(1).size == 1 and kernel.free_blocks() == 2 and kernel.holder(log) is none
  expect kernel.block_word(log, 1, 1) == 7 and kernel.block_word(log, 2, 1) is none
}

test "a block that an add-on has freed can't go to another task before the commit" {
  var (kernel, _) = kernel_with_log(blocks: 1)
  kernel.start(routine(edit kernel, "make", make), 7)
  kernel.start(extended(edit kernel, "drop", "", "lock log; free log 1; {pause(9)}"), 0)
  kernel.start(routine(edit kernel, "grab", "lock other; b = allocate other"), 0)
  expect finish(edit kernel)[1].ends_with("failed in grab, line 2: the heap had no free block")
  expect kernel.free_blocks() == 1
}

test "an add-on that leaks is evicted, and its allowance comes back when a block is freed" {
  var (kernel, _) = kernel_with_log()
  leak = extended(edit kernel, "leak", "", make, Allowance { blocks: 1 })
  drop = routine(edit kernel, "drop", "lock log; free log 1")
  for started in [leak, drop, leak] { kernel.start(started, 0) }
  expect finish(edit kernel).size == 3

  kernel.start(leak, 0)
  expect finish(edit kernel)[0].ends_with("line 2: it already had all the blocks that it's allowed")
  expect kernel.disabled_add_ons() == ["leak+"] and kernel.free_blocks() == 2
}

test "an empty heap aborts an add-on, but isn't held against it" {
  var (kernel, _) = kernel_with_log(blocks: 0)
  kernel.start(extended(edit kernel, "make", "", make), 0)
  expect finish(edit kernel)[0]
    == "tick 2: task 1 aborted make+ in make, line 2: the heap had no free block"
  expect kernel.disabled_add_ons().is_empty()
}

test "allocating and freeing need room in the undo log" {
  var (kernel, log) = kernel_with_log()
  kernel.start(routine(edit kernel, "make", make), 7)
  script = "lock log; {each("b = allocate log", "free log 1")}"
  kernel.start(extended(edit kernel, "bad", "", script, Allowance { changes: 0 }), 0)
  expect finish(edit kernel)[1].ends_with("line 2: its undo log was full")
  expect kernel.free_blocks() == 2 and kernel.block_word(log, 1, 1) == 7
}

test "a script can only use a live block, through its own region" {
  no_block = "it used a block that isn't allocated in that region"
  (script, problem) = each(
    ("free log 1; free log 1", no_block),
    ("free log 1; x = load log 1 0", no_block),
    ("store log 0 0 5", no_block),
    ("store log 2 0 5", no_block),
    ("free log 9223372036854775807", no_block),
    ("lock other; store other 1 0 5", no_block),
    ("store log 1 -1 5", "an index was out of bounds"),
    ("store log 1 2 5", "an index was out of bounds"),
    ("b = allocate other", "it used a region without holding its lock"),
    ("unlock log; free log 1", "it used a region without holding its lock"),
  )

  var (kernel, log) = kernel_with_log()
  kernel.start(routine(edit kernel, "make", make), 7)
  kernel.start(extended(edit kernel, "bad", "", "lock log; {script}"), 0)
  expect finish(edit kernel)[1].ends_with(problem)
  expect kernel.free_blocks() == 2 and kernel.block_word(log, 1, 1) == 7
}

test "a nested abort doesn't cancel what its caller freed" {
  var (kernel, log) = kernel_with_log()
  kernel.start(routine(edit kernel, "make", make), 7)
  _ = extended(edit kernel, "inner", "", "b = allocate log; x = 1 / 0")
  kernel.start(extended(edit kernel, "outer", "", "lock log; free log 1; x = call inner 0"), 0)
  expect finish(edit kernel).size == 3
  expect kernel.free_blocks() == 3
    and [0, 1, 4].all(block => kernel.block_word(log, block, 0) is none)
}

test "a block that an add-on has freed counts against it until it commits" {
  var (kernel, _, _) = kernel_with_wheel_and_log()
  script = "lock log{"; b = allocate log; free log b".repeat(9)}"
  kernel.start(extended(edit kernel, "churn", "return 0", script), 0)
  expect finish(edit kernel) == [
    "tick 18: task 1 aborted and disabled churn+ in churn, line 18: "
      + "it already had all the blocks that it's allowed",
    "tick 19: task 1 finished with 0",
  ]

  expect kernel.free_blocks() == 256
}

test "leaked blocks outlive their add-on, until a script frees them" {
  var (kernel, _, _) = kernel_with_wheel_and_log()
  leak = extended(edit kernel, "leak", "return 0", "lock log; b = allocate log; return b")
  for _ in 0..3 { kernel.start(leak, 0) }
  expect finish(edit kernel) == [
    "tick 3: task 1 finished with 1",
    "tick 6: task 2 finished with 2",
    "tick 9: task 3 finished with 3",
  ]

  kernel.uninstall(leak)
  expect kernel.free_blocks() == 253
  kernel.start(routine(edit kernel, "drop", "lock log; free log 2; return 0"), 0)
  expect finish(edit kernel) == ["tick 12: task 4 finished with 0"] and kernel.free_blocks() == 254
}
