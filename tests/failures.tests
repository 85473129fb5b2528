// What becomes of a task's blocks when its built-in script fails.
import evict { Settings }

import ./helpers { extended, finish, kernel_with_wheel_and_log, routine }

test "an add-on that makes steering fail doesn't drain the heap" {
  var (kernel, _, _) = kernel_with_wheel_and_log()
  gain = extended(edit kernel, "gain", "return 1", "return 0")
  script = "lock wheel; b = allocate wheel; g = call gain 0; x = input / g; free wheel b; return x"
  steer = routine(edit kernel, "steer", script)
  for task in 1..=300 {
    kernel.start(steer, 8)
    expect finish(edit kernel)
      == ["tick {5 * task}: task {task} failed in steer, line 4: it divided by zero"]
    expect kernel.free_blocks() == 256
  }

  kernel.uninstall(gain)
  kernel.start(steer, 8)
  expect finish(edit kernel) == ["tick 1507: task 301 finished with 8"]
}

test "a block whose number a failed task left in a region stays, with its contents" {
  var (kernel, _, log) = kernel_with_wheel_and_log()
  script = "lock log; b = allocate log; store log b 0 42; store log 0 b; x = 1 / input"
  kernel.start(routine(edit kernel, "record", script), 0)
  expect finish(edit kernel) == ["tick 5: task 1 failed in record, line 5: it divided by zero"]
  expect kernel.word(log, 0) == 1 and kernel.block_word(log, 1, 0) == 42
  expect kernel.free_blocks() == 255
}
