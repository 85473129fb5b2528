// Harm that the kernel allows today, because preventing it takes a rule that the spec doesn't give.
// Each of these is an example for one of the open questions in NOTES.md.
import evict { Kernel }

import ./helpers { extended, finish, pause, routine }

const steer = "lock wheel; return 7"

fn kernel_with_wheel_and_log() -> Kernel {
  var kernel = Kernel()
  _ = kernel.add_region("wheel", [], time_limit: 20)
  _ = kernel.add_region("log", [], time_limit: 5000)
  kernel
}

test "other tasks' turns can use up all of a sound add-on's time limit" {
  var kernel = kernel_with_wheel_and_log()

  // Each of these asks for the lock on the last tick of its turn.
  kernel.start(extended(edit kernel, "sound", "", "{pause(4)}; lock wheel; return 1"), 0)
  kernel.start(routine(edit kernel, "steer", "{pause(4)}; {steer}"), 0)
  busy = routine(edit kernel, "busy", pause(10))
  for _ in 0..2 { kernel.start(busy, 0) }
  _ = finish(edit kernel)
  expect kernel.disabled_add_ons() == ["sound+"]
}

test "steering can wait for the time limit of a lock that it never takes" {
  var kernel = kernel_with_wheel_and_log()
  kernel.start(extended(edit kernel, "map", "", "lock log; {pause(5)}; lock wheel"), 0)
  kernel.start(routine(edit kernel, "record", "lock wheel; lock log"), 0)
  kernel.start(routine(edit kernel, "steer", steer), 0)

  // The log is wanted from tick 12. After the abort, each task has one instruction left.
  expect finish(edit kernel).has("tick 5015: task 3 finished with 7")
}
