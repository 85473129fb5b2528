import evict { Allowance, Kernel }

import ./helpers { endings, extended, finish, kernel_with_wheel_and_log, padded, routine }

const steer = "lock wheel; return 7"
const spin = "spin:; goto spin"
const hog = "lock wheel; store wheel 0 45; {spin}"

test "a deadline cuts short steering's own stuck add-on, which stays enabled" {
  var (kernel, wheel, _) = kernel_with_wheel_and_log()
  kernel.start(extended(edit kernel, "steer", steer, hog), 0, deadline: 50)
  expect finish(edit kernel) == [
    "tick 50: task 1 aborted steer+ in steer, line 4: task 1 was overdue",
    "tick 52: task 1 finished with 7",
  ]

  expect kernel.word(wheel, 0) == 0 and kernel.disabled_add_ons().is_empty()
}

test "an allowance that runs out in the deadline's tick goes first, and disables" {
  var (kernel, _, _) = kernel_with_wheel_and_log()
  steering = extended(edit kernel, "steer", steer, hog, Allowance { ticks: 50 })
  kernel.start(steering, 0, deadline: 50)
  expect finish(edit kernel) == [
    "tick 50: task 1 aborted and disabled steer+ in steer, line 4: it ran out of ticks",
    "tick 52: task 1 finished with 7",
  ]
}

test "with a deadline of 0, a task runs only built-in scripts, and the next task isn't affected" {
  var (kernel, _, _) = kernel_with_wheel_and_log()
  steering = extended(edit kernel, "steer", steer, "return 9")
  kernel.start(steering, 0, deadline: 0)
  expect finish(edit kernel) == ["tick 2: task 1 finished with 7"]
  kernel.start(steering, 0)
  expect finish(edit kernel) == ["tick 3: task 2 finished with 9"]
}

test "an add-on that returns in the deadline's tick is in time" {
  (deadline, result, at, angle) = each((3, 9, 3, 45), (2, 7, 4, 0))
  var (kernel, wheel, _) = kernel_with_wheel_and_log()
  steering = extended(edit kernel, "steer", steer, "lock wheel; store wheel 0 45; return 9")
  kernel.start(steering, 0, deadline: deadline)
  events = finish(edit kernel)
  expect events.last() == "tick {at}: task 1 finished with {result}"
  expect events[..events.size - 1].map(event => event.cut(':').0)
    == if deadline == 2 { ["tick 2"] } else { [] }
  expect kernel.word(wheel, 0) == angle
}

test "an overdue task loses its outermost add-on, and its later calls make no event" {
  var (kernel, _, _) = kernel_with_wheel_and_log()
  _ = extended(edit kernel, "inner", "return 5", spin)
  call = "x = call inner 0; return x"
  kernel.start(extended(edit kernel, "outer", call, call), 0, deadline: 1)
  expect finish(edit kernel) == [
    "tick 1: task 1 aborted inner+ in inner, line 2: the add-on that called it was aborted",
    "tick 1: task 1 aborted outer+ in outer, line 1: task 1 was overdue",
    "tick 4: task 1 finished with 5",
  ]
}

test "every tick from its start counts toward a deadline, even while the task gets no turns" {
  var (kernel, _, _) = kernel_with_wheel_and_log()
  kernel.start(routine(edit kernel, "early", padded("", 7)), 0)
  _ = finish(edit kernel)
  kernel.start(extended(edit kernel, "steer", steer, hog), 0, deadline: 20)
  _ = kernel.run(3)
  kernel.start(routine(edit kernel, "busy", padded("", 100)), 0, priority: 1)
  expect finish(edit kernel) == [
    "tick 27: task 2 aborted steer+ in steer, line 4: task 2 was overdue",
    "tick 110: task 3 finished with 0",
    "tick 112: task 2 finished with 7",
  ]
}

test "a deadline ends with its task, and may be as far off as an Int allows" {
  var (kernel, _, _) = kernel_with_wheel_and_log()
  slow = extended(edit kernel, "slow", "", padded("", 30))
  kernel.start(slow, 0, deadline: 40)
  expect endings(edit kernel) == [(1, 30)]
  kernel.start(slow, 0, deadline: each(Int.max_value() - 30, Int.max_value()))
  expect endings(edit kernel) == [(2, 60)]
}
