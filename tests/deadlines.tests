import evict { Allowance, Kernel, Settings }

import ./helpers {
  blocked, endings, extended, finish, hogged, kernel_with_wheel_and_log, log_hog, padded, routine,
  spin, steer, wheel_hog,
}

test "a deadline cuts short steering's own stuck add-on, which stays enabled" {
  var (kernel, wheel, _) = kernel_with_wheel_and_log()
  kernel.start(extended(edit kernel, "steer", steer, wheel_hog), 0, deadline: 50)
  expect finish(edit kernel) == [
    "tick 50: task 1 aborted steer+ in steer, line 4: task 1 was overdue",
    "tick 52: task 1 finished with 7",
  ]

  expect kernel.word(wheel, 0) == 0 and kernel.disabled_add_ons().is_empty()
}

test "an allowance that runs out in the deadline's tick goes first, and disables" {
  var (kernel, _, _) = kernel_with_wheel_and_log()
  steering = extended(edit kernel, "steer", steer, wheel_hog, Allowance { ticks: 50 })
  kernel.start(steering, 0, deadline: 50)
  expect finish(edit kernel) == [
    "tick 50: task 1 aborted and disabled steer+ in steer, line 4: it ran out of ticks",
    "tick 52: task 1 finished with 7",
  ]
}

test "with a deadline of 0, a task runs only built-in scripts, and the next task isn't affected" {
  var (kernel, _, _) = kernel_with_wheel_and_log()
  steering = extended(edit kernel, "steer", steer, "return 9")
  kernel.start(steering, 0, deadline: 0)
  expect finish(edit kernel) == ["tick 2: task 1 finished with 7"]
  kernel.start(steering, 0)
  expect finish(edit kernel) == ["tick 3: task 2 finished with 9"]
}

test "a task that's started late runs only built-in scripts" {
  var (kernel, _, _) = kernel_with_wheel_and_log()
  steering = extended(edit kernel, "steer", steer, spin)
  due = each(-1, Int.min_value())
  kernel.start(steering, 0, priority: 1, deadline: due - kernel.now)
  expect finish(edit kernel) == ["tick 2: task 1 finished with 7"]
}

test "a task that's started late aborts the add-on in its way as soon as it waits" {
  var (kernel, wheel, _) = kernel_with_wheel_and_log()
  kernel.start(extended(edit kernel, "turn", "return 0", wheel_hog), 0)
  _ = kernel.run(5)
  kernel.start(routine(edit kernel, "steer", steer), 0, priority: 1, deadline: 2 - kernel.now)
  expect finish(edit kernel) == [
    "tick 6: task 1 aborted turn+ in turn, line 4: task 2 was overdue",
    "tick 7: task 2 finished with 7",
    "tick 8: task 1 finished with 0",
  ]

  expect kernel.word(wheel, 0) == 0 and kernel.disabled_add_ons().is_empty()
}

test "an add-on that returns in the deadline's tick is in time" {
  (deadline, result, at, angle) = each((3, 9, 3, 45), (2, 7, 4, 0))
  var (kernel, wheel, _) = kernel_with_wheel_and_log()
  steering = extended(edit kernel, "steer", steer, "lock wheel; store wheel 0 45; return 9")
  kernel.start(steering, 0, deadline: deadline)
  events = finish(edit kernel)
  expect events.last() == "tick {at}: task 1 finished with {result}"
  expect events[..events.size - 1].map(event => event.cut(':').0)
    == if deadline == 2 { ["tick 2"] } else { [] }
  expect kernel.word(wheel, 0) == angle
}

test "an overdue task loses its outermost add-on, and its later calls make no event" {
  var (kernel, _, _) = kernel_with_wheel_and_log()
  _ = extended(edit kernel, "inner", "return 5", spin)
  call = "x = call inner 0; return x"
  kernel.start(extended(edit kernel, "outer", call, call), 0, deadline: 1)
  expect finish(edit kernel) == [
    "tick 1: task 1 aborted inner+ in inner, line 2: the add-on that called it was aborted",
    "tick 1: task 1 aborted outer+ in outer, line 1: task 1 was overdue",
    "tick 4: task 1 finished with 5",
  ]
}

test "every tick from its start counts toward a deadline, even while the task gets no turns" {
  var (kernel, _, _) = kernel_with_wheel_and_log()
  kernel.start(routine(edit kernel, "early", padded("", 7)), 0)
  _ = finish(edit kernel)
  kernel.start(extended(edit kernel, "steer", steer, wheel_hog), 0, deadline: 20)
  _ = kernel.run(3)
  kernel.start(routine(edit kernel, "busy", padded("", 100)), 0, priority: 1)
  expect finish(edit kernel) == [
    "tick 27: task 2 aborted steer+ in steer, line 4: task 2 was overdue",
    "tick 110: task 3 finished with 0",
    "tick 112: task 2 finished with 7",
  ]
}

test "a deadline ends with its task, and may be as far off as an Int allows" {
  var (kernel, _, _) = kernel_with_wheel_and_log()
  slow = extended(edit kernel, "slow", "", padded("", 30))
  kernel.start(slow, 0, deadline: 40)
  expect endings(edit kernel) == [(1, 30)]
  kernel.start(slow, 0, deadline: each(Int.max_value() - 30, Int.max_value()))
  expect endings(edit kernel) == [(2, 60)]
}

fn kernel_with_two_hogs_in_the_way() -> (Kernel, evict.Region) {
  var (kernel, _, log) = kernel_with_wheel_and_log()
  for name in ["a", "b"] {
    kernel.start(extended(edit kernel, name, "return 0", log_hog), 0)
  }

  kernel.start(routine(edit kernel, "record", "lock wheel; lock log; return 1"), 0)
  _ = kernel.run(25)
  (kernel, log)
}

test "an overdue task aborts each add-on that comes into its way along a chain, once it waits" {
  var (kernel, log) = kernel_with_two_hogs_in_the_way()
  kernel.start(routine(edit kernel, "steer", steer), 0, deadline: 10)
  expect finish(edit kernel)[..4] == [
    "tick 51: task 1 aborted a+ in a, line 4: task 4 was overdue",
    "tick 51: task 2 aborted b+ in b, line 2: task 4 was overdue",
    "tick 52: task 3 finished with 1",
    "tick 53: task 4 finished with 7",
  ]

  expect kernel.word(log, 0) == 0 and kernel.disabled_add_ons().is_empty()
}

test "with a priority too, it only has to abort the add-on that has the lock" {
  var (kernel, log) = kernel_with_two_hogs_in_the_way()
  kernel.start(routine(edit kernel, "steer", steer), 0, priority: 1, deadline: 10)
  expect kernel.run(10).map(event => "{event}")
    == ["tick 35: task 1 aborted a+ in a, line 4: task 4 was overdue"]
  expect kernel.holder(log) == 3
  expect kernel.run(2).map(event => "{event}")
    == ["tick 36: task 3 finished with 1", "tick 37: task 4 finished with 7"]
}

test "an add-on in a task of a higher priority is spared" {
  var (kernel, wheel, _) = kernel_with_wheel_and_log()
  kernel.start(routine(edit kernel, "holder", padded("lock wheel", 30)), 0)
  kernel.start(routine(edit kernel, "steer", steer), 0, deadline: 40)
  _ = kernel.run(12)
  kernel.start(extended(edit kernel, "map", "return 0", wheel_hog), 0, priority: 1)
  expect kernel.run(20).size == 1 and kernel.holder(wheel) == 3
  expect finish(edit kernel) == [
    "tick 52: task 3 aborted and disabled map+ in map, line 4: {hogged("wheel")}",
    "tick 53: task 3 finished with 0",
    "tick 54: task 2 finished with 7",
  ]
}

test "so is an add-on of a lower priority that the spared one is waiting for" {
  var (kernel, _, _) = kernel_with_wheel_and_log()
  kernel.start(extended(edit kernel, "stuck", "return 0", "lock log; {spin}"), 0)
  expect kernel.run(2).is_empty()
  map = extended(edit kernel, "map", "return 0", "lock wheel; lock log; return 1")
  kernel.start(map, 0, priority: 2)
  kernel.start(routine(edit kernel, "steer", steer), 0, priority: 1, deadline: 5)
  expect finish(edit kernel) == [
    "tick 1002: task 1 aborted and disabled stuck+ in stuck, line 3: it ran out of ticks",
    "tick 1003: task 2 finished with 1",
    "tick 1005: task 3 finished with 7",
    "tick 1006: task 1 finished with 0",
  ]
}

test "it's the task's own priority that spares an add-on, and not its urgency" {
  var (kernel, _, _) = kernel_with_wheel_and_log()
  kernel.start(extended(edit kernel, "map", "", log_hog), 0)
  kernel.start(routine(edit kernel, "late", "lock log"), 0, deadline: 15)
  _ = kernel.run(12)
  kernel.start(routine(edit kernel, "read", "lock log"), 0, priority: 1)
  expect finish(edit kernel)[0] == "tick 15: task 1 aborted map+ in map, line 4: task 2 was overdue"
}

test "each add-on that the holder calls later is aborted in the tick of its call" {
  var (kernel, _, _) = kernel_with_wheel_and_log(Settings { turn: 1 })
  _ = extended(edit kernel, "map", "return 0", "return 1")
  kernel.start(routine(edit kernel, "holder", "lock wheel; x = call map 0; x = call map 0"), 0)
  kernel.start(routine(edit kernel, "steer", steer), 0, deadline: 0)
  expect finish(edit kernel) == [
    "tick 3: task 1 aborted map+ in map, line 1: task 2 was overdue",
    "tick 5: task 1 aborted map+ in map, line 1: task 2 was overdue",
    "tick 7: task 1 finished with 0",
    "tick 8: task 2 finished with 7",
  ]
}

test "the lowest-numbered overdue task goes first, whether it waits or is inside the add-on" {
  var (kernel, _, _) = kernel_with_wheel_and_log()
  _ = extended(edit kernel, "inner", "", log_hog)
  late = routine(edit kernel, "late", "{"x = 0; ".repeat(10)}lock log")
  var routines = [late, extended(edit kernel, "outer", "", "x = call inner 0")]
  is_waiter_first = each(true, false)
  if not is_waiter_first { routines.reverse() }
  for started in routines { kernel.start(started, 0, deadline: 40) }
  expect finish(edit kernel)[..2]
    == if is_waiter_first {
      [
        "tick 40: task 2 aborted inner+ in inner, line 4: task 1 was overdue",
        "tick 40: task 2 aborted outer+ in outer, line 1: task 2 was overdue",
      ]
    } else {
      [
        "tick 40: task 1 aborted inner+ in inner, line 4: the add-on that called it was aborted",
        "tick 40: task 1 aborted outer+ in outer, line 1: task 1 was overdue",
      ]
    }
}

test "an abort along a chain that a deadline's abort brings about goes before the next one" {
  var (kernel, _, _) = kernel_with_wheel_and_log(Settings { turn: 1 })
  map = extended(edit kernel, "map", "", log_hog)
  for started in [map, extended(edit kernel, "other", "", log_hog), map] {
    kernel.start(started, 0)
  }

  kernel.start(routine(edit kernel, "record", "lock wheel; lock log"), 0)
  kernel.start(routine(edit kernel, "steer", steer), 0, deadline: 35)
  expect finish(edit kernel).filter(event => event.contains("aborted")) == [
    "tick 29: task 1 aborted map+ in map, line 4: {blocked("wheel")}",
    "tick 35: task 2 aborted other+ in other, line 4: task 5 was overdue",
    "tick 35: task 3 aborted map+ in map, line 2: {blocked("wheel")}",
  ]
}

test "README.md's steering, with a priority and a deadline" {
  var (kernel, _, _) = kernel_with_wheel_and_log()
  steering = routine(edit kernel, "steer", "lock wheel; store wheel 0 input; return input")
  kernel.start(extended(edit kernel, "turn", "return 0", wheel_hog, Allowance { ticks: 5000 }), 0)
  _ = kernel.run(5)
  kernel.start(steering, 8, priority: 1, deadline: 10)
  expect finish(edit kernel) == [
    "tick 15: task 1 aborted turn+ in turn, line 4: task 2 was overdue",
    "tick 17: task 2 finished with 8",
    "tick 18: task 1 finished with 0",
  ]
}
