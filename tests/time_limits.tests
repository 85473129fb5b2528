import evict { Kernel, Settings }

import ./helpers {
  extended, finish, hogged, kernel_with_wheel_and_log, pause, routine, spin, wheel_hog,
}

const read_wheel = "lock wheel; x = load wheel 0; return x"

fn kernel_with_wheel(turn: Size = 4) -> Kernel {
  var kernel = Kernel(Settings { turn })
  _ = kernel.add_region("wheel", [1], time_limit: 10)
  kernel
}

test "an add-on may hold a lock for as long as nobody waits for it" {
  var kernel = kernel_with_wheel()
  kernel.start(extended(edit kernel, "slow", "", "lock wheel; {pause(100)}; return 7"), 0)
  kernel.start(routine(edit kernel, "bystander", pause(100)), 0)
  expect kernel.run(1000).map(event => event.what) == [:finished(7), :finished(0)]
}

test "a hog is aborted one time limit after a task begins to wait, whatever the turns are" {
  var kernel = kernel_with_wheel(each(1, 4, 100))
  kernel.start(extended(edit kernel, "map", "", wheel_hog), 0)
  expect kernel.run(99).is_empty()
  kernel.start(routine(edit kernel, "steer", read_wheel), 0)

  // The hog's turn ends at tick 100, and steering asks for the lock in the next.
  events = finish(edit kernel)
  expect events[0] == "tick 111: task 1 aborted and disabled map+ in map, line 4: {hogged("wheel")}"
  expect events.any(event => event.ends_with("task 2 finished with 1"))
}

test "an add-on that lets go on the last tick of the limit is spared" {
  (extra, disabled) = each(("", 0), ("x = 0", 1))
  var kernel = kernel_with_wheel(turn: 1)
  kernel.start(extended(edit kernel, "map", "", "lock wheel; {pause(4)}; {extra}; return 0"), 0)
  kernel.start(routine(edit kernel, "steer", read_wheel), 0)
  _ = finish(edit kernel)
  expect kernel.disabled_add_ons().size == disabled
}

test "a built-in script has no time limit" {
  var kernel = kernel_with_wheel()
  kernel.start(routine(edit kernel, "slow", "lock wheel; {pause(100)}"), 0)
  kernel.start(routine(edit kernel, "steer", read_wheel), 0)
  expect kernel.run(1000).map(event => event.what) == [:finished(0), :finished(1)]
}

test "an add-on can't hide behind its built-in caller's lock, nor is it blamed for that caller" {
  var kernel = kernel_with_wheel()
  _ = extended(edit kernel, "map", "", wheel_hog)
  kernel.start(routine(edit kernel, "slow", "lock wheel; {pause(20)}; x = call map 0"), 0)
  kernel.start(routine(edit kernel, "steer", read_wheel), 0)

  // The add-on begins at tick 44.
  expect finish(edit kernel)[0]
    == "tick 54: task 1 aborted and disabled map+ in map, line 4: {hogged("wheel")}"
}

test "an add-on that's called over and over under its caller's lock gets one time limit in all" {
  var kernel = kernel_with_wheel(turn: 1)
  _ = extended(edit kernel, "ready", "return 1", "return 0")
  poll = "lock wheel; again:; x = call ready 0; if x == 0 goto again"
  kernel.start(routine(edit kernel, "poll", poll), 0)
  kernel.start(routine(edit kernel, "steer", read_wheel), 0)

  // From tick 3, there's a call every three ticks, and each takes one. Ten use up the limit.
  expect kernel.run(1000).map(event => "{event}") == [
    "tick 33: task 1 aborted and disabled ready+ in ready, line 1: {hogged("wheel")}",
    "tick 36: task 1 finished with 0",
    "tick 38: task 2 finished with 1",
  ]
}

test "an add-on isn't charged for another's calls, or for a wait that's over" {
  var kernel = kernel_with_wheel(turn: 1)
  for name in ["a", "b"] { _ = extended(edit kernel, name, "", "{pause(1)}; x = 0") }

  // Each call takes half of the time limit.
  twice = "lock wheel; x = call a 0; x = call b 0; x = call a 0; x = call b 0"
  (extra, disabled) = each(("", ""), ("x = call b 0", "b+"))
  kernel.start(routine(edit kernel, "first", "{twice}; unlock wheel; {twice}; {extra}"), 0)
  kernel.start(routine(edit kernel, "second", "{twice}; unlock wheel; lock wheel"), 0)
  _ = finish(edit kernel)
  expect kernel.disabled_add_ons().join(" ") == disabled
}

test "a call that's aborted for an empty heap still uses up time, at each of its callers' locks" {
  var kernel = Kernel(Settings { turn: 1, blocks: 0 })
  for name in ["boom", "wheel", "log"] { _ = kernel.add_region(name, [1], time_limit: 10) }
  _ = extended(edit kernel, "note", "", "{pause(1)}; b = allocate log")
  script = "lock boom; lock wheel; lock log; {"x = call note 0; ".repeat(5)}"
  kernel.start(routine(edit kernel, "plan", script), 0)
  _ = kernel.run(3)
  kernel.start(routine(edit kernel, "steer", read_wheel), 0)
  expect finish(edit kernel)[..3] == [
    "tick 9: task 1 aborted note+ in note, line 5: the heap had no free block",
    "tick 15: task 1 aborted note+ in note, line 5: the heap had no free block",
    "tick 19: task 1 aborted and disabled note+ in note, line 4: {hogged("wheel")}",
  ]
}

test "the add-on that's blamed is the one that has the lock now" {
  (outer, inner, blamed) = each(
    ("x = call inner 0", wheel_hog, "inner+"),
    ("lock wheel; x = call inner 0", wheel_hog, "outer+"),
    ("x = call inner 0; {spin}", "lock wheel; store wheel 0 99", "outer+"),
  )

  var kernel = kernel_with_wheel()
  _ = extended(edit kernel, "inner", "", inner)
  kernel.start(extended(edit kernel, "outer", "", outer), 0)
  kernel.start(routine(edit kernel, "steer", read_wheel), 0)
  expect finish(edit kernel).any(event => event.ends_with("task 2 finished with 1"))
  expect kernel.disabled_add_ons() == [blamed]
}

test "each holder in a queue gets a time limit of its own" {
  var kernel = kernel_with_wheel()
  kernel.start(extended(edit kernel, "map", "", wheel_hog), 0)
  kernel.start(extended(edit kernel, "brief", "", "lock wheel; {pause(3)}"), 0)
  kernel.start(routine(edit kernel, "steer", read_wheel), 0)
  _ = finish(edit kernel)
  expect kernel.disabled_add_ons() == ["map+"]
}

test "a deadlock costs one add-on, and the other survives because its waiter has gone" {
  var kernel = kernel_with_wheel(turn: 1)
  _ = kernel.add_region("boom", [], time_limit: 10)
  kernel.start(extended(edit kernel, "a", "return 1", "lock wheel; lock boom; return 2"), 0)
  kernel.start(
    extended(edit kernel, "b", "return 3", "lock boom; lock wheel; {pause(50)}; return 4"),
    0,
  )
  expect finish(edit kernel) == [
    "tick 13: task 2 aborted and disabled b+ in b, line 2: {hogged("boom")}",
    "tick 14: task 2 finished with 3",
    "tick 15: task 1 finished with 2",
  ]
}

test "steering survives a deadlock with an add-on, whichever of them completes it" {
  var kernel = kernel_with_wheel(turn: 1)
  _ = kernel.add_region("boom", [], time_limit: 10)
  var routines = [
    extended(edit kernel, "map", "", "lock wheel; lock boom"),
    routine(edit kernel, "steer", "lock boom; {read_wheel}"),
  ]

  if each(false, true) { routines.reverse() }
  for started in routines { kernel.start(started, 0) }
  expect finish(edit kernel).any(event => event.ends_with("finished with 1"))
  expect kernel.disabled_add_ons() == ["map+"]
}

test "other tasks' turns can use up all of a sound add-on's time limit" {
  var (kernel, _, _) = kernel_with_wheel_and_log()

  // Each of these asks for the lock on the last tick of its turn.
  kernel.start(extended(edit kernel, "sound", "", "{pause(4)}; lock wheel; return 1"), 0)
  kernel.start(routine(edit kernel, "steer", "{pause(4)}; lock wheel; return 7"), 0)
  busy = routine(edit kernel, "busy", pause(10))
  for _ in 0..2 { kernel.start(busy, 0) }
  _ = finish(edit kernel)
  expect kernel.disabled_add_ons() == ["sound+"]
}

test "an add-on answers for a lock that its built-in callee took to make a change" {
  var (kernel, wheel, _) = kernel_with_wheel_and_log()
  steering = routine(edit kernel, "steer", "lock wheel; store wheel 0 input; return 7")
  script = "x = call steer 45; {"x = 1; ".repeat(40)}return 1"
  kernel.start(extended(edit kernel, "turn", "return 0", script), 0)
  kernel.start(steering, 8)
  expect finish(edit kernel) == [
    "tick 31: task 1 aborted and disabled turn+ in turn, line 28: {hogged("wheel")}",
    "tick 33: task 2 finished with 7",
    "tick 34: task 1 finished with 0",
  ]

  expect kernel.word(wheel, 0) == 8
}
