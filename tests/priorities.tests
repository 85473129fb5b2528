import evict { Kernel, Settings }

import ./helpers {
  endings, extended, finish, hogged, kernel_with_wheel_and_log, padded, routine, spin, steer,
  wheel_hog,
}

fn start(edit kernel: Kernel, name: Str, script: Str, priority: evict.Priority = 0) {
  kernel.start(routine(edit kernel, name, script), 0, priority)
}

test "a higher priority takes over at once, and the interrupted task keeps the rest of its turn" {
  var (kernel, _, _) = kernel_with_wheel_and_log()
  start(edit kernel, "first", padded("", 15))
  start(edit kernel, "second", padded("", 10))
  _ = kernel.run(4)
  start(edit kernel, "steer", steer, priority: each(1, 255))
  expect endings(edit kernel) == [(3, 6), (2, 22), (1, 27)]
}

test "steering with a priority only waits for the wheel's limit, beside 200 stuck add-ons" {
  (priority, aborted, finished) = each((1, 26, 27), (0, 2031, 4031))
  var (kernel, _, _) = kernel_with_wheel_and_log()
  kernel.start(extended(edit kernel, "hog", "return 0", wheel_hog), 0)
  stuck = extended(edit kernel, "stuck", "return 0", spin)
  for _ in 0..200 { kernel.start(stuck, 0) }
  _ = kernel.run(5)
  start(edit kernel, "steer", steer, priority)
  events = kernel.run(5000).map(event => "{event}")
  expect events[0]
    == "tick {aborted}: task 1 aborted and disabled hog+ in hog, line 4: {hogged("wheel")}"
  expect events.has("tick {finished}: task 202 finished with 7")
}

test "a lent tick comes out of the lender's turn, and the holder keeps what's left of its own" {
  var (kernel, _, _) = kernel_with_wheel_and_log()
  start(edit kernel, "holder", padded("lock wheel; {"x = 0; ".repeat(13)}unlock wheel", 22))
  start(edit kernel, "mapper", padded("", 5))
  _ = kernel.run(4)
  start(edit kernel, "steer", steer, priority: 1)
  start(edit kernel, "peer", padded("", 3), priority: 1)

  // Steering's first turn is one tick of its own and nine of the holder's.
  expect endings(edit kernel) == [(4, 17), (3, 20), (2, 31), (1, 32)]
}

test "if an interrupted task ends on a lent turn, the next one gets a whole turn" {
  var (kernel, _, _) = kernel_with_wheel_and_log()
  start(edit kernel, "holder", padded("lock wheel", 6))
  start(edit kernel, "second", padded("", 10))
  start(edit kernel, "third", padded("", 1))
  _ = kernel.run(4)
  start(edit kernel, "steer", steer, priority: 1)
  expect endings(edit kernel) == [(1, 7), (4, 8), (2, 18), (3, 19)]
}

test "disabling an add-on aborts its calls at every priority" {
  var (kernel, _, _) = kernel_with_wheel_and_log()
  divide = extended(edit kernel, "divide", "return 0", "x = 1 / input; {spin}")
  for priority in 0..3 {
    kernel.start(divide, 2 - priority, priority)
    if priority < 2 { _ = kernel.run(2) }
  }

  expect finish(edit kernel)[1..3] == [
    "tick 5: task 1 aborted divide+ in divide, line 3: it was disabled in another task",
    "tick 5: task 2 aborted divide+ in divide, line 3: it was disabled in another task",
  ]
}

test "a lock goes to the most urgent waiter, counting the tasks that wait for that one" {
  var (kernel, _, _) = kernel_with_wheel_and_log()
  start(edit kernel, "holder", padded("lock wheel", 40))
  start(edit kernel, "steer", steer)
  start(edit kernel, "record", "lock log; lock wheel; return 3")
  _ = kernel.run(25)
  start(edit kernel, "hurry", steer, priority: 1)
  _ = kernel.run(1)
  start(edit kernel, "read", "lock log; return 5", priority: 2)
  expect endings(edit kernel) == [(1, 45), (3, 46), (5, 47), (4, 48), (2, 49)]
}

test "among equally urgent waiters, a lock goes to the one that came first" {
  var (kernel, wheel, _) = kernel_with_wheel_and_log()
  start(edit kernel, "holder", padded("lock wheel", 40))
  start(edit kernel, "record", "lock log; lock wheel; return 3")
  _ = kernel.run(12)
  start(edit kernel, "steer", steer, priority: 1)
  start(edit kernel, "read", "lock log; return 5", priority: 1)
  expect kernel.run(32).size == 1 and kernel.holder(wheel) == 2
}

test "an aborted task stops lending its priority before its locks are released" {
  var (kernel, wheel, _) = kernel_with_wheel_and_log(Settings { turn: 1 })
  start(edit kernel, "holder", padded("lock wheel", 20))
  start(edit kernel, "steer", steer)
  _ = kernel.run(2)

  // Task 4 gets the wheel first, and deadlocks with task 3, which has the log.
  start(edit kernel, "record", "lock log; lock wheel")
  _ = kernel.run(6)
  kernel.start(extended(edit kernel, "map", "", "lock wheel; lock log"), 0, priority: 1)
  while kernel.disabled_add_ons().is_empty() { _ = kernel.run(1) }
  expect kernel.holder(wheel) == 2
}

fn interrupt_steering(edit kernel: Kernel, add_on: Str) {
  kernel.start(extended(edit kernel, "map", "return 0", add_on), 0)
  start(edit kernel, "steer", steer)
  _ = kernel.run(12)
  start(edit kernel, "busy", padded("", 500), priority: 1)
}

test "a sound add-on isn't evicted because a higher priority was busy" {
  var (kernel, _, _) = kernel_with_wheel_and_log()
  interrupt_steering(edit kernel, padded("lock wheel", 24))
  expect endings(edit kernel) == [(3, 512), (1, 525), (2, 526)]
}

test "a hog's count stands still meanwhile, and keeps what it had" {
  var (kernel, _, _) = kernel_with_wheel_and_log()
  interrupt_steering(edit kernel, wheel_hog)
  expect finish(edit kernel)[1]
    == "tick 531: task 1 aborted and disabled map+ in map, line 4: {hogged("wheel")}"
}

test "the count goes on as soon as a task of the highest priority waits for the holder" {
  var (kernel, _, _) = kernel_with_wheel_and_log()
  interrupt_steering(edit kernel, "lock log; {wheel_hog}")
  _ = kernel.run(100)

  // This one waits from tick 113, though not for the wheel.
  start(edit kernel, "read", "lock log", priority: 2)
  expect finish(edit kernel)[0]
    == "tick 132: task 1 aborted and disabled map+ in map, line 5: {hogged("wheel")}"
}

test "the count stands still for a call under a built-in holder" {
  var (kernel, _, _) = kernel_with_wheel_and_log()
  _ = extended(edit kernel, "map", "return 0", spin)
  start(edit kernel, "holder", "lock wheel; x = call map 0")
  start(edit kernel, "steer", steer)
  _ = kernel.run(12)
  start(edit kernel, "busy", padded("", 500), priority: 1)
  expect finish(edit kernel)[1]
    == "tick 531: task 1 aborted and disabled map+ in map, line 2: {hogged("wheel")}"
}

test "along a chain, it's the urgency of the wheel's holder that counts, and not the add-on's" {
  var (kernel, _, _) = kernel_with_wheel_and_log()
  kernel.start(extended(edit kernel, "map", "return 0", "lock log; {padded("", 100)}"), 0)
  start(edit kernel, "record", "lock wheel; lock log")
  start(edit kernel, "steer", steer)

  // The wheel's count has run from tick 21. The add-on is then urgent, and takes 69 more ticks.
  _ = kernel.run(35)
  start(edit kernel, "read", "lock log", priority: 1)
  expect endings(edit kernel).map(ending => ending.0) == [1, 4, 2, 3]
}
