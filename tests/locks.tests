import evict { Kernel, Settings }

import ./helpers { finish, pause, routine }

test "tasks that share a counter lose no update, and get its lock in order" {
  var kernel = Kernel(Settings { turn: each(1, 2, 3) })
  counter = kernel.add_region("counter", [0], time_limit: 5)
  count = routine(
    edit kernel,
    "count",
    "lock counter; x = load counter 0; x = x + 1; store counter 0 x; return x",
  )

  for _ in 0..4 { kernel.start(count, 0) }
  events = kernel.run(1000)
  expect events.size == 4 and events.all(event => event.what == :finished(Int(event.task)))
  expect kernel.word(counter, 0) == 4 and kernel.holder(counter) is none
}

test "a script can only use a region that it has locked, and only within its bounds" {
  (script, problem) = each(
    ("x = 0; x = load a 0", "it used a region without holding its lock"),
    ("lock b; store a 0 9", "it used a region without holding its lock"),
    ("lock b; unlock a", "it used a region without holding its lock"),
    ("lock a; store a 1 9", "an index was out of bounds"),
    ("lock b; x = load b -1", "an index was out of bounds"),
  )

  var kernel = Kernel()
  a = kernel.add_region("a", [1], time_limit: 5)
  b = kernel.add_region("b", [2], time_limit: 5)
  kernel.start(routine(edit kernel, "bad", script), 0)
  expect finish(edit kernel) == ["tick 2: task 1 failed in bad, line 2: {problem}"]
  expect kernel.word(a, 0) == 1 and kernel.word(b, 0) == 2 and kernel.word(a, 1) is none
  expect kernel.holder(a) is none and kernel.holder(b) is none
}

test "a callee can use its caller's lock, but can't release it" {
  var kernel = Kernel()
  a = kernel.add_region("a", [0], time_limit: 5)
  _ = routine(edit kernel, "inner", "lock a; store a 0 5; unlock a")
  outer =
    routine(edit kernel, "outer", "lock a; x = call inner 0; x = load a 0; unlock a; return x")
  task = kernel.start(outer, 0)
  expect kernel.run(7).is_empty() and kernel.holder(a) == task
  expect kernel.run(1).is_empty() and kernel.holder(a) is none
  expect finish(edit kernel) == ["tick 9: task 1 finished with 5"]
}

test "a waiter lends its turn to the holder" {
  var kernel = Kernel(Settings { turn: 10 })
  _ = kernel.add_region("a", [], time_limit: 5)
  kernel.start(routine(edit kernel, "holder", "lock a; {pause(5)}"), 0)
  kernel.start(routine(edit kernel, "waiter", "lock a"), 0)
  kernel.start(routine(edit kernel, "bystander", pause(20)), 0)
  expect finish(edit kernel) == [
    "tick 14: task 1 finished with 0",
    "tick 15: task 2 finished with 0",
    "tick 57: task 3 finished with 0",
  ]
}

test "a deadlock between built-in scripts fails the one that would complete it" {
  var kernel = Kernel(Settings { turn: 1 })
  _ = kernel.add_region("a", [], time_limit: 5)
  _ = kernel.add_region("b", [], time_limit: 5)
  kernel.start(routine(edit kernel, "ab", "lock a; lock b"), 0)
  kernel.start(routine(edit kernel, "ba", "lock b; lock a"), 0)
  expect finish(edit kernel) == [
    "tick 4: task 2 failed in ba, line 2: it would have waited forever for a lock",
    "tick 5: task 1 finished with 0",
  ]
}
