import evict { Allowance, BadScript, Kernel, Settings }

import ./helpers { extended, finish, routine, spin }

test "an add-on's changes are seen only once it has returned" {
  var kernel = Kernel()
  a = kernel.add_region("a", [1], time_limit: 5)
  task = kernel.start(extended(edit kernel, "r", "", "lock a; store a 0 2; unlock a; return 7"), 0)
  expect kernel.run(3).is_empty() and kernel.word(a, 0) == 1 and kernel.holder(a) == task
  expect finish(edit kernel) == ["tick 4: task 1 finished with 7"]
  expect kernel.word(a, 0) == 2 and kernel.holder(a) is none
}

test "an add-on can release a lock early if it has changed nothing there" {
  var kernel = Kernel()
  a = kernel.add_region("a", [1], time_limit: 5)
  kernel.start(extended(edit kernel, "r", "", "lock a; x = load a 0; unlock a; return x"), 0)
  expect kernel.run(3).is_empty() and kernel.holder(a) is none
}

test "after a fault, the built-in script gets the original data and input" {
  var kernel = Kernel()
  _ = kernel.add_region("a", [30], time_limit: 5)
  built_in = "lock a; x = load a 0; x = x + input; return x"
  r = extended(edit kernel, "r", built_in, "lock a; store a 0 8; store a 0 9; input = 0; x = 1 / 0")
  kernel.start(r, 4)
  expect finish(edit kernel) == [
    "tick 5: task 1 aborted and disabled r+ in r, line 5: it divided by zero",
    "tick 9: task 1 finished with 34",
  ]
}

test "a disabled add-on isn't started again, even by a task that was already queued" {
  var kernel = Kernel()
  r = extended(edit kernel, "r", "return 1", "x = 1 / input; return 2")
  kernel.start(r, 0)
  kernel.start(r, 1)
  expect finish(edit kernel)[2] == "tick 3: task 2 finished with 1"
  expect kernel.disabled_add_ons() == ["r+"]

  kernel.enable(r)
  expect kernel.install(r, "broken", "goto") fails BadScript { .. }
  kernel.start(r, 1)
  expect finish(edit kernel) == ["tick 5: task 3 finished with 2"]
  expect kernel.disabled_add_ons().is_empty()

  kernel.uninstall(r)
  kernel.start(r, 1)
  expect finish(edit kernel) == ["tick 6: task 4 finished with 1"]
}

test "an add-on that fails after it was replaced doesn't disable its successor" {
  var kernel = Kernel()
  r = extended(edit kernel, "r", "", spin, Allowance { ticks: 5 })
  kernel.start(r, 0)
  expect kernel.run(1).is_empty()
  kernel.install(r, "mended", "return 2")
  expect finish(edit kernel)[0].contains("disabled r+") and kernel.disabled_add_ons().is_empty()
}

test "an add-on may use all of its allowance, and no more" {
  (ticks, changes, first_event) = each(
    (4, 2, "tick 4: task 1 finished with 0"),
    (3, 2, "tick 3: task 1 aborted and disabled r+ in r, line 4: it ran out of ticks"),
    (4, 1, "tick 3: task 1 aborted and disabled r+ in r, line 3: its undo log was full"),
    (4, 0, "tick 2: task 1 aborted and disabled r+ in r, line 2: its undo log was full"),
  )

  var kernel = Kernel()
  a = kernel.add_region("a", [1, 2], time_limit: 5)
  script = "lock a; store a 0 8; store a 1 9; return 0"
  kernel.start(extended(edit kernel, "r", "", script, Allowance { ticks, changes }), 0)
  expect finish(edit kernel)[0] == first_event
  expect (kernel.word(a, 0), kernel.word(a, 1))
    == if ticks + changes == 6 { (8, 9) } else { (1, 2) }
}

test "an abort undoes nested calls that had returned, and releases their locks" {
  var kernel = Kernel()
  a = kernel.add_region("a", [1], time_limit: 5)
  b = kernel.add_region("b", [2], time_limit: 5)
  _ = routine(edit kernel, "plain", "lock a; store a 0 8; unlock a")
  _ = extended(edit kernel, "inner", "", "lock b; store b 0 9")
  outer = extended(edit kernel, "outer", "", "x = call plain 0; x = call inner 0; x = 1 / 0")
  task = kernel.start(outer, 0)
  expect kernel.run(9).is_empty() and kernel.holder(a) == task and kernel.holder(b) == task
  expect kernel.run(1).size == 1 and kernel.holder(a) is none and kernel.holder(b) is none
  expect kernel.word(a, 0) == 1 and kernel.word(b, 0) == 2
  expect kernel.disabled_add_ons() == ["outer+"]
}

test "a nested add-on's abort leaves its caller's work alone" {
  var kernel = Kernel()
  a = kernel.add_region("a", [1], time_limit: 5)
  _ = extended(edit kernel, "inner", "x = load a 0; return x", "store a 0 9; store a 1 9")
  outer = extended(edit kernel, "outer", "", "lock a; store a 0 5; x = call inner 0; return x")
  kernel.start(outer, 0)
  expect finish(edit kernel) == [
    "tick 5: task 1 aborted and disabled inner+ in inner, line 2: an index was out of bounds",
    "tick 8: task 1 finished with 5",
  ]

  expect kernel.word(a, 0) == 5
}

test "an add-on can't get around its allowance by calling another" {
  (allowance, abort) = each(
    (Allowance { ticks: 5 }, "outer+ in outer, line 1: it ran out of ticks"),
    (Allowance { changes: 2 }, "outer+ in outer, line 1: its undo log was full"),
  )

  var kernel = Kernel()
  a = kernel.add_region("a", [1], time_limit: 5)
  _ = extended(edit kernel, "inner", "", "lock a; store a 0 7; store a 0 8; store a 0 9; {spin}")
  kernel.start(extended(edit kernel, "outer", "", "x = call inner 0", allowance), 0)
  events = finish(edit kernel)
  expect events[0].starts_with("tick 5: task 1 aborted inner+")
  expect events[1] == "tick 5: task 1 aborted and disabled {abort}"
  expect kernel.disabled_add_ons() == ["outer+"] and kernel.word(a, 0) == 1
}

test "an add-on that calls its own routine gets the built-in script" {
  var kernel = Kernel()
  r = extended(edit kernel, "r", "return input", "x = call r 4; x = x * 2; return x")
  kernel.start(r, 0)
  expect finish(edit kernel) == ["tick 4: task 1 finished with 8"]
}

test "an add-on that's aborted as it waits leaves the queue" {
  var kernel = Kernel(Settings { turn: 1 })
  a = kernel.add_region("a", [], time_limit: 5)
  kernel.start(routine(edit kernel, "holder", "lock a; x = 0; x = 0"), 0)
  kernel.start(extended(edit kernel, "r", "", "lock a", Allowance { ticks: 1 }), 0)
  expect finish(edit kernel).size == 3 and kernel.holder(a) is none
}

test "a caller and its callee that run out of ticks together are both aborted at once" {
  var kernel = Kernel()
  _ = extended(edit kernel, "inner", "", spin, Allowance { ticks: 4 })
  kernel.start(extended(edit kernel, "outer", "", "x = call inner 0", Allowance { ticks: 5 }), 0)
  expect kernel.run(5).size == 2 and kernel.disabled_add_ons() == ["inner+"]
}

test "an add-on that names a region which doesn't exist isn't installed" {
  var kernel = Kernel()
  r = routine(edit kernel, "r", "")
  expect kernel.install(r, "typo", "lock whel") fails BadScript {
    line: 1,
    mistake: :unknown_region("whel"),
  }
}
