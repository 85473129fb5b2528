import evict { BadName, BadScript, Kernel, Settings }

import ./helpers { endings, finish, padded, routine }

const count_down = "again:; input = input - 1; if input > 0 goto again"

test "a call passes a value each way, and has variables of its own" {
  var kernel = Kernel()
  _ = routine(edit kernel, "double", "x = input * 2; return x")
  outer = routine(edit kernel, "outer", "x = 1; y = call double input; x = x + y; return x")
  kernel.start(outer, 20)
  expect finish(edit kernel) == ["tick 6: task 1 finished with 41"]
}

test "a long task doesn't hold up a short one" {
  var kernel = Kernel(Settings { turn: 4 })
  count = routine(edit kernel, "count", count_down)
  kernel.start(count, 50)
  kernel.start(count, 1)
  expect finish(edit kernel)
    == ["tick 7: task 2 finished with 0", "tick 104: task 1 finished with 0"]
}

test "run stops after its ticks, and the clock stops when there's nothing to run" {
  var kernel = Kernel()
  kernel.start(routine(edit kernel, "count", count_down), 5)
  expect kernel.run(0).is_empty() and kernel.run(10).is_empty() and kernel.now == 10
  expect kernel.run(10).size == 1 and kernel.now == 11 and kernel.is_idle()
}

test "a fault in a built-in script ends only its own task" {
  var kernel = Kernel()
  _ = routine(edit kernel, "share", "x = 12; x = x / input; return x")
  outer = routine(edit kernel, "outer", "x = call share input; return x")
  kernel.start(outer, 0)
  kernel.start(outer, 4)
  expect finish(edit kernel) == [
    "tick 3: task 1 failed in share, line 2: it divided by zero",
    "tick 8: task 2 finished with 3",
  ]
}

test "a lone carriage return ends a comment" {
  var kernel = Kernel()
  kernel.start(kernel.add_routine("seven", "# hi\rreturn 7"), 0)
  expect finish(edit kernel) == ["tick 1: task 1 finished with 7"]
}

test "a carriage return, a line feed, and the two together each count as one line" {
  var kernel = Kernel()
  kernel.start(kernel.add_routine("mixed", "# hi\rx = 1\r\ny = 2\nz = x / input"), 0)
  expect finish(edit kernel) == ["tick 3: task 1 failed in mixed, line 4: it divided by zero"]
}

test "a routine that's refused leaves its name free" {
  var kernel = Kernel()
  expect kernel.add_routine("a", "x = call a 0") fails BadScript {
    line: 1,
    mistake: :unknown_routine("a"),
  }

  expect kernel.add_routine("a", "call = 1") fails BadScript { mistake: :bad_name("call"), .. }
  _ = kernel.add_routine("a", "")
  expect kernel.add_routine("a", "") fails BadName.taken("a")
  expect kernel.add_routine("a b", "") fails BadName.misspelled("a b")
}

test "a new task joins the back of the round as it then stands" {
  var kernel = Kernel()
  long = routine(edit kernel, "long", padded("", 20))
  for _ in 0..2 { kernel.start(long, 0) }
  expect kernel.run(10).is_empty()
  kernel.start(routine(edit kernel, "short", padded("", 10)), 0)

  // The turns go to tasks 1, 2, 1, 3 and 2.
  expect endings(edit kernel) == [(1, 30), (3, 40), (2, 50)]
}
