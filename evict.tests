test "tasks that have ended leave nothing behind, so a kernel that runs for long doesn't grow" {
  var kernel = Kernel()
  _ = kernel.add_region("a", [0], time_limit: 5)
  _ = kernel.add_routine("make", "lock a\nb = allocate a\nfree a b\nx = 1 / input")
  outer = kernel.add_routine("outer", "x = call make input")
  kernel.install(outer, "outer+", "x = call make input")

  // In each round, one task commits, and one aborts and then fails.
  for _ in 0..50 {
    kernel.enable(outer)
    kernel.start(outer, 1, priority: 1, deadline: 1_000_000)
    kernel.start(outer, 0)
    expect kernel.run(1000).size == 3 and kernel.is_idle()
  }

  expect kernel.core.tasks.size == 2 and kernel.free_blocks() == 256
  expect kernel.core.deadlines.is_empty()
  expect kernel.core.tasks.all(task => task.slots.is_empty() and task.undo.size() == 0)
}
