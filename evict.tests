import random

import ./tests/scripts { add_regions, source, tangled_script }

test "tasks that have ended leave nothing behind, so a kernel that runs for long doesn't grow" {
  var kernel = Kernel()
  _ = kernel.add_region("a", [0], time_limit: 5)
  _ = kernel.add_routine("make", "lock a\nb = allocate a\nfree a b\nx = 1 / input")
  outer = kernel.add_routine("outer", "x = call make input")
  kernel.install(outer, "outer+", "x = call make input")

  // In each round, one task commits, and one aborts and then fails.
  for _ in 0..50 {
    kernel.enable(outer)
    kernel.start(outer, 1, priority: 1, deadline: 1_000_000)
    kernel.start(outer, 0)
    expect kernel.run(1000).size == 3 and kernel.is_idle()
  }

  expect kernel.core.tasks.size == 2 and kernel.free_blocks() == 256
  expect kernel.core.deadlines.is_empty()
  expect kernel.core.tasks.all(task => task.slots.is_empty() and task.undo.size() == 0)
}

test "however tasks have waited, an idle kernel has no note of it to look through" (seed: u32) {
  var rng = random.new(seed), kernel = Kernel(Settings { turn: 1 + rng.below(4) })
  _ = add_regions(edit kernel, List.filled_by(3, _ => 1 << rng.below(30)))
  for i in 0..6 {
    routine = kernel.add_routine("routine{i}", source(tangled_script(edit rng, i, may_loop: false)))
    add_on = source(tangled_script(edit rng, i, may_loop: true))
    if rng.chance(0.5) {
      kernel.install(routine, "any", add_on, Allowance { ticks: 50 })
    }

    kernel.start(routine, 0, priority: rng.below(2), deadline: rng.below(200))
    _ = kernel.run(rng.below(4))
  }

  _ = kernel.run(100_000)
  core = kernel.core
  expect kernel.is_idle() and core.watched.is_empty()
  expect core.chained.is_empty() and core.stalls.is_empty()
  expect core.deadlines.is_empty() and core.overdue_waiters.is_empty()
}
