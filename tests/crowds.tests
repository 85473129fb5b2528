// More tasks and locks than the random tests have.
import evict { Kernel, Settings }

import ./helpers { extended, finish, pause, routine, spin }

const size = 130

fn kernel_with_regions(time_limit: evict.Ticks) -> Kernel {
  var kernel = Kernel(Settings { turn: 1 })
  for i in 0..size { _ = kernel.add_region("r{i}", [0], time_limit) }
  kernel
}

test "no tick is wasted, however long the chain of tasks that wait for each other" {
  var kernel = kernel_with_regions(time_limit: 1)
  for i in 0..size {
    rest = if i + 1 < size { "lock r{i + 1}" } else { pause(100) }
    kernel.start(routine(edit kernel, "link{i}", "lock r{i}; {rest}"), 0)
  }

  expect finish(edit kernel).count(event => event.ends_with("finished with 0")) == size
  expect kernel.now == 3 * (size - 1) + 203
}

test "a long deadlock costs only its one add-on, even with other tasks queued behind it" {
  var kernel = kernel_with_regions(time_limit: 500)

  // The first five aren't in the cycle, and only wait for it.
  for i in 0..size - 1 {
    kernel.start(routine(edit kernel, "link{i}", "lock r{i}; lock r{i + 1}"), 0)
  }

  kernel.start(extended(edit kernel, "last", "", "lock r{size - 1}; lock r5; return 1"), 0)
  events = finish(edit kernel)

  // Its lock is wanted from the second turn of the task before it.
  expect events[0].starts_with("tick {2 * size - 1 + 500}: task {size} aborted and disabled last+")
  expect events.size == size + 1 and events[1..].all(event => event.ends_with("finished with 0"))
}

test "a time limit passes along a long chain, whichever end its regions were added from" {
  var kernel = Kernel(Settings { turn: 1 })
  var places = List.filled_by(size, i => i)
  if each(false, true) { places.reverse() }
  for i in places {
    _ = kernel.add_region("r{i}", [0], if i == 0 { 50 } else { 5000 })
  }

  for i in 0..size - 1 {
    kernel.start(routine(edit kernel, "link{i}", "lock r{i}; lock r{i + 1}"), 0)
  }

  kernel.start(extended(edit kernel, "last", "", "lock r{size - 1}; {spin}"), 0)
  kernel.start(routine(edit kernel, "steer", "lock r0"), 0)

  // The chain is whole from the second turn of its last link.
  expect finish(edit kernel)[0]
    == "tick {2 * size + 50}: task {size} aborted last+ in last, line 3: "
      + "it blocked the holder of r0 for too long"
}

test "each of many hogs is aborted one time limit after its own waiter came" {
  var kernel = kernel_with_regions(time_limit: 300)
  for i in 0..size {
    kernel.start(extended(edit kernel, "hog{i}", "", "lock r{i}; {spin}"), 0)
  }

  for i in 0..size {
    kernel.start(routine(edit kernel, "waiter{i}", "lock r{i}"), 0)
  }

  aborts = kernel.run(100_000).filter(event => event.what is :aborted(_))
  expect aborts.map(event => (Int(event.task), event.at))
    == List.filled_by(size, i => (i + 1, size + i + 1 + 300))
}
