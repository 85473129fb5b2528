// Steering that takes several locks, calls other routines and has faulty add-ons of its own.
import evict { Allowance, Kernel, Settings }
import random { Rng }

import ./helpers { blocked, extended, finish, hogged, routine, spin, unlimited }
import ./scripts { add_regions, random_script, source }

// The region that each of the other built-in scripts uses. They only call earlier routines, so all
// built-in scripts take their locks in the same order, and none fails for a deadlock.
const own_regions: List<Size> = [2, 2, 1, 0]

const trim =
  "lock region1; store region1 0 input; lock region2; x = load region1 0; x = x * 2; return x"

const steer_and_trim = "lock region0; store region0 0 input; x = call trim input; lock region2; "
  + "store region2 0 x; y = load region0 0; y = y + x; return y"

// A script that never returns: it spins or faults, with whatever locks it has.
fn faulty_script(edit rng: Rng) -> Text {
  var script = random_script(edit rng, own_regions.size, may_loop: true)
  end = script.size - 1
  script[end] = if rng.chance(0.8) {
    :jump_if_less(:number(0), :number(1), end)
  } else {
    :divide(0, :number(1), :number(0))
  }

  source(script)
}

test "steering gets its exact answer in time, whatever its own and other add-ons do" (seed: u32) {
  var rng = random.new(seed)
  turn = 1 + rng.below(8)
  time_limits: List<Size> = List.filled_by(3, _ => 1 + rng.below(20))
  var kernel = Kernel(Settings { turn })
  regions = add_regions(edit kernel, time_limits)

  // The most instructions that each built-in script can run, counting those that it calls.
  var steps = List<Int>()
  others = List.filled_by(own_regions.size, i => {
    script = random_script(edit rng, i, may_loop: false, only_region: own_regions[i])
    steps.push(script.sum(each => if each is :call(_, callee, _) { 1 + steps[callee] } else { 1 }))
    kernel.add_routine("routine{i}", source(script))
  })

  // Only its allowance stops an add-on that nobody is waiting for, so steering's own have one.
  allowance = Allowance { ticks: 1 + rng.below(40) }
  own = [routine(edit kernel, "trim", trim), routine(edit kernel, "steer", steer_and_trim)]
  for each in own {
    if rng.chance(0.7) {
      kernel.install(each, "own", faulty_script(edit rng), allowance)
    }
  }

  for other in others {
    if rng.chance(0.7) {
      kernel.install(other, "hog", faulty_script(edit rng), unlimited)
    }

    kernel.start(other, rng.below(3))
  }

  _ = kernel.run(rng.below(30))
  task = kernel.start(own[1], 7)

  // Steering only has to wait for its own instructions and those of built-in scripts. Before each,
  // every other task may have a turn, and keep a lock for one time limit.
  instructions = 14 + 2 * allowance.ticks + steps.sum()
  longest = time_limits.max() else panic("there are three")
  var outcome: evict.Outcome? = none
  for _ in 0..instructions * (others.size * (turn + longest) + 1) {
    events = kernel.run(1)
    outcome =
      events.first_where(event => event.task == task and event.what is not :aborted(_))?.what
    if outcome is not none { break }
  }

  expect outcome == :finished(21)
  expect kernel.word(regions[0], 0) == 7 and kernel.word(regions[2], 0) == 14
}

fn kernel_with_wheel_and_boom() -> Kernel {
  var kernel = Kernel(Settings { turn: 1 })
  _ = kernel.add_region("wheel", [1], time_limit: 10)
  _ = kernel.add_region("boom", [2], time_limit: 30)
  kernel
}

const both = "lock wheel; x = load wheel 0; lock boom; y = load boom 0; x = x + y; return x"

test "steering that meets a hog at each of its locks waits one time limit for each" {
  var kernel = kernel_with_wheel_and_boom()
  kernel.start(extended(edit kernel, "a", "", "lock wheel; store wheel 0 9; {spin}", unlimited), 0)
  kernel.start(extended(edit kernel, "b", "", "lock boom; store boom 0 9; {spin}", unlimited), 0)
  kernel.start(routine(edit kernel, "steer", both), 0)

  // It asks for the wheel at tick 3, and for the boom at tick 18.
  expect finish(edit kernel) == [
    "tick 13: task 1 aborted and disabled a+ in a, line 4: {hogged("wheel")}",
    "tick 16: task 1 finished with 0",
    "tick 48: task 2 aborted and disabled b+ in b, line 4: {hogged("boom")}",
    "tick 49: task 2 finished with 0",
    "tick 52: task 3 finished with 3",
  ]
}

test "steering behind a built-in script that waits for a hog is freed by the wheel's limit" {
  var kernel = kernel_with_wheel_and_boom()
  kernel.start(extended(edit kernel, "map", "", "lock boom; store boom 0 9; {spin}", unlimited), 0)
  steering = routine(edit kernel, "steer", both)
  kernel.start(steering, 0)
  kernel.start(steering, 0)

  // Task 2 has the wheel, which task 3 wants, and asks for the boom at tick 6.
  expect finish(edit kernel) == [
    "tick 16: task 1 aborted map+ in map, line 4: {blocked("wheel")}",
    "tick 19: task 1 finished with 0",
    "tick 20: task 2 finished with 3",
    "tick 25: task 3 finished with 3",
  ]
}

test "steering's own stuck add-on costs it that add-on's allowance, and no more" {
  var kernel = kernel_with_wheel_and_boom()
  stuck = "lock wheel; store wheel 0 9; lock boom; store boom 0 9; {spin}"
  kernel.start(extended(edit kernel, "steer", both, stuck, Allowance { ticks: 50 }), 0)
  expect finish(edit kernel) == [
    "tick 50: task 1 aborted and disabled steer+ in steer, line 6: it ran out of ticks",
    "tick 56: task 1 finished with 3",
  ]
}

test "steering's own add-on is aborted as it waits, if it's keeping another task waiting" {
  var kernel = kernel_with_wheel_and_boom()
  kernel.start(extended(edit kernel, "map", "", "lock boom; store boom 0 9; {spin}", unlimited), 0)
  kernel.start(extended(edit kernel, "steer", both, "lock wheel; store wheel 0 9; lock boom"), 0)
  kernel.start(routine(edit kernel, "read", "lock wheel; x = load wheel 0; return x"), 0)

  // The boom's timer stops when its only waiter is aborted, and starts again at tick 21.
  expect finish(edit kernel) == [
    "tick 13: task 2 aborted and disabled steer+ in steer, line 3: {hogged("wheel")}",
    "tick 17: task 3 finished with 1",
    "tick 51: task 1 aborted and disabled map+ in map, line 4: {hogged("boom")}",
    "tick 52: task 1 finished with 0",
    "tick 55: task 2 finished with 3",
  ]
}
