// A lock's time limit, when its built-in holder is waiting for an add-on's lock.
import evict { Allowance, Kernel, Settings }

import ./helpers {
  blocked, extended, finish, hogged, kernel_with_wheel_and_log, log_hog, pause, routine, spin,
  steer,
}

const patient = Allowance { ticks: 10_000 }

fn start_recorder(edit kernel: Kernel) {
  kernel.start(routine(edit kernel, "record", "lock wheel; lock log; return 1"), 0)
}

fn start_steering(edit kernel: Kernel) { kernel.start(routine(edit kernel, "steer", steer), 0) }

test "an add-on that blocks the wheel's holder is aborted at the wheel's limit, and stays enabled" {
  var (kernel, _, log) = kernel_with_wheel_and_log()
  kernel.start(extended(edit kernel, "map", "return 0", log_hog, patient), 0)
  start_recorder(edit kernel)
  start_steering(edit kernel)
  events = finish(edit kernel)
  expect events[0] == "tick 41: task 1 aborted map+ in map, line 4: {blocked("wheel")}"
  expect events.has("tick 43: task 3 finished with 7")
  expect kernel.word(log, 0) == 0 and kernel.disabled_add_ons().is_empty()
}

test "the wheel's limit doesn't apply unless a task other than the add-on's waits for it" {
  var (kernel, _, _) = kernel_with_wheel_and_log()
  script = each(log_hog, "lock log; {pause(5)}; lock wheel")
  kernel.start(extended(edit kernel, "map", "return 0", script, patient), 0)
  start_recorder(edit kernel)
  first = finish(edit kernel)[0]
  expect first.starts_with("tick 5012: task 1 aborted and disabled map+")
  expect first.ends_with(hogged("log"))
}

test "it applies if the add-on and steering both wait for the wheel" {
  var (kernel, _, _) = kernel_with_wheel_and_log()
  kernel.start(extended(edit kernel, "map", "", "lock log; {pause(5)}; lock wheel"), 0)
  start_recorder(edit kernel)
  start_steering(edit kernel)
  expect finish(edit kernel)[0] == "tick 41: task 1 aborted map+ in map, line 6: {blocked("wheel")}"
}

test "an add-on's calls under the log add up against the wheel's limit" {
  var (kernel, _, _) = kernel_with_wheel_and_log()
  _ = extended(edit kernel, "ready", "return 1", "return 0")
  poll = "lock log; again:; x = call ready 0; if x == 0 goto again"
  kernel.start(routine(edit kernel, "poll", poll), 0)
  start_recorder(edit kernel)
  start_steering(edit kernel)
  events = kernel.run(99).map(event => "{event}")
  expect events[0].ends_with("task 1 aborted ready+ in ready, line 1: {blocked("wheel")}")
  expect events.any(event => event.ends_with("task 3 finished with 7"))
  expect kernel.disabled_add_ons().is_empty()
}

test "its calls in other tasks get no more time, as the log passes from one to the next" {
  var (kernel, _, _) = kernel_with_wheel_and_log(Settings { turn: 1 })
  map = extended(edit kernel, "map", "", log_hog, patient)
  for _ in 0..3 { kernel.start(map, 0) }
  start_recorder(edit kernel)
  start_steering(edit kernel)

  // The recorder asks for the log at tick 9.
  aborts = kernel.run(1000).filter(event => event.what is :aborted(_))
  expect aborts.map(event => (Int(event.task), event.at)) == [(1, 29), (2, 29), (3, 29)]
}

test "the limit passes through more scripts, and the shortest goes first, but its own wins a tie" {
  (boom_limit, log_limit, expected) = each(
    (21, 22, "tick 27: task 1 aborted map+ in map, line 4: {blocked("wheel")}"),
    (20, 22, "tick 27: task 1 aborted map+ in map, line 4: {blocked("wheel")}"),
    (19, 22, "tick 26: task 1 aborted map+ in map, line 4: it blocked the holder of boom"),
    (20, 21, "tick 27: task 1 aborted and disabled map+ in map, line 4: it kept a task waiting"),
  )

  var kernel = Kernel(Settings { turn: 1 })
  _ = kernel.add_region("wheel", [0], time_limit: 20)
  _ = kernel.add_region("boom", [0], boom_limit)
  _ = kernel.add_region("log", [0], log_limit)

  // The log is wanted from tick 6, and the chain is whole from tick 7.
  kernel.start(extended(edit kernel, "map", "", log_hog), 0)
  kernel.start(routine(edit kernel, "lower", "lock boom; lock log"), 0)
  kernel.start(routine(edit kernel, "record", "lock wheel; lock boom"), 0)
  start_steering(edit kernel)
  expect finish(edit kernel)[0].starts_with(expected)
}

test "the add-on that's aborted is the one that has the log, whatever it calls" {
  (outer, inner, aborted) = each(
    ("x = call inner 0", log_hog, "inner+"),
    ("lock log; x = call inner 0", log_hog, "outer+"),
    ("x = call inner 0; {spin}", "lock log; store log 0 45", "outer+"),
  )

  var (kernel, _, _) = kernel_with_wheel_and_log()
  _ = extended(edit kernel, "inner", "", inner)
  kernel.start(extended(edit kernel, "outer", "", outer), 0)
  start_recorder(edit kernel)
  start_steering(edit kernel)
  expect kernel.run(41).last() is some(event)
    and event.what is :aborted(abort)
    and (event.at, abort.add_on, abort.reason) == (41, aborted, :blocked_holder("wheel"))
}

// An add-on has one count at each lock.
test "an add-on that has used up the wheel's limit is a hog if the wheel's holder then calls it" {
  var (kernel, _, _) = kernel_with_wheel_and_log()
  kernel.start(extended(edit kernel, "map", "", log_hog), 0)
  kernel.start(routine(edit kernel, "record", "lock wheel; lock log; x = call map 0"), 0)
  start_steering(edit kernel)
  expect finish(edit kernel)[..2] == [
    "tick 41: task 1 aborted map+ in map, line 4: {blocked("wheel")}",
    "tick 42: task 2 aborted and disabled map+ in map, line 1: {hogged("wheel")}",
  ]
}
