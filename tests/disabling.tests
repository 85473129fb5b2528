// What happens to an add-on's other calls when it's disabled.
import evict { Allowance, Kernel, Settings }

import ./helpers {
  extended, finish, kernel_with_wheel_and_log, pause, routine, spin, steer, wheel_hog,
}

const elsewhere = "it was disabled in another task"

// Faults at once if its input is 0, and is otherwise stuck.
const risky = "x = 1 / input; {spin}"

test "three tasks inside one hog cost steering one time limit" {
  var (kernel, wheel, _) = kernel_with_wheel_and_log()
  script = "{"x = 0; ".repeat(9)}{wheel_hog}"
  hog = extended(edit kernel, "hog", "", script)
  for _ in 0..3 { kernel.start(hog, 0) }
  kernel.start(routine(edit kernel, "steer", steer), 0)

  // Each abort hands the wheel to the next task, which takes it past line 10.
  expect kernel.run(40).map(event => "{event}") == [
    "tick 40: task 1 aborted and disabled hog+ in hog, line 13: "
      + "it kept a task waiting too long for wheel",
    "tick 40: task 2 aborted hog+ in hog, line 11: {elsewhere}",
    "tick 40: task 3 aborted hog+ in hog, line 11: {elsewhere}",
  ]

  expect finish(edit kernel).has("tick 44: task 4 finished with 7")
  expect kernel.word(wheel, 0) == 0 and kernel.disabled_add_ons() == ["hog+"]
}

test "calls are aborted in order of task number, whatever the order of their turns and places" {
  var kernel = Kernel(Settings { turn: 1 })
  brief = routine(edit kernel, "brief", "")
  for _ in 0..4 { kernel.start(brief, 0) }
  _ = finish(edit kernel)

  r = extended(edit kernel, "r", "", "x = 0; {risky}")
  for input in [1, 1, 0, 1] { kernel.start(r, input) }
  expect kernel.run(7).map(event => (Int(event.task), event.at))
    == [(7, 11), (5, 11), (6, 11), (8, 11)]
}

test "a waiting call is undone with its callee, and its caller carries on with the built-in result" {
  var (kernel, wheel, log) = kernel_with_wheel_and_log()
  _ = extended(edit kernel, "inner", "", "lock log")
  script = "x = 1 / input; store wheel 0 45; x = call inner 0"
  middle = extended(edit kernel, "middle", "return 3", script)
  outer = "lock wheel; store wheel 0 5; x = call middle 1; return x"
  kernel.start(routine(edit kernel, "slow", "lock log; {pause(20)}"), 0)
  kernel.start(extended(edit kernel, "outer", "", outer), 0)
  kernel.start(middle, 0)
  expect finish(edit kernel)[..3] == [
    "tick 21: task 3 aborted and disabled middle+ in middle, line 1: it divided by zero",
    "tick 21: task 2 aborted inner+ in inner, line 1: the add-on that called it was aborted",
    "tick 21: task 2 aborted middle+ in middle, line 3: {elsewhere}",
  ]

  expect kernel.word(wheel, 0) == 5 and kernel.holder(log) is none
  expect kernel.disabled_add_ons() == ["middle+"]
}

test "a call that has returned stands, even if its caller has yet to commit" {
  var (kernel, wheel, _) = kernel_with_wheel_and_log()
  inner = extended(edit kernel, "inner", "", "x = 1 / input; lock wheel; store wheel 0 45")
  kernel.start(extended(edit kernel, "outer", "", "x = call inner 1; {pause(20)}"), 0)
  kernel.start(inner, 0)
  expect kernel.run(1000).count(event => event.what is :aborted(_)) == 1
  expect kernel.word(wheel, 0) == 45 and kernel.disabled_add_ons() == ["inner+"]
}

test "replacing, uninstalling or an abort that doesn't disable lets other calls finish" {
  var (kernel, _, _) = kernel_with_wheel_and_log(Settings { blocks: 0 })
  script = "if input > 0 goto work; lock log; b = allocate log; work:; {pause(20)}; return 1"
  r = extended(edit kernel, "r", "", script)
  kernel.start(r, 1)
  expect kernel.run(1).is_empty()
  match each(0..3) {
    0 => kernel.install(r, "next", "x = 1 / 0")
    1 => kernel.uninstall(r)
    else => {}
  }

  kernel.start(r, 0)
  expect finish(edit kernel).last()?.ends_with("task 1 finished with 1") == true
}

test "an add-on that's disabled after it was replaced loses its other calls, but not its successor's" {
  var kernel = Kernel(Settings { turn: 1 })
  r = extended(edit kernel, "r", "", spin, Allowance { ticks: 5 })
  for _ in 0..2 { kernel.start(r, 0) }
  expect kernel.run(2).is_empty()
  kernel.install(r, "mended", helpers.lines("{pause(20)}; return 2"))
  kernel.start(r, 0)
  events = finish(edit kernel)
  expect events[1].ends_with("task 2 aborted r+ in r, line 2: {elsewhere}")
  expect events[4].ends_with("task 3 finished with 2") and kernel.disabled_add_ons().is_empty()
}

test "uninstalling doesn't stop a stuck call, which then leaves nothing listed as disabled" {
  var kernel = Kernel()
  stuck = extended(edit kernel, "stuck", "return 0", spin)
  kernel.start(stuck, 0)
  expect kernel.run(5).is_empty()
  kernel.uninstall(stuck)
  expect finish(edit kernel) == [
    "tick 1000: task 1 aborted and disabled stuck+ in stuck, line 2: it ran out of ticks",
    "tick 1001: task 1 finished with 0",
  ]

  expect kernel.disabled_add_ons().is_empty()
}
