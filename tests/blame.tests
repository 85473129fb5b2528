// Who is disabled when an add-on runs out of ticks or changes in the middle of calling others.
import evict { Allowance, Kernel, Reason, Routine }

import ./helpers { extended, finish, kernel_with_wheel_and_log, pause, spin }

const scribble = "lock log; again:; store log 0 9; goto again"
const relay = "x = call inner 0; return x"
const no_ticks = "an add-on that it called left it no ticks"

// Each add-on calls the next, and the last runs the script. They're named from a+, the outermost.
fn nest(edit kernel: Kernel, allowances: [Allowance], script: Str) -> Routine {
  var outermost: Routine? = none, body: Text = script
  for level, allowance in reverse allowances {
    name = "abcd"[level..level + 1]
    outermost = extended(edit kernel, name, "return 3", body, allowance)
    body = "x = call {name} 0; return x"
  }

  outermost else panic("there is an add-on")
}

// Runs every task to its end, and returns each abort's tick, add-on and reason.
fn aborts(edit kernel: Kernel) -> List<(Int, Text, Reason)> {
  kernel.run(100_000).filter_map(event => {
    :aborted(abort) = event.what else return none
    (event.at, abort.add_on, abort.reason)
  })
}

test "with equal allowances, a stuck add-on is disabled, and its caller stays enabled" {
  var kernel = Kernel()
  inner = helpers.routine(edit kernel, "inner", "return 3")
  kernel.install(inner, "stuck", helpers.lines(spin))
  sound = extended(edit kernel, "sound", "return 0", relay)
  kernel.start(sound, 0)
  expect finish(edit kernel) == [
    "tick 1000: task 1 aborted and disabled stuck in inner, line 2: it used up its caller's ticks",
    "tick 1000: task 1 aborted sound+ in sound, line 1: {no_ticks}",
    "tick 1001: task 1 finished with 0",
  ]

  kernel.start(sound, 0)
  expect finish(edit kernel) == ["tick 1004: task 2 finished with 3"]
  expect kernel.disabled_add_ons() == ["stuck"]
}

test "a callee is only blamed for ticks if it has used more than half of its own" {
  (ticks, blamed) = each((501, "a+"), (502, "b+"))
  var kernel = Kernel()
  kernel.start(nest(edit kernel, [Allowance { ticks }, Allowance {}], spin), 0)
  expect aborts(edit kernel).map(abort => abort.0) == [ticks, ticks]
  expect kernel.disabled_add_ons() == [blamed]
}

test "a callee is only blamed for changes if it has made more than half of its own" {
  (changes, blamed) = each((32, "a+"), (33, "b+"))
  var (kernel, _, _) = kernel_with_wheel_and_log()
  kernel.start(nest(edit kernel, [Allowance { changes }, Allowance {}], scribble), 0)
  _ = finish(edit kernel)
  expect kernel.disabled_add_ons() == [blamed]
}

test "a caller whose callee filled its undo log carries on with the built-in result" {
  var (kernel, wheel, log) = kernel_with_wheel_and_log()
  _ = extended(edit kernel, "inner", "return 3", scribble)
  kernel.start(extended(edit kernel, "sound", "", "lock wheel; store wheel 0 5; {relay}"), 0)
  expect finish(edit kernel) == [
    "tick 131: task 1 aborted and disabled inner+ in inner, line 3: it used up its caller's changes",
    "tick 133: task 1 finished with 3",
  ]

  expect kernel.word(wheel, 0) == 5 and kernel.word(log, 0) == 0
}

test "the innermost heavy user is blamed, and none of its callers is" {
  var kernel = Kernel()
  allowances = [100, 100, 100, 1000].map(ticks => Allowance { ticks })
  kernel.start(nest(edit kernel, allowances, spin), 0)
  expect aborts(edit kernel) == [
    (100, "d+", :caller_aborted),
    (100, "c+", :exhausted_caller(:ticks)),
    (100, "b+", :caller_aborted),
    (100, "a+", :exhausted_by_callee),
  ]

  expect kernel.disabled_add_ons() == ["c+"]
}

test "of several that run out of ticks together, only the innermost is disabled" {
  var kernel = Kernel()
  kernel.start(nest(edit kernel, [10, 9, 8].map(ticks => Allowance { ticks }), spin), 0)
  expect aborts(edit kernel) == [
    (10, "c+", :out_of_ticks),
    (10, "b+", :exhausted_by_callee),
    (10, "a+", :exhausted_by_callee),
  ]
}

test "a caller whose last tick went on its callee's refused change is spared if that was its log" {
  (outer, inner, first, second) = each(
    (2, 3, Reason.exhausted_caller(:changes), Reason.exhausted_by_callee),
    (2, 2, Reason.undo_log_full, Reason.exhausted_by_callee),
    (3, 2, Reason.undo_log_full, Reason.out_of_ticks),
  )

  var (kernel, _, _) = kernel_with_wheel_and_log()
  allowances = [Allowance { ticks: 7, changes: outer }, Allowance { changes: inner }]
  kernel.start(nest(edit kernel, allowances, scribble), 0)
  expect aborts(edit kernel) == [(7, "b+", first), (7, "a+", second)]
}

test "a callee isn't blamed for its earlier calls, or once it has returned" {
  var kernel = Kernel()
  _ = extended(edit kernel, "inner", "", pause(4), Allowance { ticks: 10 })
  allowance = Allowance { ticks: each(11, 22, 28) }
  kernel.start(extended(edit kernel, "outer", "", "x = call inner 0; ".repeat(3), allowance), 0)
  _ = finish(edit kernel)
  expect kernel.disabled_add_ons() == ["outer+"]
}

test "the guess is wrong if a wasteful caller runs out late in a sound callee" {
  var kernel = Kernel()
  _ = extended(edit kernel, "inner", "", pause(4), Allowance { ticks: 10 })
  kernel.start(extended(edit kernel, "wasteful", "", "{pause(495)}; {relay}"), 0)
  _ = finish(edit kernel)
  expect kernel.disabled_add_ons() == ["inner+"]
}
