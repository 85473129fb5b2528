// What must never happen, whatever the add-ons do. These tests know nothing of how aborts are
// decided.
import evict { Allowance, Event, Kernel, Routine, Settings, Ticks }
import random { Rng }

import ./helpers { finish, lines, padded, routine, spin, unlimited }
import ./scripts {
  Style, add_regions, random_allowance, random_script, source, tangled_script, visible_data,
}

const routines = 4

// Steering needs region0, whose time limit is the only one that can run out. The routines' built-in
// scripts do nothing.
fn steering_kernel(settings: Settings, time_limit: Ticks) -> (Kernel, List<Routine>) {
  var kernel = Kernel(settings)
  _ = add_regions(edit kernel, [time_limit, 1_000_000, 1_000_000])
  added = List.filled_by(routines, i => kernel.add_routine("routine{i}", ""))
  (kernel, added)
}

// Every time limit is short, and the routines' built-in scripts wait for each other in chains.
fn tangled_kernel(edit rng: Rng) -> (Kernel, List<Routine>) {
  var kernel = Kernel(Settings { turn: 1 + rng.below(6) })
  _ = add_regions(edit kernel, List.filled_by(3, _ => 1 + rng.below(20)))
  added = List.filled_by(routines, i => {
    kernel.add_routine("routine{i}", source(tangled_script(edit rng, i, may_loop: false)))
  })

  (kernel, added)
}

// Installs a drawn add-on, which may loop and call any routine.
fn install_any(
  edit rng: Rng,
  edit kernel: Kernel,
  at: Routine,
  style: Style,
  allowance: Allowance,
) {
  kernel.install(at, "any", source(style.draw(edit rng, routines, may_loop: true)), allowance)
}

// Whether the task finishes with 7, as steering does, within this many ticks.
fn steers_within(edit kernel: Kernel, task: evict.TaskId, ticks: Size) -> Bool {
  kernel.run(ticks).any(event => event.task == task and event.what == :finished(7))
}

fn abort_side_by_side(seed: Int) {
  var rng = random.new(seed)
  var kernel = Kernel(Settings { turn: 1 + rng.below(5), blocks: 6, block_words: 2 })
  regions = add_regions(edit kernel, [3, 8, 30])
  setup =
    "lock region0; lock region1; b = allocate region0; store region0 b 0 5; b = allocate region1"
  kernel.start(routine(edit kernel, "setup", setup), 0)
  _ = finish(edit kernel)
  before = visible_data(kernel, regions, 6)

  for i in 0..routines {
    callee = kernel.add_routine("routine{i}", source(random_script(edit rng, i, may_loop: true)))
    script = source(random_script(edit rng, i + 1, may_loop: true))
    kernel.install(callee, "callee{i}", script, random_allowance(edit rng))
  }

  // Each of these faults where it would have returned, if it gets that far.
  for i in 0..3 {
    var script = random_script(edit rng, routines, may_loop: true)
    script.insert(script.size - 1, :divide(0, :number(1), :number(0)))
    doomed = kernel.add_routine("doomed{i}", "return -1")
    kernel.install(doomed, "doomed{i}", source(script), Allowance { ticks: 200 })
    kernel.start(doomed, rng.below(3))
  }

  var events = List<Event>()
  for _ in 0..2000 {
    events.append(kernel.run(1))
    expect visible_data(kernel, regions, 6) == before
    if kernel.is_idle() { break }
  }

  expect events.count(event => event.what == :finished(-1)) == 3 and kernel.free_blocks() == 4
  expect regions.all(region => kernel.holder(region) is none)

  // One of them only escapes being disabled if it finds the heap empty, or a callee takes the
  // blame.
  spared = events.count(event => {
    event.what is :aborted(abort)
      and abort.add_on.starts_with("doomed")
      and abort.reason is :fault(:out_of_memory) | :exhausted_by_callee
  })

  expect kernel.disabled_add_ons().count(name => name.starts_with("doomed")) == 3 - spared
}

test "add-ons that abort side by side leave no trace, even for a moment" (seed: u32) {
  abort_side_by_side(seed)
}

test "that holds if one of them is left no ticks by its callee" { abort_side_by_side(509_470_170) }

test "no add-on can stall steering, however large its allowance" (seed: u32) {
  var rng = random.new(seed)
  turn = 1 + rng.below(8)
  time_limit = 1 + rng.below(20)
  var (kernel, others) = steering_kernel(Settings { turn }, time_limit)
  steer = routine(edit kernel, "steer", "lock region0; store region0 0 input; return input")

  // Each ends by spinning, with whatever locks it has.
  for other in others {
    var script = random_script(edit rng, routines, may_loop: true)
    script.insert(script.size - 1, :jump_if_less(:number(0), :number(1), script.size - 1))
    kernel.install(other, "hog", source(script), unlimited)
    kernel.start(other, rng.below(3))
  }

  _ = kernel.run(rng.below(50))
  task = kernel.start(steer, 7)

  // Each other task may hold the lock for one time limit, and have a turn before each of steering's
  // three instructions.
  expect steers_within(edit kernel, task, routines * time_limit + 3 * (routines * turn + 1))
}

test "an add-on costs steering one time limit at most, however often it's called" (seed: u32) {
  var rng = random.new(seed)
  time_limit = 1 + rng.below(20)

  // With so few blocks, some add-ons are aborted for an empty heap, and stay enabled.
  settings = Settings { turn: 1, blocks: rng.below(3), block_words: 2 }
  var (kernel, callees) = steering_kernel(settings, time_limit)
  add_ons = 1 + rng.below(routines)
  for callee in callees[..add_ons] {
    install_any(edit rng, edit kernel, callee, :random, unlimited)
  }

  calls = List.filled_by(rng.below(60), _ => "x = call routine{rng.below(add_ons)} {rng.below(3)}")
  kernel.start(routine(edit kernel, "holder", "lock region0; {calls.join("; ")}"), 0)
  task = kernel.start(routine(edit kernel, "steer", "lock region0; return 7"), 0)

  // With no add-ons, each call would take two ticks, and each task two more.
  expect steers_within(edit kernel, task, 2 * calls.size + 4 + add_ons * time_limit)
}

test "no add-on can stall steering by blocking the built-in scripts in its way" (seed: u32) {
  var rng = random.new(seed)
  turn = 1 + rng.below(8)
  time_limit = 1 + rng.below(20)
  var (kernel, others) = steering_kernel(Settings { turn }, time_limit)
  for other in others {
    install_any(edit rng, edit kernel, other, :tangled, unlimited)
  }

  hogs = 1 + rng.below(6)
  for _ in 0..hogs { kernel.start(others[rng.below(routines)], 0) }
  _ = kernel.run(rng.below(20))
  kernel.start(routine(edit kernel, "lower", "lock region1; lock region2"), 0)
  kernel.start(routine(edit kernel, "upper", "lock region0; lock region1; lock region2"), 0)
  _ = kernel.run(rng.below(50))
  task = kernel.start(routine(edit kernel, "steer", "lock region0; return 7"), 0)

  // Each add-on may block the upper script for one time limit, and hold steering's lock for one in
  // each task. Every other task may have a turn before each of the nine built-in instructions.
  ticks = routines * (1 + hogs) * time_limit + 9 * ((hogs + 2) * turn + 1)
  expect steers_within(edit kernel, task, ticks)
}

test "a busy higher priority that wants no lock only puts off what others do" (seed: u32) {
  var rng = random.new(seed)
  var (kernel, others) = tangled_kernel(edit rng)
  for other in others {
    if rng.chance(0.7) {
      install_any(edit rng, edit kernel, other, :tangled, Allowance { ticks: 60 })
    }
  }

  for _ in 0..6 {
    kernel.start(others[rng.below(routines)], 0, priority: rng.below(2))
    _ = kernel.run(rng.below(6))
  }

  // The copy is interrupted after each tick, for longer than any time limit.
  busy = routine(edit kernel, "busy", padded("", 25))
  var interrupted = copy kernel
  for _ in 0..200 {
    task = interrupted.start(busy, 0, priority: 2)
    expect interrupted.run(25).map(event => event.task) == [task]
    expect interrupted.run(1).map(event => (event.task, event.what))
      == kernel.run(1).map(event => (event.task, event.what))
  }
}

test "once steering is overdue, no add-on costs it a tick, whatever the limits are" (seed: u32) {
  var rng = random.new(seed)
  var kernel = Kernel(Settings { turn: 1 + rng.below(8) })
  _ = add_regions(edit kernel, [1_000_000, 1_000_000, 1_000_000])

  // They all take their locks in the same order, so none fails for a deadlock.
  all = [
    routine(edit kernel, "routine0", "lock region2"),
    routine(edit kernel, "routine1", "lock region1; x = call routine0 0"),
    routine(edit kernel, "routine2", "lock region1; lock region2"),
    routine(edit kernel, "routine3", "lock region0; x = call routine1 0"),
  ]

  for each in all {
    if rng.chance(0.7) {
      install_any(edit rng, edit kernel, each, :tangled, unlimited)
    }
  }

  others = 1 + rng.below(4)
  for _ in 0..others {
    kernel.start(all[rng.below(routines)], 0, priority: rng.below(3))
    _ = kernel.run(rng.below(10))
  }

  deadline = rng.below(30)
  task = kernel.start(all[3], 0, priority: 3, deadline: deadline)

  // The longest built-in routine takes eight ticks, and each task may have to run it once.
  events = kernel.run(deadline + 8 * (others + 1))
  expect events.any(event => event.task == task and event.what is :finished(_))
}

test "any Int is a deadline, and one that has passed is the same as 0" (seed: u32, deadline: Int) {
  var rng = random.new(seed)
  var (kernel, all) = tangled_kernel(edit rng)
  for each in all {
    install_any(edit rng, edit kernel, each, :tangled, Allowance {})
    kernel.start(each, 0, priority: rng.below(2))
    _ = kernel.run(rng.below(6))
  }

  late = all[rng.below(routines)]
  priority = rng.below(3)
  var on_time = copy kernel
  kernel.start(late, 0, priority, deadline)
  on_time.start(late, 0, priority, max(deadline, 0))
  expect finish(edit kernel) == finish(edit on_time)
}

test "no task's work is lost when it shares data with add-ons that abort" (seed: u32) {
  var rng = random.new(seed), kernel = Kernel(Settings { turn: 1 + rng.below(4) })
  total = kernel.add_region("total", [0], time_limit: 1 + rng.below(30))
  add = "lock total; x = load total 0; x = x + input; store total 0 x; unlock total"
  for i in 0..8 {
    added = routine(edit kernel, "add{i}", add)
    ending = rng.choice(["return 0", "x = 1 / 0", lines(spin)]) else panic("there are three")
    kernel.install(added, "add{i}", "x = call add{rng.below(i + 1)} input\n{ending}")
    kernel.start(added, 1 << (4 * i))
  }

  _ = finish(edit kernel)
  expect kernel.word(total, 0) == 0x1111_1111
}

test "no abort loses a reading, or shows a script an older value in its place" (seed: u32) {
  var rng = random.new(seed), kernel = Kernel(Settings { turn: 1 + rng.below(4) })
  gps = kernel.add_region("gps", [0], time_limit: 1 + rng.below(30))
  read = "lock gps; x = load gps 0; return x"

  // Each add-on spoils the word, may call an earlier one, and never returns.
  for i in 0..6 {
    added = routine(edit kernel, "read{i}", read)
    ending = rng.choice(["x = 1 / 0", lines(spin)]) else panic("there are two")
    spoil = "lock gps\nstore gps 0 -1\nx = call read{rng.below(i + 1)} 0\nstore gps 0 -2"
    kernel.install(added, "spoil{i}", "{spoil}\n{ending}", Allowance { ticks: 1 + rng.below(30) })
    kernel.start(added, 0, priority: rng.below(2), deadline: rng.below(100))
  }

  // The readings rise. A task holds the lock from its load to its end, so it can't have loaded
  // before the last task ended.
  var reading = 0, oldest = 0
  for _ in 0..1000 {
    if rng.chance(0.3) {
      reading += 1
      kernel.set_word(gps, 0, reading)
    }

    for event in kernel.run(1) {
      :finished(seen) = event.what else continue
      expect oldest <= seen <= reading
      oldest = reading
    }

    expect kernel.word(gps, 0) == reading
  }

  expect kernel.is_idle()
}

test "a reading outlasts the stores of nested add-ons, whichever of them abort" (seed: u32) {
  var rng = random.new(seed), kernel = Kernel()
  gps = kernel.add_region("gps", [0], time_limit: 20)
  read = "lock gps; x = load gps 0; return x"
  var outermost = routine(edit kernel, "level0", padded("", 50))
  for i in 1..=1 + rng.below(6) {
    outermost = routine(edit kernel, "level{i}", read)
    stores = "store gps 0 -{i}\n".repeat(rng.below(3))
    ending = if rng.chance(0.5) { "x = 1 / 0" } else { "x = load gps 0\nreturn x" }
    kernel.install(outermost, "nested{i}", "lock gps\n{stores}x = call level{i - 1} 0\n{ending}")
  }

  // By then they've all made their stores, and the innermost routine has yet to return.
  kernel.start(outermost, 0)
  expect kernel.run(30).is_empty()
  kernel.set_word(gps, 0, 42)
  expect kernel.run(1000).last()?.what == :finished(42) and kernel.word(gps, 0) == 42
}

// Each capital letter stands for a word of that kind.
const statements: List<Text> = [
  "X = V", "X = V + V", "X = V - V", "X = V * V", "X = V / V", "X = V % V", "if V <= V goto top",
  "goto end", "lock R", "unlock R", "X = load R V", "X = load R V V", "store R V V",
  "store R V V V", "X = allocate R", "free R V", "X = call goto V",
]

fn odd_word(edit rng: Rng, kind: Str) -> Text {
  choices = match kind {
    "X" => "input lock allocate"
    "V" => "input lock allocate 0 1 -1 9223372036854775807 -9223372036854775808"
    "R" => "load free"
    else => kind
  }

  words = (if rng.chance(0.02) { "= : # - é top: call store" } else { choices }).words().list()
  rng.choice(words) else panic("every kind has a word")
}

test "an add-on with odd names and extreme numbers is refused, or leaves no trace" (seed: u32) {
  var rng = random.new(seed)
  var kernel = Kernel(Settings { turn: 1 << rng.below(57), blocks: 2, block_words: rng.below(3) })
  first = kernel.add_region("load", [5], time_limit: 1)
  second = kernel.add_region("free", [6], time_limit: 1 << 56)
  target = routine(edit kernel, "goto", "return 7")

  var script = "lock = 0\nlock load\nallocate = allocate load\ntop:\n"
  for _ in 0..rng.below(8) {
    statement = rng.choice(statements) else panic("there are some")
    for kind in statement.words() { script.add("{odd_word(edit rng, kind)}\t") }
    script.add("\r\n")
  }

  kernel.install(target, "odd", script + "end:\ngoto end") catch _ {}
  kernel.start(target, Int.min_value())
  expect kernel.run(1 << 56).last()?.what == :finished(7)
  expect kernel.word(first, 0) == 5 and kernel.word(second, 0) == 6 and kernel.free_blocks() == 2
}
