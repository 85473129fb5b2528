// Times the kernel's common jobs, and its largest ones. Each line checks its own result.
import evict { Allowance, Kernel, Routine, Settings }

const generous = Allowance { ticks: 1 << 50, changes: 1 << 50, blocks: 1 << 50 }
const count = "lock total\nx = load total 0\nx = x + 1\nstore total 0 x\nreturn x"

fn repeated(body: Str) -> Text { "again:\n{body}\ninput = input - 1\nif input > 0 goto again" }

fn timed(label: Str, times: Int, work: fn() -> Bool) {
  start = Clock.monotonic()
  is_right = work()
  took = Clock.monotonic() - start
  if not is_right { panic("wrong result") }
  each_one = (took.float_seconds() * 1e9 / F64(times)).to_fixed(1)
  Console.print("{label.pad_end(46)}{each_one.pad_start(7)} ns each, {times.with_commas()} times")
}

fn extended(edit kernel: Kernel, name: Str, built_in: Str, add_on: Str) -> Routine {
  routine = kernel.add_routine(name, built_in)
  kernel.install(routine, name, add_on, generous)
  routine
}

fn instructions(turn: evict.Ticks) {
  var kernel = Kernel(Settings { turn })
  _ = kernel.add_region("total", [0], time_limit: 100)
  body = repeated("x = load total 0\ny = x * 3\ny = y + input")
  kernel.start(extended(edit kernel, "loop", "", "lock total\n{body}"), 40_000_000)
  timed("an instruction, in turns of {turn}", 200_000_000, () => kernel.run(1 << 40).size == 1)
}

fn calls(label: Str, add_on: Str) {
  var kernel = Kernel(Settings { turn: 100 })
  total = kernel.add_region("total", [0], time_limit: 100)
  routine = extended(edit kernel, "count", count, add_on)
  timed(label, 3_000_000, () => {
    for _ in 0..3_000_000 {
      kernel.enable(routine)
      kernel.start(routine, 0)
      _ = kernel.run(100)
    }

    kernel.word(total, 0) == 3_000_000
  })
}

fn large_abort() {
  var kernel = Kernel(Settings { turn: 1000, blocks: 1_000_000, reserve: 0 })
  total = kernel.add_region("total", [0], time_limit: 100)
  body = repeated("b = allocate total\nstore total b 0 input\nstore total 0 b")
  kernel.start(extended(edit kernel, "fill", "", "lock total\n{body}\nx = 1 / 0"), 1_000_000)
  timed("a change in one huge abort, made and undone", 3_000_000, () => {
    kernel.run(1 << 40).size == 2
      and kernel.word(total, 0) == 0
      and kernel.free_blocks() == 1_000_000
  })
}

fn large_failure() {
  var kernel = Kernel(Settings { turn: 1000, blocks: 1_000_000 })
  _ = kernel.add_region("total", [0], time_limit: 100)
  doomed = "lock total\n{repeated("b = allocate total")}\nx = 1 / 0"
  kernel.start(kernel.add_routine("fill", doomed), 1_000_000)
  timed("a scratch block, allocated and given back", 1_000_000, () => {
    kernel.run(1 << 40).size == 1 and kernel.free_blocks() == 1_000_000
  })
}

fn crowd() {
  var kernel = Kernel(Settings { turn: 2 })
  total = kernel.add_region("total", [0], time_limit: 1 << 40)
  routine = extended(edit kernel, "count", "", count)
  timed("a task, with all of them wanting one lock", 200_000, () => {
    for _ in 0..200_000 { kernel.start(routine, 0) }
    kernel.run(1 << 40).size == 200_000 and kernel.word(total, 0) == 200_000
  })
}

fn disabled_crowd() {
  var kernel = Kernel(Settings { turn: 2 })
  _ = kernel.add_region("total", [0], time_limit: 100)
  kernel.start(kernel.add_routine("hold", "lock total\n{repeated("")}"), 1 << 40)
  routine = extended(edit kernel, "wait", "", "x = 1 / input\nlock total")
  for _ in 0..200_000 { kernel.start(routine, 1) }
  kernel.start(routine, 0)
  timed("a waiting call, whose add-on is then disabled", 200_000, () => {
    kernel.run(2 * 200_001 + 1).size == 200_001
  })
}

fn chain() {
  var kernel = Kernel()
  for name in ["wheel", "log"] { _ = kernel.add_region(name, [0], time_limit: 1 << 40) }
  kernel.start(extended(edit kernel, "slow", "", "lock log\n{repeated("")}"), 10_000_000)
  kernel.start(kernel.add_routine("record", "lock wheel\nlock log"), 0)
  kernel.start(kernel.add_routine("steer", "lock wheel"), 0)
  timed("an instruction, at the end of a chain", 20_000_000, () => kernel.run(1 << 40).size == 3)
}

fn many_locks() {
  var kernel = Kernel(), script = ""
  for i in 0..100_000 {
    _ = kernel.add_region("r{i}", [0], time_limit: 100)
    script.add("lock r{i}\nstore r{i} 0 1\n")
  }

  kernel.start(extended(edit kernel, "greedy", "", script + "x = 1 / 0"), 0)
  timed(
    "a lock in one huge abort, taken and released",
    100_000,
    () => kernel.run(1 << 40).size == 2,
  )
}

fn urgent_steering() {
  var kernel = Kernel()
  _ = kernel.add_region("total", [0], time_limit: 100)
  _ = kernel.add_region("log", [0], time_limit: 1 << 40)
  stuck = extended(edit kernel, "stuck", "", "lock log\nspin:\ngoto spin")
  for _ in 0..200 { kernel.start(stuck, 0) }
  _ = kernel.run(2000)
  routine = extended(edit kernel, "count", count, count)
  timed("an urgent task, beside 200 stuck add-ons", 1_000_000, () => {
    for _ in 0..1_000_000 {
      kernel.start(routine, 0, priority: 1, deadline: 50)
      if kernel.run(10).size != 1 { return false }
    }

    true
  })
}

// A built-in script has the lock until they have all queued for it, with the priorities rising.
fn queue(label: Str, size: Size, priorities: Size, deadline: Int?) {
  var kernel = Kernel(Settings { turn: 1 })
  total = kernel.add_region("total", [0], time_limit: 1 << 40)
  kernel.start(kernel.add_routine("hold", "lock total\n{repeated("")}"), size * priorities)
  routine = extended(edit kernel, "count", count, count)
  timed(label, size, () => {
    for priority in 0..priorities {
      for _ in 0..size / priorities { kernel.start(routine, 0, priority, deadline) }
      _ = kernel.run(size / priorities + 1)
    }

    _ = kernel.run(1 << 40)
    kernel.word(total, 0) == size
  })
}

// An add-on holds the lock, and has stored to the same word this many times.
fn readings(stores: Size, times: Int) {
  var kernel = Kernel(Settings { turn: 1000 })
  gps = kernel.add_region("gps", [0], time_limit: 100)
  faulty = "lock gps\n{repeated("store gps 0 -1")}\nx = 1 / 0"
  kernel.start(extended(edit kernel, "spoil", "", faulty), stores)
  _ = kernel.run(1 + 3 * stores)
  timed("a reading, over {stores.with_commas()} logged stores", times, () => {
    for reading in 1..=times {
      kernel.set_word(gps, 0, reading) catch _ { return false }
    }

    kernel.run(100).size == 2 and kernel.word(gps, 0) == times
  })
}

fn main() {
  instructions(turn: 10)
  instructions(turn: 1000)
  calls("a task whose add-on commits", count)
  calls("a task whose add-on aborts, and falls back", count.replace("return x", "x = 1 / 0"))
  large_abort()
  large_failure()
  crowd()
  disabled_crowd()
  chain()
  many_locks()
  urgent_steering()
  queue("a queued task, all of them falling overdue", 200_000, priorities: 1, deadline: 200_010)
  queue("a queued task, among 250 priorities", 10_000, priorities: 250, deadline: none)
  readings(stores: 64, times: 10_000_000)
  readings(stores: 3_000_000, times: 100)
}
