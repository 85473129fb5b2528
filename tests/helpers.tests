import evict { Allowance, Kernel, Region, Routine, Settings }

pub const spin = "spin:; goto spin"
pub const steer = "lock wheel; return 7"

// Each of these changes its region, and then keeps the lock for ever.
pub const wheel_hog = "lock wheel; store wheel 0 45; {spin}"
pub const log_hog = "lock log; store log 0 45; {spin}"

// With this, only another task can have a stuck add-on aborted.
pub const unlimited = Allowance { ticks: 1 << 50, changes: 1 << 50 }

// How events word the two reasons that name a lock.
pub fn hogged(region: Str) -> Text { "it kept a task waiting too long for {region}" }
pub fn blocked(region: Str) -> Text { "it blocked the holder of {region} for too long" }

// A script is written on one line here, with semicolons for its line breaks.
pub fn lines(script: Str) -> Text { script.replace("; ", "\n") }

pub fn routine(edit kernel: Kernel, name: Str, script: Str) -> Routine {
  kernel.add_routine(name, lines(script))
}

// Adds a routine with an add-on, whose name is the routine's with a + after it.
pub fn extended(
  edit kernel: Kernel,
  name: Str,
  built_in: Str,
  add_on: Str,
  allowance: Allowance = Allowance {},
) -> Routine {
  added = routine(edit kernel, name, built_in)
  kernel.install(added, "{name}+", lines(add_on), allowance)
  added
}

// Runs every task to its end, and returns the events as a user would print them.
pub fn finish(edit kernel: Kernel) -> List<Text> {
  events = kernel.run(100_000)
  if not kernel.is_idle() { panic("a task is stuck") }
  events.map(event => "{event}")
}

// Statements that take twice as many ticks as the count, plus one.
pub fn pause(count: Int) -> Text { "n = {count}; pause:; n = n - 1; if n > 0 goto pause" }

// The wheel has a short time limit and the log a long one. Each has one word, which is 0.
pub fn kernel_with_wheel_and_log(settings: Settings = Settings {}) -> (Kernel, Region, Region) {
  var kernel = Kernel(settings)
  wheel = kernel.add_region("wheel", [0], time_limit: 20)
  log = kernel.add_region("log", [0], time_limit: 5000)
  (kernel, wheel, log)
}

// A script that begins with these statements, and takes this many ticks if it never waits.
pub fn padded(start: Str, length: Size) -> Text {
  used = if start.is_empty() { 0 } else { start.count("; ") + 1 }
  "{start}; {"x = 0; ".repeat(length - used - 1)}return 0"
}

// Runs every task to its end, and returns the number and the tick of each, in the order of their
// ends.
pub fn endings(edit kernel: Kernel) -> List<(Int, Int)> {
  events = kernel.run(100_000)
  if events.any(event => event.what is not :finished(_)) { panic("a task was stopped") }
  events.map(event => (Int(event.task), event.at))
}
