// Times urgent tasks on an idle kernel. Locks that once had a waiter mustn't slow them down.
import evict { Kernel }

const locks = 10_000
const urgent_tasks = 200_000

// Returns a kernel in which two tasks have used each lock, side by side or one after the other.
fn used_kernel(is_contended: Bool) -> Kernel {
  var kernel = Kernel()
  _ = kernel.add_region("wheel", [0], time_limit: 20)
  for i in 0..locks {
    _ = kernel.add_region("r{i}", [0], time_limit: 1_000_000_000)
    routine = kernel.add_routine("use{i}", "lock r{i}\n{"x = 1\n".repeat(12)}return 0")
    kernel.start(routine, 0)
    if not is_contended { _ = kernel.run(100) }
    kernel.start(routine, 0)
    _ = kernel.run(100)
    if not kernel.is_idle() { panic("a task is stuck") }
  }

  kernel
}

fn time_steering(is_contended: Bool) -> Duration {
  var kernel = used_kernel(is_contended)
  steer = kernel.add_routine("steer", "lock wheel\nreturn 7")
  start = Clock.monotonic()
  for _ in 0..urgent_tasks {
    due = kernel.now + 2
    kernel.start(steer, 0, priority: 1)
    [event] = kernel.run(10) else panic("steering makes one event")
    if event.what != :finished(7) or event.at != due { panic("steering went wrong") }
  }

  Clock.monotonic() - start
}

fn main() -> u8 {
  // A busy machine can spoil one try.
  for _ in 0..5 {
    after_waits = time_steering(is_contended: true)
    after_none = time_steering(is_contended: false)
    Console.print("{after_waits} after each lock had a waiter, and {after_none} after none did")
    if after_waits < after_none * 2 { return 0 }
  }

  1
}
