// Makes each of the package's public calls. release.sh releases it from a project of its own.
import evict { Allowance, Kernel, Priority, Settings }

fn main() {
  var kernel = Kernel(Settings { turn: 5, blocks: 16, block_words: 2, reserve: 1 })
  wheel = kernel.add_region("wheel", [0], time_limit: 20)
  steer = kernel.add_routine("steer", "lock wheel\nb = allocate wheel\nx = 8 / input\nreturn x")
  kernel.install(steer, "stuck", "lock wheel\nspin:\ngoto spin", Allowance { ticks: 30 })

  _ = kernel.add_region("wheel", [0], time_limit: 20) catch e {
    Console.print("{e}")
    wheel
  }

  kernel.install(steer, "typo", "retrun 0") catch e { Console.print("{e}") }
  kernel.set_word(wheel, 1, 45) catch e { Console.print("{e}") }
  kernel.set_word(wheel, 0, 45)

  // These numbers aren't known until it runs.
  late = -1 - Env.args().size
  priority = Priority.of(-late) else return

  task = kernel.start(steer, 2)
  _ = kernel.run(3)
  Console.print("task 1 holds the wheel: {kernel.holder(wheel) == task}")
  for event in kernel.run(100) {
    if event.what is :aborted(abort) { Console.print("disables: {abort.reason.disables()}") }
  }

  Console.print("disabled: {kernel.disabled_add_ons().join(", ")}")
  kernel.enable(steer)
  kernel.start(steer, 0, priority, deadline: late)
  for event in kernel.run(100) { Console.print("{event}") }
  kernel.uninstall(steer)

  Console.print("idle at tick {kernel.now}: {kernel.is_idle()}, with {kernel.free_blocks()} blocks")
  Console.print("words: {kernel.word(wheel, 0) == 45} {kernel.block_word(wheel, 1, 0) == 0}")
}
