// A tractor's controller, with three add-ons from other farms. One works, one divides by zero on a
// bare patch, and one gets stuck while it holds the lock that steering needs.
import evict { Allowance, Kernel }

const steer = """
  lock wheel
  store wheel 0 input
  return input
  """

// Moves halfway to the angle that's asked for, and has the built-in script set it.
const smooth_steering = """
  lock wheel
  angle = load wheel 0
  angle = angle + input
  angle = angle / 2
  angle = call steer angle
  return angle
  """

const spray = """
  lock nozzles
  store nozzles 0 40
  return 40
  """

// Opens the nozzles fully, and then turns them down by the crop's density.
const variable_rate = """
  lock nozzles
  store nozzles 0 100
  note = allocate nozzles
  store nozzles note 0 input
  rate = 100 / input
  store nozzles 0 rate
  free nozzles note
  return rate
  """

// Turns the wheel, and waits for an angle that never comes.
const headland_turn = """
  lock wheel
  store wheel 0 45
  wait:
    angle = load wheel 0
    if angle != 0 goto wait
  """

fn run(edit kernel: Kernel, ticks: Size) {
  for event in kernel.run(ticks) { Console.print("  {event}") }
}

fn main() {
  var kernel = Kernel()
  wheel = kernel.add_region("wheel", [0], time_limit: 20)
  _ = kernel.add_region("nozzles", [0], time_limit: 100)
  steering = kernel.add_routine("steer", steer)
  spraying = kernel.add_routine("spray", spray)
  turning = kernel.add_routine("turn", "return 0")
  kernel.install(steering, "smooth-steering", smooth_steering)
  kernel.install(spraying, "variable-rate", variable_rate)
  kernel.install(turning, "headland-turn", headland_turn, Allowance { ticks: 1_000_000 })

  Console.print("Steering and spraying, with their add-ons:")
  kernel.start(steering, 8)
  kernel.start(spraying, 4)
  run(edit kernel, 100)

  Console.print("A bare patch has a density of 0:")
  kernel.start(spraying, 0)
  run(edit kernel, 100)

  Console.print("The headland turn is stuck, but nobody needs the wheel:")
  kernel.start(turning, 0)
  run(edit kernel, 500)
  angle = kernel.word(wheel, 0) else panic("the wheel has one word")
  Console.print("  tick {kernel.now}: no abort, and the wheel still reads {angle}")

  Console.print("Now steering needs it:")
  kernel.start(steering, 8)
  run(edit kernel, 100)

  Console.print("Disabled: {kernel.disabled_add_ons().join(", ")}")
}
