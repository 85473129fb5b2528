import ./script

fn run(source: Str, input: Int = 0, budget: Size = 100) -> Stop {
  compiled = script.compile(source)
  var slots = copy compiled.frame, memory = Memory(0, 0), undo = UndoLog(), scratch = Scratch()
  slots[script.input_slot] = input
  limits = Limits { task: 0, ticks: budget }
  execute(compiled.code, 0, edit slots, edit memory, edit undo, edit scratch, limits)
}

fn outcome(expression: Str) -> Trap { run("x = {expression}\nreturn x").trap }

test outcome {
  "-4"                        => :finish(-4)
  "7 + 2"                     => :finish(9)
  "7 - 9"                     => :finish(-2)
  "7 * -2"                    => :finish(-14)
  "-7 / 2"                    => :finish(-3)
  "-7 % 2"                    => :finish(-1)
  "1 / 0"                     => :fault(:division_by_zero)
  "1 % 0"                     => :fault(:division_by_zero)
  "9223372036854775807 + 1"   => :fault(:overflow)
  "-9223372036854775808 - 1"  => :fault(:overflow)
  "-9223372036854775808 * -1" => :fault(:overflow)
  "-9223372036854775808 / -1" => :fault(:overflow)
  "-9223372036854775808 % -1" => :finish(0)
}

test "each comparison jumps exactly when it holds" {
  x = each(4, 5, 6)
  for (sign, holds) in [
    ("==", x == 5),
    ("!=", x != 5),
    ("<", x < 5),
    ("<=", x <= 5),
    (">", x > 5),
    (">=", x >= 5),
  ] {
    stop = run("if input {sign} 5 goto yes\nreturn 0\nyes:\nreturn 1", x)
    expect stop.trap == :finish(Int(holds))
  }
}

test "an endless loop stops at the end of its slice" {
  stop = run("again:\nx = 1\ngoto again", budget: 7)
  expect stop == Stop { trap: :end_of_slice, position: 1, ticks: 7 }
}

test "a script that runs off its end returns 0" {
  expect run("x = 5") == Stop { trap: :finish(0), position: 1, ticks: 2 }
}
