import random

test "variables and constants share a frame, and labels lead to statements" {
  script = compile("""
    again:  # Count down.
      input = input - 7

      if input > 7 goto again
    """)

  expect script.frame == [0, 7, 0]
  expect script.lines == [2, 4, 4]
  expect script.code == [
    :subtract(Operands { to: 0, left: 0, right: 1 }),
    :jump_if_less(Branch { left: 1, right: 0, target: 0 }),
    :finish(2),
  ]
}

test "a mistake is reported with its line" {
  expect compile("x = 1\nx = x+1") fails BadScript { line: 2, mistake: :bad_value("x+1") }
  expect compile("x = y") fails BadScript { line: 1, mistake: :bad_value("y") }
  expect compile("x = 9223372036854775808") fails BadScript { mistake: :bad_value(_), .. }
  expect compile("5 = 6") fails BadScript { line: 1, mistake: :bad_name("5") }
  expect compile(":") fails BadScript { line: 1, mistake: :bad_name("") }
  expect compile("x = 1 ^ 2") fails BadScript { line: 1, mistake: :bad_statement }
  expect compile("a:\nif 1 = 2 goto a") fails BadScript { line: 2, mistake: :bad_statement }
  expect compile("\ngoto end") fails BadScript { line: 2, mistake: :unknown_label("end") }
  expect compile("a:\na:") fails BadScript { line: 2, mistake: :repeated_label("a") }
  expect "{BadScript { line: 3, mistake: :unknown_label("a") }}" == "line 3: there's no label a"
}

test "any text is refused, or compiles to code that ends with a return" (source: Text) {
  script = compile(source) catch _ { return }
  expect script.code.last() is some(:finish(_)) and script.lines.size == script.code.size
}

const sample_lines: List<Text> = [
  "",
  " ",
  "# x = 2",
  "x = 1",
  "x = x + input  # Add.",
  "top:",
  "goto top",
  "return x",
  "oops",
]

fn compiled(source: Str) -> (Script?, BadScript?) {
  script = compile(source) catch refusal { return (none, refusal) }
  (script, none)
}

test "any mix of line endings gives the same code, line numbers and mistakes" (seed: u32) {
  var rng = random.new(seed), plain = "", mixed = ""
  for _ in 0..rng.below(8) {
    line = rng.choice(sample_lines) else panic("there are some")
    ending = rng.choice(["\r", "\r\n", "\n"]) else panic("there are three")

    // Straight after a carriage return, a line feed wouldn't end a line of its own.
    if mixed.ends_with("\r") and line.is_empty() and ending == "\n" { continue }
    plain.add("{line}\n")
    mixed.add("{line}{ending}")
  }

  last = if rng.chance(0.5) { "return 7" } else { "" }
  expect compiled(mixed + last) == compiled(plain + last)
}
