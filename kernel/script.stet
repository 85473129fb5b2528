// Compiles a script's text to instructions. README.md describes the language.
//
// Each variable and each constant gets a slot in the call's frame, so an operand is always a slot's
// number, and the interpreter never has to ask which kind it is.

pub type Slot = u32

// A call's argument is in its first slot, which a script calls input.
pub const input_slot: Slot = 0

pub data Operands { to: Slot, left: Slot, right: Slot }
pub data Branch { left: Slot, right: Slot, target: u32 }
pub data Access { region: u32, index: Slot, value: Slot }
pub data BlockAccess { region: u32, block: Slot, index: Slot, value: Slot }
pub data Call { to: Slot, routine: u32, input: Slot }

pub type Instruction =
  | set(Slot, Slot)
  | add(Operands)
  | subtract(Operands)
  | multiply(Operands)
  | divide(Operands)
  | remainder(Operands)
  | jump(u32)
  | jump_if_equal(Branch)
  | jump_if_unequal(Branch)
  | jump_if_less(Branch)
  | jump_if_at_most(Branch)
  | load(Access)
  | store(Access)
  | load_block(BlockAccess)
  | store_block(BlockAccess)
  | allocate(u32, Slot)
  | free(u32, Slot)
  | lock(u32)
  | unlock(u32)
  | call(Call)
  | finish(Slot)

pub data Script {
  code: List<Instruction>,
  // The line that each instruction came from.
  lines: List<Size>,
  // What a new frame holds: the constants, and a zero for each variable.
  frame: List<Int>,
}

// What a script can refer to in its kernel.
pub data Names { routines: Map<Text, u32> = Map(), regions: Map<Text, u32> = Map() }

pub type Mistake =
  | bad_statement
  | bad_name(Text)
  | bad_value(Text)
  | unknown_label(Text)
  | repeated_label(Text)
  | unknown_routine(Text)
  | unknown_region(Text)
  | too_long

pub data BadScript { line: Size, mistake: Mistake }

BadScript is Shown {
  fn text(self) -> Text {
    problem = match @mistake {
      :bad_statement => "this isn't a statement, or its words have no spaces between them"
      :bad_name(word) => "{word} can't be a name"
      :bad_value(word) => "{word} is neither a 64-bit number nor a variable that the script sets"
      :unknown_label(word) => "there's no label {word}"
      :repeated_label(word) => "there's already a label {word}"
      :unknown_routine(word) => "no routine called {word} has been added yet"
      :unknown_region(word) => "no region called {word} has been added yet"
      :too_long => "a script can't have over 2^32 statements, variables or constants"
    }

    "line {@line}: {problem}"
  }
}

// A variable with one of these names would make a statement ambiguous.
const keywords: List<Text> = ["call", "free", "load", "store"]

data Statement { line: Size, words: List<Str> }

type Compiler {
  variables: Map<Text, Slot> = Map(),
  constants: Map<Int, Slot> = Map(),
  labels: Map<Text, u32> = Map(),
  frame: List<Int> = [],
}

pub fn compile(source: Str, names: Names = Names {}) -> Script fails BadScript {
  var compiler = Compiler {}, statements = List<Statement>()
  compiler.declare_variable("input") catch _ { panic("an empty frame has room for input") }

  // Str.lines doesn't split at a lone carriage return.
  with_line_feeds = source.replace("\r\n", "\n").replace("\r", "\n")
  lines = with_line_feeds.lines()

  // A jump may lead forward, so the names are collected before any statement is compiled.
  for index, text in lines {
    statement = Statement { line: index + 1, words: text.cut('#').0.words().list() }
    {
      if statement.words is [word] and word.strip_suffix(":") is some(label) {
        compiler.declare_label(label, statements.size)
      } else if not statement.words.is_empty() {
        if statement.words is [name, "=", ..] { compiler.declare_variable(name) }
        statements.push(statement)
      }
    } catch mistake {
      fail BadScript { line: index + 1, mistake }
    }
  }

  // The interpreter relies on this, so that it can't run off the end.
  statements.push(Statement { line: max(lines.size, 1), words: ["return", "0"] })

  var code = List<Instruction>()
  for statement in statements {
    code.push(compiler.instruction(statement.words, names) catch mistake {
      fail BadScript { line: statement.line, mistake }
    })
  }

  Script { code, lines: statements.map(statement => statement.line), frame: take compiler.frame }
}

fn Compiler.instruction(edit self, words: [Str], names: Names) -> Instruction fails Mistake {
  match words {
    ["return", value] => :finish(@value(value))
    ["goto", label] => :jump(@label(label))
    ["if", left, test, right, "goto", label] => {
      branch(test, Branch { left: @value(left), right: @value(right), target: @label(label) })
    }
    ["lock", region] => :lock(names.region(region))
    ["unlock", region] => :unlock(names.region(region))
    ["store", region, index, value] => {
      :store(Access { region: names.region(region), index: @value(index), value: @value(value) })
    }
    [to, "=", "load", region, index] => {
      :load(Access { region: names.region(region), index: @value(index), value: @value(to) })
    }
    ["store", region, block, index, value] => {
      :store_block(@block_access(names.region(region), block, index, value))
    }
    [to, "=", "load", region, block, index] => {
      :load_block(@block_access(names.region(region), block, index, to))
    }
    [to, "=", "allocate", region] => :allocate(names.region(region), @value(to))
    ["free", region, block] => :free(names.region(region), @value(block))
    [to, "=", "call", name, input] => {
      routine = names.routines.get(name) else fail :unknown_routine(name)
      :call(Call { to: @value(to), routine, input: @value(input) })
    }
    [to, "=", value] => :set(@value(to), @value(value))
    [to, "=", left, sign, right] => {
      arithmetic(sign, Operands { to: @value(to), left: @value(left), right: @value(right) })
    }
    else => fail :bad_statement
  }
}

fn Compiler.block_access(edit self, region: u32, block: Str, index: Str, value: Str) -> BlockAccess
    fails Mistake {
  BlockAccess { region, block: @value(block), index: @value(index), value: @value(value) }
}

fn Names.region(self, name: Str) -> u32 fails Mistake {
  @regions.get(name) else fail :unknown_region(name)
}

fn arithmetic(sign: Str, operands: Operands) -> Instruction fails Mistake {
  match sign {
    "+" => :add(operands)
    "-" => :subtract(operands)
    "*" => :multiply(operands)
    "/" => :divide(operands)
    "%" => :remainder(operands)
    else => fail :bad_statement
  }
}

fn branch(test: Str, written: Branch) -> Instruction fails Mistake {
  swapped = Branch { ..written, left: written.right, right: written.left }
  match test {
    "==" => :jump_if_equal(written)
    "!=" => :jump_if_unequal(written)
    "<" => :jump_if_less(written)
    "<=" => :jump_if_at_most(written)
    ">" => :jump_if_less(swapped)
    ">=" => :jump_if_at_most(swapped)
    else => fail :bad_statement
  }
}

fn Compiler.declare_variable(edit self, name: Str) fails Mistake {
  if not is_name(name) or keywords.has(name) { fail :bad_name(name) }
  if not @variables.has(name) { @variables[name] = @new_slot(0) }
}

fn Compiler.declare_label(edit self, name: Str, position: Size) fails Mistake {
  if not is_name(name) { fail :bad_name(name) }
  if @labels.has(name) { fail :repeated_label(name) }
  @labels[name] = u32.of(position) else fail :too_long
}

fn Compiler.label(self, name: Str) -> u32 fails Mistake {
  @labels.get(name) else fail :unknown_label(name)
}

// Returns the slot of a variable or a number.
fn Compiler.value(edit self, word: Str) -> Slot fails Mistake {
  if @variables.get(word) is some(slot) { return slot }
  number = word.to_int() else fail :bad_value(word)
  if @constants.get(number) is some(slot) { return slot }
  slot = @new_slot(number)
  @constants[number] = slot
  slot
}

fn Compiler.new_slot(edit self, value: Int) -> Slot fails Mistake {
  slot = u32.of(@frame.size) else fail :too_long
  @frame.push(value)
  slot
}

// A name can't be mistaken for a number, so a script can't overwrite a constant.
pub fn is_name(word: Str) -> Bool {
  word.bytes.first() is some(first)
    and not first.is_digit()
    and word.bytes.all(byte => byte.is_letter() or byte.is_digit() or byte == '_')
}
