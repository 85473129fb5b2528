// Makes random scripts for a small kernel, in which tasks often get in each other's way.
import evict { Allowance, Kernel, Region }
import random { Rng }

pub const regions = 3
pub const region_words = 2
pub const block_words = 2

// A script has three variables. The first is its input.
pub type Value = variable(Size) | number(Int)

// A word of a region, or of one of its blocks.
pub data Place { region: Size, block: Value?, index: Value }

pub type Statement =
  | add(Size, Value, Value)
  | divide(Size, Value, Value)
  | jump_if_less(Value, Value, Size)
  | lock(Size)
  | unlock(Size)
  | load(Size, Place)
  | store(Place, Value)
  | allocate(Size, Size)
  | free(Size, Value)
  | call(Size, Size, Value)
  | finish(Value)

// Which of random_script, tangled_script and scratch_script draws a script.
pub type Style = random | tangled | scratch

pub fn Style.draw(self, edit rng: Rng, callable: Size, may_loop: Bool) -> List<Statement> {
  match self {
    :random => random_script(edit rng, callable, may_loop)
    :tangled => tangled_script(edit rng, callable, may_loop)
    :scratch => scratch_script(edit rng, callable)
  }
}

// The script may call the routines below callable. It only jumps backward if it may loop.
pub fn random_script(
  edit rng: Rng,
  callable: Size,
  may_loop: Bool,
  only_region: Size? = none,
) -> List<Statement> {
  size = 2 + rng.below(10)
  var region = only_region else rng.below(regions), script = List<Statement>()
  for at in 0..size {
    to = rng.below(3)
    value = if rng.chance(0.5) { Value.variable(rng.below(3)) } else { :number(rng.below(9)) }
    index = if rng.chance(0.03) { value } else { Value.number(rng.below(2)) }
    block = if rng.chance(0.7) { Value.variable(1) } else { :number(1 + rng.below(3)) }
    in_block = script.any(earlier => earlier is :allocate(_, _)) or rng.chance(0.1)
    place = Place { region, block: if in_block and rng.chance(0.5) { block } else { none }, index }
    target = if may_loop { rng.below(size) } else { at + 1 + rng.below(size - at) }
    script.push(match if at == 0 and rng.chance(0.9) { 0 } else { rng.below(20) } {
      0..=3 => {
        region = only_region else rng.below(regions)
        :lock(region)
      }
      4 => :unlock(region)
      5..=6 => :load(to, place)
      7..=10 => :store(place, value)
      11..=12 => :allocate(1, region)
      13 if in_block => :free(region, block)
      14..=16 if callable > 0 => :call(to, rng.below(callable), value)
      17..=18 => :jump_if_less(value, :number(rng.below(9)), target)
      19 => :divide(to, :number(100), value)
      else => :add(to, value, :number(1))
    })
  }

  script + [:finish(:variable(rng.below(3)))]
}

// Like random_script, but it never faults, so calls nest deeply and tasks wait in chains.
pub fn tangled_script(edit rng: Rng, callable: Size, may_loop: Bool) -> List<Statement> {
  var region = rng.below(regions)
  var script: List<Statement> = [:lock(region)]
  for at in 1..2 + rng.below(6) {
    script.push(match rng.below(10) {
      0..=1 => {
        region = rng.below(regions)
        :lock(region)
      }
      2..=3 => :store(Place { region, block: none, index: :number(0) }, :number(rng.below(9)))
      4..=6 if callable > 0 => :call(1, rng.below(callable), :number(0))
      7 if may_loop => :jump_if_less(:number(0), :number(1), rng.below(at + 1))
      else => :add(2, :variable(2), :number(1))
    })
  }

  script + [:finish(:variable(2))]
}

// Like random_script, but it's mostly about blocks, and often divides by zero before it returns.
fn scratch_script(edit rng: Rng, callable: Size) -> List<Statement> {
  var region = rng.below(regions)
  var script: List<Statement> = [:lock(region)]
  for _ in 0..1 + rng.below(7) {
    block = Value.variable(rng.below(2))
    script.append(match rng.below(12) {
      0 => {
        region = rng.below(regions)
        [:lock(region)]
      }
      1 => [:unlock(region), :lock(region)]
      2 => [:store(Place { region, block: none, index: :number(0) }, block)]
      3..=4 => [:store(Place { region, block, index: :number(0) }, :variable(1))]
      5..=6 => [:free(region, block)]
      7..=8 if callable > 0 => [:call(rng.below(3), rng.below(callable), block)]
      else => [:allocate(rng.below(2), region)]
    })
  }

  script + [:divide(2, :number(1), :number(rng.below(2))), :finish(:variable(1))]
}

pub fn random_allowance(edit rng: Rng) -> Allowance {
  Allowance { ticks: 1 + rng.below(80), changes: rng.below(10), blocks: rng.below(4) }
}

// These are small and alike, so a caller often runs out late in its callee's allowance.
pub fn tight_allowance(edit rng: Rng) -> Allowance {
  Allowance { ticks: 8 + rng.below(8), changes: 2 + rng.below(2) }
}

// Each statement has a label on the line above it.
pub fn line_of(position: Size) -> Size { 2 * position + 2 }

pub fn source(script: [Statement]) -> Text {
  var text = ""
  for at, statement in script { text.add("at{at}:\n{statement_text(statement)}\n") }

  // This is never reached, but a script can only read a variable that it sets somewhere.
  text + "v1 = 0\nv2 = 0"
}

fn statement_text(statement: Statement) -> Text {
  match statement {
    :add(to, left, right) => "{name(to)} = {word(left)} + {word(right)}"
    :divide(to, left, right) => "{name(to)} = {word(left)} / {word(right)}"
    :jump_if_less(left, right, target) => "if {word(left)} < {word(right)} goto at{target}"
    :lock(region) => "lock region{region}"
    :unlock(region) => "unlock region{region}"
    :load(to, place) => "{name(to)} = load {place_text(place)}"
    :store(place, value) => "store {place_text(place)} {word(value)}"
    :allocate(to, region) => "{name(to)} = allocate region{region}"
    :free(region, block) => "free region{region} {word(block)}"
    :call(to, routine, input) => "{name(to)} = call routine{routine} {word(input)}"
    :finish(value) => "return {word(value)}"
  }
}

fn name(variable: Size) -> Text {
  if variable == 0 { "input" } else { "v{variable}" }
}

fn word(value: Value) -> Text {
  match value {
    :variable(variable) => name(variable)
    :number(number) => "{number}"
  }
}

fn place_text(place: Place) -> Text {
  block = place.block.map(value => word(value)) else ""
  "region{place.region} {block} {word(place.index)}"
}

// Every word starts as 1.
pub fn add_regions(edit kernel: Kernel, time_limits: [Size]) -> List<Region> {
  List.filled_by(regions, i => {
    kernel.add_region("region{i}", List.filled(region_words, 1), time_limits[i])
  })
}

// All the data that a user can see: each region's words, and then those of each block in it.
pub fn visible_data(kernel: Kernel, handles: [Region], blocks: Size) -> List<Int?> {
  var seen = List<Int?>()
  for region in handles {
    for index in 0..region_words { seen.push(kernel.word(region, index)) }
    for block in 1..=blocks {
      for index in 0..block_words { seen.push(kernel.block_word(region, block, index)) }
    }
  }

  seen
}
