// What becomes of a task's blocks when its built-in script fails.
import evict { Failure, Kernel, Settings }
import random

import ./helpers { extended, finish, kernel_with_wheel_and_log, routine }

test "an add-on that makes steering fail doesn't drain the heap" {
  var (kernel, _, _) = kernel_with_wheel_and_log()
  gain = extended(edit kernel, "gain", "return 1", "return 0")
  script = "lock wheel; b = allocate wheel; g = call gain 0; x = input / g; free wheel b; return x"
  steer = routine(edit kernel, "steer", script)
  for task in 1..=300 {
    kernel.start(steer, 8)
    expect finish(edit kernel)
      == ["tick {5 * task}: task {task} failed in steer, line 4: it divided by zero"]
    expect kernel.free_blocks() == 256
  }

  kernel.uninstall(gain)
  kernel.start(steer, 8)
  expect finish(edit kernel) == ["tick 1507: task 301 finished with 8"]
}

test "a block whose number a failed task left in a region stays, with its contents" {
  var (kernel, _, log) = kernel_with_wheel_and_log()
  script = "lock log; b = allocate log; store log b 0 42; store log 0 b; x = 1 / input"
  kernel.start(routine(edit kernel, "record", script), 0)
  expect finish(edit kernel) == ["tick 5: task 1 failed in record, line 5: it divided by zero"]
  expect kernel.word(log, 0) == 1 and kernel.block_word(log, 1, 0) == 42
  expect kernel.free_blocks() == 255
}

// A block that a script has allocated. Word i of it, or of a region, is only ever given block i's
// number.
data Allocated { region: Size, words: List<Int>, is_scratch: Bool = true }

// This knows which blocks have to go and which have to stay, and allows any rule for the rest.
test "a failed task gives back its scratch, and no block that can still be found" (seed: u32) {
  var rng = random.new(seed), kernel = Kernel(Settings { blocks: 4, block_words: 5 })
  regions = List.filled_by(2, i => kernel.add_region("r{i}", [0; 5], time_limit: 20))
  var script = "lock r0; lock r1", blocks = List<Allocated>(), published = Set<Size>()
  for step in 0..1 + rng.below(10) {
    region = rng.below(2)
    if blocks.is_empty() or (blocks.size < 4 and rng.chance(0.3)) {
      script.add("; b = allocate r{region}")
      blocks.push(Allocated { region, words: List.filled(5, 0) })
    } else if rng.chance(0.2) {
      script.add("; unlock r{region}; lock r{region}")
      for edit block in blocks {
        block.is_scratch = block.is_scratch and block.region != region
      }
    } else {
      // One block's number goes to a region or a block, by the script or by something that it
      // calls.
      number = 1 + rng.below(blocks.size)
      into = if rng.chance(0.25) { 0 } else { 1 + rng.below(blocks.size) }
      place = if into == 0 { "r{region}" } else { "r{blocks[into - 1].region} {into}" }
      store = "store {place} {number} {number}"
      way = rng.below(4)
      _ = match way {
        0 | 1 => routine(edit kernel, "step{step}", store)
        2 => extended(edit kernel, "step{step}", "", store)
        else => extended(edit kernel, "step{step}", "", "{store}; x = 1 / 0")
      }

      script.add(if way == 0 { "; {store}" } else { "; x = call step{step} 0" })
      if way == 3 { continue }
      if into == 0 { published.add(number) } else { blocks[into - 1].words[number] = number }
      for i in 0..blocks.size {
        blocks[i].is_scratch = blocks[i].is_scratch and i + 1 == into
      }
    }
  }

  kernel.start(routine(edit kernel, "doomed", "{script}; x = 1 / 0"), 0)
  expect kernel.run(1000).last()?.what is some(:failed(_))

  var kept = Set<Size>(), named = copy published
  for i, block in blocks {
    words = List.filled_by(5, at => kernel.block_word(regions[block.region], i + 1, at))
    if words[0] is none { continue }
    expect not block.is_scratch and words == block.words.map(word => some(word))
    kept.add(i + 1)
    for number in block.words.filter(word => word != 0) { named.add(number) }
  }

  expect kept.has_all(named) and kernel.free_blocks() == 4 - kept.size
}

// Returns which of the wheel's first three blocks are left once these statements end in a fault.
fn kept_after(statements: Str) -> List<Int> {
  var (kernel, wheel, _) = kernel_with_wheel_and_log()
  _ = routine(edit kernel, "make", "lock wheel; b = allocate wheel; return b")
  _ = extended(edit kernel, "fill", "", "store wheel input 7 5")
  _ = extended(edit kernel, "note", "", "lock log; store log 0 5")
  _ = extended(edit kernel, "spoil", "", "store wheel 0 input; free wheel input; x = 1 / 0")
  _ = extended(edit kernel, "renew", "", "free wheel input")
  _ = extended(edit kernel, "grab", "", "b = allocate wheel")
  kernel.start(routine(edit kernel, "doomed", "{statements}; x = 1 / 0"), 0)
  expect kernel.run(100).last()?.what is some(:failed(Failure { fault: :division_by_zero, .. }))
  kept =
    List.filled_by(3, i => i + 1).filter(block => kernel.block_word(wheel, block, 0) is not none)
  expect kernel.free_blocks() == 256 - kept.size
  kept
}

test kept_after {
  "lock wheel; a = allocate wheel; b = allocate wheel"                 => []
  "lock wheel; store wheel 0 1; a = allocate wheel; store wheel a 0 a" => []
  "lock wheel; a = allocate wheel; lock log; unlock log"               => []
  "lock wheel; a = call make 0"                                        => []
  "lock wheel; a = allocate wheel; x = call fill a"                    => []
  "lock wheel; a = allocate wheel; x = call spoil a"                   => []
  "lock wheel; a = allocate wheel; x = call grab 0"                    => [2]
  "lock wheel; a = allocate wheel; x = call renew a; x = call grab 0"  => [1]
  "lock wheel; a = allocate wheel; free wheel a; x = call grab 0"      => [1]
  "lock wheel; a = allocate wheel; b = allocate wheel; store wheel b 0 5" => [1]
  "lock wheel; a = allocate wheel; x = a + 100; store wheel 0 x"       => [1]
  "lock wheel; a = allocate wheel; x = call note 0"                    => [1]
  "lock wheel; a = allocate wheel; unlock wheel; lock wheel"           => [1]
  "a = call make 0; lock wheel"                                        => [1]
}
