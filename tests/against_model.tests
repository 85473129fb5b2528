import evict { BadIndex, Event, Kernel, Priority, Region, Settings }
import random

import ./model { AddOn, Model, Routine }
import ./scripts {
  add_regions, random_allowance, random_script, scratch_script, source, tangled_script,
  tight_allowance, visible_data,
}

const routines = 5

fn any_script(
  edit rng: random.Rng,
  is_tangled: Bool,
  uses_scratch: Bool,
  callable: Size,
  may_loop: Bool,
) -> List<scripts.Statement> {
  if uses_scratch {
    scratch_script(edit rng, callable)
  } else if is_tangled {
    tangled_script(edit rng, callable, may_loop)
  } else {
    random_script(edit rng, callable, may_loop)
  }
}

// It tends to rise with the number of unfinished tasks, so that holders are often interrupted.
fn any_priority(edit rng: random.Rng, unfinished: Size) -> Priority {
  if rng.chance(0.05) { 255 } else { unfinished / 2 + rng.below(2) }
}

// Sets the same word in both. Some of the indexes are just outside the region.
fn set_any_word(edit rng: random.Rng, edit kernel: Kernel, edit plain: Model, regions: [Region]) {
  at = rng.below(regions.size)
  index = rng.below(scripts.region_words + 2) - 1
  value = rng.below(20) - 5
  if plain.set_word(at, index, value) {
    kernel.set_word(regions[at], index, value)
  } else {
    expect kernel.set_word(regions[at], index, value) fails BadIndex { .. }
  }
}

// Makes the same random calls of the kernel and the model, and compares all that a user can see.
// In a hurried run, tasks have priorities and deadlines.
fn compare(
  seed: Int,
  is_tangled: Bool,
  is_hurried: Bool = false,
  sets_words: Bool = false,
  uses_scratch: Bool = false,
) -> List<Event> {
  var rng = random.new(seed)
  turn = 1 + rng.below(6)
  blocks: Size = 1 + rng.below(if uses_scratch { 30 } else { 6 })
  longest = if is_tangled { 40 } else { 15 }
  time_limits: List<Size> = List.filled_by(scripts.regions, _ => 1 + rng.below(longest))
  reserve: Size = rng.below(3)
  var kernel = Kernel(Settings { turn, blocks, block_words: scripts.block_words, reserve })
  var plain = Model(turn, time_limits, blocks, reserve), history = List<Event>()
  regions = add_regions(edit kernel, time_limits)
  handles = List.filled_by(routines, i => {
    built_in = any_script(edit rng, is_tangled, uses_scratch, i, may_loop: false)
    plain.routines.push(Routine { built_in })
    kernel.add_routine("routine{i}", source(built_in))
  })

  for round in 0..100 {
    i = rng.below(routines)
    match if round < 8 { 0 } else { rng.below(20) } {
      0..=2 => {
        script = any_script(edit rng, is_tangled, uses_scratch, routines, may_loop: true)
        allowance = if is_tangled { tight_allowance(edit rng) } else { random_allowance(edit rng) }
        add_on = AddOn { name: "add_on{round}", script, allowance }
        kernel.install(handles[i], add_on.name, source(script), add_on.allowance)
        plain.routines[i].add_on = plain.add_ons.size
        plain.add_ons.push(add_on)
      }
      3..=6 => {
        kernel.enable(handles[i])
        if plain.routines[i].add_on is some(add_on) { plain.add_ons[add_on].is_disabled = false }
      }
      7 => {
        kernel.uninstall(handles[i])
        plain.routines[i].add_on = none
      }
      else => if plain.turns.size < (if is_hurried { 7 } else { 5 }) {
        input = rng.below(4)
        priority = if is_hurried { any_priority(edit rng, plain.turns.size) } else { 0 }
        deadline = if is_hurried and rng.chance(0.4) { some(rng.below(33) - 3) } else { none }
        kernel.start(handles[i], input, priority, deadline)
        plain.start(i, input, priority, deadline)
      }
    }

    while sets_words and rng.chance(0.7) {
      set_any_word(edit rng, edit kernel, edit plain, regions)
    }

    ticks = rng.below(8)
    events = kernel.run(ticks)
    for _ in 0..ticks { plain.tick() }
    expect events == plain.events.take()
    expect kernel.now == plain.now and kernel.is_idle() == plain.turns.is_empty()
    expect visible_data(kernel, regions, blocks) == plain.visible_data(blocks)
    expect kernel.free_blocks() == plain.free.size
    for at, region in regions {
      expect kernel.holder(region).map(task => Int(task) - 1) == plain.holder(at)
    }

    installed = plain.routines.filter_map(routine => plain.add_ons[try routine.add_on])
    disabled = installed.filter(add_on => add_on.is_disabled).map(add_on => add_on.name)
    expect kernel.disabled_add_ons() == disabled
    history.append(events)
  }

  history
}

test "the kernel agrees with a plain one that has no undo log" (seed: u32) {
  _ = compare(seed, is_tangled: false)
}

test "they agree on scripts that nest deeply and wait in chains" (seed: u32) {
  _ = compare(seed, is_tangled: true)
}

test "they agree on tasks with priorities and deadlines" (seed: u32, is_tangled: Bool) {
  _ = compare(seed, is_tangled, is_hurried: true)
}

test "they agree when the program sets words" (seed: u32, is_tangled: Bool, is_hurried: Bool) {
  _ = compare(seed, is_tangled, is_hurried, sets_words: true)
}

test "they agree on the blocks that failed tasks give back" (seed: u32, is_hurried: Bool) {
  _ = compare(seed, is_tangled: false, is_hurried: is_hurried, uses_scratch: true)
}

test "those comparisons reach every kind of abort" {
  set_time_limit(120s)
  var reasons = Set<Text>()
  for seed in 0..100 {
    for event in compare(seed, is_tangled: false) + compare(seed, is_tangled: true) {
      if event.what is :aborted(abort) { reasons.add("{abort.reason}") }
      if event.what is :failed(failure) and failure.fault is :deadlock { reasons.add("deadlock") }
    }
  }

  // Five faults, three allowances, three locks that are hogged or whose holders are blocked, an
  // aborted caller, a call of a disabled add-on, two allowances that a callee used up, its caller,
  // and a deadlock of built-in scripts.
  expect reasons.size == 20
}

test "with deadlines, they reach aborts in the overdue task and in others, beside the time limits" {
  set_time_limit(120s)
  var kinds = Set<Text>()
  for seed in 0..50 {
    for event in compare(seed, is_tangled: true, is_hurried: true) {
      :aborted(abort) = event.what else continue
      match abort.reason {
        :overdue_task(task) => kinds.add(if task == event.task { "own" } else { "in the way" })
        :hogged_lock(_) => kinds.add("hog")
        :blocked_holder(_) => kinds.add("blocked")
        else => {}
      }
    }
  }

  expect kinds.size == 4
}
