import evict { Allowance, BadIndex, Event, Fault, Kernel, Priority, Reason, Region, Settings }
import random

import ./model { AddOn, Model, Routine }
import ./scripts { Style, add_regions, random_allowance, source, tight_allowance, visible_data }

const routines = 5

// What a comparison draws. Its scripts are all of one style, and its limits are chosen to suit
// that.
data Trial {
  style: Style,
  // Whether tasks have priorities and deadlines.
  is_hurried: Bool = false,
  sets_words: Bool = false,
}

// Scratch scripts need room to allocate, and tangled ones need time for chains to form.
table most_blocks(style: Style) -> Size {
  :scratch => 30
  else     => 6
}

table longest_limit(style: Style) -> Size {
  :tangled => 40
  else     => 15
}

fn any_allowance(edit rng: random.Rng, style: Style) -> Allowance {
  if style is :tangled { tight_allowance(edit rng) } else { random_allowance(edit rng) }
}

// It tends to rise with the number of unfinished tasks, so that holders are often interrupted.
fn any_priority(edit rng: random.Rng, unfinished: Size) -> Priority {
  if rng.chance(0.05) { 255 } else { unfinished / 2 + rng.below(2) }
}

// Sets the same word in both. Some of the indexes are just outside the region.
fn set_any_word(edit rng: random.Rng, edit kernel: Kernel, edit plain: Model, regions: [Region]) {
  at = rng.below(regions.size)
  index = rng.below(scripts.region_words + 2) - 1
  value = rng.below(20) - 5
  if plain.set_word(at, index, value) {
    kernel.set_word(regions[at], index, value)
  } else {
    expect kernel.set_word(regions[at], index, value) fails BadIndex { .. }
  }
}

// Makes the same random calls of the kernel and the model, and compares all that a user can see.
fn compare(seed: Int, trial: Trial) -> List<Event> {
  Trial { style, is_hurried, sets_words } = trial
  var rng = random.new(seed)
  turn = 1 + rng.below(6)
  blocks: Size = 1 + rng.below(most_blocks(style))
  time_limits: List<Size> =
    List.filled_by(scripts.regions, _ => 1 + rng.below(longest_limit(style)))
  reserve: Size = rng.below(3)
  var kernel = Kernel(Settings { turn, blocks, block_words: scripts.block_words, reserve })
  var plain = Model(turn, time_limits, blocks, reserve), history = List<Event>()
  regions = add_regions(edit kernel, time_limits)
  handles = List.filled_by(routines, i => {
    built_in = style.draw(edit rng, i, may_loop: false)
    plain.routines.push(Routine { built_in })
    kernel.add_routine("routine{i}", source(built_in))
  })

  for round in 0..100 {
    i = rng.below(routines)
    match if round < 8 { 0 } else { rng.below(20) } {
      0..=2 => {
        script = style.draw(edit rng, routines, may_loop: true)
        allowance = any_allowance(edit rng, style)
        add_on = AddOn { name: "add_on{round}", script, allowance }
        kernel.install(handles[i], add_on.name, source(script), add_on.allowance)
        plain.routines[i].add_on = plain.add_ons.size
        plain.add_ons.push(add_on)
      }
      3..=6 => {
        kernel.enable(handles[i])
        if plain.routines[i].add_on is some(add_on) { plain.add_ons[add_on].is_disabled = false }
      }
      7 => {
        kernel.uninstall(handles[i])
        plain.routines[i].add_on = none
      }
      else => if plain.turns.size < (if is_hurried { 7 } else { 5 }) {
        input = rng.below(4)
        priority = if is_hurried { any_priority(edit rng, plain.turns.size) } else { 0 }
        deadline = if is_hurried and rng.chance(0.4) { some(rng.below(33) - 3) } else { none }
        kernel.start(handles[i], input, priority, deadline)
        plain.start(i, input, priority, deadline)
      }
    }

    while sets_words and rng.chance(0.7) {
      set_any_word(edit rng, edit kernel, edit plain, regions)
    }

    ticks = rng.below(8)
    events = kernel.run(ticks)
    for _ in 0..ticks { plain.tick() }
    expect events == plain.events.take()
    expect kernel.now == plain.now and kernel.is_idle() == plain.turns.is_empty()
    expect visible_data(kernel, regions, blocks) == plain.visible_data(blocks)
    expect kernel.free_blocks() == plain.free.size
    for at, region in regions {
      expect kernel.holder(region).map(task => Int(task) - 1) == plain.holder(at)
    }

    installed = plain.routines.filter_map(routine => plain.add_ons[try routine.add_on])
    disabled = installed.filter(add_on => add_on.is_disabled).map(add_on => add_on.name)
    expect kernel.disabled_add_ons() == disabled
    history.append(events)
  }

  history
}

test "the kernel agrees with a plain one that has no undo log" (seed: u32) {
  _ = compare(seed, Trial { style: :random })
}

test "they agree on scripts that nest deeply and wait in chains" (seed: u32) {
  _ = compare(seed, Trial { style: :tangled })
}

test "they agree on tasks with priorities and deadlines" (seed: u32) {
  _ = compare(seed, Trial { style: each(:random, :tangled), is_hurried: true })
}

test "they agree when the program sets words" (seed: u32, is_hurried: Bool) {
  _ = compare(seed, Trial { style: each(:random, :tangled), is_hurried, sets_words: true })
}

test "they agree on the blocks that failed tasks give back" (seed: u32, is_hurried: Bool) {
  _ = compare(seed, Trial { style: :scratch, is_hurried })
}

// The reasons that random and tangled scripts can be aborted for, if no task has a deadline.
const reachable: List<Reason> = [
  :fault(:division_by_zero),
  :fault(:not_locked),
  :fault(:out_of_bounds),
  :fault(:bad_block),
  :fault(:out_of_memory),
  :out_of_ticks,
  :undo_log_full,
  :too_many_blocks,
  :hogged_lock("region0"),
  :hogged_lock("region1"),
  :hogged_lock("region2"),
  :blocked_holder("region0"),
  :blocked_holder("region1"),
  :blocked_holder("region2"),
  :caller_aborted,
  :disabled_elsewhere,
  :exhausted_caller(:ticks),
  :exhausted_caller(:changes),
  :exhausted_by_callee,
]

test "those comparisons reach every kind of abort, and a deadlock of built-in scripts" {
  set_time_limit(120s)
  var reasons = List<Reason>(), failures = List<Fault>()
  for seed in 0..100 {
    for event in compare(seed, Trial { style: :random })
        + compare(seed, Trial { style: :tangled }) {
      if event.what is :aborted(abort) { reasons.push_unique(abort.reason) }
      if event.what is :failed(failure) { failures.push_unique(failure.fault) }
    }
  }

  expect reachable.filter(reason => not reasons.has(reason)) == []
  expect reasons.filter(reason => not reachable.has(reason)) == []
  expect failures.has(:deadlock)
}

test "with deadlines, they reach aborts in the overdue task and in others, beside the time limits" {
  set_time_limit(120s)
  var kinds = Set<Text>()
  for seed in 0..50 {
    for event in compare(seed, Trial { style: :tangled, is_hurried: true }) {
      :aborted(abort) = event.what else continue
      match abort.reason {
        :overdue_task(task) => kinds.add(if task == event.task { "own" } else { "in the way" })
        :hogged_lock(_) => kinds.add("hog")
        :blocked_holder(_) => kinds.add("blocked")
        else => {}
      }
    }
  }

  expect kinds.keys().sorted() == ["blocked", "hog", "in the way", "own"]
}
