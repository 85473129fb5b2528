// A kernel that runs scripted add-ons inside tasks, and evicts those that misbehave.
//
// This file has the calls that users make. The kernel's clock counts ticks, and each instruction
// takes one.

pub module

part kernel/aborts
part kernel/add_ons
part kernel/blame
part kernel/blocks
part kernel/calls
part kernel/chains
part kernel/core
part kernel/deadlines
part kernel/events
part kernel/locking
part kernel/rules/chains
part kernel/rules/data
part kernel/rules/deadlines
part kernel/rules/reasons
part kernel/rules/tasks
part kernel/rules/time
part kernel/rules/urgency
part kernel/scheduler
part kernel/tasks
part kernel/transactions
part kernel/urgency
part kernel/watchdog
part kernel/words
part proofs/aborts
part proofs/blocks
part proofs/chains
part proofs/deadlines
part proofs/locks
part proofs/priorities
part proofs/soundness

import sorted { SortedMap }

import ./kernel/heap { Heap }
import ./kernel/lock { Lock }
import ./kernel/machine
import ./kernel/memory { Area, Memory }
import ./kernel/scratch { Allocation, Scratch }
import ./kernel/script { Names, Script }
import ./kernel/undo { Entry, UndoLog }

pub type BadScript = script.BadScript
pub type Mistake = script.Mistake
pub type Fault = machine.Fault

pub type Ticks = Size where it >= 1

// A task only gets turns while no task of a higher priority is unfinished.
pub type Priority = Int where 0 <= it <= 255

// The ticks, from a task's start, after which add-ons may no longer delay it. Any number below 0
// acts as 0, so a task may be started late.
pub type Deadline = Int

pub data Settings {
  // How long a task runs before the next one has its turn.
  turn: Ticks = 10,
  // The heap that scripts allocate from has this many blocks, of this many words each.
  blocks: Size = 256,
  block_words: Size = 8,
  // Add-ons have to leave this many blocks free, for built-in scripts. If it's left out, it's an
  // eighth of the heap, rounded down.
  reserve: Size? = none,
}

fn Settings.reserved_blocks(self) -> Size { @reserve else (@blocks / 8) }

// What an add-on may use. The ticks and changes are for each call, and include all that it calls.
pub data Allowance {
  // Instructions. Time spent waiting for a lock or a turn doesn't count.
  ticks: Ticks = 1000,
  // Entries in the undo log. Each store, allocate and free takes one.
  changes: Size = 64,
  // Blocks that it has allocated, in any call since it was installed. So it can't drain the heap by
  // leaking a little each time. A block that an add-on frees still counts until that's committed.
  blocks: Size = 8,
}

// Use a Region or a Routine only with the kernel that it came from.
pub type Region { index: u32 }
pub type Routine { index: u32 }

// Tasks are numbered from 1, in the order in which they were started.
pub type TaskId = distinct Int

// A region's or a routine's name has to be one that a script can spell, and can't be in use.
pub type BadName = misspelled(Text) | taken(Text)

BadName is Shown {
  fn text(self) -> Text {
    match self {
      :misspelled(name) => "{name} isn't made of letters, digits and _, or starts with a digit"
      :taken(name) => "the name {name} is already in use"
    }
  }
}

// An index that's outside a region, which has this many words.
pub data BadIndex { index: Int, size: Size }

BadIndex is Shown {
  fn text(self) -> Text {
    "index {@index} is outside a region of {@size.with_noun("word", "words")}"
  }
}

pub type Kernel {
  core: Core,
  names: Names = Names {},
  last_task: TaskId = 0,
  pub readonly now: Int = 0,
}
  claim @now == @core.now and @names.regions.size == @core.memory.areas.size
  claim @core.is_sound() and @core.is_up_to_date()
  claim @core.turn_is_live()
  // Whenever run returns, no add-on is still in a task's way at the end of a lock's time limit.
  claim @core.has_no_hog() or @now == Int.max_value()
  // Nor is any still blocking a lock's built-in holder, once it has been charged that lock's limit.
  claim none_outstays(@core.tasks, @core.memory.areas)
  // An overdue task isn't inside an add-on, and only a higher-priority task's can be in its way.
  claim @core.no_deadline_is_due()
    and none_delays_the_overdue(@core.tasks, @core.memory.areas, @now)

pub fn Kernel.new(settings: Settings = Settings {}) -> Kernel {
  claim result.core.settings == settings

  Kernel { core: Core(settings) }
}

// Adds some words of kernel data, with a lock that a script has to hold to use them. An add-on may
// keep other tasks waiting for that lock for up to time_limit ticks.
pub fn Kernel.add_region(edit self, name: Str, contents: [Int], time_limit: Ticks) -> Region
    fails BadName {
  claim succeeds == (script.is_name(name) and not (old @names).regions.has(name))
  claim if succeeds {
    area = @core.memory.areas[result.index]
    area.name == name
      and area.lock.time_limit == time_limit
      and @core.committed[area.base..area.base + area.size] == contents
  }

  index = next_index(@names.regions, name)
  @core.memory.add_area(name, contents, time_limit)
  @core.committed = proof_only(@core.committed + contents)
  @names.regions[name] = index
  Region { index }
}

// Adds a routine with its built-in script. That script can only call routines that were added
// before it, so built-in scripts can't recurse.
pub fn Kernel.add_routine(edit self, name: Str, built_in: Str) -> Routine
    fails BadName | script.BadScript {
  index = next_index(@names.routines, name)
  @core.routines.push(RoutineEntry { name, built_in: @add_script(built_in) })
  @names.routines[name] = index
  Routine { index }
}

// Has later calls of a routine run this script, in place of the built-in one or an earlier add-on.
pub fn Kernel.install(
  edit self,
  routine: Routine,
  name: Str,
  source: Str,
  allowance: Allowance = Allowance {},
) fails BadScript {
  require routine.index < @core.routines.size
  claim if succeeds {
    @core.routines[routine.index].add_on is some(at)
      and @core.add_ons.get(at) is some(installed)
      and installed.name == name
      and installed.allowance == allowance
      and not installed.is_disabled
  } else {
    identical(self, old self)
  }

  @core.add_ons.push(AddOn { name, script: @add_script(source), allowance })
  @core.routines[routine.index].add_on = @core.add_ons.size - 1
}

// Has later calls of a routine run its built-in script.
pub fn Kernel.uninstall(edit self, routine: Routine) { @core.routines[routine.index].add_on = none }

// Gives a routine's add-on, if it has one, another chance.
pub fn Kernel.enable(edit self, routine: Routine) {
  if @core.routines[routine.index].add_on is some(add_on) {
    @core.add_ons[add_on].is_disabled = false
  }
}

// Returns the names of the add-ons that are installed but disabled, in the order of their routines.
pub fn Kernel.disabled_add_ons(self) -> List<Text> {
  @core.routines.filter_map(routine => {
    add_on = @core.add_ons[try routine.add_on]
    if add_on.is_disabled { add_on.name } else { none }
  })
}

// Starts a task that calls a routine. It runs during later calls of run. If it's unfinished once
// its deadline's ticks have passed, the add-ons that would delay it further are aborted.
pub fn Kernel.start(
  edit self,
  routine: Routine,
  input: Int,
  priority: Priority = 0,
  deadline: Deadline? = none,
) -> ignorable TaskId {
  require routine.index < @core.routines.size
  claim any task in @core.tasks {
    task.id == result
      and task.state == :new(routine.index, input)
      and task.priority == priority
      and if deadline is some(ticks) and @now + ticks <= Int.max_value() {
        task.due == @now + max(ticks, 0) and task.is_overdue == (ticks <= 0)
      } else {
        task.due is none
      }
  }

  @last_task += 1
  @core.start(@last_task, routine.index, input, priority, deadline)
  @last_task
}

// Runs the tasks until the ticks have passed or all have ended, and returns what happened, in
// order.
pub fn Kernel.run(edit self, ticks: Size) -> List<Event> {
  var left = ticks
  while left > 0 and not @core.round().turns.is_empty() { left -= @core.run_slice(left) }
  @now = @core.now
  @core.events.take()
}

// Whether every task has ended.
pub fn Kernel.is_idle(self) -> Bool {
  claim result == every task in @core.tasks { task.state is :ended }

  // Once every task has ended, no lock is held, and each block is in the pool or in a region.
  claim if result {
    (every area in @core.memory.areas { area.lock.holder is none })
      and every block in 1..=@core.memory.heap.blocks {
        if @core.memory.heap.home(block) is some(region) {
          @core.memory.has_block_in(region, block)
        }
      }
  }

  @core.round().turns.is_empty()
}

// Returns a word of a region, or none if the index is out of bounds. It leaves out any change that
// may still be undone, so it's safe to act on at any time.
pub fn Kernel.word(self, region: Region, index: Int) -> Int? {
  spec place = @core.memory.areas[region.index]
  claim result
    == if 0 <= index < place.size { some(@core.committed[place.base + index]) } else { none }

  area = @core.memory.areas[region.index]
  if not 0 <= index < area.size { return none }
  @core.committed_word(region.index, area.base + index)
}

// Sets a word of a region at once, whoever holds its lock, as for a sensor's reading. It replaces
// what unfinished add-ons have stored there, and no abort undoes it.
pub fn Kernel.set_word(edit self, region: Region, index: Int, value: Int) fails BadIndex {
  spec place = (old @core).memory.areas[region.index]
  claim fails == not 0 <= index < place.size
  claim if fails { identical(self, old self) }

  // It reads back as it was set, and every other word reads as it did.
  claim if succeeds { @word(region, index) == value }
  claim every other: Region {
    every at: Int {
      if other.index < @core.memory.areas.size and (other.index != region.index or at != index) {
        @word(other, at) == (old self).word(other, at)
      }
    }
  }

  claim every other: Region {
    every block: Int {
      every at: Int {
        if other.index < @core.memory.areas.size {
          @block_word(other, block, at) == (old self).block_word(other, block, at)
        }
      }
    }
  }

  // Scripts see the same, and no lock, block, task or event is touched, nor the clock.
  claim if succeeds { @core.has_only_set(old @core, place.base + index, value) }
  claim @now == old @now

  area = @core.memory.areas[region.index]
  if not 0 <= index < area.size { fail BadIndex { index, size: area.size } }
  address = area.base + index
  @core.set_word(region.index, address, value)
  proof @core.has_same_chains(old @core, address, value)
}

// Like word, for a block. It's also none if the block isn't allocated in that region.
pub fn Kernel.block_word(self, region: Region, block: Int, index: Int) -> Int? {
  spec layout = @core.memory.heap
  claim result
    == if layout.has_block(block)
        and @core.committed[layout.header(block)] == heap.header_for(region.index)
        and 0 <= index < layout.block_words {
          @core.committed.get(layout.header(block) + 1 + index)
        } else {
          none
        }

  pool = @core.memory.heap
  if not pool.has_block(block) { return none }
  proof @core.committed_header_is_right(block)
  header = @core.committed_word(region.index, pool.header_address(block))
  if header != heap.header_for(region.index) { return none }
  @core.committed_word(region.index, try pool.word_address(block, index))
}

// How many blocks a built-in script could allocate right now, which includes the reserve.
pub fn Kernel.free_blocks(self) -> Size { @core.memory.heap.free_count() }

// Returns the task that holds a region's lock.
pub fn Kernel.holder(self, region: Region) -> TaskId? {
  @core.tasks[try @core.memory.areas[region.index].lock.holder].id
}

fn Kernel.add_script(edit self, source: Str) -> Size {
  @core.scripts.push(script.compile(source, @names))
  @core.scripts.size - 1
}

fn next_index(names: Map<Text, u32>, name: Str) -> u32 {
  if not script.is_name(name) { fail BadName.misspelled(name) }
  if names.has(name) { fail BadName.taken(name) }
  u32(names.size)
}
