// Runs each call of an add-on as a transaction, and aborts it if it goes wrong.
//
// Only the outermost add-on in a task commits. When a nested one returns, its changes stay in the
// log and the locks that cover them pass to its caller, so that the caller's abort can still undo
// them.
part of evict

type AddOn {
  name: Text,
  script: Size,
  allowance: Allowance,
  blocks_held: Size = 0,
  is_disabled: Bool = false,
}

// A limit on one of a task's counts. An add-on is bound by its callers' limits as well as its own.
data Quota { own: Int, tightest: Int }

fn quota(own: Int, outer: Quota?) -> Quota {
  Quota { own, tightest: min(own, outer?.tightest else own) }
}

type Transaction {
  add_on: Size,
  // The position of its frame in the task's stack.
  depth: Size,
  // The script can overwrite its input, and the built-in one may still need it.
  input: Int,
  began: Int,
  // The sizes that its task's records had when it began.
  undo_mark: Size,
  allocated_mark: Size,
  freed_mark: Size,
  ticks: Quota,
  changes: Quota,
  // For proofs, what there was when it began: kernel data, and its task's ticks and locks. A word
  // that the program has set since, under one of the task's locks, has the value that was set.
  words_before: ProofOnly<List<Int>>,
  ticks_before: ProofOnly<Int>,
  held_before: ProofOnly<List<u32>>,
}

// Returns the add-on that should handle a task's call, if any should. An add-on that calls its own
// routine gets the built-in script, which also keeps add-ons from recursing. So does any call
// of an overdue task.
fn Core.add_on_for(self, index: Size, routine: u32) -> Size? {
  add_on = try @routines[routine].add_on
  task = @tasks[index]
  is_running = task.transactions.any(outer => task.frames[outer.depth].routine == routine)
  if is_running or task.is_overdue or @add_ons[add_on].is_disabled { none } else { add_on }
}

fn Core.begin(edit self, index: Size, add_on: Size, input: Int) {
  // A disabled add-on is never started.
  proved require if @add_ons.get(add_on) is some(chosen) { not chosen.is_disabled }

  if @tasks[index].transactions.is_empty() { @watch_callers_locks(index, add_on) }
  edit task = @tasks[index]
  allowance = @add_ons[add_on].allowance
  outer = task.transactions.last()
  transaction = Transaction {
    add_on,
    depth: task.frames.size,
    input,
    began: @now,
    undo_mark: task.undo.size(),
    allocated_mark: task.allocated.size,
    freed_mark: task.freed.size,
    ticks: quota(task.ticks_used + allowance.ticks, outer?.ticks),
    changes: quota(task.undo.size() + allowance.changes, outer?.changes),
    words_before: proof_only(@memory.words),
    ticks_before: proof_only(task.ticks_used),
    held_before: proof_only(task.held),
  }

  task.transactions.push(transaction)
}

fn Core.commit(edit self, index: Size) {
  proved require @is_sound() and @is_ready(index)
  claim @is_sound()

  // An add-on that returns has its changes kept, and they're only shown once the outermost one has.
  claim @memory.words == old @memory.words
  claim if (old @tasks)[index].transactions.size > 1 { @committed == old @committed }
  claim if @tasks[index].transactions.is_empty() {
    every address, word in @memory.words {
      if (old @memory).is_locked_by(index, address) { @committed[address] == word }
    }
  }

  claim identical(
    @tasks[index].transactions,
    (old @tasks)[index].transactions[..max((old @tasks)[index].transactions.size - 1, 0)],
  )

  if @tasks[index].transactions.size == 1 { @charge_for_waits(index) }
  edit task = @tasks[index]
  task.transactions.pop()
  if task.transactions.is_empty() {
    task.commit_scratch(@memory.heap)
    task.undo.commit()
    @note_committed(index)
    @memory.unpin(@tasks[index].held, 0)
    @commit_blocks(index)
  }
}

// Sets a word from outside any task. That's committed at once, so no rollback may undo it.
fn Core.set_word(edit self, region: u32, address: Size, value: Int) {
  proved require @is_sound() and region < @memory.areas.size
  proved require 0 <= address - @memory.areas[region].base < @memory.areas[region].size
  claim @is_sound() and @has_only_set(old self, address, value)

  @memory.words[address] = value
  @committed = proof_only(@committed.with_item_at(address, value))
  if @memory.areas[region].lock.holder is some(holder) {
    @tasks[holder].undo.supersede(address, value)
    @tasks[holder].note_set(address, value)
    proof @tasks[holder].undo.keeps_set_word((old @tasks)[holder].undo, address, value)
  }

  prove calls_are_right(@tasks, @add_ons)
  prove logs_are_right(@tasks, @memory)
  prove blocks_are_right(@tasks, @memory)
  prove every one in @tasks { one.keeps_callers_work(@memory.words) }
}

// Aborts one call of an add-on, and disables the add-on if that was its own doing.
fn Core.evict(edit self, index: Size, level: Size, take reason: Reason) {
  proved require @is_sound() and index < @tasks.size and level < @tasks[index].transactions.size
  proved require @has_grounds(index, level, reason)
  claim @is_sound() and @only_aborted(old self) and @has_aborted(old self, reason)
  claim @is_ready(index) and @tasks[index].transactions.size <= level
  claim every region, area in @memory.areas {
    was = (old @tasks)[index]
    if holds((old @memory).areas, index, region)
        and not was.transactions[level].held_before.has(region) {
      area.lock.contended_since == @now
    }
  }

  // No other add-on is disabled.
  spec culprit = (old @tasks)[index].transactions[level].add_on
  claim every at, each in @add_ons {
    each.is_disabled == ((old @add_ons)[at].is_disabled or (at == culprit and reason.disables()))
  }

  add_on = @tasks[index].transactions[level].add_on
  is_to_blame = reason.disables()
  @abort(index, level, reason)
  if is_to_blame { @disable(add_on) }
}

// Aborts an add-on's calls in every task, in order of task number, and lets no more of them start.
fn Core.disable(edit self, add_on: Size) {
  proved require @is_sound()
  claim @is_sound() and @only_aborted(old self)
  claim @add_ons.size == old @add_ons.size and every at, each in @add_ons {
    each.is_disabled == ((old @add_ons)[at].is_disabled or at == add_on)
  }

  // A task that isn't inside this add-on loses no call.
  claim every at, was in old @tasks {
    was.transactions.any(each => each.add_on == add_on)
      or @tasks[at].transactions.size == was.transactions.size
  }

  var inside = List<Size>()
  for priority, round in @rounds {
    invariant every at, task in @tasks {
      if task.priority < priority and task.level_of(add_on) is not none { inside.has(at) }
    }

    for place, index in round.turns {
      invariant every at, task in @tasks {
        if (task.priority < priority or round.turns.items()[..place].has(at))
            and task.level_of(add_on) is not none {
          inside.has(at)
        }
      }

      if @tasks[index].level_of(add_on) is not none { inside.push(index) }
    }
  }

  inside.sort_by(index => Int(@tasks[index].id))
  prove every at, task in @tasks {
    if task.level_of(add_on) is not none { inside.has(at) }
  }

  for done, index in inside {
    // Each task that's still inside the add-on has yet to be visited.
    invariant every at, task in @tasks {
      if task.transactions.any(each => each.add_on == add_on) { inside[done..].has(at) }
    }

    invariant @is_sound() and @only_aborted(old self)

    level = @tasks[index].level_of(add_on) else panic("an abort only ends calls in its own task")
    @abort(index, level, :disabled_elsewhere)
  }

  @add_ons[add_on].is_disabled = true
}

fn Task.level_of(self, add_on: Size) -> Size? {
  @transactions.find_where(each => each.add_on == add_on)
}

// Aborts the task's add-on at this level of nesting, along with those that it has called, and
// starts the built-in script in its place.
fn Core.abort(edit self, index: Size, level: Size, take reason: Reason) {
  proved require @is_sound() and index < @tasks.size and level < @tasks[index].transactions.size
  proved require @has_grounds(index, level, reason)

  spec was = (old @tasks)[index]
  spec aborted = was.transactions[level]
  claim @is_sound() and identical(@tasks[index].transactions, was.transactions[..level])
  claim @only_aborted(old self) and keeps_others_calls(old @tasks, @tasks, index)

  // Kernel data is restored exactly, and nothing that was committed is lost.
  claim (old self).is_undone_in(@memory.words, index, level) and @committed == old @committed

  // The task is left with exactly the locks that it had when the add-on began, and waits for none.
  // No other task loses a lock.
  claim every region: u32 {
    holds(@memory.areas, index, region) == aborted.held_before.has(region)
  }

  claim @is_ready(index) and keeps_others_locks((old @memory).areas, @memory.areas, index)
  claim restarted_timers((old @memory).areas, @memory.areas, @now)

  // Each block that it or its callees allocated is back in the pool, and no other block has moved.
  claim has_taken_back((old @memory).heap, @memory.heap, was.allocated[aborted.allocated_mark..])

  // There's an event for it and for each add-on that it had called.
  claim (old @events).is_prefix_of(@events)
  claim @events.size == old @events.size + was.transactions.size - level
  claim @events.last() is some(event)
    and event.what is :aborted(abort)
    and abort.reason == reason
    and abort.add_on == (old @add_ons)[aborted.add_on].name
  claim every at, add_on in @add_ons { add_on.is_disabled == (old @add_ons)[at].is_disabled }

  // The routine's built-in script is about to start in its place, with the call's input.
  claim @tasks[index].frames.size == aborted.depth + 1
  claim @tasks[index].frame().script == @routines[was.frames[aborted.depth].routine].built_in
  claim @tasks[index].frame().position == 0
    and @tasks[index].slot(script.input_slot) == aborted.input

  for inner in reverse level + 1..@tasks[index].transactions.size {
    @report_abort(index, inner, :caller_aborted)
  }

  edit task = @tasks[index]
  transaction = task.transactions[level]
  routine = task.frames[transaction.depth].routine
  @report_abort(index, level, reason)

  // An add-on that isn't disabled may be called again under the same locks.
  if level == 0 { @charge_for_waits(index) }

  // The data has to be restored before its locks are released.
  @stop_waiting(index)
  @roll_back(index, level)
  @unwind(index, transaction.depth)
  @push_frame(index, routine, @routines[routine].built_in, transaction.input)
}

fn Core.roll_back(edit self, index: Size, level: Size) {
  proved require @is_sound() and @is_ready(index) and level < @tasks[index].transactions.size
  spec was = (old @tasks)[index]
  spec undone = was.transactions[level]
  claim @is_sound() and identical(@tasks[index].transactions, was.transactions[..level])
  claim @only_aborted(old self) and keeps_others_calls(old @tasks, @tasks, index)
  claim @tasks[index].held == was.held and @tasks[index].frames == was.frames
  claim none_is_pinned(was.held[undone.held_before.size..], @memory.areas)
  claim has_taken_back((old @memory).heap, @memory.heap, was.allocated[undone.allocated_mark..])
  claim (old self).is_undone_in(@memory.words, index, level) by {
    was.undo.was_unchanged((old @memory).words, undone.undo_mark)
  }

  edit task = @tasks[index]
  transaction = task.transactions[level]
  task.undo.roll_back(edit @memory.words, transaction.undo_mark)
  @memory.unpin(task.held, transaction.undo_mark)
  task.transactions.truncate(level)
  @roll_back_blocks(index, transaction)
  spec before = old @memory
  prove @tasks[index].undo.entries == was.undo.entries[..undone.undo_mark]
  prove every block in 1..=before.heap.blocks {
    if @memory.heap.home(block) != before.heap.home(block) {
      @memory.words[before.heap.header(block)] == heap.unused
        and before.is_locked_by(index, before.heap.header(block))
        and every entry in @tasks[index].undo.entries {
          before.heap.block_at(entry.address) != block
        }
    }
  }

  prove every one in @tasks {
    every entry in one.undo.entries {
      @memory.region_at(entry.address) == before.region_at(entry.address)
    }
  }

  prove every at, one in @tasks { one.log_is_right(at, @memory) }
  prove @memory.is_laid_out()
  prove locks_are_right(@tasks, @memory.areas)
  prove calls_are_right(@tasks, @add_ons)
  prove logs_are_right(@tasks, @memory)
  prove no_block_is_lost(@tasks, @memory)
  prove every one in @tasks { one.misses_no_allocation(@memory) }
  prove every one in @tasks { one.allocated_is_right(@memory.heap) }
  prove every one in @tasks { one.freed_is_right(@memory) }
  prove logs_lead_to(@committed, @tasks, @memory)
  prove every one in @tasks { one.keeps_callers_work(@memory.words) }
  prove @timers_are_right()
}

fn Core.abort_for_full_log(edit self, index: Size) {
  proved require @is_sound()
  proved require index < @tasks.size and @tasks[index].log_is_full()
  claim @is_sound()
  claim @has_aborted(old self, :undo_log_full)
    or @has_aborted(old self, :exhausted_caller(:changes))

  @evict_spender(index, :changes)
}

fn Core.abort_if_out_of_ticks(edit self, index: Size) {
  proved require @is_sound()
  claim @is_sound()
  claim every each in @tasks[index].transactions { @tasks[index].ticks_used < each.ticks.own }
  claim identical(self, old self)
    or @has_aborted(old self, :out_of_ticks)
    or @has_aborted(old self, :exhausted_caller(:ticks))

  if @tasks[index].ticks_left() == 0 { @evict_spender(index, :ticks) }
}

// Evicts the innermost add-on that has run out of something, since undoing it may give its callers
// enough. But if one of its callees has used most of its own allowance, that one goes instead.
fn Core.evict_spender(edit self, index: Size, resource: Resource) {
  proved require @is_sound() and index < @tasks.size
  claim @is_sound()
  claim @has_aborted(old self, if resource is :ticks { :out_of_ticks } else { :undo_log_full })
    or @has_aborted(old self, :exhausted_caller(resource))
  claim if resource is :ticks {
    every each in @tasks[index].transactions { @tasks[index].ticks_used < each.ticks.own }
  }

  task = @tasks[index]
  spent = task.transactions.find_last_where(each => task.has_run_out(each, resource))
    else panic("the tightest quota is some add-on's own")
  heavy = task.transactions.find_last_where(each => @has_used_most(task, each, resource))
  level = max(spent, heavy else spent)
  is_blamed_for_caller =
    heavy == level and task.transactions[..level].any(each => task.has_run_out(each, resource))

  reason: Reason = match resource {
    _ if level > spent => :exhausted_caller(resource)
    :ticks => :out_of_ticks
    :changes => :undo_log_full
  }

  @evict(index, level, reason)
  if is_blamed_for_caller { @abort_exhausted_callers(index) }
}

// Aborts the add-ons that have no ticks left, once their callee has taken the blame.
fn Core.abort_exhausted_callers(edit self, index: Size) {
  proved require @is_sound() and index < @tasks.size
  claim @is_sound() and @only_aborted(old self)
  claim every each in @tasks[index].transactions { @tasks[index].ticks_used < each.ticks.own }

  for level in reverse 0..@tasks[index].transactions.size {
    invariant @is_sound() and @only_aborted(old self)

    task = @tasks[index]
    if task.has_run_out(task.transactions[level], :ticks) {
      @abort(index, level, :exhausted_by_callee)
    }
  }
}

// What's left of an add-on's own allowance, in this call.
fn Task.left(self, call: Transaction, resource: Resource) -> Int {
  match resource {
    :ticks => call.ticks.own - @ticks_used
    :changes => call.changes.own - @undo.size()
  }
}

fn Task.has_run_out(self, call: Transaction, resource: Resource) -> Bool {
  @left(call, resource) <= 0
}

// Whether an add-on has used more than half of its own allowance, in this call.
fn Core.has_used_most(self, task: Task, call: Transaction, resource: Resource) -> Bool {
  allowance = @add_ons[call.add_on].allowance
  2 * task.left(call, resource)
    < if resource is :ticks { allowance.ticks } else { allowance.changes }
}

// Returns none if the task isn't inside an add-on.
fn Task.ticks_left(self) -> Int? { (try @transactions.last()).ticks.tightest - @ticks_used }

// The size that the task's undo log may reach, or none if it isn't inside an add-on.
fn Task.undo_limit(self) -> Int? { (try @transactions.last()).changes.tightest }
