// Ends a call of an add-on that has to go, and starts the built-in script in its place.
part of evict

// Aborts one call of an add-on, and disables the add-on if that was its own doing.
fn Core.evict(edit self, index: Size, level: Size, take reason: Reason) {
  proved require @is_sound() and index < @tasks.size and level < @tasks[index].transactions.size
  proved require @has_grounds(index, level, reason)
  claim @is_sound() and @only_aborted(old self) and @has_aborted(old self, reason)
  claim @is_ready(index) and @tasks[index].transactions.size <= level
  claim every region, area in @memory.areas {
    was = (old @tasks)[index]
    if holds((old @memory).areas, index, region)
        and not was.transactions[level].held_before.has(region) {
      area.lock.contended_since == @now
    }
  }

  // No other add-on is disabled.
  spec culprit = (old @tasks)[index].transactions[level].add_on
  claim every at, each in @add_ons {
    each.is_disabled == ((old @add_ons)[at].is_disabled or (at == culprit and reason.disables()))
  }

  add_on = @tasks[index].transactions[level].add_on
  is_to_blame = reason.disables()
  @abort(index, level, reason)
  if is_to_blame { @disable(add_on) }
}

// Aborts the task's add-on at this level of nesting, along with those that it has called, and
// starts the built-in script in its place.
fn Core.abort(edit self, index: Size, level: Size, take reason: Reason) {
  proved require @is_sound() and index < @tasks.size and level < @tasks[index].transactions.size
  proved require @has_grounds(index, level, reason)

  spec was = (old @tasks)[index]
  spec aborted = was.transactions[level]
  claim @is_sound() and identical(@tasks[index].transactions, was.transactions[..level])
  claim @only_aborted(old self) and keeps_others_calls(old @tasks, @tasks, index)

  // Kernel data is restored exactly, and nothing that was committed is lost.
  claim (old self).is_undone_in(@memory.words, index, level) and @committed == old @committed

  // The task is left with exactly the locks that it had when the add-on began, and waits for none.
  // No other task loses a lock.
  claim every region: u32 {
    holds(@memory.areas, index, region) == aborted.held_before.has(region)
  }

  claim @is_ready(index) and keeps_others_locks((old @memory).areas, @memory.areas, index)
  claim restarted_timers((old @memory).areas, @memory.areas, @now)

  // Each block that it or its callees allocated is back in the pool, and no other block has moved.
  claim has_taken_back((old @memory).heap, @memory.heap, was.allocated[aborted.allocated_mark..])

  // There's an event for it and for each add-on that it had called.
  claim (old @events).is_prefix_of(@events)
  claim @events.size == old @events.size + was.transactions.size - level
  claim @events.last() is some(event)
    and event.what is :aborted(abort)
    and abort.reason == reason
    and abort.add_on == (old @add_ons)[aborted.add_on].name
  claim every at, add_on in @add_ons { add_on.is_disabled == (old @add_ons)[at].is_disabled }

  // The routine's built-in script is about to start in its place, with the call's input.
  claim @tasks[index].frames.size == aborted.depth + 1
  claim @tasks[index].frame().script == @routines[was.frames[aborted.depth].routine].built_in
  claim @tasks[index].frame().position == 0
    and @tasks[index].slot(script.input_slot) == aborted.input

  for inner in reverse level + 1..@tasks[index].transactions.size {
    @report_abort(index, inner, :caller_aborted)
  }

  edit task = @tasks[index]
  transaction = task.transactions[level]
  routine = task.frames[transaction.depth].routine
  @report_abort(index, level, reason)

  // An add-on that isn't disabled may be called again under the same locks.
  if level == 0 { @charge_for_waits(index) }

  // The data has to be restored before its locks are released.
  @stop_waiting(index)
  @roll_back(index, level)
  @unwind(index, transaction.depth)
  @push_frame(index, routine, @routines[routine].built_in, transaction.input)
}
