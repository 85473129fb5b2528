// Enters and leaves routines.
part of evict

type Frame {
  routine: u32,
  script: Size,
  // Where its slots begin in its task's.
  base: Size,
  // Where the locks that it takes begin in its task's record.
  first_lock: Size,
  // The next instruction, or the one that hasn't completed, such as a call.
  position: Size = 0,
  // Where the result of the call that it's making will go.
  result_slot: script.Slot = 0,
}

inline fn Core.call(edit self, index: Size, call: script.Call) {
  proved require @is_sound() and @is_ready(index) and not @tasks[index].frames.is_empty()
  claim @is_sound()
  claim @next_check == old @next_check or @next_check >= @now

  @tasks[index].frame().result_slot = call.to
  proof @is_sound_by_parts()  // For importers.
  @enter(index, call.routine, @tasks[index].slot(call.input))
}

fn Core.enter(edit self, index: Size, routine: u32, input: Int) {
  proved require @is_sound() and @is_ready(index)
  proved require not @tasks[index].frames.is_empty() or @tasks[index].held.is_empty()
  claim @is_sound()
  claim if @next_check != old @next_check {
    @next_check >= @now and not (old @tasks)[index].held.is_empty()
  }

  // An add-on's script only starts inside a transaction of its own, which notes how things stand.
  spec was = (old @tasks)[index]
  claim if @tasks[index].transactions.get(was.transactions.size) is some(begun) {
    @routines[routine].add_on == begun.add_on
      and @tasks[index].frame().script == @add_ons[begun.add_on].script
      and (begun.depth, begun.input, begun.began) == (was.frames.size, input, @now)
      and (begun.undo_mark, begun.ticks_before) == (was.undo.size(), was.ticks_used)
      and begun.words_before == @memory.words
      and begun.held_before == was.held
  } else {
    @tasks[index].frame().script == @routines[routine].built_in
  }

  if @add_on_for(index, routine) is some(add_on) {
    @begin(index, add_on, input)
    @push_frame(index, routine, @add_ons[add_on].script, input)
  } else {
    @push_frame(index, routine, @routines[routine].built_in, input)
  }
}

fn Core.push_frame(edit self, index: Size, routine: u32, script_index: Size, input: Int) {
  edit task = @tasks[index]
  base = task.slots.size
  task.slots.extend(@scripts[script_index].frame)
  task.slots[base + script.input_slot] = input
  task.frames.push(Frame { routine, script: script_index, base, first_lock: task.held.size })
}

fn Core.leave(edit self, index: Size, result: Int) {
  proved require @is_sound() and @is_ready(index)
  claim @is_sound()

  // A transaction only commits when its add-on's own frame returns.
  spec was = (old @tasks)[index]

  // Returning undoes nothing.
  claim @memory.words == old @memory.words
  spec is_add_on = was.transactions.last() is some(last) and last.depth == was.frames.size - 1
  claim identical(
    @tasks[index].transactions,
    was.transactions[..was.transactions.size - Int(is_add_on)],
  )

  depth = @tasks[index].frames.size - 1
  if @tasks[index].transactions.last()?.depth == depth { @commit(index) }
  @unwind(index, depth)
  edit task = @tasks[index]
  if edit task.frames.last() is some(caller) {
    task.slots[caller.base + caller.result_slot] = result
    caller.position += 1
  } else {
    task.state = :ended
    task.scratch.clear()
    @report(index, :finished(result))
  }
}

// An add-on answers for a fault in a built-in script that it called, since it chose the input.
fn Core.handle_fault(edit self, index: Size, fault: Fault) {
  proved require @is_sound() and @is_ready(index)
  claim @is_sound()
  claim if not (old @tasks)[index].transactions.is_empty() { @has_aborted(old self, :fault(fault)) }
  claim @tasks[index].state is :ready | :ended

  nesting = @tasks[index].transactions.size
  if nesting > 0 { return @evict(index, nesting - 1, :fault(fault)) }

  frame = @tasks[index].frame()
  failure = Failure { routine: @routines[frame.routine].name, line: @line_of(frame), fault }
  @report(index, :failed(failure))
  @give_back_scratch(index)
  @unwind(index, 0)
  @tasks[index].state = :ended
}

// Removes the frame at this depth and all that it has called, and releases their locks.
fn Core.unwind(edit self, index: Size, depth: Size) {
  proved require @is_sound() and @is_ready(index)
  proved require every each in @tasks[index].transactions { each.depth < depth }
  spec was = (old @tasks)[index]
  spec first_lock = was.frames[depth].first_lock
  claim @is_sound() and @is_ready(index) and @only_released(old self, index)
  claim @tasks[index].frames == was.frames[..depth]
  claim identical(@tasks[index].transactions, was.transactions)
  claim if none_is_pinned(was.held[first_lock..], (old @memory).areas) {
    @tasks[index].held == was.held[..first_lock]
  }

  claim if depth == 0 { @tasks[index].held.is_empty() }

  edit task = @tasks[index]
  frame = task.frames[depth]
  prove if depth == 0 { frame.first_lock == 0 and was.undo.size() == 0 }
  prove if depth == 0 { none_is_pinned(was.held[first_lock..], (old @memory).areas) }
  task.slots.truncate(frame.base)
  task.frames.truncate(depth)
  @release_from(index, frame.first_lock)
}

fn Core.line_of(self, frame: Frame) -> Size { @scripts[frame.script].lines[frame.position] }
