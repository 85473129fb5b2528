// Takes and releases locks, and keeps each task's record of those that it holds.
part of evict

fn Core.lock(edit self, index: Size, region: u32) {
  proved require @is_sound() and @is_ready(index)
  claim @is_sound()
  claim @next_check == old @next_check or @next_check > @now

  // A lock's timer starts when the first task begins to wait, and a newcomer can't restart it.
  spec before = (old @memory).areas[region].lock
  claim if waits_for(@tasks, index, region) {
    @memory.areas[region].lock.contended_since
      == if before.has_waiter() { before.contended_since } else { @now }
  }

  holder = @memory.areas[region].lock.holder
  proof @first_is_waiting(region)
  if holder == index {
    @tasks[index].complete_instruction()
  } else if holder is some(other) and @is_lasting_deadlock(index, other) {
    @handle_fault(index, :deadlock)
  } else if @memory.areas[region].lock.acquire(index, @now) {
    @tasks[index].receive_lock(region)
    prove @timers_are_right()
  } else {
    @tasks[index].state = :waiting(region)
    @note_waiters_changed(region)
    @watch(region)
    @watch_chains(index, region)
    if @tasks[index].is_overdue { @add_overdue_waiter(index, region) }
    prove @timers_are_right()
  }
}

fn Task.receive_lock(edit self, region: u32) {
  @state = :ready
  @held.push(region)
  @complete_instruction()
}

// Whether waiting for the holder would complete a cycle that has no add-on in it. A time limit
// breaks any other cycle, at an add-on's expense and not a built-in script's.
fn Core.is_lasting_deadlock(self, index: Size, holder: Size) -> Bool {
  var at = holder
  while @tasks[at].transactions.is_empty() {
    if at == index { return true }
    at = @blocker_of(at) else return false
  }

  false
}

// Returns the task that has the lock that this one is waiting for.
fn Core.blocker_of(self, index: Size) -> Size? {
  :waiting(region) = @tasks[index].state else return none
  @memory.areas[region].lock.holder
}

fn Core.unlock(edit self, index: Size, region: u32) {
  proved require @is_sound() and @is_ready(index)
  claim @is_sound()

  edit task = @tasks[index]
  position = task.held.find_last(region) else return @handle_fault(index, :not_locked)
  task.complete_instruction()

  // A callee can't release a lock that its caller is relying on.
  if position >= task.frame().first_lock and @memory.areas[region].pinned_by is none {
    @release(index, position)
  }
}

// Releases the locks in a task's record from this position on. Those that are pinned stay in the
// record, where they now belong to the caller.
fn Core.release_from(edit self, index: Size, first_lock: Size) {
  proved require @is_sound() and @is_ready(index) and first_lock <= @tasks[index].held.size
  proved require every frame in @tasks[index].frames { frame.first_lock <= first_lock }
  spec was = (old @tasks)[index]
  spec can_release_all = none_is_pinned(was.held[first_lock..], (old @memory).areas)
  claim @is_sound() and @only_released(old self, index)
  claim identical(@tasks[index], Task { ..was, held: @tasks[index].held })
  claim was.held[..first_lock].is_prefix_of(@tasks[index].held)
  claim if can_release_all { @tasks[index].held.size == first_lock }

  for position in reverse first_lock..@tasks[index].held.size {
    // Removing a lock only moves one that has been looked at, so the rest are where they were.
    invariant was.held[..position].is_prefix_of(@tasks[index].held)

    region = @tasks[index].held[position]
    if @memory.areas[region].pinned_by is none { @release(index, position) }
  }
}

// Releases the lock at this position of a task's record, and hands it to its most urgent waiter.
fn Core.release(edit self, index: Size, position: Size) {
  proved require @is_sound() and @is_ready(index) and position < @tasks[index].held.size
  proved require every frame in @tasks[index].frames { frame.first_lock <= position }
  proved require @memory.areas[@tasks[index].held[position]].pinned_by is none
  spec was = (old @tasks)[index]
  claim @is_sound() and @only_released(old self, index)
  claim identical(@tasks[index], Task { ..was, held: @tasks[index].held })
  claim @tasks[index].held.size == was.held.size - 1
  claim was.held[..position].is_prefix_of(@tasks[index].held)

  // The most urgent waiter gets it, and among equals the one that came first.
  spec queue = (old @memory).areas[was.held[position]].lock.queue()
  claim queue.size == 0 or any place, next in queue {
    holds(@memory.areas, next, was.held[position]) and (old self).is_first_most_urgent(queue, place)
  }

  region = @tasks[index].held[position]
  proof @first_has_top_priority()
  place = @most_urgent(@memory.areas[region].lock)
  _ = @tasks[index].held.swap_remove(position)
  if @memory.areas[region].lock.has_waiter() { @note_waiters_changed(region) }
  if @memory.areas[region].lock.release(place, @now) is some(next) {
    @tasks[next].receive_lock(region)
    @unwatch_if_unwanted(region)
    @note_waiters_changed(region)
    if @tasks[next].is_overdue { @remove_overdue_waiter(next, region) }
  }

  // For importers: no task has begun to wait, so there's no new chain.
  prove every at, task in @tasks {
    if task.state is :waiting(_) { identical(task, (old @tasks)[at]) }
  }

  // For importers: either the pauses will be updated, or the waits that they go by are the same.
  prove @has_urgency_changed or every at: Size {
    low_wait(@tasks, @memory.areas, @top, at) == low_wait(old @tasks, (old @memory).areas, @top, at)
  }

  proof @is_sound_by_parts()
}

fn Core.stop_waiting(edit self, index: Size) {
  proved require @is_sound() and index < @tasks.size and not @tasks[index].is_overdue
  claim @is_sound()
  claim identical(@memory, Memory { ..old @memory, areas: @memory.areas })
  claim @only_aborted(old self) and keeps_others_calls(old @tasks, @tasks, index)

  :waiting(region) = @tasks[index].state else return
  @memory.areas[region].lock.stop_waiting(index)
  @tasks[index].state = :ready
  @unwatch_if_unwanted(region)
  @note_waiters_changed(region)
}
