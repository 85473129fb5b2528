// Aborts the add-ons that would go on delaying a task once it's overdue.
part of evict

// An overdue task is waiting for a lock, and another task's add-on, at this level of nesting, is in
// its way. For proofs, this has the lock that the add-on answers for.
data Delay { overdue: Size, last: ProofOnly<u32>, task: Size, level: Size }

fn Core.set_deadline(edit self, index: Size, deadline: Deadline?) {
  proved require @deadlines.is_valid()
  spec was = (old @tasks)[index]
  claim identical(self, Core {
    ..old self,
    tasks: (old @tasks).with_item_at(index, Task {
      ..was,
      due: @tasks[index].due,
      is_overdue: deadline is some(ticks) and ticks <= 0,
    }),
    deadlines: @deadlines,
  })

  claim if deadline is some(ticks) and @now + ticks <= Int.max_value() {
    @tasks[index].due == @now + max(ticks, 0)
  } else {
    @tasks[index].due is none
  }

  claim @deadlines.is_valid()
  claim every key: (Int, Int, Size) {
    @deadlines.has(key)
      == ((old @deadlines).has(key)
        or (not @tasks[index].is_overdue
          and @tasks[index].due == key.0
          and Int(was.id) == key.1
          and index == key.2))
  }

  edit task = @tasks[index]

  // The clock never gets to a deadline that's past its last tick.
  task.due = if deadline is some(ticks) { @now.checked_add(max(ticks, 0)) } else { none }
  task.is_overdue = deadline is some(ticks) and ticks <= 0
  if not task.is_overdue and task.deadline_key(index) is some(key) { _ = @deadlines.put(key, ()) }
}

fn Task.deadline_key(self, index: Size) -> (Int, Int, Size)? { (try @due, Int(@id), index) }

fn Core.next_deadline(self) -> Int { @deadlines.first()?.key.0 else Int.max_value() }

// Has the overdue tasks abort add-ons, with the lowest-numbered first each time. A task that's due
// is only marked as overdue once it's outside any add-on.
fn Core.enforce_deadlines(edit self) {
  proved require @is_sound() and @is_up_to_date() and none_outstays(@tasks, @memory.areas)

  // The clock never runs past a deadline, so no abort comes late.
  proved require every key: (Int, Int, Size) {
    if @deadlines.has(key) { @now <= key.0 }
  }

  claim @is_sound() and @is_up_to_date() and none_outstays(@tasks, @memory.areas)
  claim @no_deadline_is_due() and none_delays_the_overdue(@tasks, @memory.areas, @now)

  loop {
    invariant @is_sound() and @is_up_to_date() and none_outstays(@tasks, @memory.areas)

    key = @deadlines.first()?.key
    if key is some((due, id, index)) and due <= @now {
      if @tasks[index].transactions.is_empty() {
        _ = @deadlines.remove((due, id, index))
        @mark_overdue(index)
      } else if @first_delay() is some(delay) and Int(@tasks[delay.overdue].id) < id {
        @abort_for_deadline(delay.task, delay.level, delay.overdue)
      } else {
        @abort_for_deadline(index, level: 0, overdue: index)
      }
    } else {
      delay = @first_delay() else return
      @abort_for_deadline(delay.task, delay.level, delay.overdue)
    }
  }
}

fn Core.mark_overdue(edit self, index: Size) {
  @tasks[index].is_overdue = true
  if @tasks[index].state is :waiting(region) { @add_overdue_waiter(index, region) }
}

fn Core.add_overdue_waiter(edit self, index: Size, region: u32) {
  @overdue_waiters.get_or_insert(region, Set()).add(index)
}

// An overdue task has no add-on to be aborted, so it only leaves a queue by getting the lock.
fn Core.remove_overdue_waiter(edit self, index: Size, region: u32) {
  claim identical(self, Core { ..old self, overdue_waiters: @overdue_waiters })
  claim every at: u32 {
    every task: Size {
      is_noted(@overdue_waiters, at, task)
        == (is_noted(old @overdue_waiters, at, task) and (at, task) != (region, index))
    }
  }

  edit waiters = @overdue_waiters.get(region) else panic("it was noted as it began to wait")
  waiters.swap_remove(index)
  if waiters.is_empty() { _ = @overdue_waiters.swap_remove(region) }
}

// Returns the delay of the lowest-numbered overdue task that may abort the add-on in its way.
fn Core.first_delay(self) -> Delay? {
  proved require @is_sound()
  claim if result is some(delay) { @is_real_delay(delay) }
  claim if result is none {
    every region: u32 { @is_clear_at(region) }
  }

  var first: Delay? = none, ends = Map<u32, u32>()
  for region, waiters in @overdue_waiters {
    invariant @are_ends(ends) and if first is some(delay) { @is_real_delay(delay) }
    invariant if first is none {
      every done: u32 { _rest.has(done) or @is_clear_at(done) }
    }

    last = @last_lock(region, edit ends)
    task = @memory.areas[last].lock.holder else panic("a lock that's waited for has a holder")
    proof @is_clear_behind(region, last, task)  // For importers.
    level = @answerable(task, last) else continue
    spec earlier = first
    for overdue in waiters {
      invariant if first is some(delay) { @is_real_delay(delay) }
      invariant if first is none {
        earlier is none and every done in waiters {
          _rest.has(done) or @tasks[done].priority < @tasks[task].priority
        }
      }

      waiter = @tasks[overdue]
      if waiter.priority >= @tasks[task].priority
          and (first is not some(other) or Int(waiter.id) < Int(@tasks[other.overdue].id)) {
        first = Delay { overdue, last: proof_only(last), task, level }
        prove first is some(delay) and @is_real_delay(delay)  // For importers.
      }
    }

    prove if first is none { @is_clear_at(region) }  // For importers.
  }

  first
}

fn Core.abort_for_deadline(edit self, index: Size, level: Size, overdue: Size) {
  proved require @is_sound() and @is_up_to_date()
  proved require overdue < @tasks.size
    and index < @tasks.size
    and level < @tasks[index].transactions.size
  proved require @has_grounds(index, level, :overdue_task(@tasks[overdue].id))
  claim @is_sound() and @is_up_to_date() and none_outstays(@tasks, @memory.areas)

  @abort(index, level, :overdue_task(@tasks[overdue].id))

  // That can hand a lock to a call that has no time left, which goes before the next deadline's.
  proof @stalls_are_watched()
  if not @chained.is_empty() { @abort_expired_stalls() }
}
