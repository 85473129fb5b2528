// Aborts the add-ons that would go on delaying a task once it's overdue.
part of evict

fn Core.set_deadline(edit self, index: Size, deadline: Deadline?) {
  edit task = @tasks[index]

  // The clock never gets to a deadline that's past its last tick.
  task.due = if deadline is some(ticks) { @now.checked_add(ticks) } else { none }
  task.is_overdue = deadline == 0
  if not task.is_overdue and task.deadline_key(index) is some(key) { _ = @deadlines.put(key, ()) }
}

fn Task.deadline_key(self, index: Size) -> (Int, Int, Size)? { (try @due, Int(@id), index) }

fn Core.next_deadline(self) -> Int { @deadlines.first()?.key.0 else Int.max_value() }

// Has the overdue tasks abort add-ons, with the lowest-numbered first each time.
fn Core.enforce_deadlines(edit self) {
  while @deadlines.first()?.key is some(key) and key.0 <= @now {
    _ = @deadlines.remove(key)
    @make_overdue(key.2)
  }
}

fn Core.make_overdue(edit self, index: Size) {
  if not @tasks[index].transactions.is_empty() { @abort_for_deadline(index, 0, overdue: index) }
  @tasks[index].is_overdue = true
}

fn Core.abort_for_deadline(edit self, index: Size, level: Size, overdue: Size) {
  @abort(index, level, :overdue_task(@tasks[overdue].id))

  // That can hand a lock to a call that has no time left, which goes before the next deadline's.
  if not @chained.is_empty() { @abort_overdue_stalls() }
}
