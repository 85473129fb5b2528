// How turns and urgency pass along chains of waits.
part of evict

// Whether one task is waiting for a lock that another holds.
spec fn waits_on(tasks: [Task], areas: [Area], waiter: Size, holder: Size) -> Bool {
  waiter < tasks.size and tasks[waiter].state is :waiting(region) and holds(areas, holder, region)
}

// Whether a task is the lender, or one that it waits for through any chain. So it's in any group
// that has the lender, and has each task that a member waits for.
spec fn lends_to(tasks: [Task], areas: [Area], lender: Size, index: Size) -> Bool {
  every group: Set<Size> {
    is_closed = every waiter: Size {
      every holder: Size {
        if group.has(waiter) and waits_on(tasks, areas, waiter, holder) { group.has(holder) }
      }
    }

    if is_closed and group.has(lender) { group.has(index) }
  }
}

// Whether the turn belongs to a task of the highest unfinished priority, which is this task or is
// lending it the turn.
spec fn Core.may_run(self, index: Size) -> Bool {
  @turn_is_live()
    and @rounds[@top].turns.items().first() is some(owner)
    and lends_to(@tasks, @memory.areas, owner, index)
}
