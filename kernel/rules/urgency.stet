// How turns and urgency pass along chains of waits.
part of evict

// Whether one task is waiting for a lock that another holds.
spec fn waits_on(tasks: [Task], areas: [Area], waiter: Size, holder: Size) -> Bool {
  waiter < tasks.size and tasks[waiter].state is :waiting(region) and holds(areas, holder, region)
}

// Whether a task is the lender, or one that it waits for through any chain. So it's in any group
// that has the lender, and has each task that a member waits for.
spec fn lends_to(tasks: [Task], areas: [Area], lender: Size, index: Size) -> Bool {
  every group: List<Size> {
    if has_its_holders(tasks, areas, group) and group.has(lender) { group.has(index) }
  }
}

spec fn has_its_holders(tasks: [Task], areas: [Area], group: [Size]) -> Bool {
  every waiter: Size {
    every holder: Size {
      if group.has(waiter) and waits_on(tasks, areas, waiter, holder) { group.has(holder) }
    }
  }
}

// Whether the turn belongs to a task of the highest unfinished priority, which is this task or is
// lending it the turn.
spec fn Core.may_run(self, index: Size) -> Bool {
  @turn_is_live()
    and @rounds[@top].turns.items().first() is some(owner)
    and lends_to(@tasks, @memory.areas, owner, index)
}

// Whether a task's urgency is the top priority. So it has that priority, or is in any group that
// has each lower task that's waited for by a member or by a task of the top priority.
spec fn is_most_urgent(tasks: [Task], areas: [Area], top: Int, index: Size) -> Bool {
  opaque
  every group: Set<Size> {
    if passes_urgency(tasks, areas, top, group) { is_top_or_in(tasks, top, group, index) }
  }
}

spec fn passes_urgency(tasks: [Task], areas: [Area], top: Int, group: Set<Size>) -> Bool {
  every waiter: Size {
    every holder: Size {
      if waits_on(tasks, areas, waiter, holder) and is_top_or_in(tasks, top, group, waiter) {
        is_top_or_in(tasks, top, group, holder)
      }
    }
  }
}

spec fn is_top_or_in(tasks: [Task], top: Int, group: Set<Size>, index: Size) -> Bool {
  group.has(index) or (index < tasks.size and tasks[index].priority == top)
}

// Whether each lock that has a waiter is paused just if its holder is less urgent than the top.
spec fn pauses_are_right(tasks: [Task], areas: [Area], top: Int) -> Bool {
  every area in areas {
    if area.lock.has_waiter() and area.lock.holder is some(holder) {
      area.lock.is_paused == not is_most_urgent(tasks, areas, top, holder)
    }
  }
}

// Whether a task, or one that waits for it through any chain, has this priority.
spec fn Core.has_urgency(self, index: Size, priority: Int) -> Bool {
  any lender, task in @tasks {
    task.priority == priority and lends_to(@tasks, @memory.areas, lender, index)
  }
}

// Whether they all have a lower priority than this.
spec fn Core.is_less_urgent(self, index: Size, priority: Int) -> Bool {
  every lender, task in @tasks {
    if task.state is not :ended and lends_to(@tasks, @memory.areas, lender, index) {
      task.priority < priority
    }
  }
}

// Whether the task at this place in a queue is more urgent than those before it, and no less than
// the rest.
spec fn Core.is_first_most_urgent(self, queue: [Size], place: Int) -> Bool {
  any urgency: Priority { @ranks_first(queue, place, urgency) }
}

spec fn Core.ranks_first(self, queue: [Size], place: Int, urgency: Int) -> Bool {
  0 <= place < queue.size and @has_urgency(queue[place], urgency) and every at, waiter in queue {
    @is_less_urgent(waiter, if at < place { urgency } else { urgency + 1 })
  }
}
