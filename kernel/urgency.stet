// A task is as urgent as the highest priority among itself and all the tasks that wait for it.
part of evict

// Returns the place in a lock's queue of the first of its most urgent waiters, or 0 if it has none.
fn Core.most_urgent(self, lock: Lock) -> Size {
  var best: Size = 0, highest = 0
  for place, waiter in lock.waiters {
    urgency = @urgency(waiter)

    // Nobody can beat this one, so there's no search while all tasks have the same priority.
    if urgency == @top { return place }
    if urgency > highest {
      best = place
      highest = urgency
    }
  }

  best
}

// The task mustn't be in a cycle of waits. None is whose lock is being released.
fn Core.urgency(self, index: Size) -> Priority {
  var at = index, highest = @tasks[index].priority, behind = List<Size>()
  while highest < @top {
    for region in @tasks[at].held {
      for waiter in @memory.areas[region].lock.waiters { behind.push(waiter) }
    }

    at = behind.pop() else break
    highest = max(highest, @tasks[at].priority)
  }

  highest
}
