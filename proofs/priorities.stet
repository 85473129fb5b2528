// Terms and lemmas that only the proofs about priorities use. No rule depends on what they say.
part of evict

proof fn Core.first_has_top_priority(self) {
  require turns_are_right(@tasks, @rounds, @top, @spare_tasks)
  claim every task in @tasks { task.state is :ended or task.priority <= @top }
  claim if @rounds[@top].turns.items().first() is some(index) {
    index < @tasks.size and @tasks[index].priority == @top
  }
}

// Whether nothing has changed but the locks' counts and pauses, and when to check them.
spec fn Core.only_paused(self, before: Core) -> Bool {
  identical(self, Core {
    ..before,
    memory: Memory { ..before.memory, areas: @memory.areas },
    next_check: @next_check,
  })
    and @memory.areas.size == before.memory.areas.size
    and every region, area in @memory.areas {
      was = before.memory.areas[region].lock
      area.lock.holder == was.holder and identical(area.lock.waiters, was.waiters)
    }
}

// Whether the group has each task, but for one, that a member waits for, or that a task of the top
// priority waits for at one of these regions.
spec fn Core.is_boosted_from(self, regions: [u32], group: Set<Size>, except: Size?) -> Bool {
  every waiter, task in @tasks {
    if task.state is :waiting(region)
        and (group.has(waiter) or (task.priority == @top and regions.has(region)))
        and region < @memory.areas.size
        and @memory.areas[region].lock.holder is some(holder) {
      except == holder or is_top_or_in(@tasks, @top, group, holder)
    }
  }
}

spec data Look { tasks: List<Task>, areas: List<Area> }

// Whether the pauses are right for the waits that there were at the last look, and the waits for
// tasks below the top priority are still the same.
spec fn still_holds(look: Look, tasks: [Task], areas: [Area], top: Int) -> Bool {
  (every index: Size {
    low_wait(tasks, areas, top, index) == low_wait(look.tasks, look.areas, top, index)
  })
    and every area in areas {
      if area.lock.has_waiter() and area.lock.holder is some(holder) and holder < tasks.size {
        area.lock.is_paused
          == (tasks[holder].priority != top
            and not is_most_urgent(look.tasks, look.areas, top, holder))
      }
    }
}

// If a task is waiting for one that's below the top priority, that holder, and its own priority.
spec fn low_wait(tasks: [Task], areas: [Area], top: Int, index: Size) -> (Size, Priority)? {
  task = try tasks.get(index)
  :waiting(region) = task.state else return none
  holder = try (try areas.get(region)).lock.holder
  if holder < tasks.size and tasks[holder].priority == top { none } else { (holder, task.priority) }
}

// Those waits are all that urgency depends on.
proof fn Core.last_look_is_enough(self) {
  require queues_are_right(@tasks, @memory.areas) and locks_are_recorded(@tasks, @memory.areas)
  require still_holds(@last_look, @tasks, @memory.areas, @top)
  claim pauses_are_right(@tasks, @memory.areas, @top)

  look = @last_look
  prove every group: Set<Size> {
    passes_urgency(@tasks, @memory.areas, @top, group)
      == passes_urgency(look.tasks, look.areas, @top, group)
  }

  prove every region, area in @memory.areas {
    if area.lock.queue().first() is some(first)
        and area.lock.holder is some(holder)
        and @tasks[holder].priority != @top {
      low_wait(look.tasks, look.areas, @top, first) is some((was, _)) and was == holder
    }
  } by {
    @first_is_waiting(region)
  }
}

// The part of is_sound that a search among waiters needs.
spec fn Core.can_trace_waits(self) -> Bool {
  queues_are_right(@tasks, @memory.areas)
    and locks_are_recorded(@tasks, @memory.areas)
    and every task in @tasks { task.state is :ended or task.priority <= @top }
}

spec fn Core.is_behind(self, waiter: Size, index: Size) -> Bool {
  waiter < @tasks.size
    and @tasks[waiter].state is :waiting(_)
    and lends_to(@tasks, @memory.areas, waiter, index)
}

// A group that has each task that waits for a member has all that lend to one.
proof fn Core.lenders_are_among(self, members: [Size], index: Size) {
  require locks_are_recorded(@tasks, @memory.areas)

  spec is_closed = every member in members {
    every waiter: Size {
      if waits_on(@tasks, @memory.areas, waiter, member) { members.has(waiter) }
    }
  }

  claim if is_closed and members.has(index) {
    every lender in 0..@tasks.size {
      if lends_to(@tasks, @memory.areas, lender, index) { members.has(lender) }
    }
  }

  // A task outside the group can only be waiting for another that's outside it.
  others = outsiders(members, @tasks.size)
  prove if is_closed { has_its_holders(@tasks, @memory.areas, others) }
}

// The numbers below this count that aren't members.
spec fn outsiders(members: [Size], count: Size) -> List<Size> {
  claim result.size <= count
  claim every task: Size { result.has(task) == (task < count and not members.has(task)) }

  if count == 0 { return [] }
  last: Size = count - 1
  if members.has(last) { outsiders(members, last) } else { outsiders(members, last) + [last] }
}
