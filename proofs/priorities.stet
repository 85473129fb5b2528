// Terms and lemmas that only the proofs about priorities use. No rule depends on what they say.
part of evict

proof fn Core.first_has_top_priority(self) {
  require turns_are_right(@tasks, @rounds, @top, @spare_tasks)
  claim every task in @tasks { task.state is :ended or task.priority <= @top }
  claim if @rounds[@top].turns.items().first() is some(index) {
    index < @tasks.size and @tasks[index].priority == @top
  }
}

// Whether nothing has changed but the locks' counts and pauses, and when to check them.
spec fn Core.only_paused(self, before: Core) -> Bool {
  identical(self, Core {
    ..before,
    memory: Memory { ..before.memory, areas: @memory.areas },
    next_check: @next_check,
    has_urgency_changed: @has_urgency_changed,
  })
    and @memory.areas.size == before.memory.areas.size
    and every region, area in @memory.areas {
      was = before.memory.areas[region].lock
      area.lock.holder == was.holder and identical(area.lock.waiters, was.waiters)
    }
}

// Whether the group has each task, but for one, that a member waits for, or that a task of the top
// priority waits for at one of these regions.
spec fn Core.is_boosted_from(self, regions: [Size], group: Set<Size>, except: Size?) -> Bool {
  every waiter, task in @tasks {
    if task.state is :waiting(region)
        and (group.has(waiter) or (task.priority == @top and regions.has(region)))
        and region < @memory.areas.size
        and @memory.areas[region].lock.holder is some(holder) {
      except == holder or is_top_or_in(@tasks, @top, group, holder)
    }
  }
}

// Urgency only depends on who waits for the tasks below the top priority.
proof fn urgency_is_kept(
  tasks: [Task],
  areas: [Area],
  new_tasks: [Task],
  new_areas: [Area],
  top: Int,
) {
  require new_tasks.size == tasks.size
    and every index, task in tasks { new_tasks[index].priority == task.priority }
  require every waiter: Size {
    every holder: Size {
      waits_on(tasks, areas, waiter, holder) == waits_on(new_tasks, new_areas, waiter, holder)
        or (holder < tasks.size and tasks[holder].priority == top)
    }
  }

  claim every index: Size {
    is_most_urgent(tasks, areas, top, index) == is_most_urgent(new_tasks, new_areas, top, index)
  }

  prove every group: Set<Size> {
    passes_urgency(tasks, areas, top, group) == passes_urgency(new_tasks, new_areas, top, group)
  }
}
