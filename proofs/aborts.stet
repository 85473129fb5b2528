// Terms that only the proofs about a series of aborts use. No rule depends on what they say.
part of evict

// Whether calls have only been ended since then, with nothing committed and no event lost.
spec fn Core.only_aborted(self, before: Core) -> Bool {
  identical(self, Core {
    ..before,
    memory: @memory,
    charged_to: @charged_to,
    add_ons: @add_ons,
    tasks: @tasks,
    watched: @watched,
    has_urgency_changed: @has_urgency_changed,
    overdue_waiters: @overdue_waiters,
    events: @events,
  })
    and @add_ons.size == before.add_ons.size
    and @charged_to.size == before.charged_to.size
    and (every region: u32 {
      if @watched.has(region) { before.watched.has(region) }
    })
    and before.events.is_prefix_of(@events)
    and @memory.words.size == before.memory.words.size
    and @memory.added_with == before.memory.added_with
    and @memory.heap.blocks == before.memory.heap.blocks
    and @memory.heap.block_words == before.memory.heap.block_words
    and @tasks.size == before.tasks.size
    and (every index, task in @tasks {
      was = before.tasks[index]
      task.transactions.size <= was.transactions.size
        and (every level, each in task.transactions { identical(each, was.transactions[level]) })
        and task.id == was.id
        and task.priority == was.priority
        and task.due == was.due
        and task.is_overdue == was.is_overdue
        and task.ticks_used == was.ticks_used
        and (task.state == was.state or task.state is :ready)
    })
    and @memory.areas.size == before.memory.areas.size
    and every region, area in @memory.areas {
      was = before.memory.areas[region].lock
      area.lock.time_limit == was.time_limit
        and (area.lock.contended_since == @now
          or (area.lock.holder == was.holder and area.lock.contended_since == was.contended_since))
    }
}
