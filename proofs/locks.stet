// Terms and lemmas that only the proofs about locks use. No rule depends on what they say.
part of evict

// Whether all that has happened to memory is that some of this task's locks were released.
spec fn Core.only_released(self, before: Core, index: Size) -> Bool {
  identical(@memory, Memory { ..before.memory, areas: @memory.areas })
    and @only_aborted(before)
    and keeps_others_calls(before.tasks, @tasks, index)
    and keeps_others_locks(before.memory.areas, @memory.areas, index)
    and restarted_timers(before.memory.areas, @memory.areas, @now)
    and every region, area in @memory.areas {
      area.pinned_by == before.memory.areas[region].pinned_by
    }
}

spec fn none_is_pinned(regions: [u32], areas: [Area]) -> Bool {
  every region in regions { region < areas.size and areas[region].pinned_by is none }
}

// The first in a lock's queue is a task that's waiting for somebody else.
proof fn Core.first_is_waiting(self, region: Size) {
  require queues_are_right(@tasks, @memory.areas) and region < @memory.areas.size

  spec lock = @memory.areas[region].lock
  claim if lock.queue().first() is some(first) {
    waits_for(@tasks, first, region) and lock.holder is some(holder) and holder != first
  }
}

// Whether each lock that has changed hands has started its timer again.
spec fn restarted_timers(before: [Area], after: [Area], now: Int) -> Bool {
  after.size == before.size and every region, area in after {
    area.lock.holder == before[region].lock.holder or area.lock.contended_since == now
  }
}

// Whether nothing has changed but the time that add-ons have been charged at some locks.
spec fn Core.only_charged(self, before: Core) -> Bool {
  identical(self, Core { ..before, memory: Memory { ..before.memory, areas: @memory.areas } })
    and @memory.areas.size == before.memory.areas.size
    and every region, area in @memory.areas {
      was = before.memory.areas[region]
      identical(area, Area { ..was, lock: area.lock }) and area.lock.only_charged(was.lock)
    }
}

// Whether the next check is soon enough for an add-on that begins now, under this region's lock.
spec fn Core.is_watched_for(self, add_on: Size, region: u32) -> Bool {
  if @memory.areas.get(region) is some(area)
      and area.lock.has_waiter()
      and not area.lock.is_on_hold(add_on) {
    @next_check <= max(area.lock.charged_until, @now) + area.lock.time_left(add_on)
  }
}
