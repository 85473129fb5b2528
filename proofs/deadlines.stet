// Terms and lemmas that only the proofs about deadlines use. No rule depends on what they say.
part of evict

spec fn Core.is_real_delay(self, delay: Delay) -> Bool {
  @tasks.get(delay.overdue) is some(late)
    and late.is_overdue
    and late.state is :waiting(first)
    and ends_at(@tasks, @memory.areas, first, delay.last)
    and holds(@memory.areas, delay.task, delay.last)
    and @tasks.get(delay.task) is some(task)
    and task.answers_for(delay.level, delay.last)
    and task.priority <= late.priority
}

// Whether no overdue task that's waiting for this region has an add-on to abort.
spec fn Core.is_clear_at(self, region: u32) -> Bool {
  every index, late in @tasks {
    if late.is_overdue and waits_for(@tasks, index, region) {
      only_higher_blocks(@tasks, @memory.areas, region, late.priority)
    }
  }
}

// That depends only on the task that holds the last lock in the region's chain.
proof fn Core.is_clear_behind(self, region: u32, last: u32, holder: Size) {
  require overdue_are_noted(@tasks, @overdue_waiters) and holder < @tasks.size
  require ends_at(@tasks, @memory.areas, region, last) and holds(@memory.areas, holder, last)

  spec is_spared = every late: Size {
    if is_noted(@overdue_waiters, region, late) and late < @tasks.size {
      @tasks[late].priority < @tasks[holder].priority
    }
  }

  claim if @tasks[holder].transactions.is_empty() or is_spared { @is_clear_at(region) }
}

proof fn Core.delays_are_noted(self) {
  require calls_are_right(@tasks, @add_ons) and overdue_are_noted(@tasks, @overdue_waiters)
  require deadlines_are_right(@tasks, @spare_tasks, @deadlines, @now)
  claim if @deadlines.is_empty() and @overdue_waiters.is_empty() {
    @no_deadline_is_due() and none_delays_the_overdue(@tasks, @memory.areas, @now)
  }
}
