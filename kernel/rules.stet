// What's true of a kernel between any two instructions. Each helper that needs it has it as a
// `proved require`, and claims it again. None of this file is compiled.
part of evict

spec fn Core.is_sound(self) -> Bool {
  turns_are_right(@tasks, @turns.items(), @spare_tasks)
    and queues_are_right(@tasks, @memory.areas)
    and every task in @tasks { task.stack_is_right() }
}

spec fn Core.is_ready(self, index: Int) -> Bool {
  0 <= index < @tasks.size and @tasks[index].state is :ready
}

// No task drops out of the turns, and a place is only reused once its task has ended.
spec fn turns_are_right(tasks: [Task], turns: [Size], spare: [Size]) -> Bool {
  (every index: Size {
    turns.count_of(index) + spare.count_of(index) == Int(index < tasks.size)
  }) and every index in spare { index < tasks.size and tasks[index].state is :ended }
}

// A task is in a lock's queue, once, exactly when it's waiting for another task to release it.
spec fn queues_are_right(tasks: [Task], areas: [Area]) -> Bool {
  (every region, area in areas {
    every index: Size {
      area.lock.times_queued(index) == Int(waits_for(tasks, index, region))
    }
  })
    and every index, task in tasks {
      if task.state is :waiting(region) {
        region < areas.size and areas[region].lock.holder is some(holder) and holder != index
      }
    }
}

spec fn waits_for(tasks: [Task], index: Int, region: Int) -> Bool {
  0 <= index < tasks.size and tasks[index].state is :waiting(wanted) and wanted == region
}

// Each of a task's add-ons has a frame, above those of the add-ons that called it.
spec fn Task.stack_is_right(self) -> Bool {
  (if @state is :ended | :new(_, _) { @frames.is_empty() })
    and (every each in @transactions { each.depth < @frames.size })
    and every inner in 0..@transactions.size {
      every outer in 0..inner { @transactions[outer].depth < @transactions[inner].depth }
    }
}
