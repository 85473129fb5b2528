// A lemma that only the proofs about running a task use. No rule depends on what it says.
part of evict

// No part of is_sound is about a task's place in its scripts, its variables or its scratch.
proof fn Core.is_sound_after_step(self, before: Core, index: Size) {
  require before.is_sound() and before.is_ready(index) and index < @tasks.size

  spec was = before.tasks[index]
  spec task = @tasks[index]
  spec stepped = Task { ..was, frames: task.frames, slots: task.slots, scratch: task.scratch }

  require identical(self, Core { ..before, tasks: before.tasks.with_item_at(index, stepped) })
  require task.frames.size == was.frames.size
    and every depth, frame in task.frames { frame.first_lock == was.frames[depth].first_lock }

  claim @is_sound()

  prove turns_are_right(@tasks, @rounds, @top, @spare_tasks)
  prove locks_are_right(@tasks, @memory.areas)
  prove calls_are_right(@tasks, @add_ons)
  prove logs_are_right(@tasks, @memory)
  prove blocks_are_right(@tasks, @memory)
  prove can_restore(@tasks, @memory, @committed)
  prove @timers_are_right()
}
