// Terms and lemmas that only the proofs about deadlines use. No rule depends on what they say.
part of evict

spec fn Core.is_real_delay(self, delay: Delay) -> Bool {
  @tasks.get(delay.overdue) is some(late)
    and late.is_overdue
    and late.state is :waiting(first)
    and ends_at(@tasks, @memory.areas, first, delay.last)
    and holds(@memory.areas, delay.task, delay.last)
    and @tasks.get(delay.task) is some(task)
    and task.answers_for(delay.level, delay.last)
    and task.priority <= late.priority
}
