// Terms and lemmas that only the proofs about priorities use. No rule depends on what they say.
part of evict

proof fn Core.first_has_top_priority(self) {
  require turns_are_right(@tasks, @rounds, @top, @spare_tasks)
  claim every task in @tasks { task.state is :ended or task.priority <= @top }
  claim if @rounds[@top].turns.items().first() is some(index) {
    index < @tasks.size and @tasks[index].priority == @top
  }
}
