// Terms and lemmas that only the proofs about chains use. No rule depends on what they say.
part of evict

proof fn ends_with_next(tasks: [Task], areas: [Area], from: u32, next: u32) {
  require links(tasks, areas, from, next)
  claim every last: u32 {
    if ends_at(tasks, areas, next, last) { ends_at(tasks, areas, from, last) }
  }

  prove every path: List<u32> {
    if is_chain(tasks, areas, path) and path.first() == from {
      is_chain(tasks, areas, path[1..])
        and path[1..].first() == next
        and path[1..].last() == path.last()
    }
  }
}

spec fn Core.are_ends(self, ends: Map<u32, u32>) -> Bool {
  every region, last in ends { ends_at(@tasks, @memory.areas, region, last) }
}

spec fn Core.is_real(self, stall: Stall) -> Bool {
  is_in_the_way(@tasks, @memory.areas, stall.region, stall.last, stall.task, stall.level)
    and ends_at(@tasks, @memory.areas, stall.region, stall.last)
    and @tasks[stall.task].transactions[stall.level].add_on == stall.add_on
}

// Whether the list has any stall that there is at this region.
spec fn Core.lists(self, stalls: [Stall], region: u32) -> Bool {
  every path: List<u32> {
    if is_chain(@tasks, @memory.areas, path)
        and path.first() == region
        and path.last() is some(last) {
      every index: Size {
        every level: Size {
          if is_in_the_way(@tasks, @memory.areas, region, last, index, level) {
            any stall in stalls {
              stall.region == region and stall.task == index and stall.level == level
            }
          }
        }
      }
    }
  }
}

proof fn Core.stalls_are_watched(self) {
  require queues_are_right(@tasks, @memory.areas)
  require chains_are_watched(@tasks, @memory.areas, @chained)
  claim if @chained.is_empty() { none_outstays(@tasks, @memory.areas) }
}

// Setting a word leaves every chain, and who answers for its last lock, as it was.
proof fn Core.has_same_chains(self, before: Core, address: Size, value: Int) {
  require @has_only_set(before, address, value)
  require none_outstays(before.tasks, before.memory.areas)
  claim none_outstays(@tasks, @memory.areas)

  prove every from: Int {
    every to: Int {
      links(@tasks, @memory.areas, from, to) == links(before.tasks, before.memory.areas, from, to)
    }
  }

  prove every index, task in @tasks {
    every level: Size {
      every region: u32 {
        if task.answers_for(level, region) {
          before.tasks[index].answers_for(level, region)
            and task.transactions[level].add_on == before.tasks[index].transactions[level].add_on
        }
      }
    }
  }

  prove every first: u32 {
    every last: u32 {
      every index: Size {
        every level: Size {
          if is_in_the_way(@tasks, @memory.areas, first, last, index, level) {
            is_in_the_way(before.tasks, before.memory.areas, first, last, index, level)
          }
        }
      }
    }
  }
}
