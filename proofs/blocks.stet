// Terms and lemmas that only the proofs about blocks use. No rule depends on what they say.
part of evict

spec fn are_in_use(changes: [BlockChange], pool: Heap) -> Bool {
  are_distinct(changes) and every change in changes { pool.home(change.block) is not none }
}

// Whether nothing has changed but the heap's pool, and who is charged for blocks.
spec fn Core.only_recycled(self, before: Core) -> Bool {
  identical(self, Core {
    ..before,
    add_ons: @add_ons,
    charged_to: @charged_to,
    memory: Memory { ..before.memory, heap: @memory.heap },
  })
    and @charged_to.size == before.charged_to.size
    and charged_count(@charged_to) <= charged_count(before.charged_to)
    and @add_ons.size == before.add_ons.size
    and every i, add_on in @add_ons {
      identical(add_on, AddOn { ..before.add_ons[i], blocks_held: add_on.blocks_held })
    }
}

// Whether all that has changed is a block's header, and inside an add-on, that this was logged.
spec fn Core.has_new_header(
  self,
  before: Core,
  index: Size,
  region: u32,
  block: Size,
  header: Int,
) -> Bool {
  require before.is_ready(index) and region < before.memory.areas.size

  address = before.memory.heap.header(block)
  was = before.tasks[index]
  area = before.memory.areas[region]
  is_logged = not was.transactions.is_empty()
  0 <= address < before.memory.words.size
    and @memory.words == before.memory.words.with_item_at(address, header)
    and @tasks.size == before.tasks.size
    and identical(self, Core {
      ..before,
      tasks: before.tasks.with_item_at(index, Task { ..was, undo: @tasks[index].undo }),
      memory: Memory {
        ..before.memory,
        words: @memory.words,
        areas: before.memory.areas.with_item_at(region, Area {
          ..area,
          pinned_by: if is_logged {
            some(area.pinned_by else was.undo.size())
          } else {
            area.pinned_by
          },
        }),
      },
    })
    and @tasks[index].undo.entries
      == if is_logged {
        was.undo.entries + [Entry { address, value: before.memory.words[address] }]
      } else {
        was.undo.entries
      }
}

// No task's log or record mentions a block that's in the pool.
proof fn Core.nobody_has_changed(self, block: Size) {
  require logs_are_right(@tasks, @memory) and blocks_are_right(@tasks, @memory)
  require @memory.heap.is_in_pool(block)
  claim every task in @tasks {
    (every entry in task.undo.entries { @memory.heap.block_at(entry.address) != block })
      and (every change in task.allocated { change.block != block })
      and every change in task.freed { change.block != block }
  }

  claim @memory.words[@memory.heap.header(block)] == heap.unused
}

// A block's committed header can only name the region that it was taken for.
proof fn Core.committed_header_is_right(self, block: Int) {
  require @is_sound() and @memory.heap.has_block(block)

  address = @memory.heap.header(block)
  claim @committed[address] == heap.unused or @memory.names_home(block, @committed[address])

  if @memory.holder_at(address) is some(holder) {
    @tasks[holder].undo.invents_nothing(0, address, @memory.words[address])
  }
}

// No block is both free and charged to an add-on.
proof fn free_ones_are_not_charged(charged_to: [Size?], free: [Size]) {
  require every block in free {
    1 <= block <= charged_to.size and charged_to[block - 1] is none and free.count_of(block) == 1
  }

  decreases free.size
  claim charged_count(charged_to) + free.size <= charged_to.size

  if free.last() is some(block) {
    free_ones_are_not_charged(charged_to.with_item_at(block - 1, some(0)), free[..free.size - 1])
  }
}
