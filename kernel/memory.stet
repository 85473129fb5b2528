// Kernel data, which is one list of words that holds the heap and then each region. A region has a
// lock, which covers its own words and the blocks that were allocated in it.
part rules/layout

import ./heap { Heap }
import ./lock { Lock }
import ./undo { UndoLog }

// What the kernel keeps for a region. It has a name of its own because most code needs both this
// and the region's number, as in `area = areas[region]`, and because users know that number as a
// Region.
pub data Area {
  name: Text,
  base: Size,
  size: Size,
  lock: Lock,
  // The first entry for this region in its holder's undo log. While there is one, the lock is
  // pinned: if it were released, a rollback could overwrite another task's work.
  pinned_by: Size? = none,
}

pub data Memory {
  words: List<Int>,
  heap: Heap,
  areas: List<Area> = [],
  // For proofs, the region that each word after the heap was added with.
  added_with: ProofOnly<List<Size>>,
}

pub fn Memory.new(blocks: Size, block_words: Size) -> Memory {
  claim result.is_laid_out()

  pool = Heap(blocks, block_words)
  words = List.filled(pool.total_words(), heap.unused)
  Memory { added_with: proof_only(words.map(_ => 0)), words, heap: pool }
}

pub fn Memory.add_area(edit self, name: Str, contents: [Int], time_limit: Size) {
  proved require @is_laid_out()
  claim @is_laid_out()

  @added_with = proof_only(@added_with + contents.map(_ => @areas.size))
  @areas.push(Area { name, base: @words.size, size: contents.size, lock: Lock(time_limit) })
  @words.extend(contents)
}

// Whether a block is allocated in this region.
pub inline fn Memory.is_allocated(self, region: u32, block: Int) -> Bool {
  @heap.has_block(block) and @words[@heap.header_address(block)] == heap.header_for(region)
}

// Changes a word under a region's lock. With a limit, the change is logged, and if the log is that
// large already, it isn't made and the result is false.
pub inline fn Memory.write(
  edit self,
  region: u32,
  address: Size,
  value: Int,
  edit undo: UndoLog,
  limit: Int?,
) -> Bool {
  claim result == (limit is none or (old undo).size() < (limit else 0))
  claim if result {
    @words == (old @words).with_item_at(address, value)
  } else {
    identical(self, old self) and identical(undo, old undo)
  }

  claim undo.size() == (old undo).size() + Int(result and limit is not none)
  claim if limit is not none {
    undo.agrees_with(@words, old undo, old @words, up_to: (old undo).size())
  }

  max_entries = limit else {
    @words[address] = value
    return true
  }

  entry = undo.size()
  if not undo.write(edit @words, address, value, max_entries) { return false }
  edit area = @areas[region]
  if area.pinned_by is none { area.pinned_by = entry }
  true
}

// Unpins those of a task's locks that were pinned by entries which have left its log.
pub fn Memory.unpin(edit self, held: [u32], undo_size: Size) {
  claim identical(self, Memory { ..old self, areas: @areas }) and @areas.size == old @areas.size
  claim every region, area in @areas {
    was = (old @areas)[region]
    is_freed = held.has(region) and was.pinned_by is some(entry) and entry >= undo_size
    identical(area, Area { ..was, pinned_by: if is_freed { none } else { was.pinned_by } })
  }

  for region in held {
    edit area = @areas[region]
    if area.pinned_by is some(entry) and entry >= undo_size { area.pinned_by = none }
  }
}
