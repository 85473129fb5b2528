// Decides which blocks a task gives back if its built-in script fails.
//
// A block is scratch if nobody else can have learned of it or used it. That takes three things:
// - The task allocated it outside any add-on, and hasn't freed it.
// - It has stored nothing outside the block since. A script can disguise a number, so any such
//   store may have left the block's. An add-on's stores and frees count once they're committed.
// - It has held the block's lock ever since.
import ./heap { Heap }
import ./memory { Area }
import ./undo { UndoLog }

// The block was allocated in this region, at this tick.
pub data Allocation { block: Size, region: u32, at: Int }

// A task's record of the blocks that meet the first two conditions.
pub type Scratch { allocations: Map<Size, Allocation> = Map() }

pub fn Scratch.new() -> Scratch { Scratch {} }

pub fn Scratch.clear(edit self) { @allocations.clear() }

pub fn Scratch.note_allocation(edit self, allocation: Allocation) {
  @allocations[allocation.block] = allocation
}

pub fn Scratch.note_free(edit self, block: Size) { _ = @allocations.swap_remove(block) }

// Notes a store to this block, or with none to a region's own word.
pub inline fn Scratch.note_store(edit self, block: Size?) {
  if @allocations.any((other, _) => other != block) {
    @allocations.retain((other, _) => other == block)
  }
}

// Notes the changes of an outermost add-on that's about to commit. A change to a block's header is
// a free, or an allocation if the header was unused.
pub fn Scratch.note_commit(edit self, log: UndoLog, pool: Heap) {
  if @allocations.is_empty() { return }
  for entry in log.entries {
    block = pool.block_holding(entry.address)
    if block is some(number) and entry.address == pool.header_address(number) {
      if entry.value != heap.unused { @note_free(number) }
    } else {
      @note_store(block)
    }
  }
}

// Returns the scratch blocks, oldest first. The locks are only asked now, since a search of the
// record would slow every release.
pub inline fn Scratch.blocks(self, areas: [Area]) -> List<Allocation> {
  var kept = @allocations.values()
  kept.retain(each => areas[each.region].lock.is_kept_since(each.at))
  kept.sort_by(each => each.at)
  kept
}
