// A task's record of the blocks that it may have to give back if it fails.
//
// It has those that the task allocated outside any add-on, for as long as the task stores nothing
// outside them. A script can disguise a number, so any such store may have left the block's.
// Whether the task has kept each one's lock is only checked when it fails.

// The block was allocated in this region, at this tick.
pub data Allocation { block: Size, region: u32, at: Int }

pub type Scratch { allocations: Map<Size, Allocation> = Map() }

pub fn Scratch.new() -> Scratch { Scratch {} }

pub fn Scratch.add(edit self, allocation: Allocation) {
  @allocations[allocation.block] = allocation
}

pub fn Scratch.remove(edit self, block: Size) { _ = @allocations.swap_remove(block) }

pub fn Scratch.clear(edit self) { @allocations.clear() }

pub fn Scratch.is_empty(self) -> Bool { @allocations.is_empty() }

// Notes a store that can't be undone, to this block, or with none to a region's own word.
pub inline fn Scratch.note_store(edit self, block: Size?) {
  if @allocations.any((other, _) => other != block) {
    @allocations.retain((other, _) => other == block)
  }
}

pub fn Scratch.newest_first(self) -> List<Allocation> {
  @allocations.values().sorted_by(each => -each.at)
}
