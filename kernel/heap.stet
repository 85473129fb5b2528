// A pool of equal blocks at the start of kernel data. They're numbered from 1, so that a script can
// use 0 for no block.
//
// A block is a header and then its contents. The header names the region that the block belongs to,
// whose lock covers it. It's an ordinary word, so the undo log restores it like any other.

// The header of a block that's in no region.
pub const unused = 0

pub fn header_for(region: u32) -> Int { Int(region) + 1 }

pub type Heap {
  pub readonly blocks: Size,
  pub readonly block_words: Size,
  // The last of these is the next to be used.
  free: List<Size>,
}

pub fn Heap.new(blocks: Size, block_words: Size) -> Heap {
  Heap { blocks, block_words, free: List.filled_by(blocks, i => blocks - i) }
}

pub fn Heap.total_words(self) -> Size { @blocks * (@block_words + 1) }

pub fn Heap.has_block(self, block: Int) -> Bool { 1 <= block <= @blocks }

pub fn Heap.header_address(self, block: Int) -> Size { (block - 1) * (@block_words + 1) }

pub fn Heap.word_address(self, block: Int, index: Int) -> Size? {
  if 0 <= index < @block_words { @header_address(block) + 1 + index } else { none }
}

pub fn Heap.free_count(self) -> Size { @free.size }

pub fn Heap.next_free(self) -> Size? { @free.last() }

// Takes the block that next_free returned, and fills it with zeros. That needn't be logged, since
// nobody can read a free block.
pub fn Heap.take_next(edit self, edit words: [Int]) {
  block = @free.pop() else panic("next_free returned a block")
  first = @header_address(block) + 1
  words[first..first + @block_words].fill(0)
}

pub fn Heap.give_back(edit self, block: Size) { @free.push(block) }
