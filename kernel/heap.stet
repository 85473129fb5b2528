// A pool of equal blocks at the start of kernel data. They're numbered from 1, so that a script can
// use 0 for no block.
//
// A block is a header and then its contents. The header names the region that the block belongs to,
// whose lock covers it. It's an ordinary word, so the undo log restores it like any other.

// The header of a block that's in no region.
pub const unused = 0

pub fn header_for(region: u32) -> Int { Int(region) + 1 }

pub type Heap {
  pub readonly blocks: Size,
  pub readonly block_words: Size,
  // The last of these is the next to be used.
  free: List<Size>,
  // For proofs, the region that each block was taken for, until it's given back.
  homes: ProofOnly<SpecMap<Int, u32>> = proof_only(SpecMap<Int, u32>()),
}
  // Every block is either in use or in the pool, once.
  claim every block: Size { @free.count_of(block) == Int(@is_in_pool(block)) }
  claim every block, _ in @homes { 1 <= block <= @blocks }

pub spec fn Heap.home(self, block: Int) -> u32? { @homes.get(block) }

pub spec fn Heap.free_blocks(self) -> [Size] { @free }

pub spec fn Heap.is_in_pool(self, block: Int) -> Bool {
  1 <= block <= @blocks and @home(block) is none
}

// The block that an address is in. Past the end of the heap, that's a number that no block has.
pub spec fn Heap.block_at(self, address: Int) -> Int { block_number(address, @block_words) }

pub spec fn Heap.header(self, block: Int) -> Int { first_address(block, @block_words) }

pub spec fn Heap.is_header(self, address: Int) -> Bool {
  1 <= @block_at(address) <= @blocks and address == @header(@block_at(address))
}

spec fn block_number(address: Int, block_words: Size) -> Int {
  opaque
  address.floor_div(block_words + 1) + 1
}

spec fn first_address(block: Int, block_words: Size) -> Int {
  opaque

  claim block_number(result, block_words) == block
  claim if block >= 1 { result >= 0 }

  (block - 1) * (block_words + 1)
}

pub fn Heap.new(blocks: Size, block_words: Size) -> Heap {
  free: List<Size> = List.filled_by(blocks, i => blocks - i)
  proof counts_down_once(free)
  Heap { blocks, block_words, free }
}

proof fn counts_down_once(numbers: [Size]) {
  require every i, number in numbers { number == numbers.size - i }
  claim every number: Size { numbers.count_of(number) == Int(1 <= number <= numbers.size) }

  if numbers.size > 0 { counts_down_once(numbers[1..]) }
}

pub fn Heap.total_words(self) -> Size {
  claim every address: Size { (address < result) == (@block_at(address) <= @blocks) }
  claim every block in 1..=@blocks { @header(block) < result }

  @blocks * (@block_words + 1)
}

pub fn Heap.has_block(self, block: Int) -> Bool { 1 <= block <= @blocks }

pub fn Heap.header_address(self, block: Int) -> Size {
  claim result == @header(block)

  (block - 1) * (@block_words + 1)
}

pub fn Heap.word_address(self, block: Int, index: Int) -> Size? {
  claim (result is not none) == (0 <= index < @block_words)
  claim if result is some(address) { @block_at(address) == block and address != @header(block) }
  claim if result is some(address) { address == @header(block) + 1 + index }

  if 0 <= index < @block_words { @header_address(block) + 1 + index } else { none }
}

// Returns the block that an address is in, or none if it's past the end of the heap.
pub fn Heap.block_holding(self, address: Size) -> Size? {
  if address < @total_words() { address / (@block_words + 1) + 1 } else { none }
}

pub fn Heap.free_count(self) -> Size { @free.size }

pub fn Heap.next_free(self) -> Size? {
  claim if result is some(block) {
    @is_in_pool(block)
  } else {
    every block in 1..=@blocks { not @is_in_pool(block) }
  }

  @free.last()
}

// Takes the block that next_free returned, and fills it with zeros. That needn't be logged, since
// nobody can read a free block.
pub fn Heap.take_next(edit self, edit words: [Int], region: ProofOnly<u32>) {
  spec taken = (old self).next_free() else 0
  claim @blocks == old @blocks and @block_words == old @block_words
  claim every block: Int {
    @home(block) == if block == taken { some(region) } else { (old self).home(block) }
  }

  claim every at, word in words {
    word == if @block_at(at) == taken and at != @header(taken) { 0 } else { (old words)[at] }
  }

  block = @free.pop() else panic("next_free returned a block")
  @homes = proof_only(@homes.with_entry(block, region))
  first = @header_address(block) + 1
  words[first..first + @block_words].fill(0)
}

pub fn Heap.give_back(edit self, block: Size) {
  proved require @home(block) is not none
  claim @blocks == old @blocks and @block_words == old @block_words
  claim every other: Int {
    @home(other) == if other == block { none } else { (old self).home(other) }
  }

  @free.push(block)
  @homes = proof_only(@homes.without(block))
}
