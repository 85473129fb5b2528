// The interpreter's inner loop. It runs one frame until it needs the kernel or its slice is over.
import ./memory { Area, Memory, only_stored }
import ./scratch { Scratch }
import ./script { Call, Instruction, Slot }
import ./undo { UndoLog }

pub type Fault =
  | overflow
  | division_by_zero
  | not_locked
  | out_of_bounds
  | bad_block
  | out_of_memory
  | deadlock

Fault is Shown {
  fn text(self) -> Text {
    match self {
      :overflow => "a result didn't fit in 64 bits"
      :division_by_zero => "it divided by zero"
      :not_locked => "it used a region without holding its lock"
      :out_of_bounds => "an index was out of bounds"
      :bad_block => "it used a block that isn't allocated in that region"
      :out_of_memory => "the heap had no free block"
      :deadlock => "it would have waited forever for a lock"
    }
  }
}

// Why the interpreter stopped. The end of a slice is nobody's fault, and the kernel decides whether
// an add-on has run out of ticks.
pub type Trap =
  | end_of_slice
  | log_full
  | fault(Fault)
  | allocate(u32, Slot)
  | free(u32, Size)
  | lock(u32)
  | unlock(u32)
  | call(Call)
  | finish(Int)

// Unless the slice just ended, position is that of the instruction that trapped, and its tick is
// counted.
pub data Stop { trap: Trap, position: Size, ticks: Size }

// The task that's running, and for how many ticks it may. Outside an add-on, it has no limit on its
// undo log, and logs nothing.
pub data Limits { task: Size, ticks: Size, undo_entries: Int? = none }

pub fn Limits.is_outside_add_ons(self) -> Bool { @undo_entries is none }

// A value for one of a region's own words, or for a word of this block.
data Store { region: u32, block: Size? = none, address: Size, value: Int }

pub fn execute(
  code: [Instruction],
  start: Size,
  edit slots: [Int],
  edit memory: Memory,
  edit undo: UndoLog,
  edit scratch: Scratch,
  limits: Limits,
) -> Stop {
  proved require memory.is_laid_out() and memory.pins_are_within(limits.task, undo)
  claim only_stored(old memory, old undo, memory, undo, limits.task)
  claim undo.size() <= max((old undo).size(), limits.undo_entries else 0)
  claim if result.trap is :log_full { limits.undo_entries is some(limit) and undo.size() >= limit }
  claim result.ticks <= limits.ticks
  claim if result.trap is :allocate(region, _) | :free(region, _) {
    region < memory.areas.size and memory.areas[region].lock.holder == limits.task
  }

  claim if result.trap is :free(region, block) { memory.has_block_in(region, block) }

  // Inside an add-on, it changes nothing that it can't undo.
  claim if limits.undo_entries is not none {
    undo.agrees_with(memory.words, old undo, (old memory).words, up_to: (old undo).size())
  }

  var position = start, ticks: Size = 0
  task = limits.task
  while ticks < limits.ticks {
    invariant only_stored(old memory, old undo, memory, undo, task)
    invariant if limits.undo_entries is not none {
      undo.agrees_with(memory.words, old undo, (old memory).words, up_to: (old undo).size())
    }

    ticks += 1
    var next = position + 1
    {
      match code[position] {
        :set(to, from) => slots[to] = slots[from]
        :add(o) => slots[o.to] = fitting(slots[o.left].checked_add(slots[o.right]))
        :subtract(o) => slots[o.to] = fitting(slots[o.left].checked_sub(slots[o.right]))
        :multiply(o) => slots[o.to] = fitting(slots[o.left].checked_mul(slots[o.right]))
        :divide(o) => slots[o.to] = quotient(slots[o.left], slots[o.right])
        :remainder(o) => slots[o.to] = remainder(slots[o.left], slots[o.right])
        :jump(target) => next = target
        :jump_if_equal(b) => if slots[b.left] == slots[b.right] { next = b.target }
        :jump_if_unequal(b) => if slots[b.left] != slots[b.right] { next = b.target }
        :jump_if_less(b) => if slots[b.left] < slots[b.right] { next = b.target }
        :jump_if_at_most(b) => if slots[b.left] <= slots[b.right] { next = b.target }
        :load(a) => {
          slots[a.value] = memory.words[address_in(memory.areas[a.region], slots[a.index], task)]
        }
        :store(a) => {
          address = address_in(memory.areas[a.region], slots[a.index], task)
          store = Store { region: a.region, address, value: slots[a.value] }
          store.make(edit memory, edit undo, edit scratch, limits)
        }
        :load_block(a) => {
          address = address_in_block(memory, a.region, slots[a.block], slots[a.index], task)
          slots[a.value] = memory.words[address]
        }
        :store_block(a) => {
          address = address_in_block(memory, a.region, slots[a.block], slots[a.index], task)
          store = Store { region: a.region, block: slots[a.block], address, value: slots[a.value] }
          store.make(edit memory, edit undo, edit scratch, limits)
        }
        :allocate(region, to) => {
          check_locked(memory.areas[region], task)
          return Stop { trap: :allocate(region, to), position, ticks }
        }
        :free(region, block) => {
          check_block(memory, region, slots[block], task)
          return Stop { trap: :free(region, slots[block]), position, ticks }
        }
        :lock(region) => return Stop { trap: :lock(region), position, ticks }
        :unlock(region) => return Stop { trap: :unlock(region), position, ticks }
        :call(call) => return Stop { trap: :call(call), position, ticks }
        :finish(value) => return Stop { trap: :finish(slots[value]), position, ticks }
      }
    } catch problem {
      trap: Trap = match problem {
        Fault(fault) => :fault(fault)
        LogFull(_) => :log_full
      }

      return Stop { trap, position, ticks }
    }

    position = next
  }

  Stop { trap: :end_of_slice, position, ticks }
}

data LogFull {}

inline fn Store.make(
  self,
  edit memory: Memory,
  edit undo: UndoLog,
  edit scratch: Scratch,
  limits: Limits,
) fails LogFull {
  if not memory.write(@region, @address, @value, edit undo, limits.undo_entries) { fail LogFull {} }

  // An add-on's store may yet be undone, so scratch hears of it at the commit.
  if limits.is_outside_add_ons() { scratch.note_store(@block) }
}

// Even a read needs the lock, or it could see a change that's later undone.
fn check_locked(area: Area, task: Size) fails Fault {
  if area.lock.holder != task { fail :not_locked }
}

fn address_in(area: Area, index: Int, task: Size) -> Size fails Fault {
  claim succeeds == (area.lock.holder == task and 0 <= index < area.size)
  claim if succeeds { result == area.base + index }

  check_locked(area, task)
  if not 0 <= index < area.size { fail :out_of_bounds }
  area.base + index
}

inline fn check_block(memory: Memory, region: u32, block: Int, task: Size) fails Fault {
  check_locked(memory.areas[region], task)
  if not memory.is_allocated(region, block) { fail :bad_block }
}

inline fn address_in_block(memory: Memory, region: u32, block: Int, index: Int, task: Size) -> Size
    fails Fault {
  check_block(memory, region, block, task)
  memory.heap.word_address(block, index) else fail :out_of_bounds
}

fn fitting(value: Int?) -> Int fails Fault { value else fail :overflow }

fn quotient(left: Int, right: Int) -> Int fails Fault {
  claim never panics

  if right == 0 { fail :division_by_zero }
  fitting(left.checked_div(right))
}

fn remainder(left: Int, right: Int) -> Int fails Fault {
  claim never panics

  // The processor would overflow on the smallest Int % -1, though the answer fits.
  match right {
    0 => fail :division_by_zero
    -1 => 0
    else => left % right
  }
}
