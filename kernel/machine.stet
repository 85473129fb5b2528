// The interpreter's inner loop. It runs one frame until it needs the kernel or its ticks are spent.
import ./memory { Area, Memory }
import ./script { Call, Instruction }
import ./undo { UndoLog }

pub type Fault = overflow | division_by_zero | not_locked | out_of_bounds | deadlock

Fault is Shown {
  fn text(self) -> Text {
    match self {
      :overflow => "a result didn't fit in 64 bits"
      :division_by_zero => "it divided by zero"
      :not_locked => "it used a region without holding its lock"
      :out_of_bounds => "an index was out of bounds"
      :deadlock => "it would have waited forever for a lock"
    }
  }
}

// Why the interpreter stopped.
pub type Trap =
  | out_of_ticks
  | log_full
  | fault(Fault)
  | lock(u32)
  | unlock(u32)
  | call(Call)
  | finish(Int)

// Unless the ticks ran out, position is that of the instruction that trapped, and its tick is
// counted.
pub data Stop { trap: Trap, position: Size, ticks: Size }

// The task that's running, and for how many ticks it may. Outside an add-on, it has no limit on its
// undo log, and logs nothing.
pub data Limits { task: Size, ticks: Size, undo_entries: Int? = none }

pub fn execute(
  code: [Instruction],
  start: Size,
  edit slots: [Int],
  edit memory: Memory,
  edit undo: UndoLog,
  limits: Limits,
) -> Stop {
  var position = start, ticks: Size = 0, trap = Trap.out_of_ticks
  while ticks < limits.ticks {
    ticks += 1
    var next = position + 1
    match code[position] {
      :set(to, from) => slots[to] = slots[from]
      :add(o) => slots[o.to] = slots[o.left].checked_add(slots[o.right]) else {
        trap = :fault(:overflow)
        break
      }
      :subtract(o) => slots[o.to] = slots[o.left].checked_sub(slots[o.right]) else {
        trap = :fault(:overflow)
        break
      }
      :multiply(o) => slots[o.to] = slots[o.left].checked_mul(slots[o.right]) else {
        trap = :fault(:overflow)
        break
      }
      :divide(o) => slots[o.to] = slots[o.left].checked_div(slots[o.right]) else {
        trap = :fault(if slots[o.right] == 0 { :division_by_zero } else { :overflow })
        break
      }
      :remainder(o) => slots[o.to] = remainder(slots[o.left], slots[o.right]) else {
        trap = :fault(:division_by_zero)
        break
      }
      :jump(target) => next = target
      :jump_if_equal(b) => if slots[b.left] == slots[b.right] { next = b.target }
      :jump_if_unequal(b) => if slots[b.left] != slots[b.right] { next = b.target }
      :jump_if_less(b) => if slots[b.left] < slots[b.right] { next = b.target }
      :jump_if_at_most(b) => if slots[b.left] <= slots[b.right] { next = b.target }
      :load(access) => {
        address = address_in(
          memory.areas[access.region],
          slots[access.index],
          limits.task,
        ) catch fault {
          trap = :fault(fault)
          break
        }

        slots[access.value] = memory.words[address]
      }
      :store(access) => {
        address = address_in(
          memory.areas[access.region],
          slots[access.index],
          limits.task,
        ) catch fault {
          trap = :fault(fault)
          break
        }

        value = slots[access.value]
        if not memory.write(access.region, address, value, edit undo, limits.undo_entries) {
          trap = :log_full
          break
        }
      }
      :lock(region) => {
        trap = :lock(region)
        break
      }
      :unlock(region) => {
        trap = :unlock(region)
        break
      }
      :call(call) => {
        trap = :call(call)
        break
      }
      :finish(value) => {
        trap = :finish(slots[value])
        break
      }
    }

    position = next
  }

  Stop { trap, position, ticks }
}

// Even a read needs the lock, or it could see a change that's later undone.
fn address_in(area: Area, index: Int, task: Size) -> Size fails Fault {
  claim succeeds == (area.lock.holder == task and 0 <= index < area.size)
  claim if succeeds { result == area.base + index }

  if area.lock.holder != task { fail :not_locked }
  if not 0 <= index < area.size { fail :out_of_bounds }
  area.base + index
}

fn remainder(left: Int, right: Int) -> Int? {
  claim never panics

  // The processor would overflow on the smallest Int % -1, though the answer fits.
  match right {
    0 => none
    -1 => 0
    else => left % right
  }
}
