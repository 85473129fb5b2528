// The interpreter's inner loop. It runs one frame until it needs the kernel or its ticks are spent.
import ./script { Call, Instruction }

pub type Fault = overflow | division_by_zero

Fault is Shown {
  fn text(self) -> Text {
    match self {
      :overflow => "a result didn't fit in 64 bits"
      :division_by_zero => "it divided by zero"
    }
  }
}

// Why the interpreter stopped.
pub type Trap = out_of_ticks | fault(Fault) | call(Call) | finish(Int)

// Unless the ticks ran out, position is that of the instruction that trapped, and its tick is
// counted.
pub data Stop { trap: Trap, position: Size, ticks: Size }

pub fn execute(code: [Instruction], start: Size, edit slots: [Int], budget: Size) -> Stop {
  var position = start, ticks: Size = 0, trap = Trap.out_of_ticks
  while ticks < budget {
    ticks += 1
    var next = position + 1
    match code[position] {
      :set(to, from) => slots[to] = slots[from]
      :add(o) => slots[o.to] = slots[o.left].checked_add(slots[o.right]) else {
        trap = :fault(:overflow)
        break
      }
      :subtract(o) => slots[o.to] = slots[o.left].checked_sub(slots[o.right]) else {
        trap = :fault(:overflow)
        break
      }
      :multiply(o) => slots[o.to] = slots[o.left].checked_mul(slots[o.right]) else {
        trap = :fault(:overflow)
        break
      }
      :divide(o) => slots[o.to] = slots[o.left].checked_div(slots[o.right]) else {
        trap = :fault(if slots[o.right] == 0 { :division_by_zero } else { :overflow })
        break
      }
      :remainder(o) => slots[o.to] = remainder(slots[o.left], slots[o.right]) else {
        trap = :fault(:division_by_zero)
        break
      }
      :jump(target) => next = target
      :jump_if_equal(b) => if slots[b.left] == slots[b.right] { next = b.target }
      :jump_if_unequal(b) => if slots[b.left] != slots[b.right] { next = b.target }
      :jump_if_less(b) => if slots[b.left] < slots[b.right] { next = b.target }
      :jump_if_at_most(b) => if slots[b.left] <= slots[b.right] { next = b.target }
      :call(call) => {
        trap = :call(call)
        break
      }
      :finish(value) => {
        trap = :finish(slots[value])
        break
      }
    }

    position = next
  }

  Stop { trap, position, ticks }
}

fn remainder(left: Int, right: Int) -> Int? {
  claim never panics

  // The processor would overflow on the smallest Int % -1, though the answer fits.
  match right {
    0 => none
    -1 => 0
    else => left % right
  }
}
