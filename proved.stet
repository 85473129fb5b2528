// This file is only here for its proofs. Each law is a function that makes the calls it speaks of.
// The kernel's own rules are claims on Kernel and Core.abort, in the terms of kernel/rules.
import ./kernel/undo { UndoLog }

// A nested add-on that aborts rolls back to a mark of its own.
pub type Step = write(Size, Int) | roll_back(Size)

// Whatever an add-on and its nested calls write or undo, rolling back to its mark restores every
// word, and the log never outgrows its limit.
pub fn write_then_abort(edit log: UndoLog, edit words: [Int], steps: [Step], limit: Size) {
  require log.size() <= limit
  claim words == old words
  claim log.size() == (old log).size()

  mark = log.size()
  for step in steps {
    invariant mark <= log.size() <= limit
    invariant every at in 0..words.size { log.value_at(mark, at, words[at]) == (old words)[at] }

    match step {
      :write(address, value) => if address < words.size {
        _ = log.write(edit words, address, value, limit)
      }
      :roll_back(inner) => if mark <= inner <= log.size() { log.roll_back(edit words, inner) }
    }
  }

  log.roll_back(edit words, mark)
}
