// The undo log, which keeps the old value of each word that a task's add-ons overwrite.
//
// Nested add-ons share their task's log. Each remembers the size that the log had when it began,
// which is called its mark, and rolling back to a mark undoes only what came after it.

pub data Entry { address: Size, value: Int }

pub type UndoLog { pub readonly entries: List<Entry> = [] }

pub fn UndoLog.new() -> UndoLog { UndoLog {} }

pub fn UndoLog.size(self) -> Size { @entries.size }

// Changes a word and logs its old value. If the log already has limit entries, it changes nothing
// and returns false.
pub fn UndoLog.write(edit self, edit words: [Int], address: Size, value: Int, limit: Int) -> Bool {
  require address < words.size
  claim result == ((old self).size() < limit)
  claim if result {
    words[address] == value
      and @entries == old @entries + [Entry { address, value: (old words)[address] }]
  } else {
    words == old words and identical(self, old self)
  }

  claim every other in 0..words.size { other == address or words[other] == (old words)[other] }

  // Every earlier state can still be restored.
  claim @agrees_with(words, old self, old words, up_to: (old self).size())

  if @entries.size >= limit { return false }
  @entries.push(Entry { address, value: words[address] })
  words[address] = value
  true
}

// Undoes every write since the mark, newest first.
pub fn UndoLog.roll_back(edit self, edit words: [Int], mark: Size) {
  require mark <= @size()
  claim @entries == (old @entries)[..mark]
  claim every at in 0..words.size { words[at] == (old self).value_at(mark, at, (old words)[at]) }

  // That's the value in the word's first entry since the mark, if it has one.
  claim every at, word in words {
    if (old @entries)[mark..].any(entry => entry.address == at) {
      any first in mark..old @entries.size {
        (old @entries)[first] == Entry { address: at, value: word }
          and every i in mark..first { (old @entries)[i].address != at }
      }
    } else {
      word == (old words)[at]
    }
  }

  // Every earlier state can still be restored.
  claim @agrees_with(words, old self, old words, up_to: mark) by {
    prove every earlier in 0..=mark {
      every at in 0..words.size {
        @value_at(earlier, at, words[at]) == (old self).value_at(earlier, at, (old words)[at])
      }
    } by {
      in_two_parts(old @entries, earlier, mark, at, (old words)[at])
    }
  }

  for i in reverse mark..@entries.size {
    // Each pass takes the words back to how they were one entry earlier.
    invariant every at in 0..words.size { words[at] == @value_at(i, at, (old words)[at]) }

    entry = @entries[i]
    words[entry.address] = entry.value
  }

  @entries.truncate(mark)
}

// Makes every logged write permanent. The log keeps its memory for the next add-on.
pub fn UndoLog.commit(edit self) { @entries.clear() }

// Has any rollback of a word leave it with this value. Each of its entries takes the value, since a
// nested add-on may roll back to any of them. They stay in the log, as they count against a limit.
pub fn UndoLog.supersede(edit self, address: Size, value: Int) {
  claim is_superseded(old @entries, @entries, address, value)

  for edit entry in @entries {
    if entry.address == address { entry.value = value }
  }
}

// Whether a word's entries have taken this value, and nothing else has changed.
pub spec fn is_superseded(before: [Entry], after: [Entry], address: Int, value: Int) -> Bool {
  after.size == before.size and every i, entry in after {
    entry.address == before[i].address
      and entry.value == if entry.address == address { value } else { before[i].value }
  }
}

// Returns what a word would hold if the whole log were rolled back.
pub fn UndoLog.committed_value(self, words: [Int], address: Size) -> Int {
  require address < words.size
  claim result == @value_at(0, address, words[address])

  for entry in @entries {
    if entry.address == address { return entry.value }
  }

  words[address]
}

// What a word held at a mark, given what it holds now.
pub spec fn UndoLog.value_at(self, mark: Int, address: Int, current: Int) -> Int {
  first_logged(@entries, mark, address, current)
}

spec fn first_logged(entries: [Entry], from: Int, address: Int, current: Int) -> Int {
  decreases entries.size - from
  claim if every i in max(from, 0)..entries.size { entries[i].address != address } {
    result == current
  }

  if from < 0 or from >= entries.size { return current }
  if entries[from].address == address { return entries[from].value }
  first_logged(entries, from + 1, address, current)
}

// Whether the log had an entry for a word when it was at this mark.
pub spec fn UndoLog.had_changed(self, address: Int, mark: Int) -> Bool {
  any i, entry in @entries { i < mark and entry.address == address }
}

// Whether two logs, each with its words, would roll back to the same words at every mark up to this
// one.
pub spec fn UndoLog.agrees_with(
  self,
  words: [Int],
  other: UndoLog,
  other_words: [Int],
  up_to: Int,
) -> Bool {
  words.size == other_words.size and every mark in 0..=up_to {
    every at in 0..words.size {
      @value_at(mark, at, words[at]) == other.value_at(mark, at, other_words[at])
    }
  }
}

// Rolling back to one mark and then to an earlier one is the same as going straight there.
proof fn in_two_parts(entries: [Entry], earlier: Int, mark: Int, address: Int, current: Int) {
  require 0 <= earlier <= mark <= entries.size
  decreases mark - earlier
  claim first_logged(entries, earlier, address, current) == first_logged(
    entries[..mark],
    earlier,
    address,
    first_logged(entries, mark, address, current),
  )

  if earlier < mark { in_two_parts(entries, earlier + 1, mark, address, current) }
}

// A word that wasn't changed before a mark had the same value there as at the start.
pub proof fn UndoLog.was_unchanged(self, words: [Int], mark: Int) {
  require 0 <= mark <= @size()
  claim every address, word in words {
    @had_changed(address, mark) or @value_at(mark, address, word) == @value_at(0, address, word)
  }
}

// A rollback gives a word no value but one that was logged for it.
pub proof fn UndoLog.invents_nothing(self, mark: Int, address: Int, current: Int) {
  require 0 <= mark <= @size()
  decreases @size() - mark
  claim @value_at(mark, address, current) == current or any entry in @entries {
    entry.address == address and entry.value == @value_at(mark, address, current)
  }

  if mark < @size() { @invents_nothing(mark + 1, address, current) }
}

// Once a word is set and its entries are superseded, it has that value at every mark. Any other
// word rolls back as it did.
pub proof fn UndoLog.keeps_set_word(self, before: UndoLog, address: Int, value: Int) {
  require is_superseded(before.entries, @entries, address, value)
  claim every mark in 0..=@size() { @value_at(mark, address, value) == value }

  claim every mark in 0..=@size() {
    every other: Int {
      every current: Int {
        other == address or @value_at(mark, other, current) == before.value_at(mark, other, current)
      }
    }
  }
}
