test "rolling back to a mark keeps the writes before it" {
  var log = UndoLog.new(), words = [10, 20]
  expect log.write(edit words, 0, 11, limit: 9)
  mark = log.size()
  expect log.write(edit words, 0, 12, limit: 9) and log.write(edit words, 1, 21, limit: 9)
  expect log.committed_value(words, 0) == 10
  log.roll_back(edit words, mark)
  expect words == [11, 20]
  log.roll_back(edit words, 0)
  expect words == [10, 20]
}

test "a write that doesn't fit isn't made" {
  var log = UndoLog.new(), words = [10]
  expect log.write(edit words, 0, 11, limit: 1)
  expect not log.write(edit words, 0, 12, limit: 1)
  expect words == [11] and log.size() == 1
}

test "a committed write can't be rolled back" {
  var log = UndoLog.new(), words = [10]
  expect log.write(edit words, 0, 11, limit: 1)
  log.commit()
  log.roll_back(edit words, 0)
  expect words == [11] and log.committed_value(words, 0) == 11
}
