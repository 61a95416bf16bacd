import system { FakeLog }

with Log = FakeLog.new(), LogQueue = Lines.new()

test "lines are written in order, and those that don't fit are counted" {
  extra = each(0, 1, 3)
  with Log = QueuedLog {} {
    for number in 0..max_waiting_lines + extra { Log.line("line {number}") }
  }

  expect Log.lines.is_empty()
  LogQueue.close()
  write_until_closed()
  var expected = List.filled_by(max_waiting_lines, number => "line {number}")
  if extra > 0 {
    expected.push("the log was held up, so it dropped {extra} lines")
  }

  expect Log.lines == expected
}
