test "lines are taken once, in order" with Log, Unwritten = LogQueue.new() {
  Log.line("first")
  Log.record(LogRecord.new("second"))
  expect Unwritten.take_text() == "first\nsecond\n"
  expect Unwritten.take_text() == ""
}

test "a full queue drops its oldest lines, and says so" with Log, Unwritten = LogQueue.new() {
  for number in 1..=20_002 { Log.line("line {number}") }
  text = Unwritten.take_text()
  expect text.starts_with("dropped 2 lines, because the log wasn't being read\nline 3\n")
  expect text.ends_with("\nline 20002\n") and Unwritten.take_text() == ""
}
