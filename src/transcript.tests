with spool

test "lines come back whole, even if they take several reads of the file" {
  lines = ["a\r\n", "\n", "{"x".repeat(600_000)}\n", "b\n", "last"]
  var transcript = Transcript.new(each(0, 10, 1 << 20))
  for line in lines { transcript.add(line) }
  for line in lines {
    transcript.next()
    expect transcript.line() == line.bytes
  }

  transcript.next()
  expect transcript.line().is_empty()
}
