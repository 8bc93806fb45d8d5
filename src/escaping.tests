fn written(value: [u8]) -> List<u8> {
  var line = List<u8>()
  put_line(edit line, value)
  line
}

test "only the awkward bytes are escaped" {
  expect written("a\\b\nc\rd\te\0é,\"") == concat([`a\\b\nc\rd\te\0é,"`, "\n"])
  expect written("") == "\n".bytes
}

test "an answer may end with LF, CR LF or nothing" {
  expect read_line(each("a\\r\n", "a\\r\r\n", "a\\r")) == "a\r".bytes
}

test "an escape survives a change to capitals" {
  expect read_line(written("a\n\r\t\0\\n").upper_ascii()) == "A\n\r\t\0\\N".bytes
}

test "a backslash that begins no escape is refused" {
  expect read_line(each("a\\", "a\\\n", "\\x", "\\\\\\")) is none
}

test "any value makes one line, which reads back the same" (value: List<u8>) {
  line = written(value)
  expect line.find('\n') == line.size - 1
  expect read_line(line) == value
}
