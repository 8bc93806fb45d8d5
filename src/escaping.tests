import ./helpers { bytes_of }

fn line_with_parts(values: [List<u8>]) -> List<u8> {
  var line = List<u8>()
  write_line(edit line, values)
  line
}

fn written(value: [u8]) -> List<u8> { line_with_parts([copy value]) }

test "only the awkward bytes are escaped" {
  expect written("a\\b\nc\rd\te\0é,\"") == concat([`a\\b\nc\rd\te\0é,"`, "\n"])
  expect written("") == "\n".bytes
}

test "an answer may end with LF, CR LF or nothing" {
  expect read_line(each("a\\r\n", "a\\r\r\n", "a\\r")) == "a\r".bytes
}

test "an escape survives a change to capitals" {
  expect read_line(written("a\n\r\t\0\\n").upper_ascii()) == "A\n\r\t\0\\N".bytes
}

test "a backslash that begins no escape is refused" {
  expect read_line(each("a\\", "a\\\n", "\\x", "\\\\\\")) is none
}

test "any value makes one line, which reads back the same" (value: List<u8>) {
  line = written(value)
  expect line.find('\n') == line.size - 1
  expect read_line(line) == value
}

test "a tab inside a part is escaped, and one between parts isn't" {
  expect line_with_parts(bytes_of(["a\tb", "", "c\n"])) == "a\\tb\t\tc\\n\n".bytes
  expect read_parts(each("a\\tb\t\tc", "a\\Tb\t\tc\n", "a\\tb\t\tc\r\n"), 3)
    == bytes_of(["a\tb", "", "c"])
}

test "an empty line has any number of empty parts" {
  (line, count) = (each("\n", "\r\n"), each(1, 3))
  expect has_parts(line, count)
  expect read_parts(line, count) == List.filled(count, List<u8>())
}

test "any other line has to have the right number of parts" {
  (line, count) =
    each(("a\n", 2), ("a\tb\n", 1), ("a\tb\t\n", 2), ("\t\n", 3), (" \n", 2), ("\r", 2))
  expect not has_parts(line, count)
  expect read_parts(line, count) is none
}

test "a backslash doesn't escape the tab between two parts" {
  expect has_parts("a\\\tb\n", 2)
  expect read_parts("a\\\tb\n", each(1, 2)) is none
}

test "any values make one line, which reads back the same" (values: List<List<u8>>) {
  line = line_with_parts(values)
  expect line.find('\n') == line.size - 1
  expect has_parts(line, values.size)
  expect read_parts(line, values.size) == values
}
