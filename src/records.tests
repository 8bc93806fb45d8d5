data Found { bytes: List<u8>, fields: List<Text>, line: Int }

fn split(input: [u8], chunk_size: Int) -> List<Found> {
  var splitter = Splitter.new(Dialect {}), found = List<Found>()
  for chunk in input.chunks(chunk_size) {
    splitter.add(chunk)
    while splitter.next() { found.push(keep(splitter.record())) }
  }

  splitter.add(none)
  while splitter.next() { found.push(keep(splitter.record())) }
  found
}

fn keep(record: Record) -> Found {
  fields = List.filled_by(record.fields.size, index => record.field(index).utf8_lossy())
  Found { bytes: record.bytes, fields, line: record.line }
}

// Shows each record as its line number and its fields, such as 1:a|b.
fn outline(input: [u8], chunk_size: Int) -> Text {
  split(input, chunk_size).map(found => "{found.line}:{found.fields.join("|")}").join(" ")
}

test "records are found wherever the chunks end" {
  size = each(1, 2, 3, 100)
  expect outline("", size) == ""
  expect outline("a,b\r\n,\nc,", size) == "1:a|b 2:| 3:c|"
  expect outline("\"a\n,\"\"\",\"b\"\r\nc\r", size) == "1:\"a\n,\"\"\"|\"b\" 3:c\r"
}

test "an empty line has no fields" {
  expect split("\n\r\n\"\"\n", each(1, 100)).map(found => found.fields.size) == [0, 0, 1]
}

test "a byte-order mark isn't part of the first field" {
  size = each(1, 100)
  expect outline("\u{feff}\"a,b\"\n\u{feff}c", size) == "1:\"a,b\" 2:\u{feff}c"
  expect split("\u{feff}", size) == [Found { bytes: "\u{feff}".bytes, fields: [], line: 1 }]
}

test "damage is reported with the line that its record begins on" {
  size = each(1, 100)
  expect split("a\n\"b\nc", size) fails Malformed { line: 2, damage: :unclosed_quote }
  expect split("\"a\"b\n", size) fails Malformed { line: 1, damage: :text_after_quote }
  expect split("\"a\"\r", size) fails Malformed { line: 1, damage: :text_after_quote }
}

test "a first record with no ending can't have a carriage return outside quotes" {
  size = each(1, 100)
  for input in ["\r", "\u{feff}\r", "a\rb", "5\"\r6\"", "\"a\nb\",c\r", "a,\"b\",c\r\"d\""] {
    expect split(input, size) fails Malformed { line: 1, damage: :carriage_return }
  }

  expect split("\u{feff}\n\r\na\r", size) fails Malformed { line: 3, damage: :carriage_return }
  expect outline("\u{feff}\"a\r\",\"\r\"", size) == "1:\"a\r\"|\"\r\""
  expect outline("a\rb\r\n", size) == "1:a\rb"
  expect outline("\r\r\n\n\r", size) == "1:\r 2: 3:\r"
}

test "UTF-16's mark is noticed wherever the chunks end, before any other damage" {
  mark: [u8; 2] = each([0xff, 0xfe], [0xfe, 0xff])
  input = concat([mark, each("", "\n", "\r", ",\"", ",\"a\"b\n")])
  expect split(input, each(1, 100)) fails Malformed { line: 1, damage: :utf16 }
}

test "a long record is found, and so are those after it" {
  long = "x".repeat(3 * short_record_bytes)
  expect outline("\"{long}\",a\nb\n", 1000) == "1:\"{long}\"|a 2:b"
}

table Piece | text: Str {
  word      | "a"
  comma     | ","
  quote     | "\""
  line_feed | "\n"
  carriage  | "\r"
  mark      | "\u{feff}"
}

test "the records add up to the table, whatever the size of the chunks" (pieces: List<Piece>) {
  input = pieces.map(piece => piece.text).join("")
  whole = split(input, input.size + 1) catch expected {
    _ = split(input, 1) catch actual {
      expect actual == expected
      return
    }

    panic("the damage was missed")
  }

  expect whole.flat_map(found => found.bytes) == input.bytes
  expect split(input, 1) == whole
}
