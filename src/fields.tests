const csv = Dialect {}
const tabs = Dialect { delimiter: '\t', has_quotes: false }

test "a plain field ends at the delimiter or the end of its line" {
  expect csv.field_size("ab,c") == 2
  expect csv.field_size("ab\nc") == 2
  expect csv.field_size("ab\r\nc") == 2
  expect csv.field_size("a\rb,") == 3
  expect csv.field_size(`5" nail,"`) == 7
  expect csv.field_size("") == 0
}

test "a quoted field ends at its closing quote" {
  expect csv.field_size("\"a,\nb\",c") == 6
  expect csv.field_size(`"a""b",c`) == 6
  expect csv.field_size(`"a""`) is none
  expect csv.value_of(`"a""b"`) == `a"b`.bytes
  expect csv.value_of(`""`) == []
}

test "without quotes, a quote is an ordinary byte" {
  expect tabs.field_size("\"a\tb\"") == 2
  expect tabs.value_of(`"a"`) == `"a"`.bytes
  expect tabs.field_for(`"a"`.bytes, true) == `"a"`.bytes
  expect not tabs.can_hold(each("a\tb", "a\nb", "a\r"))
}

test "a value is quoted only if it has to be, or on request" {
  expect csv.field_for("a b".bytes, false) == "a b".bytes
  expect csv.field_for("a b".bytes, true) == `"a b"`.bytes
  expect csv.field_for(`a"b`.bytes, false) == `"a""b"`.bytes
}

test "a value is blank if it has only spaces and tabs, without its quotes" {
  for field in ["", " ", "\t", " \t ", `""`, "\" \t\""] { expect csv.has_blank_value(field) }
  for field in [" 0 ", `""""`, ` ""`, "\"\n\"", "\u{a0}", "\u{feff}"] {
    expect not csv.has_blank_value(field)
  }

  expect tabs.has_blank_value(" ") and not tabs.has_blank_value(`""`)
}

test "any other byte makes a value not blank" {
  byte = u8(each(0..256))
  field = csv.field_for([' ', byte, '\t'], each(false, true))
  expect csv.has_blank_value(field) == (byte == 0x20 or byte == 0x09)
}

table Symbol | byte: u8 {
  letter     | 'a'
  comma      | ','
  quote      | '"'
  line_feed  | '\n'
  carriage   | '\r'
}

test "a value that's written reads back as one field" (
  symbols: List<Symbol>,
  has_quotes: Bool,
  prefers_quotes: Bool,
) {
  dialect = Dialect { has_quotes }
  value = symbols.map(symbol => symbol.byte)
  if not dialect.can_hold(value) { return }

  field = dialect.field_for(value, prefers_quotes)
  expect dialect.value_of(field) == value
  for rest in ["", ",\"", "\n\"", "\r\n"] {
    expect dialect.field_size(concat([field, rest])) == field.size
  }
}
