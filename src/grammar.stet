// What a table means, for claims to refer to. It has a plain reader that sees the whole table at
// once, and the rules that a row has to keep for that reader to find it again. None of it is run.
import ./fields { Dialect, utf8_mark }

// One record or empty line. Its fields are as they're spelled, with any quotes. `mark` is UTF-8's
// byte-order mark, if the row has one.
pub spec data Row { mark: List<u8>, fields: List<List<u8>>, ending: List<u8> }

pub spec fn Row.bytes(self, dialect: Dialect) -> [u8] { @mark + joined(dialect, @fields) + @ending }

pub spec fn joined(dialect: Dialect, spelled: [List<u8>]) -> [u8] {
  if spelled.size == 0 { return [] }
  if spelled.size == 1 { return spelled[0] }
  spelled[0] + [dialect.delimiter] + joined(dialect, spelled[1..])
}

// The row that `text` begins with. `is_first` says that this is the start of the table.
pub spec fn first_row(dialect: Dialect, text: [u8], is_first: Bool) -> Row {
  start = if is_first and begins_with_utf8_mark(text) { utf8_mark.size } else { 0 }
  line = text[start..]
  is_empty_line = line.is_empty() or not first_ending(line).is_empty()
  spelled: [List<u8>] = if is_empty_line { [] } else { first_fields(dialect, line) }
  after = line.slice(joined(dialect, spelled).size, line.size) else []
  Row { mark: text[..start], fields: spelled, ending: first_ending(after) }
}

spec fn first_fields(dialect: Dialect, text: [u8]) -> [List<u8>] {
  decreases text.size

  size = dialect.field_end(text)
  if text.get(size) != dialect.delimiter { return [text[..size]] }
  [text[..size]] + first_fields(dialect, text[size + 1..])
}

spec fn first_ending(text: [u8]) -> [u8] {
  if text.get(0) == '\n' { return ['\n'] }
  if text.get(0) == '\r' and text.get(1) == '\n' { ['\r', '\n'] } else { [] }
}

pub spec fn begins_with_utf8_mark(text: [u8]) -> Bool {
  text.size >= 3 and text[0] == 0xef and text[1] == 0xbb and text[2] == 0xbf
}

// In either byte order.
pub spec fn is_utf16(text: [u8]) -> Bool {
  text.size >= 2
    and ((text[0] == 0xff and text[1] == 0xfe) or (text[0] == 0xfe and text[1] == 0xff))
}

// Whether the start of a table has nothing but empty lines, after any UTF-8 byte-order mark.
pub spec fn has_no_record(text: [u8]) -> Bool {
  start = if begins_with_utf8_mark(text) { utf8_mark.size } else { 0 }
  every at in start..text.size {
    text[at] == '\n' or (text[at] == '\r' and text.get(at + 1) == '\n')
  }
}

// A table is malformed if its first record is like this.
pub spec fn Row.is_unended_with_cr(self, dialect: Dialect) -> Bool {
  @ending.is_empty() and any field in @fields {
    field.has('\r') and not (dialect.has_quotes and field.first() == '"')
  }
}

// Whether the row can stand in a table, at its start if `is_first`.
pub spec fn Row.is_valid(self, dialect: Dialect, is_first: Bool) -> Bool {
  has_right_mark = if @mark.is_empty() {
    not (is_first and @fields.size > 0 and begins_with_utf8_mark(@fields[0]))
  } else {
    is_first and @mark.size == 3 and begins_with_utf8_mark(@mark)
  }

  has_right_mark
    and (@fields.size != 1 or @fields[0].size > 0)
    and is_line(dialect, @fields, @ending)
}

pub spec fn is_line(dialect: Dialect, spelled: [List<u8>], ending: [u8]) -> Bool {
  (every field in spelled { dialect.is_field(field) })
    and (ending.is_empty() or ending == ['\n'] or ending == ['\r', '\n'])
    and not (ending == ['\n'] and spelled.size > 0 and spelled[spelled.size - 1].last() == '\r')
}

// A valid row is read as just that row, whatever comes after it.
pub proof fn a_row_reads_back(dialect: Dialect, row: Row, is_first: Bool, rest: [u8]) {
  require row.is_valid(dialect, is_first) and (rest.is_empty() or not row.ending.is_empty())

  claim first_row(dialect, row.bytes(dialect) + rest, is_first) == row

  spec line = joined(dialect, row.fields) + row.ending + rest
  spec text = row.bytes(dialect) + rest
  prove text == row.mark + line
  if row.fields.size > 0 {
    fields_read_back(dialect, row.fields, row.ending, rest)
    spec after = if row.fields.size == 1 {
      row.ending + rest
    } else {
      [dialect.delimiter] + joined(dialect, row.fields[1..]) + row.ending + rest
    }

    prove line == row.fields[0] + after
    fields.a_field_is_found(dialect, row.fields[0], after)
    prove not line.is_empty() and first_ending(line).is_empty()
    prove if begins_with_utf8_mark(line) { begins_with_utf8_mark(row.fields[0]) }
  }

  prove (is_first and begins_with_utf8_mark(text)) == (row.mark.size == 3)
  prove text[row.mark.size..] == line and text[..row.mark.size] == row.mark
  prove line[joined(dialect, row.fields).size..] == row.ending + rest
  prove first_ending(row.ending + rest) == row.ending
}

proof fn fields_read_back(dialect: Dialect, spelled: [List<u8>], ending: [u8], rest: [u8]) {
  require spelled.size > 0 and is_line(dialect, spelled, ending)
  require rest.is_empty() or not ending.is_empty()

  claim first_fields(dialect, joined(dialect, spelled) + ending + rest) == spelled

  if spelled.size == 1 {
    fields.a_field_is_found(dialect, spelled[0], ending + rest)
  } else {
    spec others = joined(dialect, spelled[1..]) + ending + rest
    fields.a_field_is_found(dialect, spelled[0], [dialect.delimiter] + others)
    fields_read_back(dialect, spelled[1..], ending, rest)
  }
}
