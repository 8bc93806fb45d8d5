// Cuts a table into records, as it arrives in chunks that can end anywhere.
import ./fields { Dialect, utf8_mark }
import ./grammar { Row }

// An unfinished record is scanned again with each chunk, until it's this long. After that it has to
// double in size first, so that a huge record doesn't take quadratic time.
const short_record_bytes = 64 << 10

pub data Span { from: Size, to: Size } where from <= to

// `bytes` includes the line ending, so a table's records add up to the whole table. An empty line
// has no fields. `line` is the number of the line that the record begins on.
pub type Record {
  pub readonly dialect: Dialect,
  pub readonly bytes: [u8],
  pub readonly fields: [Span],
  pub readonly line: Int,
}
  claim is_record(@dialect, @bytes, @fields, @line == 1)

pub spec fn Record.row(self) -> Row { row_of(@bytes, @fields, @line == 1) }

pub fn Record.field(self, index: Size) -> [u8] { @bytes[@fields[index].from..@fields[index].to] }

// What the field says, without its quotes.
pub fn Record.value(self, index: Size) -> List<u8> {
  claim result == @value_at(index)

  @dialect.value_of(@field(index))
}

pub fn Record.has_blank_value(self, index: Size) -> Bool {
  claim result == @is_blank_at(index)

  @dialect.has_blank_value(@field(index))
}

pub spec fn Record.value_at(self, index: Int) -> [u8] {
  @dialect.meaning(@row().fields.get(index) else [])
}

pub spec fn Record.is_blank_at(self, index: Int) -> Bool { fields.is_blank(@value_at(index)) }

pub table Damage   | message: Str {
  unclosed_quote   | "a quote is never closed"
  text_after_quote | "there's text after a closing quote"
  carriage_return
    | "the table's only record has a carriage return outside quotes "
      + "(lines have to end with LF or CR LF)"
  utf16            | "the table is UTF-16 (convert it to UTF-8 first, as iconv can)"
}

pub data Malformed { line: Int, damage: Damage }

// The current record, if there is one, is in `pending` between `from` and `to`.
pub type Splitter {
  pub readonly dialect: Dialect,
  pending: List<u8> = [],
  from: Size = 0,
  to: Size = 0,
  spans: List<Span> = [],
  line: Int = 1,
  scan_at_size: Int = 0,
  is_past_first_record: Bool = false,
  pub readonly has_ended: Bool = false,
  // All of the chunks so far, and all of the records that were found in them.
  pub readonly received: ProofOnly<List<u8>> = proof_only([]),
  pub readonly found: ProofOnly<List<u8>> = proof_only([]),
} where from <= to <= pending.size
  claim @received == @found + @pending[@to..]
  claim if @from < @to {
    is_record(@dialect, @pending[@from..@to], @spans, @line == 1)
  }

  // Only the table's first record is on line 1, since only its last can lack a line feed.
  claim @line >= 1 and @found.size >= @to - @from
  claim if @from < @to {
    @pending[@to - 1] == '\n' or (@has_ended and @to == @pending.size)
  }
  claim (@line == 1) == (@found.size == @to - @from) or (@has_ended and @from == @pending.size)

  // The first record is the first line that isn't empty.
  claim @found.is_empty() or @found.last() == '\n' or (@has_ended and @to == @pending.size)
  claim @is_past_first_record == not grammar.has_no_record(@found)

  // A table whose lines all end with CR alone is never read to its end.
  claim @found.has('\n') or @found.last() != '\r'

  // Not one record is found in a table that begins with UTF-16's mark.
  claim @found.is_empty() or not grammar.is_utf16(@received)

pub fn Splitter.new(dialect: Dialect) -> Splitter {
  claim result.received.is_empty() and result.found.is_empty()

  Splitter { dialect }
}

// A `chunk` of none marks the end of the table.
pub fn Splitter.add(edit self, chunk: [u8]?) {
  require not @has_ended

  claim @received == old @received + (chunk else []) and @found == old @found
  claim @has_ended == (chunk is none)

  @leave_record()
  done = @to
  @from = 0
  @to = 0
  @pending.remove_range(0, done)
  if chunk is some(bytes) { @pending.extend(bytes) } else { @has_ended = true }
  @received = proof_only(@received + (chunk else []))
}

// Moves on to the next record, and returns whether all of it has arrived.
// It runs for every record, and a table of tiny ones takes 5% longer if it isn't inlined.
pub inline fn Splitter.next(edit self) -> Bool {
  // The records add up to the table: no byte is lost, repeated or left over at the end.
  claim if succeeds and result { @has_record() and @found == old @found + @record().bytes }
  claim if succeeds and not result { @found == old @found }
  claim if succeeds and not result and @has_ended { @found == @received }
  claim @received == old @received and @has_ended == old @has_ended and @dialect == old @dialect

  // Wherever the chunks ended, and whatever is still to come, this record is the one that the plain
  // reader finds at the same place in the whole table.
  claim every to_come: List<u8> {
    if succeeds and result and (to_come.is_empty() or not @has_ended) {
      unread = @received[(old @found).size..] + to_come
      @record().row() == grammar.first_row(@dialect, unread, (old @found).is_empty())
    }
  } by {
    a_record_is_read_as_its_row(@record(), @pending[@to..] + to_come)
  }

  // A carriage return is refused in just the tables whose first record has it outside quotes, and
  // has no line ending.
  spec is_first_record = grammar.has_no_record(old @found)
  claim if succeeds and result and is_first_record {
    not @record().row().is_unended_with_cr(@dialect)
  }

  claim if fails Malformed { damage: :carriage_return, .. } {
    row = grammar.first_row(@dialect, @received[(old @found).size..], (old @found).is_empty())
    @has_ended and is_first_record and row.is_unended_with_cr(@dialect)
  }

  // No other table is taken for UTF-16, and that one is never refused for anything else.
  claim if fails {
    grammar.is_utf16(@received) == fails Malformed { damage: :utf16, .. }
  }

  @leave_record()
  rest = @pending[@to..]
  if rest.is_empty() or (rest.size < @scan_at_size and not @has_ended) { return false }

  if @line == 1 and rest is [0xff, 0xfe, ..] | [0xfe, 0xff, ..] {
    fail Malformed { line: 1, damage: :utf16 }
  }

  start = if @line == 1 and rest.starts_with(utf8_mark) { utf8_mark.size } else { 0 }
  scanned = scan(@dialect, rest, start, @has_ended, edit @spans) catch damage {
    fail Malformed { line: @line, damage }
  }

  size = scanned else {
    @scan_at_size = if rest.size < short_record_bytes { 0 } else { 2 * rest.size }
    return false
  }

  record = Record { dialect: @dialect, bytes: rest[..size], fields: @spans, line: @line }
  proof an_empty_line_is_no_record(@found, record)
  if not @is_past_first_record and not record.fields.is_empty() {
    if record.seems_to_end_lines_with_cr() {
      proof a_record_is_read_as_its_row(record, [])
      fail Malformed { line: @line, damage: :carriage_return }
    }

    @is_past_first_record = true
  }

  @scan_at_size = 0
  @found = proof_only(@found + rest[..size])
  @to += size
  true
}

pub fn Splitter.has_record(self) -> Bool { @from < @to }

pub fn Splitter.record(self) -> Record {
  require @has_record()

  Record { dialect: @dialect, bytes: @pending[@from..@to], fields: @spans, line: @line }
}

// It's inline for the same reason as `next`.
inline fn Splitter.leave_record(edit self) {
  @line += @pending[@from..@to].count(byte => byte == '\n')
  @from = @to
}

// Finds the fields of the record that `text` begins with, of which the first is at `start`. Returns
// the record's size, or none if that depends on bytes that haven't arrived.
fn scan(
  dialect: Dialect,
  text: [u8],
  start: Size,
  is_final: Bool,
  edit spans: List<Span>,
) -> Size? {
  require start <= text.size

  claim if succeeds and is_final { result is not none }
  claim if succeeds and result is some(size) {
    start <= size <= text.size
      and ((size > start and text[size - 1] == '\n') or (is_final and size == text.size))
      and are_fields(dialect, text[..size], start, spans)
      and is_ended(text[..size], start, spans)
  }

  spans.clear()
  if line_ending_size(text[start..], is_final) is some(size) { return start + size }

  var from = start
  loop {
    invariant start <= from <= text.size and are_fields(dialect, text, start, spans)
    invariant from == start_of(start, spans, spans.size)
    invariant spans.is_empty() or text[from - 1] == dialect.delimiter

    size = dialect.field_size(text[from..]) else {
      if is_final { fail Damage.unclosed_quote }
      return none
    }

    to = from + size
    spans.push(Span { from, to })
    if text.get(to) != dialect.delimiter {
      if line_ending_size(text[to..], is_final) is some(ending) { return to + ending }
      if not is_final and "\r".bytes.starts_with(text[to..]) { return none }
      fail Damage.text_after_quote
    }

    from = to + 1
  }
}

// If a table's lines end with CR alone, all of it is found as one record that has no line ending.
fn Record.seems_to_end_lines_with_cr(self) -> Bool {
  claim result == @row().is_unended_with_cr(@dialect)

  @bytes.last() != '\n' and @fields.any(span => {
    field = @bytes[span.from..span.to]
    not @dialect.is_quoted(field) and field.has('\r')
  })
}

// The table's last line needs no line ending.
fn line_ending_size(text: [u8], is_final: Bool) -> Size? {
  match text {
    ['\n', ..] => 1
    ['\r', '\n', ..] => 2
    [] if is_final => 0
    else => none
  }
}

// Each span is a whole field, and there's one delimiter and nothing else between each and the next.
pub spec fn are_fields(dialect: Dialect, bytes: [u8], start: Int, spans: [Span]) -> Bool {
  every i in 0..spans.size {
    spans[i].from == start_of(start, spans, i)
      and spans[i].to <= bytes.size
      and dialect.is_field(bytes[spans[i].from..spans[i].to])
      and (i == 0 or bytes[spans[i].from - 1] == dialect.delimiter)
  }
}

pub spec fn start_of(start: Int, spans: [Span], index: Int) -> Int {
  if spans.get(index - 1) is some(before) { before.to + 1 } else { start }
}

spec fn end_of(start: Int, spans: [Span]) -> Int {
  if spans.last() is some(last) { last.to } else { start }
}

// All that follows the fields is the whole line ending, if there's one. An empty line has no
// fields.
spec fn is_ended(bytes: [u8], start: Int, spans: [Span]) -> Bool {
  end = end_of(start, spans)
  (spans.is_empty() or end > start)
    and (end == bytes.size
      or (end + 1 == bytes.size
        and bytes.get(end) == '\n'
        and (end == start or bytes.get(end - 1) != '\r'))
      or (end + 2 == bytes.size and bytes.get(end) == '\r' and bytes.get(end + 1) == '\n'))
}

spec fn utf8_mark_size(bytes: [u8], is_first: Bool) -> Int {
  if is_first and grammar.begins_with_utf8_mark(bytes) { 3 } else { 0 }
}

spec fn is_record(dialect: Dialect, bytes: [u8], spans: [Span], is_first: Bool) -> Bool {
  start = utf8_mark_size(bytes, is_first)
  are_fields(dialect, bytes, start, spans) and is_ended(bytes, start, spans)
}

spec fn row_of(bytes: [u8], spans: [Span], is_first: Bool) -> Row {
  start = utf8_mark_size(bytes, is_first)
  Row {
    mark: bytes[..start],
    fields: spans.map(span => bytes.slice(span.from, span.to) else []),
    ending: bytes.slice(end_of(start, spans), bytes.size) else [],
  }
}

// A record's mark, fields, delimiters and line ending make up all of its bytes.
pub proof fn a_record_is_its_row(record: Record) {
  claim record.row().is_valid(record.dialect, record.line == 1)
  claim record.row().bytes(record.dialect) == record.bytes

  if record.fields.size > 0 { fields_join_up(record, 0) }
}

pub proof fn fields_are_in_order(record: Record) {
  claim every i in 0..record.fields.size {
    every j in i + 1..record.fields.size { record.fields[i].to < record.fields[j].from }
  }
}

proof fn fields_join_up(record: Record, index: Int) {
  require 0 <= index < record.fields.size

  decreases record.fields.size - index

  spec row = record.row()
  claim grammar.joined(record.dialect, row.fields[index..]) + row.ending
    == record.bytes[record.fields[index].from..]

  if index + 1 < record.fields.size { fields_join_up(record, index + 1) }
}

proof fn a_record_is_read_as_its_row(record: Record, rest: [u8]) {
  require rest.is_empty() or record.bytes.last() == '\n'

  claim grammar.first_row(record.dialect, record.bytes + rest, record.line == 1) == record.row()

  a_record_is_its_row(record)
  grammar.a_row_reads_back(record.dialect, record.row(), record.line == 1, rest)
}

proof fn an_empty_line_is_no_record(before: [u8], record: Record) {
  require if record.line == 1 { before.is_empty() } else { before.last() == '\n' }

  spec text = before + record.bytes
  claim grammar.has_no_record(text) == (grammar.has_no_record(before) and record.fields.is_empty())
}
