// Cuts a table into records, as it arrives in chunks that can end anywhere.
import ./fields { Dialect }

pub const byte_order_mark: [u8] = [0xef, 0xbb, 0xbf]

// An unfinished record is scanned again with each chunk, until it's this long. After that it has to
// double in size first, so that a huge record doesn't take quadratic time.
const short_record_bytes = 64 << 10

pub data Span { from: Size, to: Size } where from <= to

// `bytes` includes the line ending, so a table's records add up to the whole table. An empty line
// has no fields. `line` is the number of the line that the record begins on.
pub data Record { bytes: [u8], fields: [Span], line: Int }

pub fn Record.field(self, index: Size) -> [u8] { @bytes[@fields[index].from..@fields[index].to] }

pub table Damage   | message: Str {
  unclosed_quote   | "a quote is never closed"
  text_after_quote | "there's text after a closing quote"
}

pub data Malformed { line: Int, damage: Damage }

// The current record, if there is one, is in `pending` between `from` and `to`.
pub type Splitter {
  dialect: Dialect,
  pending: List<u8> = [],
  from: Size = 0,
  to: Size = 0,
  spans: List<Span> = [],
  line: Int = 1,
  scan_at_size: Int = 0,
  pub readonly has_ended: Bool = false,
  // All of the chunks so far, and all of the records that were found in them.
  pub readonly received: ProofOnly<List<u8>> = proof_only([]),
  pub readonly found: ProofOnly<List<u8>> = proof_only([]),
} where from <= to <= pending.size
  claim @received == @found + @pending[@to..]

pub fn Splitter.new(dialect: Dialect) -> Splitter {
  claim result.received.is_empty() and result.found.is_empty()

  Splitter { dialect }
}

// A `chunk` of none marks the end of the table.
pub fn Splitter.add(edit self, chunk: [u8]?) {
  require not @has_ended

  claim @received == old @received + (chunk else []) and @found == old @found
  claim @has_ended == (chunk is none)

  @leave_record()
  done = @to
  @from = 0
  @to = 0
  @pending.remove_range(0, done)
  if chunk is some(bytes) { @pending.extend(bytes) } else { @has_ended = true }
  @received = proof_only(@received + (chunk else []))
}

// Moves on to the next record, and returns whether all of it has arrived.
pub fn Splitter.next(edit self) -> Bool {
  // The records add up to the table: no byte is lost, repeated or left over at the end.
  claim if succeeds and result { @has_record() and @found == old @found + @record().bytes }
  claim if succeeds and not result { @found == old @found }
  claim if succeeds and not result and @has_ended { @found == @received }
  claim @received == old @received and @has_ended == old @has_ended

  @leave_record()
  rest = @pending[@to..]
  if rest.is_empty() or (rest.size < @scan_at_size and not @has_ended) { return false }

  start = if @line == 1 and rest.starts_with(byte_order_mark) { byte_order_mark.size } else { 0 }
  scanned = scan(@dialect, rest, start, @has_ended, edit @spans) catch damage {
    fail Malformed { line: @line, damage }
  }

  size = scanned else {
    @scan_at_size = if rest.size < short_record_bytes { 0 } else { 2 * rest.size }
    return false
  }

  @scan_at_size = 0
  @found = proof_only(@found + rest[..size])
  @to += size
  true
}

pub fn Splitter.has_record(self) -> Bool { @from < @to }

pub fn Splitter.record(self) -> Record {
  require @has_record()

  Record { bytes: @pending[@from..@to], fields: @spans, line: @line }
}

fn Splitter.leave_record(edit self) {
  @line += @pending[@from..@to].count(byte => byte == '\n')
  @from = @to
}

// Finds the fields of the record that `text` begins with, of which the first is at `start`. Returns
// the record's size, or none if that depends on bytes that haven't arrived.
fn scan(
  dialect: Dialect,
  text: [u8],
  start: Size,
  is_final: Bool,
  edit spans: List<Span>,
) -> Size? {
  require start <= text.size

  claim if succeeds and is_final { result is not none }

  spans.clear()
  if line_ending_size(text[start..], is_final) is some(size) { return start + size }

  var from = start
  loop {
    size = dialect.field_size(text[from..]) else {
      if is_final { fail Damage.unclosed_quote }
      return none
    }

    to = from + size
    spans.push(Span { from, to })
    if text.get(to) != dialect.delimiter {
      if line_ending_size(text[to..], is_final) is some(ending) { return to + ending }
      if not is_final and "\r".bytes.starts_with(text[to..]) { return none }
      fail Damage.text_after_quote
    }

    from = to + 1
  }
}

// The table's last line needs no line ending.
fn line_ending_size(text: [u8], is_final: Bool) -> Size? {
  match text {
    ['\n', ..] => 1
    ['\r', '\n', ..] => 2
    [] if is_final => 0
    else => none
  }
}
