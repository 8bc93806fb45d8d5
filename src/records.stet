// Cuts a table into records, as it arrives in chunks that can end anywhere.
import ./fields { Dialect }

pub const byte_order_mark: [u8] = [0xef, 0xbb, 0xbf]

// An unfinished record is scanned again with each chunk, until it's this long. After that it has to
// double in size first, so that a huge record doesn't take quadratic time.
const short_record_bytes = 64 << 10

pub data Span { from: Size, to: Size } where from <= to

// `bytes` includes the line ending, so a table's records add up to the whole table. An empty line
// has no fields. `line` is the number of the line that the record begins on.
pub data Record { bytes: [u8], fields: [Span], line: Int }

pub fn Record.field(self, index: Size) -> [u8] { @bytes[@fields[index].from..@fields[index].to] }

pub table Damage   | message: Str {
  unclosed_quote   | "a quote is never closed"
  text_after_quote | "there's text after a closing quote"
}

pub data Malformed { line: Int, damage: Damage }

pub type Splitter { dialect: Dialect, pending: List<u8> = [], scan_at_size: Int = 0, line: Int = 1 }

pub fn Splitter.new(dialect: Dialect) -> Splitter { Splitter { dialect } }

// Passes `handle` each record that's now complete. A `chunk` of none marks the end of the table.
pub fn Splitter.add<E>(edit self, chunk: [u8]?, handle: fn(Record) fails E) {
  is_final = chunk is none
  if chunk is some(bytes) {
    @pending.extend(bytes)
    if @pending.size < @scan_at_size { return }
  }

  var at = 0, spans = List<Span>()
  while at < @pending.size {
    rest = @pending[at..]
    start = if @line == 1 and rest.starts_with(byte_order_mark) { byte_order_mark.size } else { 0 }
    found = scan(@dialect, rest, start, is_final, edit spans) catch damage {
      fail Malformed { line: @line, damage }
    }

    size = found else break
    handle(Record { bytes: rest[..size], fields: spans, line: @line })
    @line += rest[..size].count(byte => byte == '\n')
    at += size
  }

  @pending.remove_range(0, at)
  @scan_at_size = if @pending.size < short_record_bytes { 0 } else { 2 * @pending.size }
}

// Finds the fields of the record that `text` begins with, of which the first is at `start`. Returns
// the record's size, or none if that depends on bytes that haven't arrived.
fn scan(
  dialect: Dialect,
  text: [u8],
  start: Size,
  is_final: Bool,
  edit spans: List<Span>,
) -> Size? {
  require start <= text.size

  spans.clear()
  if line_ending_size(text[start..], is_final) is some(size) { return start + size }

  var from = start
  loop {
    size = dialect.field_size(text[from..]) else {
      if is_final { fail Damage.unclosed_quote }
      return none
    }

    to = from + size
    spans.push(Span { from, to })
    if text.get(to) != dialect.delimiter {
      if line_ending_size(text[to..], is_final) is some(ending) { return to + ending }
      if not is_final and "\r".bytes.starts_with(text[to..]) { return none }
      fail Damage.text_after_quote
    }

    from = to + 1
  }
}

// The table's last line needs no line ending.
fn line_ending_size(text: [u8], is_final: Bool) -> Size? {
  match text {
    ['\n', ..] => 1
    ['\r', '\n', ..] => 2
    [] if is_final => 0
    else => none
  }
}
