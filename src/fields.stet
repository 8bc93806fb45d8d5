// How one field is spelled in a table: where it ends, what its value is, and how to write a value.

// UTF-8's byte-order mark.
pub const utf8_mark: [u8] = [0xef, 0xbb, 0xbf]

pub type Delimiter = u8 where it < 0x80 and it != '\n' and it != '\r' and it != '"'
pub data Dialect { delimiter: Delimiter = ',', has_quotes: Bool = true }

// A quote is special only at the start of a field, so `5" nail` is a plain field.
pub fn Dialect.is_quoted(self, text: [u8]) -> Bool {
  @has_quotes and text.size > 0 and text[0] == '"'
}

// Returns the size of the field that `text` begins with, or none if its quote isn't closed.
pub fn Dialect.field_size(self, text: [u8]) -> Size? {
  // It finds just what the plain reader does, so a field that's written is never refused when read.
  claim (result else 0) == @field_end(text)
  claim (result is none) == (@opens_quote(text) and @field_end(text) == 0)

  claim if result is some(size) {
    size <= text.size
      and @is_field(text[..size])
      and not (size > 0 and text[size - 1] == '\r' and text.get(size) == '\n')
  } by {
    if @opens_quote(text) and result is some(size) { quotes_close_alike(text, text[..size], 1) }
  }

  if @is_quoted(text) { quoted_size(text) } else { @plain_size(text) }
}

fn Dialect.plain_size(self, text: [u8]) -> Size {
  claim result <= text.size and @is_field_end(text, result)
  claim every at in 0..result { not @is_field_end(text, at) }

  for at, byte in text {
    if byte == @delimiter or byte == '\n' { return at }
    if byte == '\r' and at + 1 < text.size and text[at + 1] == '\n' { return at }
  }

  text.size
}

fn quoted_size(text: [u8]) -> Size? {
  require text.size > 0

  claim (result else 0) == closing_end(text, 1)

  var at = 1
  while at < text.size {
    if text[at] != '"' {
      at += 1
    } else if at + 1 < text.size and text[at + 1] == '"' {
      at += 2
    } else {
      return at + 1
    }
  }

  none
}

// Returns what a whole field says, without its quotes.
pub fn Dialect.value_of(self, field: [u8]) -> List<u8> {
  claim result == @meaning(field)

  if not @is_quoted(field) { return copy field }

  var value = List<u8>(), at = 1
  value.reserve(field.size)
  while at < field.size - 1 {
    value.push(field[at])
    at += if field[at] == '"' { 2 } else { 1 }
  }

  value
}

// Whether a whole field says nothing but spaces and tabs. A doubled quote is no more blank than the
// one that it stands for, so the value needn't be worked out.
pub fn Dialect.has_blank_value(self, field: [u8]) -> Bool {
  proved require @is_field(field)

  claim result == is_blank(@meaning(field)) by {
    if @opens_quote(field) { blanks_are_not_doubled(field, 1) }
  }

  inside = if @is_quoted(field) { field[1..field.size - 1] } else { field }
  inside.all(byte => byte == ' ' or byte == '\t')
}

// Without quotes, a field can't hold the delimiter or anything that could end its line.
pub fn Dialect.can_hold(self, value: [u8]) -> Bool {
  @has_quotes or not (@has_separator(value) or value.ends_with("\r"))
}

// No field without quotes has one of these, though one may end with a carriage return.
pub fn Dialect.has_separator(self, value: [u8]) -> Bool { value.has(@delimiter) or value.has('\n') }

// Returns the field that says `value`. It's quoted if it has to be, or if `prefers_quotes`.
pub fn Dialect.field_for(self, take value: List<u8>, prefers_quotes: Bool) -> List<u8> {
  require @can_hold(value)

  claim @is_field(result) and @meaning(result) == value and result.last() != '\r' by {
    if @opens_quote(result) {
      quotes_read_back(value, result, 1)
      quotes_close(value, result, 1)
    }
  }

  claim if @has_quotes and prefers_quotes { result.first() == '"' }
  claim result.first() == '"' or result == value
  claim prefers_quotes or result == @plainest_field_for(value)

  if @has_quotes and (prefers_quotes or @needs_quotes(value)) { quote(value) } else { value }
}

fn Dialect.needs_quotes(self, value: [u8]) -> Bool {
  value.any(byte => byte == @delimiter or byte == '"' or byte == '\n' or byte == '\r')
}

fn quote(value: [u8]) -> List<u8> {
  claim result == ['"'] + doubled(value) + ['"']

  var field = List<u8>()
  field.reserve(value.size + 2)
  field.push('"')
  for byte in value {
    field.push(byte)
    if byte == '"' { field.push('"') }
  }

  field.push('"')
  field
}

// Whether these bytes spell exactly one field.
pub spec fn Dialect.is_field(self, field: [u8]) -> Bool {
  if @opens_quote(field) { return closing_end(field, 1) == field.size }
  every byte in field { byte != @delimiter and byte != '\n' }
}

// What a whole field says.
pub spec fn Dialect.meaning(self, field: [u8]) -> [u8] {
  if @opens_quote(field) { undoubled(field, 1) } else { field }
}

pub spec fn is_blank(value: [u8]) -> Bool {
  every byte in value { byte == ' ' or byte == '\t' }
}

// It's quoted only if it holds the delimiter, a quote, a line feed or a carriage return.
pub spec fn Dialect.plainest_field_for(self, value: [u8]) -> [u8] {
  is_awkward = value.has(@delimiter) or value.has('"') or value.has('\n') or value.has('\r')
  if @has_quotes and is_awkward { ['"'] + doubled(value) + ['"'] } else { value }
}

// Where the field that `text` begins with ends, or 0 if its quote isn't closed.
pub spec fn Dialect.field_end(self, text: [u8]) -> Int {
  claim 0 <= result <= text.size

  if @opens_quote(text) { closing_end(text, 1) } else { @plain_end(text, 0) }
}

// A field ends where it should, unless its last byte and the next make a line ending.
pub proof fn a_field_is_found(dialect: Dialect, field: [u8], after: [u8]) {
  require dialect.is_field(field) and dialect.is_field_end(after, 0)
  require not (field.last() == '\r' and after.first() == '\n')

  claim dialect.field_end(field + after) == field.size

  if dialect.opens_quote(field) {
    quotes_close_alike(field, field + after, 1)
  } else {
    plain_ends_at(dialect, field + after, 0, field.size)
  }
}

spec fn Dialect.opens_quote(self, text: [u8]) -> Bool { @has_quotes and text.first() == '"' }

spec fn Dialect.plain_end(self, text: [u8], at: Int) -> Int {
  decreases text.size - at

  claim 0 <= result <= text.size

  if at < 0 or at > text.size { return 0 }
  if @is_field_end(text, at) { at } else { @plain_end(text, at + 1) }
}

spec fn Dialect.is_field_end(self, text: [u8], at: Int) -> Bool {
  at == text.size
    or text.get(at) == @delimiter
    or text.get(at) == '\n'
    or (text.get(at) == '\r' and text.get(at + 1) == '\n')
}

spec fn doubled(value: [u8]) -> [u8] {
  first = value.first() else return []
  (if first == '"' { ['"', '"'] } else { [first] }) + doubled(value[1..])
}

// What a quoted field says from `at` on.
spec fn undoubled(field: [u8], at: Int) -> [u8] {
  decreases field.size - at

  if at < 0 or at >= field.size - 1 { return [] }
  [field[at]] + undoubled(field, at + if field[at] == '"' { 2 } else { 1 })
}

// Where the quote that's open at `at` ends, or 0 if it doesn't.
spec fn closing_end(text: [u8], at: Int) -> Int {
  decreases text.size - at

  claim result == 0 or (0 <= at < result <= text.size and text[result - 1] == '"')

  if at < 0 or at >= text.size { return 0 }
  if text[at] != '"' { return closing_end(text, at + 1) }
  if text.get(at + 1) == '"' { closing_end(text, at + 2) } else { at + 1 }
}

proof fn quotes_read_back(value: [u8], field: [u8], at: Int) {
  require 0 <= at <= field.size and field[at..] == doubled(value) + ['"']

  claim undoubled(field, at) == value

  if value.size > 0 {
    quotes_read_back(value[1..], field, at + if value[0] == '"' { 2 } else { 1 })
  }
}

proof fn blanks_are_not_doubled(field: [u8], at: Int) {
  require 0 <= at < field.size

  decreases field.size - at

  claim is_blank(undoubled(field, at)) == is_blank(field[at..field.size - 1])

  if at + 1 < field.size { blanks_are_not_doubled(field, at + 1) }
}

proof fn quotes_close(value: [u8], text: [u8], at: Int) {
  spec end = at + doubled(value).size + 1

  require 0 <= at and end <= text.size and text[at..end] == doubled(value) + ['"']

  claim if text.get(end) != '"' { closing_end(text, at) == end }

  if value.size > 0 {
    quotes_close(value[1..], text, at + if value[0] == '"' { 2 } else { 1 })
  }
}

proof fn quotes_close_alike(text: [u8], other: [u8], at: Int) {
  spec end = closing_end(text, at)

  require 0 < end <= other.size and other.get(end) != '"'
  require every i in 0..end { other[i] == text[i] }

  decreases text.size - at

  claim closing_end(other, at) == end

  if text[at] != '"' {
    quotes_close_alike(text, other, at + 1)
  } else if text.get(at + 1) == '"' {
    quotes_close_alike(text, other, at + 2)
  }
}

proof fn plain_ends_at(dialect: Dialect, text: [u8], at: Int, end: Int) {
  require 0 <= at <= end <= text.size and dialect.is_field_end(text, end)
  require every i in at..end { not dialect.is_field_end(text, i) }

  decreases end - at

  claim dialect.plain_end(text, at) == end

  if at < end { plain_ends_at(dialect, text, at + 1, end) }
}
