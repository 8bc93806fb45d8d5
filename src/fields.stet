// How one field is spelled in a table: where it ends, what its value is, and how to write a value.

pub type Delimiter = u8 where it != '\n' and it != '\r' and it != '"'
pub data Dialect { delimiter: Delimiter = ',', has_quotes: Bool = true }

// A quote is special only at the start of a field, so `5" nail` is a plain field.
pub fn Dialect.is_quoted(self, text: [u8]) -> Bool {
  @has_quotes and text.size > 0 and text[0] == '"'
}

// Returns the size of the field that `text` begins with, or none if its quote isn't closed.
pub fn Dialect.field_size(self, text: [u8]) -> Size? {
  if @is_quoted(text) { quoted_size(text) } else { @plain_size(text) }
}

fn Dialect.plain_size(self, text: [u8]) -> Size {
  for at, byte in text {
    if byte == @delimiter or byte == '\n' { return at }
    if byte == '\r' and at + 1 < text.size and text[at + 1] == '\n' { return at }
  }

  text.size
}

fn quoted_size(text: [u8]) -> Size? {
  var at = 1
  while at < text.size {
    if text[at] != '"' {
      at += 1
    } else if at + 1 < text.size and text[at + 1] == '"' {
      at += 2
    } else {
      return at + 1
    }
  }

  none
}

// Returns what a whole field says, without its quotes.
pub fn Dialect.value_of(self, field: [u8]) -> List<u8> {
  if not @is_quoted(field) { return copy field }

  var value = List<u8>(), at = 1
  value.reserve(field.size)
  while at < field.size - 1 {
    value.push(field[at])
    at += if field[at] == '"' { 2 } else { 1 }
  }

  value
}

// Without quotes, a field can't hold the delimiter or anything that could end its line.
pub fn Dialect.can_hold(self, value: [u8]) -> Bool {
  @has_quotes or not (value.has(@delimiter) or value.has('\n') or value.ends_with("\r"))
}

// Returns the field that says `value`. It's quoted if it has to be, or if `prefers_quotes`.
pub fn Dialect.field_for(self, take value: List<u8>, prefers_quotes: Bool) -> List<u8> {
  require @can_hold(value)

  if @has_quotes and (prefers_quotes or @needs_quotes(value)) { quote(value) } else { value }
}

fn Dialect.needs_quotes(self, value: [u8]) -> Bool {
  value.any(byte => byte == @delimiter or byte == '"' or byte == '\n' or byte == '\r')
}

fn quote(value: [u8]) -> List<u8> {
  var field = List<u8>()
  field.reserve(value.size + 2)
  field.push('"')
  for byte in value {
    field.push(byte)
    if byte == '"' { field.push('"') }
  }

  field.push('"')
  field
}
