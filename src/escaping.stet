// How a value is spelled on its way to and from a filter, where it has to be one line.

// Returns what follows the backslash that stands for `byte`, or none if it needs no escape.
table letter_for(byte: u8) -> u8? {
  '\\' => '\\'
  '\n' => 'n'
  '\r' => 'r'
  '\t' => 't'
  0    => '0'
  else => none
}

// Capitals count too, so that a filter such as `tr a-z A-Z` doesn't damage an escape.
table byte_for(letter: u8) -> u8? {
  '\\'       => '\\'
  'n' or 'N' => '\n'
  'r' or 'R' => '\r'
  't' or 'T' => '\t'
  '0'        => 0
  else       => none
}

// Appends `value` as one line.
pub fn put_line(edit out: List<u8>, value: [u8]) {
  for byte in value {
    if letter_for(byte) is some(letter) {
      out.push('\\')
      out.push(letter)
    } else {
      out.push(byte)
    }
  }

  out.push('\n')
}

// Returns the value that a line spells, or none if it has a backslash that begins no escape. The
// line may end with LF, CR LF or nothing.
pub fn read_line(line: [u8]) -> List<u8>? {
  unescape(line.strip_suffix("\r\n") else line.strip_suffix("\n") else line)
}

fn unescape(text: [u8]) -> List<u8>? {
  var value = List<u8>(), at = 0
  value.reserve(text.size)
  while at < text.size {
    if text[at] == '\\' {
      value.push(try byte_for(try text.get(at + 1)))
      at += 2
    } else {
      value.push(text[at])
      at += 1
    }
  }

  value
}
