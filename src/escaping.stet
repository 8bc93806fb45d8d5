// How a value is spelled on its way to and from a filter, where it has to be one line, or one
// of a line's parts, which have tabs between them.

// Returns what follows the backslash that stands for `byte`, or none if it needs no escape.
table letter_for(byte: u8) -> u8? {
  '\\' => '\\'
  '\n' => 'n'
  '\r' => 'r'
  '\t' => 't'
  0    => '0'
  else => none
}

// Capitals count too, so that a filter such as `tr a-z A-Z` doesn't damage an escape.
table byte_for(letter: u8) -> u8? {
  '\\'       => '\\'
  'n' or 'N' => '\n'
  'r' or 'R' => '\r'
  't' or 'T' => '\t'
  '0'        => 0
  else       => none
}

// Sets `line` to one line that has each of `values` as a part.
pub inline fn write_line(edit line: List<u8>, values: [List<u8>]) {
  claim line == line_for(values)

  line.clear()
  for at, value in values {
    if at > 0 { line.push('\t') }
    put_escaped(edit line, value)
  }

  line.push('\n')
}

// This and `unescape` run for every value, and tiny ones take longer if they aren't inlined.
inline fn put_escaped(edit out: List<u8>, value: [u8]) {
  claim out == old out + escaped(value)

  for at, byte in value {
    invariant out + escaped(value[at..]) == old out + escaped(value)

    if letter_for(byte) is some(letter) {
      out.push('\\')
      out.push(letter)
    } else {
      out.push(byte)
    }
  }
}

// Returns the value that a line spells, or none if it has a backslash that begins no escape. The
// line may end with LF, CR LF or nothing.
pub fn read_line(line: [u8]) -> List<u8>? {
  // Whatever `write_line` writes for one value reads back as that value.
  claim every value: [u8] {
    if line == line_for([value]) { result is some(found) and found == value }
  } by {
    round_trip(value)
  }

  claim if result is some(found) { found == value_in(line) }

  unescape(without_ending(line))
}

// An empty line has any number of parts, all of them empty.
pub fn has_parts(line: [u8], count: Size) -> Bool {
  text = without_ending(line)
  text.is_empty() or text.count(byte => byte == '\t') + 1 == count
}

// Returns the `count` values that a line's parts spell, or none if it has another number of parts
// or a backslash that begins no escape.
pub fn read_parts(line: [u8], count: Size) -> List<List<u8>>? {
  // Whatever `write_line` writes reads back as the same values.
  claim every given: List<List<u8>> {
    if line == line_for(given) and given.size == count { result is some(found) and found == given }
  } by {
    parts_round_trip(given)
  }

  claim if result is some(found) { found.size == count and are_parts_in(found, line) }

  text = without_ending(line)
  if text.is_empty() { return List.filled(count, List<u8>()) }

  var values = List<List<u8>>()
  for part in text.split('\t') {
    invariant _rest.remaining() == text.parts('\t')[values.size..]
    invariant every i in 0..values.size { values[i] == unescaped(text.parts('\t')[i]) }

    values.push(try unescape(part))
  }

  if values.size == count { values } else { none }
}

fn without_ending(line: [u8]) -> [u8] {
  line.strip_suffix("\r\n") else line.strip_suffix("\n") else line
}

inline fn unescape(text: [u8]) -> List<u8>? {
  claim (result is not none) == is_well_formed(text)
  claim if result is some(found) { found == unescaped(text) }

  var value = List<u8>(), at = 0
  value.reserve(text.size)
  while at < text.size {
    invariant at <= text.size and value + unescaped(text[at..]) == unescaped(text)

    if text[at] == '\\' {
      value.push(try byte_for(try text.get(at + 1)))
      at += 2
    } else {
      value.push(text[at])
      at += 1
    }
  }

  value
}

pub spec fn line_for(values: [List<u8>]) -> [u8] {
  claim is_one_line(result)

  tabbed(values) + ['\n']
}

pub spec fn is_one_line(text: [u8]) -> Bool {
  text.find_where(byte => byte == '\n') == text.size - 1
}

pub spec fn value_in(line: [u8]) -> [u8] { unescaped(text_of(line)) }

pub spec fn are_parts_in(values: [List<u8>], line: [u8]) -> Bool {
  if text_of(line).is_empty() {
    return every value in values { value.is_empty() }
  }

  parts = text_of(line).parts('\t')
  values.size == parts.size and every i in 0..parts.size { values[i] == unescaped(parts[i]) }
}

spec fn text_of(line: [u8]) -> [u8] {
  if line.last() != '\n' { return line }
  line[..line.size - if line.get(line.size - 2) == '\r' { 2 } else { 1 }]
}

// Two records share a pure filter's answer only if they have the same values.
pub proof fn other_values_make_another_line(values: [List<u8>], others: [List<u8>]) {
  require values.size == others.size

  claim if line_for(values) == line_for(others) { values == others }

  parts_round_trip(values)
  parts_round_trip(others)
}

// A value makes exactly one line, which spells that value.
pub proof fn a_value_makes_one_line(value: [u8]) {
  spec line = line_for([value])
  claim line.find_where(byte => byte == '\n') == line.size - 1
  claim value_in(line) == value

  round_trip(value)
}

spec fn escaped(value: [u8]) -> [u8] {
  // No value can break its line, or hide a tab or a NUL from a filter that splits on them.
  claim every byte in result { byte != '\n' and byte != '\r' and byte != '\t' and byte != 0 }

  first = value.first() else return []
  (if letter_for(first) is some(letter) { ['\\', letter] } else { [first] }) + escaped(value[1..])
}

spec fn tabbed(values: [List<u8>]) -> [u8] {
  claim every byte in result { byte != '\n' and byte != '\r' }

  last = values.last() else return []
  if values.size == 1 {
    escaped(last)
  } else {
    tabbed(values[..values.size - 1]) + ['\t'] + escaped(last)
  }
}

spec fn is_well_formed(text: [u8]) -> Bool {
  if text.size == 0 { return true }
  if text[0] != '\\' { return is_well_formed(text[1..]) }
  text.size > 1 and byte_for(text[1]) is not none and is_well_formed(text[2..])
}

spec fn unescaped(text: [u8]) -> [u8] {
  if text.size == 0 { return [] }
  if text[0] == '\\' and text.size > 1 and byte_for(text[1]) is some(byte) {
    [byte] + unescaped(text[2..])
  } else {
    [text[0]] + unescaped(text[1..])
  }
}

proof fn round_trip(value: [u8]) {
  claim is_well_formed(escaped(value)) and unescaped(escaped(value)) == value

  if value.size > 0 { round_trip(value[1..]) }
}

proof fn parts_round_trip(values: [List<u8>]) {
  spec parts = tabbed(values).parts('\t')
  claim text_of(line_for(values)) == tabbed(values)
  claim if tabbed(values).is_empty() {
    every value in values { value.is_empty() }
  }

  claim if values.size > 0 {
    parts.size == values.size and every i in 0..values.size {
      is_well_formed(parts[i]) and unescaped(parts[i]) == values[i]
    }
  }

  if values.last() is some(last) {
    spec others = values[..values.size - 1]
    round_trip(last)
    parts_round_trip(others)
  }
}
