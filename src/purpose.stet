// What a filter is for, which decides how many values it's sent at once and how its lines are read.
import ./escaping

// One that overwrites a field gets one value and gives one part, in which a tab is data. One that
// adds columns gives a part for each, with tabs between them.
pub type Purpose = overwrite | add(values: Size, parts: Size)

pub fn Purpose.values(self) -> Size {
  if self is :add(values, _) { values } else { 1 }
}

pub fn Purpose.parts(self) -> Size {
  if self is :add(_, parts) { parts } else { 1 }
}

// Sets `parts` to what a line of the filter's output says. A Checker has to have passed the line.
pub inline fn Purpose.read(self, line: [u8], edit parts: List<List<u8>>) {
  claim @is_read_as(line, parts)

  match self {
    :overwrite => {
      parts.clear()
      parts.push(escaping.read_line(line) else panic("the answers were checked"))
    }
    :add(_, count) =>
      parts = escaping.read_parts(line, count) else panic("the answers were checked")
  }
}

pub spec fn Purpose.is_read_as(self, line: [u8], parts: [List<u8>]) -> Bool {
  match self {
    :overwrite => parts.size == 1 and parts[0] == escaping.value_in(line)
    :add(_, count) => parts.size == count and escaping.are_parts_in(parts, line)
  }
}
