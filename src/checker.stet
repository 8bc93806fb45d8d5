// Checks a filter's answers as they arrive, as far as they can be without their values.
import streams
import system
import ./escaping
import ./fields { Dialect }
import ./purpose { Purpose }

pub table Flaw   | message: Str {
  bad_escape     | `has a backslash that isn't part of \\, \n, \r, \t or \0`
  needs_quotes   | "has the delimiter or a line break, which needs quotes"
  like_utf8_mark | "would begin the table with a byte-order mark, which needs quotes"
  wrong_parts    | "has the wrong number of parts (it needs one for each name, with tabs between them)"
}

// `line` is a line of the filter's output, counting from 1.
pub data BadAnswer { line: Int, flaw: Flaw }

pub type Checker {
  dialect: Dialect,
  purpose: Purpose,
  // Whether some answer can be used only if it turns out to equal its value.
  pub readonly has_doubtful_answer: Bool = false,
  arriving: streams.LineReader,
}

pub fn Checker.new(dialect: Dialect, purpose: Purpose) -> Checker {
  Checker { dialect, purpose, arriving: streams.LineReader.new(system.no_limit) }
}

// Checks the lines that end in the next chunk of the filter's output.
pub fn Checker.receive(edit self, take chunk: List<u8>) { @check_lines(chunk, false) }

// Call this when the filter has exited, since its last line may have no ending.
pub fn Checker.end_output(edit self) { @check_lines([], true) }

fn Checker.check_lines(edit self, take chunk: List<u8>, has_ended: Bool) {
  while @arriving.next_from_buffer(edit chunk, has_ended) catch _ { panic("lines have no limit") } {
    line = @arriving.line_with_ending()
    finding = match @purpose {
      :overwrite => check_value(@dialect, line)
      :add(_, parts) => check_parts(@dialect, line, parts)
    }

    match finding {
      :usable => {}
      :doubtful => @has_doubtful_answer = true
      :flawed(flaw) => fail BadAnswer { line: @arriving.number, flaw }
    }
  }
}

type Finding = usable | doubtful | flawed(Flaw)

fn check_value(dialect: Dialect, line: [u8]) -> Finding {
  if is_plainly_writable(dialect, line) { return :usable }

  value = escaping.read_line(line) else return :flawed(:bad_escape)
  if dialect.can_hold(value) { return :usable }
  if dialect.has_separator(value) { :flawed(:needs_quotes) } else { :doubtful }
}

// A new field has no value of its own whose spelling it could keep, so no part is left in doubt.
fn check_parts(dialect: Dialect, line: [u8], count: Size) -> Finding {
  if not escaping.has_parts(line, count) { return :flawed(:wrong_parts) }
  if is_plainly_writable(dialect, line) { return :usable }

  parts = escaping.read_parts(line, count) else return :flawed(:bad_escape)
  if parts.all(part => dialect.can_hold(part)) { :usable } else { :flawed(:needs_quotes) }
}

// Most lines can't be wrong, and needn't be decoded twice.
fn is_plainly_writable(dialect: Dialect, line: [u8]) -> Bool {
  dialect.has_quotes and not line.has('\\')
}
