// A model of the whole program. It builds the input and the output from cells, and parses nothing.
import server/scenarios { run_command }
import ../main { printed, refused_as_utf16, with_tool }
import ./shell { Reply }

// In a cell, | stands for the delimiter, and ~ for one that isn't in use.
table Cell | spelling: Str   | value: Str  | unquoted: Str {
  empty    | ""              | ""          | ""
  word     | "a"             | "a"         | "a"
  quoted   | "\"a\""         | "a"         | "\"a\""
  hollow   | "\"\""          | ""          | "\"\""
  space    | " "             | " "         | " "
  unused   | "~"             | "~"         | "~"
  padded   | "\" \t\""       | " \t"       | "\" \""
  inches   | "5\""           | "5\""       | "5\""
  awkward  | "\"|\"\"\r\n\"" | "|\"\r\n"   | "\"open"
  slash    | "\\n\0~"        | "\\n\0~"    | "\\n\0~"
  carriage | "a\r"           | "a\r"       | "a\r"
  marked   | "\u{feff}a"     | "\u{feff}a" | "\u{feff}a"
}

table Separator | option: Str | text: Str | unused: Str {
  comma         | ""          | ","       | "\t"
  semicolon     | "-d ';'"    | ";"       | ","
  tab           | "-d tab"    | "\t"      | ","
}

table Ending | text: Str {
  unix       | "\n"
  windows    | "\r\n"
  gap        | "\n\n"
}

// What happens to a column. The columns of one kind share a filter.
type Treatment = echo | number | number_once | reply | keep

type Treatments = List<Treatment> where 1 <= it.size <= 3
type Width = Int where 1 <= it <= 4
type Row { cells: [Cell; 4], width: Width, ending: Ending }

// A filter that adds columns. It numbers its lines, and so has a name for each column that it
// reads, unless it gives one reply to everything, for one name or two.
type Extension { columns: Indexes, is_pure: Bool, reply: Reply?, has_two_names: Bool }

type Index = Int where 0 <= it <= 2
type Indexes = List<Index> where 1 <= it.size <= 3
type Extensions = List<Extension> where it.size <= 3

type Trial {
  separator: Separator,
  has_quotes: Bool,
  has_mark: Bool,
  first_line_is_empty: Bool,
  has_header: Bool,
  skips_blanks: Bool,
  rows: List<Row>,
  short_row: u8,  // Any other row is widened to have the chosen columns.
  has_last_ending: Bool,
  treatments: Treatments,
  reply: Reply,
  extensions: Extensions,
  long_row: u8,  // If there are extensions, any other row is cut down to the first's width.
}

// A field as it's written, and what it says.
data Written { spelling: Text, value: Text }
data Line { fields: List<Written>, ending: Text }

type Refusal = carriage_return | short_record | long_record | unwritable | wrong_parts

fn Trial.arguments(self) -> Text {
  var arguments = "{@separator.option}"
  if not @has_quotes { arguments.add(" --no-quotes") }
  if @has_header { arguments.add(" -H") }
  if @skips_blanks { arguments.add(" --skip-blank") }
  for (treatment, option, command) in [
    (Treatment.echo, "-f", "cat"),
    (:number, "-f", "number"),
    (:number_once, "-p", "number"),
    (Treatment.reply, "-f", @reply.name),
  ] {
    columns = [2, 0, 1].filter(at => @treatments.get(at) == treatment)
    if columns.size > 0 { arguments.add(" {option} {@list_of(columns)} {command}") }
  }

  for index, extension in @extensions {
    option = if extension.is_pure { "-A" } else { "-a" }
    columns = @list_of(extension.columns.map(at => Int(at)))
    command = extension.reply?.name else "number"
    arguments.add(" {option} {columns} {extension.names(index).join(",")} {command}")
  }

  arguments
}

fn Trial.list_of(self, columns: [Int]) -> Text {
  columns.map(at => if @has_header { "{["x", "2", "z"][at]}" } else { "{at + 1}" }).join(",")
}

fn Extension.names(self, index: Int) -> List<Text> {
  count = if @reply is none { @columns.size } else if @has_two_names { 2 } else { 1 }
  List.filled_by(count, at => "new{index}.{at}")
}

fn Trial.needed_width(self) -> Int {
  var last: Int = @treatments.find_last_where(treatment => treatment != :keep) else -1
  for extension in @extensions {
    for at in extension.columns { last = max(last, at) }
  }

  last + 1
}

fn Trial.filled(self, text: Str) -> Text {
  text.replace("|", @separator.text).replace("~", @separator.unused)
}

fn Trial.lines(self) -> List<Line> {
  var lines = List<Line>()
  for index, row in @rows {
    var width = if index == @short_row { row.width } else { max(row.width, @needed_width()) }
    if @extensions.size > 0 and index != @long_row {
      width = min(width, @width_of(lines) else width)
    }

    var fields = row.cells[..width].map(cell => Written {
      spelling: @filled(if @has_quotes { cell.spelling } else { cell.unquoted }),
      value: @filled(if @has_quotes { cell.value } else { cell.unquoted }),
    })

    // A field's last carriage return isn't data before a lone line feed, and an empty line isn't a
    // record.
    var ending = "{if row.cells[width - 1] == :carriage { "\r\n" } else { row.ending.text }}"
    if index == @rows.size - 1 and not @has_last_ending { ending = "" }
    if width == 1 and row.cells[0] == :empty { fields.clear() }
    lines.push(Line { fields, ending })
  }

  lines
}

// The first record's width, if there is one yet.
fn Trial.width_of(self, lines: [Line]) -> Int? {
  if @has_header { return 3 }
  (try lines.first_where(line => line.fields.size > 0)).fields.size
}

// All that comes before the first row, with these names after the header's own.
fn Trial.preamble(self, names: [Text] = []) -> Text {
  var text = "{if @first_line_is_empty { "\n" } else { "" }}"
  if @has_header {
    added = names.map(name => "|{name}").join("")
    text.add(@filled(if @has_quotes { "\"x\"|y|z{added}\n" } else { "x|y|z{added}\r\n" }))
  }

  needs_mark = text == "" and @rows.first() is some(row) and row.cells[0] == :marked
  if @has_mark or needs_mark { "\u{feff}{text}" } else { text }
}

fn Trial.input(self) -> Text {
  lines = @lines().map(line => line.fields.map(f => f.spelling).join(@separator.text) + line.ending)
  @preamble() + lines.join("")
}

// The first record has no line ending, and has a carriage return outside quotes.
fn Trial.seems_to_end_lines_with_cr(self) -> Bool {
  if @has_header { return false }  // The header has an ending.

  lines = @lines()
  first = lines.first_where(line => line.fields.size > 0) else return false
  first.ending == "" and first.fields.any(field => {
    field.spelling.contains("\r") and not (@has_quotes and field.spelling.starts_with("\""))
  })
}

fn Trial.output(self) -> Text {
  if @seems_to_end_lines_with_cr() { fail Refusal.carriage_return }

  lines = @lines()
  if lines.any(line => 0 < line.fields.size < @needed_width()) { fail Refusal.short_record }

  width = @width_of(lines) else 0
  if @extensions.size > 0 and lines.any(line => line.fields.size > width) {
    fail Refusal.long_record
  }

  var names = List<Text>()
  for index, extension in @extensions { names.append(extension.names(index)) }

  var sent = @extensions.map(_ => List<List<Text>>())
  var text = @preamble(names), count = 0, sent_once = List<Text>()
  for line in lines {
    for at, field in line.fields {
      if at > 0 { text.add(@separator.text) }
      if @skips(field) {
        text.add(field.spelling)
        continue
      }

      answer: Text = match @treatments.get(at) else :keep {
        :keep | :echo => field.value
        :reply => @reply.value
        :number => {
          count += 1
          "{count}:{field.value}"
        }
        :number_once => {
          sent_once.push_unique(field.value)
          "{(sent_once.find(field.value) else panic("it's there")) + 1}:{field.value}"
        }
      }

      text.add(@spelling_for(answer, field, is_first: text == "", is_alone: line.fields.size == 1))
    }

    if @extensions.size > 0 and line.fields.size > 0 {
      text.add(@separator.text.repeat(width - line.fields.size))
      for index, extension in @extensions {
        if extension.columns.all(at => @skips(line.fields[at])) {
          text.add(@separator.text.repeat(extension.names(index).size))
          continue
        }

        for part in extension.answer_to(line, edit sent[index]) {
          text.add("{@separator.text}{@new_field_for(part)}")
        }
      }
    }

    text.add(line.ending)
  }

  text
}

fn Trial.skips(self, field: Written) -> Bool {
  @skips_blanks and field.value.replace(" ", "").replace("\t", "") == ""
}

// `sent` has the values on each line that the filter has had so far.
fn Extension.answer_to(self, line: Line, edit sent: List<List<Text>>) -> List<Text> {
  if @reply is some(reply) {
    count = @names(0).size
    parts = reply.value.split('\t').map(part => "{part}")
    if reply == :nothing { return List.filled(count, "") }
    if parts.size != count { fail Refusal.wrong_parts }
    return parts
  }

  values = @columns.map(at => line.fields[at].value)
  if not (@is_pure and sent.has(values)) { sent.push(values) }
  number = (sent.find_last_where(earlier => earlier == values) else panic("it's there")) + 1
  ["{number}:{values[0]}"] + values[1..]
}

fn Trial.new_field_for(self, part: Str) -> Text {
  has_separator = part.contains(@separator.text) or part.contains("\n")
  if not @has_quotes {
    if has_separator or part.ends_with("\r") { fail Refusal.unwritable }
    return part
  }

  is_quoted = has_separator or part.contains("\"") or part.contains("\r")
  if is_quoted { "\"{part.replace("\"", "\"\"")}\"" } else { part }
}

// The rules under "Answers" in NOTES.md.
fn Trial.spelling_for(self, answer: Str, field: Written, is_first: Bool, is_alone: Bool) -> Text {
  if answer == field.value { return field.spelling }

  would_be_misread = answer.contains(@separator.text)
    or answer.contains("\n")
    or answer.ends_with("\r")
    or (is_first and answer.starts_with("\u{feff}"))
  if not @has_quotes {
    if would_be_misread { fail Refusal.unwritable }
    return answer
  }

  is_quoted = would_be_misread
    or answer.contains("\"")
    or answer.contains("\r")
    or field.spelling.starts_with("\"")
    or (is_alone and answer == "")
  if is_quoted { "\"{answer.replace("\"", "\"\"")}\"" } else { answer }
}

fn Trial.check(self, buffer: u8) {
  if @needed_width() == 0 { return }

  outcome = run_command("--buffer {buffer} {@arguments()}", @input())
  expected = @output() catch refusal {
    expect outcome.exit_code == if refusal is :unwritable | :wrong_parts { 1 } else { 2 }
    expect outcome.stdout == ""
    return
  }

  expect outcome == printed(expected)
}

test "the whole program matches a simple model" (trial: Trial, buffer: u8) with scenarios {
  with_tool(() => Trial { ..trial, skips_blanks: false, extensions: [] }.check(buffer))
}

test "the whole program matches the model when it adds columns" (
  trial: Trial,
  first: Extension,
  buffer: u8,
) with scenarios {
  extensions = [first] + trial.extensions.first_items(2)
  with_tool(() => Trial { ..trial, skips_blanks: false, extensions }.check(buffer))
}

test "the whole program matches the model when it skips blanks" (trial: Trial, buffer: u8)
    with scenarios {
  with_tool(() => {
    Trial { ..trial, skips_blanks: true }.check(buffer)
    Trial { ..trial, skips_blanks: true, extensions: [] }.check(buffer)
  })
}

test "no table is published once all of its lines end with CR alone" (trial: Trial) with scenarios {
  if trial.needed_width() == 0 { return }

  table = "{trial.input()}\n".replace("\r\n", "\n").replace("\n", "\r")
  with_tool(() => {
    outcome = run_command(trial.arguments(), table)
    expect outcome.exit_code == 2 and outcome.stdout == ""
  })
}

test "no table is published after UTF-16's mark, whatever the options and its other faults" (
  trial: Trial,
  is_big_endian: Bool,
  damage: List<u8>,
) with scenarios {
  if trial.needed_width() == 0 { return }

  mark: [u8; 2] = if is_big_endian { [0xfe, 0xff] } else { [0xff, 0xfe] }
  with_tool(() => {
    expect run_command(trial.arguments(), concat([mark, trial.input(), damage])) == refused_as_utf16
  })
}

// Generated tables seldom have one field, where both ends of the table and of the line meet.
test "the whole program matches the model for any answer in a table's only field" with scenarios {
  (has_quotes, has_mark, has_last_ending, skips_blanks) =
    (each(false, true), each(false, true), each(false, true), each(false, true))
  with_tool(
    () => for cell in Cell.all {
      for reply in Reply.all {
        trial = Trial {
          separator: :comma,
          has_quotes,
          has_mark,
          first_line_is_empty: false,
          has_header: false,
          skips_blanks,
          rows: [Row { cells: [cell; 4], width: 1, ending: :unix }],
          short_row: 0,
          has_last_ending,
          treatments: [:reply],
          reply,
          extensions: [],
          long_row: 0,
        }

        trial.check(100)
        extension = Extension {
          columns: [0],
          is_pure: false,
          reply: :nothing,
          has_two_names: false,
        }

        Trial { ..trial, extensions: [extension] }.check(100)
      }
    }
  )
}
