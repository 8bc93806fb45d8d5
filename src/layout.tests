import ./columns { BadColumn, ShortRecord }
import ./pass { Pass }
import ./records { Splitter }

fn names_of(list: Str) -> List<ColumnName> { list.bytes.split(',').map(name => copy name) }

// Each addition is its COLUMNS and its NAMES.
fn checked(additions: [(Str, Str)], has_header: Bool, has_quotes: Bool = true) -> List<Addition> {
  given = List.filled_by(additions.size, filter => Addition {
    columns: names_of(additions[filter].0),
    names: names_of(additions[filter].1),
    filter,
  })

  check_additions(given, Dialect { has_quotes }, has_header)
  given
}

// Shows the values that each line gains, if every filter gives back what it was asked.
fn gains(input: Str, additions: [(Str, Str)], has_header: Bool = false) -> List<Text> {
  var pass = Pass.new([], checked(additions, has_header), has_header)
  var splitter = Splitter.new(Dialect {}), shown = List<Text>()
  splitter.add(input.bytes)
  while splitter.next() {
    record = splitter.record()
    pass.admit(record, skips_blanks: false)
    added: List<List<u8>> = match (pass.role, pass.layout) {
      (:empty_line, _) | (_, none) => []
      (:header, some(layout)) => layout.names()
      (:body, some(layout)) => {
        layout.check(record)
        layout.added_to(record, layout.lookups.map(lookup => lookup.values_in(record)))
      }
    }

    shown.push(added.map(value => "<{value.utf8_lossy()}>").join(""))
  }

  shown
}

test "columns are read in the order that they're given, any number of times" {
  expect gains("a,\"b\"\n\nc,d\n", [("2,1", "x,y"), ("2,2", "z,w")])
    == ["<b><a><b><b>", "", "<d><c><d><d>"]
}

test "the header is the first line that isn't empty, and it gains the names" {
  expect gains("\nid,city\n1,York\n", [("city,1", "y,x"), ("id", "2027")], true)
    == ["", "<y><x><2027>", "<York><1><1>"]
}

test "a record is filled up to the width of the first, header or not" {
  expect gains("\na,b,c\nd\ne,f\n", [("1", "x")]) == ["", "<a>", "<><><d>", "<><e>"]
  expect gains("a,b,c\nd\n", [("1", "x")], true) == ["<x>", "<><><d>"]
}

test "a record that's longer than the first is refused" {
  has_header = each(false, true)
  expect gains("a,b\nc\n\nd,e,\n", [("1", "x")], has_header) fails LongRecord {
    line: 4,
    fields: 3,
    width: 2,
  }
}

test "a record that lacks a column that's read is refused" {
  expect gains("a,b\nc\n", [("1", "x"), ("2,1", "y,z")], each(false, true)) fails ShortRecord {
    line: 2,
    fields: 1,
    needed: 2,
  }
}

test "a new column can't be read" {
  expect gains("a\n", [("1", "x"), ("2", "y")]) fails ShortRecord { line: 1, .. }
  expect gains("a\n", [("1", "x"), ("2", "y")], true) fails BadColumn { mistake: :out_of_range, .. }
  expect gains("a\n", [("1", "x"), ("x", "y")], true) fails BadColumn { mistake: :unknown_name, .. }
}

test "a new name can't be given twice" {
  has_header = each(false, true)
  expect checked([("1", "x,y,x")], has_header) fails BadName { mistake: :given_twice, .. }
  expect checked([("1", "x"), ("1", "y,x")], has_header) fails BadName { mistake: :given_twice, .. }
}

test "a new name can't be a heading, however that's spelled" {
  header = each("a,y\n", "a,\"y\"\r\n", "\u{feff}y,a\n")
  expect gains(header, [("a,a", "x,y")], true) fails BadName { mistake: :already_a_heading, .. }
  expect gains(header, [("1", "y")]).size == 1
}

test "a name that needs quotes is refused only if it would be written without them" {
  additions = [("1", each("a\nb", "a\r"))]
  expect checked(additions, true, has_quotes: false) fails BadName { mistake: :needs_quotes, .. }
  expect checked(additions, false, has_quotes: false) succeeds
  expect checked(additions, true) succeeds
}
