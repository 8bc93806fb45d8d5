import ./columns { ShortRecord }
import ./fields { Dialect }
import ./pass { Pass }
import ./records { Splitter }

// Gives each column a filter of its own, and shows each record's routes as FIELD>FILTER.
fn routes_in(
  input: Str,
  columns: [Str],
  has_header: Bool = false,
  skips_blanks: Bool = false,
) -> List<Text> {
  choices = List.filled_by(columns.size, filter => Choice { column: columns[filter].bytes, filter })
  var pass = Pass.new(choices, [], has_header)
  var splitter = Splitter.new(Dialect {}), shown = List<Text>()
  splitter.add(input.bytes)
  while splitter.next() {
    record = splitter.record()
    pass.admit(record, skips_blanks)
    shown.push(pass.picked.map(route => "{route.field}>{route.filter}").join(" "))
  }

  shown
}

test "routes go from left to right, and an empty line has none" {
  expect routes_in("a,b,c\n\na,b,c,d\n", ["3", "1"]) == ["0>1 2>0", "", "0>1 2>0"]
}

test "the header is the first line that isn't empty, and it names the columns" {
  expect routes_in("\nid,\"full name\",1\na,b,c\n", ["full name", "1"], true) == ["", "", "0>1 1>0"]
}

test "a record that lacks a chosen column is refused" {
  expect routes_in("a,b\nc\n", ["2"]) fails ShortRecord { line: 2, fields: 1, needed: 2 }
}

test "a blank field has no route if blanks are skipped, but a missing one is still refused" {
  table = " ,b\na,\"\"\n,\t\n"
  expect routes_in(table, ["1", "2"], skips_blanks: true) == ["1>1", "0>0", ""]
  expect routes_in(table, ["1", "2"]) == ["0>0 1>1", "0>0 1>1", "0>0 1>1"]
  expect routes_in(" \n", ["1", "2"], skips_blanks: true) fails ShortRecord { needed: 2, .. }
}

test "a column has to be named clearly, and only once" {
  expect routes_in("", [each("-1", "id")]) fails BadColumn { mistake: :not_a_number, .. }
  expect routes_in("", [each("0", "99999999999999999999")]) fails BadColumn {
    mistake: :out_of_range,
    ..,
  }

  expect routes_in("a,b\n", ["3"], true) fails BadColumn { mistake: :out_of_range, .. }
  expect routes_in("a,b\n", ["c"], true) fails BadColumn { mistake: :unknown_name, .. }
  expect routes_in("a,a\n", ["a"], true) fails BadColumn { mistake: :ambiguous_name, .. }
  expect routes_in("a,b\n", ["b", "2"], true) fails BadColumn { mistake: :chosen_twice, .. }
}

test "a number is never taken for a heading" {
  number = each("0", "00", "2027", "72057594037927938", "99999999999999999999")
  expect routes_in("id,{number}\na,b\n", [number], true) fails BadColumn {
    mistake: :out_of_range,
    ..,
  }
}
