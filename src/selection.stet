// Works out which fields of a record go to which filter.
import ./fields { Dialect }
import ./records { Record }

// The user's name for a column, which is its number or its heading, and the index of its filter.
pub data Choice { column: List<u8>, filter: Size }

// Both are indexes, counting from 0.
pub data Route { field: Size, filter: Size }

pub table Mistake | message: Str {
  not_a_number    | "isn't a number from 1 up (to use names, pass --header)"
  unknown_name    | "isn't in the header"
  ambiguous_name  | "is in the header more than once"
  chosen_twice    | "is chosen more than once"
}

pub data BadColumn { column: List<u8>, mistake: Mistake }
pub data ShortRecord { line: Int, fields: Size, needed: Int }

// It follows one pass through the table. `routes` is none until the header has been seen.
pub type Selection { dialect: Dialect, choices: List<Choice>, routes: List<Route>? }

pub fn Selection.new(dialect: Dialect, choices: [Choice], has_header: Bool) -> Selection {
  Selection { dialect, choices, routes: if has_header { none } else { resolve(choices, none) } }
}

// Returns the routes of the table's next record, from left to right. The header and empty lines
// have none.
pub fn Selection.routes_of(edit self, record: Record) -> List<Route> {
  if record.fields.is_empty() { return [] }
  if @routes is none {
    headings = List.filled_by(record.fields.size, index => @dialect.value_of(record.field(index)))
    @routes = resolve(@choices, headings)
    return []
  }

  routes = @routes else panic("the header has been seen")
  if routes.last() is some(last) and last.field >= record.fields.size {
    fail ShortRecord { line: record.line, fields: record.fields.size, needed: last.field + 1 }
  }

  routes
}

fn resolve(choices: [Choice], headings: [List<u8>]?) -> List<Route> {
  var routes = List<Route>()
  for choice in choices {
    field = find_field(choice.column, headings) catch mistake {
      fail BadColumn { column: choice.column, mistake }
    }

    if routes.any(route => route.field == field) {
      fail BadColumn { column: choice.column, mistake: :chosen_twice }
    }

    routes.push(Route { field, filter: choice.filter })
  }

  routes.sort_by(route => route.field)
  routes
}

// A number always means a position, even if a heading is spelled the same.
fn find_field(column: [u8], headings: [List<u8>]?) -> Size {
  if column.parse_digits(10) is some(number) and Size.of(number - 1) is some(field) {
    if headings is some(all) and field >= all.size { fail Mistake.unknown_name }
    return field
  }

  all = headings else fail Mistake.not_a_number
  if all.count(heading => heading == column) > 1 { fail Mistake.ambiguous_name }
  all.find_where(heading => heading == column) else fail Mistake.unknown_name
}
