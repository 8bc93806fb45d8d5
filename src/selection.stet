// Works out which fields of a record go to which filter.
import ./records { Record }

// A column's number or its heading.
pub type ColumnName = List<u8> where it.size > 0

// The user's name for a column, and the index of its filter.
pub data Choice { column: ColumnName, filter: Size }

// Both are indexes, counting from 0.
pub data Route { field: Size, filter: Size }

pub table Mistake | message: Str {
  not_a_number    | "isn't a number from 1 up (to use names, pass --header)"
  out_of_range    | "is out of range (a number is a position, counting from 1)"
  unknown_name    | "isn't in the header"
  ambiguous_name  | "is in the header more than once"
  chosen_twice    | "is chosen more than once"
}

pub data BadColumn { column: List<u8>, mistake: Mistake }
pub data ShortRecord { line: Int, fields: Size, needed: Int }

// It follows one pass through the table. `routes` is none until the header has been seen.
pub type Selection {
  pub readonly choices: List<Choice>,
  pub readonly skips_blanks: Bool,
  pub readonly routes: List<Route>?,
  pub readonly headings: List<List<u8>>? = none,
  // The latest record's own routes. Making a list for each record would slow down every run.
  pub readonly current: List<Route> = [],
}
  claim if @routes is some(routes) {
    are_in_order(routes) and are_chosen(routes, @choices, @headings)
  }

pub fn Selection.new(choices: [Choice], has_header: Bool, skips_blanks: Bool) -> Selection {
  claim if succeeds {
    result.choices == choices and result.headings is none and (result.routes is none) == has_header
  }

  claim if succeeds { result.skips_blanks == skips_blanks }

  Selection {
    choices,
    skips_blanks,
    routes: if has_header { none } else { resolve(choices, none) },
  }
}

// Sets `current` to the routes of the table's next record, from left to right. The header and empty
// lines have none, and nor has a blank field that's skipped.
// It runs for every record, and a table of tiny ones takes longer if it isn't inlined.
pub inline fn Selection.admit(edit self, record: Record) {
  spec is_empty_line = record.fields.is_empty()
  spec is_header = old @routes is none and not is_empty_line
  claim if succeeds {
    if is_empty_line or is_header {
      @current.is_empty()
    } else {
      @routes is some(routes)
        and @current
          == routes.filter(route => not (@skips_blanks and record.is_blank_at(route.field)))
    }
  }

  claim every route in @current { not (@skips_blanks and record.is_blank_at(route.field)) }

  // A missing field isn't a blank one.
  claim if not is_empty_line and old @routes is some(routes) {
    succeeds == every route in routes { route.field < record.fields.size }
  }

  claim if succeeds {
    are_in_order(@current) and every route in @current { route.field < record.fields.size }
  }

  claim if succeeds and is_header {
    @routes is not none
      and @headings is some(headings)
      and headings.size == record.fields.size
      and every i in 0..headings.size { headings[i] == record.value_at(i) }
  }

  claim if is_header {
    @choices == old @choices and @skips_blanks == old @skips_blanks
  } else {
    self == Selection { ..old self, current: @current }
  }

  @current.clear()
  if record.fields.is_empty() { return }
  if @routes is none {
    headings = List.filled_by(record.fields.size, index => record.value(index))
    self = Selection { ..self, routes: resolve(@choices, headings), headings }
    return
  }

  routes = @routes else panic("the header has been seen")
  if routes.last() is some(last) and last.field >= record.fields.size {
    fail ShortRecord { line: record.line, fields: record.fields.size, needed: last.field + 1 }
  }

  for route in routes {
    if not (@skips_blanks and record.has_blank_value(route.field)) { @current.push(route) }
  }
}

fn resolve(choices: [Choice], headings: [List<u8>]?) -> List<Route> {
  claim if succeeds {
    are_in_order(result) and are_chosen(result, choices, headings)
  }

  var routes = List<Route>()
  for choice in choices {
    invariant every i in 0..routes.size {
      every j in i + 1..routes.size { routes[i].field != routes[j].field }
    }

    field = field_named(choice.column, headings)
    if routes.any(route => route.field == field) {
      fail BadColumn { column: choice.column, mistake: :chosen_twice }
    }

    routes.push(Route { field, filter: choice.filter })
  }

  routes.sort_by(route => route.field)
  routes
}

pub fn field_named(column: ColumnName, headings: [List<u8>]?) -> Size {
  claim if succeeds { is_name_of(column, result, headings) }

  find_field(column, headings) catch mistake { fail BadColumn { column, mistake } }
}

// A number always means a position, even if a heading is spelled the same.
fn find_field(column: ColumnName, headings: [List<u8>]?) -> Size {
  claim if succeeds { is_name_of(column, result, headings) }

  if column.all(byte => byte.is_digit()) {
    number = column.parse_digits(10) else fail Mistake.out_of_range
    field = Size.of(number - 1) else fail Mistake.out_of_range
    if headings is some(all) and field >= all.size { fail Mistake.out_of_range }
    return field
  }

  all = headings else fail Mistake.not_a_number
  if all.count(heading => heading == column) > 1 { fail Mistake.ambiguous_name }
  all.find_where(heading => heading == column) else fail Mistake.unknown_name
}

// From left to right, and no field twice.
pub spec fn are_in_order(routes: [Route]) -> Bool {
  every i in 0..routes.size {
    every j in i + 1..routes.size { routes[i].field < routes[j].field }
  }
}

// There's a route for each choice, and no other.
spec fn are_chosen(routes: [Route], choices: [Choice], headings: [List<u8>]?) -> Bool {
  (every route in routes {
    any choice in choices { is_route_for(choice, route, headings) }
  })
    and every choice in choices {
      any route in routes { is_route_for(choice, route, headings) }
    }
}

spec fn is_route_for(choice: Choice, route: Route, headings: [List<u8>]?) -> Bool {
  route.filter == choice.filter and is_name_of(choice.column, route.field, headings)
}

// A field is named by its number, or by a heading that isn't empty.
pub spec fn is_name_of(column: [u8], field: Int, headings: [List<u8>]?) -> Bool {
  if column.is_empty() { return false }
  if every byte in column { '0' <= byte <= '9' } { return column.parse_digits(10) == field + 1 }

  headings is some(all)
    and all.get(field) == column
    and all.count(heading => heading == column) == 1
}
