// Works out which fields of a record go to which filter.
import ./columns { BadColumn, ColumnName }
import ./records { Record }

// The user's name for a column, and the index of its filter.
pub data Choice { column: ColumnName, filter: Size }

// Both are indexes, counting from 0.
pub data Route { field: Size, filter: Size }

// Returns the routes from left to right. `headings` is none if the table has no header.
pub fn routes_for(choices: [Choice], headings: [List<u8>]?) -> List<Route> {
  claim if succeeds {
    are_in_order(result) and are_chosen(result, choices, headings)
  }

  var routes = List<Route>()
  for choice in choices {
    invariant every i in 0..routes.size {
      every j in i + 1..routes.size { routes[i].field != routes[j].field }
    }

    field = columns.field_named(choice.column, headings)
    if routes.any(route => route.field == field) {
      fail BadColumn { column: choice.column, mistake: :chosen_twice }
    }

    routes.push(Route { field, filter: choice.filter })
  }

  routes.sort_by(route => route.field)
  routes
}

// Fills `picked` with this record's routes. A blank field that's skipped has none.
pub inline fn pick(edit picked: List<Route>, routes: [Route], record: Record, skips_blanks: Bool) {
  proved require picked.is_empty() and are_in_order(routes)

  claim if succeeds { are_picked(picked, routes, record, skips_blanks) }

  // A missing field isn't a blank one.
  claim succeeds == every route in routes { route.field < record.fields.size }

  if routes.last() is some(last) { columns.require_field(record, last.field) }
  for route in routes {
    if not (skips_blanks and record.has_blank_value(route.field)) { picked.push(route) }
  }
}

pub spec fn are_picked(
  picked: [Route],
  routes: [Route],
  record: Record,
  skips_blanks: Bool,
) -> Bool {
  picked == routes.filter(route => not (skips_blanks and record.is_blank_at(route.field)))
    and are_in_order(picked)
    and every route in picked {
      route.field < record.fields.size and not (skips_blanks and record.is_blank_at(route.field))
    }
}

// From left to right, and no field twice.
pub spec fn are_in_order(routes: [Route]) -> Bool {
  every i in 0..routes.size {
    every j in i + 1..routes.size { routes[i].field < routes[j].field }
  }
}

// There's a route for each choice, and no other.
pub spec fn are_chosen(routes: [Route], choices: [Choice], headings: [List<u8>]?) -> Bool {
  (every route in routes {
    any choice in choices { is_route_for(choice, route, headings) }
  })
    and every choice in choices {
      any route in routes { is_route_for(choice, route, headings) }
    }
}

spec fn is_route_for(choice: Choice, route: Route, headings: [List<u8>]?) -> Bool {
  route.filter == choice.filter and columns.is_name_of(choice.column, route.field, headings)
}
