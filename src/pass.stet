// Follows one pass through the table. It tells the header from the other records, and works out
// from the first record which fields the user's columns are.
import ./layout { Addition, Layout }
import ./records { Record }
import ./selection { Choice, Route }

pub type Role = empty_line | header | body

pub type Pass {
  pub readonly choices: List<Choice>,
  pub readonly additions: List<Addition>,
  pub readonly has_header: Bool,
  // The first record settles these. There's no layout unless columns are added.
  pub readonly is_past_first_record: Bool = false,
  pub readonly headings: List<List<u8>>? = none,
  pub readonly routes: List<Route> = [],
  pub readonly layout: Layout? = none,
  // These are the latest record's. Making a list for each record would slow down every run.
  pub readonly role: Role = :empty_line,
  pub readonly picked: List<Route> = [],
}
  claim (@headings is not none) == (@is_past_first_record and @has_header)
  claim (@layout is not none) == (@is_past_first_record and not @additions.is_empty())

  // Without a header, settling the columns can't fail.
  claim @has_header
    or (selection.routes_for(@choices, none) succeeds
      and layout.lookups_for(@additions, none) succeeds)

  // The fields that were found are those that the user named.
  claim selection.are_in_order(@routes)
  claim if @is_past_first_record { selection.are_chosen(@routes, @choices, @headings) }
  claim if @layout is some(found) { found.is_for(@additions, @headings) }

pub fn Pass.new(choices: [Choice], additions: [Addition], has_header: Bool) -> Pass {
  claim if succeeds {
    result.choices == choices
      and result.additions == additions
      and result.has_header == has_header
      and not result.is_past_first_record
  }

  // Without a header, a wrong column is refused even if the table turns out to have no record.
  if not has_header {
    _ = selection.routes_for(choices, none)
    _ = layout.lookups_for(additions, none)
  }

  Pass { choices, additions, has_header }
}

// Moves on to the table's next record, and sets `role` and `picked` for it.
// It runs for every record, and a table of tiny ones takes longer if it isn't inlined.
pub inline fn Pass.admit(edit self, record: Record, skips_blanks: Bool) {
  spec is_empty_line = record.fields.is_empty()
  spec is_first = not is_empty_line and not old @is_past_first_record
  claim if succeeds {
    (@role is :empty_line) == is_empty_line and (@role is :header) == (is_first and @has_header)
  }

  // The first record settles the columns, and nothing changes them after it.
  claim @choices == old @choices and @additions == old @additions and @has_header == old @has_header
  claim if is_first {
    fails or @is_settled_by(record)
  } else {
    self == Pass { ..old self, role: @role, picked: @picked }
  }

  // Nothing is picked from the header or an empty line.
  claim if succeeds {
    if @role is :body {
      selection.are_picked(@picked, @routes, record, skips_blanks)
    } else {
      @picked.is_empty()
    }
  }

  // Any other record is refused just if it lacks a chosen column.
  claim if not is_empty_line and not (is_first and @has_header) {
    succeeds == every route in @routes { route.field < record.fields.size }
  }

  @picked.clear()
  @role = if record.fields.is_empty() {
    :empty_line
  } else if @has_header and not @is_past_first_record {
    :header
  } else {
    :body
  }

  if @role is :empty_line { return }
  if not @is_past_first_record { @settle(record) }
  if @role is :body { selection.pick(edit @picked, @routes, record, skips_blanks) }
}

fn Pass.settle(edit self, first: Record) {
  width = first.fields.size
  headings: List<List<u8>>? = if @has_header {
    List.filled_by(width, index => first.value(index))
  } else {
    none
  }

  routes = selection.routes_for(@choices, headings)
  layout: Layout? = if @additions.is_empty() {
    none
  } else {
    Layout.new(@additions, headings, width)
  }

  self = Pass { ..self, is_past_first_record: true, headings, routes, layout }
}

// The first record, header or not, sets the width, and a header's values are the headings.
spec fn Pass.is_settled_by(self, first: Record) -> Bool {
  @is_past_first_record
    and (@layout is not some(found) or found.width == first.fields.size)
    and (@headings is not some(all)
      or (all.size == first.fields.size and every i in 0..all.size { all[i] == first.value_at(i) }))
}
