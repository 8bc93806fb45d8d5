// Works out which fields of a record are looked up together, and where the new columns stand.
import ./columns { ColumnName }
import ./fields { Dialect }
import ./records { Record }

// The columns that a filter reads, the names of those that it adds, and its index.
pub data Addition { columns: List<ColumnName>, names: List<ColumnName>, filter: Size }

// The fields that make up a filter's line, in order, and that filter. All are indexes, counting
// from 0. `parts` is the number of columns that it adds.
pub data Lookup { fields: List<Size>, filter: Size, parts: Size }

pub table NameMistake | message: Str {
  given_twice         | "is given twice"
  needs_quotes        | "has the delimiter or a line break, which needs quotes"
  already_a_heading   | "is already in the header"
}

pub data BadName { name: List<u8>, mistake: NameMistake }
pub data LongRecord { line: Int, fields: Size, width: Size }

// `width` is the number of fields in the table's first record.
pub type Layout {
  pub readonly additions: List<Addition>,
  pub readonly lookups: List<Lookup>,
  pub readonly width: Size,
}

// Refuses the additions that are wrong whatever the table holds.
pub fn check_additions(additions: [Addition], dialect: Dialect, has_header: Bool) {
  var seen = Set<List<u8>>()
  for name in names_in(additions) {
    if not seen.add(name) { fail BadName { name, mistake: :given_twice } }
    if has_header and not dialect.can_hold(name) { fail BadName { name, mistake: :needs_quotes } }
  }

  if not has_header { _ = lookups_for(additions, none) }
}

// `headings` is none if the table has no header.
pub fn Layout.new(additions: [Addition], headings: [List<u8>]?, width: Size) -> Layout {
  claim if succeeds { result.is_for(additions, headings) and result.width == width }

  if headings is some(all)
      and names_in(additions).first_where(name => all.has(name)) is some(name) {
    fail BadName { name, mistake: :already_a_heading }
  }

  Layout { additions, lookups: lookups_for(additions, headings), width }
}

// Refuses a record that's too long, or lacks a field that's looked up.
pub fn Layout.check(self, record: Record) {
  claim succeeds
    == (record.fields.size <= @width and every lookup in @lookups {
      every field in lookup.fields { field < record.fields.size }
    })

  if record.fields.size > @width {
    fail LongRecord { line: record.line, fields: record.fields.size, width: @width }
  }

  for lookup in @lookups {
    for field in lookup.fields { columns.require_field(record, field) }
  }
}

// Whether this record's line is kept from the lookup's filter. Both passes go by this.
pub fn Lookup.skips(self, record: Record, skips_blanks: Bool) -> Bool {
  claim result == @is_skipped(record, skips_blanks)

  skips_blanks and @fields.all(field => record.has_blank_value(field))
}

// The new columns' names, from left to right.
pub fn Layout.names(self) -> List<List<u8>> {
  claim result.size == @new_columns()
  claim every i, addition in @additions { @are_in_columns_of(i, addition.names, result) }

  names_in(@additions)
}

// Returns the values that follow a record's own: empty ones up to the table's width, and then the
// parts of its answer to each lookup.
pub fn Layout.added_to(self, record: Record, take answers: List<List<List<u8>>>) -> List<List<u8>> {
  require answers.size == @additions.size
  require every i, addition in @additions { answers[i].size == addition.names.size }

  spec padding = @width - record.fields.size
  claim padding >= 0 and result.size == padding + @new_columns()
  claim every i in 0..padding { result[i].is_empty() }
  claim every i, parts in answers { @are_in_columns_of(i, parts, result[padding..]) }

  var added = List.filled(@width - record.fields.size, List<u8>())
  for at, parts in take answers {
    invariant added.size == padding + names_before(at, @additions)

    added.append(parts)
  }

  added
}

// The values as they are in the input, whatever is going to overwrite them.
pub fn Lookup.values_in(self, record: Record) -> List<List<u8>> {
  claim @are_values_in(result, record)

  @fields.map(field => record.value(field))
}

fn names_in(additions: [Addition]) -> List<List<u8>> {
  claim result.size == names_before(additions.size, additions)
  claim every i, addition in additions {
    stand_at(addition.names, names_before(i, additions), result)
  }

  var names = List<List<u8>>()
  for addition in additions { names.append(addition.names.map(name => copy name[..])) }

  names
}

pub fn lookups_for(additions: [Addition], headings: [List<u8>]?) -> List<Lookup> {
  claim if succeeds { are_lookups_for(result, additions, headings) }

  additions.map(addition => Lookup {
    fields: addition.columns.map(column => columns.field_named(column, headings)),
    filter: addition.filter,
    parts: addition.names.size,
  })
}

pub spec fn Layout.new_columns(self) -> Int { names_before(@additions.size, @additions) }

// Whether `row`, which has a value for each new column, has `values` in this addition's columns.
pub spec fn Layout.are_in_columns_of(
  self,
  addition: Int,
  values: [List<u8>],
  row: [List<u8>],
) -> Bool {
  stand_at(values, names_before(addition, @additions), row)
}

// It looks up the columns that these additions name, and doubles no column.
pub spec fn Layout.is_for(self, additions: [Addition], headings: [List<u8>]?) -> Bool {
  @additions == additions
    and are_lookups_for(@lookups, additions, headings)
    and (headings is not some(all) or every addition in additions {
      every name in addition.names { not all.has(name) }
    })
}

pub spec fn Lookup.is_skipped(self, record: Record, skips_blanks: Bool) -> Bool {
  skips_blanks and every field in @fields { record.is_blank_at(field) }
}

pub spec fn Lookup.are_values_in(self, values: [List<u8>], record: Record) -> Bool {
  values.size == @fields.size and every k, field in @fields { values[k] == record.value_at(field) }
}

spec fn names_before(index: Int, additions: [Addition]) -> Int {
  claim result >= 0

  addition = additions.get(index - 1) else return 0
  names_before(index - 1, additions) + addition.names.size
}

spec fn stand_at(values: [List<u8>], start: Int, row: [List<u8>]) -> Bool {
  start + values.size <= row.size and every k, value in values { row.get(start + k) == value }
}

// Each addition has a lookup of the columns that it names, in the same order.
spec fn are_lookups_for(lookups: [Lookup], additions: [Addition], headings: [List<u8>]?) -> Bool {
  lookups.size == additions.size and every i, addition in additions {
    lookups[i].filter == addition.filter
      and lookups[i].parts == addition.names.size
      and lookups[i].fields.size == addition.columns.size
      and every k, column in addition.columns {
        columns.is_name_of(column, lookups[i].fields[k], headings)
      }
  }
}
