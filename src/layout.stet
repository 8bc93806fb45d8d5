// Works out which fields of a record are looked up together, and where the new columns stand.
import ./fields { Dialect }
import ./records { Record }
import ./selection { BadColumn, ColumnName, ShortRecord }

// The columns that a filter reads, the names of those that it adds, and its index.
pub data Addition { columns: List<ColumnName>, names: List<ColumnName>, filter: Size }

// The fields that make up a filter's line, in order. All are indexes, counting from 0.
pub data Lookup { fields: List<Size>, filter: Size }

pub table NameMistake | message: Str {
  given_twice         | "is given twice"
  needs_quotes        | "has the delimiter or a line break, which needs quotes"
  already_a_heading   | "is already in the header"
}

pub data BadName { name: List<u8>, mistake: NameMistake }
pub data LongRecord { line: Int, fields: Size, width: Size }

pub type Role = empty_line | header | body

// It follows one pass through the table. `width` is none until the first record has been seen, and
// there are no lookups until the header has, if there is one.
pub type Layout {
  pub readonly additions: List<Addition>,
  pub readonly has_header: Bool,
  pub readonly skips_blanks: Bool,
  pub readonly lookups: List<Lookup>,
  pub readonly width: Size? = none,
  pub readonly headings: List<List<u8>>? = none,
}
  claim (@headings is not none) == (@has_header and @width is not none)
  claim (@has_header and @width is none) or are_lookups_for(@lookups, @additions, @headings)

  // No column is doubled.
  claim if @headings is some(headings) {
    every addition in @additions {
      every name in addition.names { not headings.has(name) }
    }
  }

pub fn Layout.new(
  additions: [Addition],
  dialect: Dialect,
  has_header: Bool,
  skips_blanks: Bool,
) -> Layout {
  claim if succeeds {
    result.additions == additions and result.has_header == has_header and result.width is none
  }

  claim if succeeds { result.skips_blanks == skips_blanks }

  var seen = Set<List<u8>>()
  for name in names_in(additions) {
    if not seen.add(name) { fail BadName { name, mistake: :given_twice } }
    if has_header and not dialect.can_hold(name) { fail BadName { name, mistake: :needs_quotes } }
  }

  Layout {
    additions,
    has_header,
    skips_blanks,
    lookups: if has_header { [] } else { resolve(additions, none) },
  }
}

// Checks that the table's next record fits, and returns what it is to the new columns.
pub fn Layout.admit(edit self, record: Record) -> Role {
  spec is_empty_line = record.fields.is_empty()
  spec is_header = old @has_header and old @width is none and not is_empty_line
  claim if succeeds {
    (result is :empty_line) == is_empty_line and (result is :header) == is_header
  }

  claim @additions == old @additions and @has_header == old @has_header
  claim @skips_blanks == old @skips_blanks

  // The first record sets the width, and nothing changes after it.
  claim if is_empty_line or old @width is not none {
    self == old self
  } else {
    fails or @width == record.fields.size
  }

  claim if succeeds and is_header {
    @headings is some(headings)
      and headings.size == record.fields.size
      and every i in 0..headings.size { headings[i] == record.value_at(i) }
  }

  // Any other record is refused just if it's too long, or lacks a field that's looked up.
  claim if not is_empty_line and not is_header {
    succeeds
      == (record.fields.size <= (old @width else record.fields.size) and every lookup in @lookups {
        every field in lookup.fields { field < record.fields.size }
      })
  }

  if record.fields.is_empty() { return :empty_line }

  size = record.fields.size
  if @width is none and @has_header {
    headings = List.filled_by(size, index => record.value(index))
    if @names().first_where(name => headings.has(name)) is some(name) {
      fail BadName { name, mistake: :already_a_heading }
    }

    @lookups = resolve(@additions, headings)
    @width = size
    @headings = headings
    return :header
  }

  width = @width else size
  if size > width { fail LongRecord { line: record.line, fields: size, width } }
  for lookup in @lookups {
    if lookup.fields.first_where(field => field >= size) is some(field) {
      fail ShortRecord { line: record.line, fields: size, needed: field + 1 }
    }
  }

  @width = width
  :body
}

// Whether this record's line is kept from the lookup's filter. Both passes go by this.
pub fn Layout.skips(self, lookup: Lookup, record: Record) -> Bool {
  claim result == @is_skipped(lookup, record)

  @skips_blanks and lookup.fields.all(field => record.has_blank_value(field))
}

// The new columns' names, from left to right.
pub fn Layout.names(self) -> List<List<u8>> {
  claim result.size == @new_columns()
  claim every i, addition in @additions { @are_in_columns_of(i, addition.names, result) }

  names_in(@additions)
}

// Returns the values that follow a record's own: empty ones up to the table's width, and then the
// parts of its answer to each lookup.
pub fn Layout.added_to(self, record: Record, take answers: List<List<List<u8>>>) -> List<List<u8>> {
  require answers.size == @additions.size
  require every i, addition in @additions { answers[i].size == addition.names.size }

  spec padding = (@width else 0) - record.fields.size
  claim padding >= 0 and result.size == padding + @new_columns()
  claim every i in 0..padding { result[i].is_empty() }
  claim every i, parts in answers { @are_in_columns_of(i, parts, result[padding..]) }

  width = @width else panic("the record was admitted")
  var added = List.filled(width - record.fields.size, List<u8>())
  for at, parts in take answers {
    invariant added.size == padding + names_before(at, @additions)

    added.append(parts)
  }

  added
}

// What stands in the new columns of a record whose line was skipped.
pub fn Addition.empty_parts(self) -> List<List<u8>> {
  claim result.size == @names.size and every part in result { part.is_empty() }

  List.filled(@names.size, List<u8>())
}

// The values as they are in the input, whatever is going to overwrite them.
pub fn Lookup.values_in(self, record: Record) -> List<List<u8>> {
  claim @are_values_in(result, record)

  @fields.map(field => record.value(field))
}

fn names_in(additions: [Addition]) -> List<List<u8>> {
  claim result.size == names_before(additions.size, additions)
  claim every i, addition in additions {
    stand_at(addition.names, names_before(i, additions), result)
  }

  var names = List<List<u8>>()
  for addition in additions { names.append(addition.names.map(name => copy name[..])) }

  names
}

fn resolve(additions: [Addition], headings: [List<u8>]?) -> List<Lookup> {
  claim if succeeds { are_lookups_for(result, additions, headings) }

  additions.map(addition => Lookup {
    fields: addition.columns.map(column => selection.field_named(column, headings)),
    filter: addition.filter,
  })
}

pub spec fn Layout.new_columns(self) -> Int { names_before(@additions.size, @additions) }

// Whether `row`, which has a value for each new column, has `values` in this addition's columns.
pub spec fn Layout.are_in_columns_of(
  self,
  addition: Int,
  values: [List<u8>],
  row: [List<u8>],
) -> Bool {
  stand_at(values, names_before(addition, @additions), row)
}

pub spec fn Layout.is_skipped(self, lookup: Lookup, record: Record) -> Bool {
  @skips_blanks and every field in lookup.fields { record.is_blank_at(field) }
}

pub spec fn Lookup.are_values_in(self, values: [List<u8>], record: Record) -> Bool {
  values.size == @fields.size and every k, field in @fields { values[k] == record.value_at(field) }
}

spec fn names_before(index: Int, additions: [Addition]) -> Int {
  claim result >= 0

  addition = additions.get(index - 1) else return 0
  names_before(index - 1, additions) + addition.names.size
}

spec fn stand_at(values: [List<u8>], start: Int, row: [List<u8>]) -> Bool {
  start + values.size <= row.size and every k, value in values { row.get(start + k) == value }
}

// Each addition has a lookup of the columns that it names, in the same order.
spec fn are_lookups_for(lookups: [Lookup], additions: [Addition], headings: [List<u8>]?) -> Bool {
  lookups.size == additions.size and every i, addition in additions {
    lookups[i].filter == addition.filter
      and lookups[i].fields.size == addition.columns.size
      and every k, column in addition.columns {
        selection.is_name_of(column, lookups[i].fields[k], headings)
      }
  }
}
