// Works out which fields of a record are looked up together, and where the new columns stand.
import ./fields { Dialect }
import ./records { Record }
import ./selection { BadColumn, ColumnName, ShortRecord }

// The columns that a filter reads, the names of those that it adds, and its index.
pub data Addition { columns: List<ColumnName>, names: List<ColumnName>, filter: Size }

// The fields that make up a filter's line, in order. All are indexes, counting from 0.
pub data Lookup { fields: List<Size>, filter: Size }

pub table NameMistake | message: Str {
  given_twice         | "is given twice"
  needs_quotes        | "has the delimiter or a line break, which needs quotes"
  already_a_heading   | "is already in the header"
}

pub data BadName { name: List<u8>, mistake: NameMistake }
pub data LongRecord { line: Int, fields: Size, width: Size }

pub type Role = empty_line | header | body

// It follows one pass through the table. `width` is none until the first record has been seen, and
// there are no lookups until the header has, if there is one.
pub type Layout {
  pub readonly additions: List<Addition>,
  pub readonly has_header: Bool,
  pub readonly lookups: List<Lookup>,
  pub readonly width: Size? = none,
}

pub fn Layout.new(additions: [Addition], dialect: Dialect, has_header: Bool) -> Layout {
  var seen = Set<List<u8>>()
  for name in names_in(additions) {
    if not seen.add(name) { fail BadName { name, mistake: :given_twice } }
    if has_header and not dialect.can_hold(name) { fail BadName { name, mistake: :needs_quotes } }
  }

  Layout { additions, has_header, lookups: if has_header { [] } else { resolve(additions, none) } }
}

// Checks that the table's next record fits, and returns what it is to the new columns.
pub fn Layout.admit(edit self, record: Record) -> Role {
  if record.fields.is_empty() { return :empty_line }

  size = record.fields.size
  if @width is none and @has_header {
    headings = List.filled_by(size, index => record.value(index))
    if @names().first_where(name => headings.has(name)) is some(name) {
      fail BadName { name, mistake: :already_a_heading }
    }

    @lookups = resolve(@additions, headings)
    @width = size
    return :header
  }

  width = @width else size
  if size > width { fail LongRecord { line: record.line, fields: size, width } }
  for lookup in @lookups {
    if lookup.fields.first_where(field => field >= size) is some(field) {
      fail ShortRecord { line: record.line, fields: size, needed: field + 1 }
    }
  }

  @width = width
  :body
}

// The new columns' names, from left to right.
pub fn Layout.names(self) -> List<List<u8>> { names_in(@additions) }

// Returns the values that follow a record's own: empty ones up to the table's width, and then the
// parts of its answer to each lookup.
pub fn Layout.added_to(self, record: Record, take answers: List<List<List<u8>>>) -> List<List<u8>> {
  width = @width else panic("the record was admitted")
  var added = List.filled(width - record.fields.size, List<u8>())
  for parts in take answers { added.append(parts) }
  added
}

// The values as they are in the input, whatever is going to overwrite them.
pub fn Lookup.values_in(self, record: Record) -> List<List<u8>> {
  @fields.map(field => record.value(field))
}

fn names_in(additions: [Addition]) -> List<List<u8>> {
  var names = List<List<u8>>()
  for addition in additions {
    for name in addition.names { names.push(name) }
  }

  names
}

fn resolve(additions: [Addition], headings: [List<u8>]?) -> List<Lookup> {
  additions.map(addition => Lookup {
    fields: addition.columns.map(column => selection.field_named(column, headings)),
    filter: addition.filter,
  })
}
