// Finds the field that the user's name for a column stands for.
import ./records { Record }

// A column's number or its heading.
pub type ColumnName = List<u8> where it.size > 0

pub table Mistake | message: Str {
  not_a_number    | "isn't a number from 1 up (to use names, pass --header)"
  out_of_range    | "is out of range (a number is a position, counting from 1)"
  unknown_name    | "isn't in the header"
  ambiguous_name  | "is in the header more than once"
  chosen_twice    | "is chosen more than once"
}

pub data BadColumn { column: List<u8>, mistake: Mistake }
pub data ShortRecord { line: Int, fields: Size, needed: Int }

pub fn field_named(column: ColumnName, headings: [List<u8>]?) -> Size {
  claim if succeeds { is_name_of(column, result, headings) }

  find_field(column, headings) catch mistake { fail BadColumn { column, mistake } }
}

// A number always means a position, even if a heading is spelled the same.
fn find_field(column: ColumnName, headings: [List<u8>]?) -> Size {
  claim if succeeds { is_name_of(column, result, headings) }

  if column.all(byte => byte.is_digit()) {
    number = column.parse_digits(10) else fail Mistake.out_of_range
    field = Size.of(number - 1) else fail Mistake.out_of_range
    if headings is some(all) and field >= all.size { fail Mistake.out_of_range }
    return field
  }

  all = headings else fail Mistake.not_a_number
  if all.count(heading => heading == column) > 1 { fail Mistake.ambiguous_name }
  all.find_where(heading => heading == column) else fail Mistake.unknown_name
}

// Refuses a record that lacks this field.
pub fn require_field(record: Record, field: Size) {
  claim succeeds == (field < record.fields.size)

  if field >= record.fields.size {
    fail ShortRecord { line: record.line, fields: record.fields.size, needed: field + 1 }
  }
}

// A field is named by its number, or by a heading that isn't empty.
pub spec fn is_name_of(column: [u8], field: Int, headings: [List<u8>]?) -> Bool {
  if column.is_empty() { return false }
  if every byte in column { '0' <= byte <= '9' } { return column.parse_digits(10) == field + 1 }

  headings is some(all)
    and all.get(field) == column
    and all.count(heading => heading == column) == 1
}
