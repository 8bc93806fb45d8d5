// Why the changes that are spliced into a record, and the fields that follow, make a valid row.
part of stitch

spec fn changed_row(record: Record, routes: [Route], changes: [Change]) -> Row {
  Row { ..record.row(), fields: changed_fields(record.row().fields, routes, changes) }
}

spec fn changed_fields(before: [List<u8>], routes: [Route], changes: [Change]) -> [List<u8>] {
  claim result.size == before.size

  if routes.is_empty() or changes.is_empty() or routes[0].field >= before.size { return before }
  changed_fields(before, routes[1..], changes[1..]).with_item_at(routes[0].field, changes[0].field)
}

spec fn are_in_place(
  before: [List<u8>],
  after: [List<u8>],
  routes: [Route],
  changes: [Change],
  from: Int,
) -> Bool {
  after.size == before.size
    and changes.size == routes.size
    and from >= 0
    and (every k in 0..routes.size { after.get(routes[k].field) == changes[k].field })
    and every i in from..before.size {
      routes.any(route => route.field == i) or after[i] == before[i]
    }
}

proof fn changes_go_in_place(before: [List<u8>], routes: [Route], changes: [Change]) {
  require changes.size == routes.size and selection.are_in_order(routes)
  require every route in routes { route.field < before.size }

  claim are_in_place(before, changed_fields(before, routes, changes), routes, changes, 0)

  if routes.size > 0 { changes_go_in_place(before, routes[1..], changes[1..]) }
}

proof fn changes_make_a_row(record: Record, routes: [Route], answers: [Answer], changes: [Change]) {
  require are_for(record, routes, answers) and are_changes_for(record, routes, answers, changes)

  spec row = changed_row(record, routes, changes)
  claim spliced(record.bytes, 0, changes) == row.bytes(record.dialect)
  claim is_answered(record, row, routes, answers, [])
  claim vanishes(record, answers, []) or row.is_valid(record.dialect, record.line == 1)

  records.a_record_is_its_row(record)
  changes_go_in_place(record.row().fields, routes, changes)
  if record.fields.size > 0 {
    changes_join_up(record, row.fields, routes, changes, 0)
    splice_skips(record.bytes, 0, record.fields[0].from, changes)
  }
}

proof fn changes_join_up(
  record: Record,
  after: [List<u8>],
  routes: [Route],
  changes: [Change],
  index: Int,
) {
  require 0 <= index < record.fields.size and selection.are_in_order(routes)
  require are_in_place(record.row().fields, after, routes, changes, index)
  require every k in 0..routes.size {
    index <= routes[k].field and record.fields.get(routes[k].field) == changes[k].span
  }

  decreases record.fields.size - index

  claim spliced(record.bytes, record.fields[index].from, changes)
    == grammar.joined(record.dialect, after[index..]) + record.row().ending

  spec span = record.fields[index]
  spec used = Int(routes.size > 0 and routes[0].field == index)
  records.fields_are_in_order(record)
  if used == 0 { splice_skips(record.bytes, span.from, span.to, changes) }
  if index + 1 < record.fields.size {
    splice_skips(record.bytes, span.to, span.to + 1, changes[used..])
    changes_join_up(record, after, routes[used..], changes[used..], index + 1)
  }
}

proof fn splice_skips(bytes: [u8], from: Int, to: Int, changes: [Change]) {
  require 0 <= from <= to <= bytes.size
  require changes.is_empty() or to <= changes[0].span.from <= bytes.size

  claim spliced(bytes, from, changes) == bytes[from..to] + spliced(bytes, to, changes)
}

spec fn widened_row(dialect: Dialect, row: Row, added: [List<u8>]) -> Row {
  Row { ..row, fields: row.fields + new_fields(dialect, added) }
}

spec fn new_fields(dialect: Dialect, values: [List<u8>]) -> [List<u8>] {
  values.map(value => dialect.plainest_field_for(value))
}

spec fn new_bytes(dialect: Dialect, values: [List<u8>]) -> [u8] {
  last = values.last() else return []
  new_bytes(dialect, values[..values.size - 1])
    + [dialect.delimiter]
    + dialect.plainest_field_for(last)
}

spec fn are_writable(dialect: Dialect, values: [List<u8>]) -> Bool {
  every value in values {
    field = dialect.plainest_field_for(value)
    dialect.is_field(field) and dialect.meaning(field) == value and field.last() != '\r'
  }
}

proof fn new_fields_widen_a_row(
  record: Record,
  row: Row,
  routes: [Route],
  answers: [Answer],
  added: [List<u8>],
) {
  require are_for(record, routes, answers) and is_answered(record, row, routes, answers, [])
  require vanishes(record, answers, []) or row.is_valid(record.dialect, record.line == 1)
  require are_writable(record.dialect, added) and (added.is_empty() or record.fields.size > 0)

  spec widened = widened_row(record.dialect, row, added)
  claim widened.bytes(record.dialect)
    == row.mark
      + grammar.joined(record.dialect, row.fields)
      + new_bytes(record.dialect, added)
      + row.ending
  claim is_answered(record, widened, routes, answers, added)
  claim vanishes(record, answers, added) or widened.is_valid(record.dialect, record.line == 1)

  if row.fields.size > 0 { new_fields_join_up(record.dialect, row.fields, added) }
}

proof fn new_fields_join_up(dialect: Dialect, own: [List<u8>], added: [List<u8>]) {
  require own.size > 0

  claim grammar.joined(dialect, own + new_fields(dialect, added))
    == grammar.joined(dialect, own) + new_bytes(dialect, added)

  if added.last() is some(last) {
    spec others = added[..added.size - 1]
    new_fields_join_up(dialect, own, others)
    prove own + new_fields(dialect, added)
      == own + new_fields(dialect, others) + [dialect.plainest_field_for(last)]
    one_more_field_joins_up(
      dialect,
      own + new_fields(dialect, others),
      dialect.plainest_field_for(last),
    )
  }
}

proof fn one_more_field_joins_up(dialect: Dialect, spelled: [List<u8>], field: [u8]) {
  require spelled.size > 0

  claim grammar.joined(dialect, spelled + [field])
    == grammar.joined(dialect, spelled) + [dialect.delimiter] + field

  if spelled.size > 1 { one_more_field_joins_up(dialect, spelled[1..], field) }
}
