// Rebuilds a record with its answers in place of the chosen fields, and any new fields at its end.
part proofs/stitch

import ./checker { BadAnswer, Flaw }
import ./fields { Dialect, utf8_mark }
import ./grammar { Row }
import ./records { Record, Span }
import ./selection { Route }

// What a chosen field is to say. `line` is the line of the filter's output that said so.
pub data Answer { line: Int, value: List<u8> }

pub data Change { span: Span, field: List<u8> }

// An answer that can't be written in its field.
pub data Unwritable { filter: Size, bad: BadAnswer }

// Appends the rebuilt record. There's one answer for each route, and a new field for each value in
// `added`. The answers' values are used up, but the caller keeps the list, to fill it again.
pub fn put_record(
  edit out: List<u8>,
  record: Record,
  routes: [Route],
  edit given: List<Answer>,
  added: [List<u8>],
) {
  spec answers = old given

  proved require are_for(record, routes, answers)
  proved require added.is_empty() or not record.fields.is_empty()

  claim (old out).is_prefix_of(out)

  // An answer that equals its value is never refused, and nor is any answer if there are quotes.
  claim succeeds
    == every k in 0..routes.size { can_take(record, routes[k].field, answers[k].value) }

  // Whatever follows it in the table, what's appended reads back as exactly one record. It has each
  // answer and each added value in its own field, and every other byte as it was.
  claim every rest: List<u8> {
    if succeeds
        and not vanishes(record, answers, added)
        and (rest.is_empty() or record.bytes.last() == '\n') {
      rebuilt = out[(old out).size..]
      row = grammar.first_row(record.dialect, rebuilt + rest, record.line == 1)
      row.bytes(record.dialect) == rebuilt and is_answered(record, row, routes, answers, added)
    }
  }

  claim if succeeds and vanishes(record, answers, added) {
    out == old out + record.row().mark + record.row().ending
  }

  changes = changes_for(record, routes, edit given)
  splice(edit out, record.bytes, changes)
  if not added.is_empty() { add_fields(edit out, record, added) }

  // The spliced bytes spell a valid row, and a valid row reads back as itself.
  proof changes_make_a_row(record, routes, old given, changes)
  proof new_fields_widen_a_row(
    record,
    changed_row(record, routes, changes),
    routes,
    old given,
    added,
  )
  spec changed = widened_row(record.dialect, changed_row(record, routes, changes), added)
  prove out == old out + changed.bytes(record.dialect)
  prove every rest: List<u8> {
    if not vanishes(record, old given, added) and (rest.is_empty() or record.bytes.last() == '\n') {
      grammar.first_row(record.dialect, changed.bytes(record.dialect) + rest, record.line == 1)
        == changed
    }
  } by {
    grammar.a_row_reads_back(record.dialect, changed, record.line == 1, rest)
  }
}

fn changes_for(record: Record, routes: [Route], edit given: List<Answer>) -> List<Change> {
  spec answers = old given

  proved require are_for(record, routes, answers)

  claim succeeds
    == every k in 0..routes.size { can_take(record, routes[k].field, answers[k].value) }

  // Only a chosen field is ever changed.
  claim if succeeds { are_changes_for(record, routes, answers, result) }
  claim if succeeds { are_apart(result, 0, record.bytes.size) } by {
    records.fields_are_in_order(record)
  }

  var changes = List<Change>()
  changes.reserve(routes.size)
  for at, route in routes {
    value = replace(edit given[at].value, [])
    field = spelling_for(record, route.field, value) catch flaw {
      fail Unwritable { filter: route.filter, bad: BadAnswer { line: given[at].line, flaw } }
    }

    changes.push(Change { span: record.fields[route.field], field })
  }

  changes
}

fn spelling_for(record: Record, index: Size, take answer: List<u8>) -> List<u8> {
  require index < record.fields.size

  claim succeeds == can_take(record, index, answer)
  claim if succeeds { is_spelling_for(record, index, answer, result) }

  dialect = record.dialect
  original = record.field(index)
  is_quoted = dialect.is_quoted(original)

  // An answer that equals its value keeps its spelling.
  if not is_quoted and answer == original { return answer }
  if is_quoted and answer == dialect.value_of(original) { return copy original }
  if not dialect.can_hold(answer) { fail Flaw.needs_quotes }

  // At the very start of the table, these bytes wouldn't be read as part of a bare field.
  is_like_utf8_mark =
    record.line == 1 and record.fields[index].from == 0 and answer.starts_with(utf8_mark)
  if is_like_utf8_mark and not dialect.has_quotes { fail Flaw.like_utf8_mark }

  // With no quotes, a record's only field could turn into an empty line, which isn't a record.
  would_vanish = record.fields.size == 1 and answer.is_empty()
  dialect.field_for(answer, is_quoted or is_like_utf8_mark or would_vanish)
}

fn splice(edit out: List<u8>, bytes: [u8], changes: [Change]) {
  proved require are_apart(changes, 0, bytes.size)

  claim out == old out + spliced(bytes, 0, changes)

  var at = 0
  for change in changes {
    out.extend(bytes[at..change.span.from])
    out.extend(change.field)
    at = change.span.to
  }

  out.extend(bytes[at..])
}

// Puts new fields before the line ending of the record that `out` ends with.
fn add_fields(edit out: List<u8>, record: Record, values: [List<u8>]) {
  proved require record.fields.size > 0 and out.size >= record.row().ending.size

  claim out
    == (old out)[..(old out).size - record.row().ending.size]
      + new_bytes(record.dialect, values)
      + record.row().ending
  claim are_writable(record.dialect, values)

  ending = record.bytes[record.fields[record.fields.size - 1].to..]
  out.truncate(out.size - ending.size)
  spec own = out
  for at, value in values {
    invariant out == own + new_bytes(record.dialect, values[..at])
    invariant are_writable(record.dialect, values[..at])

    out.push(record.dialect.delimiter)
    out.extend(record.dialect.field_for(value, false))
  }

  out.extend(ending)
}

// The changes are in order, don't overlap, and lie between `from` and `to`.
spec fn are_apart(changes: [Change], from: Int, to: Int) -> Bool {
  (every change in changes { from <= change.span.from and change.span.to <= to })
    and every i in 0..changes.size {
      every j in i + 1..changes.size { changes[i].span.to <= changes[j].span.from }
    }
}

// The bytes from `at` on, with each change in place of its span.
spec fn spliced(bytes: [u8], at: Int, changes: [Change]) -> [u8] {
  change = changes.first() else return bytes.slice(at, bytes.size) else []
  kept = bytes.slice(at, change.span.from) else []
  kept + change.field + spliced(bytes, change.span.to, changes[1..])
}

spec fn are_for(record: Record, routes: [Route], answers: [Answer]) -> Bool {
  answers.size == routes.size
    and selection.are_in_order(routes)
    and every route in routes { route.field < record.fields.size }
}

spec fn begins_table(record: Record, index: Int) -> Bool {
  record.line == 1 and index == 0 and record.row().mark.is_empty()
}

spec fn can_take(record: Record, index: Int, answer: [u8]) -> Bool {
  answer == record.value_at(index)
    or record.dialect.has_quotes
    or not (answer.has(record.dialect.delimiter)
      or answer.has('\n')
      or answer.last() == '\r'
      or (begins_table(record, index) and grammar.begins_with_utf8_mark(answer)))
}

// Without quotes, an empty answer for a record's only field leaves an empty line.
spec fn vanishes(record: Record, answers: [Answer], added: [List<u8>]) -> Bool {
  not record.dialect.has_quotes
    and added.is_empty()
    and record.fields.size == 1
    and answers.size == 1
    and answers[0].value.is_empty()
}

spec fn is_answered(
  record: Record,
  after: Row,
  routes: [Route],
  answers: [Answer],
  added: [List<u8>],
) -> Bool {
  before = record.row()
  after.mark == before.mark
    and after.ending == before.ending
    and after.fields.size == before.fields.size + added.size
    and (every k in 0..added.size {
      field = after.fields[before.fields.size + k]
      record.dialect.meaning(field) == added[k]
        and field == record.dialect.plainest_field_for(added[k])
    })
    and (every i in 0..before.fields.size {
      routes.any(route => route.field == i) or after.fields[i] == before.fields[i]
    })
    and every k in 0..routes.size {
      i = routes[k].field
      after.fields.get(i) is some(field)
        and answers.get(k) is some(answer)
        and record.dialect.meaning(field) == answer.value
        and (answer.value != record.value_at(i) or before.fields.get(i) == field)
    }
}

spec fn is_spelling_for(record: Record, index: Int, answer: [u8], field: [u8]) -> Bool {
  if answer == record.value_at(index) { return record.row().fields.get(index) == field }
  record.dialect.is_field(field)
    and record.dialect.meaning(field) == answer
    and field.last() != '\r'
    and not (begins_table(record, index) and grammar.begins_with_utf8_mark(field))
    and not (record.dialect.has_quotes and record.fields.size == 1 and field.is_empty())
}

spec fn are_changes_for(
  record: Record,
  routes: [Route],
  answers: [Answer],
  changes: [Change],
) -> Bool {
  changes.size == routes.size and answers.size == routes.size and every k in 0..routes.size {
    record.fields.get(routes[k].field) == changes[k].span
      and is_spelling_for(record, routes[k].field, answers[k].value, changes[k].field)
  }
}
