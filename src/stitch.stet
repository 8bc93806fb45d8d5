// Rebuilds a record with its answers in place of the chosen fields.
import ./exchange { Flaw }
import ./fields { Dialect, byte_order_mark }
import ./records { Record, Span }
import ./selection { Route }

pub data Change { span: Span, field: List<u8> }

// An answer that can't be written in its field.
pub data Unwritable { filter: Size, flaw: Flaw }

// Appends the rebuilt record. `answer_to` gets a filter's index and the value that it was asked.
pub fn put_record<E>(
  edit out: List<u8>,
  dialect: Dialect,
  record: Record,
  routes: [Route],
  answer_to: fn(Size, [u8]) -> List<u8> fails E,
) {
  splice(edit out, record.bytes, changes_for(dialect, record, routes, answer_to))
}

fn changes_for<E>(
  dialect: Dialect,
  record: Record,
  routes: [Route],
  answer_to: fn(Size, [u8]) -> List<u8> fails E,
) -> List<Change> {
  // Only a chosen field is ever changed.
  claim if succeeds {
    every change in result {
      any route in routes { record.fields.get(route.field) == change.span }
    }
  }

  var changes = List<Change>()
  for route in routes {
    original = record.field(route.field)
    value = dialect.value_of(original)
    answer = answer_to(route.filter, value)
    if answer == value { continue }  // It keeps its spelling.
    if not dialect.can_hold(answer) {
      fail Unwritable { filter: route.filter, flaw: :needs_quotes }
    }

    // At the very start of the table, these bytes wouldn't be read as part of a bare field.
    span = record.fields[route.field]
    is_like_a_mark = record.line == 1 and span.from == 0 and answer.starts_with(byte_order_mark)
    if is_like_a_mark and not dialect.has_quotes {
      fail Unwritable { filter: route.filter, flaw: :like_a_mark }
    }

    // With no quotes, a record's only field could turn into an empty line, which isn't a record.
    would_vanish = record.fields.size == 1 and answer.is_empty()
    field = dialect.field_for(answer, dialect.is_quoted(original) or is_like_a_mark or would_vanish)
    changes.push(Change { span, field })
  }

  changes
}

fn splice(edit out: List<u8>, bytes: [u8], changes: [Change]) {
  claim out == old out + spliced(bytes, 0, changes)

  var at = 0
  for change in changes {
    out.extend(bytes[at..change.span.from])
    out.extend(change.field)
    at = change.span.to
  }

  out.extend(bytes[at..])
}

// No byte outside the changed spans is lost or altered. Each is only moved, by as much as the
// fields before it have grown.
pub proof fn other_bytes_are_kept(bytes: [u8], at: Int, changes: [Change], position: Int) {
  require 0 <= at <= position < bytes.size
  require every change in changes { at <= change.span.from and change.span.to <= bytes.size }
  require every i in 0..changes.size {
    every j in i + 1..changes.size { changes[i].span.to <= changes[j].span.from }
  }

  require every change in changes { not (change.span.from <= position < change.span.to) }

  claim spliced(bytes, at, changes).get(position - at + growth_before(position, changes))
    == bytes[position]

  if changes.size > 0 and changes[0].span.to <= position {
    other_bytes_are_kept(bytes, changes[0].span.to, changes[1..], position)
  }
}

spec fn growth_before(position: Int, changes: [Change]) -> Int {
  change = changes.first() else return 0
  if position < change.span.to { return 0 }
  change.field.size - (change.span.to - change.span.from) + growth_before(position, changes[1..])
}

// The bytes from `at` on, with each change in place of its span.
spec fn spliced(bytes: [u8], at: Int, changes: [Change]) -> [u8] {
  change = changes.first() else return bytes.slice(at, bytes.size) else []
  kept = bytes.slice(at, change.span.from) else []
  kept + change.field + spliced(bytes, change.span.to, changes[1..])
}
