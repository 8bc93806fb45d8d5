// Rebuilds a record with its answers in place of the chosen fields.
import ./fields { Dialect }
import ./records { Record, Span }
import ./selection { Route }

data Change { span: Span, field: List<u8> }

// Appends the rebuilt record. `answer_to` gets a filter's index and the value that it was asked.
pub fn put_record<E>(
  edit out: List<u8>,
  dialect: Dialect,
  record: Record,
  routes: [Route],
  answer_to: fn(Size, [u8]) -> List<u8> fails E,
) {
  var changes = List<Change>()
  for route in routes {
    original = record.field(route.field)
    value = dialect.value_of(original)
    answer = answer_to(route.filter, value)
    if answer == value { continue }  // It keeps its spelling.

    // With no quotes, a record's only field could turn into an empty line, which isn't a record.
    would_vanish = record.fields.size == 1 and answer.is_empty()
    field = dialect.field_for(answer, dialect.is_quoted(original) or would_vanish)
    changes.push(Change { span: record.fields[route.field], field })
  }

  splice(edit out, record.bytes, changes)
}

fn splice(edit out: List<u8>, bytes: [u8], changes: [Change]) {
  var at = 0
  for change in changes {
    out.extend(bytes[at..change.span.from])
    out.extend(change.field)
    at = change.span.to
  }

  out.extend(bytes[at..])
}
