// One run, in two passes. The first sends values to the filters while the table waits in a spool.
// The second, which begins only when all the answers are counted, reads it back and stitches.
import exec
import io
import tasks
import ./fields { Dialect }
import ./filters { Answers, Declared, Interrupted, Pool }
import ./layout { Layout, Lookup }
import ./records { Record, Splitter }
import ./selection { Choice, Route, Selection }
import ./source { Source }
import ./spool { Spool }
import ./stitch { Answer, Unwritable }

pub data Job {
  dialect: Dialect,
  has_header: Bool,
  skips_blanks: Bool,
  choices: List<Choice>,
  layout: Layout?,  // It's none unless columns are added. Each pass follows a copy.
  filters: List<Declared>,
  memory_bytes: Size,
}

// Passes the rebuilt table to `publish`, a piece at a time.
pub fn Job.run(self, take input: Source, publish: fn([u8]) fails io.Error) {
  // Only `rebuild` publishes, and an output file is committed only if this succeeds.
  claim before Job.rebuild(_, _, _, _, _) { Pool.finish returned _ }
  claim if succeeds { Pool.finish returned _ }

  // `publish` is the job's only way out.
  claim never uses Stdout except [publish]
  claim never uses files except [publish, files.read, exec.start, Spool.add, Spool.next]

  selection = Selection.new(@choices, @has_header, @skips_blanks)
  var waiting = Spool.new(@memory_bytes), pool = Pool.start(@filters, @dialect, @memory_bytes)
  answers = @ask_filters(input, selection, edit waiting, edit pool) catch failure {
    pool.stop()
    fail failure
  }

  @rebuild(waiting, selection, answers, publish)
}

fn Job.ask_filters(
  self,
  take input: Source,
  take selection: Selection,
  edit waiting: Spool,
  edit pool: Pool,
) -> Answers {
  proved require selection.skips_blanks == @skips_blanks

  // No filter is dropped on the way, so every one of them has ended well.
  claim if succeeds { result.count() == (old pool).count() }

  // The table was read to its end, which is where a file is looked at for the last time.
  claim if succeeds { last Source.next returned :end }

  // If blanks are skipped, no line is sent that has nothing else.
  claim before Pool.ask(_, _, values) {
    not (@skips_blanks and every value in values { fields.is_blank(value) })
  }

  var splitter = Splitter.new(@dialect), layout = copy @layout
  loop {
    invariant selection.skips_blanks == @skips_blanks

    chunk: List<u8>? = match pool.serve_during(() => input.next()) {
      :chunk(bytes) => bytes
      :end => none
      :not_yet => continue
    }

    splitter.add(chunk)
    while splitter.next() {
      record = splitter.record()
      selection.admit(record)
      for route in selection.current { pool.ask(route.filter, [record.value(route.field)]) }
      if edit layout is some(columns) { ask_lookups(record, edit columns, edit pool) }
    }

    waiting.add(chunk else break)
  }

  pool.finish()
}

fn ask_lookups(record: Record, edit layout: Layout, edit pool: Pool) {
  // Each filter is asked about this record's own values, unless it's the header or an empty line,
  // or they're skipped.
  spec is_header = old layout.has_header and old layout.width is none
  claim if record.fields.is_empty() or is_header {
    Pool.ask never called
  } else if succeeds {
    Pool.ask.calls.size == layout.lookups.count(lookup => not layout.is_skipped(lookup, record))
      and every lookup in layout.lookups {
        layout.is_skipped(lookup, record)
          or any Pool.ask(_, filter, values) returned _ {
            filter == lookup.filter and lookup.are_values_in(values, record)
          }
      }
  }

  if layout.admit(record) is not :body { return }
  for lookup in layout.lookups {
    if not layout.skips(lookup, record) { pool.ask(lookup.filter, lookup.values_in(record)) }
  }
}

fn Job.rebuild(
  self,
  take waiting: Spool,
  take selection: Selection,
  take answers: Answers,
  publish: fn([u8]) fails io.Error,
) {
  proved require selection.skips_blanks == @skips_blanks

  // Stitching changes only the fields that have routes, so a skipped blank comes out as it went in.
  claim before stitch.put_record(_, record, routes, _, _) {
    every route in routes { not (@skips_blanks and record.is_blank_at(route.field)) }
  }

  // However long the answers are, the records that are done take no more memory than a queue may.
  claim before stitch.put_record(done, _, _, _, _) { done.size <= @memory_bytes }

  // However large the buffer is, little is split or piles up between two chances to stop.
  claim before Splitter.add(_, chunk) { (chunk else []).size <= spool.piece_size }
  claim before stitch.put_record(done, _, _, _, _) { done.size <= spool.piece_size }

  // If an answer may yet be refused, the table is held back, so that half of it is never printed.
  // One that's like a byte-order mark needs no such care, since it's refused in the first record.
  var held: Spool? = if answers.are_doubtful() { Spool.new(@memory_bytes) } else { none }
  var splitter = Splitter.new(@dialect), layout = copy @layout, out = List<u8>()
  var parts = List<List<u8>>()
  var added = List<List<u8>>()  // Making it for each record would slow down runs that add nothing.
  loop {
    // Nothing is carried over from one chunk to the next.
    invariant out.is_empty()
    invariant layout is not none or added.is_empty()
    invariant selection.skips_blanks == @skips_blanks

    chunk = waiting.next()
    splitter.add(chunk)
    while splitter.next() {
      // The prover can find this by itself, but takes a minute.
      invariant out.size <= min(@memory_bytes, spool.piece_size)
      invariant layout is not none or added.is_empty()
      invariant selection.skips_blanks == @skips_blanks

      record = splitter.record()
      selection.admit(record)
      routes = selection.current
      given = routes.map(route => answer_for(route, record, edit answers, edit parts))
      if edit layout is some(columns) {
        added = values_added_to(record, edit columns, edit answers)
      }

      stitch.put_record(edit out, record, routes, given, added) catch unwritable {
        fail answers.refusal(unwritable.filter, unwritable.bad)
      }

      if out.size > min(@memory_bytes, spool.piece_size) { pass_on(edit out, edit held, publish) }
    }

    pass_on(edit out, edit held, publish)
    if chunk is none { break }
  }

  edit table = held else return
  while table.next() is some(piece) {
    allow_interruption()
    publish(piece)
  }
}

// Returns what the fields after the next record's own have to say.
fn values_added_to(record: Record, edit layout: Layout, edit answers: Answers) -> List<List<u8>> {
  claim if succeeds and record.fields.is_empty() { result.is_empty() }

  // Every record, header or not, comes out as wide as the first, with the new columns after that.
  spec width = old layout.width else record.fields.size
  claim if succeeds and not record.fields.is_empty() {
    layout.width == width
      and record.fields.size <= width
      and record.fields.size + result.size == width + layout.new_columns()
  }

  // A filter's columns hold its answer to this record's own values, or are empty if it wasn't
  // asked.
  spec is_header = old layout.has_header and old layout.width is none
  claim if succeeds and not record.fields.is_empty() and not is_header {
    new_values = result[width - record.fields.size..]
    every i, lookup in layout.lookups {
      if layout.is_skipped(lookup, record) {
        layout.are_in_columns_of(i, layout.additions[i].empty_parts(), new_values)
      } else {
        any parts_for(asked, about, _) returned parts {
          asked == lookup and about == record and layout.are_in_columns_of(i, parts, new_values)
        }
      }
    }
  }

  // A line that wasn't sent uses up no answer.
  claim if succeeds and not record.fields.is_empty() and not is_header {
    parts_for.calls.size == layout.lookups.count(lookup => not layout.is_skipped(lookup, record))
  }

  match layout.admit(record) {
    :empty_line => []
    :header => layout.names()
    :body => {
      var given = List<List<List<u8>>>()
      for at, lookup in layout.lookups {
        invariant given.size == at and every i in 0..at {
          if layout.is_skipped(layout.lookups[i], record) {
            given[i] == layout.additions[i].empty_parts()
          } else {
            any parts_for(asked, about, _) returned parts {
              asked == layout.lookups[i] and about == record and parts == given[i]
            }
          }
        }

        invariant parts_for.calls.size
          == layout.lookups[..at].count(earlier => not layout.is_skipped(earlier, record))

        // A line that wasn't sent has no answer, but the record has to be as wide as the others.
        given.push(
          if layout.skips(lookup, record) {
            layout.additions[at].empty_parts()
          } else {
            parts_for(lookup, record, edit answers)
          }
        )
      }

      layout.added_to(record, given)
    }
  }
}

// `parts` is only somewhere to put the answer, since making a list for each would slow down a run.
fn answer_for(
  route: Route,
  record: Record,
  edit answers: Answers,
  edit parts: List<List<u8>>,
) -> Answer {
  line = answers.answer_to(route.filter, [record.value(route.field)], edit parts)
  Answer { line, value: parts.pop() else panic("a filter that overwrites gives one part") }
}

fn parts_for(lookup: Lookup, record: Record, edit answers: Answers) -> List<List<u8>> {
  var parts = List<List<u8>>()
  _ = answers.answer_to(lookup.filter, lookup.values_in(record), edit parts)
  parts
}

// Empties `out` into the spool that holds the table back, or publishes it if there's none.
fn pass_on(edit out: List<u8>, edit held: Spool?, publish: fn([u8]) fails io.Error) {
  allow_interruption()
  if edit held is some(table) { table.add(out) } else { publish(out) }
  out.clear()
}

fn allow_interruption() {
  if not tasks.yield_now() { fail Interrupted {} }
}
