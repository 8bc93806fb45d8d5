// One run, in two passes. The first sends values to the filters while the table waits in a spool.
// The second, which begins only when all the answers are counted, reads it back and stitches.
//
// What runs for every record is inline, since a table of tiny ones takes longer otherwise.
import exec
import io
import ./fields { Dialect }
import ./filters { Answers, Declared, Pool }
import ./layout { Addition, Lookup }
import ./outbox { Outbox }
import ./pass { Pass }
import ./records { Record, Splitter }
import ./selection { Choice, Route }
import ./source { Source }
import ./spool { Spool }
import ./stitch { Answer, Unwritable }

pub data Job {
  dialect: Dialect,
  has_header: Bool,
  skips_blanks: Bool,
  choices: List<Choice>,
  additions: List<Addition>,
  filters: List<Declared>,
  memory_bytes: Size,
}

// Passes the rebuilt table to `publish`, a piece at a time.
pub fn Job.run(self, take input: Source, publish: fn([u8]) fails io.Error) {
  // Only `rebuild` publishes, and an output file is committed only if this succeeds.
  claim before Job.rebuild(_, _, _, _, _) { Pool.finish returned _ }
  claim if succeeds { Pool.finish returned _ }

  // `publish` is the job's only way out.
  claim never uses Stdout except [publish]
  claim never uses files except [publish, files.read, exec.start, Spool.add, Spool.next]

  start = Pass.new(@choices, @additions, @has_header)  // Each pass follows a copy.
  var waiting = Spool.new(@memory_bytes), pool = Pool.start(@filters, @dialect, @memory_bytes)
  answers = @ask_filters(input, start, edit waiting, edit pool) catch failure {
    pool.stop()
    fail failure
  }

  @rebuild(waiting, start, answers, publish)
}

fn Job.ask_filters(
  self,
  take input: Source,
  take pass: Pass,
  edit waiting: Spool,
  edit pool: Pool,
) -> Answers {
  // No filter is dropped on the way, so every one of them has ended well.
  claim if succeeds { result.count() == (old pool).count() }

  // The table was read to its end, which is where a file is looked at for the last time.
  claim if succeeds { last Source.next returned :end }

  // If blanks are skipped, no line is sent that has nothing else.
  claim before Pool.ask(_, _, values) {
    not (@skips_blanks and every value in values { fields.is_blank(value) })
  }

  var splitter = Splitter.new(@dialect)
  loop {
    chunk: List<u8>? = match pool.serve_during(() => input.next()) {
      :chunk(bytes) => bytes
      :end => none
      :not_yet => continue
    }

    splitter.add(chunk)
    while splitter.next() {
      record = splitter.record()
      pass.admit(record, @skips_blanks)
      for route in pass.picked { pool.ask(route.filter, [record.value(route.field)]) }
      @ask_lookups(record, pass, edit pool)
    }

    waiting.add(chunk else break)
  }

  pool.finish()
}

inline fn Job.ask_lookups(self, record: Record, pass: Pass, edit pool: Pool) {
  // Each filter is asked about this record's own values, unless it's the header or an empty line,
  // or they're skipped.
  claim if pass.role is :body and pass.layout is some(layout) {
    fails
      or (Pool.ask.calls.size
          == layout.lookups.count(lookup => not lookup.is_skipped(record, @skips_blanks))
        and every lookup in layout.lookups {
          lookup.is_skipped(record, @skips_blanks)
            or any Pool.ask(_, filter, values) returned _ {
              filter == lookup.filter and lookup.are_values_in(values, record)
            }
        })
  } else {
    Pool.ask never called
  }

  layout = pass.layout else return
  if pass.role is not :body { return }

  layout.check(record)
  for lookup in layout.lookups {
    if not lookup.skips(record, @skips_blanks) { pool.ask(lookup.filter, lookup.values_in(record)) }
  }
}

fn Job.rebuild(
  self,
  take waiting: Spool,
  take pass: Pass,
  take answers: Answers,
  publish: fn([u8]) fails io.Error,
) {
  // Stitching changes only the fields that have routes, so a skipped blank comes out as it went in.
  claim before stitch.put_record(_, record, routes, _, _) {
    every route in routes { not (@skips_blanks and record.is_blank_at(route.field)) }
  }

  // However long the answers are, and however large the buffer is, little is split or piles up
  // between two chances to stop.
  claim before Splitter.add(_, chunk) { (chunk else []).size <= spool.piece_size }
  claim before stitch.put_record(done, _, _, _, _) {
    done.size <= @memory_bytes and done.size <= spool.piece_size
  }

  // If an answer may yet be refused, the table is held back, so that half of it is never printed.
  // One that's like UTF-8's mark needs no such care, since it's refused in the first record.
  var outbox = Outbox.new(@memory_bytes, holds_back: answers.are_doubtful())
  var splitter = Splitter.new(@dialect), scratch = Scratch {}
  loop {
    chunk = waiting.next()
    splitter.add(chunk)
    while splitter.next() {
      outbox.make_room(publish)
      @put_answered(edit outbox.batch, splitter.record(), edit pass, edit answers, edit scratch)
    }

    outbox.pass_on(publish)
    if chunk is none { break }
  }

  outbox.release(publish)
}

// Lists that are filled again for each record, since making new ones would slow down every run.
data Scratch { given: List<Answer> = [], parts: List<List<u8>> = [] }

// Appends the table's next record, with its answers in place.
inline fn Job.put_answered(
  self,
  edit out: List<u8>,
  record: Record,
  edit pass: Pass,
  edit answers: Answers,
  edit scratch: Scratch,
) {
  pass.admit(record, @skips_blanks)
  scratch.given.clear()
  for route in pass.picked {
    scratch.given.push(answer_for(route, record, edit answers, edit scratch.parts))
  }

  added = @values_added_to(record, pass, edit answers)
  stitch.put_record(edit out, record, pass.picked, edit scratch.given, added) catch unwritable {
    fail answers.refusal(unwritable.filter, unwritable.bad)
  }
}

inline fn answer_for(
  route: Route,
  record: Record,
  edit answers: Answers,
  edit scratch: List<List<u8>>,
) -> Answer {
  // It's the filter's answer to this record's own value.
  claim if succeeds {
    Answers.answer_to.calls.size == 1
      and any Answers.answer_to(_, filter, values, parts) returned line {
        filter == route.filter
          and values == [record.value_at(route.field)]
          and result.line == line
          and result.value == parts.last()
      }
  }

  line = answers.answer_to(route.filter, [record.value(route.field)], edit scratch)
  Answer { line, value: scratch.pop() else panic("a filter that overwrites gives one part") }
}

// Returns what the fields after the record's own have to say.
inline fn Job.values_added_to(
  self,
  record: Record,
  pass: Pass,
  edit answers: Answers,
) -> List<List<u8>> {
  proved require pass.role is not :header
    or (pass.layout?.width else record.fields.size) == record.fields.size

  claim if succeeds and (pass.role is :empty_line or pass.layout is none) { result.is_empty() }

  // Every record, header or not, comes out as wide as the first, with the new columns after that.
  claim if succeeds and pass.role is not :empty_line and pass.layout is some(layout) {
    record.fields.size <= layout.width
      and record.fields.size + result.size == layout.width + layout.new_columns()
  }

  // Each filter's columns hold the parts that it has for this record.
  claim if succeeds and pass.role is :body and pass.layout is some(layout) {
    new_values = result[layout.width - record.fields.size..]
    Job.parts_for.calls.size == layout.lookups.size and every i, lookup in layout.lookups {
      any Job.parts_for(_, asked, about, _) returned parts {
        asked == lookup and about == record and layout.are_in_columns_of(i, parts, new_values)
      }
    }
  }

  layout = pass.layout else return []
  match pass.role {
    :empty_line => []
    :header => layout.names()
    :body => {
      layout.check(record)
      var given = List<List<List<u8>>>()
      for lookup in layout.lookups {
        invariant every i, parts in given {
          Job.parts_for(_, layout.lookups[i], record, _) returned parts
        }

        given.push(@parts_for(lookup, record, edit answers))
      }

      layout.added_to(record, given)
    }
  }
}

fn Job.parts_for(self, lookup: Lookup, record: Record, edit answers: Answers) -> List<List<u8>> {
  // A line that wasn't sent uses up no answer. Any other has the one to this record's own values.
  claim if lookup.is_skipped(record, @skips_blanks) {
    Answers.answer_to never called and succeeds and every part in result { part.is_empty() }
  } else if succeeds {
    Answers.answer_to.calls.size == 1
      and any Answers.answer_to(_, filter, values, parts) returned _ {
        filter == lookup.filter and lookup.are_values_in(values, record) and parts == result
      }
  }

  if lookup.skips(record, @skips_blanks) { return List.filled(lookup.parts, List<u8>()) }

  var parts = List<List<u8>>()
  _ = answers.answer_to(lookup.filter, lookup.values_in(record), edit parts)
  parts
}
