// Reads the table, and refuses a regular file that changes between the start and the end of that.
import io

pub type Arrival = chunk(List<u8>) | end | not_yet

// `file` is none if standard input can only be read in order. It may be a regular file even so, as
// when a line has been read from it already. `at_start` is none unless the table is a regular file.
pub type Source { reader: io.Reader, file: io.File?, at_start: io.Stat? }

// Without a path, the table is standard input.
pub fn Source.open(path: Path?) -> Source {
  // Every regular file is watched.
  claim if succeeds {
    any look_at(_) returned found { found?.kind != :file or result.at_start == found }
  }

  file: io.File? = if path is some(named) { io.open(named) } else { io.open_stdin() }
  found = look_at(file)
  reader = if file is some(opened) { opened.reader() } else { io.stdin() }
  Source { reader, file, at_start: if found?.kind == :file { found } else { none } }
}

// A read that's canceled loses nothing. The file is looked at after each read, and not just the
// last, so that a record which a change has torn is never taken for a fault of the table.
pub fn Source.next(edit self) -> Arrival {
  // Neither bytes nor the table's end are passed on, unless the file was still the same after that.
  claim if succeeds and result is not :not_yet and @at_start is some(was) {
    after io.Reader.next(_) returned _ {
      any look_at(_) returned some(now) { now.size == was.size and now.modified == was.modified }
    }
  }

  claim @at_start == old @at_start

  // What's passed on is what was read.
  claim if succeeds and result is :chunk(bytes) { last io.Reader.next returned some(bytes) }
  claim if succeeds and result is :end { last io.Reader.next returned none }

  chunk = @reader.next() catch failure {
    if failure.reason is :canceled { return :not_yet }
    @refuse_if_changed()  // A file that's cut short fails the read, as "busy".
    fail failure
  }

  @refuse_if_changed()
  :chunk(chunk else return :end)
}

fn Source.refuse_if_changed(self) {
  was = @at_start else return
  if not is_unchanged(was, look_at(@file)) {
    fail io.Error { path: @reader.name, reason: :changed }
  }
}

pub fn is_unchanged(was: io.Stat, now: io.Stat?) -> Bool {
  now?.size == was.size and now?.modified == was.modified
}

pub fn look_before_opening(path: Path?) -> io.Stat? {
  if path is some(named) { return io.stat(named) }
  if Stdin.stat_file() is :ok(found) { found } else { look_at(none) }
}

fn look_at(file: read io.File?) -> io.Stat? {
  if file is some(opened) { opened.stat() } else { io.stat("/dev/stdin") }
}
