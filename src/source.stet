// Opens the table and notes how it began, so that a change can be noticed. Wherever a table has no
// path, it's standard input.
//
// That's done twice, since there are two spans of time to watch. A Source covers the reading, and
// is opened only after the output, so that a wrong output is the first thing reported. An Original
// covers the whole run, since the last look has to be in place before the output is opened.
import io

pub type Arrival = chunk(List<u8>) | end | not_yet

// Standard input that can only be read in order has no File. It may be a regular file even so, as
// when a line has been read from it already.
type Handle = file(io.File) | stdin_stream

// It reads the table, and refuses a regular file that changes between the start and the end of
// that. `at_start` is none unless the table is a regular file.
pub type Source { reader: io.Reader, handle: Handle, at_start: io.Stat? }

// A regular file as it was when the run began. While it's held open, no new file can get its number
// and be taken for it. Standard input is open anyway.
pub type Original { pub readonly at_start: io.Stat, held: io.File? }

pub fn Source.open(path: Path?) -> Source {
  // Every regular file is watched.
  claim if succeeds {
    any Handle.look(_) returned found { found?.kind != :file or result.at_start == found }
  }

  file: io.File? = if path is some(named) { io.open(named) } else { io.open_stdin() }
  handle: Handle = if take file is some(opened) { :file(opened) } else { :stdin_stream }
  found = handle.look()
  reader = if handle is :file(opened) { opened.reader() } else { io.stdin() }
  Source { reader, handle, at_start: if is_regular_file(found) { found } else { none } }
}

// Returns none unless the table is a regular file. It looks before it opens, so that it neither
// uses up standard input nor disturbs a named pipe, and leaves a missing table for the Source.
pub fn Original.note(path: Path?) -> Original? {
  found = if path is some(named) { io.stat(named) } else { look_at_unopened_stdin() }
  if not is_regular_file(found) { return none }

  held: io.File? = if path is some(named) { io.open(named) } else { none }
  Original { at_start: try found, held }
}

// A read that's canceled loses nothing. The file is looked at after each read, and not just the
// last, so that a record which a change has torn is never taken for a fault of the table.
pub fn Source.next(edit self) -> Arrival {
  // Neither bytes nor the table's end are passed on, unless the file was still the same after that.
  claim if succeeds and result is not :not_yet and @at_start is some(was) {
    after io.Reader.next(_) returned _ {
      any Handle.look(_) returned some(now) {
        now.size == was.size and now.modified == was.modified
      }
    }
  }

  claim @at_start == old @at_start

  // What's passed on is what was read.
  claim if succeeds and result is :chunk(bytes) { last io.Reader.next returned some(bytes) }
  claim if succeeds and result is :end { last io.Reader.next returned none }

  chunk = @reader.next() catch failure {
    if failure.reason is :canceled { return :not_yet }
    @refuse_if_changed()  // A file that's cut short fails the read, as "busy".
    fail failure
  }

  @refuse_if_changed()
  :chunk(chunk else return :end)
}

fn Source.refuse_if_changed(self) {
  was = @at_start else return
  if not is_unchanged(was, @handle.look()) {
    fail io.Error { path: @reader.name, reason: :changed }
  }
}

pub fn is_unchanged(was: io.Stat, now: io.Stat?) -> Bool {
  now?.size == was.size and now?.modified == was.modified
}

fn is_regular_file(found: io.Stat?) -> Bool { found?.kind == :file }

fn Handle.look(self) -> io.Stat? {
  match self {
    :file(opened) => opened.stat()
    :stdin_stream => io.stat("/dev/stdin")
  }
}

fn look_at_unopened_stdin() -> io.Stat? {
  if Stdin.stat_file() is :ok(found) { found } else { Handle.stdin_stream.look() }
}
