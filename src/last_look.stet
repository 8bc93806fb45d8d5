// Keeps a save from replacing the table's own file once somebody else has changed it.
//
// A save syncs its new file before it renames it, which can take seconds, and has no hook between
// the two. So a LastLook stands in front of the disk, and passes on every call but that rename.
import io
import system { Disk, Fs, OpenFile }
import ./source { Original }

// It watches nothing unless the table is a regular file and the output has a name.
type LastLook { watch: Watch? = none }

type Watch { output: Path, output_at_start: io.Stat?, table: Original }

// Like `io.save_or_print`, for a `fill` that reads `table`, or standard input if that's none. It
// fails with `changed` in place of replacing a table that has changed since this call began.
pub fn save_or_print<E>(
  table: Path?,
  output: Path?,
  fill: fn(fn([u8]) fails io.Error) fails E | io.Error,
) {
  claim never uses files except [files.read, fill, io.save_or_print, LastLook.publish]

  with Disk, Fs = LastLook.new(table, output) { io.save_or_print(output, fill) }
}

fn LastLook.new(table: Path?, output: Path?) -> LastLook {
  name = output else return LastLook {}

  // In this order, a file that takes the name of both in between is still known for the table.
  output_at_start = io.stat(name)
  original = Original.note(table) else return LastLook {}
  LastLook { watch: Watch { output: name, output_at_start, table: original } }
}

// `now` is what the output's name leads to.
fn Watch.may_replace(self, now: io.Stat?) -> Bool {
  table = @table.at_start
  if not (is_same_file(@output_at_start, table) or is_same_file(now, table)) { return true }
  is_same_file(now, table) and source.is_unchanged(table, now)
}

fn is_same_file(found: io.Stat?, file: io.Stat) -> Bool {
  found is some(stat) and stat.is_same_file(file)
}

spec fn has_identity_of(found: io.Stat?, file: io.Stat) -> Bool {
  found?.device == file.device and found?.inode == file.inode
}

LastLook is Disk {
  fn publish(self, draft: OpenFile, even_if_canceled: Bool, stays_open: Bool) -> Disk.publish {
    // A name that led to the table, or does now, is replaced only if the last look found the table
    // there, with the size and the time that it had at the start.
    claim before Disk.publish(_, _, _) {
      if @watch is some(watch) {
        table = watch.table.at_start
        last io.stat(watch.output) returned now
          and if has_identity_of(watch.output_at_start, table) or has_identity_of(now, table) {
            has_identity_of(now, table)
              and now?.size == table.size
              and now?.modified == table.modified
          }
      }
    }

    claim never uses files except [files.read, Disk.publish]

    if @watch is some(watch) {
      now = io.stat(watch.output) catch failure { return :failed(failure.reason) }
      if not watch.may_replace(now) { return :failed(:changed) }
    }

    Disk.publish(draft, even_if_canceled, stays_open)
  }

  forward open, open_like, open_to_change, open_above, save_target, draft, draft_in_turn, draft_like
  forward create_to_replace, copy_range, read_at, read_at_yielding, write_at, sync, sync_yielding
  forward resize, reserve, truncate_and_reopen, size, stat_file, lock, is_locked, sync_parent
  forward unlink, keep_open, free_space, close, real_path
}

// Stet asks that whatever wraps Disk wraps this too.
LastLook is Fs {
  forward begin, read, write, list, list_with_stat, stat_path, prefetch, mkdir, mkdir_above, rename
  forward remove
}
