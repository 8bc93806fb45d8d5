// pipefield [FILE] [-f COLUMNS COMMAND]... [-a COLUMNS NAMES COMMAND]... [-o FILE]
import cli
import exec
import io
import sockets
import system
import tasks
import ./arguments { Amount, ByteCount, Character, Columns, Delimiter, Names }
import ./columns { BadColumn, ShortRecord }
import ./fields { Dialect }
import ./filters { Declared, FilterFailed, Interrupted, Pool }
import ./job { Job }
import ./last_look
import ./layout { Addition, BadName, LongRecord }
import ./messages
import ./records { Malformed }
import ./selection { Choice }
import ./source { Source }
import ./spool { Spool }

// Sends chosen fields of a delimited table through filters, and stitches the answers back in.
data Options {
  file: cli.FileOrDash?,  // the table (default: standard input)
  filters: List<(Columns, Text)>,  // send columns, such as 2 or 2,5, through a shell command
  pure_filters: List<(Columns, Text)>,  // the same, but send each distinct value only once
  adders: List<Adder>,  // add new columns
  skip_blank: Bool,  // don't send values that are empty or only spaces and tabs
  output: cli.FileOrDash?,  // where to publish the table
  header: Bool,  // leave the first record alone, and let it name the columns
  delimiter: Delimiter = Character(","),  // one character, or "tab"
  no_quotes: Bool,  // treat " as an ordinary character
  // memory for each queue, beyond which it moves to $TMPDIR
  buffer: ByteCount = Amount("4M"),
}
  where filters.size + pure_filters.size + adders.size > 0,
    "at least one --filter, --pure, --add or --add-pure is needed"

// Both kinds are in one list, since new columns follow the order of the command line.
type Adder =
  | add(Columns, Names, Text)       // send columns together, and put the answers in new ones
  | add_pure(Columns, Names, Text)  // the same, but send each distinct line only once

Options is cli.Cli {
  file as "FILE",
  filters as "-f --filter COLUMNS COMMAND",
  pure_filters as "-p --pure COLUMNS COMMAND",
  output as "-o --output FILE",
  header as "-H --header",
  delimiter as "-d --delimiter CHAR",
  buffer as "--buffer SIZE"
}

Adder is cli.Cli {
  add as "-a --add COLUMNS NAMES COMMAND", add_pure as "-A --add-pure COLUMNS NAMES COMMAND"
}

fn job_for(options: Options) -> Job {
  var choices = List<Choice>(), declared = List<Declared>()
  for (given, is_pure) in [(options.filters, false), (options.pure_filters, true)] {
    for (columns, command) in given {
      for column in columns.list { choices.push(Choice { column, filter: declared.size }) }
      declared.push(Declared { command, is_pure })
    }
  }

  var additions = List<Addition>()
  for adder in options.adders {
    (:add(columns, names, command) | :add_pure(columns, names, command)) = adder
    additions.push(Addition { columns: columns.list, names: names.list, filter: declared.size })
    declared.push(Declared {
      command,
      is_pure: adder is :add_pure(_, _, _),
      purpose: :add(columns.list.size, names.list.size),
    })
  }

  dialect = Dialect { delimiter: options.delimiter.bytes[0], has_quotes: not options.no_quotes }
  layout.check_additions(additions, dialect, options.header)
  Job {
    dialect,
    has_header: options.header,
    skips_blanks: options.skip_blank,
    choices,
    additions,
    filters: declared,
    memory_bytes: options.buffer.bytes,
  }
}

// The output is opened first, so that a wrong name is noticed before the filters do their work. A
// file is replaced only if the job succeeds, and the table's own only if it's unchanged.
fn run(options: Options) {
  // Not a byte is published, and no file is replaced, until every filter has ended well.
  claim before publish(_, _) { Pool.finish returned _ }
  claim before Stdout.write(_) { Pool.finish returned _ }
  claim before Disk.publish(_, _, _) { Job.run returned _ }
  claim if succeeds { Job.run returned _ }

  planned = job_for(options)
  table = options.file?.path()

  // allow(unused-provider): the last look is for the save alone, and not for the job's own files.
  last_look.save_or_print(table, options.output?.path(), add => {
    planned.run(Source.open(table), piece => publish(piece, add))
  })
}

// A claim can't name a closure's calls, so they all go through this.
fn publish(piece: [u8], add: fn([u8]) fails io.Error) { add(piece) }

fn report(exit_code: u8, message: Str) -> u8 {
  io.report(exit_code, "pipefield: {system.unquoted_line(message)}")
}

fn run_and_report(options: Options) -> u8 {
  run(options) catch failure {
    return match failure {
      _ if tasks.is_canceled() => 3  // The signal explains it.
      FilterFailed(e) => report(1, messages.for_filter(e))
      BadColumn(e) => report(2, messages.for_column(e))
      BadName(e) => report(2, messages.for_name(e))
      LongRecord(e) => report(2, messages.for_long_record(e))
      ShortRecord(e) => report(2, messages.for_short_record(e))
      Malformed(e) => report(2, messages.for_malformed(e))
      io.Error(e) => report(3, e.unquoted())
      Interrupted(_) => report(3, "interrupted")
    }
  }

  0
}

// Files are written only by the all-or-nothing save, and by spools, whose files have no name.
claim never uses files except [
  files.read,
  last_look.save_or_print,
  exec.start,
  Spool.add,
  Spool.next,
]

// Apart from the help, nothing is printed but the table.
claim never uses Stdout except [io.save_or_print, cli.read, cli.report]

fn main() -> u8 {
  options = cli.read<Options>("pipefield") catch e { return cli.report(e) }

  // A signal cancels the run, which stops the filters and removes the unfinished output.
  (exit_code, received) =
    sockets.until_signal([:int, :term, :hup, :quit, :xcpu], 3s, () => run_and_report(options))
  if received is some(signal) { Signals.exit_with_signal(signal) }
  exit_code
}
