# Notes

## Open questions
SPEC.md is a brief. These are the choices that the owner is most likely to want otherwise.

- **Which delimited format?** CSV with RFC 4180's quotes, or any one-byte delimiter, with or
  without quotes.
- **Is a record that lacks a chosen column an error?** Yes. Passing it through would let a wrong
  delimiter publish a table that no filter had touched.
- **Does a filter that gives the right number of lines, but exits with an error, count?** No.
- **With `--no-quotes`, may an empty answer turn a record's only field into an empty line?** Yes,
  though that line is no record if the table is read again, and a last line that had no ending is
  gone altogether. It's the one exception to rule 4's proof. Refusing it would fail any filter that
  blanks a line of plain text.
- **Should a symbolic link that leads out of /tmp or `$TMPDIR` be followed?** It isn't, on the way
  to the table, the `-o` file or `$TMPDIR` itself, since anyone could have planted it. That also
  refuses a user's own link in a scratch folder. Following them takes `may read anything` and
  `may edit anything` in package.stet.
- **Should SIGUSR1, SIGALRM and the like clean up as SIGTERM does?** They don't. They could be
  caught, but would then also stop a run that was started with them ignored.
- **Should a record or an answer have a largest size?** Neither has. So a quote that's never closed
  takes the rest of the table into memory before it's reported, and a filter that never ends its
  line can use all of the memory. A limit would refuse some valid tables.
- **Should a filter get the program's other descriptors?** It gets only its three streams, so
  `3>log` on the program's command line doesn't reach it, as it would under a shell.
- **Is a table with no records an error?** No, it's published as it came.

## Rules that must always hold
1. Fields that I didn't select come out byte for byte as they went in.
2. If a filter returns too many or too few lines, or fails, no table is published.
3. A filter that reads everything before answering never causes a deadlock.
4. Each answer lands in the field that its value came from, and never spills into another.
5. Whatever bytes a value has, the filter gets it as one line, and can give it back unharmed.
6. A filter that I declared to depend on the value alone gets each value once. Any other filter
   gets every value.
7. My output file is the old one or the whole new table, never a part.
8. A table whose lines all end with CR alone, with no line feed in it, is never published.
9. A column is changed only if I gave its number, or a name that isn't empty and is its heading.

## Other rules
Tables
- A table that breaks README.md's rule on line endings is told so before it's told that it lacks a
  chosen column. If its quotes are wrong too, it's told that instead.
- An empty line isn't a record, and passes through. So does a byte-order mark at the start.
- A quote is special only at the start of a field. One that's never closed, or text after a closing
  quote, is an error in any column.
- Records may have different numbers of fields, as long as each has the chosen columns.
- A number always means a column's position. Choose a column by number if its heading is a number,
  has a comma or is repeated. No column may be chosen twice.
- A file that's cut short while it's being read is an error.

Answers
- A filter with several columns gets each record's values from left to right.
- An answer may end with LF or CR LF, and the last needs neither.
- An answer that equals its value keeps the field's spelling. Any other is quoted if the field was,
  or if it has to be.
- An answer that would begin the table with a byte-order mark is quoted. With `--no-quotes` it's
  refused.
- An empty answer for a record's only field is written as `""`. With `--no-quotes` it leaves only
  the line's ending.
- With `--no-quotes`, an answer that differs from its value is refused if it has the delimiter or a
  line feed, or ends with a carriage return. One inside it is written, even in a first record with
  no line ending, where it makes a table that would be refused if it were read again.

Filters
- Every filter is started, even for an empty table. There's no time limit. Its standard error is
  the program's, but it can't read from the terminal.
- An empty name in COLUMNS is refused before any file is opened or any filter is started.
- A filter may answer without reading. Only its count and its exit code are judged.
- The first fault ends the run. The other filters get SIGTERM, and SIGKILL a second later.
- A process that outlives its filter by a second is killed, and the run fails.

Publishing
- Standard output gets nothing until all the answers are counted and none can be refused. A signal
  or an I/O error after that can still cut it short. If its reader closes it, the program says so
  and ends by SIGPIPE. If its reader has stalled, a signal takes three seconds to end the program.
- SIGHUP, SIGINT, SIGQUIT, SIGTERM and SIGXCPU stop the filters and remove the unfinished output.
  Any other signal that kills the program, such as SIGKILL or SIGUSR1, can leave a hidden,
  unfinished file beside the `-o` file. So can a power cut, or running out of memory. The next run
  that publishes to that file removes it.
