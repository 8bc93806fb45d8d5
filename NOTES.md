# Notes

## Rules that must always hold
1. Fields that I didn't select come out byte for byte as they went in. So do blank fields, with
   `--skip-blank`.
2. If a filter returns too many or too few lines, or fails, no table is published.
3. A filter that reads everything before answering never causes a deadlock.
4. Whatever is sent gets its own answer, however many blanks were skipped before it. That answer
   lands in the field that its value came from, or in the new fields of the record whose input
   values were sent, and never spills into another.
5. Whatever bytes a value has, the filter gets it as one line, or as one part of a line if it adds
   columns, and can give it back unharmed.
6. A filter that I declared to depend on the value alone gets each distinct line once. Any other
   filter gets every line. The one exception is that `--skip-blank` holds back a blank value, and a
   line for new columns whose values are all blank.
7. My output file is the old one or the whole new table, never a part.
8. If the table that's read has lines that all end with CR alone, and no line feed in it, nothing is
   published.
9. A column is changed only if I gave its number, or a name that isn't empty and is its heading.
10. When I add columns, every record comes out with the same number of fields, and each new field
    stands in its own column.
11. A table whose size or modification time changed while it was read is never published.
12. Publishing onto my table never wipes out a record that was added while the filters worked.
13. If the table that's read begins with UTF-16's mark, nothing is published.

## Other rules
These are the ones that neither SPEC.md nor README.md gives.

Tables
- Quotes are RFC 4180's. One that's never closed, or text after a closing quote, is an error in any
  column.
- The delimiter can't be a quote or a line break.
- Empty lines pass through, and so does UTF-8's byte-order mark at the start. A table with no
  records is published as it came.
- Unless columns are added, records may have different numbers of fields.
- A table that breaks README.md's rule on line endings is told so before it's told that it lacks a
  chosen column. If its quotes are wrong too, it's told that instead.
- Neither a record nor an answer has a largest size. So a quote that's never closed, or a table
  whose lines end with CR alone, is taken into memory to its end before it's reported, and a filter
  that never ends its line can use all of the memory.
- A change to the table is noticed at the next read, and comes before any fault in what's read
  then. A fault that was found earlier has already ended the run.

Columns and names
- A number always means a column's position. Choose a column by number if its heading is a number,
  has a comma or is repeated. No column may be overwritten twice.
- An empty name in COLUMNS or NAMES, or a new name that's given twice, is refused before any file is
  opened or any filter is started. So is a new name that `--no-quotes` can't write, but only with
  `-H`, and then even if the table turns out to have no header.
- A new name is compared with what the headings say, without their quotes, byte for byte. It may be
  a number.

Answers
- An answer may end with LF or CR LF.
- An answer that equals its value keeps the field's spelling. Any other is quoted if the field was,
  or if it has to be.
- An answer that would begin the table with UTF-8's byte-order mark is quoted. With `--no-quotes`
  it's refused.
- With quotes, an empty answer for a record's only field is written as `""`, even before new fields.
- With `--no-quotes`, an answer that differs from its value is refused if it has the delimiter or a
  line feed, or ends with a carriage return.
- A line that has both the wrong number of parts and a stray backslash is refused for its parts.

Filters
- A filter that overwrites several columns gets each record's values from left to right.
- A filter has no time limit. Its standard error is the program's, but it can't read from the
  terminal. It gets only its three streams, so `3>log` on the program's command line doesn't reach
  it.
- A filter may answer without reading. Only its count and its exit code are judged.
- The first fault ends the run. The other filters get SIGTERM, and SIGKILL a second later.
- A process that outlives its filter by a second is killed, and the run fails.

Publishing
- The `-o` file is the table's own if its name leads to the table at the start of the run, or just
  before it's replaced. That name is the one that has to lead there still: if it's a hard link, the
  table's other names don't matter. A table that was removed isn't brought back.
- What's printed replaces nothing, so the table isn't looked at again for it, even with `>> table`.
- Standard output gets nothing until all the answers are counted and none can be refused. A signal
  or an I/O error after that can still cut it short. If its reader closes it, the program says so
  and ends by SIGPIPE. If its reader has stalled, a signal takes three seconds to end the program.
- SIGHUP, SIGINT, SIGQUIT, SIGTERM and SIGXCPU stop the filters and remove the unfinished output.
  A second Ctrl-C skips that cleaning up: the filters are killed, and the unfinished file can stay.
- Any other signal that kills the program, such as SIGKILL, SIGUSR1 or SIGALRM, can leave a hidden,
  unfinished file beside the `-o` file. So can a power cut, or running out of memory. The next run
  that publishes to that file removes it, unless the killed run overlapped another. Then it can stay
  for good.
