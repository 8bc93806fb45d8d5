# pipefield

pipefield runs a shell command on just one column of a CSV or other delimited table, and leaves the
rest of the table byte for byte as it was. It's a program for Linux.

Often only the addresses need one command, and only the dates need another. Doing that with `cut`
and `paste` breaks on quoted commas and line breaks, and shifts every later row if a command drops a
line. Starting the command again for each row is slow. pipefield starts each command, which it calls
a *filter*, just once. It sends the filter a line for each value, and puts each answer back where
its value was, or in new columns. If a filter fails, or returns too many or too few lines, no table
is written. The table may be larger than memory.

## Running it
Build the program in this folder, and make a small table:

    $ stet build --quiet -o tmp/pipefield && PATH=$PWD/tmp:$PATH
    $ printf 'id,address,date\n1,"4 Elm St, Leeds",6 Jan 2027\n2,9 Oak Rd,6 Jan 2027\n' > tmp/orders.csv

This puts the addresses in capitals, and rewrites the dates. `-f` sends a filter every value, and
`-p` sends each distinct value only once:

    $ pipefield tmp/orders.csv --header -f address 'tr a-z A-Z' -p date 'date -f - +%F'
    id,address,date
    1,"4 ELM ST, LEEDS",2027-01-06
    2,9 OAK RD,2027-01-06

The new table is printed, unless `-o FILE` says where to save it. Either is called *publishing* it.
A filter that loses a line gives a message and no table:

    $ pipefield tmp/orders.csv --header -f address 'head -n 1'
    pipefield: filter 'head -n 1' returned too few lines: 1 for 2 values

Before you trust it with a table that matters, read
[When a wrong table gets exit code 0](#when-a-wrong-table-gets-exit-code-0).

## Options
| Option | Meaning |
|-|-|
| `FILE` | The table. Without it, or with `-`, standard input. |
| `-f COLUMNS COMMAND` | Sends these columns, such as `2` or `2,5`, through one run of `/bin/sh -c COMMAND`. Repeat it for more filters. |
| `-p COLUMNS COMMAND` | The same for a *pure* filter, whose answer depends on the value alone. It gets each value once. |
| `-a COLUMNS NAMES COMMAND` | Sends these columns together, on one line for each record, and adds the answers as the new columns NAMES. Also `--add`. |
| `-A COLUMNS NAMES COMMAND` | The same for a pure filter. It gets each distinct line once. Also `--add-pure`. |
| `--skip-blank` | Sends no filter a value that's empty or has only spaces and tabs, and leaves its field as it is. |
| `-o FILE` | Publishes to this file, which is replaced atomically and may be the input. Without it, standard output. |
| `-H`, `--header` | Keeps the first record from the filters, and lets its headings name the columns. |
| `-d CHAR` | The delimiter, which is one ASCII character, or `tab`. It's a comma by default. |
| `--no-quotes` | Treats `"` as an ordinary character. Otherwise fields may be quoted as in CSV. |
| `--buffer SIZE` | How much of each queue stays in memory before it moves to disk. It's `4M` by default. |

An empty name is never a column, so COLUMNS can't be empty, begin or end with a comma, or have two
commas in a row. Choose a column that has no heading by its number.

The exit code is 0 if the table was published, 1 if a filter was at fault, 2 for a wrong command
line or a malformed table, and 3 if a file couldn't be read or written, or the table changed.

A symbolic link that leads out of /tmp or `$TMPDIR` is refused with "access is denied", on the way
to the table, the `-o` file or `$TMPDIR` itself. Give the real path, as `realpath` prints it.

## Writing a filter
A filter reads one value on each line, without its quotes. It has to write one line for each, in
the same order, and exit with 0. It may answer at once or hold everything until its input ends.

A filter for `-a` or `-A` reads one line for each record that isn't skipped. It has the values in
the order of COLUMNS, with a tab between them. Each answer has one part for each name, also with a
tab between them, or is an empty line, which leaves every part empty. Any other number of parts is
the filter's fault. In an answer for `-f` or `-p`, a tab is data.

In both directions, a backslash, line feed, carriage return, tab and NUL are spelled `\\`, `\n`,
`\r`, `\t` and `\0`. An answer may also use `\N`, `\R` and `\T`. Any other backslash is an error.

## Adding columns
This looks up each street and city together, and adds the answer as two new columns. A `sed` command
stands in for a real geocoder, and knows only the first address:

    $ printf 'id,street,city\n1,"4 Elm St, Flat 2",Leeds\n2,9 Oak Rd,York\n' > tmp/shops.csv
    $ geocode="sed -e 's/.*Elm St.*\tLeeds/53.80\t-1.55/; t' -e 's/.*//'"
    $ pipefield tmp/shops.csv -H -A street,city lat,lon "$geocode" -f city 'tr a-z A-Z'
    id,street,city,lat,lon
    1,"4 Elm St, Flat 2",LEEDS,53.80,-1.55
    2,9 Oak Rd,YORK,,

`-a` and `-A` may be repeated, used alone, or mixed with `-f` and `-p`. Any column may be read any
number of times, and is always read as it was in the input, even if `-f` or `-p` overwrites it. A
new column can't be read. NAMES is a list with commas, and no new name may be empty or given twice.

New fields go at the end of each record, in the order of the command line and then of NAMES. One is
quoted only if it holds the delimiter, a quote, a line feed or a carriage return. With
`--no-quotes`, one that has the delimiter or a line feed, or ends with a carriage return, is
refused.

With `-H`, the header gains NAMES, spelled in the same way. A name that's already a heading is
refused, so running a job twice never doubles its columns. Without `-H`, no names are written.

When columns are added, the first record, header or not, sets the table's width. A shorter record is
filled up with empty fields before its new ones, unless it lacks a chosen column, which is an error.
So is a longer record.

## Leaving blanks alone
`date` takes an empty line for today, so a blank date is better not sent:

    $ printf 'id,date\n1,6 Jan 2027\n2,\n3,""\n4,9 Feb 2026\n' > tmp/dates.csv
    $ pipefield tmp/dates.csv -H --skip-blank -p date 'date -f - +%F'
    id,date
    1,2027-01-06
    2,
    3,""
    4,2026-02-09

A value is blank if, without its quotes, it's empty or has only spaces and tabs. Any other byte,
even a line feed, makes it not blank. `--skip-blank` applies to every filter of the run:
- `-f` and `-p` aren't sent a blank value, and its field comes out byte for byte. The record's other
  chosen values are sent as usual.
- `-a` and `-A` aren't sent a line whose values are all blank, and that filter's new fields are left
  empty. Any other line is sent whole, blanks included.
- A record for which nothing is sent is copied as it came. If columns are added, it still gains
  empty fields, so that it's as wide as the others.

A filter has to answer just the lines that it was sent, and messages count only those. One that's
sent nothing is still started and judged. A blank answer is written like any other. A missing field
isn't a blank one, so a record that lacks a chosen column is still an error.

## Line endings
Lines have to end with LF or CR LF, though the last needs neither. A table whose lines end with CR
alone, as "CSV (Macintosh)" has them, is refused. The rule is that a table is malformed if its first
record, header or not, has no line ending and holds a carriage return outside quotes. With
`--no-quotes`, every carriage return is outside quotes. In every other table, a carriage return by
itself is data.

## UTF-16
A table that begins with UTF-16's mark, the bytes FF FE or FE FF, is malformed whatever the options,
and is told so ahead of any other fault in it. Convert it first, as `iconv -f UTF-16 -t UTF-8` does.
Those bytes anywhere else, or in an answer, are data.

## A table that changes during the run
A table that's a regular file, named or on standard input, is refused if its size or modification
time changes between the start and the end of reading it. The exit code is 3, nothing is published,
and the message says that it "changed". That includes a file that only grew, so **a live log has to
come through a pipe**. A change after the reading has ended doesn't matter, nor does moving another
file onto the table's name, unless the table is also the output.

When the `-o` file is the table's own, by any name or on standard input, it's checked once more just
before it's replaced, when the new table is already on the disk. If its size or modification time
has changed since reading began, or its name no longer leads to that file, the run is refused in the
same way, and the file is left as it's found.

## When a wrong table gets exit code 0
pipefield can't notice any of these, so it publishes a table that you didn't mean, with no message.

In the table:
- **A space before an opening quote shifts the columns.** A quote opens a field only as its first
  character, so `1, "a, b",c` has four fields, and `-f 3` overwrites ` b"` and not `c`.
- **Ditto marks join records.** A field that's just `"` opens a quote, which the next such field
  closes. The records from one to the other become one, and some of their values go unfiltered. Pass
  `--no-quotes` for such a table.
- **A table of one column has no empty values,** since an empty line isn't a record. They're never
  sent, and gain no new fields. **If its heading is empty,** `-H` takes the first value for the
  header, and leaves it unfiltered.
- **Lines that end with CR CR LF** keep the first CR in their last field. A filter gets it as part
  of that value, and new fields come after it.
- **Lines that end with CR alone aren't noticed if the table has a line feed outside quotes,** even
  just one at its very end. They're taken for one record, which `-H` leaves unfiltered. A quote
  right after a CR doesn't open a field, so a line feed in a later line's first cell counts too. An
  empty line before the first record doesn't.
- **UTF-16 without its mark** is taken for single bytes, and comes out damaged.
- **A table from a pipe looks whole** even if the program that wrote it died partway.

In a filter:
- **A pipeline that fails early, and tears only the last answer,** passes for a good one. The shell
  reports just the last command's exit code, and the last answer needs no line ending. So
  `{ head -c 6; exit 9; } | cat` turns `abc` and `def` into `abc` and `de`. Run such a filter by
  `bash -o pipefail -c`.
- **A filter can damage the escapes.** A loop of `read` without `-r` turns `C:\new\table` into a
  field with a line feed and a tab. Converting Shift JIS, where a character's second byte can be a
  backslash, does similar harm.
- **Answers are only counted.** A filter that changes their order, as `sort` does, puts them in the
  wrong records.

In an answer, when the output is read again:
- With `--no-quotes`, **an empty answer for a record's only field removes the record,** unless
  columns are added. It leaves an empty line, or nothing if the line had no ending.
- With `--no-quotes`, **a carriage return inside an answer** is written as it is. In a first record
  that has no line ending, that makes a table which pipefield would refuse.
- **An answer that begins with FF FE or FE FF** is written like any other. At the very start of the
  output, that too makes a table which pipefield would refuse.

When the table changes during the run:
- **A change that keeps both the size and the time** isn't seen. That can be one that puts the time
  back, or one within a tick of the disk's clock after the change before it.
- **A change after the final check** is lost if the table is also the output. So a program that
  still has the old file open writes in vain.
- **On a system with no /dev/stdin,** standard input that's already partly read, or is open for
  writing too, is taken for a pipe, so no change to it is seen.

## Memory and disk
The table, and each filter's unsent values and its answers, wait in queues that overflow to unnamed
files in `$TMPDIR` (or /tmp). A table of 900 MB and ten million records took 8 s and 24 MB of
memory, and adding two columns to one took about the same. With `--no-quotes`, if an answer ends
with a carriage return, the rebuilt table waits in such a queue too. Two things always stay in
memory:
- the record or answer in hand, at six to ten times its size, and 16 bytes for each field, or 40 for
  one that's added
- a pure filter's distinct values or lines and their answers, at 80 to 150 bytes for each short
  pair

## What's proved, and what's only tested
Each of these is proved of one step of a run, for every input:
- Reading a table loses and repeats nothing. It refuses UTF-16's mark, and a table that breaks the
  rule under "Line endings".
- A column is chosen only by its number or its heading.
- Any value becomes one line for its filter, and that line reads back as the value. Only a pure
  filter's repeats are left out, and blanks with `--skip-blank`, which are never sent by themselves.
- A pure filter's answer is taken from the line where its value was sent, and any other filter's
  answers are taken in order, so long as the disk gives back what was written to it.
- Each answer is written in its own field, and the record's other fields keep their bytes. The one
  exception is the empty answer above that removes a record.
- With new columns, every record comes out equally wide, and each answer stands in its filter's own
  columns. That an answer fits those columns is checked on every run.
- Nothing is published until every filter has exited with 0 and returned as many lines as it was
  sent. The `-o` file is replaced only after the whole job has succeeded.
- What's read from a file is used, and the table is replaced, only if a check finds its size and
  time unchanged. That every save is checked, and against the right file, is only tested.

That those steps add up to the right table is only tested, against a simple model on generated
tables, and with real filters on a million records. So are these:
- Options mean what this page says, and each mistake gets the right message and exit code.
- A filter that reads everything before it answers never causes a deadlock.
- After a kill, a power cut or a failing disk, the `-o` file is the old one or the whole new one.
- Ctrl-C and similar signals stop the filters, and leave no unfinished file.

Nothing proves that the program can't crash or hang.
