# pipefield

Sends chosen fields of a delimited table through separate long-running filters, and stitches the
answers back in, or puts them in new columns. Everything else comes out byte for byte. It's for
Linux.

    $ stet build -o tmp/pipefield && PATH=$PWD/tmp:$PATH
    $ printf 'id,address,date\n1,"4 Elm St, Leeds",6 Jan 2027\n2,9 Oak Rd,6 Jan 2027\n' > tmp/orders.csv
    $ pipefield tmp/orders.csv --header -f address 'tr a-z A-Z' -p date 'date -f - +%F'
    id,address,date
    1,"4 ELM ST, LEEDS",2027-01-06
    2,9 OAK RD,2027-01-06
    $ pipefield tmp/orders.csv --header -f address 'head -n 1'
    pipefield: filter 'head -n 1' returned too few lines: 1 for 2 values

| Option | Meaning |
|-|-|
| `FILE` | The table. Without it, or with `-`, standard input. |
| `-f COLUMNS COMMAND` | Sends these columns, such as `2` or `2,5`, through one run of `/bin/sh -c COMMAND`. Repeat it for more filters. |
| `-p COLUMNS COMMAND` | The same for a *pure* filter, whose answer depends on the value alone. It gets each value once. |
| `-a COLUMNS NAMES COMMAND` | Sends these columns together, on one line for each record, and adds the answers as the new columns NAMES. Also `--add`. |
| `-A COLUMNS NAMES COMMAND` | The same for a pure filter. It gets each distinct line once. Also `--add-pure`. |
| `--skip-blank` | Sends no filter a value that's empty or has only spaces and tabs, and leaves its field as it is. |
| `-o FILE` | Publishes to this file, which is replaced atomically and may be the input. Without it, standard output. |
| `-H`, `--header` | Keeps the first record from the filters, and lets its headings name the columns. |
| `-d CHAR` | The delimiter, which is one ASCII character, or `tab`. It's a comma by default. |
| `--no-quotes` | Treats `"` as an ordinary character. Otherwise fields may be quoted as in CSV. |
| `--buffer SIZE` | How much of each queue stays in memory before it moves to disk. It's `4M` by default. |

An empty name is never a column, so COLUMNS can't be empty, begin or end with a comma, or have two
commas in a row. Choose a column that has no heading by its number.

The exit code is 0 if the table was published, 1 if a filter was at fault, 2 for a wrong command
line or a malformed table, and 3 if a file couldn't be read or written, or the table changed.

A symbolic link that leads out of /tmp or `$TMPDIR` is refused with "access is denied", on the way
to the table, the `-o` file or `$TMPDIR` itself. Give the real path, as `realpath` prints it.

## Adding columns
    $ printf 'id,street,city\n1,"4 Elm St, Flat 2",Leeds\n2,9 Oak Rd,York\n' > tmp/shops.csv
    $ geocode="sed -e 's/.*Elm St.*\tLeeds/53.80\t-1.55/; t' -e 's/.*//'"
    $ pipefield tmp/shops.csv -H -A street,city lat,lon "$geocode" -f city 'tr a-z A-Z'
    id,street,city,lat,lon
    1,"4 Elm St, Flat 2",LEEDS,53.80,-1.55
    2,9 Oak Rd,YORK,,

`-a` and `-A` may be repeated, used alone, or mixed with `-f` and `-p`. Any column may be read any
number of times, and is always read as it was in the input, even if `-f` or `-p` overwrites it. A
new column can't be read. NAMES is a list with commas, and no new name may be empty or given twice.

New fields go at the end of each record, in the order of the command line and then of NAMES. One is
quoted only if it holds the delimiter, a quote, a line feed or a carriage return. With
`--no-quotes`, one that has the delimiter or a line feed, or ends with a carriage return, is
refused.

With `-H`, the header gains NAMES, spelled in the same way. A name that's already a heading is
refused, so running a job twice never doubles its columns. Without `-H`, no names are written.

When columns are added, the first record, header or not, sets the table's width. A shorter record is
filled up with empty fields before its new ones, unless it lacks a chosen column, which is an error.
So is a longer record.

## Leaving blanks alone
`date` takes an empty line for today, so a blank date is better not sent:

    $ printf 'id,date\n1,6 Jan 2027\n2,\n3,""\n4,9 Feb 2026\n' > tmp/dates.csv
    $ pipefield tmp/dates.csv -H --skip-blank -p date 'date -f - +%F'
    id,date
    1,2027-01-06
    2,
    3,""
    4,2026-02-09

A value is blank if, without its quotes, it's empty or has only spaces and tabs. Any other byte,
even a line feed, makes it not blank. `--skip-blank` applies to every filter of the run:
- `-f` and `-p` aren't sent a blank value, and its field comes out byte for byte. The record's other
  chosen values are sent as usual.
- `-a` and `-A` aren't sent a line whose values are all blank, and that filter's new fields are left
  empty. Any other line is sent whole, blanks included.
- A record for which nothing is sent is copied as it came. If columns are added, it still gains
  empty fields, so that it's as wide as the others.

A filter has to answer just the lines that it was sent, and messages count only those. One that's
sent nothing is still started and judged. A blank answer is written like any other. A missing field
isn't a blank one, so a record that lacks a chosen column is still an error.

## Line endings
Lines have to end with LF or CR LF, though the last needs neither. A table whose lines end with CR
alone, as "CSV (Macintosh)" has them, is refused. The rule is that a table is malformed if its first
record, header or not, has no line ending and holds a carriage return outside quotes. With
`--no-quotes`, every carriage return is outside quotes.

So such a table **isn't noticed if it has a line feed outside quotes**, even just one at its very
end, unless that only ends an empty line before the first record. A quote right after a carriage
return doesn't open a field, so a line feed in a later line's first cell is outside quotes too. In
every other table, a carriage return by itself is data.

## UTF-16
A table that begins with UTF-16's mark, the bytes FF FE or FE FF, is malformed whatever the options,
and is told so ahead of any other fault in it. Convert it first, as `iconv -f UTF-16 -t UTF-8` does.
Those bytes anywhere else, or in an answer, are data. **UTF-16 without that mark isn't noticed.**

## A table that changes during the run
A table that's a regular file, named or on standard input, is refused if its size or modification
time changes between the start and the end of reading it. The exit code is 3, nothing is published,
and the message says that it "changed". That includes a file that only grew, so **a live log has to
come through a pipe**. A change after the reading has ended doesn't matter, nor does moving another
file onto the table's name, unless the table is also the output.

When the `-o` file is the table's own, by any name or on standard input, it gets a last look just
before it's replaced, when the new table is already on the disk. If its size or modification time
has changed since reading began, or its name no longer leads to that file, the run is refused in the
same way, and the file is left as it's found.

The limits:
- A change that keeps both the size and the time isn't seen. That can be one that puts the time
  back, or one within a tick of the disk's clock after the change before it.
- Nor is a change after the last look, so a program that still has the old file open writes in vain.
- Standard input that's already partly read, or is open for writing too, is looked at through
  /dev/stdin. On a system that lacks that, it's taken for a pipe.

## Writing a filter
A filter reads one value on each line, without its quotes. It has to write one line for each, in
the same order, and exit with 0. It may answer at once or hold everything until its input ends.

A filter for `-a` or `-A` reads one line for each record that isn't skipped. It has the values in
the order of COLUMNS, with a tab between them. Each answer has one part for each name, also with a
tab between them, or is an empty line, which leaves every part empty. Any other number of parts is
the filter's fault. In an answer for `-f` or `-p`, a tab is data.

In both directions, a backslash, line feed, carriage return, tab and NUL are spelled `\\`, `\n`,
`\r`, `\t` and `\0`. An answer may also use `\N`, `\R` and `\T`. Any other backslash is an error.

## Memory and disk
The table, and each filter's unsent values and its answers, wait in queues that overflow to unnamed
files in `$TMPDIR` (or /tmp). A table of 900 MB and ten million records took 8 s and 24 MB of
memory, and adding two columns to one took about the same. With `--no-quotes`, if an answer ends
with a carriage return, the rebuilt table waits in such a queue too. Two things always stay in
memory:
- the record or answer in hand, at six to ten times its size, and 16 bytes for each field, or 40 for
  one that's added
- a pure filter's distinct values or lines and their answers, at 100 to 150 bytes for each short
  pair

## What's proved, and what's only tested
Each step of a run is proved by itself, for every input. That the steps are joined up rightly is
only tested. The proofs don't rule out a crash or a hang. The numbers are those of the rules in
NOTES.md.

Proved:
- **Reading (1).** The records add up to the bytes that were read, with none lost or repeated. They
  and their fields are those that the plain reader in src/grammar.stet finds, in whatever pieces the
  input arrives.
- **Changes while reading (11).** No bytes of a regular file are used, and nor is its end, unless a
  look after that read found the size and the time that it had at the start. That the look is at the
  right file is only tested.
- **Line endings (8).** Reading refuses a table that ends with a carriage return and has no line
  feed. The rule under "Line endings" refuses just the tables that it describes, unless their quotes
  are refused first.
- **UTF-16 (13).** Reading finds no record in a table that begins with the mark, and refuses it for
  nothing else. No other table is refused as UTF-16.
- **Choosing (1, 9).** Just the chosen fields of a record are picked, each once and for its own
  filter, from left to right, apart from skipped blanks. A column is chosen only by its number, or
  by its heading if that isn't empty. A number is never taken for a heading.
- **Skipping blanks (1, 6).** With `--skip-blank`, a blank value is never sent to `-f` or `-p`, and
  stitching keeps its field's bytes. A line for `-a` or `-A` whose values are all blank isn't sent
  and uses up no answer, and its new fields are empty. Nothing else is skipped as blank. A record
  that lacks a chosen column is still refused.
- **Asking (5, 6).** Each value that's handed to a filter is queued as one line, in order, and that
  line reads back as the value. For `-a` and `-A`, the line has the record's input values, in the
  order of COLUMNS. A pure filter's repeats are left out, and nothing else is.
- **Answering (4).** A pure filter's answer to the nth line that it was sent is the nth line of
  its output. Any other filter's lines are used in order. An answer's parts are what's between its
  tabs, unescaped, or all empty for an empty line.
- **Stitching (1, 4, 5).** A rebuilt record reads back as one record, with each answer in its own
  field and every other byte as it was. An answer that equals its value keeps its spelling, and
  stitching never refuses it. With `--no-quotes` there are two exceptions to reading back:
  - An empty answer for a record's only field leaves just the line's ending, unless columns are
    added.
  - A carriage return inside an answer can make a table that the rule under "Line endings" refuses.
- **Adding columns (4, 10).** Every record, header or not, reads back with as many fields as the
  first, and then one for each new name, quoted only if it has to be. Each filter's parts stand in
  that filter's own columns. A record is refused if it's longer than the first or lacks a column
  that's read, and so is a header that already has a new name.
- **Queues (1, 4).** A queue gives back all that it was given, in order. This and Answering assume
  that the disk gives back what was written to it. However long the answers are, no more than
  `--buffer` bytes of rebuilt records wait to be passed on when the next is stitched. However
  large `--buffer` is, that's also at most 256 KB, and so is each piece that a queue hands over or
  writes to its file. That a signal is noticed between the pieces is only tested.
- **Publishing (2, 7).** No byte of the table is published, and the run doesn't succeed, until every
  filter has exited with 0 and returned as many lines as it was sent. The `-o` file is replaced only
  after the whole job has succeeded. The program itself writes no files but that one and its queues.
- **The last look (12).** The look lets the `-o` file be replaced only if its name led to the table
  neither then nor at the start, or leads to it with the size and the time that it had. That the
  table is recognized at the start, and that every save passes through the look, is only tested.

Checked at run time, with a panic if it fails: every answer that's needed is there and has no stray
backslash. So is that an answer for new columns has one part for each name, and that each part can
be written. Rule 10 rests on that.

Only tested, around those steps:
- **Joining them up.** The first pass over the table hands every picked value to its filter. The
  second looks up the same values in the same order, gives stitching that record's answers, names or
  empty filling, and publishes each record once. A table that can't be read to its end fails the
  run. So rule 4, that every value gets its own answer, is only tested for a whole run.
- **The command line.** The options turn into the right columns, filters, names and settings. A name
  that's empty, given twice or can't be written is refused.
- **Refusals.** A good table, header, choice of columns or answer is never refused, and a badly
  spelled answer always is. Each refusal has the right message and exit code.
- **Talking to filters.** Queued lines reach the filter's pipe, and its output and exit code are
  collected.
- **Spelling.** The escapes use the letters under "Writing a filter". An answer that overwrites a
  field and differs from its value is quoted only if the field was, or if it has to be.

Also only tested:
- There's no deadlock (3), with real filters that hold back a million records or answer before
  reading.
- The output, or the refusal, matches a simple model on generated tables. They vary the header, the
  delimiter, the quotes, the byte-order mark, the records' widths, the line endings, the filters
  that add columns and whether blanks are skipped.
- A table that's changed just before any one of a run's file operations is read whole or refused
  (11). Publishing onto it loses that change only at the rename itself (12).
- Nothing is printed when stitching refuses an answer, even the last one.
- After a kill, a power cut or a failing disk, the output file is the old one or the whole new
  one (7).
- SIGHUP, SIGINT, SIGQUIT, SIGTERM and SIGXCPU stop the filters and what they started, and leave no
  file behind, even with a whole table in a large buffer. A filter that's stopped gets SIGTERM and a
  second to clean up, however far behind it is with its values, and is killed if it carries on. A
  second Ctrl-C skips the cleaning up.
