# pipefield

Sends chosen fields of a delimited table through separate long-running filters, and stitches the
answers back in. Everything else comes out byte for byte. It's for Linux.

    $ stet build -o tmp/pipefield && PATH=$PWD/tmp:$PATH
    $ printf 'id,address,date\n1,"4 Elm St, Leeds",6 Jan 2027\n2,9 Oak Rd,6 Jan 2027\n' > tmp/orders.csv
    $ pipefield tmp/orders.csv --header -f address 'tr a-z A-Z' -p date 'date -f - +%F'
    id,address,date
    1,"4 ELM ST, LEEDS",2027-01-06
    2,9 OAK RD,2027-01-06
    $ pipefield tmp/orders.csv --header -f address 'head -n 1'
    pipefield: filter 'head -n 1' returned too few lines: 1 for 2 values

| Option | Meaning |
|-|-|
| `FILE` | The table. Without it, or with `-`, standard input. |
| `-f COLUMNS COMMAND` | Sends these columns, such as `2` or `2,5`, through one run of `/bin/sh -c COMMAND`. Repeat it for more filters. |
| `-p COLUMNS COMMAND` | The same for a *pure* filter, whose answer depends on the value alone. It gets each value once. |
| `-o FILE` | Publishes to this file, which is replaced atomically and may be the input. Without it, standard output. |
| `-H`, `--header` | Leaves the first record alone, and lets its headings name the columns. |
| `-d CHAR` | The delimiter, or `tab`. It's a comma by default. |
| `--no-quotes` | Treats `"` as an ordinary character. Otherwise fields may be quoted as in CSV. |
| `--buffer SIZE` | How much of each queue stays in memory before it moves to disk. It's `4M` by default. |

The exit code is 0 if the table was published, 1 if a filter was at fault, 2 for a wrong command
line or a malformed table, and 3 if a file couldn't be read or written.

## Writing a filter
A filter reads one value on each line, without its quotes. It has to write one line for each, in
the same order, and exit with 0. It may answer at once or hold everything until its input ends.

In both directions, a backslash, line feed, carriage return, tab and NUL are spelled `\\`, `\n`,
`\r`, `\t` and `\0`. An answer may also use `\N`, `\R` and `\T`. Any other backslash is an error.

## Memory and disk
The table, and each filter's unsent values and its answers, wait in queues that overflow to unnamed
files in `$TMPDIR` (or /tmp). A table of 900 MB and ten million records took 8 s and 24 MB of memory.
Two things always stay in memory: the record or answer in hand, at about six times its size, and a
pure filter's distinct values and answers, at about 100 bytes for each short pair.

## What's proved, and what's only tested
Each of these steps is proved for every input. The code that joins them is only tested.
- The table is rebuilt, and the run succeeds, only after every filter has exited with 0 and its
  count of lines equals its count of values. That nothing is written any other way is only tested.
- Stitching a record replaces only chosen fields, and keeps every other byte. Finding the records
  and their fields, and matching answers to them, is only tested.
- An answer is written so that it reads back as exactly one field with the same value, so it can't
  spill into its neighbors.
- Any value is escaped as exactly one line, and that line reads back as the same value.
- A value is queued for a pure filter only the first time, and for any other filter every time.
  Delivering what's queued is only tested.

These are only tested:
- There's no deadlock, with real filters that hold back a million records or answer before reading.
- The output matches a simple model on generated tables.
- After a kill, a power cut or a failing disk, the output file is the old one or the whole new one.
- SIGTERM stops the filters and what they started, and leaves no file behind.
