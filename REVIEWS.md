# Reviews

## 2027-01-07, of df891c0

### Bug: a table that's cut short and rewritten while it's read is published as a mix of both
    seq -f 'old,%07.0f' 3000000 > table
    seq -f 'new,%07.0f' 3000000 > export
    pipefield table -f 2 cat -o out & sleep 0.1
    kill -STOP $!; cp export table; kill -CONT $!
    wait $!; echo $?; cut -d, -f1 out | uniq -c

**Right answer:** exit 3, and no `out`. `cp` cuts the table to nothing before it writes, and NOTES.md
says "A file that's cut short while it's being read is an error."

**What it did:** it exited with 0, said nothing, and published 1,093,974 old records followed by
1,906,026 new ones, a table that never existed. That happened in 5 runs of 5, at different places.
Where the two versions' lines differ in length, a record is torn at the join: `old,786` came out
where the input had `old,786479`.

The pause stands for Ctrl-Z or a stall, and only makes the timing sure. With `-p 2 cat` and no
pause, 1 run in 40 published a mix. The other runs were refused, or had read the old table by then.
A table that's overwritten without being cut (`dd conv=notrunc`) also gave a mix and exit 0, with no
pause. One that's left shorter is refused, and one that's replaced by `mv` is read whole as it was.

### For the owner to decide
Each of these was seen. They're documented or could be meant, but can hurt a user. Worst first:
1. **A table with CR endings and a line feed is published unfiltered.**
   `id,email\r1,ann@x.org\r2,bo@x.org\r\n` with `-H -f 2 'sed s/.*/hidden/'` comes out unchanged,
   addresses and all, with exit 0. README.md names the gap. Should it be refused, or warned of?
2. **`-o` on the input drops whatever else changed that file during the run.** A record that was
   appended while the filter worked was lost. Of two runs at once on different columns, both exited
   with 0, and only the later one's column was changed. A `chmod 600` during the run was undone.
   Should the run fail if the file has changed since it was read?
3. **A space before an opening quote shifts the columns.** `1, "a, b",c` with `-f 3` overwrites
   ` b"` and leaves `c`, with exit 0. NOTES.md allows both that quote and uneven records.
4. **With `--no-quotes`, an empty answer can remove a record.** `a\nb\nc`, with `b` and `c` answered
   by nothing, gives `a\n\n`, which has one record. NOTES.md says so. Should it be refused, like
   other answers that need quotes?
5. **A table of one column loses sight of its empty values.** They're empty lines, so with `-a` they
   gain no new fields, while a value of one space does. NOTES.md says that they aren't records.
6. **A delimiter that isn't ASCII is refused,** such as the byte 0xFE, with a clear message. NOTES.md
   says "any other one-byte delimiter". Either the rule or the program should change.

NOTES.md's open question, on skipped records and new columns, behaves as it's described there.

### What was tried, and held
- 20,000 random runs against a separate model, comparing the output, the exit code and every line
  that each filter got. They mixed all four kinds of filter, `--skip-blank`, headers, six delimiters,
  quotes, line endings, byte-order marks, NULs, uneven records and buffers down to 0.
- Input in dribs from pipes, named pipes and sockets, the program piped into itself and used as its
  own filter, and 400 filters at once.
- Filters that answer early or late, never read, close their output, leave a process behind or fail
  while the input is stalled. SIGTERM at four points of a long run, SIGKILL, SIGSTOP and `nohup`.
- Files reached by links, names that aren't UTF-8, a full device, a limit on file size, and a missing
  `$TMPDIR`.
- 900 MB and ten million records through three filters (11 s, 21 MB), five million distinct values
  (3 s, 503 MB), a field of 300 MB (4 s, 2.3 GB with `-p`) and a million columns.
