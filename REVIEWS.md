# Reviews
Each review describes the commit that it names. The ticket "Notice a table that changes under the
run, and four other faults" has since settled all that the first two raised: README.md and NOTES.md
say what holds now.

## 2027-01-07, of df891c0

### Bug: a table that's cut short and rewritten while it's read is published as a mix of both
    seq -f 'old,%07.0f' 3000000 > table
    seq -f 'new,%07.0f' 3000000 > export
    pipefield table -f 2 cat -o out & sleep 0.1
    kill -STOP $!; cp export table; kill -CONT $!
    wait $!; echo $?; cut -d, -f1 out | uniq -c

**Right answer:** exit 3, and no `out`. `cp` cuts the table to nothing before it writes, and NOTES.md
says "A file that's cut short while it's being read is an error."

**What it did:** it exited with 0, said nothing, and published 1,093,974 old records followed by
1,906,026 new ones, a table that never existed. That happened in 5 runs of 5, at different places.
Where the two versions' lines differ in length, a record is torn at the join: `old,786` came out
where the input had `old,786479`.

The pause stands for Ctrl-Z or a stall, and only makes the timing sure. With `-p 2 cat` and no
pause, 1 run in 40 published a mix. The other runs were refused, or had read the old table by then.
A table that's overwritten without being cut (`dd conv=notrunc`) also gave a mix and exit 0, with no
pause. One that's left shorter is refused, and one that's replaced by `mv` is read whole as it was.

### For the owner to decide
Each of these was seen. They're documented or could be meant, but can hurt a user. Worst first:
1. **A table with CR endings and a line feed is published unfiltered.**
   `id,email\r1,ann@x.org\r2,bo@x.org\r\n` with `-H -f 2 'sed s/.*/hidden/'` comes out unchanged,
   addresses and all, with exit 0. README.md names the gap. Should it be refused, or warned of?
2. **`-o` on the input drops whatever else changed that file during the run.** A record that was
   appended while the filter worked was lost. Of two runs at once on different columns, both exited
   with 0, and only the later one's column was changed. A `chmod 600` during the run was undone.
   Should the run fail if the file has changed since it was read?
3. **A space before an opening quote shifts the columns.** `1, "a, b",c` with `-f 3` overwrites
   ` b"` and leaves `c`, with exit 0. NOTES.md allows both that quote and uneven records.
4. **With `--no-quotes`, an empty answer can remove a record.** `a\nb\nc`, with `b` and `c` answered
   by nothing, gives `a\n\n`, which has one record. NOTES.md says so. Should it be refused, like
   other answers that need quotes?
5. **A table of one column loses sight of its empty values.** They're empty lines, so with `-a` they
   gain no new fields, while a value of one space does. NOTES.md says that they aren't records.
6. **A delimiter that isn't ASCII is refused,** such as the byte 0xFE, with a clear message. NOTES.md
   says "any other one-byte delimiter". Either the rule or the program should change.

NOTES.md's open question, on skipped records and new columns, behaves as it's described there.

### What was tried, and held
- 20,000 random runs against a separate model, comparing the output, the exit code and every line
  that each filter got. They mixed all four kinds of filter, `--skip-blank`, headers, six delimiters,
  quotes, line endings, byte-order marks, NULs, uneven records and buffers down to 0.
- Input in dribs from pipes, named pipes and sockets, the program piped into itself and used as its
  own filter, and 400 filters at once.
- Filters that answer early or late, never read, close their output, leave a process behind or fail
  while the input is stalled. SIGTERM at four points of a long run, SIGKILL, SIGSTOP and `nohup`.
- Files reached by links, names that aren't UTF-8, a full device, a limit on file size, and a missing
  `$TMPDIR`.
- 900 MB and ten million records through three filters (11 s, 21 MB), five million distinct values
  (3 s, 503 MB), a field of 300 MB (4 s, 2.3 GB with `-p`) and a million columns.

## 2027-01-07, second review, of a458b6f
The code is the same as in the review above, so that review's bug is still open.

### Bug 1: a table on standard input that's cut short is published in part, if a line was read first
    { echo 'Orders, January'; seq -f 'id,%07.0f' 3000000; } > table; echo old > out
    { read -r title; exec pipefield -f 1 cat -o out; } < table & sleep 0.1
    : > table
    wait $!; echo $?; wc -l out

**Right answer:** exit 3, and `out` still says `old`. NOTES.md says "A file that's cut short while
it's being read is an error", and rule 7 that the output is "never a part". That's what happens
without the `read`, which is a usual way to skip a title line.

**What it did:** it exited with 0, said nothing, and replaced `out` with the first part of the
3,000,000 records, in 5 runs of 5. The last can be torn: `id,1318` came out for `id,1318540`.
No pause is needed, and `head -n 1` in place of `read` does the same. Unlike in the bug above, the
file stays short.

### Bug 2: with a large `--buffer`, SIGTERM leaves the unfinished output behind
    seq -f 'id,%.0f,some text here' 35000000 > huge     # 934 MB
    pipefield huge --buffer 1G -f 2 'cat; touch answered' -o out &
    until [ -e answered ]; do sleep 0.1; done; sleep 0.5
    kill $!; wait $!; ls -A

**Right answer:** no hidden file. NOTES.md says that SIGTERM and the other four signals "remove the
unfinished output". With the default buffer or 256M, it was removed.

**What it did:** it ran on for three seconds, printed "stopped: the grace period after a signal ran
out" and "waits: cores not shown, because they're blocked: 1", and left `.out.….saving~`. That
happened in 5 runs of 5, with one column or three. A faster machine may need a larger table. An old
`out` is unharmed.

### Bug 3: later runs don't remove the unfinished file of a killed run that overlapped another
    seq 3 > t
    pipefield t -f 1 'sleep 1; cat' -o out & sleep 0.3
    timeout -s KILL 0.3 pipefield t -f 1 'sleep 5' -o out; wait
    pipefield t -f 1 cat -o out; ls -A

**Right answer:** just `out` and `t`. NOTES.md says of such a file that "The next run that publishes
to that file removes it."

**What it did:** `.out.…-2.saving~` was still there, and after three more runs too. Of three runs
that were killed together, two left files that the next run didn't remove. This is only litter.

### For the owner to decide
Each of these was seen. They're documented or could be meant, but can hurt a user. Worst first:
1. **Two ditto marks make two records one, and a value goes unfiltered.**
   `1\t"\tann@x.org\n2\t"\tbo@x.org\n` with `-d tab -f 3 'sed s/.*/hidden/'` publishes Ann's
   address, with exit 0. Should `-d tab` imply `--no-quotes`, or README.md warn of this?
2. **A failure early in a filter's pipeline isn't noticed if it tears only the last answer.**
   `1,abc\n2,def\n` with `-f 2 '{ head -c 6; exit 9; } | cat'` publishes `2,de`, with exit 0. The
   shell reports only the last command, and the last answer needs no line ending.
3. **Common filters damage the escapes without notice.** A loop of `read v` without `-r` turns
   `C:\new\table` into a field with a line feed and a tab. `iconv -f SHIFT_JIS -t UTF-8` turns 表
   into 表¥, since its second byte is a backslash. Both exit with 0.
4. **Tables in UTF-16, or with CR CR LF endings, come out damaged with exit 0.** For the first, `-f 1`
   mixed two encodings and added a record. For the second, `-a` put the new field after a bare CR,
   as in `1,ann\r,1\r\n`. Should they be refused, like CR endings?
5. **Under `-H`, one column with an empty heading loses its first value to the header.**
   `\nann@x.org\nbo@x.org\n` with `-H -f 1 'sed s/.*/hidden/'` publishes Ann's address.
6. **A second Ctrl-C skips the cleaning up.** If it comes 0.3 s after the first, a filter that's
   still tidying is killed before its second is up, and the hidden file stays. NOTES.md and README.md
   promise otherwise. Either they or the program should change.
7. **Filters aren't in the terminal's foreground.** Ctrl-Z leaves them running. After `stty tostop`,
   one that only prints a warning fails the run. NOTES.md says just that they can't read from it.
8. **Some messages mislead.** A table that's cut short gives "it's busy", and `-o /dev/fd/3 3>>log`
   gives "access is denied" if the log isn't empty. A refused link tells the user to edit
   package.stet, and a filter that uses the terminal prints "use group: :inherit".

### What was tried, and held
- The command line: options in any order and spelling, headings and names that look like options,
  commands that aren't UTF-8, and huge numbers and sizes.
- Files outside /tmp, odd and longest names, /proc and /sys, and `-o` to standard streams and pipes.
  A replaced file keeps its owner, ACL and attributes. Its folder was moved and its hidden file
  removed during a run, and six runs wrote it at once.
- Closed and non-blocking streams, a reset socket, a terminal that hangs up, and tables typed at a
  terminal, with Ctrl-C, Ctrl-Z, `bg` and `fg`.
- What filters inherit (environment, limits and signals), an ignored SIGCHLD, few descriptors, and
  filters that use `setsid`, `timeout` or `kill 0`. Endless input doesn't hide a filter's fault.
- 2,000 signals to a whole pipeline, so that the input ended just as the signal came. None published.
- 200 runs of 300,000 records and three filters, stopped and continued every few milliseconds. All
  came out exactly right.
- 5 GB through a filter that holds it all (42 s, 13 MB), a buffer of 2200M, an unchosen field of
  2.2 GB (4.2 GB of memory), 20,000 chosen columns and 18,000 new ones.

Everything ran as root, so files that the user may not write weren't tried.
