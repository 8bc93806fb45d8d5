#!/bin/sh
# Tests what the built program, $PROGRAM, does with a wrong command line or a faulty filter.
set -eu
. "$(dirname "$0")/helpers.sh"

printf 'a,b\nc,"d\ne"\n' > in

expect_exit 3 "$PROGRAM" missing -f 1 cat
expect_text err 'no such file or folder'

# An empty name starts no filter, not even one whose own columns are right.
expect_exit 2 "$PROGRAM" in -H -f 1 'touch started; cat' -p b, 'touch started; cat'
expect_text err empty
test ! -e started

# Nor does a new name that's empty, given twice or can't be written.
for names in y, x y:z; do
  expect_exit 2 "$PROGRAM" in -H --no-quotes -d : -a 1 x 'touch started; cat' -A 1 "$names" cat
  test ! -e started
done

# Filters that go wrong publish nothing, to a file or to standard output.
seq 50000 > numbers
echo old > table
for filter in 'head -n 2' 'sed 1d' 'sed 1p' yes 'cat; exit 1' 'cat; kill -9 $$' no-such-command; do
  expect_exit 1 "$PROGRAM" numbers -f 1 "$filter"
  test ! -s out
  expect_exit 1 "$PROGRAM" numbers -f 1 "$filter" -o table
  test "$(cat table)" = old
  expect_exit 1 "$PROGRAM" numbers -a 1 x "$filter"
  test ! -s out
done

# The count is right here, but a process that's left behind still has the end of the last line.
expect_exit 1 "$PROGRAM" numbers -f 1 'head -c -3; (sleep 60; echo 00) &'
expect_text err 'left a process running'
