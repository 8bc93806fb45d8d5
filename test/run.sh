#!/bin/sh
# Tests the output and exit codes of the built program, $PROGRAM. It runs in an empty folder.
set -eu

# Runs a command, saves what it prints in the files out and err, and checks its exit code.
expect_exit() {
  expected_code=$1
  shift
  code=0
  "$@" > out 2> err || code=$?
  if [ "$code" != "$expected_code" ]; then
    echo "$*: expected exit code $expected_code, but got $code: $(cat err)"
    exit 1
  fi
}

expect_text() {
  grep -qF -- "$2" "$1" || { echo "expected '$2' in $1, but got: $(cat "$1")"; exit 1; }
}

printf 'a,b\nc,"d\ne"\n' > in
printf '1,B\n2,"D\nE"\n' > expected
expect_exit 0 "$PROGRAM" in -f 2 'tr a-z A-Z' -f 1 'awk "{ print NR }"'
cmp expected out

expect_exit 3 "$PROGRAM" missing -f 1 cat
expect_text err 'no such file or folder'

# An empty name starts no filter, not even one whose own columns are right.
expect_exit 2 "$PROGRAM" in -H -f 1 'touch started; cat' -p b, 'touch started; cat'
expect_text err empty
test ! -e started

# Nor does a new name that's empty, given twice or can't be written.
for names in y, x y:z; do
  expect_exit 2 "$PROGRAM" in -H --no-quotes -d : -a 1 x 'touch started; cat' -A 1 "$names" cat
  test ! -e started
done

# A filter that adds columns gets a line for each record, or each distinct line if it's pure.
printf 'street,city\n"Elm\tSt",Leeds\nOak Rd,York\n"Oak Rd",York\n' > shops
expect_exit 0 "$PROGRAM" shops -H -f city 'tr a-z A-Z' -a city initial 'tee all | cut -c1' \
  -A city,street n,place "tee distinct | awk -F'\\t' '{ print NR \"\\t\" \$2 \", \" \$1 }'"
printf 'Leeds\nYork\nYork\n' | cmp all -
printf 'Leeds\tElm\\tSt\nYork\tOak Rd\n' | cmp distinct -
{
  echo 'street,city,initial,n,place'
  printf '"Elm\tSt",LEEDS,L,1,"Elm\tSt, Leeds"\n'
  echo 'Oak Rd,YORK,Y,2,"Oak Rd, York"'
  echo '"Oak Rd",YORK,Y,2,"Oak Rd, York"'
} | cmp out -

# `date` would take a blank for today.
printf 'id,date\n1,6 Jan 2027\n2,\n3,""\n4,  \n5,9 Feb 2026\n6,6 Jan 2027\n' > orders
expect_exit 0 "$PROGRAM" orders -H --skip-blank -p date 'tee distinct | date -f - +%F'
printf 'id,date\n1,2027-01-06\n2,\n3,""\n4,  \n5,2026-02-09\n6,2027-01-06\n' | cmp out -
printf '6 Jan 2027\n9 Feb 2026\n' | cmp distinct -

# A filter that's sent nothing is still started.
printf '1,\n2," "\n' > blanks
expect_exit 0 "$PROGRAM" blanks --skip-blank -a 2 x 'tee unasked'
printf '1,,\n2," ",\n' | cmp out -
cmp unasked /dev/null

expect_exit 0 "$PROGRAM" --help
expect_text out usage

# Filters that go wrong publish nothing, to a file or to standard output.
seq 50000 > numbers
echo old > table
for filter in 'head -n 2' 'sed 1d' 'sed 1p' yes 'cat; exit 1' 'cat; kill -9 $$' no-such-command; do
  expect_exit 1 "$PROGRAM" numbers -f 1 "$filter"
  test ! -s out
  expect_exit 1 "$PROGRAM" numbers -f 1 "$filter" -o table
  test "$(cat table)" = old
  expect_exit 1 "$PROGRAM" numbers -a 1 x "$filter"
  test ! -s out
done

# The count is right here, but a process that's left behind still has the end of the last line.
expect_exit 1 "$PROGRAM" numbers -f 1 'head -c -3; (sleep 60; echo 00) &'
expect_text err 'left a process running'

# A filter may answer more than a pipe holds before it reads, or before the table has arrived.
expect_exit 0 "$PROGRAM" numbers -f 1 'seq 50000; cat > /dev/null'
cmp numbers out
(sleep 1; cat numbers) | "$PROGRAM" -f 1 'seq 50000' | cmp numbers -

# A pure filter sees each value once, and its standard error is the program's.
printf 'a\nb\na\n' > in
expect_exit 0 "$PROGRAM" in -p 1 'tee seen; echo note >&2'
cmp in out
printf 'a\nb\n' | cmp seen -
expect_text err note

# Waits up to 30 seconds for a command to succeed.
eventually() {
  for _ in $(seq 300); do
    if "$@"; then return; fi
    sleep 0.1
  done
  echo "gave up waiting for: $*"
  exit 1
}

# Values reach the filter while the input is still open.
rm seen
(echo first; eventually test -s seen; echo second) | "$PROGRAM" -f 1 'tee seen' > out
printf 'first\nsecond\n' | cmp out -

# Each signal that asks the program to stop ends what the filter started too, and leaves the old
# table and no other file. A shell's background jobs ignore SIGINT and SIGQUIT, which `env` undoes.
ulimit -c 0
mkdir quiet
echo old > quiet/table
for signal in HUP INT QUIT TERM XCPU; do
  rm -f pid
  TMPDIR=quiet env --default-signal "$PROGRAM" numbers --buffer 1K -o quiet/table \
    -f 1 'sleep 60 & echo $! > pid; wait' &
  eventually test -s pid
  kill -s "$signal" $!
  code=0
  wait $! || code=$?
  test "$code" -gt 128
  test "$(kill -l "$code")" = "$signal"
  test ! -e "/proc/$(cat pid)"
  test "$(ls -A quiet)" = table
  test "$(cat quiet/table)" = old
done

# When one filter fails, another gets SIGTERM, and is killed with what it started if it carries on.
rm pid
stubborn='trap "" TERM; sleep 600 & trap "touch warned" TERM; echo $$ $! > pid; wait; wait'
expect_exit 1 timeout 60 "$PROGRAM" -o quiet/table -f 1 "$stubborn" \
  -f 2 'until test -s pid; do sleep 0.1; done; exit 5' <<END
a,b
END
expect_text err 'exited with code 5'
test -e warned
for process in $(cat pid); do test ! -e "/proc/$process"; done
test "$(ls -A quiet)" = table
test "$(cat quiet/table)" = old

# A filter gets time to clean up even if values are still waiting for it, and even if it's in a
# pipeline, whose shell ends at once. That goes for another filter's fault and for a signal.
sed 's/.*/&,&/' numbers > pairs
echo 'trap "sleep 0.1; rm scratch" TERM; sleep 600 & touch scratch; wait' > tidy
for filter in '. ./tidy' 'sh tidy | cat'; do
  expect_exit 1 "$PROGRAM" pairs -f 1 "$filter" \
    -f 2 'cat; until test -e scratch; do sleep 0.1; done; exit 5'
  test ! -e scratch || { echo "'$filter' couldn't clean up after a fault"; exit 1; }

  "$PROGRAM" pairs -f 1 "$filter" -f 2 'cat; touch all-read' &
  eventually test -e scratch -a -e all-read
  kill $!
  expect_exit 143 wait $!
  test ! -e scratch || { echo "'$filter' couldn't clean up after a signal"; exit 1; }
  rm all-read
done
