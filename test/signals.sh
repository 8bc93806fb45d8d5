#!/bin/sh
# Tests how the built program, $PROGRAM, stops its filters, at a signal or at another's fault.
set -eu
. "$(dirname "$0")/helpers.sh"

seq 50000 > numbers

# Each signal that asks the program to stop ends what the filter started too, and leaves the old
# table and no other file. A shell's background jobs ignore SIGINT and SIGQUIT, which `env` undoes.
ulimit -c 0
mkdir quiet
echo old > quiet/table
for signal in HUP INT QUIT TERM XCPU; do
  rm -f pid
  TMPDIR=quiet env --default-signal "$PROGRAM" numbers --buffer 1K -o quiet/table \
    -f 1 'sleep 60 & echo $! > pid; wait' &
  eventually test -s pid
  kill -s "$signal" $!
  code=0
  wait $! || code=$?
  test "$code" -gt 128
  test "$(kill -l "$code")" = "$signal"
  test ! -e "/proc/$(cat pid)"
  test "$(ls -A quiet)" = table
  test "$(cat quiet/table)" = old
done

# When one filter fails, another gets SIGTERM, and is killed with what it started if it carries on.
rm pid
stubborn='trap "" TERM; sleep 600 & trap "touch warned" TERM; echo $$ $! > pid; wait; wait'
expect_exit 1 timeout 60 "$PROGRAM" -o quiet/table -f 1 "$stubborn" \
  -f 2 'until test -s pid; do sleep 0.1; done; exit 5' <<END
a,b
END
expect_text err 'exited with code 5'
test -e warned
for process in $(cat pid); do test ! -e "/proc/$process"; done
test "$(ls -A quiet)" = table
test "$(cat quiet/table)" = old

# A filter gets time to clean up even if values are still waiting for it, and even if it's in a
# pipeline, whose shell ends at once. That goes for another filter's fault and for a signal.
sed 's/.*/&,&/' numbers > pairs
echo 'trap "sleep 0.1; rm scratch" TERM; sleep 600 & touch scratch; wait' > tidy
for filter in '. ./tidy' 'sh tidy | cat'; do
  expect_exit 1 "$PROGRAM" pairs -f 1 "$filter" \
    -f 2 'cat; until test -e scratch; do sleep 0.1; done; exit 5'
  test ! -e scratch || { echo "'$filter' couldn't clean up after a fault"; exit 1; }

  "$PROGRAM" pairs -f 1 "$filter" -f 2 'cat; touch all-read' &
  eventually test -e scratch -a -e all-read
  kill $!
  expect_exit 143 wait $!
  test ! -e scratch || { echo "'$filter' couldn't clean up after a signal"; exit 1; }
  rm all-read
done
