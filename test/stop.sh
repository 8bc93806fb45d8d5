#!/bin/sh
# Stops the built program, $PROGRAM, when a whole table is in its buffer, and would take far longer
# to stitch than the three seconds that it has to clean up.
set -eu
. "$(dirname "$0")/helpers.sh"

mkdir quiet
yes a,b,c | head -n 40000000 | "$PROGRAM" --buffer 1G -f 1,2,3 'cat; touch answered' \
  -o quiet/out 2> messages &
until test -e answered; do
  kill -0 $!
  sleep 0.1
done

sleep 0.5
kill $!
expect_exit 143 wait $!
test ! -s messages || { cat messages; exit 1; }
test -z "$(ls -A quiet)"
