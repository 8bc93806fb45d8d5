#!/bin/sh
# Tests the tables that the built program, $PROGRAM, makes with real filters.
set -eu
. "$(dirname "$0")/helpers.sh"

printf 'a,b\nc,"d\ne"\n' > in
printf '1,B\n2,"D\nE"\n' > expected
expect_exit 0 "$PROGRAM" in -f 2 'tr a-z A-Z' -f 1 'awk "{ print NR }"'
cmp expected out

# A filter that adds columns gets a line for each record, or each distinct line if it's pure.
printf 'street,city\n"Elm\tSt",Leeds\nOak Rd,York\n"Oak Rd",York\n' > shops
expect_exit 0 "$PROGRAM" shops -H -f city 'tr a-z A-Z' -a city initial 'tee all | cut -c1' \
  -A city,street n,place "tee distinct | awk -F'\\t' '{ print NR \"\\t\" \$2 \", \" \$1 }'"
printf 'Leeds\nYork\nYork\n' | cmp all -
printf 'Leeds\tElm\\tSt\nYork\tOak Rd\n' | cmp distinct -
{
  echo 'street,city,initial,n,place'
  printf '"Elm\tSt",LEEDS,L,1,"Elm\tSt, Leeds"\n'
  echo 'Oak Rd,YORK,Y,2,"Oak Rd, York"'
  echo '"Oak Rd",YORK,Y,2,"Oak Rd, York"'
} | cmp out -

# `date` would take a blank for today.
printf 'id,date\n1,6 Jan 2027\n2,\n3,""\n4,  \n5,9 Feb 2026\n6,6 Jan 2027\n' > orders
expect_exit 0 "$PROGRAM" orders -H --skip-blank -p date 'tee distinct | date -f - +%F'
printf 'id,date\n1,2027-01-06\n2,\n3,""\n4,  \n5,2026-02-09\n6,2027-01-06\n' | cmp out -
printf '6 Jan 2027\n9 Feb 2026\n' | cmp distinct -

# A filter that's sent nothing is still started.
printf '1,\n2," "\n' > blanks
expect_exit 0 "$PROGRAM" blanks --skip-blank -a 2 x 'tee unasked'
printf '1,,\n2," ",\n' | cmp out -
cmp unasked /dev/null

expect_exit 0 "$PROGRAM" --help
expect_text out usage

# A filter may answer more than a pipe holds before it reads, or before the table has arrived.
seq 50000 > numbers
expect_exit 0 "$PROGRAM" numbers -f 1 'seq 50000; cat > /dev/null'
cmp numbers out
(sleep 1; cat numbers) | "$PROGRAM" -f 1 'seq 50000' | cmp numbers -

# A pure filter sees each value once, and its standard error is the program's.
printf 'a\nb\na\n' > in
expect_exit 0 "$PROGRAM" in -p 1 'tee seen; echo note >&2'
cmp in out
printf 'a\nb\n' | cmp seen -
expect_text err note

# Values reach the filter while the input is still open.
rm seen
(echo first; eventually test -s seen; echo second) | "$PROGRAM" -f 1 'tee seen' > out
printf 'first\nsecond\n' | cmp out -
