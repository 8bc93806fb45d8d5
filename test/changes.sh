#!/bin/sh
# Changes the table while the built program, $PROGRAM, works on it. The filters make the changes:
# they start just before the reading does, and their input ends just after it.
set -eu
. "$(dirname "$0")/helpers.sh"

seq -f 'old,%07.0f' 3000000 > original
sed s/old/new/ original > export

# The table is dated long ago, so that a change gives it a new time however soon it comes.
reset() {
  cp "$1" table
  touch -t 202001010000 table
  echo old > result
}

expect_change_noticed() {
  expect_refusal 3 changed "$@"
  test "$(cat result)" = old
  test -z "$(ls -A | grep '^\.')"
}

# A new export of the same size is written over the table, or only its first byte is.
for change in 'dd if=export of=table bs=1M' 'printf 9 | dd of=table'; do
  reset original
  expect_change_noticed "$PROGRAM" table -o result \
    -f 2 "read -r v; $change conv=notrunc status=none; echo \"\$v\"; cat"
done

after_title() { { read -r _; "$@"; } < table; }

# Standard input is emptied after a line has been read from it.
reset original
expect_change_noticed after_title "$PROGRAM" -o result -f 1 ': > table; cat'

named() { "$@" table; }
named_by_descriptor() { "$@" /dev/fd/3 3< table; }
redirected() { "$@" < table; }
open_to_write() { "$@" <> table; }

# However a file is given, any change of its size or its time is refused. That goes even if what's
# read after it would be malformed, or the file has lost its name.
for given in named named_by_descriptor redirected after_title open_to_write; do
  for change in \
    'touch table' \
    'echo new,1 >> table' \
    'echo new,1 >> table; touch -t 202001010000 table' \
    'truncate -s -9 table' \
    'mv table moved; echo new,1 >> moved' \
    '{ rm table; echo new,1; } >> table'
  do
    reset original
    expect_change_noticed $given "$PROGRAM" -f 2 "$change; cat"
  done
done

# Nothing else is refused: not another file under its name, nor new permissions, nor a later change.
head -n 500000 original > shorter
for given in named named_by_descriptor redirected after_title open_to_write; do
  reset shorter
  $given "$PROGRAM" -o result \
    -f 2 'chmod 600 table; mv table moved; echo new,1 > table; cat; echo new,1 >> moved'
  if [ $given = after_title ]; then sed 1d shorter | cmp result -; else cmp result shorter; fi
done

printf '1,a\n2,b\n' > pair

# A record that's added while the filter works isn't wiped out, and the table can still be read.
reset pair
expect_change_noticed "$PROGRAM" table -f 2 'tr a-z A-Z; echo 3,c >> table' -o table
test "$("$PROGRAM" table -f 1 cat)" = "$(printf '1,a\n2,b\n3,c')"

# Nor is a file that has taken its name.
reset pair
expect_change_noticed "$PROGRAM" table \
  -f 2 'tr a-z A-Z; echo 9,z > other; mv other table' -o ./table
test "$(cat table)" = 9,z

# Neither matters if the table is printed.
reset pair
"$PROGRAM" table -f 2 'tr a-z A-Z; echo 3,c >> table' > printed
printf '1,A\n2,B\n' | cmp printed -

# The table is the output by any name, however it's given, and is replaced only if it's unchanged.
for given in named named_by_descriptor redirected after_title open_to_write; do
  for output in table "$PWD/table" soft hard; do
    reset pair
    ln -sf table soft
    ln -f table hard
    expect_change_noticed $given "$PROGRAM" -f 2 'tr a-z A-Z; echo 3,c >> table' -o "$output"
    printf '1,a\n2,b\n3,c\n' | cmp "$output" -

    $given "$PROGRAM" -f 2 'tr a-z A-Z' -o "$output"
    test "$(tail -n 2 "$output")" = "$(printf '2,B\n3,C')"
  done

  # It may come to be the output only during the run.
  reset pair
  expect_change_noticed $given "$PROGRAM" -f 2 'cat; mv table moved; echo 3,c >> moved' -o moved
  printf '1,a\n2,b\n3,c\n' | cmp moved -

  # A table that was removed isn't brought back.
  reset pair
  expect_change_noticed $given "$PROGRAM" -f 2 'cat; rm table' -o table
  test ! -e table

  # A new file isn't taken for the table, though a disk may give it the number of one that's gone.
  reset pair
  $given "$PROGRAM" -f 2 'cat; rm table; echo 9,z > fresh' -o fresh
  test "$(tail -n 1 fresh)" = 2,b
  rm fresh
done

# What's printed onto the table's end replaces nothing, and isn't taken for somebody else's change.
reset pair
"$PROGRAM" table -f 2 cat -o /dev/stdout >> table
cat pair pair | cmp table -
