#!/bin/sh
# Runs tables that are far larger than any pipe or buffer through filters that hold their output.
set -eu
. "$(dirname "$0")/helpers.sh"

mkdir spools
export TMPDIR="$PWD/spools"

# Prints a million records, with the given street and the given mark between the parts of the date.
table() {
  awk -v street="$1" -v mark="$2" 'BEGIN {
    for (i = 1; i <= 1000000; i++)
      printf "%d,\"%d %s,\nFlat %d\",2026%s%02d, \"kept\" as it is\r\n", i, i, street, i % 9, mark, i % 12 + 1
  }'
}

table Main - | "$PROGRAM" -o actual \
  -f 1 'sleep 1; cat' \
  -f 2 'tac | sed s/Main/High/ | tac' \
  -p 3 'tee dates | tac | tr - / | tac'
table High / | cmp actual -
test "$(wc -l < dates)" = 12

# Each record gains its own values again, however late the answers come.
table Main - | "$PROGRAM" -o actual \
  -a 2,1 address,number 'tac | tac' \
  -f 2 'sed s/Main/High/' \
  -A 3,4 date,note 'tee dates | tac | tac'
awk 'BEGIN {
  for (i = 1; i <= 1000000; i++) {
    date = sprintf("2026-%02d", i % 12 + 1)
    printf "%d,\"%d High,\nFlat %d\",%s, \"kept\" as it is,", i, i, i % 9, date
    printf "\"%d Main,\nFlat %d\",%d,%s,\" \"\"kept\"\" as it is\"\r\n", i, i % 9, i, date
  }
}' | cmp actual -
test "$(wc -l < dates)" = 12

# The answers stay in step through a long run of blanks, and through scattered ones.
gaps() {
  awk -v is_answered="$1" 'BEGIN {
    split("|\"\"| |\" \t\"", blanks, "|")
    for (i = 1; i <= 1000000; i++) {
      has_one = i > 300000 && i % 10
      has_two = i > 200000 && i % 3
      one = has_one ? (is_answered ? ++ones ":" : "") i : blanks[i % 4 + 1]
      two = has_two ? (is_answered ? "y" : "x") i % 7 : blanks[i % 4 + 1]
      added = is_answered ? "," (has_one || has_two ? ++lines : "") : ""
      print one "," two added
    }
  }'
}

gaps 0 | "$PROGRAM" -o actual --skip-blank \
  -f 1 'awk "{ print NR \":\" \$0 }" | tac | tac' \
  -p 2 'tee distinct | tr x y' \
  -a 1,2 line 'awk "{ print NR }" | tac | tac'
gaps 1 | cmp actual -
test "$(wc -l < distinct)" = 7

# Nothing is printed if the very last answer has a part too many, or the last record a field.
seq 1000000 | expect_refusal 1 'on its line 1000000, .* parts' "$PROGRAM" -a 1 x 'sed "\$s/\$/\t/"'
{ seq 1000000; echo a,b; } | expect_refusal 2 'line 1000001: .* more fields' "$PROGRAM" -a 1 x cat

# Without quotes, these answers are judged only beside their values, so the table is held back. It
# comes out whole, or not at all if the very last answer is refused.
seq 1000000 | sed 's/$/,b\r,c/' > returns
"$PROGRAM" returns --no-quotes -f 2 cat | cmp returns -
expect_refusal 1 'on its line 1000000,' "$PROGRAM" returns --no-quotes -f 2 'sed "\$s/b/B/"'

# With CR alone, a million lines are one record, and the table is refused.
seq 1000000 | sed 's/$/,b/' | tr '\n' '\r' |
  expect_refusal 2 'carriage return' "$PROGRAM" -H -f 2 cat

# One field of 50 MB.
{ printf 'a,"'; head -c 50000000 /dev/zero | tr '\0' x; printf '",b\n'; } > wide
"$PROGRAM" wide -f 2 'tr x y' | tr y x | cmp wide -
test "$("$PROGRAM" wide -a 2,2 c,d cat | wc -c)" = 150000009

test -z "$(ls -A spools)"
