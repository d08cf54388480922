#!/bin/sh
# The spec sets no limit on entries or on a transaction's size. This takes 300,000 of the longest
# entries through every command that handles many at once.
set -eu
count=300000

# each_entry FORMAT SHIFT prints each entry's ID, number and title, with the numbers rotated.
each_entry() {
  awk -v format="$1" -v shift="$2" -v count=$count 'BEGIN {
    title = sprintf("%0200d", 0)
    for (i = 0; i < count; i++) {
      printf format "\n", 999999999 - count + 1 + i, sprintf("N-%014d", (i + shift) * 7919 % count), title
    }
  }'
}

# transaction SHIFT EXTRA puts every entry, and prints the commit's answer.
transaction() {
  { echo begin; each_entry 'put %d %s %s' "$1"; echo "$2"; echo commit; } | "$PROGRAM" d | tail -1
}

expect_rotated_by_one() {
  { each_entry 'entry %d %s %s' 1; echo "end $count"; } > expected
  echo dump | "$PROGRAM" d | cmp - expected

  { awk '$1 == "entry" { print $3, $2 }' expected | LC_ALL=C sort; echo "end $count"; } > pairs
  cat pairs pairs > expected
  printf 'list\nrange 0 Z\n' | "$PROGRAM" d | cmp - expected
}

test "$(transaction 0 '')" = 'ok 1'
test "$(transaction 1 '')" = 'ok 2'
test "$(transaction 0 'put 1 N-00000000000000 x')" = 'error duplicate N-00000000000000 1 999700000'
expect_rotated_by_one

test "$(echo checkpoint | "$PROGRAM" d)" = ok
test ! -s d/log
expect_rotated_by_one

# A line has no limit either.
{ printf 'begin\nput 1 A '; head -c 50000000 /dev/zero | tr '\0' x; } | "$PROGRAM" e > out
printf 'ok\nerror bad-title\n' | cmp - out
