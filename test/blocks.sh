#!/bin/sh
# Takes 100,000 entries through each operation on a block of sixteen digits. Each run needs about a
# second, so its limit only stops one that counts through unused numbers, or takes quadratic time.
set -eu
count=100000
block='0 9999999999999999'

# each_id EXPRESSION prints an awk expression for each ID, i, from 1 to n.
each_id() { awk -v n=$count "BEGIN { for (i = 1; i <= n; i++) print $1 }"; }

# Runs the file `input`, whose answers other than a plain `ok` have to be the file `expected`.
expect_answers() {
  timeout 30 "$PROGRAM" d < input > out
  grep -vx ok out | cmp - expected
}

{ echo begin; each_id '"put", i, "- Title", i'; echo commit; echo unassigned; } > input
{ echo 'ok 1'; each_id '"entry", i, "- Title", i'; echo "end $count"; } > expected
expect_answers

# One line assigns them all, from the highest ID down.
ids=$(each_id 'n + 1 - i' | paste -sd ' ' -)
printf '%s\n' begin "assign 2 $count $ids" "assign 2 9999999999999999 $ids" commit > input
{ echo 'error no-room'; each_id '"moved", n + 1 - i, "-", i + 1'; echo "end $count"; } > expected
echo 'ok 2' >> expected
expect_answers

printf '%s\n' 'next 2 9999999999999999' begin "pack $block" "block $block" commit > input
{
  echo "number $((count + 2))"
  each_id '"moved", n + 1 - i, i + 1, i - 1'; echo "end $count"
  each_id 'i - 1, n + 1 - i'; echo "end $count"
  echo 'ok 3'
} > expected
expect_answers

# They all share the last number, and packing separates them.
last=9999999999999999
{
  echo begin
  each_id "\"put\", i, \"$last Title\", i"
  printf '%s\n' "assign $last $last 1" "pack $block" commit dump
} > input
{
  echo 'error no-room'
  each_id "\"moved\", i, \"$last\", i - 1"; echo "end $count"
  echo 'ok 4'
  each_id '"entry", i, i - 1, "Title", i'; echo "end $count"
} > expected
expect_answers

# As many again are unassigned, and one word numbers them. Every other number is held, so they step
# over those, and the commit finds no duplicate.
{
  echo begin
  each_id '"put", i, 2 * i - 1, "Title", i'
  each_id '"put", 2 * n + 1 - i, "- Late"'
  printf '%s\n' "assign 1 $((2 * count - 1)) unassigned" "assign 1 $last unassigned"
  printf '%s\n' unassigned commit dump
} > input
{
  echo 'error no-room'
  each_id '"moved", n + i, "-", 2 * i'; echo "end $count"
  printf '%s\n' 'end 0' 'ok 5'
  each_id '"entry", i, 2 * i - 1, "Title", i'
  each_id '"entry", n + i, 2 * i, "Late"'; echo "end $((2 * count))"
} > expected
expect_answers
