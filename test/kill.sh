#!/bin/sh
# Kills the built program again and again while it commits and takes checkpoints (P6).
set -eu

# Commit N gives entries 1 and 2 the title N, and swaps their numbers.
state_after() {
  if [ "$1" -gt 0 ]; then
    printf 'entry 1 %d %d\nentry 2 %d %d\nend 2\n' $(($1 % 2)) "$1" $((1 - $1 % 2)) "$1"
  else
    echo 'end 0'
  fi
}

seq=0
for round in $(seq 10 49); do
  : > out
  awk -v from="$seq" 'BEGIN {
    for (n = from + 1; n < from + 100000; n++) {
      printf "begin\nput 1 %d %d\nput 2 %d %d\ncommit\n", n % 2, n, 1 - n % 2, n
      if (n % 3 == 0) print "checkpoint"
    }
  }' 2> /dev/null | "$PROGRAM" d > out &
  sleep "0.0$round"
  kill -9 $!
  wait 2> /dev/null

  acknowledged=$((seq + $(grep -c '^ok ' out || true)))
  printf 'begin\ncommit\ndump\n' | "$PROGRAM" d > reopened
  seq=$(sed -n 's/^ok //p' reopened)
  if [ "$seq" -lt "$acknowledged" ] || [ "$seq" -gt $((acknowledged + 1)) ]; then
    echo "$acknowledged commits were acknowledged, but $seq were found"
    exit 1
  fi

  { printf 'ok\nok %d\n' "$seq"; state_after "$seq"; } | diff - reopened
done

test "$seq" -gt 0
