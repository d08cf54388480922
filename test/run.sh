#!/bin/sh
# Tries the built program, $PROGRAM, on real files. It runs in an empty folder.
set -eu

# expect CODE STDOUT STDERR ARGUMENTS... runs the program on this function's standard input.
expect() {
  expected_code=$1 expected_out=$2 expected_err=$3
  shift 3
  code=0
  timeout 60 "$PROGRAM" "$@" > out 2> err || code=$?
  if [ "$code|$(cat out)|$(cat err)" != "$expected_code|$(printf "$expected_out")|$expected_err" ]; then
    echo "with arguments '$*', got exit code $code: $(cat out err)"
    exit 1
  fi
}

for folder in d --help -x 'with space/' "$PWD/whole"; do
  printf 'begin\nput 1 a Moss\ncommit\ncheckpoint' | expect 0 'ok\nok\nok 1\nok' '' "$folder"
  echo dump | expect 0 'entry 1 A Moss\nend 1' '' "$folder"
done

chmod 640 d/base
echo checkpoint | expect 0 ok '' d
test "$(ls -l d/base | cut -c 1-10)" = -rw-r-----

printf 'T\t2' >> d/log
echo list | expect 0 'A 1\nend 1' 'torn: dropped 3 bytes' d
test ! -s d/log

echo junk >> d/log
expect 3 '' 'damaged log line 1' d < /dev/null

expect 2 '' 'usage: missing folder' < /dev/null
expect 2 '' 'usage: one folder only' a b < /dev/null
for folder in '' no/parent d/base d/base/below /dev/null; do
  expect 2 '' 'bad folder' "$folder" < /dev/null
done
test ! -e no
test ! -e a

# What isn't a file in the folder is neither read nor waited for.
: > outside
for name in log base; do
  for make in mkfifo 'ln -s nowhere'; do
    mkdir odd
    $make odd/$name
    expect 4 '' "io $name" odd < /dev/null
    rm -r odd
  done

  # The runtime first says, in one line, why it refused the link (README.md).
  for target in ../outside ../nowhere /dev/null; do
    mkdir odd
    ln -s $target odd/$name
    code=0
    "$PROGRAM" odd < /dev/null 2> err || code=$?
    test "$code $(sed 1d err)" = "4 io $name"
    rm -r odd
  done
done

expect 4 '' 'io standard input' whole < .
code=0
echo list | "$PROGRAM" whole > /dev/full 2> err || code=$?
test "$code $(cat err)" = '4 io standard output'
