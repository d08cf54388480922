#!/bin/sh
# Opens, copies and changes a folder while the built program has it open.
set -eu

commit_of() { printf 'begin\nput %s BIO-%s Moss\ncommit\n' "$1" "${2:-$1}"; }

check() {
  if [ "$1" != "$2" ]; then
    echo "$case: expected '$2', but got '$1'"
    exit 1
  fi
}

# expect FOLDER INPUT RESULT runs a driver to its end. RESULT is all that it prints, on one line.
expect() {
  check "$(echo "$2" | { timeout 60 "$PROGRAM" "$1" 2>&1 || echo "exit $?"; } | paste -sd ,)" "$3"
}

# hold FOLDER starts a driver that stays running.
hold() {
  mkfifo to from
  "$PROGRAM" "$1" < to > from 2>&1 &
  holder=$!
  exec 3> to 4< from
  rm to from
}

# ask INPUT ANSWERS expects the running driver to give one line for each line of input.
ask() {
  echo "$1" >&3
  check "$(timeout 60 head -n "$(echo "$1" | wc -l)" <&4 | paste -sd ,)" "$2"
}

# release CODE expects the running driver to end with this code, and to print nothing more.
release() {
  exec 3>&-
  code=0
  wait $holder 2> /dev/null || code=$?
  check "$code$(cat <&4)" "$1"
}

start_case() {
  case=$1
  rm -rf d copy
}

start_case 'a second driver is refused by any path, until the first is killed'
hold d
ask "$(commit_of 1)" 'ok,ok,ok 1'
ln -s d link
for path in d link ./d/ d/../d "$PWD/d"; do
  expect "$path" list 'folder in use,exit 5'
done
ask "$(commit_of 2)" 'ok,ok,ok 2'
kill -9 $holder
release 137
expect d list 'BIO-1 1,BIO-2 2,end 2'

start_case 'a driver that only reads keeps others out, and makes no file'
hold d
ask list 'end 0'
expect d "$(commit_of 1)" 'folder in use,exit 5'
check "$(ls -A d)" ''
release 0

for round in $(seq 50); do
  start_case 'two drivers commit in a new folder at the same moment'
  for id in 1 2; do
    commit_of $id | "$PROGRAM" d > out$id 2>&1 &
  done
  wait

  for id in 1 2; do
    if grep -q '^ok [12]$' out$id; then
      expect d "get $id" "entry $id BIO-$id Moss"
    else
      check "$(cat out$id)" 'folder in use'
      expect d list "BIO-$((3 - id)) $((3 - id)),end 1"
    fi
  done
done

# refuse WRITE FILE expects the running driver's commit or checkpoint to fail, and change no file.
refuse() {
  before=$(ls -liA --full-time d)
  if [ "$1" = commit ]; then ask "$(commit_of 3)" "ok,ok,io $2"; else ask checkpoint "io $2"; fi
  release 4
  check "$(ls -liA --full-time d)" "$before"
}

# copy_back INPUT commits and checkpoints in a copy, and copies that over a folder that's open.
copy_back() {
  expect d "$(commit_of 1; echo checkpoint)" 'ok,ok,ok 1,ok'
  touch -d '1 minute ago' d/base  # The disk's clock may not tick before the copy comes back.
  cp -a d copy
  expect copy "$(echo "$1"; echo checkpoint)" 'ok,ok,ok 2,ok'
  hold d
  ask 'get 2' none
  cp copy/base copy/log d/
}

for write in commit checkpoint; do
  start_case "a $write after a newer backup is copied in"
  copy_back "$(commit_of 2)"
  refuse $write base
  expect d list 'BIO-1 1,BIO-2 2,end 2'

  start_case "a $write after a backup of the same size is copied in"
  copy_back "$(commit_of 1 7)"
  refuse $write base
  expect d list 'BIO-7 1,end 1'

  for change in 'cp copy/base d/' ': > d/base'; do
    start_case "a $write after an older or empty base is put in by $change"
    hold d
    ask "$(commit_of 1; echo checkpoint)" 'ok,ok,ok 1,ok'
    cp -a d copy
    ask "$(commit_of 2; echo checkpoint)" 'ok,ok,ok 2,ok'
    eval "$change"
    refuse $write base
  done
done

start_case 'an ordinary copy and a change of permissions are harmless'
hold d
ask "$(commit_of 1; echo checkpoint; commit_of 2)" 'ok,ok,ok 1,ok,ok,ok,ok 2'
cp -a d copy
chmod 600 d/log
ask "$(commit_of 3)" 'ok,ok,ok 3'
release 0
expect d list 'BIO-1 1,BIO-2 2,BIO-3 3,end 3'

for write in commit checkpoint; do
  for change in 'mv d/log d/log.1' 'rm d/log'; do
    start_case "a $write after a checkpoint and $change"
    hold d
    ask "$(commit_of 1; echo checkpoint)" 'ok,ok,ok 1,ok'
    eval "$change"
    refuse $write log
    expect d list 'BIO-1 1,end 1'
  done

  for change in 'mv d/log d/log.1; cp -p d/log.1 d/log' 'mv d copy; cp -a copy d'; do
    start_case "a $write after $change"
    hold d
    ask "$(commit_of 1)" 'ok,ok,ok 1'
    eval "$change"
    refuse $write log
    expect d list 'BIO-1 1,end 1'
  done
done

start_case 'neither of two hard-linked folders can be written, until they are parted'
expect d "$(commit_of 1)" 'ok,ok,ok 1'
cp -al d copy
expect copy checkpoint 'io log,exit 4'
expect d "$(commit_of 2)" 'ok,ok,io log,exit 4'
for folder in d copy; do
  check "$(ls -A $folder)" log
  expect $folder dump 'entry 1 BIO-1 Moss,end 1'
done
rm -r copy
expect d "$(commit_of 2)" 'ok,ok,ok 2'

# This is README.md's way to keep both.
cp -al d copy
(cd copy && cp -p log log.own && sync log.own && mv log.own log)
expect copy "$(commit_of 3; echo checkpoint)" 'ok,ok,ok 3,ok'
expect d "$(commit_of 4; echo list)" 'ok,ok,ok 3,BIO-1 1,BIO-2 2,BIO-4 4,end 3'
