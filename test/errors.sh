#!/bin/sh
# Makes the built program's system calls fail. Only a real run shows the lines that the runtime adds.
set -eu

if ! strace -o /dev/null true 2> /dev/null; then
  echo 'it needs strace' > "$SKIP_FILE"
  exit 0
fi

commit_of() { printf 'begin\nput %s - Moss\ncommit\n' "$1"; }

{ commit_of 1; echo checkpoint; commit_of 2; } | "$PROGRAM" used > out
cp -a used torn
printf T >> torn/log
printf B > torn/base.new
{ commit_of 3; echo checkpoint; commit_of 4; } > input

# run_failing START CALL WHEN runs the input on a copy of the folder START, if there is one, and
# fails that call of CALL. It returns false if the run doesn't make that many.
run_failing() {
  rm -rf d
  if [ -d "$1" ]; then cp -a "$1" d; fi
  code=0
  strace -f -o trace -e "inject=$2:error=EIO:when=$3" "$PROGRAM" d < input > out 2> err || code=$?
  grep -q INJECTED trace
}

# Each call is failed alone, and then together with all the later ones.
for start in new used torn; do
  for call in fsync pwrite64 ftruncate openat2 statx flock mkdirat renameat unlinkat; do
    for later in '' +; do
      n=1
      while run_failing $start $call $n$later; do
        case "$code $(sed '1{/^torn: dropped 1 bytes$/d;}' err)" in
          '0 ' | '2 bad folder' | '4 io log' | '4 io base' | '4 io base.new') n=$((n + 1)) ;;
          *)
            echo "when $call $n$later failed on a $start folder, got exit code $code: $(cat err)"
            exit 1
            ;;
        esac
      done
    done
  done
done

# This is opening's sync of the log.
run_failing used fsync 1+
test "$code $(cat out err)" = '4 io log'
