#!/bin/sh
# Makes the built program's system calls fail. Only a real run shows the lines that the runtime adds.
set -eu

if ! strace -o /dev/null true 2> /dev/null; then
  echo 'it needs strace' > "$SKIP_FILE"
  exit 0
fi

printf 'begin\nput 1 A Moss\ncommit\n' | "$PROGRAM" d > out
code=0
echo list | strace -f -o trace -e inject=fsync:error=EIO "$PROGRAM" d > out 2>&1 || code=$?
if [ "$code $(cat out)" != '4 io log' ]; then
  echo "when opening couldn't force the log, got exit code $code: $(cat out)"
  exit 1
fi
