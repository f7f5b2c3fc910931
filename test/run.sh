#!/bin/sh
# Tests the output and exit codes of the built program, $PROGRAM. It runs in an empty folder.
set -eu

# Runs the statements in $2, and checks the exit code against $1 and the replies against stdin.
check() {
  code=0
  printf '%s\n' "$2" | tr ';' '\n' | "$PROGRAM" run db > out || code=$?
  diff - out
  [ "$code" = "$1" ] || { echo "$2: expected exit code $1, but got $code"; exit 1; }
}

"$PROGRAM" --help | grep -q usage
"$PROGRAM" init db

check 0 'begin t; put t ann 100; commit t' <<END
t: begun
t: wrote ann
t: committed
END

check 0 'show values' <<END
values: 1
  ann = 100
END

check 2 'nonsense' < /dev/null
