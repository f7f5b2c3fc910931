#!/bin/sh
# A log's unused space mustn't take memory, so each command here has to stay far below the log's size.
set -eu

[ -x /usr/bin/time ] || { echo "it needs GNU time, to measure memory" > "$SKIP_FILE"; exit 0; }

# Runs the program with the arguments after $2, which has the statements. Checks its exit code
# against $1, and that it never held more than 50 MB.
check() {
  expected=$1 statements=$2 code=0
  shift 2
  echo "$statements" | tr ';' '\n' | /usr/bin/time -q -f %M -o peak "$PROGRAM" "$@" > out || code=$?
  [ "$code" = "$expected" ] || { echo "$* $statements: exit code $code"; exit 1; }
  [ "$(cat peak)" -lt 50000 ] || { echo "$* $statements: it took $(cat peak) KB"; exit 1; }
}

"$PROGRAM" init db
check 0 'begin t; put t a 1; prepare t g; resize 1G' run db
check 0 'resize 4K; verdict g commit' run db
