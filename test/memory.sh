#!/bin/sh
# A log's unused space mustn't take memory, so each command has to stay far below the log's size.
set -eu

[ -x /usr/bin/time ] || { echo "it needs GNU time, to measure memory" > "$SKIP_FILE"; exit 0; }

# Runs the program with the arguments after $2, which has the statements. Checks its exit code
# against $1, and that it never held more than 50 MB.
check() {
  expected=$1 statements=$2 code=0
  shift 2
  echo "$statements" | tr ';' '\n' | /usr/bin/time -q -f %M -o peak "$PROGRAM" "$@" > out || code=$?
  [ "$code" = "$expected" ] || { echo "$* $statements: exit code $code"; exit 1; }
  [ "$(cat peak)" -lt 50000 ] || { echo "$* $statements: it took $(cat peak) KB"; exit 1; }
}

"$PROGRAM" init db
check 0 'begin t; put t a 1; prepare t g; resize 1G' run db
check 0 'resize 4K; verdict g commit' run db

# Every other way to write or read a large log.
rm -r db
check 0 '' init db --log-size 256M
check 0 'begin t; put t a 1; prepare t g; restart; checkpoint; resize 255M; resize 257M' run db

# Puts a stray byte in the unused space, this far from the file's end, as a torn record may.
tear() {
  printf x | dd of=db/store bs=1 seek=$(($(wc -c < db/store) - $1)) conv=notrunc 2> /dev/null
}

whole=$(cksum < db/store)
for distance in 1 100000000 260000000; do tear "$distance"; done
check 0 'show undecided' run db
grep -q '^undecided: 1$' out
[ "$(cksum < db/store)" = "$whole" ] || { echo "the torn bytes weren't cleared"; exit 1; }

# A damaged store is refused as that, whatever its size.
printf x >> db/store
check 3 '' run db 2> /dev/null
