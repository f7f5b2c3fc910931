#!/bin/sh
# Tracing mustn't look at every outcome for each read or write, nor keep a record for each pair of
# outcomes. Each script here takes a few seconds, or else minutes.
set -eu
. "$(dirname "$0")/helpers.sh"

other_work='for (i = 0; i < 500; i++) {
  print "begin w"
  for (j = 0; j < 1000; j++) print "get w o" j "\nput w o" j " " i
  print "commit w"
}'

# 10,000 outcomes each have a key of their own, and are repaired after much other work.
"$PROGRAM" init db
play 0 'for (i = 0; i < n; i++) { print "begin t\nput t k" i " 1"; force(i, "commit") }'
play 0 "$other_work"
play 4 'for (i = 0; i < n; i++) print "verdict " i " abort\nrepair " i; print "show forced"'
expect_count 10000 ': restored 1 key, 0 still suspect$'
expect_count 10000 'is now absent, repaired$'

# 10,000 outcomes each read and write one busy key, and so taint and entangle all the later ones.
rm -r db
"$PROGRAM" init db
play 0 'for (i = 0; i < n; i++) {
  print "begin t\nget t hot\nput t hot " i "\nput t k" i " 1"; force(i, "commit")
}'
play 0 "$other_work"
play 4 'print "checkpoint\nrestart\nverdict 0 abort\nrepair 0"'
expect_count 10000 ', tainted by prepared'
expect_count 1 "^repair 0: refused: it's entangled with 1$"
[ "$(wc -c < db/store)" -lt 50000000 ] || { echo "the store is too large"; exit 1; }

# One outcome has 100,000 keys, and each is copied to another.
rm -r db
"$PROGRAM" init db
play 4 'print "begin t"; for (i = 0; i < 10 * n; i++) print "put t k" i " 1"; force("g", "abort")
  for (i = 0; i < 100; i++) {
    print "begin u"
    for (j = 1000 * i; j < 1000 * (i + 1); j++) print "get u k" j "\nput u c" j " 1"
    print "commit u"
  }
  print "verdict g commit\nrepair g\ncheckpoint\nrestart\nshow forced\ndismiss g"'
expect_count 1 '^repair g: restored 100000 keys, 100000 still suspect$'
expect_count 100000 'is now "1", repaired$'
