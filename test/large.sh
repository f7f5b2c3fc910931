#!/bin/sh
# Runs scripts that are large enough to show work that grows with the square of their size.
set -eu
. "$(dirname "$0")/helpers.sh"

"$PROGRAM" init db --log-size 1M

# 2,000 promises are carried through the checkpoints that 20 MB of commits need.
play 0 'for (i = 0; i < 2000; i++) printf "begin t\nget t hot\nput t p%d 1\nprepare t g%d\n", i, i
  for (i = 0; i < 200; i++) {
    print "begin t"
    for (j = 0; j < 1000; j++) printf "put t k%d.%d %0100d\n", i, j, j
    print "commit t"
  }'
play 0 'print "show locks"; for (i = 1; i < 2000; i++) print "verdict g" i " commit"
  print "show values"'
expect_count 2000 'exclusive, held by prepared'
expect_count 1 '^values: 201999$'

# 5,000 writers are stalled behind the last promise, while readers come and go.
play 0 'for (i = 0; i < 5000; i++) printf "begin s%d\nput s%d hot 1\nabort s%d\n", i, i, i
  for (i = 0; i < 100000; i++) print "begin r\nget r hot\ncommit r"
  print "show undecided\nverdict g0 abort"'
expect_count 1 'g0: stalls 10000 statements in 5000 sessions, has blocked 5000 requests'
expect_count 5000 '^s.*: aborted$'

# A promise has stalled one slow reader, then 50,000 writers, and then 50,000 quick readers.
play 0 'print "begin t\nput t hot 1\nbegin slow\nget slow hot"
  for (i = 0; i < 50000; i++) printf "begin w%d\nput w%d hot 1\nabort w%d\n", i, i, i
  for (i = 0; i < 50000; i++) printf "begin r%d\nget r%d hot\nabort r%d\n", i, i, i
  print "prepare t g\nverdict g commit\nabort slow"'
expect_count 100000 '^[wr].*: aborted$'

# 100,000 sessions each wait for the one before, and the first waits for a promise.
play 0 'print "begin t\nput t c0 1\nprepare t g"
  for (i = 1; i <= 100000; i++) {
    printf "begin s%d\nput s%d c%d 1\nget s%d c%d\nabort s%d\n", i, i, i, i, i - 1, i
  }
  print "verdict g commit"'
expect_count 100000 '^s.*: aborted$'
