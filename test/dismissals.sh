#!/bin/sh
# A dismissal mustn't visit all that its outcome has tainted, and nor must its replay at the next
# start. Each run here takes seconds, or else minutes.
set -eu
. "$(dirname "$0")/helpers.sh"

# 10,000 outcomes are forced on one key, and 100,000 orders then read it. All but one are dismissed.
"$PROGRAM" init db --log-size 64M
play 0 'for (i = 0; i < n; i++) force_update("g" i, "total")
  for (i = 0; i < 1000; i++) {
    print "begin o\nget o total"
    for (j = 0; j < 100; j++) print "put o order" i "." j " 1"
    print "commit o"
  }'
play 0 'for (i = 0; i < n; i++) if (i != 5000) print "verdict g" i " commit\ndismiss g" i'
play 4 'print "verdict g5000 abort\ndismiss g5000\nshow forced"'
expect_count 100000 'tainted by o$'
expect_count 1 '^forced: 0$'
