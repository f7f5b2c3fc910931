#!/bin/sh
# Resizes a real file: out of a log that's full of promises, up to the largest size, and back down.
set -eu
. "$(dirname "$0")/helpers.sh"

expect_equal() {
  [ "$1" = "$2" ] || { echo "expected $2, but got $1"; exit 1; }
}

file_size() { echo $(($(wc -c < db/store))); }

# The default log has room for about 1,000 of these.
prepare='printf "begin t\nput t k%d %04000d\nprepare t g%d\n", i, i, i'
"$PROGRAM" init db
play 1 "for (i = 0; i < 1100; i++) $prepare"
promised=$(grep -c 'prepared as' out)
small=$(file_size)

play 0 "print \"resize 1G\"; for (i = $promised; i < 2000; i++) $prepare"
expect_equal "$(head -n 1 out)" 'resize: done, from 4194304 to 1073741824 bytes'
expect_equal "$(file_size)" $((small - 4194304 + 1073741824))

play 1 'print "resize 4M"'
least=$(sed -n 's/^resize: refused: the log needs at least \([0-9]*\) bytes.*/\1/p' out)
play 0 "print \"resize $least\""
expect_equal "$(file_size)" $((small - 4194304 + least))

play 0 'for (i = 0; i < 2000; i++) print "verdict g" i " commit"; print "resize 1\nshow values"'
expect_equal "$(grep '^values' out)" 'values: 2000'
expect_equal "$(ls -A db)" store
