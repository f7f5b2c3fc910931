#!/bin/sh
# The ranking mustn't go through the same locks or waiters again for each promise. Each script here
# takes a second or two, or else a minute or more.
set -eu

"$PROGRAM" init db --log-size 64M

# 10,000 promises have each read one key, and written another.
awk 'BEGIN {
  for (i = 0; i < 10000; i++) print "begin t\nget t rate\nput t o" i " 1\nprepare t g" i
}' | "$PROGRAM" run db > out

# The awk program $3 prints statements that stall $2 sessions behind each promise.
check() {
  awk 'function hold(s, key) { print "begin " s "\nput " s " " key " 1" }
    function read(s, key) { print "begin " s "\nget " s " " key }
    BEGIN { n = 10000; '"$3"'; print "show undecided\nrestart" }' > script

  (ulimit -t 15; "$PROGRAM" run db script > out) || { echo "$1: exit code $?"; exit 1; }
  found=$(grep -c ": stalls $2 statements* in $2 sessions*," out || true)
  [ "$found" = 10000 ] || { echo "$1: $found promises have the right count"; exit 1; }
}

large_writer='print "begin b"; for (i = 0; i < 10 * n; i++) print "put b k" i " 1"
  print "put b rate 2"'

check 'a large writer' 1 "$large_writer"
check 'many readers behind a small writer' 20001 '
  hold("b", "k"); print "put b rate 2"; for (i = 0; i < 2 * n; i++) read("r" i, "k")'

# Whatever is behind the writer, and though no two promises stall quite the same sessions.
each_key='for (i = 0; i < 10 * n; i++) read("r" i, "k" i)'
chain='hold("b", "c0"); print "put b rate 2"
  for (i = 1; i <= 5 * n; i++) { hold("s" i, "c" i); print "get s" i " c" (i - 1) }'

layers='read("b", "c0"); print "put b rate 2"
  for (i = 1; i <= n; i++) {
    read("x" i, "c" i); read("y" i, "c" i)
    print "put x" i " c" (i - 1) " 1\nput y" i " c" (i - 1) " 1"
  }'

own_waiters='for (i = 0; i < n; i++) read("w" i, "o" i)'
own_forks='print "begin idle"
  for (i = 0; i < n; i++) {
    read("w" i, "u" i); print "get idle u" i "\nget w" i " o" i; hold("v" i, "u" i)
  }'

check 'a reader for each key of a large writer' 100002 "$large_writer; $each_key; $own_waiters"
check 'a long chain' 50003 "$chain; $own_forks"
check 'layers of readers' 20003 "$layers; $own_forks"
check 'waiters that all lead to one large writer' 100002 '
  for (i = 0; i < n; i++) { read("w" i, "common"); print "get w" i " o" i }
  print "begin b"; for (i = 0; i < 10 * n; i++) print "put b k" i " 1"
  print "put b common 1"; '"$each_key"
