#!/bin/sh
# Looking for a deadlock mustn't walk all the waits again for each new one, however they're linked.
# Each script here takes a few seconds, or else minutes.
set -eu

"$PROGRAM" init db

# The awk program $2 prints statements that leave `last` stalled behind `first`, with no deadlock.
# Then `first` closes the cycle, and just that request has to be refused.
check() {
  awk 'function hold(s) { print "begin " s "\nput " s " " s " 1" }
    function wait(s, other) { print "get " s " " other }
    BEGIN { n = 100000; hold("first"); hold("last"); '"$2"'; wait("first", "last"); print "restart" }
  ' > script

  code=0
  timeout 60 "$PROGRAM" run db script > out || code=$?
  [ "$code" = 1 ] || { echo "$1: exit code $code"; exit 1; }
  [ "$(grep refused out)" = 'first: refused: waiting for last would deadlock; rolled back' ] ||
    { echo "$1: the wrong requests were refused"; exit 1; }
}

links='for (i = 0; i <= n; i++) hold(i); wait(0, "first"); wait("last", n)'
check 'a chain that grows at its back' "$links"'; for (i = 1; i <= n; i++) wait(i, i - 1)'
check 'a chain that grows at its front' "$links"'; for (i = n; i >= 1; i--) wait(i, i - 1)'
check 'a chain that grows by pairs' "$links"'
  for (start = 1; start <= 2; start++) for (i = start; i <= n; i += 2) wait(i, i - 1)'

check 'a session with many locks and waiters, which waits again and again' '
  for (i = 0; i < n; i++) { print "put last k" i " 1"; hold(i); wait(i, "last") }
  for (i = 0; i < n; i++) { hold("t" i); wait("last", "t" i); print "abort t" i }
  wait("last", "first")'

check 'a session behind many readers, whom many wait for' '
  print "get first hot"
  for (i = 0; i < n; i++) print "begin r" i "\nget r" i " hot"
  print "put last hot 1"
  for (i = 0; i < n; i++) { hold(i); wait(i, "last") }'

check 'layers of readers, where each waits for all of the layer before' '
  print "get first k0"
  for (layer = 1; layer <= 3; layer++) for (i = 0; i < 1500; i++) {
    print "begin " layer "." i "\nget " layer "." i " k" layer
  }
  print "put last k3 1"
  for (layer = 1; layer <= 3; layer++) for (i = 0; i < 1500; i++) {
    print "put " layer "." i " k" (layer - 1) " 1"
  }'
