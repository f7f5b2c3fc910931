#!/bin/sh
# An abort has to find its stalled prepare without a search, wherever that is, and keeping track of
# them mustn't slow a session that waits. Each script here takes a second or two, or else minutes.
set -eu

"$PROGRAM" init db --log-size 64M

# The awk program $2 prints statements while t holds k, and has n prepares canceled by verdicts.
check() {
  awk 'function stall(s, id) { print "begin " s "\nget " s " k\nprepare " s " " id }
    function abort(id) { print "verdict " id " abort" }
    BEGIN { n = 100000; print "begin t\nput t k 1"; '"$2"'; print "abort t\nshow undecided" }
  ' > script

  timeout 60 "$PROGRAM" run db script > out || { echo "$1: exit code $?"; exit 1; }
  canceled=$(grep -c 'canceled by the verdict' out)
  [ "$canceled" = 100000 ] || { echo "$1: $canceled prepares were canceled"; exit 1; }
  [ "$(tail -n 1 out)" = 'undecided: 0' ] || { echo "$1: a promise was made"; exit 1; }
}

for session in '"s" i' '"s"'; do
  stalled='for (i = 0; i < n; i++) stall('"$session"', i)'
  check "sessions $session, first to last" "$stalled"'; for (i = 0; i < n; i++) abort(i)'
  check "sessions $session, last to first" "$stalled"'; for (i = n - 1; i >= 0; i--) abort(i)'
  check "sessions $session, scattered" "$stalled"'; for (i = 0; i < n; i++) abort(i * 7919 % n)'
  check "sessions $session, one id" 'for (i = 0; i < n; i++) stall('"$session"', "g"); abort("g")'
done

check 'sessions that share an id, and leave one by one' '
  for (i = 0; i < n; i++) { stall("s" i, "g"); stall("c" i, "g") }
  for (i = 0; i < n; i++) print "cancel c" i
  abort("g")'
