#!/bin/sh
# A dismissal mustn't visit all that its outcome has tainted, and nor must its replay at the next
# start. Each run here takes seconds, or else minutes. Run this in an empty folder, with the built
# program's path in PROGRAM.
set -eu

# Runs the statements that the awk program $2 prints, and checks the exit code against $1.
play() {
  awk 'function force(id, key) {
      print "begin t\nget t " key "\nput t " key " " id "\nprepare t " id "\nforce " id " commit"
    }
    BEGIN { n = 10000; '"$2"' }' > script

  code=0
  (ulimit -t 45; "$PROGRAM" run db script > out) || code=$?  # This leaves out waits for the disk.
  [ "$code" = "$1" ] || { echo "$2: exit code $code"; exit 1; }
}

expect_count() {
  found=$(grep -c -- "$2" out || true)
  [ "$found" = "$1" ] || { echo "expected $1 lines with '$2', but got $found"; exit 1; }
}

# Whatever has read the busy key, whenever it did, and in whichever order the outcomes go.
for shape in keys:scattered promises:backward sessions:forward; do
  case ${shape%:*} in
    keys) reader='print "begin o\nget o total\nget o own" j % 97 "\nput o k" j " 1\ncommit o"' ;;
    promises) reader='print "begin o\nget o copy\nprepare o p" j' ;;
    sessions) reader='print "begin s" j "\nget s" j " copy"' ;;
  esac

  case ${shape#*:} in
    forward) next='i' ;;
    backward) next='n - 1 - i' ;;
    scattered) next='i * 7919 % n' ;;
  esac

  # Keys are tainted between the forces, so hardly any two have the same outcomes.
  rm -rf db
  "$PROGRAM" init db --log-size 128M
  play 0 'for (i = 0; i < 97; i++) force("other" i, "own" i)
    is_early = "'"$shape"'" ~ /keys/
    for (i = 0; i < n; i++) {
      force("g" i, "total")
      if (is_early && i >= n / 2) for (j = 10 * i; j < 10 * i + 10; j++) '"$reader"'
    }

    print "begin o\nget o total\nput o copy 1\ncommit o"
    if (!is_early) for (j = 0; j < 5 * n; j++) '"$reader"'
    for (i = 0; i < n; i++) print "dismiss g" ('"$next"')
    print "restart\nshow forced"'
  expect_count 1 '^forced: 97$'
done
