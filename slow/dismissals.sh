#!/bin/sh
# The shapes of mass dismissal that take too long for test/dismissals.sh. Run this in an empty
# folder, with the built program's path in PROGRAM.
set -eu
. "$(dirname "$0")/../test/helpers.sh"

# Whatever has read the busy key, whenever it did, and in whichever order the outcomes go.
for shape in keys:scattered promises:backward sessions:forward; do
  case ${shape%:*} in
    keys) reader='print "begin o\nget o total\nget o own" j % 97 "\nput o k" j " 1\ncommit o"' ;;
    promises) reader='print "begin o\nget o copy\nprepare o p" j' ;;
    sessions) reader='print "begin s" j "\nget s" j " copy"' ;;
  esac

  case ${shape#*:} in
    forward) next='i' ;;
    backward) next='n - 1 - i' ;;
    scattered) next='i * 7919 % n' ;;
  esac

  # Keys are tainted between the forces, so hardly any two have the same outcomes.
  rm -rf db
  "$PROGRAM" init db --log-size 128M
  play 0 'for (i = 0; i < 97; i++) force_update("other" i, "own" i)
    is_early = "'"$shape"'" ~ /keys/
    for (i = 0; i < n; i++) {
      force_update("g" i, "total")
      if (is_early && i >= n / 2) for (j = 10 * i; j < 10 * i + 10; j++) '"$reader"'
    }

    print "begin o\nget o total\nput o copy 1\ncommit o"
    if (!is_early) for (j = 0; j < 5 * n; j++) '"$reader"'
    for (i = 0; i < n; i++) print "dismiss g" ('"$next"')
    print "restart\nshow forced"'
  expect_count 1 '^forced: 97$'
done
