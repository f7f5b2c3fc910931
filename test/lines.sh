#!/bin/sh
# A statement's work mustn't grow with the line for its key, whoever is in that line and however
# they leave it. Each script here takes a second or two, or else minutes.
set -eu

"$PROGRAM" init db

for holder in get put; do
  for is_writer in 'i < n / 2' 'i >= n / 2' 'i % 2'; do
    for ending in resume cancel; do
      awk -v holder="$holder" -v ending="$ending" 'BEGIN {
        n = 100000
        print "begin t\nput t other 1\nbegin h\n" holder " h hot" (holder == "put" ? " 1" : "")

        # This reader keeps the key until the end, and for a while waits for another.
        print "begin slow\nget slow hot\nget slow other"
        for (i = 0; i < n; i++) {
          print "begin s" i
          print ('"$is_writer"') ? "put s" i " hot 1" : "get s" i " hot"
          print "abort s" i
        }

        print "abort h"
        for (i = 0; i < n / 2; i++) print "begin r\nget r hot\nabort r"
        if (ending == "cancel") for (i = n - 1; i >= 0; i--) if ('"$is_writer"') print "cancel s" i
        print "abort t\nabort slow"
      }' > script

      shape="held by $holder, writers where $is_writer, ended by $ending"
      timeout 60 "$PROGRAM" run db script > out || { echo "$shape: exit code $?"; exit 1; }
      ended=$(grep -c -E '^s[0-9]+: (aborted|canceled)' out)
      [ "$ended" = 100000 ] || { echo "$shape: $ended sessions ended"; exit 1; }
    done
  done
done
