#!/bin/sh
# Tests the output and exit codes of the built program, $PROGRAM. It runs in an empty folder.
set -eu

# Runs the statements in $2, and checks the exit code against $1 and the replies against stdin.
check() {
  code=0
  printf '%s\n' "$2" | tr ';' '\n' | "$PROGRAM" run db > out || code=$?
  diff - out
  [ "$code" = "$1" ] || { echo "$2: expected exit code $1, but got $code"; exit 1; }
}

"$PROGRAM" --help | grep -q usage
"$PROGRAM" init db

check 0 'begin t; put t ann 100; commit t' <<END
t: begun
t: wrote ann
t: committed
END

check 0 'show values' <<END
values: 1
  ann = 100
END

# A run is killed once it has acknowledged a prepare.
mkfifo requests replies
"$PROGRAM" run db < requests > replies &
pid=$!
exec 3> requests 4< replies
printf 'begin t\nget t rate\nput t ann 70\nprepare t g\n' >&3
for _ in 1 2 3 4; do read -r reply <&4; done
kill -9 "$pid"
wait "$pid" 2> /dev/null || true
exec 3>&- 4<&-
[ "$reply" = 't: prepared as g' ]

check 0 'checkpoint; show locks; force g commit' <<END
checkpoint: done
locks: 2
  ann: exclusive, held by prepared g
  rate: shared, held by prepared g
force g: committed, and on record until dismissed
END

check 4 'verdict g abort' <<END
verdict g: DAMAGE: told to abort, but it was forced to commit
    ann: was left "70", should have been "100", is now "70"
END

check 0 'dismiss g; show forced' <<END
dismiss g: done; it was forced to commit, CONTRADICTED by its verdict
forced: 0
END

check 2 'nonsense' < /dev/null
