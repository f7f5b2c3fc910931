#!/bin/sh
# Moves and links real files under a run, where the system and the program's limits have their say.
set -eu

mkfifo requests replies

# Starts a run on $1 that stays open.
start() {
  "$PROGRAM" run "$1" < requests > replies 2> errors &
  pid=$!
  exec 3> requests 4< replies
  ask restart
}

# Has the run do a checkpoint, a resize or a restart.
ask() {
  echo "$1" >&3
  read -r reply <&4
  case $reply in *done*) ;; *) echo "$1: $reply"; exit 1 ;; esac
}

# Sends the statements in $2, and checks the run's exit code against $1.
finish() {
  echo "$2" | tr ';' '\n' >&3
  exec 3>&-
  cat <&4 > out
  code=0
  wait "$pid" || code=$?
  [ "$code" = "$1" ] || { echo "$2: expected exit code $1, but got $code"; exit 1; }
}

expect_in_use() {
  code=0
  "$PROGRAM" run "$1" < /dev/null 2> refusal || code=$?
  [ "$code" = 2 ] && grep -q 'in use by another run' refusal || { echo "$1 was opened"; exit 1; }
}

"$PROGRAM" init top/db --log-size 4K
"$PROGRAM" init other --log-size 4K
cp other/store untouched

# A link keeps a second run out however it's spelled, and so does a hard link.
for target in db/store "$PWD/top/db/store" ../top/db/store; do
  ln -sfn "$target" top/store
  start top
  for statement in checkpoint 'resize 8K' restart; do
    ask "$statement"
    rm -rf twin && mkdir twin && ln top/db/store twin/store
    expect_in_use top/db
    expect_in_use twin
  done
  finish 0 ''
done

# The run follows its folder.
start top/db
mv top/db old && mv other top/db
finish 0 'resize 9K; begin t; put t a 1; prepare t g; checkpoint; restart'
cmp untouched top/db/store
echo 'verdict g commit' | "$PROGRAM" run old > out

# It stops if its file is replaced.
for replace in mv cp; do
  for statements in checkpoint restart 'begin t; put t b 1; commit t'; do
    start old
    ask 'resize 9K'
    cp untouched backup && "$replace" backup old/store
    finish 3 "$statements"
    grep -q 'the store was moved or replaced' errors
    cmp untouched old/store
    [ "$(ls -A old)" = store ]
  done
done
