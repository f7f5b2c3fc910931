# Helpers for the scripts here and in slow/. This has no #! line, so it isn't run as a test.

# Runs the statements that the awk program $2 prints, on the store db, and checks the exit code
# against $1. The replies go to the file out. The awk program can use the functions below, and n,
# which is how many outcomes a test of many should force.
#
# A sound run takes up to 10 s, and one whose work grows with the square of its size takes minutes.
# The limit on the processor's time tells those apart. The limit on the clock catches a run that
# hangs or syncs too often, and is looser because it also counts the waits for a busy disk.
play() {
  awk 'function force(id, how) { print "prepare t " id "\nforce " id " " how }
    function force_update(id, key) {
      print "begin t\nget t " key "\nput t " key " " id
      force(id, "commit")
    }
    BEGIN { n = 10000; '"$2"' }' > script

  code=0
  (ulimit -t 45; timeout 120 "$PROGRAM" run db script > out) || code=$?
  [ "$code" = "$1" ] || { echo "$2: expected exit code $1, but got $code"; exit 1; }
}

# Checks that $1 of the last run's replies match the pattern $2.
expect_count() {
  found=$(grep -c -- "$2" out || true)
  [ "$found" = "$1" ] || { echo "expected $1 lines with '$2', but got $found"; exit 1; }
}
