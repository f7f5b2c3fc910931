# Reviews

## 2027-01-07, of c2df149

### Bug 1: a run overwrites another store that has taken its path

    ./prepared init db
    (sleep 2; echo 'resize 8M') | ./prepared run db &
    sleep 1; mv db old; ./prepared init db
    printf 'begin t\nput t a 1\ncommit t\nbegin t\nput t b 2\nprepare t g\n' | ./prepared run db
    wait
    printf 'show values\nshow undecided\nverdict g commit\n' | ./prepared run db

**The right answer.** The new store acknowledged `a` and `g`, so the last run has to find both
(NOTES.md, rules 1 and 5). The first run should either go on with its own store, or stop with an
error and leave the new one alone. It does stop, with exit code 3, if it writes to the log after
just its file has been replaced, or if it checkpoints when nothing has taken the folder's place.

**What it did.** The first run replied `resize: done, from 4194304 to 8388608 bytes`, and replaced
the new store with its own data. Nothing warned of it. `old` still has a 4M log, and the last run
printed:

    values: 0
    undecided: 0
    verdict g: refused: it's neither undecided nor on record as forced

A coordinator's run stays open for days, so this can happen while a backup is being put in place.
These lost data without warning too:
- `checkpoint` in place of the resize, or just commits that fill the log. The commit that caused
  that checkpoint was acknowledged, and was then missing from `old`.
- A link. Start `run cur`, where `cur` leads to the store `a`, and prepare `ga`. Then do
  `ln -sfn b cur`, and send `resize 8M` and `verdict ga commit`. All of `b`'s promises were gone,
  and `a` still had `ga` as undecided.
- `mv other/store db/store` during a run, and then `checkpoint`. The file that was moved in was lost.
- `restart` after the link has moved, while a second run has `b`. Both runs then had that store at
  once, which NOTES.md rules out. Each prepared a write to the same key and exited with 0, and the
  first run's promise was afterward in neither store.

### Bug 2: `show undecided` takes a minute and a half when one large transaction is waiting

10,000 promises have each read one key, and a batch job with 100,000 writes waits to change it:

    awk 'BEGIN {
      for (i = 0; i < 10000; i++) print "begin t\nget t rate\nput t o" i " 1\nprepare t g" i
      print "begin b"
      for (i = 0; i < 100000; i++) print "put b k" i " 1"
      print "put b rate 2\nshow undecided"
    }' > script
    ./prepared init big && time ./prepared run big script > out

**The right answer.** The ranking within a second or two. Just one statement is stalled, and each
line reads `stalls 1 statement in 1 session`. This is the pile-up that the ranking is for, and the
project's own scripts use both of these sizes.

**What it did.** The run took 85 s, against 1.5 s without its last line. It answers nothing else
meanwhile, not even a verdict. With 1,000 promises it took 9 s. With 10,000 promises, a writer that
holds one key and 20,000 readers waiting for that key, it took 22 s.

### Gaps for the owner to decide

Each of these is already known. All were tried, and could hurt a user.
- **A resize that runs out of memory isn't refused.** With 500 MB allowed (`ulimit -d`), `resize 1G`
  ended the run with a stack trace and exit code 102, which README.md doesn't list. The store was
  unharmed. The ticket says that a resize that can't be done is refused, and the run goes on. Under
  the same limit, a store with an empty 1G log can't be opened, so it can't be shrunk either.
- **Shrinking to near the least size makes commits slow, with no warning.** With 50 MB of data and
  100 bytes to spare, 200 small commits took 14.6 s, against 0.3 s before. At just the size that the
  refusal gives, a commit is refused until a promise finishes.
- **A script file that's cut short has its last part of a line run.** `dismiss g12`, cut to
  `dismiss g1`, took a contradicted outcome off the record, with exit code 0. A pipe is safe.
- **A run that stops early hides a contradiction from its exit code.** A DAMAGE reply followed by a
  mistyped line gives 2, not 4.
- **Damage to the log's end, with an out-of-date mark, drops a promise unnoticed.** With the last
  record zeroed and the earlier mark put back by hand, the store opened with no promise. With the
  current mark it was refused, as it should be.

### What else was tried, with no bug found

- A new model, written for this review, agreed with every reply to 3 million random statements:
  waits, deadlocks, overtaking aborts, the ranking, traces, repairs, resizes and restarts. Its log
  was roomy.
- 880 runs of a script with three resizes, each killed or given EIO or ENOSPC at one file call. All
  kept what was acknowledged, and had the old size or the new. Power cuts weren't tried.
- A small store cut short, altered or zeroed at each byte was always refused, or else read the same.
- The four stores of earlier builds, shrunk to their least size. A promise of 1 GB, resized, forced
  and dismissed, in 22 s and 7.6 GB of memory. Signals and a file size limit during a resize.
- 24 ways to write a size, which `resize` and `init` took alike. Odd names and values, closed and
  full outputs, a terminal, a store inside another, and the program piped into itself. A link to the
  folder works, and a `store` that's a link out of its folder is refused with exit code 3.

## 2027-01-07, second review, of 34d4422

The code is as it was above, so bugs 1 and 2 are still open. The numbers go on from there.

### Bug 3: two runs share a store whose file has a second name, and a promise is lost

    ./prepared init db; cp -al db twin
    (printf 'begin t\nput t k 1\n'; sleep 1; echo 'prepare t ga'; sleep 2) | ./prepared run db &
    (printf 'begin t\nput t k 2\n'; sleep 2; echo 'prepare t gb') | ./prepared run twin
    wait
    echo 'verdict ga commit' | ./prepared run db

**The right answer.** One of the two runs is refused, since one run has the store at a time
(NOTES.md). A promise that was acknowledged has to be kept (rules 1 and 5).

**What it did.** Both runs prepared a write to `k`, and exited with 0. Then `ga` was in neither
folder:

    verdict ga: refused: it's neither undecided nor on record as forced

Unlike in bug 1, nothing is moved during a run, so README.md's warning doesn't cover it. It takes a
hard link, as some backup tools make, or a symbolic link that stays inside the folder. With
`init L/v2; ln -s v2/store L/store`, runs on `L` and `L/v2` lost a promise in the same way.

### Bug 4: after a mass dismissal, every run takes nearly five minutes to start

10,000 outcomes are forced on one busy key, and 100,000 orders then read it. Every verdict agrees,
and the operator dismisses them all:

    ./prepared init db
    awk 'BEGIN {
      for (i = 0; i < 10000; i++) {
        print "begin t\nget t total\nput t total " i "\nprepare t g" i "\nforce g" i " commit"
      }
      for (i = 0; i < 100000; i++) print "begin o\nget o total\nput o order" i " 1\ncommit o"
      print "checkpoint"
    }' | ./prepared run db > out
    awk 'BEGIN { for (i = 0; i < 10000; i++) print "verdict g" i " commit\ndismiss g" i }' > script
    time ./prepared run db script > out
    echo 'show forced' | time ./prepared run db

**The right answer.** Seconds for the dismissals, and for the next run to start. README.md gives
about 2 ms a dismissal and 25 MB a checkpoint for 10,000 outcomes on one busy key. It doesn't say
that both grow with the ordinary work that reads that key.

**What it did.** The dismissals took 331 s. The last run took 285 s and 2.2 GB to print `forced: 0`,
and the run after it took 281 s to start too. No verdict can be answered in that time, and nothing
says that a `checkpoint` would end it: after one, the same run took under 0.1 s. Until then the file
was 363 MB, against 5 MB afterward. Without the orders' `get`, the two timed runs took 10 s and 7 s.
With 10,000 outcomes on keys of their own, one total of them and 20,000 orders, they took 27 s and
22 s.

### Bug 5: sessions that pile up to read and then write one key take three minutes to refuse

Each client waits for its read before it sends its write, as one that changes a count has to:

    awk 'BEGIN {
      n = 100000; print "begin t\nput t stock 5\nprepare t g"
      for (i = 0; i < n; i++) print "begin s" i "\nget s" i " stock"
      print "verdict g commit"
      for (i = 0; i < n; i++) print "put s" i " stock 4\ncommit s" i
    }' > script
    ./prepared init pile && time ./prepared run pile script > out

**The right answer.** One commit and 99,999 one-line refusals for deadlock, in a few seconds. The
project's own scripts have this many sessions, and test/chains.sh expects seconds "however they're
linked".

**What it did.** The replies were right, but it took 187 s, against 11 s without the last loop. The
time grows with the square: 8 s for 20,000 sessions, and 30 s for 40,000.

### Bug 6 (small): `run` refuses a folder whose path ends in `/.`

    ./prepared init db/. && ./prepared run db/. < /dev/null

**The right answer.** It opens the store that `init` has just made there, as `run db/./` does.

**What it did.** It exited with 2, and named no path. The store was unharmed.

    prepared: "(an invalid path, such as one with a name that's empty, . or .., or contains a slash)": the path or the operation is invalid

### Gaps for the owner to decide

- **A backup that's copied during a run may be unusable.** NOTES.md says that a damaged store takes
  a backup, but nothing says how to make one, and a run may stay open for days. Of 40 copies read at
  about 10 MB a second from a busy store, 10 were refused as damaged, which shows only when one is
  opened. All 80 quick local copies, by `cp` and `tar`, opened.
- **Loading much data through a small log is slow.** README.md says that a checkpoint rewrites all
  the data. With the default log, 400 MB in 400 commits took 68 s.

### What else was tried, with no bug found

- 300,000 random statements in cramped logs, resized to within a byte of the least size, with ids of
  up to 140 bytes. No verdict, force or dismissal was refused for room, no promise came or went
  unannounced, and `show space` always added up. Other replies weren't compared with a model.
- 15,000 files as a power cut could leave them, made by tearing those runs' records, seals and marks
  in pieces of 8 to 512 bytes. Each opened as before the statement or after it, and as after it once
  the record was synced. These were made by hand, and none was of a checkpoint.
- Two earlier releases, built from the history. This one took over their promises, and they refused
  its stores where NOTES.md says so.
- A store of 2.3 GB, resized and opened again. 100,000 rounds of prepare, force, repair and dismiss
  in a 64K log, with no growth in memory, open files or the store.
- A socket that doesn't block as input and output, with split lines, CR LF, a byte-order mark, a 2 MB
  value, and the run stopped and continued. Closed input, a script that's a folder or the store
  itself, and paths with a leading dash, `..` or bytes that aren't UTF-8.
- 1,000 writers waiting behind 10,000 promises that share a key, in 4 s.
