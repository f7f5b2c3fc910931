# Reviews

## 2027-01-07, of c2df149

### Bug 1: a run overwrites another store that has taken its path

    ./prepared init db
    (sleep 2; echo 'resize 8M') | ./prepared run db &
    sleep 1; mv db old; ./prepared init db
    printf 'begin t\nput t a 1\ncommit t\nbegin t\nput t b 2\nprepare t g\n' | ./prepared run db
    wait
    printf 'show values\nshow undecided\nverdict g commit\n' | ./prepared run db

**The right answer.** The new store acknowledged `a` and `g`, so the last run has to find both
(NOTES.md, rules 1 and 5). The first run should either go on with its own store, or stop with an
error and leave the new one alone. It does stop, with exit code 3, if it writes to the log after
just its file has been replaced, or if it checkpoints when nothing has taken the folder's place.

**What it did.** The first run replied `resize: done, from 4194304 to 8388608 bytes`, and replaced
the new store with its own data. Nothing warned of it. `old` still has a 4M log, and the last run
printed:

    values: 0
    undecided: 0
    verdict g: refused: it's neither undecided nor on record as forced

A coordinator's run stays open for days, so this can happen while a backup is being put in place.
These lost data without warning too:
- `checkpoint` in place of the resize, or just commits that fill the log. The commit that caused
  that checkpoint was acknowledged, and was then missing from `old`.
- A link. Start `run cur`, where `cur` leads to the store `a`, and prepare `ga`. Then do
  `ln -sfn b cur`, and send `resize 8M` and `verdict ga commit`. All of `b`'s promises were gone,
  and `a` still had `ga` as undecided.
- `mv other/store db/store` during a run, and then `checkpoint`. The file that was moved in was lost.
- `restart` after the link has moved, while a second run has `b`. Both runs then had that store at
  once, which NOTES.md rules out. Each prepared a write to the same key and exited with 0, and the
  first run's promise was afterward in neither store.

### Bug 2: `show undecided` takes a minute and a half when one large transaction is waiting

10,000 promises have each read one key, and a batch job with 100,000 writes waits to change it:

    awk 'BEGIN {
      for (i = 0; i < 10000; i++) print "begin t\nget t rate\nput t o" i " 1\nprepare t g" i
      print "begin b"
      for (i = 0; i < 100000; i++) print "put b k" i " 1"
      print "put b rate 2\nshow undecided"
    }' > script
    ./prepared init big && time ./prepared run big script > out

**The right answer.** The ranking within a second or two. Just one statement is stalled, and each
line reads `stalls 1 statement in 1 session`. This is the pile-up that the ranking is for, and the
project's own scripts use both of these sizes.

**What it did.** The run took 85 s, against 1.5 s without its last line. It answers nothing else
meanwhile, not even a verdict. With 1,000 promises it took 9 s. With 10,000 promises, a writer that
holds one key and 20,000 readers waiting for that key, it took 22 s.

### Gaps for the owner to decide

Each of these is already known. All were tried, and could hurt a user.
- **A resize that runs out of memory isn't refused.** With 500 MB allowed (`ulimit -d`), `resize 1G`
  ended the run with a stack trace and exit code 102, which README.md doesn't list. The store was
  unharmed. The ticket says that a resize that can't be done is refused, and the run goes on. Under
  the same limit, a store with an empty 1G log can't be opened, so it can't be shrunk either.
- **Shrinking to near the least size makes commits slow, with no warning.** With 50 MB of data and
  100 bytes to spare, 200 small commits took 14.6 s, against 0.3 s before. At just the size that the
  refusal gives, a commit is refused until a promise finishes.
- **A script file that's cut short has its last part of a line run.** `dismiss g12`, cut to
  `dismiss g1`, took a contradicted outcome off the record, with exit code 0. A pipe is safe.
- **A run that stops early hides a contradiction from its exit code.** A DAMAGE reply followed by a
  mistyped line gives 2, not 4.
- **Damage to the log's end, with an out-of-date mark, drops a promise unnoticed.** With the last
  record zeroed and the earlier mark put back by hand, the store opened with no promise. With the
  current mark it was refused, as it should be.

### What else was tried, with no bug found

- A new model, written for this review, agreed with every reply to 3 million random statements:
  waits, deadlocks, overtaking aborts, the ranking, traces, repairs, resizes and restarts. Its log
  was roomy.
- 880 runs of a script with three resizes, each killed or given EIO or ENOSPC at one file call. All
  kept what was acknowledged, and had the old size or the new. Power cuts weren't tried.
- A small store cut short, altered or zeroed at each byte was always refused, or else read the same.
- The four stores of earlier builds, shrunk to their least size. A promise of 1 GB, resized, forced
  and dismissed, in 22 s and 7.6 GB of memory. Signals and a file size limit during a resize.
- 24 ways to write a size, which `resize` and `init` took alike. Odd names and values, closed and
  full outputs, a terminal, a store inside another, and the program piped into itself. A link to the
  folder works, and a `store` that's a link out of its folder is refused with exit code 3.
