# Prepared and Awaiting Orders

A key-value store that plays the participant in distributed commit. A coordinator can prepare a
transaction and vanish: the promise keeps its locks and its reserved log space through restarts and
checkpoints. An operator can see what it's blocking and force an outcome, and a later verdict that
contradicts that outcome is reported with the damage.

## Running it

Build it with `stet build -o prepared`. Then:

    ./prepared init db
    ./prepared run db <<END
    begin t
    put t ann 70
    put t bob 30
    prepare t transfer-1
    restart
    begin audit
    get audit bob
    commit audit
    show undecided
    force transfer-1 abort
    verdict transfer-1 commit
    END

That prints:

    t: begun
    t: wrote ann
    t: wrote bob
    t: prepared as transfer-1
    restart: done
    audit: begun
    audit: waits for bob, held by prepared transfer-1
    audit: queued
    undecided: 1
      1. transfer-1: stalls 2 statements in 1 session, has blocked 1 request, holds 2 locks
    force transfer-1: aborted, and on record until dismissed
    audit: resumed
    audit: bob is absent
    audit: committed
    verdict transfer-1: DAMAGE: told to commit, but it was forced to abort
        ann: was left absent, should have been "70", is now absent
        bob: was left absent, should have been "30", is now absent

`init DIR --log-size 64M` chooses the log's size, which is 4M by default and at most 1G.
`run DIR SCRIPT` reads a file in place of standard input. Each line is answered before the next is
read, and a change is on disk before its reply, so a coordinator can drive a run through pipes.

| Statement | What it does |
|-|-|
| `begin SESSION` | Starts a transaction |
| `get SESSION KEY` | Reads, under a shared lock |
| `put SESSION KEY VALUE`, `delete SESSION KEY` | Writes, under an exclusive lock. The value is the rest of the line |
| `commit SESSION`, `abort SESSION` | Ends the transaction |
| `cancel SESSION` | Aborts it at once, even if it's waiting, and drops its stalled statements |
| `prepare SESSION ID` | Promises that it can commit. It leaves the session, and goes by ID |
| `verdict ID commit`, `verdict ID abort` | The coordinator's decision |
| `force ID commit`, `force ID abort` | The operator's decision, which goes on record |
| `dismiss ID` | Takes a forced outcome off the record |
| `checkpoint` | Saves a snapshot and empties the log of all but the promises. A full log does this itself |
| `restart` | Forgets all that's in memory and recovers from the file, as after a crash |
| `show undecided` | Ranks the prepared transactions, worst first |
| `show forced`, `show locks`, `show values`, `show space` | The forced outcomes and their damage, the locks, the committed data, and the log's use |

A session is like a client that blocks. If it needs a lock that's taken, it waits, its later
statements queue up, and the rest of the script goes on. Lines that start with `#` are comments.

| Exit code | Meaning |
|-|-|
| 0 | Everything was done |
| 1 | A statement was refused, or the script left a transaction open |
| 2 | The command or a line of the script is wrong, or the store is missing or in use |
| 3 | The disk failed, the file is damaged, or a reply couldn't be written |
| 4 | A verdict contradicted a forced outcome. This outranks 1 |

## How it's stored

`DIR/store` has a snapshot and then a log whose space is written in advance (src/log_file.stet). A
prepare takes log space for its record, and reserves enough for a forced outcome, a verdict each way
and a dismissal. So those work even when the log and the disk are both full, except on a file system
that copies on write, such as Btrfs or ZFS. All the data is also held in memory, and a checkpoint
rewrites all of it. Recovery assumes that a power cut doesn't damage bytes that a write left as
they were.

## What's proved, and what isn't

**Proved,** of the engine between restarts:
- No statement ends or changes a prepared transaction, other than its own verdict or forced outcome.
- It takes over exactly the locks that its session held, and keeps exactly those until it's decided.
  Opening a store gives each one exactly the locks in the record that was read.
- Nobody else holds a key that's held exclusively.
- The log always has the reserved room for every step that's still to come. Saving a verdict, a
  forced outcome or a dismissal takes no checkpoint, and fails only if writing to the log does.
- A forced outcome stays on record, with its writes, until it's dismissed. A verdict that contradicts
  it is marked on that record and in the run's status, unless the disk fails.
- Applying a commit's record makes all of its writes, and no other record changes a value.

**Checked at run time:** that a step's record fits in the space reserved for it, that a checkpoint
frees the space it should, and that a file's checksums, records, locks and reservations are
consistent when it's opened.

**Only tested:**
- That a restart or a checkpoint reads back what was saved, and so that promises, their locks and
  forced outcomes outlast them. Simulations kill the program, cut the power and fail the disk.
- That reads and writes take the right locks, waiting, deadlocks and the ranking. A plain model is
  compared with the engine on random scripts.
- That work is accepted when there's room for it, the damage report, parsing, and the replies.
