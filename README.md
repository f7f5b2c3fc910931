# Prepared and Awaiting Orders

A key-value store that plays the participant in distributed commit. A coordinator can prepare a
transaction and vanish: the promise keeps its locks and its reserved log space through restarts and
checkpoints. An operator can see what it's blocking and force an outcome, and a later verdict that
contradicts that outcome is reported with the damage and where it has spread. A repair puts back
what nobody has written since.

## Running it

Build it with `stet build -o prepared`. Then:

    ./prepared init db
    ./prepared run db <<END
    begin t
    put t ann 70
    put t bob 30
    prepare t transfer-1
    restart
    begin audit
    get audit bob
    commit audit
    show undecided
    force transfer-1 abort
    verdict transfer-1 commit
    END

That prints:

    t: begun
    t: wrote ann
    t: wrote bob
    t: prepared as transfer-1
    restart: done
    audit: begun
    audit: waits for bob, held by prepared transfer-1
    audit: queued
    undecided: 1
      1. transfer-1: stalls 2 statements in 1 session, has blocked 1 request, holds 2 locks
    force transfer-1: aborted, and on record until dismissed
    audit: resumed
    audit: bob is absent
    audit: committed
    verdict transfer-1: DAMAGE: told to commit, but it was forced to abort
        ann: was left absent, should have been "70", is now absent
        bob: was left absent, should have been "30", is now absent

`init DIR --log-size 64M` chooses the log's size, which is 4M by default and at most 1G.
`run DIR SCRIPT` reads a file in place of standard input. Each line is answered before the next is
read, and a change is on disk before its reply, so a coordinator can drive a run through pipes.

| Statement | What it does |
|-|-|
| `begin SESSION` | Starts a transaction |
| `get SESSION KEY` | Reads, under a shared lock |
| `put SESSION KEY VALUE`, `delete SESSION KEY` | Writes, under an exclusive lock. The value is the rest of the line |
| `commit SESSION`, `abort SESSION` | Ends the transaction |
| `cancel SESSION` | Aborts it at once, even if it's waiting, and drops its stalled statements |
| `prepare SESSION ID` | Promises that it can commit. It leaves the session, and goes by ID |
| `verdict ID commit`, `verdict ID abort` | The coordinator's decision |
| `force ID commit`, `force ID abort` | The operator's decision, which goes on record |
| `repair ID` | Restores the keys that a wrong forced outcome left, if nothing has written them since |
| `dismiss ID` | Takes a forced outcome off the record |
| `checkpoint` | Saves a snapshot and empties the log of all but the promises. A full log does this itself |
| `resize SIZE` | Checkpoints into a log of this size, which is written as for `--log-size` |
| `restart` | Forgets all that's in memory and recovers from the file, as after a crash |
| `show undecided` | Ranks the prepared transactions, worst first |
| `show forced`, `show locks`, `show values`, `show space` | The forced outcomes and their damage, the locks, the committed data, and the log's use |

A session is like a client that blocks. If it needs a lock that's taken, it waits, its later
statements queue up, and the rest of the script goes on. Lines that start with `#` are comments.

An abort can overtake its prepare. If ID is neither undecided nor on record as forced,
`verdict ID abort` cancels every stalled prepare of it:

    verdict h: aborted before it was prepared
    u: canceled by the verdict, with 2 stalled statements

That drops the prepare and the stalled statements before it, back to the session's nearest stalled
commit, abort or prepare, which stays. If there's one, the session keeps its open transaction and
its place in line. Otherwise it's rolled back, and runs what it has left ahead of any other waiter.
The abort saves nothing, so it works on a full log or disk. `verdict ID commit` and `force` are
refused until the prepare has gone through.

**A coordinator should never reuse an id.** The store forgets an id once its verdict has been carried
out, and refuses a repeat of that verdict as unknown. But if the id has been used again, a late
repeat decides the new transaction.

| Exit code | Meaning |
|-|-|
| 0 | Everything was done |
| 1 | A statement was refused, or the script left a transaction open |
| 2 | The command or a line of the script is wrong, or the store is missing or in use |
| 3 | The disk failed, the file is damaged, moved or replaced, or a reply couldn't be written |
| 4 | A verdict contradicted a forced outcome. This outranks 1 |
| 102 | The data or the log's records didn't fit in memory (see "How it's stored") |

## Resizing the log

`resize SIZE` makes the log larger or smaller, from 1 byte to 1G, and the file with it:

    resize 64M
    resize: done, from 4194304 to 67108864 bytes

It does all that a checkpoint does, and never waits. Open transactions and waiting sessions go on,
and the new size applies to their commits and prepares. It's refused in two cases:

- The size is less than what `show space` gives as carried and reserved, so that a promise or a
  forced outcome couldn't be finished. The reply gives the least size that would do. A log of just
  that size has no room for new work until something finishes.
- The file can't be saved. The log may then have either size, and `show space` tells which.

As for a checkpoint, the disk needs room for the new file beside the old one, even to shrink it. The
log's unused space takes no memory. A crash may leave the unfinished file in the folder, under a
hidden name, until the next checkpoint or resize.

## Tracing and repair

Here a new price is wrongly forced to abort, and an order copies the old one. The repair restores
the price, and the operator redoes the order:

    ./prepared init shop
    ./prepared run shop <<END
    begin s
    put s price 10
    commit s
    begin t
    put t price 12
    prepare t raise
    force raise abort
    begin o
    get o price
    put o order 10
    commit o
    verdict raise commit
    repair raise
    begin fix
    get fix price
    put fix order 12
    commit fix
    show forced
    dismiss raise
    END

From the verdict on, that prints:

    verdict raise: DAMAGE: told to commit, but it was forced to abort
        order: is now "10", tainted by o
        price: was left "10", should have been "12", is now "10"
    repair raise: restored 1 key, 1 still suspect
    fix: begun
    fix: price = 12
    fix: wrote order
    fix: committed
    forced: 1
      raise: forced to abort, CONTRADICTED by its verdict
        price: was left "10", should have been "12", is now "12", repaired
    dismiss raise: done; it was forced to abort, CONTRADICTED by its verdict

Each forced outcome is traced separately, from its force until its dismissal. Its *suspect* keys are
at first those that it left other than they should have been. A transaction is *exposed* to it by a
`get` of a suspect key, present or absent, unless that reads its own write. When a transaction's
writes take effect, each of those keys becomes suspect if it was exposed, and otherwise stops being
suspect. The damage report lists the outcome's own keys and its other suspect keys:

| A line's ending | Who last wrote the key after the force |
|-|-|
| none | Nobody |
| `tainted by SESSION`, `tainted by prepared ID` | An exposed transaction |
| `repaired` | This outcome's repair |
| `replaced` | Anyone else |

**What tracing can't know.** A tainted value may still be right, since the store sees what a
transaction read and not what it made of that. And a value that a client reads in one transaction
and writes in another isn't followed, so a key can be wrong without being listed.

`repair ID` gives the "should have been" value to each suspect key that nothing has written since
the force, so tainted keys are left for you to redo. It can be repeated, and the outcome stays on
record. It never waits. It's refused, changing nothing, for the first of these reasons:

1. The id isn't on record as forced.
2. The outcome was forced by a release from before tracing. Its report ends with `not traced`.
3. No verdict contradicts it.
4. Another verdict has confirmed it.
5. It's entangled with another outcome on record: one of them, when it was forced, held a lock on a
   key that was suspect for the other. Dismissing either ends that.
6. Someone has locked a key that it would restore.
7. The log has no room, or a checkpoint failed. A repair has no reservation.

Work on other keys is as quick with 10,000 outcomes on record. If all of those were forced on one
busy key, their traces grow with each key that they taint, by about 3.5 KB in a checkpoint and 22 KB
in memory:

| They have tainted | Each other's keys | 100,000 orders that read the busy key |
|-|-|-|
| Added to each checkpoint | 27 MB | 360 MB |
| Memory | 270 MB | 2.2 GB, and 3 GB during a checkpoint |
| A start | 0.3 s | 4 s, or 8 s between the dismissals and the next checkpoint |
| A dismissal, on average | 0.2 ms | 0.7 ms, and now and then up to 0.1 s |

## How it's stored

`DIR/store` has a snapshot and then a log whose space is written in advance (src/log_file.stet). A
prepare takes log space for its record, and reserves enough for a forced outcome, a verdict each way
and a dismissal. So those work even when the log and the disk are both full, except on a file system
that copies on write, such as Btrfs or ZFS. All the data is also held in memory, and a checkpoint
rewrites all of it. So if promises take nearly all of the log, nearly every commit or wait costs a
rewrite. Recovery assumes that a power cut doesn't damage bytes that a write left as they were.

**The data and the log's records have to fit in memory,** several times over at a start, a restart,
a checkpoint or a resize. With 22 MB of data in 220,000 keys, those take about 130 MB, whatever the
log's size. A run that has too little ends with a stack trace and exit code 102, as in a crash. Its
open transactions are lost, but nothing that it acknowledged is.

## Moving and linking a store

One run has a store at a time. Another is refused at once with exit code 2, even if it comes through
a hard link or a symbolic link. A checkpoint or a resize makes a new file, which symbolic links then
lead to. A hard link keeps the old file, and from then on is a separate store with its own copy of
the promises. A symbolic link named `store` may not lead out of its folder.

A run keeps to the store that it opened. If its folder is moved, or a link to the folder or the file
is pointed elsewhere, it goes on with its own store. If the file itself is moved, removed,
replaced or copied over, the run stops with exit code 3 and "the store was moved or replaced". That
happens at its next checkpoint, resize or restart, or at its next change if its file is gone. The
other store is untouched, and all that the run acknowledged is in its own file, if you've kept that.

**End a run before you put another file in its folder,** since three cases can't be ruled out:
- A checkpoint or a resize checks the file and then renames a new one over it. A file that's put
  there in the instant between those two steps is lost.
- A copy over the file, as by `cp`, can be damaged by a record that's being written just then.
- Such a copy isn't noticed if it has the same snapshot, and the same last record in the same place.

## What's proved, and what isn't

**Proved,** of the engine between restarts. Each rule is about what a statement itself does. Waiting
sessions that it lets go on may then change more.
- No statement ends or changes a prepared transaction, other than its own verdict or forced outcome.
- A prepare that isn't refused promises exactly its session's writes. It takes over exactly the locks
  that the session held, and keeps exactly those until it's decided.
- A verdict or a forced outcome ends the promise, and makes all of its writes or, for an abort, none.
  A commit that isn't refused makes all of its session's writes. A verdict that comes after a forced
  outcome makes none.
- An abort of an id that's neither undecided nor on record is refused just when no prepare of it is
  stalled. Otherwise it drops every such prepare, and rolls back each open transaction that one of
  them would have ended. It changes no value, promise or count, and drops no stalled statement of
  another transaction.
- A session holds a key when it reads it, and holds it exclusively for as long as it has an
  unfinished write to it. Nobody else holds a key that's held exclusively.
- The log always has the reserved room for every step that's still to come. Saving a verdict, a
  forced outcome or a dismissal takes no checkpoint, and fails only if adding to the log does, as it
  also does once the file has been removed or copied over.
- The store refuses a record for lack of room just when it wouldn't fit, with a prepare's
  reservation, beside the undecided transactions' records and all that's reserved.
- A forced outcome lists each of the promise's writes once, with the value that it had to replace,
  and stays on record with that list until it's dismissed. A verdict that contradicts it is marked
  on that record, unless the disk fails. The DAMAGE reply and exit code 4 are only tested.
- A `get` of a suspect key exposes its transaction, unless it reads its own write. A commit leaves
  the keys that it wrote suspect for just the outcomes that it's exposed to. A prepare passes its
  exposure to the promise, whose keys become suspect for those outcomes when a verdict or a force
  commits it. Only a write or the outcome's own dismissal stops a key from being suspect.
- A repair that isn't refused gives the "should have been" value to just the suspect keys that
  nothing has written since the force, and none of those is locked. One that's refused changes no
  value, promise, forced outcome or trace.
- Only a resize changes the log's size. A resize changes no value, promise, forced outcome, trace,
  lock, open transaction or stalled statement. One that's done leaves nothing to be freed. The size
  that it leaves is checked at run time, as below.
- The store refuses a size as too small just when it's less than the undecided transactions' records
  and all that's reserved, and a resize never writes a file with so small a log.

**Proved,** of restarts and checkpoints:
- The snapshot and the records that were handed to the file always lead to the state that's in
  memory, through any number of checkpoints and resizes.
- If the file gives back what was saved, a `restart` or a new run accepts it, and has no transaction
  open. It has the same values, promises with their locks, forced outcomes, counts of blocked
  requests, log size and reserved space. Each trace has the same suspect keys, the same exposed
  promises and the same keys that nothing has written since the force.
- Opening the file, in a new run, at a `restart` or after a checkpoint, syncs the folder that holds
  it, even if it's reached through a link.

These proofs stop at the file. They don't cover its framing and checksums, or what the disk holds
after a crash or a failed write. Nor do they cover a statement that panics or runs out of memory.

**Checked at run time:**
- That a step's record fits in the space reserved for it.
- That the file is still the run's own, at each checkpoint, resize and restart. At each record, that
  it hasn't been removed or copied over.
- That a file's checksums, records, locks and reservations are consistent when it's opened.
- That after each checkpoint or resize, the file reads back as it was written, with the size that
  was asked for and the reserved room. If saving it failed, the file has to hold the same state, in
  a log of the old size or the new. Otherwise the run stops. The proofs above rely on this check.

**Only tested:**
- That the file gives back what was saved, and that a change that a crash interrupts is made whole
  or not at all. Simulations kill the program, cut the power and fail the disk.
- That a promise survives a power cut after a checkpoint that died or failed at any of its steps.
- That a crash or a failing disk in a resize leaves the old size or the new one and loses nothing,
  and that a size that was reported survives a power cut.
- That a damaged file is refused, and that the files of earlier builds still open.
- What a read returns, that a session keeps its shared locks to its end, waiting, that a session's
  statements are each run once and in order, deadlocks, the ranking, that the engine refuses only
  what it should, and the replies, including the damage report. A plain model is compared with the
  engine after each statement of random scripts, in roomy, cramped and resized logs and on a disk
  that's sometimes full.
- That each force starts a trace, that a session keeps its exposure while it waits and while others
  work, and who a report names as a key's last writer. That a repair is refused for an outcome that's
  uncontradicted, confirmed or entangled. The model covers these too, through restarts and
  checkpoints.
- That a transaction whose prepare was canceled is never promised or written later, and that the
  other transactions and their places in line are left alone. Aborts are sent at random times to
  clients that don't wait for their replies.
- That a run spares a store that takes its place, at any step of a resize but the last.
- That a log's unused space takes no memory, and that dismissals and the ranking stay quick.
- Parsing, the exit codes, and that one run has the store at a time, by any of its names.
