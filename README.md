# Prepared and Awaiting Orders

This is a key-value store for a change that has to happen in several databases or in none of them,
such as a transfer between two banks. It plays one of those databases.

An outside program, the *coordinator*, runs such a change in two steps. First it asks each database
to *prepare* its transaction. A store that agrees has made a *promise*: it will be able to commit
that transaction later, whatever happens in between. Then the coordinator sends each its *verdict*,
which is to commit or to abort. Until then the promise is *undecided*, and its keys stay locked.

A coordinator can vanish for days between those steps. This store keeps each promise through
restarts, and shows the person in charge, the *operator*, how much work each one is blocking. The
operator can *force* an outcome without waiting for the verdict. If the verdict then contradicts
that outcome, the store reports the damage and where it has spread, and can repair part of it.

## Running it

Build the program with `stet build -o prepared`. Its command `init` makes a store in a folder, and
`run` carries out a script of statements on that store. Each transaction belongs to a *session*,
which is a name that stands for one client.

In this example the session `t` prepares a transfer, which blocks an audit. The operator forces the
transfer to abort, and then the coordinator's verdict says that it should have committed:

    ./prepared init db
    ./prepared run db <<END
    begin t
    put t ann 70
    put t bob 30
    prepare t transfer-1
    restart
    begin audit
    get audit bob
    commit audit
    show undecided
    force transfer-1 abort
    verdict transfer-1 commit
    END

That prints:

    t: begun
    t: wrote ann
    t: wrote bob
    t: prepared as transfer-1
    restart: done
    audit: begun
    audit: waits for bob, held by prepared transfer-1
    audit: queued
    undecided: 1
      1. transfer-1: stalls 2 statements in 1 session, has blocked 1 request, holds 2 locks
    force transfer-1: aborted, and on record until dismissed
    audit: resumed
    audit: bob is absent
    audit: committed
    verdict transfer-1: DAMAGE: told to commit, but it was forced to abort
        ann: was left absent, should have been "70", is now absent
        bob: was left absent, should have been "30", is now absent

The run exits with code 4, because a verdict contradicted a forced outcome.

`run DIR SCRIPT` reads a file in place of standard input. Each line is answered before the next is
read, and a change is on disk before its reply, so a coordinator can drive a run through pipes.
Lines that start with `#` are comments.

A store records each change in its *log*, which has a fixed size. When the log is full, a
*checkpoint* saves a snapshot of the data and empties it. The log takes 4M unless you choose a size,
as in `init DIR --log-size 64M`.

| Statement | What it does |
|-|-|
| `begin SESSION` | Starts a transaction |
| `get SESSION KEY` | Reads, under a shared lock |
| `put SESSION KEY VALUE`, `delete SESSION KEY` | Writes, under an exclusive lock. The value is the rest of the line |
| `commit SESSION`, `abort SESSION` | Ends the transaction |
| `cancel SESSION` | Aborts it at once, even if it's waiting, and drops its stalled statements |
| `prepare SESSION ID` | Promises that it can commit. It leaves the session, and goes by ID |
| `verdict ID commit`, `verdict ID abort` | The coordinator's decision |
| `force ID commit`, `force ID abort` | The operator's decision, which goes on record |
| `repair ID` | Restores the keys that a wrong forced outcome left, if nothing has written them since |
| `dismiss ID` | Takes a forced outcome off the record |
| `checkpoint` | Saves a snapshot and empties the log of all but the promises. A full log does this itself |
| `resize SIZE` | Checkpoints into a log of this size, which is written as for `--log-size` |
| `restart` | Forgets all that's in memory and recovers from the file, as after a crash |
| `show undecided` | Ranks the prepared transactions, worst first |
| `show forced`, `show locks`, `show values`, `show space` | The forced outcomes and their damage, the locks, the committed data, and the log's use |

A session is like a client that blocks. If it needs a lock that's taken, it waits, and the rest of
the script goes on. Its later statements are *stalled*, and run in order once it has the lock.

| Exit code | Meaning |
|-|-|
| 0 | Everything was done |
| 1 | A statement was refused, or the script left a transaction open |
| 2 | The command or a line of the script is wrong, or the store is missing or in use |
| 3 | The disk failed, the file is damaged, moved or replaced, or a reply couldn't be written |
| 4 | A verdict contradicted a forced outcome. This outranks 1 |
| 102 | The data or the log's records didn't fit in memory (see "Limits") |

## An abort that comes before its prepare

An abort can overtake its prepare. If ID is neither undecided nor on record as forced,
`verdict ID abort` cancels every stalled prepare of it:

    verdict h: aborted before it was prepared
    u: canceled by the verdict, with 2 stalled statements

That drops the prepare and the stalled statements before it, back to the session's nearest stalled
commit, abort or prepare, which stays. If there's one, the session keeps its open transaction and
its place in line. Otherwise it's rolled back, and runs what it has left ahead of any other waiter.
The abort saves nothing, so it works on a full log or disk. `verdict ID commit` and `force` are
refused until the prepare has gone through.

## Resizing the log

`resize SIZE` makes the log larger or smaller, from 1 byte to 1G, and the file with it:

    resize 64M
    resize: done, from 4194304 to 67108864 bytes

It does all that a checkpoint does, and never waits. Open transactions and waiting sessions go on,
and the new size applies to their commits and prepares. It's refused in two cases:

- The size is less than what `show space` gives as carried and reserved, so that a promise or a
  forced outcome couldn't be finished. The reply gives the least size that would do. A log of just
  that size has no room for new work until something finishes.
- The file can't be saved. The log may then have either size, and `show space` tells which.

## Tracing and repair

A wrong forced outcome spreads when other transactions read what it left, so the store traces it.
Here a new price is wrongly forced to abort, and an order copies the old one. The repair restores
the price, and the operator redoes the order:

    ./prepared init shop
    ./prepared run shop <<END
    begin s
    put s price 10
    commit s
    begin t
    put t price 12
    prepare t raise
    force raise abort
    begin o
    get o price
    put o order 10
    commit o
    verdict raise commit
    repair raise
    begin fix
    get fix price
    put fix order 12
    commit fix
    show forced
    dismiss raise
    END

From the verdict on, that prints:

    verdict raise: DAMAGE: told to commit, but it was forced to abort
        order: is now "10", tainted by o
        price: was left "10", should have been "12", is now "10"
    repair raise: restored 1 key, 1 still suspect
    fix: begun
    fix: price = 12
    fix: wrote order
    fix: committed
    forced: 1
      raise: forced to abort, CONTRADICTED by its verdict
        price: was left "10", should have been "12", is now "12", repaired
    dismiss raise: done; it was forced to abort, CONTRADICTED by its verdict

Each forced outcome is traced separately, from its force until its dismissal. Its *suspect* keys are
at first those that it left other than they should have been. A transaction is *exposed* to it by a
`get` of a suspect key, present or absent, unless that reads its own write. When a transaction's
writes take effect, each of those keys becomes suspect if it was exposed, and otherwise stops being
suspect. The damage report lists the outcome's own keys and its other suspect keys:

| A line's ending | Who last wrote the key after the force |
|-|-|
| none | Nobody |
| `tainted by SESSION`, `tainted by prepared ID` | An exposed transaction |
| `repaired` | This outcome's repair |
| `replaced` | Anyone else |

`repair ID` gives the "should have been" value to each suspect key that nothing has written since
the force, so tainted keys are left for you to redo. It can be repeated, and the outcome stays on
record. It never waits. It's refused, changing nothing, for the first of these reasons:

1. The id isn't on record as forced.
2. The outcome was forced by a release from before tracing. Its report ends with `not traced`.
3. No verdict contradicts it.
4. Another verdict has confirmed it.
5. It's entangled with another outcome on record: one of them, when it was forced, held a lock on a
   key that was suspect for the other. Dismissing either ends that.
6. Someone has locked a key that it would restore.
7. The log has no room, or a checkpoint failed. A repair has no reservation.

## How it's stored

The file `DIR/store` has a snapshot and then the log, whose space is written in advance
(src/log_file.stet). All the data is also held in memory. A prepare takes log space for its record,
which each checkpoint *carries* into the new log. It also *reserves* enough for a forced outcome, a
verdict each way and a dismissal, so those work even when the log and the disk are both full.

One run has a store at a time. Another is refused at once with exit code 2, even if it comes through
a hard link or a symbolic link.

A run keeps to the store that it opened. If its folder is moved, or a link to the folder or the file
is pointed elsewhere, it goes on with its own store. If the file itself is moved, removed,
replaced or copied over, the run stops with exit code 3 and "the store was moved or replaced". That
happens at its next checkpoint, resize or restart, or at its next change if its file is gone. The
other store is untouched, and all that the run acknowledged is in its own file, if you've kept that.

## Limits

### Ids, scripts and paths
- **A coordinator should never reuse an id.** The store forgets an id once its verdict has been
  carried out, and refuses a repeat of that verdict as unknown. But if the id has been used again, a
  late repeat decides the new transaction.
- A script file's last line needs no line break, so a file that was cut short has its partial last
  line run. A pipe that's cut short doesn't.
- `run db/.` is refused with exit code 2, though `init db/.` works.

### Tracing
- A tainted value may still be right, since the store sees what a transaction read and not what it
  made of that.
- A value that a client reads in one transaction and writes in another isn't followed, so a key can
  be wrong without being listed.

### Backups and links
- **Copy a backup only while no run has the store.** A slow copy of a busy store may be refused as
  damaged.
- **End a run before you put another file in its folder,** since three cases can't be ruled out:
  - A checkpoint or a resize checks the file and then renames a new one over it. A file that's put
    there in the instant between those two steps is lost.
  - A copy over the file, as by `cp`, can be damaged by a record that's being written just then.
  - Such a copy isn't noticed if it has the same snapshot, and the same last record in the same
    place.
- A checkpoint or a resize makes a new file, which symbolic links then lead to. A hard link keeps
  the old file, and from then on is a separate store with its own copy of the promises.
- A symbolic link named `store` may not lead out of its folder.

### The disk
- The log can be from 1 byte to 1G.
- A checkpoint or a resize needs room on the disk for the new file beside the old one, even to
  shrink it. A crash may leave the unfinished file in the folder, under a hidden name, until the
  next checkpoint or resize.
- On a file system that copies on write, such as Btrfs or ZFS, a full disk can stop even a verdict,
  a force or a dismissal.
- Recovery assumes that a power cut doesn't damage bytes that a write left as they were.

### Memory and speed
- **The data and the log's records have to fit in memory,** several times over at a start, a
  restart, a checkpoint or a resize. With 22 MB of data in 220,000 keys, those take about 130 MB,
  whatever the log's size, since its unused space takes no memory. A run that has too little ends
  with a stack trace and exit code 102, as in a crash. Its open transactions are lost, but nothing
  that it acknowledged is.
- A checkpoint rewrites all the data, so loading much data through a small log is slow. Loading
  200 MB took 15 s with the default log, and 1 s with a log of 256M. If promises take nearly all of
  the log, nearly every commit or wait costs a rewrite.
- Sessions that all read one key and then write it are refused in a time that grows with the square
  of their number. Refusing 20,000 took 7 s.
- Work on other keys is as quick with 10,000 outcomes on record. But if all of those were forced on
  one busy key, their traces grow with each key that they taint, by about 3.5 KB in a checkpoint and
  22 KB in memory:

| They have tainted | Each other's keys | 100,000 orders that read the busy key |
|-|-|-|
| Added to each checkpoint | 27 MB | 360 MB |
| Memory | 270 MB | 2.2 GB, and 3 GB during a checkpoint |
| A start | 0.3 s | 4 s, or 8 s between the dismissals and the next checkpoint |
| A dismissal, on average | 0.2 ms | 0.7 ms, and now and then up to 0.1 s |

## Running the tests

`stet test` runs the tests in src/. Those in src/main.tests and src/scenes/ run the whole program on
a simulated machine, and src/model.tests compares the engine with a slow, plain model of it. The
full check takes several minutes. It proves the claims, tries more faults, and runs the scripts in
test/ on the built program:

    stet prove --thorough
    stet test --thorough --scripts

That leaves out slow/dismissals.sh, which takes about a minute. Run it by hand, in an empty folder:

    stet build -o prepared
    top=$PWD
    (cd "$(mktemp -d)" && PROGRAM=$top/prepared "$top/slow/dismissals.sh")

## What's proved, and what's only tested

The compiler proves that each promise keeps its locks and its reserved room until it's decided, and
that a restart loses none of that *if the file gives back what was saved*. That the file does, even
after a crash, is only tested. So are waiting, the ranking and the replies.

The lists below give the details. A proved rule holds for every script, but is about what a
statement itself does: the waiting sessions that it lets go on may then change more. No proof covers
a statement that panics or runs out of memory. A rule that's checked is tested by the program as it
runs, and the run stops if it doesn't hold.

### Promises and verdicts
These are proved:
- No statement ends or changes a promise, other than its own verdict or forced outcome. Restarts are
  covered under "Restarts and the file".
- A prepare that isn't refused promises exactly its session's writes. It takes over exactly the
  locks that the session held, and keeps exactly those until it's decided.
- A verdict or a force ends the promise. It makes all of its writes or, for an abort, none.
- An abort of an id that's neither undecided nor on record is refused just when no prepare of it is
  stalled. Otherwise it drops every such prepare, and rolls back each open transaction that one of
  them would have ended. It changes no value, promise or count of blocked requests, and drops no
  stalled statement of another transaction.

It's only tested that a transaction whose prepare was canceled is never promised or written later,
and that the others keep their places in line. Those tests send aborts at random times.

### Transactions and locks
These are proved:
- A commit that isn't refused makes all of its session's writes.
- A session holds a key when it reads it, and holds it exclusively for as long as it has an
  unfinished write to it. Nobody else holds a key that's held exclusively.

These are only tested, by comparing the engine with the model after each statement of random
scripts, in roomy, cramped and resized logs and on a disk that's sometimes full:
- A read returns the right value, and a session keeps its shared locks to its end.
- Sessions wait when they should, deadlocks are found, and each statement runs once and in order.
- The engine refuses only what it should, and its replies and its ranking are right.

### Room in the log
These are proved:
- The log always has the reserved room for every step that's still to come.
- Saving a verdict, a force or a dismissal takes no checkpoint. It fails only if adding to the log
  does, as that also does once the file has been removed or copied over.
- The store refuses a record for lack of room just when it wouldn't fit, with a prepare's
  reservation, beside what's carried and reserved.
- Only a resize changes the log's size. It changes no value, promise, forced outcome, trace, lock,
  open transaction or stalled statement, and one that's done leaves nothing to be freed.
- The store refuses a size as too small just when it's less than what's carried and reserved, and a
  resize never writes a file with so small a log.

It's checked at each step that its record fits in the space reserved for it, and after each resize
that the log has the size that was asked for.

### Forced outcomes, tracing and repair
These are proved:
- A forced outcome lists each of the promise's writes once, with the value that it had to replace,
  and stays on record with that list until it's dismissed.
- A verdict that comes after a force changes no value. If it contradicts the outcome, that's marked
  on the record, unless the disk fails.
- A `get` of a suspect key exposes its transaction, unless it reads its own write.
- A commit leaves the keys that it wrote suspect for just the outcomes that it's exposed to. A
  prepare passes its exposure to the promise, whose keys become suspect for those outcomes when a
  verdict or a force commits it.
- Only a write or the outcome's own dismissal stops a key from being suspect.
- A repair that isn't refused gives the "should have been" value to just the suspect keys that
  nothing has written since the force, and none of those is locked. One that's refused changes no
  value, promise, forced outcome or trace.

These are only tested, mostly against the model, through restarts and checkpoints:
- A contradiction gets its DAMAGE reply and exit code 4, and the report names the right writers.
- Each force starts a trace, and a session keeps its exposure while it waits and while others work.
- A repair is refused for an outcome that's uncontradicted, confirmed or entangled.

### Restarts and the file
These are proved:
- The snapshot and the records that were handed to the file always lead to the state that's in
  memory, through any number of checkpoints and resizes.
- If the file gives back what was saved, a `restart` or a new run accepts it, and has no transaction
  open. It has the same values, promises with their locks, forced outcomes, counts of blocked
  requests, log size and reserved space. Each trace has the same suspect keys, the same exposed
  promises and the same keys that nothing has written since the force.
- Whenever the file is opened, in a new run, at a `restart` or after a checkpoint, the folder that
  holds it is synced. That's the folder in which the file was just seen, even if the run reached it
  through a link.

These are checked as the program runs:
- A file's checksums, records, locks and reservations are consistent when it's opened.
- After each checkpoint or resize, the file reads back as it was written, with the reserved room. If
  saving it failed, the file holds the same state, in a log of the old size or the new. The proofs
  above rely on this check.
- The file is still the run's own at each checkpoint, resize and restart. At each record, it hasn't
  been removed or copied over.

The proofs stop at the file, and don't cover its framing, its checksums or what the disk holds after
a crash or a failed write. So these are only tested, by simulations that kill the program, cut the
power and fail the disk:
- The file gives back what was saved, and a change that a crash interrupts is made whole or not at
  all.
- A promise survives a power cut after a checkpoint that died or failed at any of its steps, even in
  a store that's a link into a subfolder.
- A crash or a failing disk in a resize leaves the old size or the new one and loses nothing. A size
  that was reported survives a power cut.

### The rest
These are only tested:
- A damaged file is refused, and the files of earlier releases still open.
- One run has the store at a time, by any of its names. A run spares a store that takes its place,
  at any step of a resize but the last.
- A log's unused space takes no memory, and dismissals and the ranking stay quick.
- Scripts are parsed correctly, and the exit codes are right.
