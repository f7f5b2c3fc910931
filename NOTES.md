# Notes

## Open questions
None.

## Rules that must always hold
1. A prepared transaction ends only when its coordinator or an operator says so. Until then it holds
   exactly the locks that it had when it was prepared, shared ones included, through any number of
   restarts and checkpoints.
2. There is always room to finish. A prepare is refused unless the log has that room, and nothing
   takes it away, not even tracing, a repair or a resize. So no verdict, force or dismissal is ever
   refused for lack of room.
3. A forced outcome stays on record until someone dismisses it, and any verdict that contradicts it
   is reported and stays on record with it.
4. What was acknowledged survives a crash, a power cut or a disk failure, even one that interrupts a
   checkpoint or a resize. A transaction, a repair or a resize takes effect whole or not at all.
5. Nobody sees or overwrites another transaction's unfinished work.
6. Once an abort is answered "aborted before it was prepared", no prepare of that id that was sent
   before it makes a promise, and none of that transaction's writes appear. Such an abort never ends
   a promise, and never drops a statement of another transaction.
7. Until a forced outcome is dismissed, its trace misses no key whose last writer was exposed to it,
   through any chain of transactions, restarts and checkpoints.
8. A repair never changes a key that's locked or was written after the force.
9. Once a resize is answered as done, the log has that size until the next resize, through
   checkpoints, restarts and crashes.
10. A store that an earlier release wrote still opens and keeps its promises, even with a full log.
11. One run has a store at a time, by whatever name it's reached, and a run never changes any store
    but the one that it opened. README.md gives the limits of this.
12. A log's unused space never makes a run end for lack of memory.

## Other rules that a user would notice

### Transactions and locks
- A commit or a prepare that's refused rolls its transaction back.
- An id can't be prepared while it's undecided or on record as forced.
- A request is granted if no holder conflicts with it, even while others wait. So readers can keep a
  writer waiting for ever. Of the waiters that can go on, the one that came first does.
- The request that would close a cycle of waits is refused, and its transaction is rolled back.
- A restart, or the end of a script, rolls back the open transactions and drops stalled statements.
- An abort that cancels several stalled prepares reports them by session name, and each session's in
  the order sent. All are dropped before any session resumes, and the sessions that were rolled back
  resume in order of name.

### The ranking
- It goes first by the statements that are stalled behind a prepared transaction now, directly or
  behind other waiters. Then it goes by the requests that have had to wait for it since it was
  prepared, a count that outlasts restarts. That includes those that were already waiting for its
  locks when it was prepared, but not those that only wait behind other waiters. Ties go to the
  transaction with more locks, and then by id.
- A wait that there's no room to log isn't counted among those requests, and its reply says so.

### Forced outcomes
- A forced outcome may be dismissed before its verdict comes. The reply warns that a later verdict
  can then no longer be checked.
- A contradicting verdict is reported each time that it's sent. The report writes each value as a
  JSON string.
- A dismissal ends every exposure to its outcome. An outcome that's later forced under the same id
  inherits no trace, exposure or entanglement.
- A verdict that confirms an outcome after its repair doesn't undo the repair.

### Room in the log
- A transaction that's larger than the log can't commit unless the log is resized first.
- A forced outcome keeps what's left of its reservation until it's dismissed.
- An exposed transaction's commit or prepare takes a little more of the log, so it can be refused
  where the same writes would otherwise fit. A repair's record takes the same room however much it
  restores.
- Open transactions don't count toward the least size for a resize. One that's refused as too small
  makes no checkpoint.

### Scripts
- Scripts are UTF-8 with no control characters but tabs. Names and keys are single words, and a
  value isn't empty and has no blanks at its ends.
- A line that can't be parsed stops the run, so that the rest of its transaction can't commit. So
  does a pipe or a terminal that ends partway through a line, which isn't run.
- A run that stops early exits with 2, 3 or 102, even if it has reported a contradiction.

### The file
- Only `init` makes a store.
- If a checkpoint can't be saved, the statement that needed it is refused and the run goes on. If a
  write to the log fails, the run stops, and the next one shows whether that change was saved.
- A write that a crash cut short is dropped. Damage to what was saved gets the store refused, and
  left as it is. The end of the log can only be lost unnoticed if the file's mark is lost or out of
  date too, as it may be from a crash until the next run.
- No command salvages a damaged store, since that could abort promises. It takes a backup.
- A store from before the mark gets one at its next checkpoint. Earlier releases then refuse it.
- Releases from before tracing refuse a store that this one has made, checkpointed or forced an
  outcome in. Later releases whose dismissals visited every tainted key refuse one that it has made
  or checkpointed. They lock only the folder, so they aren't kept out if they come by another name.
