# Notes

## Open questions
None.

## Rules that must always hold
1. A prepared transaction ends only when its coordinator or an operator says so.
2. Until then it holds exactly the locks that it had when it was prepared, shared ones included,
   through any number of restarts and checkpoints.
3. A promise can always be kept. A prepare is refused unless the log has room to finish, and no
   verdict, forced outcome or dismissal is ever refused for lack of room.
4. A forced outcome stays on record until someone dismisses it, and any verdict that contradicts it
   is reported and stays on record with it.
5. What was acknowledged survives a crash, and a transaction takes effect whole or not at all. So
   a promise survives a power cut, even after a checkpoint that was interrupted.
6. Nobody sees or overwrites another transaction's unfinished work.
7. Once an abort is answered "aborted before it was prepared", no prepare of that id that was sent
   before it makes a promise, and none of that transaction's writes appear.
8. Such an abort never ends a promise, and never drops a statement of another transaction.
9. Until a forced outcome is dismissed, its trace misses no key whose last writer was exposed to it,
   through any chain of transactions, restarts and checkpoints.
10. A repair never changes a key that's locked or was written after the force, and takes effect
    whole or not at all, even in a crash.
11. Neither tracing nor a repair ever leaves a verdict, a force or a dismissal without room.
12. A store that an earlier release wrote still opens and keeps its promises, even with a full log.
13. A resize never takes away the room that a promise or a forced outcome needs to finish.
14. Once a resize is answered as done, the log has that size until the next resize, through
    checkpoints, restarts and crashes.
15. A crash or a disk failure during a resize leaves the old size or the new one, and loses nothing
    that was acknowledged.
16. A run never changes any store but the one that it opened. README.md gives the limits of this.
17. One run has a store at a time, by whatever name it's reached.
18. A log's unused space never makes a run end for lack of memory.

## Other rules that a user would notice
- A commit or a prepare that's refused rolls its transaction back. A transaction that's larger than
  the log can't commit unless the log is resized first.
- A resize is refused if the new size is less than what `show space` gives as carried and reserved.
  The reply gives the least size that would do, and no checkpoint is made. Open transactions don't
  count toward that size.
- A resize that's refused because the file couldn't be saved may have taken effect all the same.
- An id can't be prepared while it's undecided or on record as forced.
- An abort that cancels several stalled prepares reports them by session name, and each session's in
  the order sent. All are dropped before any session resumes, and the sessions that were rolled back
  resume in order of name. The counts of blocked requests stay as they were.
- A forced outcome keeps what's left of its reservation until it's dismissed.
- It may be dismissed before its verdict comes. The reply warns that a later verdict can then no
  longer be checked.
- A contradicting verdict changes no value. It's reported each time that it's sent. The report
  writes each value as a JSON string.
- A dismissal ends an outcome's trace, with every exposure to it and entanglement with it. An
  outcome that's later forced under the same id inherits none of those.
- An exposed transaction's commit or prepare takes a little more of the log, so it can be refused
  where the same writes would otherwise fit. A repair's record takes the same room however much it
  restores.
- A verdict that confirms an outcome after its repair doesn't undo the repair.
- A request is granted if no holder conflicts with it, even while others wait. So readers can keep a
  writer waiting for ever. Of the waiters that can go on, the one that came first does.
- The request that would close a cycle of waits is refused, and its transaction is rolled back.
- The ranking goes first by the statements that are stalled behind a prepared transaction now,
  directly or behind other waiters. Then it goes by the requests that have had to wait for it since
  it was prepared, a count that outlasts restarts. That includes those that were already waiting for
  its locks when it was prepared, but not those that only wait behind other waiters.
- Ties in the ranking go to the transaction with more locks, and then by id.
- A wait that there's no room to log isn't counted in the ranking's history, and its reply says so.
- A restart, or the end of a script, rolls back the open transactions and drops stalled statements.
- A line that can't be parsed stops the run, so that the rest of its transaction can't commit.
  Scripts are UTF-8 with no control characters but tabs. Names and keys are single words, and a value
  isn't empty and has no blanks at its ends.
- So does a pipe or a terminal that ends partway through a line, which isn't run. Only a file's last
  line may go without a line break.
- A run that stops early exits with 2, 3 or 102, even if it has reported a contradiction.
- Only `init` makes a store.
- If a checkpoint can't be saved, the statement that needed it is refused and the run goes on. If a
  write to the log fails, the run stops, and the next one shows whether that change was saved.
- A checkpoint reads the file again, and the run stops as for any other damage if that doesn't hold
  what was saved.
- A write that a crash cut short is dropped. Damage to what was saved gets the store refused, and
  left as it is. The end of the log can only be lost unnoticed if the file's mark is lost or out of
  date too, as it may be from a crash until the next run.
- No command salvages a damaged store, since that could abort promises. It takes a backup.
- A store from before the mark gets one at its next checkpoint. Earlier releases then refuse it.
- Releases from before tracing refuse a store that this one has made, checkpointed or forced an
  outcome in. Later releases whose dismissals visited every tainted key refuse one that it has made
  or checkpointed. They lock only the folder, so they aren't kept out if they come by another name.
