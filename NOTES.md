# Notes

## Open questions
SPEC.md is a brief, so these were decided here. The owner may want them otherwise.

- **What is "work blocked"?** First the statements that are stalled behind a prepared transaction
  now, directly or behind other waiters. Then the requests that have had to wait for it since it was
  prepared, a count that outlasts restarts.
- **May a forced outcome be dismissed before its verdict comes?** Yes, since the coordinator may be
  gone for good. The reply warns that a later verdict can then no longer be checked.
- **What does a repeated verdict get?** A transaction that its coordinator has decided is forgotten,
  so the repeat is refused as unknown, and the id may be used again.
- **Are shared locks kept after a prepare?** Yes: "exactly its locks" is taken to include them.

## Rules that must always hold
1. A prepared transaction ends only when its coordinator or an operator says so.
2. Until then it holds exactly the locks that it had when it was prepared, through any number of
   restarts and checkpoints.
3. A promise can always be kept. A prepare is refused unless the log has room to finish, and no
   verdict, forced outcome or dismissal is ever refused for lack of room.
4. A forced outcome stays on record until someone dismisses it, and any verdict that contradicts it
   is reported and stays on record with it.
5. What was acknowledged survives a crash, and a transaction takes effect whole or not at all.
6. Nobody sees or overwrites another transaction's unfinished work.
