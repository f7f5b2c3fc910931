// Runs statements under strict two-phase locking. A transaction's writes stay in memory until it
// commits or is prepared, so rolling one back only takes forgetting it.
//
// A statement that's refused gets a reply. If a call fails, the disk has failed or the store
// has been moved, and the Engine has to be dropped.
//
// This file hands each statement to its part, in engine/, and claims what every statement keeps to.
import ./backlog { Backlog }
import ./history
import ./ledger { Ledger, Outcome, Record, Step, Value, Work, Writes }
import ./locks { Held, LockTable, Mode, Owner }
import ./log_file { Capacity, Damaged }
import ./marks { Marks }
import ./own_file { OwnFile }
import ./ranking
import ./replies { Replies }
import ./reports
import ./script { Action, Statement }
import ./serials { Serial, Serials }
import ./store { Refusal, Store }
import ./waits { Waits }

part engine/sessions, engine/transactions, engine/verdicts, engine/repairs, engine/restarts

pub type Engine {
  store: Store,
  locks: LockTable,
  transactions: Map<Text, Work> = Map(),  // the open ones, by their session's name
  exposed: Marks = Marks.new(),  // the sessions whose open transactions are exposed to each outcome
  waits: Waits = Waits.new(),
  backlog: Backlog = Backlog.new(),
}
  // A prepared transaction holds exactly the locks in its record, and none once it's decided.
  claim every id: Text, key: Text {
    @locks.mode(:promise(id), key) == recorded_lock(@store.ledger.promises, id, key)
  }
  claim every session: Text, key: Text {
    @locks.mode(:session(session), key) == recorded_lock(@transactions, session, key)
  }
  // A session keeps each key that it has written to itself, until it ends or is prepared.
  claim every session: Text, key: Text {
    if pending_write(@transactions, session, key) is not none {
      recorded_lock(@transactions, session, key) == :exclusive
    }
  }

// Answers a statement, and then runs the stalled statements that it has let go on.
//
// Some of these claims repeat those of `answer`, but say more. There they hold just after the
// statement, and here they still hold after all that the resumed sessions have done.
pub fn Engine.execute(edit self, statement: Statement, edit replies: Replies) {
  claim Engine.answer(statement: statement) called
  claim if statement is :restart and store.was_read_back(old @store) {
    succeeds and is_restored(old self, self)
  }

  // Any other statement leaves alone the promises and forced outcomes that it doesn't name.
  claim every id: Text {
    statement is :restart
      or (statement is :settle(named, :verdict(_) | :force(_)) and named == id)
      or keeps_promise(old @store.ledger, @store.ledger, id)
  }

  claim every id: Text {
    statement is :restart
      or (statement is :settle(named, :dismiss) and named == id)
      or keeps_forced(old @store.ledger, @store.ledger, id)
  }

  claim if succeeds
      and statement is :settle(id, :force(outcome))
      and (old @store.ledger).promises.has(id) {
    @store.ledger.forced.get(id) is some(entry)
      and entry.outcome == outcome
      and ledger.lists_writes(entry.changes, old @store.ledger, id)
  }

  claim if succeeds
      and statement is :settle(id, :verdict(verdict))
      and (old @store.ledger).forced.get(id) is some(entry)
      and verdict != entry.outcome {
    replies.status == :contradicted
      and @store.ledger.forced.get(id) is some(kept)
      and kept.is_contradicted
  }

  claim may_have_size(old @store, statement, @store)

  @answer(statement, edit replies)
  if statement is :restart { return }  // It leaves nobody waiting.
  @resume_waiters(edit replies)
}

// Does what the statement itself asks. The sessions that this lets go on may change more values.
fn Engine.answer(edit self, statement: Statement, edit replies: Replies) {
  claim every id: Text {
    statement is :restart
      or (statement is :settle(named, :verdict(_) | :force(_)) and named == id)
      or keeps_promise(old @store.ledger, @store.ledger, id)
  }

  claim if statement is :restart and store.was_read_back(old @store) {
    succeeds and is_restored(old self, self)
  }

  // A prepare that's neither stalled nor refused promises its session's locks and writes.
  claim if succeeds
      and statement is :work(session, :prepare(id))
      and not (old @waits).has(session)
      and not Replies.refuse called {
    is_promised(old @transactions, session, @store.ledger, id)
  }

  // A decision ends its promise, and makes all of the promised writes or none.
  claim if succeeds
      and statement is :settle(id, :verdict(outcome) | :force(outcome))
      and (old @store.ledger).promises.get(id) is some(work) {
    not @store.ledger.promises.has(id) and match outcome {
      :commit => makes_writes(old @store.ledger, work.writes, @store.ledger)
      :abort => keeps_values(old @store.ledger, @store.ledger)
    }
  }

  claim if succeeds
      and statement is :settle(id, :verdict(verdict))
      and (old @store.ledger).forced.get(id) is some(entry)
      and verdict != entry.outcome {
    replies.status == :contradicted
      and @store.ledger.forced.get(id) is some(kept)
      and kept.is_contradicted
  }

  // An abort of an id that the store doesn't know leaves no prepare of it to be run later.
  claim if statement is :settle(id, :verdict(:abort)) and not (old @store.ledger).knows(id) {
    succeeds
      and not @backlog.is_preparing(id)
      and drops_only(old @backlog, id, @backlog)
      and identical(@store.ledger, old @store.ledger)
      and (Replies.refuse called) == not (old @backlog).is_preparing(id)
      and every session: Text, number: Int {
        if (old @backlog).prepares_open(session, number, id) { not @transactions.has(session) }
      }
  }

  // A repair is made whole, or else it changes nothing.
  claim if statement is :repair(id) {
    if succeeds and not Replies.refuse called {
      is_repaired(old self, id, @store.ledger)
    } else {
      identical(@store.ledger, old @store.ledger)
    }
  }

  claim may_have_size(old @store, statement, @store)

  // A resize that isn't refused gives the log its size. None touches the ledger or a session.
  claim if statement is :resize(capacity) {
    identical(self, Engine { ..old self, store: @store })
      and identical(@store.ledger, old @store.ledger)
      and if succeeds and not Replies.refuse called {
        @store.capacity() == capacity and @store.free() == @store.available()
      }
  }

  // Only a session's work, a decision or a repair changes a value. So a late verdict changes none.
  claim match statement {
    :work(_, _) | :repair(_) | :restart => true
    :settle(id, :verdict(_) | :force(_)) if (old @store.ledger).promises.has(id) => true
    else => keeps_values(old @store.ledger, @store.ledger)
  }

  match statement {
    :work(session, action) => @submit(session, action, edit replies)
    :cancel(session) => @cancel(session, edit replies)
    :settle(id, :verdict(verdict)) => @hear_verdict(id, verdict, edit replies)
    :settle(id, :force(outcome)) => @force(id, outcome, edit replies)
    :settle(id, :dismiss) => @dismiss(id, edit replies)
    :repair(id) => @repair(id, edit replies)
    :checkpoint => @checkpoint(edit replies)
    :resize(capacity) => @resize(capacity, edit replies)
    :restart => @restart(edit replies)
    :show(:values) => reports.show_values(@store.ledger, edit replies)
    :show(:locks) => reports.show_locks(@locks, edit replies)
    :show(:undecided) => {
      ranked = ranking.rank(@store.ledger, @locks, @transactions, @waits, @backlog)
      reports.show_undecided(ranked, edit replies)
    }
    :show(:forced) => reports.show_forced(@store.ledger, edit replies)
    :show(:space) => reports.show_space(@store, edit replies)
  }
}

// Reports the transactions that the script has left open.
pub fn Engine.close(take self, edit replies: Replies) {
  // The end of a script saves nothing, so it can't end a promise or dismiss a forced outcome.
  claim never uses files

  for session in @transactions.keys().sorted() {
    replies.refuse(session, "the script has ended; rolled back")
  }
}

fn Engine.checkpoint(edit self, edit replies: Replies) {
  @store.checkpoint() catch Refusal(refusal) {
    return replies.refuse("checkpoint", reports.refusal_text(refusal))
  }

  replies.say("checkpoint: done")
}

fn Engine.resize(edit self, capacity: Capacity, edit replies: Replies) {
  was = @store.capacity()
  @store.resize(capacity) catch Refusal(refusal) {
    return replies.refuse("resize", reports.refusal_text(refusal))
  }

  replies.say("resize: done, from {was} to {capacity} bytes")
}

fn release(edit table: LockTable, edit waits: Waits, owner: Owner, held: Held) {
  table.release_all(owner, held)
  for key, _ in held { waits.note_release(key) }
}

// The rest of this file defines the terms that the claims here and in the parts share.

spec fn recorded_lock(transactions: Map<Text, Work>, name: Str, key: Str) -> Mode? {
  if transactions.get(name) is some(work) { work.held.get(key) } else { none }
}

spec fn pending_write(transactions: Map<Text, Work>, name: Str, key: Str) -> Value? {
  if transactions.get(name) is some(work) { work.writes.get(key) } else { none }
}

spec fn keeps_promise(before: Ledger, after: Ledger, id: Str) -> Bool {
  if before.promises.has(id) {
    after.promises.has(id) and identical(after.promises[id], before.promises[id])
  }
}

spec fn keeps_forced(before: Ledger, after: Ledger, id: Str) -> Bool {
  if before.forced.get(id) is some(entry) {
    after.forced.get(id) is some(kept)
      and kept.outcome == entry.outcome
      and kept.changes == entry.changes
      and (kept.is_contradicted or not entry.is_contradicted)
  }
}

// This is all that ordinary work may do to promises and forced outcomes.
spec fn only_adds_promises(before: Ledger, after: Ledger) -> Bool {
  identical(after.forced, before.forced) and every id: Text { keeps_promise(before, after, id) }
}

spec fn is_promised(transactions: Map<Text, Work>, session: Str, after: Ledger, id: Str) -> Bool {
  transactions.has(session) and identical(after.promises.get(id), transactions.get(session))
}

spec fn keeps_values(before: Ledger, after: Ledger) -> Bool {
  every key: Text { after.value_of(key) == before.value_of(key) }
}

spec fn makes_writes(before: Ledger, writes: Writes, after: Ledger) -> Bool {
  every key: Text {
    after.value_of(key) == (writes.get(key) else before.value_of(key))
  }
}

// Only a resize changes the log's size. What a restart finds is left to `is_restored`.
spec fn may_have_size(before: Store, statement: Statement, after: Store) -> Bool {
  after.capacity() == before.capacity()
    or (statement is :resize(capacity) and after.capacity() == capacity)
    or statement is :restart
}
