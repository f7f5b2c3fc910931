// Runs statements under strict two-phase locking. A transaction's writes stay in memory until it
// commits, so rolling one back only takes forgetting it.
//
// A statement that's refused gets a reply. If a call fails, it's the disk that has failed, and the
// Engine has to be dropped.
import ./ledger { Value, Writes }
import ./locks { Held, LockTable, Mode }
import ./replies { Replies }
import ./reports
import ./script { Action, Statement }
import ./store { Refusal, Store }

data Transaction { held: Held = Map(), writes: Writes = Map() }

pub type Engine {
  store: Store,
  locks: LockTable,
  transactions: Map<Text, Transaction>,  // the open ones, by their session's name
}

pub fn Engine.open(folder: Path) -> Engine {
  Engine { store: Store.open(folder), locks: LockTable.new(), transactions: Map() }
}

pub fn Engine.execute(edit self, statement: Statement, edit replies: Replies) {
  match statement {
    :work(session, action) => @perform(session, action, edit replies)
    :checkpoint => @checkpoint(edit replies)
    :restart => @restart(edit replies)
    :show(:values) => reports.show_values(@store.ledger, edit replies)
    :show(:locks) => reports.show_locks(@locks, edit replies)
    :show(:space) => reports.show_space(@store, edit replies)
  }
}

// Reports the transactions that the script has left open.
pub fn Engine.close(take self, edit replies: Replies) {
  for session in @transactions.keys().sorted() {
    replies.refuse(session, "the script has ended; rolled back")
  }
}

fn Engine.checkpoint(edit self, edit replies: Replies) {
  @store.checkpoint() catch Refusal(refusal) {
    return replies.refuse("checkpoint", reports.refusal_text(refusal))
  }

  replies.say("checkpoint: done")
}

// Forgets all that's in memory and saves nothing first, as a crash would.
fn Engine.restart(edit self, edit replies: Replies) {
  lost = @transactions.keys().sorted()
  self = Engine.open(@store.folder)
  for session in lost { replies.say("{session}: rolled back by the restart") }
  replies.say("restart: done")
}

fn Engine.perform(edit self, session: Str, action: Action, edit replies: Replies) {
  is_open = @transactions.has(session)
  if action is :begin and is_open { return replies.refuse(session, "a transaction is open") }
  if action is not :begin and not is_open {
    return replies.refuse(session, "no transaction is open")
  }

  if lock_for(action) is some((key, mode)) and not @lock(session, key, mode) {
    _ = @end(session)
    return replies.refuse(session, "{key} is locked; rolled back")
  }

  match action {
    :begin => {
      @transactions[session] = Transaction {}
      replies.say("{session}: begun")
    }
    :get(key) => match @value_for(session, key) {
      :present(text) => replies.say("{session}: {key} = {text}")
      :absent => replies.say("{session}: {key} is absent")
    }
    :put(key, text) => {
      @transactions[session].writes[key] = :present(text)
      replies.say("{session}: wrote {key}")
    }
    :delete(key) => {
      @transactions[session].writes[key] = :absent
      replies.say("{session}: deleted {key}")
    }
    :commit => @commit(session, edit replies)
    :abort => {
      _ = @end(session)
      replies.say("{session}: aborted")
    }
  }
}

fn lock_for(action: Action) -> (Str, Mode)? {
  match action {
    :get(key) => (key, :shared)
    :put(key, _) | :delete(key) => (key, :exclusive)
    :begin | :commit | :abort => none
  }
}

fn Engine.lock(edit self, session: Str, key: Str, mode: Mode) -> Bool {
  if not @locks.acquire(:session(session), key, mode) { return false }
  edit held = @transactions[session].held.get_or_insert(key, mode)
  if mode == :exclusive { held = :exclusive }
  true
}

fn Engine.value_for(self, session: Str, key: Str) -> Value {
  @transactions[session].writes.get(key) else @store.ledger.value_of(key)
}

fn Engine.commit(edit self, session: Str, edit replies: Replies) {
  Transaction { writes, .. } = @end(session)
  if not writes.is_empty() {
    @store.add(:committed(writes)) catch Refusal(refusal) {
      return replies.refuse(session, "{reports.refusal_text(refusal)}; rolled back")
    }
  }

  replies.say("{session}: committed")
}

// Removes a session's transaction, and releases its locks.
fn Engine.end(edit self, session: Str) -> Transaction {
  transaction = @transactions.swap_remove(session) else panic("the session has a transaction")
  @locks.release_all(:session(session), transaction.held)
  transaction
}
