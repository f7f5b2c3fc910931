// When a session's statements run: at once, or after a wait for a lock.
part of engine

// A session is like a client that blocks: its statements run in order, and stall while it waits.
fn Engine.submit(edit self, session: Str, action: Action, edit replies: Replies) {
  if @waits.has(session) {
    @backlog.push(session, action)
    replies.say("{session}: queued")
  } else if not @attempt(session, action, edit replies) {
    @backlog.push(session, action)
  }
}

fn Engine.resume_waiters(edit self, edit replies: Replies) {
  claim only_adds_promises(old @store.ledger, @store.ledger)
  claim @store.capacity() == old @store.capacity()
  claim if old replies.status == :contradicted { replies.status == :contradicted }

  while @waits.next_ready(@locks) is some(session) {
    replies.say("{session}: resumed")
    @waits.remove(session)
    while @backlog.first(session) is some(action) and @attempt(session, action, edit replies) {
      @backlog.drop_first(session)
    }
  }
}

// Unlike an abort, this doesn't wait for its turn.
fn Engine.cancel(edit self, session: Str, edit replies: Replies) {
  if not @transactions.has(session) { return replies.refuse(session, "no transaction is open") }
  @waits.remove(session)
  dropped = @backlog.drop_all(session)
  _ = @end(session)
  replies.say("{session}: canceled, with {reports.counted(dropped, "stalled statement")}")
}

// Performs an action or refuses it. Returns false if the session has to wait instead.
fn Engine.attempt(edit self, session: Str, action: Action, edit replies: Replies) -> Bool {
  claim only_adds_promises(old @store.ledger, @store.ledger)
  claim @store.capacity() == old @store.capacity()
  claim if old replies.status == :contradicted { replies.status == :contradicted }
  claim if succeeds and action is :prepare(id) and not Replies.refuse called {
    is_promised(old @transactions, session, @store.ledger, id)
  }

  is_open = @transactions.has(session)
  if is_open and action is :begin {
    replies.refuse(session, "a transaction is open")
  } else if not is_open and action is not :begin {
    replies.refuse(session, "no transaction is open")
  } else if lock_for(action) is some((key, mode)) and not @lock(session, key, mode) {
    if @waits.would_deadlock(session, key, mode, @locks, @transactions) {
      _ = @end(session)
      replies.refuse(session, "waiting for {key} would deadlock; rolled back")
    } else {
      @wait(session, key, mode, edit replies)
      return false
    }
  } else {
    @perform(session, action, edit replies)
  }

  true
}

fn lock_for(action: Action) -> (Str, Mode)? {
  match action {
    :get(key) => (key, :shared)
    :put(key, _) | :delete(key) => (key, :exclusive)
    :begin | :commit | :abort | :prepare(_) => none
  }
}

fn Engine.lock(edit self, session: Str, key: Str, mode: Mode) -> Bool {
  claim every other: Text, at: Text {
    pending_write(@transactions, other, at) == pending_write(old @transactions, other, at)
  }

  if not @locks.acquire(:session(session), key, mode) { return false }
  edit held = @transactions[session].held.get_or_insert(key, mode)
  if mode == :exclusive { held = :exclusive }
  true
}

fn Engine.wait(edit self, session: Str, key: Str, mode: Mode, edit replies: Replies) {
  claim only_adds_promises(old @store.ledger, @store.ledger)
  claim @store.capacity() == old @store.capacity()

  blockers = @locks.blockers(:session(session), key, mode)
  @waits.add(session, key, mode)
  replies.say("{session}: waits for {key}, held by {reports.owners_text(blockers)}")

  ids = blockers.filter_map(owner => if owner is :promise(id) { copy id } else { none })
  if not ids.is_empty() { @count_waits(:blocked(ids), edit replies) }
}

// The count only serves the ranking, so the work goes on if it can't be saved.
fn Engine.count_waits(edit self, record: Record, edit replies: Replies) {
  proved require record is :blocked(_) | :inherited(_, _) and @store.ledger.accepts(record)
  claim every id: Text {
    identical(@store.ledger.promises.get(id), (old @store.ledger).promises.get(id))
  }

  claim identical(@store.ledger.forced, old @store.ledger.forced)
  claim keeps_values(old @store.ledger, @store.ledger)
  claim replies.status == old replies.status
  claim @store.capacity() == old @store.capacity()
  claim every id: Text, serial: Serial {
    @store.ledger.traces.exposed.has(id, serial)
      == (old @store.ledger).traces.exposed.has(id, serial)
  }

  @store.add(record) catch Refusal(refusal) {
    replies.say("  the wait wasn't counted: {reports.refusal_text(refusal)}")
  }
}
