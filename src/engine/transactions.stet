// What a session's statements do to its transaction, once it has the locks that they need.
part of engine

fn Engine.perform(edit self, session: Str, action: Action, edit replies: Replies) {
  require @transactions.has(session) == (action is not :begin)
  proved require may_perform(@locks, session, action)
  claim only_adds_promises(old @store.ledger, @store.ledger)
  claim @store.capacity() == old @store.capacity()
  claim if old replies.status == :contradicted { replies.status == :contradicted }

  // A transaction's writes are just those that its session has asked for.
  claim every other: Text, key: Text {
    pending_write(@transactions, other, key) == match action {
      _ if other != session => pending_write(old @transactions, other, key)
      :put(named, text) if named == key => Value.present(text)
      :delete(named) if named == key => Value.absent
      :get(_) | :put(_, _) | :delete(_) => pending_write(old @transactions, session, key)
      :begin | :commit | :abort | :prepare(_) => none
    }
  }

  // A commit makes all of them, unless it's refused. No other action changes a value.
  claim if succeeds and action is :commit and not Replies.refuse called {
    makes_writes(old @store.ledger, (old @transactions)[session].writes, @store.ledger)
  } else {
    keeps_values(old @store.ledger, @store.ledger)
  }

  // A prepare promises all of them, unless it's refused. No other action makes a promise.
  claim every id: Text {
    is_made = identical(@store.ledger.promises.get(id), (old @transactions).get(session))
    is_as_it_was = identical(@store.ledger.promises.get(id), (old @store.ledger).promises.get(id))
    if action != :prepare(id) or Replies.refuse called {
      is_as_it_was
    } else {
      is_made or (fails and is_as_it_was)
    }
  }

  // Reading a suspect key exposes a transaction until it ends, unless it reads its own write.
  claim every other: Text, serial: Serial {
    was = (old @exposed).has(other, serial)
    @exposed.has(other, serial) == match action {
      _ if other != session => was
      :get(key) if pending_write(old @transactions, session, key) is none =>
        was or (old @store.ledger).traces.suspect.has(key, serial)
      :begin | :get(_) | :put(_, _) | :delete(_) => was
      :commit | :abort | :prepare(_) => false
    }
  }

  // A commit passes its exposure on to the keys that it wrote, and a prepare to its promise.
  claim if succeeds and not Replies.refuse called {
    every key: Text, serial: Serial {
      was = (old @exposed).has(session, serial)
      match action {
        :commit if pending_write(old @transactions, session, key) is not none =>
          @store.ledger.traces.suspect.has(key, serial) == was
        :prepare(id) if was => @store.ledger.traces.exposed.has(id, serial)
        else => true
      }
    }
  }

  match action {
    :begin => {
      @transactions[session] = Work {}
      replies.say("{session}: begun")
    }
    :get(key) => match @read(session, key) {
      :present(text) => replies.say("{session}: {key} = {text}")
      :absent => replies.say("{session}: {key} is absent")
    }
    :put(key, text) => {
      @transactions[session].writes[key] = :present(text)
      replies.say("{session}: wrote {key}")
    }
    :delete(key) => {
      @transactions[session].writes[key] = :absent
      replies.say("{session}: deleted {key}")
    }
    :commit => @commit(session, edit replies)
    :prepare(id) => @prepare(session, id, edit replies)
    :abort => {
      _ = @end(session)
      replies.say("{session}: aborted")
    }
  }
}

fn Engine.read(edit self, session: Str, key: Str) -> Value {
  claim identical(@store.ledger, old @store.ledger) and identical(@transactions, old @transactions)
  claim every other: Text, serial: Serial {
    @exposed.has(other, serial)
      == ((old @exposed).has(other, serial)
        or (other == session
          and pending_write(@transactions, session, key) is none
          and @store.ledger.traces.suspect.has(key, serial)))
  }

  if @transactions[session].writes.get(key) is some(own) { return own }
  @exposed.add_all(session, @store.ledger.traces.suspect.on(key))
  @store.ledger.value_of(key)
}

fn Engine.commit(edit self, session: Str, edit replies: Replies) {
  require @transactions.has(session)
  claim if succeeds and not Replies.refuse called {
    makes_writes(old @store.ledger, (old @transactions)[session].writes, @store.ledger)
  } else {
    keeps_values(old @store.ledger, @store.ledger)
  }

  (Work { writes, .. }, exposed_to) = @end(session)
  if not writes.is_empty() {
    @store.add(Record.of_commit(writes, session, exposed_to)) catch Refusal(refusal) {
      return replies.refuse(session, "{reports.refusal_text(refusal)}; rolled back")
    }
  }

  replies.say("{session}: committed")
}

// A refusal is a vote against committing, so it rolls the transaction back.
fn Engine.prepare(edit self, session: Str, id: Str, edit replies: Replies) {
  claim only_adds_promises(old @store.ledger, @store.ledger)
  claim @store.capacity() == old @store.capacity()
  claim if old replies.status == :contradicted { replies.status == :contradicted }
  claim every other: Text, key: Text {
    pending_write(@transactions, other, key)
      == if other == session { none } else { pending_write(old @transactions, other, key) }
  }

  claim keeps_values(old @store.ledger, @store.ledger)
  claim every other: Text {
    (other == id and not Replies.refuse called)
      or identical(@store.ledger.promises.get(other), (old @store.ledger).promises.get(other))
  }

  claim Replies.refuse called
    or is_promised(old @transactions, session, @store.ledger, id)
    or (fails and identical(@store.ledger, old @store.ledger))

  claim every other: Text, serial: Serial {
    @exposed.has(other, serial) == ((old @exposed).has(other, serial) and other != session)
  }

  claim if succeeds and not Replies.refuse called {
    every serial: Serial {
      if (old @exposed).has(session, serial) { @store.ledger.traces.exposed.has(id, serial) }
    }
  }

  // A new promise holds just the locks that its session held.
  claim if @store.ledger.promises.has(id) and not (old @store.ledger).promises.has(id) {
    every key: Text {
      @locks.mode(:promise(id), key) == (old @locks).mode(:session(session), key)
    }
  }

  (work, exposed_to) = @end(session)
  if @store.ledger.knows(id) {
    return replies.refuse(session, "the id {id} is in use; rolled back")
  }

  @store.add(Record.of_prepare(id, work, exposed_to)) catch Refusal(refusal) {
    return replies.refuse(session, "{reports.refusal_text(refusal)}; rolled back")
  }

  // The locks pass to the promise before any waiter can resume.
  if not @locks.acquire_all(:promise(id), work.held) { panic("the session had these locks") }
  replies.say("{session}: prepared as {id}")

  waiting = @waits.count_behind(work.held)
  if waiting > 0 { @count_waits(:inherited(id, waiting), edit replies) }
}

// Removes a session's transaction, and releases its locks. Returns its work, and the outcomes that
// it was exposed to.
fn Engine.end(edit self, session: Str) -> (Work, Serials) {
  claim identical(@store.ledger, old @store.ledger)

  work = @transactions.swap_remove(session) else panic("the session has a transaction")
  exposed_to = @exposed.clear(session)
  release(edit @locks, edit @waits, :session(session), work.held)
  (work, exposed_to)
}

// A session holds each key that it reads, and holds exclusively each that it writes.
spec fn may_perform(table: LockTable, session: Str, action: Action) -> Bool {
  match action {
    :get(key) => table.mode(:session(session), key) is not none
    :put(key, _) | :delete(key) => table.mode(:session(session), key) == :exclusive
    :begin | :commit | :abort | :prepare(_) => true
  }
}
