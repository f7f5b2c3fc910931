// Building an engine from what the file holds, for a new run or a restart.
part of engine

pub fn Engine.open(take file: OwnFile) -> Engine {
  // Whenever an engine is stopped between statements, the next one takes up where it left off.
  claim every before: Engine {
    if store.was_read_back(before.store) { succeeds and is_restored(before, result) }
  }

  claim if succeeds { log_file.open returned _ }

  store = Store.open(file)
  prove every before: Engine {
    if history.are_alike(before.store.ledger, store.ledger) {
      are_compatible(store.ledger.promises) and every id: Text, key: Text {
        recorded_lock(store.ledger.promises, id, key) == before.locks.mode(:promise(id), key)
      }
    }
  } by {
    records_same_locks(before, store.ledger)
  }

  locks = restore_locks(store.ledger.promises)
  Engine {
    store,
    locks,
    transactions: Map(),
    exposed: Marks.new(),
    waits: Waits.new(),
    backlog: Backlog.new(),
  }
}

// Forgets all that's in memory and saves nothing first, as a crash would.
fn Engine.restart(edit self, edit replies: Replies) {
  claim if store.was_read_back(old @store) { succeeds and is_restored(old self, self) }
  claim if succeeds { log_file.open returned _ }

  lost = @transactions.keys().sorted()
  self = Engine.open(@store.take_file())
  for session in lost { replies.say("{session}: rolled back by the restart") }
  replies.say("restart: done")
}

fn restore_locks(promises: Map<Text, Work>) -> LockTable {
  claim if are_compatible(promises) { succeeds }
  claim if succeeds {
    every name: Text, key: Text {
      result.mode(:promise(name), key) == recorded_lock(promises, name, key)
        and result.mode(:session(name), key) is none
    }
  }

  var locks = LockTable.new()
  for id, work in promises {
    invariant every session: Text, key: Text { locks.mode(:session(session), key) is none }
    invariant every other: Text, key: Text {
      locks.mode(:promise(other), key)
        == if _rest.has(other) { none } else { recorded_lock(promises, other, key) }
    }

    if not locks.acquire_all(:promise(id), work.held) {
      fail Damaged { problem: "two prepared transactions have conflicting locks" }
    }
  }

  locks
}

// The same ledger, the same size of log and the same locks for each promise, with no session left.
spec fn is_restored(before: Engine, after: Engine) -> Bool {
  opaque
  history.are_alike(before.store.ledger, after.store.ledger)
    and after.store.capacity() == before.store.capacity()
    and after.transactions.is_empty()
    and every id: Text, key: Text {
      after.locks.mode(:promise(id), key) == before.locks.mode(:promise(id), key)
    }
}

spec fn are_compatible(promises: Map<Text, Work>) -> Bool {
  opaque
  every id: Text, other: Text, key: Text {
    if id != other and recorded_lock(promises, id, key) == :exclusive {
      recorded_lock(promises, other, key) is none
    }
  }
}

// A ledger that's like an engine's records that engine's locks, and so none that conflict.
proof fn records_same_locks(before: Engine, state: Ledger) {
  require history.are_alike(before.store.ledger, state)
  claim every id: Text, key: Text {
    recorded_lock(state.promises, id, key) == before.locks.mode(:promise(id), key)
  }

  claim are_compatible(state.promises)

  prove every id: Text, key: Text {
    recorded_lock(state.promises, id, key) == before.locks.mode(:promise(id), key)
  } by {
    prove before.store.ledger.promises.get(id) == state.promises.get(id)
  }

  // They were all in one table, where an exclusive lock has no other holder.
  prove every id: Text, other: Text, key: Text {
    if id != other and recorded_lock(state.promises, id, key) == :exclusive {
      recorded_lock(state.promises, other, key) is none
    }
  } by {
    // The second promise is just another owner.
    locks.exclusive_is_alone(before.locks, key, :promise(id), :promise(other))
  }
}
