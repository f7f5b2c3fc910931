// Building an engine from what the file holds, for a new run or a restart.
part of engine

pub fn Engine.open(take file: OwnFile) -> Engine {
  // Whenever an engine is stopped between statements, the next one takes up where it left off.
  claim every before: Engine {
    if store.was_read_back(before.store) { succeeds and is_restored(before, result) }
  }

  claim if succeeds { log_file.open returned _ }

  store = Store.open(file)
  locks = restore_locks(store.ledger)
  Engine { store, locks }
}

// Forgets all that's in memory and saves nothing first, as a crash would.
fn Engine.restart(edit self, edit replies: Replies) {
  claim if store.was_read_back(old @store) { succeeds and is_restored(old self, self) }
  claim if succeeds { log_file.open returned _ }

  // Nothing is left of the sessions: each field but these two is as in a new engine.
  claim if succeeds { identical(self, Engine { store: @store, locks: @locks }) }

  @store.check_not_overwritten()
  recovered = @store.read_again()
  locks = restore_locks(recovered.ledger)

  lost = @transactions.keys().sorted()
  @store.start_over(recovered)
  @locks = locks
  @transactions = Map()
  @exposed = Marks.new()
  @waits = Waits.new()
  @backlog = Backlog.new()
  for session in lost { replies.say("{session}: rolled back by the restart") }
  replies.say("restart: done")
}

fn restore_locks(state: Ledger) -> LockTable {
  claim if succeeds { holds_only(result, state.promises) }
  claim every before: Engine {
    if history.are_alike(before.store.ledger, state) {
      succeeds and every id: Text, key: Text {
        result.mode(:promise(id), key) == before.locks.mode(:promise(id), key)
      }
    }
  }

  prove every before: Engine {
    if history.are_alike(before.store.ledger, state) {
      are_compatible(state.promises) and every id: Text, key: Text {
        recorded_lock(state.promises, id, key) == before.locks.mode(:promise(id), key)
      }
    }
  } by {
    records_same_locks(before, state)
  }

  lock_promises(state.promises)
}

fn lock_promises(promises: Map<Text, Work>) -> LockTable {
  claim if are_compatible(promises) { succeeds }
  claim if succeeds { holds_only(result, promises) }

  var locks = LockTable.new()
  for id, work in promises {
    invariant every session: Text, key: Text { locks.mode(:session(session), key) is none }
    invariant every other: Text, key: Text {
      locks.mode(:promise(other), key)
        == if _rest.has(other) { none } else { recorded_lock(promises, other, key) }
    }

    if not locks.acquire_all(:promise(id), work.held) {
      fail Damaged { problem: "two prepared transactions have conflicting locks" }
    }
  }

  locks
}

// The same ledger, the same size of log and the same locks for each promise, with no session left.
spec fn is_restored(before: Engine, after: Engine) -> Bool {
  opaque
  history.are_alike(before.store.ledger, after.store.ledger)
    and after.store.capacity() == before.store.capacity()
    and after.transactions.is_empty()
    and every id: Text, key: Text {
      after.locks.mode(:promise(id), key) == before.locks.mode(:promise(id), key)
    }
}

// Whether the table has the locks that these promises record, and no others.
spec fn holds_only(table: LockTable, promises: Map<Text, Work>) -> Bool {
  every name: Text, key: Text {
    table.mode(:promise(name), key) == recorded_lock(promises, name, key)
      and table.mode(:session(name), key) is none
  }
}

spec fn are_compatible(promises: Map<Text, Work>) -> Bool {
  opaque
  every id: Text, other: Text, key: Text {
    if id != other and recorded_lock(promises, id, key) == :exclusive {
      recorded_lock(promises, other, key) is none
    }
  }
}

// A ledger that's like an engine's records that engine's locks, and so none that conflict.
proof fn records_same_locks(before: Engine, state: Ledger) {
  require history.are_alike(before.store.ledger, state)
  claim every id: Text, key: Text {
    recorded_lock(state.promises, id, key) == before.locks.mode(:promise(id), key)
  }

  claim are_compatible(state.promises)

  prove every id: Text, key: Text {
    recorded_lock(state.promises, id, key) == before.locks.mode(:promise(id), key)
  } by {
    prove before.store.ledger.promises.get(id) == state.promises.get(id)
  }

  // They were all in one table, where an exclusive lock has no other holder.
  prove every id: Text, other: Text, key: Text {
    if id != other and recorded_lock(state.promises, id, key) == :exclusive {
      recorded_lock(state.promises, other, key) is none
    }
  } by {
    // The second promise is just another owner.
    locks.exclusive_is_alone(before.locks, key, :promise(id), :promise(other))
  }
}
