// Restoring the keys that a wrong forced outcome left.
part of engine

fn Engine.repair(edit self, id: Str, edit replies: Replies) {
  claim only_adds_promises(old @store.ledger, @store.ledger)
  claim @store.capacity() == old @store.capacity()
  claim if succeeds and not Replies.refuse called {
    is_repaired(old self, id, @store.ledger)
  } else {
    identical(@store.ledger, old @store.ledger)
  }

  subject = "repair {id}"
  if @why_not_repair(id) is some(reason) { return replies.refuse(subject, reason) }

  spec before = self
  restored = @store.ledger.repairs(id).size
  prove if restored == 0 {
    every key: Text { ledger.restored(before.store.ledger, id, key) is none }
  }

  if restored > 0 {
    @store.add(:repaired(id)) catch Refusal(refusal) {
      return replies.refuse(subject, reports.refusal_text(refusal))
    }

    prove every key: Text {
      @store.ledger.value_of(key)
        == (ledger.restored(before.store.ledger, id, key) else before.store.ledger.value_of(key))
    }

    prove every key: Text {
      if ledger.restored(before.store.ledger, id, key) is not none {
        not @store.ledger.traces.is_suspect(key, id)
      }
    }
  }

  left = @store.ledger.traces.suspect_keys(id).size
  replies.say("{subject}: restored {reports.counted(restored, "key")}, {left} still suspect")
}

fn Engine.why_not_repair(self, id: Str) -> Text? {
  claim if result is none {
    @store.ledger.forced.has(id) and every key: Text, owner: Owner {
      ledger.restored(@store.ledger, id, key) is none or @locks.mode(owner, key) is none
    }
  }

  entry = @store.ledger.forced.get(id) else return "it isn't on record as forced"
  if @store.ledger.traces.serial_of(id) is none { return "it wasn't traced" }
  if not entry.is_contradicted { return "no verdict contradicts it" }
  if entry.is_confirmed { return "its verdicts disagree" }
  if @store.ledger.traces.first_entangled(id) is some(other) {
    return "it's entangled with {other}"
  }

  writes = @store.ledger.repairs(id)
  for key, _ in writes {
    invariant every done: Text, owner: Owner {
      if writes.has(done) and not _rest.has(done) { @locks.mode(owner, done) is none }
    }

    holders = @locks.holders(key)
    if not holders.is_empty() { return "{key} is held by {reports.owners_text(holders)}" }
  }

  none
}

// It has made all of a repair's writes, and none of them was to a key that anyone had locked.
spec fn is_repaired(before: Engine, id: Str, after: Ledger) -> Bool {
  every key: Text {
    match ledger.restored(before.store.ledger, id, key) {
      some(due) => after.value_of(key) == due
        and not after.traces.is_suspect(key, id)
        and every owner: Owner { before.locks.mode(owner, key) is none }
      none => after.value_of(key) == before.store.ledger.value_of(key)
    }
  }
}
