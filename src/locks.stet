// Who holds which keys. Waiting for a lock is left to the caller.
import bytes { Bytes }

pub type Mode = shared | exclusive
pub Mode is Bytes

// An open transaction goes by its session's name, and a prepared one by its coordinator's id.
pub type Owner = session(name: Text) | promise(id: Text)

// The keys that one transaction holds.
pub type Held = Map<Text, Mode>

type Lock = shared(Set<Owner>) | exclusive(Owner)

pub type LockTable { locks: Map<Text, Lock> }

pub fn LockTable.new() -> LockTable { LockTable { locks: Map() } }

pub fn conflict(a: Mode, b: Mode) -> Bool { a == :exclusive or b == :exclusive }

pub fn LockTable.mode(self, owner: Owner, key: Str) -> Mode? {
  match try @locks.get(key) {
    :shared(owners) => if owners.has(owner) { :shared } else { none }
    :exclusive(holder) => if holder == owner { :exclusive } else { none }
  }
}

// Nobody else holds a key that's held exclusively.
pub proof fn exclusive_is_alone(table: LockTable, key: Str, a: Owner, b: Owner) {
  claim if table.mode(a, key) == :exclusive and a != b { table.mode(b, key) is none }
}

pub fn LockTable.keys(self) -> List<Text> { @locks.keys() }

pub fn LockTable.holders(self, key: Str) -> List<Owner> {
  claim every owner: Owner { result.has(owner) == (@mode(owner, key) is not none) }

  match @locks.get(key) else return [] {
    :shared(owners) => owners.keys()
    :exclusive(holder) => [holder]
  }
}

pub fn LockTable.holder_count(self, key: Str) -> Int {
  match @locks.get(key) else return 0 {
    :shared(owners) => owners.size
    :exclusive(_) => 1
  }
}

pub fn LockTable.is_exclusive(self, key: Str) -> Bool { @locks.get(key) is some(:exclusive(_)) }

pub fn LockTable.can_grant(self, owner: Owner, key: Str, mode: Mode) -> Bool {
  match @locks.get(key) else return true {
    :shared(owners) => mode == :shared or owners.all(holder => holder == owner)
    :exclusive(holder) => holder == owner
  }
}

// Returns the holders that keep `owner` from having the lock.
pub fn LockTable.blockers(self, owner: Owner, key: Str, mode: Mode) -> List<Owner> {
  claim every holder in result { @mode(holder, key) is not none }

  if @can_grant(owner, key, mode) { return [] }
  @holders(key).filter(holder => holder != owner)
}

// Grants or upgrades a lock, or returns false if another owner is in the way.
pub fn LockTable.acquire(edit self, owner: Owner, key: Str, mode: Mode) -> Bool {
  claim result or any other: Owner {
    other != owner and (old self).mode(other, key) is some(theirs) and conflict(theirs, mode)
  }

  claim if result {
    @mode(owner, key) == if (old self).mode(owner, key) == :exclusive { :exclusive } else { mode }
  }

  claim every other: Owner, at: Text {
    (result and other == owner and at == key) or @mode(other, at) == (old self).mode(other, at)
  }

  if not @can_grant(owner, key, mode) { return false }
  if mode == :exclusive {
    @locks[key] = :exclusive(owner)
  } else if edit @locks.get_or_insert(key, :shared(Set())) is :shared(owners) {
    owners.add(owner)
  }

  true
}

// Returns false, with some of the locks granted, if another owner is in the way.
pub fn LockTable.acquire_all(edit self, owner: Owner, held: Held) -> Bool {
  claim result or any other: Owner, key: Text {
    other != owner
      and (old self).mode(other, key) is some(theirs)
      and held.get(key) is some(wanted)
      and conflict(theirs, wanted)
  }

  claim if result {
    every key: Text {
      if (old self).mode(owner, key) is none { @mode(owner, key) == held.get(key) }
    }
  }

  claim every other: Owner, key: Text {
    other == owner or @mode(other, key) == (old self).mode(other, key)
  }

  for key, mode in held {
    if not @acquire(owner, key, mode) { return false }
  }

  true
}

pub fn LockTable.release(edit self, owner: Owner, key: Str) {
  claim @mode(owner, key) is none
  claim every other: Owner, at: Text {
    (other == owner and at == key) or @mode(other, at) == (old self).mode(other, at)
  }

  edit lock = @locks.get(key) else return
  is_free = match edit lock {
    :shared(owners) => {
      owners.swap_remove(owner)
      owners.is_empty()
    }
    :exclusive(holder) => holder == owner
  }

  if is_free { @locks.swap_remove(key) }
}

pub fn LockTable.release_all(edit self, owner: Owner, held: Held) {
  claim every other: Owner, key: Text {
    @mode(other, key)
      == if other == owner and held.has(key) { none } else { (old self).mode(other, key) }
  }

  for key, _ in held {
    invariant every other: Owner, at: Text {
      @mode(other, at)
        == if other == owner and held.has(at) and not _rest.has(at) {
          none
        } else {
          (old self).mode(other, at)
        }
    }

    @release(owner, key)
  }
}
