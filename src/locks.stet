// Who holds which keys. Waiting for a lock is left to the caller.
import bytes { Bytes }

pub type Mode = shared | exclusive
pub Mode is Bytes

// An open transaction goes by its session's name, and a prepared one by its coordinator's id.
pub type Owner = session(name: Text) | promise(id: Text)

// The keys that one transaction holds.
pub type Held = Map<Text, Mode>

type Lock = shared(Set<Owner>) | exclusive(Owner)

pub type LockTable { locks: Map<Text, Lock> }

pub fn LockTable.new() -> LockTable { LockTable { locks: Map() } }

pub fn conflict(a: Mode, b: Mode) -> Bool { a == :exclusive or b == :exclusive }

pub fn LockTable.mode(self, owner: Owner, key: Str) -> Mode? {
  match try @locks.get(key) {
    :shared(owners) => if owners.has(owner) { :shared } else { none }
    :exclusive(holder) => if holder == owner { :exclusive } else { none }
  }
}

pub fn LockTable.keys(self) -> List<Text> { @locks.keys() }

pub fn LockTable.holders(self, key: Str) -> List<Owner> {
  match @locks.get(key) else return [] {
    :shared(owners) => owners.keys()
    :exclusive(holder) => [holder]
  }
}

pub fn LockTable.is_exclusive(self, key: Str) -> Bool { @locks.get(key) is some(:exclusive(_)) }

pub fn LockTable.can_grant(self, owner: Owner, key: Str, mode: Mode) -> Bool {
  match @locks.get(key) else return true {
    :shared(owners) => mode == :shared or owners.all(holder => holder == owner)
    :exclusive(holder) => holder == owner
  }
}

// Returns the holders that keep `owner` from having the lock.
pub fn LockTable.blockers(self, owner: Owner, key: Str, mode: Mode) -> List<Owner> {
  if @can_grant(owner, key, mode) { return [] }
  @holders(key).filter(holder => holder != owner)
}

// Grants or upgrades a lock, or returns false if another owner is in the way.
pub fn LockTable.acquire(edit self, owner: Owner, key: Str, mode: Mode) -> Bool {
  if not @can_grant(owner, key, mode) { return false }
  if mode == :exclusive {
    @locks[key] = :exclusive(owner)
  } else if edit @locks.get_or_insert(key, :shared(Set())) is :shared(owners) {
    owners.add(owner)
  }

  true
}

// Returns false, with some of the locks granted, if another owner is in the way.
pub fn LockTable.acquire_all(edit self, owner: Owner, held: Held) -> Bool {
  for key, mode in held {
    if not @acquire(owner, key, mode) { return false }
  }

  true
}

pub fn LockTable.release(edit self, owner: Owner, key: Str) {
  edit lock = @locks.get(key) else return
  is_free = match edit lock {
    :shared(owners) => {
      owners.swap_remove(owner)
      owners.is_empty()
    }
    :exclusive(holder) => holder == owner
  }

  if is_free { @locks.swap_remove(key) }
}

pub fn LockTable.release_all(edit self, owner: Owner, held: Held) {
  for key, _ in held { @release(owner, key) }
}
