// Keeps a Ledger on disk. A record is logged before it's applied, and a checkpoint makes room when
// the log is full.
//
// A call that fails with a Refusal has changed nothing. After any other failure, it isn't known
// what the file holds, and the Store has to be dropped.
import bytes
import io
import ./ledger { Ledger, Record, Snapshot }
import ./log_file { Capacity, Contents, Damaged, LogFile, Payload }

pub type Refusal = no_room(needed: Int, available: Int) | checkpoint_failed(reason: Text)

pub type Store { pub readonly folder: Path, log: LogFile, pub readonly ledger: Ledger }

pub fn create(folder: Path, capacity: Capacity) {
  io.make_folders(folder)
  log_file.create(folder, capacity, Contents { snapshot: bytes.encode(Snapshot {}), records: [] })
}

// The caller has to keep other runs out of the folder.
pub fn Store.open(folder: Path) -> Store {
  (log, contents) = log_file.open(folder)
  Store { folder, log, ledger: replay(contents) }
}

fn replay(contents: Contents) -> Ledger {
  unreadable = Damaged { problem: "it holds something that this version can't read" }
  var ledger = Ledger.restore(bytes.try_decode<Snapshot>(contents.snapshot) else fail unreadable)
  for payload in contents.records {
    ledger.apply(bytes.try_decode<Record>(payload) else fail unreadable)
  }

  ledger
}

pub fn Store.capacity(self) -> Int { @log.capacity }

// Returns how much of the log can be used without a checkpoint.
pub fn Store.free(self) -> Int { @log.capacity - @log.used }

// Returns how much of the log could be used after a checkpoint.
pub fn Store.available(self) -> Int { @log.capacity }

pub fn Store.add(edit self, record: Record) {
  payload: Payload = bytes.encode(record)
  needed = log_file.space_for(payload)
  if needed > @available() { fail Refusal.no_room(needed, @available()) }
  if needed > @free() { @checkpoint() }

  @log.append(payload)
  @ledger.apply(record)
}

// Saves a snapshot and starts a new log.
pub fn Store.checkpoint(edit self) {
  contents = Contents { snapshot: bytes.encode(@ledger.snapshot()), records: [] }
  var problem: Text? = none
  log_file.rewrite(@folder, @log.capacity, contents) catch e { problem = "{e.reason}" }

  // A rewrite can fail after its rename. Both files hold the same ledger, so either will do.
  @log = log_file.open(@folder).0
  if problem is some(reason) { fail Refusal.checkpoint_failed(reason) }
}
