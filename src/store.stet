// Keeps a Ledger on disk. A record is logged before it's applied, and a checkpoint makes room when
// the log is full.
//
// Each promise takes log space in two ways: for its record, which every checkpoint carries into the
// new log, and for a reservation, which only the steps that finish it may use.
//
// A call that fails with a Refusal has changed nothing, except that a resize whose checkpoint
// failed may leave either size. After any other failure, it isn't known what the file holds, and
// the Store has to be dropped.
import bytes
import io
import ./history
import ./ledger { Ledger, Record, Snapshot, Step, Work }
import ./log_file { Capacity, Contents, Damaged, LogFile, Payload }
import ./own_file { OwnFile }
import ./recovery { Past, is_saved, reads_as, replay, still_saved }

pub type Refusal =
  | no_room(needed: Int, available: Int)
  | too_small(least: Int)
  | checkpoint_failed(reason: Text)

pub type Store {
  file: OwnFile,
  log: LogFile,
  pub readonly ledger: Ledger,
  pub readonly carried: Int,  // the log space that the promises' own records take
  past: ProofOnly<Past>,
}
  // What's in the file leads to the ledger that's in memory.
  claim is_saved(@log.snapshot, @log.records, @past, @ledger)
  // The log always has room for every step that's still to come.
  claim @log.used + @ledger.reserved <= @log.capacity
  claim @carried == carried_for(@ledger)

// What reading a file has found, which is all of a Store but the file.
pub type Recovered {
  log: LogFile,
  pub readonly ledger: Ledger,
  carried: Int,
  past: ProofOnly<Past>,
}
  claim is_saved(@log.snapshot, @log.records, @past, @ledger)
  claim @log.used + @ledger.reserved <= @log.capacity
  claim @carried == carried_for(@ledger)

// The claims check the code's sums of log space against these three. They use plain numbers on
// purpose: if they called `space_for` or `reservation`, one slip would change both sides.

// A record takes its own bytes, and 16 for its frame's header.
spec fn record_space(record: Record) -> Int { 16 + bytes.written(record).size }

// A checkpoint carries each promise as a plain prepare, without its exposure.
spec fn carried_for(state: Ledger) -> Int {
  state.promises.entry_list().sum(each => record_space(:prepared(each.key, each.value)))
}

// Whether the record, and a prepare's reservation, fit in a log that has only the promises in it.
// A reservation is for 4 steps, and each takes 34 bytes beside the id (see `exact_step_space`).
spec fn has_room(capacity: Int, state: Ledger, record: Record) -> Bool {
  reservation = if record is :prepared(id, _) | :exposed_prepare(id, _, _) {
    4 * (34 + id.size)
  } else {
    0
  }

  carried_for(state) + state.reserved + record_space(record) + reservation <= capacity
}

// Whether opening the file has found just what this Store had read and written there.
pub spec fn was_read_back(before: Store) -> Bool {
  any log_file.open(_) returned opened { log_file.are_alike(opened.0, before.log) }
}

pub fn create(folder: Path, capacity: Capacity) {
  io.make_folders(folder)
  log_file.create(folder, capacity, Contents { snapshot: bytes.encode(Snapshot {}), records: [] })
}

pub fn Store.open(take file: OwnFile) -> Store {
  // If the file reads as a Store left it, it's accepted, and gives that Store's ledger and size.
  claim every before: Store {
    if was_read_back(before) {
      succeeds
        and history.are_alike(before.ledger, result.ledger)
        and result.log.capacity == before.log.capacity
    }
  }

  Recovered { log, ledger, carried, past } = recover(file)
  Store { file, log, ledger, carried, past }
}

// Fails if another store has been copied over the file. Reading it again would just accept that.
pub fn Store.check_not_overwritten(self) { @file.check_contents(@log.landmarks()) }

// Reads the file as a new run would, though it stays open and locked.
pub fn Store.read_again(self) -> Recovered { recover(@file) }

// Forgets all but the file, and goes on from what `read_again` has found.
pub fn Store.start_over(edit self, take recovered: Recovered) {
  Recovered { log, ledger, carried, past } = take recovered
  @log = log
  @ledger = ledger
  @carried = carried
  @past = past
}

fn recover(file: OwnFile) -> Recovered {
  (log, contents) = log_file.open(file)
  (ledger, past) = replay(contents)
  check_room(log, ledger)
  carried = promise_records(ledger).sum(payload => log_file.space_for(payload))
  Recovered { log, ledger, carried, past }
}

fn check_room(log: LogFile, ledger: Ledger) {
  if log.used + ledger.reserved > log.capacity {
    fail Damaged { problem: "its log has no room for what was promised" }
  }
}

fn encode(record: Record) -> Payload {
  claim reads_as(result, record) and result == bytes.written(record)

  bytes.encode(record)
}

fn encode_snapshot(snapshot: Snapshot) -> List<u8> {
  claim reads_as(result, snapshot)

  bytes.encode(snapshot)
}

fn promise_records(ledger: Ledger) -> List<Payload> {
  // The 16 is a frame's header, as in `record_space`.
  claim result.sum(payload => 16 + payload.size) == carried_for(ledger)

  ledger.promises.map((id, work) => encode(:prepared(id, work)))
}

fn carried_space(id: Str, work: Work) -> Int { log_file.space_for(encode(:prepared(id, work))) }

// Returns how much a checkpoint will carry for a record that takes `space` in the log now.
fn space_to_carry(record: Record, space: Int) -> Int {
  match record {
    :prepared(_, _) => space  // It's carried as it is, so it needn't be encoded again.
    :exposed_prepare(id, work, _) => carried_space(id, work)  // Its exposure goes in the snapshot.
    :committed(_) | :exposed_commit(_, _, _) | :repaired(_) => 0
    :settled(_, _) | :blocked(_) | :inherited(_, _) => 0
  }
}

pub fn Store.capacity(self) -> Int { @log.capacity }

// Returns how much of the log can be used without a checkpoint.
pub fn Store.free(self) -> Int { @log.capacity - @log.used - @ledger.reserved }

// Returns how much of the log could be used after a checkpoint.
pub fn Store.available(self) -> Int { @log.capacity - @carried - @ledger.reserved }

// Saves a record that has no reservation to draw on.
pub fn Store.add(edit self, record: Record) {
  proved require @ledger.accepts(record) and record is not :settled(_, _)
  claim if succeeds { LogFile.append returned _ } else { identical(@ledger, old @ledger) }
  claim if succeeds { ledger.promises_follow(old @ledger, record, @ledger) }
  claim if succeeds { ledger.values_follow(old @ledger, record, @ledger) }
  claim if succeeds { ledger.traces_follow(old @ledger, record, @ledger) }
  claim identical(@ledger.forced, old @ledger.forced)
  claim @log.capacity == old @log.capacity

  // It's refused for lack of room just when there's none. Otherwise only the disk can stop it.
  claim (fails Refusal.no_room(_, _)) == not has_room(old @log.capacity, old @ledger, record)
  claim if fails {
    fails Refusal.no_room(_, _) or Store.checkpoint failed or LogFile.append failed
  }

  payload = encode(record)
  space = log_file.space_for(payload)
  needed = if record is :prepared(id, _) | :exposed_prepare(id, _, _) {
    space + ledger.reservation(id)
  } else {
    space
  }

  if needed > @available() { fail Refusal.no_room(needed, @available()) }
  if needed > @free() { @checkpoint() }

  spec was = self
  @log.append(@file, payload)
  @ledger.apply(record)
  @carried += space_to_carry(record, space)
  proof still_saved(was.log.snapshot, was.log.records, @past, was.ledger, payload, record, @ledger)
  @past = proof_only(@past.then(record))
}

// Saves a step in the space that was reserved for it.
pub fn Store.settle(edit self, id: Str, step: Step) {
  proved require @ledger.accepts(:settled(id, step))
  claim @log.capacity == old @log.capacity

  // Only a write to the log can make it fail. It needs no checkpoint, and so no new disk space.
  claim if fails { LogFile.append failed }
  claim never uses files except [LogFile.append]
  claim if succeeds { LogFile.append returned _ } else { identical(@ledger, old @ledger) }
  claim if succeeds {
    ledger.promises_follow(old @ledger, :settled(id, step), @ledger)
      and ledger.values_follow(old @ledger, :settled(id, step), @ledger)
      and ledger.forced_follow(old @ledger, :settled(id, step), @ledger)
      and ledger.traces_follow(old @ledger, :settled(id, step), @ledger)
  }

  record: Record = :settled(id, step)
  payload = encode(record)
  if log_file.space_for(payload) > ledger.step_space(id) { panic("a step fits in its space") }

  spec was = self
  @log.append(@file, payload)
  if @ledger.promises.get(id) is some(work) { @carried -= carried_space(id, work) }

  @ledger.apply(record)
  proof still_saved(was.log.snapshot, was.log.records, @past, was.ledger, payload, record, @ledger)
  @past = proof_only(@past.then(record))
}

// Saves a snapshot and starts a new log that has only the promises in it.
pub fn Store.checkpoint(edit self) {
  claim identical(@ledger, old @ledger)
  claim @log.capacity == old @log.capacity
  claim if succeeds { @log.used == @carried }

  @rewrite(@log.capacity)
}

// Checkpoints into a log of the given size, if the promises can still be kept in it.
pub fn Store.resize(edit self, capacity: Capacity) {
  claim identical(@ledger, old @ledger)
  claim if succeeds { @log.capacity == capacity and @log.used == @carried }
  claim @log.capacity == capacity or @log.capacity == old @log.capacity

  // It's refused as too small just when it is. Otherwise only saving the file can stop it.
  spec least_size = carried_for(old @ledger) + old @ledger.reserved
  claim (fails Refusal.too_small(_)) == (capacity < least_size)
  claim if fails { capacity < least_size or Store.rewrite failed }

  // The file is never replaced by one in which a promise couldn't be kept.
  claim before LogFile.rewrite(_, _, size, _) { size >= least_size }

  least = @carried + @ledger.reserved
  if capacity < least { fail Refusal.too_small(least) }
  @rewrite(capacity)
}

fn Store.rewrite(edit self, capacity: Capacity) {
  claim identical(@ledger, old @ledger)
  claim @log.capacity == capacity or (fails and @log.capacity == old @log.capacity)
  claim if succeeds { @log.used == @carried }

  contents = Contents {
    snapshot: encode_snapshot(@ledger.snapshot()),
    records: promise_records(@ledger),
  }

  var problem: Text? = none
  @log.rewrite(edit @file, capacity, contents) catch io.Error(e) { problem = "{e.reason}" }

  // A rewrite can fail after its rename. Both files hold the same ledger, so either will do.
  (log, found) = log_file.open(@file)
  may_be_old_file = problem is not none and log.capacity == @log.capacity
  if log.capacity != capacity and not may_be_old_file {
    fail Damaged { problem: "its log has changed size" }
  }

  check_room(log, @ledger)
  if found == contents {
    spec records = history.promises_as_records(@ledger.promises.entry_list())
    proof history.checkpoint_is_whole(@ledger, @ledger.snapshot())
    @past = proof_only(Past { snapshot: @ledger.snapshot(), records })
  } else if problem is not none {
    @past = recovery.confirm(found, @ledger)
  } else {
    fail Damaged { problem: "it doesn't hold the checkpoint that was just saved" }
  }

  @log = log
  if problem is some(reason) { fail Refusal.checkpoint_failed(reason) }
}
