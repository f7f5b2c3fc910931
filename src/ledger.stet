// All that outlasts a restart, and the records that change it. This module uses no ports. Running
// and replaying the log both go through `Ledger.apply`.
import bytes { Bytes }
import ./frames
import ./locks { Held }
import ./serials { Serial, Serials }
import ./traces { Exposure, Traces }

pub type Value = present(Text) | absent
pub type Writes = Map<Text, Value>

// What a transaction has done so far. Once it's prepared, this never changes.
pub data Work { held: Held = Map(), writes: Writes = Map() }

pub table Outcome | past: Str {
  commit          | "committed"
  abort           | "aborted"
}

pub fn Outcome.opposite(self) -> Outcome {
  if self == :commit { :abort } else { :commit }
}

// What can happen to a transaction after it has been prepared. Only releases from before tracing
// saved an untraced force.
pub type Step = verdict(Outcome) | traced_force(Outcome) | untraced_force(Outcome) | dismiss

pub Step is Bytes { untraced_force as "force" }

// One of a forced transaction's writes, with the value that it had to replace.
pub data Change { key: Text, before: Value, promised: Value }

// Returns the value that an outcome gives the key.
pub fn Change.after(self, outcome: Outcome) -> read Value {
  if outcome == :commit { @promised } else { @before }
}

// An outcome that an operator chose. A confused coordinator can both confirm and contradict it.
pub data Forced {
  outcome: Outcome,
  changes: List<Change>,
  is_confirmed: Bool = false,
  is_contradicted: Bool = false,
}

pub fn Forced.has_heard(self, verdict: Outcome) -> Bool {
  if verdict == @outcome { @is_confirmed } else { @is_contradicted }
}

// What one of its own keys should have been.
pub spec fn Forced.due(self, key: Str) -> Value? { due_in(@changes, @outcome, key) }

pub spec fn due_in(changes: [Change], outcome: Outcome, key: Str) -> Value? {
  claim (result is none) == every change in changes { change.key != key }
  claim if result is some(value) {
    any change in changes {
      change.key == key
        and value == if outcome == :commit { change.before } else { change.promised }
    }
  }

  last = changes.last() else return none
  if last.key != key { return due_in(changes[..changes.size - 1], outcome, key) }
  if outcome == :commit { last.before } else { last.promised }
}

// Counts the verdicts that would still be news, and the dismissal.
fn Forced.steps_left(self) -> Int { Int(not @is_confirmed) + Int(not @is_contradicted) + 1 }

// An exposure has cases of its own. A new field would make the records that earlier releases saved
// larger, and a full log couldn't then be carried through a checkpoint.
pub type Record =
  | committed(Writes)
  | prepared(id: Text, Work)
  | settled(id: Text, Step)
  | blocked(ids: List<Text>)             // a request began to wait for these promises
  | inherited(id: Text, requests: Size)  // these were waiting when it was prepared
  | exposed_commit(Writes, session: Text, to: Serials)
  | exposed_prepare(id: Text, Work, to: Serials)
  | repaired(id: Text)  // its writes follow from the ledger, so they needn't fit in the log

pub Record is Bytes { is_saved = true }

pub fn Record.of_commit(take writes: Writes, session: Str, take exposed_to: Serials) -> Record {
  if exposed_to.is_empty() {
    :committed(writes)
  } else {
    :exposed_commit(writes, session, exposed_to)
  }
}

pub fn Record.of_prepare(id: Str, take work: Work, take exposed_to: Serials) -> Record {
  if exposed_to.is_empty() { :prepared(id, work) } else { :exposed_prepare(id, work, exposed_to) }
}

// What a checkpoint saves outside the log. Promises stay in the log, but their exposures don't.
pub data Snapshot {
  values: Map<Text, Text> = Map(),
  forced: Map<Text, Forced> = Map(),
  blocked: Map<Text, Int> = Map(),
  traces: Traces = Traces.new(),
}

pub Snapshot is Bytes { is_saved = true }

pub type Ledger {
  pub readonly values: Map<Text, Text>,
  pub readonly promises: Map<Text, Work> = Map(),  // the undecided transactions, by id
  pub readonly forced: Map<Text, Forced>,
  pub readonly blocked: Map<Text, Int>,  // how many requests have had to wait for each promise
  pub readonly reserved: Int,            // the log space that all the steps still to come may need
  pub readonly traces: Traces,
}
  claim every id, _ in @promises { not @forced.has(id) }
  // Each promise has room for four steps: a force, a verdict each way and a dismissal. Each forced
  // outcome has room for those that are left.
  claim @reserved
    == @promises.keys().sum(id => 4 * exact_step_space(id))
      + @forced.entry_list().sum(each => exact_steps_left(each.value) * exact_step_space(each.key))

// The claims check `step_space` against this, so it's written apart on purpose, in plain numbers.
// The 34 bytes are a frame's header (16), three cases (3 each) and the id's size (up to 9).
pub spec fn exact_step_space(id: Str) -> Int { 34 + id.size }

// They check `Forced.steps_left` against this, in the same way. The steps are the dismissal, and
// one for each of the two verdicts that hasn't been heard.
pub spec fn exact_steps_left(entry: Forced) -> Int {
  if entry.is_confirmed and entry.is_contradicted {
    1
  } else if entry.is_confirmed or entry.is_contradicted {
    2
  } else {
    3
  }
}

// Only its verdict or a forced outcome ends a promise, and nothing changes one.
pub spec fn promises_follow(before: Ledger, record: Record, after: Ledger) -> Bool {
  every id: Text {
    match record {
      :prepared(named, work) | :exposed_prepare(named, work, _) if named == id =>
        identical(after.promises.get(id), some(work))
      :settled(named, :verdict(_) | :traced_force(_) | :untraced_force(_)) if named == id =>
        not after.promises.has(id)
      else => identical(after.promises.get(id), before.promises.get(id))
    }
  }
}

// Whether these are a promise's writes, each once and with the value that it would replace.
pub spec fn lists_writes(changes: [Change], before: Ledger, id: Str) -> Bool {
  opaque
  before.promises.get(id) is some(work)
    and changes.size == work.writes.size
    and every change: Change {
      changes.has(change)
        == (work.writes.get(change.key) == change.promised
          and before.value_of(change.key) == change.before)
    }
}

// A key that the promise wrote should have had what the other outcome would have left.
pub proof fn due_is_listed(entry: Forced, before: Ledger, id: Str, key: Text) {
  require lists_writes(entry.changes, before, id) and before.promises.has(id)
  claim entry.due(key) == match before.promises[id].writes.get(key) {
    some(promised) => some(if entry.outcome == :commit { before.value_of(key) } else { promised })
    none => none
  }

  if before.promises[id].writes.get(key) is some(promised) {
    prove entry.changes.has(Change { key, before: before.value_of(key), promised })
  }
}

// A forced outcome goes on record, and stays there with its damage until it's dismissed.
pub spec fn forced_follow(before: Ledger, record: Record, after: Ledger) -> Bool {
  is_recorded = if record is :settled(id, :traced_force(outcome) | :untraced_force(outcome)) {
    after.forced.get(id) is some(added)
      and added.outcome == outcome
      and lists_writes(added.changes, before, id)
      and not added.is_confirmed
      and not added.is_contradicted
  } else {
    true
  }

  is_recorded and every id, entry in before.forced {
    (record is :settled(named, :dismiss) and named == id)
      or (after.forced.get(id) is some(kept)
        and kept.outcome == entry.outcome
        and kept.changes == entry.changes
        and kept.is_contradicted == (entry.is_contradicted or contradicts(record, id, entry)))
  }
}

spec fn contradicts(record: Record, id: Str, entry: Forced) -> Bool {
  record is :settled(named, :verdict(verdict)) and named == id and verdict != entry.outcome
}

// A commit or a repair makes all of its writes, and nothing else changes a value.
pub spec fn values_follow(before: Ledger, record: Record, after: Ledger) -> Bool {
  every key: Text {
    after.value_of(key) == (written(before, record, key) else before.value_of(key))
  }
}

// What a record writes to a key, if anything.
pub spec fn written(before: Ledger, record: Record, key: Str) -> Value? {
  match record {
    :committed(writes) | :exposed_commit(writes, _, _) => writes.get(key)
    :settled(id, :verdict(:commit) | :traced_force(:commit) | :untraced_force(:commit))
      if before.promises.has(id) => before.promises[id].writes.get(key)
    :repaired(id) => restored(before, id, key)
    else => none
  }
}

// A repair writes just the suspect keys that nothing has written since the force.
pub spec fn restored(before: Ledger, id: Str, key: Str) -> Value? {
  entry = before.forced.get(id) else return none
  serial = before.traces.serials.get(id) else return none
  if before.traces.suspect.has(key, serial) and before.traces.untouched.has(key, serial) {
    entry.due(key)
  } else {
    none
  }
}

// Whether the transaction whose writes a record makes was exposed to an outcome.
pub spec fn is_exposed(before: Ledger, record: Record, serial: Serial) -> Bool {
  match record {
    :exposed_commit(_, _, to) => to.has(serial)
    :settled(id, _) => before.traces.exposed.has(id, serial)
    else => false
  }
}

// If a record is the force that starts this trace, what its promise would write to a key.
pub spec fn forced_write(before: Ledger, record: Record, key: Str, serial: Serial) -> Value? {
  :settled(id, :traced_force(_)) = record else return none
  work = before.promises.get(id) else return none
  if serial == before.traces.last_serial + 1 { work.writes.get(key) } else { none }
}

pub spec fn ends_trace(before: Ledger, record: Record, serial: Serial) -> Bool {
  record is :settled(id, :dismiss) and before.traces.serials.get(id) == serial
}

// An outcome has the same serial from its force until its dismissal.
pub spec fn serials_follow(before: Ledger, record: Record, after: Ledger) -> Bool {
  after.traces.last_serial
      == before.traces.last_serial + Int(record is :settled(_, :traced_force(_)))
    and every id: Text {
      after.traces.serials.get(id) == match record {
        :settled(named, :traced_force(_)) if named == id => some(after.traces.last_serial)
        :settled(named, :dismiss) if named == id => none
        else => before.traces.serials.get(id)
      }
    }
}

// A key is suspect if the force left it wrong, or else if its last writer was exposed.
pub spec fn suspects_follow(before: Ledger, record: Record, after: Ledger) -> Bool {
  every key: Text, serial: Serial {
    after.traces.suspect.has(key, serial)
      == if ends_trace(before, record, serial) {
        false
      } else if forced_write(before, record, key, serial) is some(value)
          and value != before.value_of(key) {
            true
          } else if written(before, record, key) is not none {
            is_exposed(before, record, serial)
          } else {
            before.traces.suspect.has(key, serial)
          }
  }
}

// An outcome's own key is untouched from the force until the next write, whoever makes that.
pub spec fn untouched_follow(before: Ledger, record: Record, after: Ledger) -> Bool {
  every key: Text, serial: Serial {
    after.traces.untouched.has(key, serial)
      == (forced_write(before, record, key, serial) is not none
        or (before.traces.untouched.has(key, serial)
          and written(before, record, key) is none
          and not ends_trace(before, record, serial)))
  }
}

// A promise keeps the exposure that it was prepared with, until it's decided.
pub spec fn exposures_follow(before: Ledger, record: Record, after: Ledger) -> Bool {
  every id: Text, serial: Serial {
    was = before.traces.exposed.has(id, serial)
    after.traces.exposed.has(id, serial) == match record {
      :exposed_prepare(named, _, to) if named == id => was or to.has(serial)
      :settled(named, _) if named == id and before.promises.has(id) => false
      else => was and not ends_trace(before, record, serial)
    }
  }
}

pub spec fn traces_follow(before: Ledger, record: Record, after: Ledger) -> Bool {
  serials_follow(before, record, after)
    and suspects_follow(before, record, after)
    and untouched_follow(before, record, after)
    and exposures_follow(before, record, after)
}

// Nothing else goes on record as forced, and only a verdict that agrees confirms an entry.
spec fn only_forces_add(before: Ledger, record: Record, after: Ledger) -> Bool {
  every id: Text {
    match record {
      :settled(named, :traced_force(_) | :untraced_force(_)) if named == id => true
      :settled(named, :dismiss) if named == id => not after.forced.has(id)
      :settled(named, :verdict(verdict)) if named == id and before.forced.get(id) is some(entry) =>
        after.forced.get(id) is some(kept)
          and kept.is_confirmed == (entry.is_confirmed or verdict == entry.outcome)
      else => identical(after.forced.get(id), before.forced.get(id))
    }
  }
}

// A promise's count of blocked requests only goes up, until it's decided.
spec fn counts_follow(before: Ledger, record: Record, after: Ledger) -> Bool {
  every id: Text {
    after.requests_blocked_by(id) == match record {
      :blocked(ids) => min(before.requests_blocked_by(id) + ids.count_of(id), Int.max_value())
      :inherited(named, requests) if named == id =>
        min(before.requests_blocked_by(id) + requests, Int.max_value())
      :settled(named, :verdict(_) | :traced_force(_) | :untraced_force(_))
        if named == id and before.promises.has(id) => 0
      else => before.requests_blocked_by(id)
    }
  }
}

// All that a record does.
pub spec fn follows(before: Ledger, record: Record, after: Ledger) -> Bool {
  promises_follow(before, record, after)
    and values_follow(before, record, after)
    and forced_follow(before, record, after)
    and only_forces_add(before, record, after)
    and counts_follow(before, record, after)
    and traces_follow(before, record, after)
}

// Whatever else is forced, repaired or dismissed, a trace misses no key whose last writer was
// exposed to it, and a key that has been written since the force is never restored.
pub proof fn trace_goes_on(before: Ledger, record: Record, after: Ledger, id: Text, key: Text) {
  require before.accepts(record) and follows(before, record, after)
  require before.forced.has(id)
    and before.traces.serials.has(id)
    and record != :settled(id, :dismiss)

  spec serial = before.traces.serials[id]
  spec is_written = written(before, record, key) is not none
  claim after.traces.serials.get(id) == serial
  claim after.traces.is_suspect(key, id)
    == if is_written {
      is_exposed(before, record, serial)
    } else {
      before.traces.is_suspect(key, id)
    }

  claim if is_written or not before.traces.untouched.has(key, serial) {
    not after.traces.untouched.has(key, serial) and restored(after, id, key) is none
  }
}

// Returns the most log space that a step's record can take. Beside the id, it has three cases of 3
// bytes each, and up to 9 bytes for the id's size.
pub fn step_space(id: Str) -> Int { frames.header_size + 18 + id.size }

// Returns the log space that a prepare sets aside. That's enough for the longest way to finish: a
// forced outcome, a verdict each way, and a dismissal.
pub fn reservation(id: Str) -> Int { 4 * step_space(id) }

pub fn Ledger.restore(take snapshot: Snapshot) -> Ledger {
  Snapshot { values, forced, blocked, traces } = take snapshot
  var reserved = 0
  for id, entry in forced { reserved += entry.steps_left() * step_space(id) }
  Ledger { values, forced, blocked, reserved, traces }
}

pub fn Ledger.snapshot(self) -> Snapshot {
  Snapshot { values: @values, forced: @forced, blocked: @blocked, traces: @traces }
}

pub fn Ledger.value_of(self, key: Str) -> Value {
  if @values.get(key) is some(text) { :present(text) } else { :absent }
}

pub fn Ledger.requests_blocked_by(self, id: Str) -> Int { @blocked.get(id) else 0 }

pub fn Ledger.knows(self, id: Str) -> Bool { @promises.has(id) or @forced.has(id) }

// Returns the writes that would repair a forced outcome, in key order.
pub fn Ledger.repairs(self, id: Str) -> Writes {
  require @forced.has(id)
  claim every key: Text { result.get(key) == restored(self, id, key) }

  entry = @forced[id]
  var writes: Writes = Map()
  for done, change in entry.changes {
    invariant every key: Text {
      writes.get(key)
        == if @traces.is_restorable(key, id) {
          due_in(entry.changes[..done], entry.outcome, key)
        } else {
          none
        }
    }

    if @traces.is_restorable(change.key, id) {
      writes[change.key] = change.after(entry.outcome.opposite())
    }
  }

  writes
}

// Returns whether the record makes sense as the next one.
pub fn Ledger.accepts(self, record: Record) -> Bool {
  match record {
    :committed(_) | :exposed_commit(_, _, _) => true
    :prepared(id, _) | :exposed_prepare(id, _, _) => not @knows(id)
    :settled(id, :verdict(verdict)) => {
      if @forced.get(id) is some(entry) { not entry.has_heard(verdict) } else { @promises.has(id) }
    }
    :settled(id, :traced_force(_) | :untraced_force(_)) => @promises.has(id)
    :settled(id, :dismiss) | :repaired(id) => @forced.has(id)
    :blocked(ids) => ids.all(id => @promises.has(id))
    :inherited(id, _) => @promises.has(id)
  }
}

pub fn Ledger.apply(edit self, record: Record) {
  proved require @accepts(record)

  claim promises_follow(old self, record, self)
  claim values_follow(old self, record, self)
  claim forced_follow(old self, record, self)
  claim only_forces_add(old self, record, self)
  claim counts_follow(old self, record, self)
  claim serials_follow(old self, record, self)
  claim suspects_follow(old self, record, self)
  claim untouched_follow(old self, record, self)
  claim exposures_follow(old self, record, self)
  claim record is :settled(_, _) or identical(@forced, old @forced)

  // Each step gives back at least the space that its record can take.
  claim match record {
    :prepared(id, _) | :exposed_prepare(id, _, _) => @reserved == old @reserved + reservation(id)
    :settled(id, _) => 0 <= @reserved <= old @reserved - step_space(id)
    :committed(_) | :exposed_commit(_, _, _) | :blocked(_) | :inherited(_, _) | :repaired(_) =>
      @reserved == old @reserved
  }

  match record {
    :committed(writes) => @write(writes, none)
    :exposed_commit(writes, session, to) => @write(writes, Exposure { of: :session(session), to })
    :prepared(id, work) | :exposed_prepare(id, work, _) => {
      @promises[id] = work
      @reserved += reservation(id)
      if record is :exposed_prepare(_, _, to) { @traces.note_promise(id, to) }
    }
    :settled(id, :verdict(verdict)) => if edit @forced.get(id) is some(entry) {
      if verdict == entry.outcome {
        entry.is_confirmed = true
      } else {
        entry.is_contradicted = true
      }

      @reserved -= step_space(id)
    } else {
      @decide(id, verdict)
    }
    :settled(id, :traced_force(outcome) | :untraced_force(outcome)) => {
      entry = Forced { outcome, changes: @changes_by(id) }
      is_traced = record is :settled(_, :traced_force(_))
      if is_traced { @traces.entangle(id, @promises[id].held) }
      @decide(id, outcome)
      if is_traced { @traces.start(id, entry.changes) }
      @reserved += entry.steps_left() * step_space(id)
      @forced[id] = entry
    }
    :settled(id, :dismiss) => {
      @reserved -= @forced[id].steps_left() * step_space(id)
      @forced.swap_remove(id)
      @traces.dismiss(id)
    }
    :blocked(ids) => count_each(edit @blocked, ids)
    :inherited(id, requests) => @blocked[id] = @requests_blocked_by(id).saturating_add(requests)
    :repaired(id) => {
      writes = @repairs(id)
      @write(writes, none)
      @traces.note_repair(id, writes)
    }
  }
}

fn Ledger.changes_by(self, id: Str) -> List<Change> {
  require @promises.has(id)
  claim lists_writes(result, self, id)

  writes = @promises[id].writes
  changes = writes.map((key, promised) => Change { key, before: @value_of(key), promised })
  changes.sorted_by(change => change.key[..])
}

fn Ledger.decide(edit self, id: Str, outcome: Outcome) {
  work = @promises.swap_remove(id) else panic("only a promise is decided")
  @reserved -= reservation(id)
  @blocked.swap_remove(id)
  exposure = @traces.end_promise(id)
  if outcome == :commit { @write(work.writes, exposure) }
}

fn Ledger.write(edit self, writes: Writes, exposure: Exposure?) {
  write_all(edit @values, writes)
  @traces.note_writes(writes, exposure)
}

fn write_all(edit values: Map<Text, Text>, writes: Writes) {
  claim every key: Text {
    match writes.get(key) {
      some(:present(text)) => values.get(key) == text
      some(:absent) => not values.has(key)
      none => values.get(key) == (old values).get(key)
    }
  }

  for key, value in writes {
    match value {
      :present(text) => values[key] = text
      :absent => values.swap_remove(key)
    }
  }
}

fn count_each(edit counts: Map<Text, Int>, ids: [Text]) {
  claim every id: Text {
    (counts.get(id) else 0)
      == min(((old counts).get(id) else 0) + ids.count_of(id), Int.max_value())
  }

  for next in ids { counts.increment(next) }
}
