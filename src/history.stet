// What a snapshot and the records after it mean, and the proof that they settle what's in a ledger.
// Nothing here runs. Each question about the ledger is answered by looking back through the
// records.
import ./ledger {
  Change, Forced, Ledger, Outcome, Record, Snapshot, Value, Work, exact_step_space,
  exact_steps_left,
}
import ./marks
import ./serials { Serial }
import ./traces { Traces }

spec data Standing { outcome: Outcome, is_confirmed: Bool, is_contradicted: Bool }

spec fn standing_of(entry: Forced?) -> Standing? {
  found = entry else return none
  Standing {
    outcome: found.outcome,
    is_confirmed: found.is_confirmed,
    is_contradicted: found.is_contradicted,
  }
}

spec fn promise_after(records: [Record], id: Text) -> Work? {
  last = records.last() else return none
  match last {
    :prepared(named, work) | :exposed_prepare(named, work, _) if named == id => work
    :settled(named, :verdict(_) | :traced_force(_) | :untraced_force(_)) if named == id => none
    else => promise_after(records[..records.size - 1], id)
  }
}

spec fn value_after(snapshot: Snapshot, records: [Record], key: Text) -> Value {
  decreases (records.size, 0)

  last = records.last() else {
    return if snapshot.values.get(key) is some(text) { :present(text) } else { :absent }
  }

  earlier = records[..records.size - 1]
  written_by(snapshot, earlier, last, key) else value_after(snapshot, earlier, key)
}

// What a record writes to a key, if it comes after these.
spec fn written_by(snapshot: Snapshot, records: [Record], record: Record, key: Text) -> Value? {
  decreases (records.size, 1)

  match record {
    :committed(writes) | :exposed_commit(writes, _, _) => writes.get(key)
    :settled(id, :verdict(:commit) | :traced_force(:commit) | :untraced_force(:commit))
      if promise_after(records, id) is some(work) => work.writes.get(key)
    :repaired(id)
      if serial_after(snapshot, records, id) is some(serial)
        and is_suspect_after(snapshot, records, key, serial)
        and is_untouched_after(snapshot, records, key, serial) =>
          due_after(snapshot, records, id, key)
    else => none
  }
}

spec fn standing_after(snapshot: Snapshot, records: [Record], id: Text) -> Standing? {
  last = records.last() else return standing_of(snapshot.forced.get(id))
  was = standing_after(snapshot, records[..records.size - 1], id)
  match last {
    :settled(named, :traced_force(outcome) | :untraced_force(outcome)) if named == id => Standing {
      outcome,
      is_confirmed: false,
      is_contradicted: false,
    }
    :settled(named, :verdict(verdict)) if named == id and was is some(entry) => Standing {
      outcome: entry.outcome,
      is_confirmed: entry.is_confirmed or verdict == entry.outcome,
      is_contradicted: entry.is_contradicted or verdict != entry.outcome,
    }
    :settled(named, :dismiss) if named == id => none
    else => was
  }
}

// Only for an id that's on record as forced.
spec fn has_change_after(snapshot: Snapshot, records: [Record], id: Text, change: Change) -> Bool {
  last =
    records.last() else return snapshot.forced.get(id) is some(entry) and entry.changes.has(change)

  earlier = records[..records.size - 1]
  if last is :settled(named, :traced_force(_) | :untraced_force(_)) and named == id {
    promise_after(earlier, id) is some(work)
      and work.writes.get(change.key) == change.promised
      and value_after(snapshot, earlier, change.key) == change.before
  } else {
    has_change_after(snapshot, earlier, id, change)
  }
}

spec fn blocked_after(snapshot: Snapshot, records: [Record], id: Text) -> Int {
  last = records.last() else return snapshot.blocked.get(id) else 0
  earlier = records[..records.size - 1]
  was = blocked_after(snapshot, earlier, id)
  match last {
    :blocked(ids) => min(was + ids.count_of(id), Int.max_value())
    :inherited(named, requests) if named == id => min(was + requests, Int.max_value())
    :settled(named, :verdict(_) | :traced_force(_) | :untraced_force(_))
      if named == id and promise_after(earlier, id) is not none => 0
    else => was
  }
}

// Only for an id that's on record as forced.
spec fn due_after(snapshot: Snapshot, records: [Record], id: Text, key: Text) -> Value? {
  decreases (records.size, 0)

  last = records.last() else {
    return if snapshot.forced.get(id) is some(entry) { entry.due(key) } else { none }
  }

  earlier = records[..records.size - 1]
  if last is :settled(named, :traced_force(outcome) | :untraced_force(outcome)) and named == id {
    work = promise_after(earlier, id) else return none
    promised = work.writes.get(key) else return none
    if outcome == :commit { value_after(snapshot, earlier, key) } else { promised }
  } else {
    due_after(snapshot, earlier, id, key)
  }
}

spec fn last_serial_after(snapshot: Snapshot, records: [Record]) -> Int {
  last = records.last() else return snapshot.traces.last_serial
  last_serial_after(snapshot, records[..records.size - 1])
    + Int(last is :settled(_, :traced_force(_)))
}

spec fn serial_after(snapshot: Snapshot, records: [Record], id: Text) -> Serial? {
  last = records.last() else return snapshot.traces.serials.get(id)
  match last {
    :settled(named, :traced_force(_)) if named == id => {
      serial = last_serial_after(snapshot, records)
      if 0 <= serial <= Size.largest() { serial } else { none }
    }
    :settled(named, :dismiss) if named == id => none
    else => serial_after(snapshot, records[..records.size - 1], id)
  }
}

spec fn ends_trace(snapshot: Snapshot, records: [Record], record: Record, serial: Serial) -> Bool {
  record is :settled(id, :dismiss) and serial_after(snapshot, records, id) == serial
}

spec fn forced_write(
  snapshot: Snapshot,
  records: [Record],
  record: Record,
  key: Text,
  serial: Serial,
) -> Value? {
  :settled(id, :traced_force(_)) = record else return none
  work = promise_after(records, id) else return none
  if serial == last_serial_after(snapshot, records) + 1 { work.writes.get(key) } else { none }
}

spec fn is_exposed_after(snapshot: Snapshot, records: [Record], id: Text, serial: Serial) -> Bool {
  last = records.last() else return snapshot.traces.exposed.has(id, serial)
  earlier = records[..records.size - 1]
  was = is_exposed_after(snapshot, earlier, id, serial)
  match last {
    :exposed_prepare(named, _, to) if named == id => was or to.has(serial)
    :settled(named, _) if named == id and promise_after(earlier, id) is not none => false
    else => was and not ends_trace(snapshot, earlier, last, serial)
  }
}

spec fn is_suspect_after(snapshot: Snapshot, records: [Record], key: Text, serial: Serial) -> Bool {
  decreases (records.size, 0)

  last = records.last() else return snapshot.traces.suspect.has(key, serial)
  earlier = records[..records.size - 1]
  if ends_trace(snapshot, earlier, last, serial) { return false }
  if forced_write(snapshot, earlier, last, key, serial) is some(value)
      and value != value_after(snapshot, earlier, key) {
    return true
  }

  if written_by(snapshot, earlier, last, key) is none {
    return is_suspect_after(snapshot, earlier, key, serial)
  }

  match last {
    :exposed_commit(_, _, to) => to.has(serial)
    :settled(id, _) => is_exposed_after(snapshot, earlier, id, serial)
    else => false
  }
}

spec fn is_untouched_after(
  snapshot: Snapshot,
  records: [Record],
  key: Text,
  serial: Serial,
) -> Bool {
  decreases (records.size, 0)

  last = records.last() else return snapshot.traces.untouched.has(key, serial)
  earlier = records[..records.size - 1]
  forced_write(snapshot, earlier, last, key, serial) is not none
    or (is_untouched_after(snapshot, earlier, key, serial)
      and written_by(snapshot, earlier, last, key) is none
      and not ends_trace(snapshot, earlier, last, serial))
}

spec fn may_follow(snapshot: Snapshot, records: [Record], record: Record) -> Bool {
  match record {
    :committed(_) | :exposed_commit(_, _, _) => true
    :prepared(id, _) | :exposed_prepare(id, _, _) =>
      promise_after(records, id) is none and standing_after(snapshot, records, id) is none
    :settled(id, :verdict(verdict)) => match standing_after(snapshot, records, id) {
      some(entry) => not if verdict == entry.outcome {
        entry.is_confirmed
      } else {
        entry.is_contradicted
      }
      none => promise_after(records, id) is not none
    }
    :settled(id, :traced_force(_) | :untraced_force(_)) => promise_after(records, id) is not none
    :settled(id, :dismiss) | :repaired(id) => standing_after(snapshot, records, id) is not none
    :blocked(ids) => every id in ids { promise_after(records, id) is not none }
    :inherited(id, _) => promise_after(records, id) is not none
  }
}

// Whether each record makes sense after those before it.
pub spec fn is_sound(snapshot: Snapshot, records: [Record]) -> Bool {
  opaque
  every i in 0..records.size { may_follow(snapshot, records[..i], records[i]) }
}

// Whether the snapshot and the records lead to this ledger.
pub spec fn leads_to(snapshot: Snapshot, records: [Record], state: Ledger) -> Bool {
  opaque
  (every key: Text { state.value_of(key) == value_after(snapshot, records, key) })
    and (every id: Text { state.promises.get(id) == promise_after(records, id) })
    and (every id: Text {
      standing_of(state.forced.get(id)) == standing_after(snapshot, records, id)
    })
    and (every id: Text, change: Change {
      if state.forced.get(id) is some(entry) {
        entry.changes.has(change) == has_change_after(snapshot, records, id, change)
      }
    })
    and (every id: Text {
      state.requests_blocked_by(id) == blocked_after(snapshot, records, id)
    })
    and leads_to_dues(snapshot, records, state.forced)
    and leads_to_traces(snapshot, records, state.traces)
}

spec fn leads_to_dues(snapshot: Snapshot, records: [Record], forced: Map<Text, Forced>) -> Bool {
  every id: Text, key: Text {
    if forced.get(id) is some(entry) { entry.due(key) == due_after(snapshot, records, id, key) }
  }
}

spec fn leads_to_traces(snapshot: Snapshot, records: [Record], state: Traces) -> Bool {
  state.last_serial == last_serial_after(snapshot, records)
    and (every id: Text { state.serials.get(id) == serial_after(snapshot, records, id) })
    and (every id: Text, serial: Serial {
      state.exposed.has(id, serial) == is_exposed_after(snapshot, records, id, serial)
    })
    and (every key: Text, serial: Serial {
      state.suspect.has(key, serial) == is_suspect_after(snapshot, records, key, serial)
    })
    and (every key: Text, serial: Serial {
      state.untouched.has(key, serial) == is_untouched_after(snapshot, records, key, serial)
    })
}

// `found` is the copy of `snapshot` that was read back.
pub proof fn starts_from(snapshot: Snapshot, found: Snapshot, state: Ledger) {
  require found == snapshot and leads_to(found, [], state)
  claim leads_to(snapshot, [], state)

  marks.equal_marks(found.traces.suspect, snapshot.traces.suspect)
  marks.equal_marks(found.traces.untouched, snapshot.traces.untouched)
  marks.equal_marks(found.traces.exposed, snapshot.traces.exposed)
}

// `applied` may be the copy of `record` that was read back.
pub proof fn one_more(
  snapshot: Snapshot,
  records: [Record],
  record: Record,
  before: Ledger,
  applied: Record,
  after: Ledger,
) {
  require leads_to(snapshot, records, before)
  require applied == record and before.accepts(applied) and ledger.follows(before, applied, after)
  claim leads_to(snapshot, records + [record], after)

  prove every key: Text {
    ledger.written(before, applied, key) == written_by(snapshot, records, record, key)
  }

  prove leads_to_dues(snapshot, records + [record], after.forced) by {
    prove every id: Text, key: Text {
      if applied is :settled(named, :traced_force(_) | :untraced_force(_))
          and named == id
          and after.forced.get(id) is some(entry) {
        entry.due(key) == due_after(snapshot, records + [record], id, key)
      }
    } by {
      if after.forced.get(id) is some(entry) { ledger.due_is_listed(entry, before, id, key) }
    }
  }

  prove every key: Text, serial: Serial {
    ledger.forced_write(before, applied, key, serial)
      == forced_write(snapshot, records, record, key, serial)
  }

  prove every serial: Serial {
    ledger.ends_trace(before, applied, serial) == ends_trace(snapshot, records, record, serial)
  }

  prove every serial: Serial {
    ledger.is_exposed(before, applied, serial) == match record {
      :exposed_commit(_, _, to) => to.has(serial)
      :settled(id, _) => is_exposed_after(snapshot, records, id, serial)
      else => false
    }
  }

  prove every key: Text, serial: Serial {
    after.traces.suspect.has(key, serial)
      == is_suspect_after(snapshot, records + [record], key, serial)
  }

  prove leads_to_traces(snapshot, records + [record], after.traces)
}

pub proof fn stays_sound(
  snapshot: Snapshot,
  records: [Record],
  record: Record,
  state: Ledger,
  applied: Record,
) {
  require is_sound(snapshot, records) and leads_to(snapshot, records, state)
  require applied == record and state.accepts(applied)
  claim is_sound(snapshot, records + [record])
}

pub proof fn is_accepted(
  snapshot: Snapshot,
  records: [Record],
  at: Int,
  state: Ledger,
  applied: Record,
) {
  require 0 <= at < records.size and applied == records[at]
  require is_sound(snapshot, records) and leads_to(snapshot, records[..at], state)
  claim state.accepts(applied)
}

pub spec fn promises_as_records(promises: [MapEntry<Text, Work>]) -> [Record] {
  promises.map(each => Record.prepared(each.key, each.value))
}

// A checkpoint loses nothing.
pub proof fn checkpoint_is_whole(state: Ledger, snapshot: Snapshot) {
  require identical(snapshot.values, state.values)
  require identical(snapshot.forced, state.forced)
  require identical(snapshot.blocked, state.blocked)
  require identical(snapshot.traces, state.traces)
  claim leads_to(snapshot, promises_as_records(state.promises.entry_list()), state)
  claim is_sound(snapshot, promises_as_records(state.promises.entry_list()))

  spec records = promises_as_records(state.promises.entry_list())
  only_promises(snapshot, records)
  prove every i in 0..=records.size {
    every id: Text {
      promise_after(records[..i], id)
        == if state.promises.position(id) is some(at) and at < i {
          state.promises.get(id)
        } else {
          none
        }
    }
  } by {
    first_promises(state.promises, i)
  }

  prove every i in 0..records.size { may_follow(snapshot, records[..i], records[i]) } by {
    only_promises(snapshot, records[..i])
  }
}

proof fn first_promises(promises: Map<Text, Work>, count: Int) {
  require 0 <= count <= promises.size
  claim every id: Text {
    promise_after(promises_as_records(promises.entry_list())[..count], id)
      == if promises.position(id) is some(at) and at < count { promises.get(id) } else { none }
  }

  if count > 0 { first_promises(promises, count - 1) }
}

proof fn only_promises(snapshot: Snapshot, records: [Record]) {
  require every record in records { record is :prepared(_, _) }
  claim every key: Text {
    value_after(snapshot, records, key) == value_after(snapshot, [], key)
  }

  claim every id: Text {
    standing_after(snapshot, records, id) == standing_after(snapshot, [], id)
  }

  claim every id: Text, change: Change {
    has_change_after(snapshot, records, id, change) == has_change_after(snapshot, [], id, change)
  }

  claim every id: Text {
    blocked_after(snapshot, records, id) == blocked_after(snapshot, [], id)
  }

  claim every id: Text, key: Text {
    due_after(snapshot, records, id, key) == due_after(snapshot, [], id, key)
  }

  claim leads_to_traces(snapshot, records, snapshot.traces)

  if records.size > 0 { only_promises(snapshot, records[..records.size - 1]) }
}

// Two ledgers with the same values, promises, forced outcomes, counts and traces. Order is left
// out, and so is what only words a trace's report or refuses its repair.
pub spec fn are_alike(a: Ledger, b: Ledger) -> Bool {
  opaque
  (every key: Text { a.value_of(key) == b.value_of(key) })
    and (every id: Text { a.promises.get(id) == b.promises.get(id) })
    and (every id: Text {
      standing_of(a.forced.get(id)) == standing_of(b.forced.get(id))
    })
    and (every id: Text, change: Change {
      if a.forced.get(id) is some(entry) and b.forced.get(id) is some(other) {
        entry.changes.has(change) == other.changes.has(change)
      }
    })
    and (every id: Text { a.requests_blocked_by(id) == b.requests_blocked_by(id) })
    and a.reserved == b.reserved
    and (every id: Text { a.traces.serials.get(id) == b.traces.serials.get(id) })
    and every name: Text, serial: Serial {
      a.traces.suspect.has(name, serial) == b.traces.suspect.has(name, serial)
        and a.traces.untouched.has(name, serial) == b.traces.untouched.has(name, serial)
        and a.traces.exposed.has(name, serial) == b.traces.exposed.has(name, serial)
    }
}

pub proof fn leads_to_equal(snapshot: Snapshot, records: [Record], a: Ledger, b: Ledger) {
  require leads_to(snapshot, records, a) and a == b
  claim leads_to(snapshot, records, b)

  marks.equal_marks(a.traces.suspect, b.traces.suspect)
  marks.equal_marks(a.traces.untouched, b.traces.untouched)
  marks.equal_marks(a.traces.exposed, b.traces.exposed)
  prove every id: Text { b.promises.get(id) == promise_after(records, id) } by {
    same_work(a.promises.get(id), b.promises.get(id), promise_after(records, id))
  }
}

proof fn same_work(a: Work?, b: Work?, c: Work?) {
  require a == b and a == c
  claim b == c
}

pub proof fn leads_to_one(snapshot: Snapshot, records: [Record], a: Ledger, b: Ledger) {
  require leads_to(snapshot, records, a) and leads_to(snapshot, records, b)
  claim are_alike(a, b)

  same_reservations(a, b)
}

proof fn same_reservations(a: Ledger, b: Ledger) {
  require every id: Text { a.promises.has(id) == b.promises.has(id) }
  require every id: Text { steps_for(a.forced, id) == steps_for(b.forced, id) }
  claim a.reserved == b.reserved

  same_keys(a.promises, b.promises)
  permutation_sum(a.promises.keys(), b.promises.keys(), id => 4 * exact_step_space(id))
  same_keys(a.forced, b.forced)
  permutation_sum(
    a.forced.keys(),
    b.forced.keys(),
    id => steps_for(a.forced, id) * exact_step_space(id),
  )
  sum_by_keys(a.forced)
  sum_by_keys(b.forced)
}

spec fn steps_for(forced: Map<Text, Forced>, id: Str) -> Int {
  if forced.get(id) is some(entry) { exact_steps_left(entry) } else { 0 }
}

proof fn sum_by_keys(forced: Map<Text, Forced>) {
  claim forced.entry_list().sum(each => exact_steps_left(each.value) * exact_step_space(each.key))
    == forced.keys().sum(id => steps_for(forced, id) * exact_step_space(id))
}

proof fn same_keys<V>(a: Map<Text, V>, b: Map<Text, V>) {
  require every id: Text { a.has(id) == b.has(id) }
  claim is_permutation(a.keys(), b.keys())

  prove every id in a.keys() + b.keys() { a.keys().count_of(id) == b.keys().count_of(id) } by {
    // Each list has the id once if its map does, and otherwise not at all.
    key_is_once(a, id)
    key_is_once(b, id)
  }
}

proof fn key_is_once<V>(map: Map<Text, V>, id: Text) {
  claim map.keys().count_of(id) == if map.has(id) { 1 } else { 0 }
}
