// The answers to `show`, and the wording that they share with other replies.
import json
import ./ledger { Forced, Ledger, Value }
import ./locks { LockTable, Owner }
import ./ranking { Blocker }
import ./replies { Replies }
import ./store { Refusal, Store }
import ./traces { LastWriter }

pub fn refusal_text(refusal: Refusal) -> Text {
  match refusal {
    :no_room(needed, available) => "it needs {needed} bytes of log, and {available} are available"
    :too_small(least) => "the log needs at least {least} bytes, for what's carried and reserved"
    :checkpoint_failed(reason) => "the checkpoint failed ({reason})"
  }
}

// Programs read the replies too, so a number has no separators.
pub fn counted(n: Int, noun: Str) -> Text {
  if n == 1 { "1 {noun}" } else { "{n} {noun}s" }
}

pub fn owners_text(owners: [Owner]) -> Text {
  names = owners.map(owner => match owner {
    :session(name) => name
    :promise(id) => "prepared {id}"
  })

  names.sorted().join(", ")
}

pub fn show_values(ledger: Ledger, edit replies: Replies) {
  replies.say("values: {ledger.values.size}")
  for key in ledger.values.keys().sorted() { replies.say("  {key} = {ledger.values[key]}") }
}

pub fn show_locks(table: LockTable, edit replies: Replies) {
  keys = table.keys().sorted()
  replies.say("locks: {keys.size}")
  for key in keys {
    mode = if table.is_exclusive(key) { "exclusive" } else { "shared" }
    replies.say("  {key}: {mode}, held by {owners_text(table.holders(key))}")
  }
}

pub fn show_space(store: Store, edit replies: Replies) {
  replies.say("space: {store.capacity()} bytes of log")
  replies.say("  {store.carried} carried for undecided transactions")
  replies.say("  {store.ledger.reserved} reserved for finishing")
  replies.say("  {store.available() - store.free()} to be freed by a checkpoint")
  replies.say("  {store.free()} free")
}

pub fn show_undecided(ranked: [Blocker], edit replies: Replies) {
  replies.say("undecided: {ranked.size}")
  for place, blocker in ranked {
    statements = counted(blocker.statements, "statement")
    sessions = counted(blocker.sessions, "session")
    requests = counted(blocker.requests, "request")
    held = counted(blocker.locks, "lock")
    cost = "stalls {statements} in {sessions}, has blocked {requests}, holds {held}"
    replies.say("  {place + 1}. {blocker.id}: {cost}")
  }
}

pub fn forced_text(entry: Forced) -> Text {
  standing = match (entry.is_contradicted, entry.is_confirmed) {
    (true, true) => "both CONTRADICTED and confirmed by verdicts"
    (true, false) => "CONTRADICTED by its verdict"
    (false, true) => "confirmed by its verdict"
    (false, false) => "awaiting its verdict"
  }

  "forced to {entry.outcome.name}, {standing}"
}

// Lists the keys of a forced outcome that was wrong, and those that it has spread to.
pub fn show_damage(id: Str, ledger: Ledger, edit replies: Replies) {
  entry = ledger.forced[id]
  serial = ledger.traces.serial_of(id)
  var pasts = Map<Text, Text>()  // what each key's line has before its value
  for key in ledger.traces.suspect_keys(id) { pasts[key] = "" }
  for change in entry.changes {
    (left, due) = (change.after(entry.outcome), change.after(entry.outcome.opposite()))
    pasts[change.key] = "was left {value_text(left)}, should have been {value_text(due)}, "
  }

  for key in pasts.keys().sorted() {
    end = if serial is some(traced) { ending(ledger.traces.last_writer(key, traced)) } else { "" }
    replies.say("    {key}: {pasts[key]}is now {value_text(ledger.value_of(key))}{end}")
  }

  if serial is none { replies.say("    not traced") }
}

fn ending(writer: LastWriter) -> Text {
  match writer {
    :nobody => ""
    :exposed(owner) => ", tainted by {owners_text([owner])}"
    :repair => ", repaired"
    :other => ", replaced"
  }
}

fn value_text(value: Value) -> Text {
  match value {
    :present(text) => json.quote(text)
    :absent => "absent"
  }
}

pub fn show_forced(ledger: Ledger, edit replies: Replies) {
  replies.say("forced: {ledger.forced.size}")
  for id in ledger.forced.keys().sorted() {
    entry = ledger.forced[id]
    replies.say("  {id}: {forced_text(entry)}")
    if entry.is_contradicted { show_damage(id, ledger, edit replies) }
  }
}
