// Rebuilds a ledger from what its file holds.
import bytes { Anywhere, Bytes }
import ./history
import ./ledger { Ledger, Record, Snapshot }
import ./log_file { Contents, Damaged, Payload }

// What a file's bytes stand for.
pub spec data Past { snapshot: Snapshot, records: List<Record> }

pub spec fn reads_as<T: Bytes<Anywhere> + Equal>(saved: [u8], value: T) -> Bool {
  saved.size <= Size.max_items() and if bytes.try_decode<T>(saved) returns found { found == value }
}

pub spec fn is_saved(snapshot: [u8], payloads: [Payload], past: Past, state: Ledger) -> Bool {
  opaque
  reads_as(snapshot, past.snapshot)
    and payloads.size == past.records.size
    and (every i in 0..payloads.size { reads_as(payloads[i], past.records[i]) })
    and history.is_sound(past.snapshot, past.records)
    and history.leads_to(past.snapshot, past.records, state)
}

pub fn replay(contents: Contents) -> (Ledger, ProofOnly<Past>) {
  claim if succeeds {
    is_saved(contents.snapshot, contents.records, result.1, result.0)
  }

  claim every past: Past, state: Ledger {
    if is_saved(contents.snapshot, contents.records, past, state) {
      succeeds and history.are_alike(state, result.0)
    }
  }

  unreadable = Damaged { problem: "it holds something that this version can't read" }
  snapshot = bytes.try_decode<Snapshot>(contents.snapshot) else fail unreadable
  spec first = snapshot
  spec var records = List<Record>()
  var ledger = Ledger.restore(snapshot)
  prove every past: Past, state: Ledger {
    if is_saved(contents.snapshot, contents.records, past, state) {
      history.leads_to(past.snapshot, [], ledger)
    }
  } by {
    history.starts_from(past.snapshot, first, ledger)
  }

  for at, payload in contents.records {
    invariant is_saved(
      contents.snapshot,
      contents.records[..at],
      Past { snapshot: first, records },
      ledger,
    )
    invariant every past: Past, state: Ledger {
      if is_saved(contents.snapshot, contents.records, past, state) {
        history.leads_to(past.snapshot, past.records[..at], ledger)
      }
    }

    record = bytes.try_decode<Record>(payload) else fail unreadable
    prove every past: Past, state: Ledger {
      if is_saved(contents.snapshot, contents.records, past, state) { ledger.accepts(record) }
    } by {
      history.is_accepted(past.snapshot, past.records, at, ledger, record)
    }

    if not ledger.accepts(record) {
      fail Damaged { problem: "its records contradict each other" }
    }

    spec before = ledger
    ledger.apply(record)
    proof still_saved(
      contents.snapshot,
      contents.records[..at],
      Past { snapshot: first, records },
      before,
      payload,
      record,
      ledger,
    )
    prove every past: Past, state: Ledger {
      if is_saved(contents.snapshot, contents.records, past, state) {
        history.leads_to(past.snapshot, past.records[..at + 1], ledger)
      }
    } by {
      history.one_more(past.snapshot, past.records[..at], past.records[at], before, record, ledger)
    }

    spec records = records + [record]
  }

  prove every past: Past, state: Ledger {
    if is_saved(contents.snapshot, contents.records, past, state) {
      history.are_alike(state, ledger)
    }
  } by {
    history.leads_to_one(past.snapshot, past.records, state, ledger)
  }

  (ledger, proof_only(Past { snapshot: first, records }))
}

// Fails unless the contents lead to this ledger.
pub fn confirm(contents: Contents, state: Ledger) -> ProofOnly<Past> {
  claim if succeeds { is_saved(contents.snapshot, contents.records, result, state) }

  (saved, past) = replay(contents)
  if saved != state {
    fail Damaged { problem: "it no longer holds what was saved" }
  }

  proof history.leads_to_equal(past.snapshot, past.records, saved, state)
  past
}

pub spec fn Past.then(self, record: Record) -> Past {
  Past { snapshot: @snapshot, records: @records + [record] }
}

pub proof fn still_saved(
  snapshot: [u8],
  payloads: [Payload],
  past: Past,
  before: Ledger,
  payload: Payload,
  record: Record,
  after: Ledger,
) {
  require is_saved(snapshot, payloads, past, before) and reads_as(payload, record)
  require before.accepts(record) and ledger.follows(before, record, after)
  claim is_saved(snapshot, payloads + [payload], past.then(record), after)

  history.one_more(past.snapshot, past.records, record, before, record, after)
  history.stays_sound(past.snapshot, past.records, record, before, record)
}
