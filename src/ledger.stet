// All that outlasts a restart, and the records that change it. This module uses no ports. Running
// and replaying the log both go through `Ledger.apply`.
import bytes { Bytes }
import ./frames
import ./locks { Held }

pub type Value = present(Text) | absent
pub type Writes = Map<Text, Value>

// What a transaction has done so far. Once it's prepared, this never changes.
pub data Work { held: Held = Map(), writes: Writes = Map() }

pub table Outcome | past: Str {
  commit          | "committed"
  abort           | "aborted"
}

// What can happen to a transaction after it has been prepared.
pub type Step = verdict(Outcome)

pub type Record = committed(Writes) | prepared(id: Text, Work) | settled(id: Text, Step)
pub Record is Bytes { is_saved = true }

// What a checkpoint saves outside the log. Promises stay in the log.
pub data Snapshot { values: Map<Text, Text> = Map() }
pub Snapshot is Bytes { is_saved = true }

pub type Ledger {
  pub readonly values: Map<Text, Text>,
  pub readonly promises: Map<Text, Work> = Map(),  // the undecided transactions, by id
  pub readonly reserved: Int = 0,  // the log space that all the steps still to come may need
}

// Returns the most log space that a step's record can take. Beside the id, it has three cases of 3
// bytes each, and up to 9 bytes for the id's size.
pub fn step_space(id: Str) -> Int { frames.header_size + 18 + id.size }

// Returns the log space that a prepare sets aside.
pub fn reservation(id: Str) -> Int { step_space(id) }

pub fn Ledger.restore(take snapshot: Snapshot) -> Ledger { Ledger { values: take snapshot.values } }

pub fn Ledger.snapshot(self) -> Snapshot { Snapshot { values: @values } }

pub fn Ledger.value_of(self, key: Str) -> Value {
  if @values.get(key) is some(text) { :present(text) } else { :absent }
}

pub fn Ledger.knows(self, id: Str) -> Bool { @promises.has(id) }

// Returns whether the record makes sense as the next one.
pub fn Ledger.accepts(self, record: Record) -> Bool {
  match record {
    :committed(_) => true
    :prepared(id, _) => not @knows(id)
    :settled(id, :verdict(_)) => @promises.has(id)
  }
}

pub fn Ledger.apply(edit self, record: Record) {
  require @accepts(record)

  match record {
    :committed(writes) => write_all(edit @values, writes)
    :prepared(id, work) => {
      @promises[id] = work
      @reserved += reservation(id)
    }
    :settled(id, :verdict(outcome)) => @decide(id, outcome)
  }
}

fn Ledger.decide(edit self, id: Str, outcome: Outcome) {
  work = @promises.swap_remove(id) else panic("only a promise is decided")
  @reserved -= reservation(id)
  if outcome == :commit { write_all(edit @values, work.writes) }
}

fn write_all(edit values: Map<Text, Text>, writes: Writes) {
  for key, value in writes {
    match value {
      :present(text) => values[key] = text
      :absent => values.swap_remove(key)
    }
  }
}
