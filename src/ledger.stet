// All that outlasts a restart, and the records that change it. This module uses no ports. Running
// and replaying the log both go through `Ledger.apply`.
import bytes { Bytes }

pub type Value = present(Text) | absent
pub type Writes = Map<Text, Value>

pub type Record = committed(Writes)
pub Record is Bytes { is_saved = true }

// What a checkpoint saves outside the log.
pub data Snapshot { values: Map<Text, Text> = Map() }
pub Snapshot is Bytes { is_saved = true }

pub type Ledger { pub readonly values: Map<Text, Text> }

pub fn Ledger.restore(take snapshot: Snapshot) -> Ledger { Ledger { values: take snapshot.values } }

pub fn Ledger.snapshot(self) -> Snapshot { Snapshot { values: @values } }

pub fn Ledger.value_of(self, key: Str) -> Value {
  if @values.get(key) is some(text) { :present(text) } else { :absent }
}

pub fn Ledger.apply(edit self, record: Record) {
  match record {
    :committed(writes) => write_all(edit @values, writes)
  }
}

fn write_all(edit values: Map<Text, Text>, writes: Writes) {
  for key, value in writes {
    match value {
      :present(text) => values[key] = text
      :absent => values.swap_remove(key)
    }
  }
}
