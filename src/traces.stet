// Follows each forced outcome from its force until its dismissal. The ledger tells this module of
// each record that it applies, so replaying the log rebuilds the traces, and no step needs log
// space for them.
import bytes { Bytes }
import ./ledger { Change, Writes }
import ./locks { Held, Owner }
import ./marks { Marks }
import ./serials { Serial, Serials }

// The outcomes whose suspect keys a transaction has read.
pub data Exposure { of: Owner, to: Serials }

// Who last wrote a key after a force.
pub type LastWriter = nobody | exposed(Owner) | repair | other

// An outcome goes by a serial here. Those are never used again, as ids may be. Each comment below
// says what an outcome's serial is marked on.
pub type Traces {
  pub readonly last_serial: Serial = 0,
  pub readonly serials: Map<Text, Serial> = Map(),
  ids: Map<Serial, Text> = Map(),
  pub readonly suspect: Marks = Marks.new(),    // its suspect keys
  pub readonly untouched: Marks = Marks.new(),  // its own keys that nothing has written since
  repaired: Marks = Marks.new(),                // the keys that its repair was the last to write
  pub readonly exposed: Marks = Marks.new(),    // the promises that are exposed to it
  met: Marks = Marks.new(),                     // the later outcomes that are entangled with it

  // The last writer of each suspect key, if that was exposed.
  writers: Map<Text, Owner> = Map(),
}
  // No two outcomes share a serial, and the next one is unused.
  claim every id, serial in @serials { @ids.get(serial) == id and serial <= @last_serial }

pub Traces is Bytes

pub fn Traces.new() -> Traces { Traces {} }

// Returns none unless the outcome is on record and traced.
pub fn Traces.serial_of(self, id: Str) -> Serial? { @serials.get(id) }

pub spec fn Traces.is_suspect(self, key: Str, id: Str) -> Bool {
  @serials.get(id) is some(serial) and @suspect.has(key, serial)
}

pub fn Traces.suspect_keys(self, id: Str) -> List<Text> {
  claim every key: Text { result.has(key) == @is_suspect(key, id) }

  @suspect.names_with(@serials.get(id) else return [])
}

pub fn Traces.last_writer(self, key: Str, serial: Serial) -> LastWriter {
  if @untouched.has(key, serial) { return :nobody }
  if @repaired.has(key, serial) { return :repair }
  if @suspect.has(key, serial) { :exposed(@writers[key]) } else { :other }
}

pub fn Traces.is_restorable(self, key: Str, id: Str) -> Bool {
  @serials.get(id) is some(serial) and @suspect.has(key, serial) and @untouched.has(key, serial)
}

// Returns the first by id of the outcomes on record that this one is entangled with.
pub fn Traces.first_entangled(self, id: Str) -> Text? {
  var others = @met.names_with(try @serials.get(id))
  others.append(@met.on(id).list().map(serial => @ids[serial]))
  others.min()
}

// Notes the locks of a promise that's being forced, before any of its writes.
pub fn Traces.entangle(edit self, id: Str, held: Held) {
  for key, _ in held { @met.add_all(id, @suspect.on(key)) }
}

// Starts a trace, once any writes of the forced outcome have been noted.
pub fn Traces.start(edit self, id: Str, changes: [Change]) {
  claim @last_serial == old @last_serial + 1
  claim every other: Text {
    @serials.get(other) == if other == id { some(@last_serial) } else { (old @serials).get(other) }
  }

  claim every key: Text, serial: Serial {
    @untouched.has(key, serial)
      == ((old @untouched).has(key, serial)
        or (serial == @last_serial and changes.any(change => change.key == key)))
  }

  claim every key: Text, serial: Serial {
    @suspect.has(key, serial)
      == ((old @suspect).has(key, serial)
        or (serial == @last_serial
          and changes.any(change => change.key == key and change.before != change.promised)))
  }

  @last_serial += 1
  @serials[id] = @last_serial
  @ids[@last_serial] = id
  for change in changes {
    @untouched.add(change.key, @last_serial)
    if change.before != change.promised { @suspect.add(change.key, @last_serial) }
  }
}

pub fn Traces.note_promise(edit self, id: Str, exposed_to: Serials) {
  @exposed.add_all(id, exposed_to)
}

// Returns what a promise that has been decided was exposed to.
pub fn Traces.end_promise(edit self, id: Str) -> Exposure {
  Exposure { of: :promise(id), to: @exposed.clear(id) }
}

pub fn Traces.note_writes(edit self, writes: Writes, exposure: Exposure?) {
  claim every key: Text, serial: Serial {
    @untouched.has(key, serial) == ((old @untouched).has(key, serial) and not writes.has(key))
  }

  claim every key: Text, serial: Serial {
    @suspect.has(key, serial)
      == if writes.has(key) {
        exposure is some(found) and found.to.has(serial)
      } else {
        (old @suspect).has(key, serial)
      }
  }

  for key, _ in writes {
    invariant every at: Text, serial: Serial {
      @untouched.has(at, serial)
        == ((old @untouched).has(at, serial) and not (writes.has(at) and not _rest.has(at)))
    }

    invariant every at: Text, serial: Serial {
      @suspect.has(at, serial)
        == if writes.has(at) and not _rest.has(at) {
          exposure is some(found) and found.to.has(serial)
        } else {
          (old @suspect).has(at, serial)
        }
    }

    @untouched.clear(key)
    @repaired.clear(key)
    @suspect.clear(key)
    if exposure is some(Exposure { of: writer, to: outcomes }) and not outcomes.is_empty() {
      @suspect.add_all(key, outcomes)
      @writers[key] = writer
    } else {
      @writers.swap_remove(key)
    }
  }
}

// Says whose the writes were, once they've been noted.
pub fn Traces.note_repair(edit self, id: Str, writes: Writes) {
  for key, _ in writes { @repaired.add(key, @serials[id]) }
}

pub fn Traces.dismiss(edit self, id: Str) {
  claim every other: Text {
    @serials.get(other) == if other == id { none } else { (old @serials).get(other) }
  }

  claim every name: Text, mark: Serial {
    is_kept = (old @serials).get(id) != mark
    @suspect.has(name, mark) == ((old @suspect).has(name, mark) and is_kept)
      and @untouched.has(name, mark) == ((old @untouched).has(name, mark) and is_kept)
      and @exposed.has(name, mark) == ((old @exposed).has(name, mark) and is_kept)
  }

  serial = @serials.swap_remove(id) else return
  @ids.swap_remove(serial)
  @met.clear(id)
  @met.forget(serial)
  @untouched.forget(serial)
  @repaired.forget(serial)
  @exposed.forget(serial)

  // A key that's no longer suspect needs no writer, which would stay in every snapshot.
  for key in @suspect.forget(serial) { @writers.swap_remove(key) }
}
