// Follows each forced outcome from its force until its dismissal. The ledger tells this module of
// each record that it applies, so replaying the log rebuilds the traces, and no step needs log
// space for them.
import bytes { Bytes }
import ./ledger { Change, Writes }
import ./marks { Marks }
import ./serials { Serial }

// Who last wrote a key after a force.
pub type LastWriter = nobody | other

// An outcome goes by a serial here. Those are never used again, as ids may be.
pub type Traces {
  last_serial: Serial = 0,
  serials: Map<Text, Serial> = Map(),  // by id
  untouched: Marks = Marks.new(),      // each outcome's own keys that nothing has written since
}

pub Traces is Bytes

pub fn Traces.new() -> Traces { Traces {} }

pub fn Traces.is_traced(self, id: Str) -> Bool { @serials.has(id) }

pub fn Traces.last_writer(self, id: Str, key: Str) -> LastWriter {
  require @is_traced(id)

  if @untouched.has(key, @serials[id]) { :nobody } else { :other }
}

// Starts a trace, once any writes of the forced outcome have been noted.
pub fn Traces.start(edit self, id: Str, changes: [Change]) {
  @last_serial += 1
  @serials[id] = @last_serial
  for change in changes { @untouched.add(change.key, @last_serial) }
}

pub fn Traces.note_writes(edit self, writes: Writes) {
  for key, _ in writes { @untouched.clear(key) }
}

pub fn Traces.dismiss(edit self, id: Str) {
  serial = @serials.swap_remove(id) else return
  @untouched.forget(serial)
}
