// The store's one file: a snapshot, and then a log whose size only a rewrite can change.
//
//     magic | frame: mark | frame: log capacity, snapshot | frame: record | … | seal | zeros
//
// The zeros are really written, so adding a record needs no new space on the disk. They're written
// and read a piece at a time, so they need no memory. A checkpoint replaces the whole file by a
// rename, so the snapshot and the log always belong together.
//
// The seal is an empty frame. It's written once the record before it has been synced, and the next
// record overwrites it. So a frame that follows a bad one shows that the bad one was once on the
// disk whole, which tells damage from a write that a crash cut short.
//
// The mark is written after the seal, and says how much of the log has been synced. It's for damage
// that wipes out the end of the log along with its seal. Such damage can't reach the mark without
// crossing the snapshot. A crash may leave the mark behind the log, or torn, but never ahead.
import io
import ./frames
import ./own_file { Landmark, OwnFile }
import ./window { Window, piece_size }

const magic = "prepared store 2\n"
const unmarked_magic = "prepared store 1\n"  // Such a file has no mark until its next checkpoint.
const mark_size = frames.header_size + 8
const capacity_size = 8
const seal_size = frames.header_size

// The log's records are read into memory, which is the reason for the upper limit.
pub type Capacity = Int where 1 <= it <= 1 << 30, "must be from 1 byte to 1G"

// An empty record would be taken for the seal.
pub type Payload = List<u8> where it.size > 0

pub data Damaged { problem: Text }

pub data Contents { snapshot: List<u8>, records: List<Payload> }

// What an OwnFile holds, and where its next record goes.
pub type LogFile {
  has_mark: Bool,
  start: Size,     // the log's offset in the file
  head: Landmark,  // the header of the snapshot's frame
  last: Landmark,  // the header of the last record's frame, or else the same as `head`
  pub readonly capacity: Capacity,
  pub readonly used: Size,
  // What was read when the file was opened, and has been added since.
  pub readonly snapshot: ProofOnly<List<u8>>,
  pub readonly records: ProofOnly<List<Payload>>,
}
  claim @used == @records.sum(record => frames.header_size + record.size)

pub spec fn are_alike(a: LogFile, b: LogFile) -> Bool {
  a.capacity == b.capacity and a.snapshot == b.snapshot and a.records == b.records
}

// Returns how much of the log a record takes.
pub fn space_for(record: [u8]) -> Int { frames.header_size + record.size }

// Makes the file, and fails if there already is one.
pub fn create(folder: Path, capacity: Capacity, contents: Contents) {
  own_file.create(folder, add => write(capacity, contents, add))
}

// Frames' headers have checksums, so these tell this store from nearly any other.
pub fn LogFile.landmarks(self) -> List<Landmark> {
  end = @start + @used
  [@head, @last, Landmark { at: end, bytes: frames.encode(end, []) }]
}

fn header_of(frame: [u8], at: Size) -> Landmark {
  Landmark { at, bytes: copy frame[..frames.header_size] }
}

// Replaces the file. Whether or not this succeeds, either file may have the name afterward, so the
// LogFile has to be opened again.
pub fn LogFile.rewrite(self, edit own: OwnFile, capacity: Capacity, contents: Contents) {
  own.replace(@landmarks(), add => write(capacity, contents, add))
}

// Passes `add` the bytes of a new file.
fn write(capacity: Capacity, contents: Contents, add: fn([u8]) fails io.Error) {
  var file = concat([magic, mark(contents.records.sum(record => space_for(record)))])
  file.append(frames.encode(file.size, concat([u64(capacity).le_bytes(), contents.snapshot])))
  end = file.size + capacity
  for record in contents.records { file.append(frames.encode(file.size, record)) }
  if file.size > end {
    panic("the records that are carried over fit in the new log")
  }

  file.append(frames.encode(file.size, []))
  add(file)
  write_zeros(file.size, end + seal_size, (_, zeros) => add(zeros))
}

// Passes `put` each piece of the zeros for `from..to`, with its offset.
fn write_zeros(from: Size, to: Size, put: fn(Size, [u8]) fails io.Error) {
  zeros = List.filled(min(to - from, piece_size), u8(0))
  for at in from..to by piece_size { put(at, zeros.first_items(to - at)) }
}

fn mark(used: Int) -> List<u8> { frames.encode(magic.size, u64(used).le_bytes()) }

fn mark_in(edit window: Window) -> Size? {
  Size.of(try (try window.payload_at(magic.size)).le64(0))
}

// Reads the file, and cleans up after a crash. All that it returns is durable.
pub fn open(own: OwnFile) -> (LogFile, Contents) {
  claim if succeeds {
    result.0.snapshot == result.1.snapshot and result.0.records == result.1.records
  }

  // It syncs the folder that holds the file. Records that are added to a file whose name isn't on
  // the disk would be lost with that name.
  claim if succeeds { own.was_found_in_folder() and own.was_folder_synced() }

  own.check_name()
  own.sync_name()  // A checkpoint may have been interrupted just after its rename.
  var window = Window.new(own.handle)
  (layout, snapshot) = read_head(edit window)
  (records, last, end) = read_records(edit window, layout)
  clean_up_after_crash(own.handle, edit window, layout, last, end)

  log = LogFile {
    has_mark: layout.has_mark,
    start: layout.start,
    head: landmark_at(edit window, layout.head_at),
    last: landmark_at(edit window, if records.is_empty() { layout.head_at } else { last }),
    capacity: layout.capacity,
    used: end - layout.start,
    snapshot: proof_only(snapshot),
    records: proof_only(records),
  }

  (log, Contents { snapshot, records })
}

// What the part of a file before its log says.
data Layout {
  has_mark: Bool,
  synced: Size?,  // what the mark says, unless it's missing or torn
  head_at: Size,  // the offset of the snapshot's frame
  start: Size,    // the log's offset
  capacity: Capacity,
}

// Finds out which format the file has, and returns its layout and its snapshot.
fn read_head(edit window: Window) -> (Layout, List<u8>) {
  has_mark = window.read(0, magic.size) == magic.bytes
  if not has_mark and window.read(0, unmarked_magic.size) != unmarked_magic.bytes {
    fail Damaged { problem: "it isn't a store's file" }
  }

  synced = if has_mark { mark_in(edit window) } else { none }
  head_at = if has_mark { magic.size + mark_size } else { unmarked_magic.size }
  var head = window.payload_at(head_at) else fail Damaged { problem: "its snapshot is bad" }
  start = head_at + space_for(head)
  capacity = capacity_in(head) else fail Damaged { problem: "its log has no valid size" }
  if window.file_size != start + capacity + seal_size {
    fail Damaged { problem: "it has the wrong size" }
  }

  head.remove_range(0, capacity_size)
  (Layout { has_mark, synced, head_at, start, capacity }, head)
}

// Returns the log's whole records, and the offsets at which the last of them starts and ends.
fn read_records(edit window: Window, layout: Layout) -> (List<Payload>, Size, Size) {
  claim if succeeds {
    result.2 == layout.start + result.0.sum(record => frames.header_size + record.size)
  }

  var records = List<Payload>(), last = layout.start, end = layout.start
  while window.payload_at(end) is some(record) and record.size > 0 {
    if end + space_for(record) > layout.start + layout.capacity { break }
    (last, end) = (end, end + space_for(record))
    records.push(record)
  }

  if layout.synced is some(least) and end - layout.start < least { fail bad_record(end) }
  (records, last, end)
}

fn landmark_at(edit window: Window, at: Size) -> Landmark {
  header_of(window.read(at, frames.header_size), at)
}

fn capacity_in(head: [u8]) -> Capacity? { Capacity.of(try Size.of(try head.le64(0))) }

fn bad_record(at: Size) -> Damaged { Damaged { problem: "the record at byte {at} is bad" } }

// The last whole record is at `last..end`. Drops a torn one after it, and updates the mark.
fn clean_up_after_crash(file: io.File, edit window: Window, layout: Layout, last: Size, end: Size) {
  reseal(file, edit window, last, end)
  used = end - layout.start
  if layout.has_mark and layout.synced != used { file.write_at(magic.size, mark(used)) }
}

// Leaves only the seal and zeros after the record at `last..end`.
fn reseal(file: io.File, edit window: Window, last: Size, end: Size) {
  written = search_end(edit window, end)
  seal = frames.encode(end, [])
  if window.read(end, seal_size) == seal and written <= end + seal_size { return }

  // If the record's sync failed, it reads back but isn't on the disk, and only writing it again
  // makes another sync save it.
  file.write_at(last, window.read(last, end - last))
  write_zeros(end, written, (at, zeros) => file.write_at(at, zeros))
  file.sync()
  file.write_at(end, seal)
}

// Returns where the file has only zeros left, from `end` on. Fails if any frame starts after `end`.
fn search_end(edit window: Window, end: Size) -> Size {
  var written = end
  for piece in end..window.file_size by piece_size {
    last_byte = window.read(piece, piece_size).find_last_where(byte => byte != 0) else continue
    written = piece + last_byte + 1

    // A header may start with zeros, in the piece before.
    for at in max(piece - frames.header_size, end) + 1..written {
      if window.payload_at(at) is not none { fail bad_record(end) }
    }
  }

  written
}

// Adds a record durably. If this fails, the record may or may not be there when the file is next
// opened, and nothing more may be added until then.
pub fn LogFile.append(edit self, own: OwnFile, record: Payload) {
  proved require @used + space_for(record) <= @capacity
  claim if succeeds { io.File.sync returned _ }
  claim @capacity == old @capacity and @snapshot == old @snapshot
  claim @records == if succeeds { old @records + [record] } else { old @records }
  claim @used == if succeeds { old @used + space_for(record) } else { old @used }

  own.check_contents(@landmarks())
  file = own.handle
  at = @start + @used
  end = at + space_for(record)
  frame = frames.encode(at, record)
  file.write_at(at, frame)
  own.sync()
  file.write_at(end, frames.encode(end, []))
  if @has_mark { file.write_at(magic.size, mark(end - @start)) }
  @last = header_of(frame, at)
  @used += space_for(record)
  @records = proof_only(@records + [record])
}
