import io
import system { FakeDisk }

with Fs, Disk, FileInfo, FileControl = FakeDisk.new()

fn payload(text: Str) -> Payload { copy text.bytes }

fn db() -> OwnFile { OwnFile.open("db") }

fn new_log(capacity: Capacity, records: [Text]) -> LogFile {
  io.make_folders("db")
  create("db", capacity, Contents { snapshot: copy "snapshot".bytes, records: [] })
  var log = open(db()).0
  for record in records { log.append(db(), payload(record)) }
  log
}

fn rewrite_db(capacity: Capacity, contents: Contents) {
  var file = db()
  open(file).0.rewrite(edit file, capacity, contents)
}

fn saved_records() -> List<Text> { open(db()).1.records.map(record => record.utf8_lossy()) }

test "records read back in order, up to the log's last byte" {
  expect new_log(38, ["one", "two"]).used == 38
  expect saved_records() == ["one", "two"]
  expect open(db()).1.snapshot == "snapshot".bytes
}

test "a rewrite replaces the snapshot and the records" {
  _ = new_log(100, ["one", "two"])
  rewrite_db(100, Contents { snapshot: [], records: [payload("two")] })
  (log, contents) = open(db())
  expect log.used == 19 and contents == Contents { snapshot: [], records: [payload("two")] }
}

test "a record can be added on a full disk" {
  _ = new_log(10_000, [])
  Fs.free_bytes = 0
  var log = open(db()).0
  log.append(db(), payload("x".repeat(9000)))
  expect saved_records().size == 1
}

test "a power cut loses at most the record that was being added" {
  long = "x".repeat(9000)
  var log = new_log(20_000, ["one"])
  Disk.power_loss_after = each(0..4)
  is_acknowledged = {
    log.append(db(), payload(long))
    true
  } catch _ {
    false
  }

  Disk.restart(each(0..10))

  found = saved_records()
  expect found == ["one", long] or (found == ["one"] and not is_acknowledged)
  log = open(db()).0
  log.append(db(), payload("next"))
  expect saved_records() == found + ["next"]
}

test "a record whose sync failed is durable once it has been read" {
  long = "x".repeat(9000)
  var log = new_log(20_000, [])
  Fs.failing_syncs = 1
  expect log.append(db(), payload(long)) fails io.Error { .. }

  expect saved_records() == [long]
  Disk.restart(each(0..10))
  expect saved_records() == [long]
}

test "a changed byte is reported, unless it's in the mark or after the last record" {
  log = new_log(60, ["one", "two"])
  var bytes = io.read("db/store")
  at = each(0..bytes.size)
  bytes[at] ^= 1
  io.save("db/store", bytes)
  if at < log.start + log.used and not (magic.size <= at < magic.size + mark_size) {
    expect saved_records() fails Damaged { .. }
    expect io.read("db/store") == bytes
  } else {
    expect saved_records() == ["one", "two"]
  }
}

// Whether a file with these bytes gives back all the records, or is refused and left as it is.
fn is_whole_or_refused(bytes: [u8], records: [Text]) -> Bool {
  io.save("db/store", bytes)
  (saved_records() == records) catch Damaged { .. } { io.read("db/store") == bytes }
}

test "no stretch of damage costs a record without being reported" {
  var log = new_log(44, ["one"])
  earlier = io.read("db/store")
  log.append(db(), payload("two"))
  if each(false, true) {
    contents = open(db()).1
    rewrite_db(44, contents)
  }

  // The stretch reads as zeros, as ones, or in the log as it was before a write that the disk lost.
  whole = io.read("db/store")
  stale = concat([whole[..log.start], earlier[log.start..]])
  filling = each(List.filled(whole.size, u8(0)), List.filled(whole.size, u8(255)), stale)
  for from in 0..whole.size {
    for to in from + 1..=whole.size {
      damaged = concat([whole[..from], filling[from..to], whole[to..]])
      expect is_whole_or_refused(damaged, ["one", "two"])
    }
  }
}

test "a mark that a crash left behind or tore is brought up to date" {
  var log = new_log(60, ["one"])
  earlier = io.read("db/store")
  log.append(db(), payload("two"))
  whole = io.read("db/store")
  torn_at = each(magic.size..magic.size + mark_size)
  io.save("db/store", concat([whole[..torn_at], earlier[torn_at..log.start], whole[log.start..]]))
  expect saved_records() == ["one", "two"]
  expect io.read("db/store") == whole
}

test "a file that's cut short is reported" {
  _ = new_log(60, ["one"])
  bytes = io.read("db/store")
  io.save("db/store", bytes[..each(0..bytes.size)])
  expect saved_records() fails Damaged { .. }
}

test "records read back wherever they cross from one piece of the file to the next" {
  records = ["x".repeat(piece_size - each(60..140)), "two", "y".repeat(2 * piece_size), "four"]
  _ = new_log(4 * piece_size, records.map(record => copy record))
  expect saved_records() == records
}

test "a seal is found after a lost record, wherever it crosses from one piece to the next" {
  log = new_log(3 * piece_size, ["x".repeat(2 * piece_size - each(0..40))])
  var bytes = io.read("db/store")
  for at in magic.size..magic.size + mark_size { bytes[at] = 0 }
  for at in log.start..log.start + log.used { bytes[at] = 0 }
  io.save("db/store", bytes)
  expect saved_records() fails Damaged { .. }
  expect io.read("db/store") == bytes
}
