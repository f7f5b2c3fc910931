import io
import system { FakeDisk }

with Fs, Disk, FileInfo, FileControl = FakeDisk.new()

fn payload(text: Str) -> Payload { copy text.bytes }

fn new_log(capacity: Capacity, records: [Text]) -> LogFile {
  io.make_folders("db")
  create("db", capacity, Contents { snapshot: copy "snapshot".bytes, records: [] })
  var log = open("db").0
  for record in records { log.append(payload(record)) }
  log
}

fn saved_records() -> List<Text> { open("db").1.records.map(record => record.utf8_lossy()) }

test "records read back in order, up to the log's last byte" {
  expect new_log(38, ["one", "two"]).used == 38
  expect saved_records() == ["one", "two"]
  expect open("db").1.snapshot == "snapshot".bytes
}

test "a rewrite replaces the snapshot and the records" {
  _ = new_log(100, ["one", "two"])
  rewrite("db", 100, Contents { snapshot: [], records: [payload("two")] })
  (log, contents) = open("db")
  expect log.used == 19 and contents == Contents { snapshot: [], records: [payload("two")] }
}

test "a record can be added on a full disk" {
  _ = new_log(10_000, [])
  Fs.free_bytes = 0
  var log = open("db").0
  log.append(payload("x".repeat(9000)))
  expect saved_records().size == 1
}

test "a power cut loses at most the record that was being added" {
  long = "x".repeat(9000)
  var log = new_log(20_000, ["one"])
  Disk.power_loss_after = each(0..4)
  is_acknowledged = {
    log.append(payload(long))
    true
  } catch _ {
    false
  }

  _ = take log
  Disk.restart(each(0..10))

  found = saved_records()
  expect found == ["one", long] or (found == ["one"] and not is_acknowledged)
  log = open("db").0
  log.append(payload("next"))
  expect saved_records() == found + ["next"]
}

test "a record whose sync failed is durable once it has been read" {
  long = "x".repeat(9000)
  var log = new_log(20_000, [])
  Fs.failing_syncs = 1
  expect log.append(payload(long)) fails io.Error { .. }
  _ = take log

  expect saved_records() == [long]
  Disk.restart(each(0..10))
  expect saved_records() == [long]
}

test "a changed byte is reported, unless it's after the last record" {
  log = new_log(60, ["one", "two"])
  var bytes = io.read("db/store")
  at = each(0..bytes.size)
  bytes[at] ^= 1
  io.save("db/store", bytes)
  if at < log.start + log.used {
    expect saved_records() fails Damaged { .. }
    expect io.read("db/store") == bytes
  } else {
    expect saved_records() == ["one", "two"]
  }
}

test "a file that's cut short is reported" {
  _ = new_log(60, ["one"])
  bytes = io.read("db/store")
  io.save("db/store", bytes[..each(0..bytes.size)])
  expect saved_records() fails Damaged { .. }
}
