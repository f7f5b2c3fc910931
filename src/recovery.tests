// Files whose checksums are right, but which no run could have left.
import io
import system { FakeDisk }
import ./helpers { open_engine }
import ./ledger { Work }
import ./locks { Mode }
import ./log_file { Capacity }
import ./own_file { OwnFile }

with Fs, Disk, FileInfo, FileControl = FakeDisk.new()

fn save(records: [Record], capacity: Capacity = 1000) {
  var payloads = List<Payload>()
  for record in records { payloads.push(bytes.encode(record)) }
  io.make_folders("db")
  log_file.create("db", capacity, Contents {
    snapshot: bytes.encode(Snapshot {}),
    records: payloads,
  })
}

fn promise(id: Str, mode: Mode) -> Record {
  :prepared(id, Work { held: Map.of_pairs([("key", mode)]) })
}

test "a file is refused if two of its promises have conflicting locks" {
  (first, second) = (each(Mode.all), each(Mode.all))
  save([promise("g", first), promise("h", second)])
  if first == :shared and second == :shared {
    expect open_engine() succeeds
  } else {
    expect open_engine() fails Damaged {
      problem: "two prepared transactions have conflicting locks",
    }
  }
}

test "a file is refused if a record makes no sense after those before it" {
  last: Record = each(
    promise("g", :shared),
    Record.settled("g", :dismiss),
    Record.settled("other", :verdict(:commit)),
    Record.settled("other", :traced_force(:abort)),
    Record.blocked(["g", "other"]),
    Record.inherited("other", 1),
    Record.repaired("g"),
  )
  save([promise("g", :shared), last])
  expect open_engine() fails Damaged { problem: "its records contradict each other" }
}

test "a file is refused if its log has no room to finish a promise" {
  record = promise("g", :shared)
  needed = log_file.space_for(bytes.encode(record)) + ledger.reservation("g")
  spare = each(-1, 0)
  save([record], needed + spare)
  if spare < 0 {
    expect open_engine() fails Damaged { problem: "its log has no room for what was promised" }
  } else {
    expect open_engine() succeeds
  }
}

test "a record that can't be decoded gets the file refused, and isn't skipped" {
  save([])
  file = OwnFile.open("db")
  var log = log_file.open(file).0
  log.append(file, [255])
  _ = take file
  expect open_engine() fails Damaged { problem: "it holds something that this version can't read" }
}
