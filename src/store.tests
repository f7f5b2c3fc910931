import system { FakeDisk }
import ./ledger { Value }

with Fs, Disk, FileInfo, FileControl = FakeDisk.new()

fn new_store(capacity: Capacity) -> Store {
  create("db", capacity)
  Store.open("db")
}

fn commit_of(key: Str, value: Value) -> Record { :committed(Map.of_pairs([(copy key, value)])) }

test "commits survive reopening, with or without a checkpoint" {
  var store = new_store(1000)
  store.add(commit_of("a", :present("1")))
  store.add(commit_of("b", :present("2")))
  if each(false, true) { store.checkpoint() }
  store.add(commit_of("a", :absent))
  expect Store.open("db").ledger.values == Map.of_pairs([("b", "2")])
}

test "a full log is emptied by a checkpoint" {
  var store = new_store(100)
  for i in 0..20 { store.add(commit_of("key{i}", :present("value"))) }
  expect Store.open("db").ledger.values.size == 20
}

test "a record that's larger than the log is refused" {
  var store = new_store(100)
  expect store.add(commit_of("a", :present("x".repeat(100)))) fails Refusal.no_room(_, 100)
  expect store.ledger.values.is_empty()
}

test "the store goes on after a checkpoint has failed" {
  var store = new_store(1000)
  store.add(commit_of("a", :present("1")))
  Fs.free_bytes = 0
  expect store.checkpoint() fails Refusal.checkpoint_failed(_)
  store.add(commit_of("b", :present("2")))
  expect Store.open("db").ledger.values == Map.of_pairs([("a", "1"), ("b", "2")])
}
