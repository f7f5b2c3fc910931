import system { FakeDisk }
import ./ledger { Outcome, Value, Work }

with Fs, Disk, FileInfo, FileControl = FakeDisk.new()

fn new_store(capacity: Capacity) -> Store {
  create("db", capacity)
  Store.open("db")
}

fn commit_of(key: Str, value: Value) -> Record { :committed(Map.of_pairs([(copy key, value)])) }

test "commits survive reopening, with or without a checkpoint" {
  var store = new_store(1000)
  store.add(commit_of("a", :present("1")))
  store.add(commit_of("b", :present("2")))
  if each(false, true) { store.checkpoint() }
  store.add(commit_of("a", :absent))
  expect Store.open("db").ledger.values == Map.of_pairs([("b", "2")])
}

test "a full log is emptied by a checkpoint" {
  var store = new_store(100)
  for i in 0..20 { store.add(commit_of("key{i}", :present("value"))) }
  expect Store.open("db").ledger.values.size == 20
}

test "a record that's larger than the log is refused" {
  var store = new_store(100)
  expect store.add(commit_of("a", :present("x".repeat(100)))) fails Refusal.no_room(_, 100)
  expect store.ledger.values.is_empty()
}

test "the store goes on after a checkpoint has failed" {
  var store = new_store(1000)
  store.add(commit_of("a", :present("1")))
  Fs.free_bytes = 0
  expect store.checkpoint() fails Refusal.checkpoint_failed(_)
  store.add(commit_of("b", :present("2")))
  expect Store.open("db").ledger.values == Map.of_pairs([("a", "1"), ("b", "2")])
}

fn promise_of(id: Str) -> Record {
  writes = Map.of_pairs([(copy id, Value.present("1"))])
  :prepared(id, Work { held: Map.of_pairs([(copy id, :exclusive)]), writes })
}

// Prepares until that's refused, and returns the ids that were accepted.
fn fill(edit store: Store) -> List<Text> {
  var ids = List<Text>()
  loop {
    id = "g{ids.size}"
    store.add(promise_of(id)) catch Refusal.no_room(_, _) { return ids }
    ids.push(id)
  }
}

test "a promise and its reservation are carried through checkpoints" {
  var store = new_store(400)
  store.add(promise_of("g"))
  (promises, available) = (copy store.ledger.promises, store.available())
  for i in 0..30 { store.add(commit_of("key{i}", :present("value"))) }
  store.checkpoint()
  expect store.free() == available

  reopened = Store.open("db")
  expect reopened.ledger.promises == promises and reopened.available() == available
  expect not reopened.ledger.values.has("g")
}

test "every promise can be kept when both the log and the disk are full" {
  var store = new_store(each(400..440))
  ids = fill(edit store)
  expect ids.size > 0
  Fs.free_bytes = 0
  store = Store.open("db")
  longest: List<Step> = [:traced_force(:commit), :verdict(:commit), :verdict(:abort), :dismiss]
  for step in if each(true, false) { longest } else { [:verdict(:commit)] } {
    for id in ids { store.settle(id, step) }
  }

  expect Store.open("db").ledger.values.keys() == ids
  expect store.available() == store.capacity()
}

test "a prepare needs room for its record and its reservation, and no more" {
  needed = log_file.space_for(encode(promise_of("g"))) + ledger.reservation("g")
  spare = each(-1, 0)
  var store = new_store(needed + spare)
  if spare < 0 {
    expect store.add(promise_of("g")) fails Refusal.no_room(_, _)
  } else {
    store.add(promise_of("g"))
    expect store.add(commit_of("a", :absent)) fails Refusal.no_room(_, 0)
    store.settle("g", :verdict(each(Outcome.all)))
  }
}

test "a step's record fits in the space for it" (step: Step) {
  id = "g".repeat(each(1, 23, 24, 256, 70_000))
  expect log_file.space_for(encode(:settled(id, step))) <= ledger.step_space(id)
}

test "a forced outcome is carried through checkpoints, with what's left of its reservation" {
  var store = new_store(400)
  store.add(promise_of("g"))
  store.settle("g", :traced_force(:abort))
  store.settle("g", :verdict(:commit))
  if each(false, true) { store.checkpoint() }

  reopened = Store.open("db")
  changes = [ledger.Change { key: "g", before: :absent, promised: :present("1") }].list()
  expect reopened.ledger.forced["g"]
    == ledger.Forced { outcome: :abort, changes, is_contradicted: true }
  expect reopened.ledger.reserved == 2 * ledger.step_space("g") and reopened.carried == 0
}

test "a checkpoint that fails doesn't go on with a file that has lost a record" {
  var store = new_store(1000)
  earlier = io.read("db/store")
  store.add(promise_of("g"))
  Fs.files["db/store"] = earlier
  Fs.free_bytes = 0
  expect store.checkpoint() fails Damaged { problem: "it no longer holds what was saved" }
}

test "a checkpoint that fails doesn't go on with a log of another size" {
  var store = new_store(1000)
  create("other", 2000)
  Fs.files["db/store"] = io.read("other/store")
  Fs.free_bytes = 0
  expect store.checkpoint() fails Damaged { problem: "its log has changed size" }
}

fn expect_promise_to_survive(take store: Store) {
  store.add(promise_of("g"))
  Disk.restart(each(0..10))
  reopened = Store.open("db")
  expect reopened.ledger.promises.has("g") and reopened.ledger == store.ledger
}

test "a promise survives a power cut after a checkpoint whose rename couldn't be synced" {
  var store = new_store(1000)
  store.add(commit_of("a", :present("1")))
  earlier = io.read("db/store")
  Fs.syncs_before_failure = 1  // The new file is synced, and its folder isn't.
  expect store.checkpoint() fails _
  expect io.read("db/store") != earlier

  Fs.syncs_before_failure = none
  expect_promise_to_survive(Store.open("db"))
}

// More than it takes to make a store, or to checkpoint one.
const max_changes = 16

test "wherever a run dies in a checkpoint, the next run's promise survives a power cut" {
  var store = new_store(1000)
  store.add(commit_of("a", :present("1")))
  before = Fs.changes_tried
  Disk.snapshot_at = each(0..max_changes)
  store.checkpoint()
  expect Fs.changes_tried - before < max_changes

  with Fs, Disk, FileInfo, FileControl = Disk.at_snapshot() {
    expect_promise_to_survive(Store.open("db"))
  }
}

test "wherever the making of a store dies, its first promise survives a power cut" {
  Disk.snapshot_at = each(0..max_changes)
  create("db", 1000)
  expect Fs.changes_tried < max_changes

  with Fs, Disk, FileInfo, FileControl = Disk.at_snapshot() {
    if not io.exists("db/store") { create("db", 1000) }
    expect_promise_to_survive(Store.open("db"))
  }
}

test "whichever step of a checkpoint fails, the same run's promise survives a power cut" {
  var store = new_store(1000)
  store.add(commit_of("a", :present("1")))
  Fs.failing_changes = [each(0..max_changes)]
  store.checkpoint() catch e {
    if e is not Refusal(_) { store = Store.open("db") }  // Only a refusal lets the run go on.
  }

  Fs.failing_changes = []
  expect_promise_to_survive(store)
}
