import file_details
import system { FakeDisk }
import ./ledger { Outcome, Value, Work }

with Fs, Disk, FileInfo, FileControl = FakeDisk.new()

fn open_store() -> Store { Store.open(OwnFile.open("db")) }

// Gives up this store's lock, and opens the file as the next run would.
fn reopen(store: Store) -> Store {
  store.file.handle.unlock()
  open_store()
}

fn new_store(capacity: Capacity) -> Store {
  create("db", capacity)
  open_store()
}

fn commit_of(key: Str, value: Value) -> Record { :committed(Map.of_pairs([(copy key, value)])) }

test "commits survive reopening, with or without a checkpoint" {
  var store = new_store(1000)
  store.add(commit_of("a", :present("1")))
  store.add(commit_of("b", :present("2")))
  if each(false, true) { store.checkpoint() }
  store.add(commit_of("a", :absent))
  expect reopen(store).ledger.values == Map.of_pairs([("b", "2")])
}

test "a store isn't made over another, and a full disk doesn't hide why" {
  create("db", 1000)
  Fs.free_bytes = 0
  expect create("db", 1000) fails io.Error { reason: :exists, .. }
}

test "a full log is emptied by a checkpoint" {
  var store = new_store(100)
  for i in 0..20 { store.add(commit_of("key{i}", :present("value"))) }
  expect reopen(store).ledger.values.size == 20
}

test "a record that's larger than the log is refused" {
  var store = new_store(100)
  expect store.add(commit_of("a", :present("x".repeat(100)))) fails Refusal.no_room(_, 100)
  expect store.ledger.values.is_empty()
}

test "the store goes on after a checkpoint has failed" {
  var store = new_store(1000)
  store.add(commit_of("a", :present("1")))
  Fs.free_bytes = 0
  expect store.checkpoint() fails Refusal.checkpoint_failed(_)
  store.add(commit_of("b", :present("2")))
  expect reopen(store).ledger.values == Map.of_pairs([("a", "1"), ("b", "2")])
}

fn promise_of(id: Str) -> Record {
  writes = Map.of_pairs([(copy id, Value.present("1"))])
  :prepared(id, Work { held: Map.of_pairs([(copy id, :exclusive)]), writes })
}

// Prepares until that's refused, and returns the ids that were accepted.
fn fill(edit store: Store) -> List<Text> {
  var ids = List<Text>()
  loop {
    id = "g{ids.size}"
    store.add(promise_of(id)) catch Refusal.no_room(_, _) { return ids }
    ids.push(id)
  }
}

test "a promise and its reservation are carried through checkpoints" {
  var store = new_store(400)
  store.add(promise_of("g"))
  (promises, available) = (copy store.ledger.promises, store.available())
  for i in 0..30 { store.add(commit_of("key{i}", :present("value"))) }
  store.checkpoint()
  expect store.free() == available

  reopened = reopen(store)
  expect reopened.ledger.promises == promises and reopened.available() == available
  expect not reopened.ledger.values.has("g")
}

test "every promise can be kept when both the log and the disk are full" {
  var store = new_store(each(400..440))
  ids = fill(edit store)
  expect ids.size > 0
  Fs.free_bytes = 0
  store = reopen(store)
  longest: List<Step> = [:traced_force(:commit), :verdict(:commit), :verdict(:abort), :dismiss]
  for step in if each(true, false) { longest } else { [:verdict(:commit)] } {
    for id in ids { store.settle(id, step) }
  }

  expect reopen(store).ledger.values.keys() == ids
  expect store.available() == store.capacity()
}

test "a prepare needs room for its record and its reservation, and no more" {
  needed = log_file.space_for(encode(promise_of("g"))) + ledger.reservation("g")
  spare = each(-1, 0)
  var store = new_store(needed + spare)
  if spare < 0 {
    expect store.add(promise_of("g")) fails Refusal.no_room(_, _)
  } else {
    store.add(promise_of("g"))
    expect store.add(commit_of("a", :absent)) fails Refusal.no_room(_, 0)
    store.settle("g", :verdict(each(Outcome.all)))
  }
}

test "a step's record fits in the space for it" (step: Step) {
  id = "g".repeat(each(1, 23, 24, 256, 70_000))
  expect log_file.space_for(encode(:settled(id, step))) <= ledger.step_space(id)
}

test "a forced outcome is carried through checkpoints, with what's left of its reservation" {
  var store = new_store(400)
  store.add(promise_of("g"))
  store.settle("g", :traced_force(:abort))
  store.settle("g", :verdict(:commit))
  if each(false, true) { store.checkpoint() }

  reopened = reopen(store)
  changes = [ledger.Change { key: "g", before: :absent, promised: :present("1") }].list()
  expect reopened.ledger.forced["g"]
    == ledger.Forced { outcome: :abort, changes, is_contradicted: true }
  expect reopened.ledger.reserved == 2 * ledger.step_space("g") and reopened.carried == 0
}

test "a checkpoint that fails doesn't go on with a file that has lost a record" {
  var store = new_store(1000)
  earlier = io.read("db/store")
  store.add(promise_of("g"))
  Fs.files["db/store"] = earlier
  Fs.free_bytes = 0
  expect store.checkpoint() fails Damaged { problem: "it no longer holds what was saved" }
}

test "a checkpoint that fails doesn't go on with a log of another size" {
  var store = new_store(1000)
  create("other", 2000)
  Fs.files["db/store"] = io.read("other/store")
  Fs.free_bytes = 0
  expect store.checkpoint() fails Damaged { problem: "its log has changed size" }
}

fn expect_promise_to_survive(take store: Store) {
  store.add(promise_of("g"))
  Disk.restart(each(0..10))
  reopened = open_store()
  expect reopened.ledger.promises.has("g") and reopened.ledger == store.ledger
  expect reopened.capacity() == store.capacity()
}

test "a promise survives a power cut after a checkpoint whose rename couldn't be synced" {
  var store = new_store(1000)
  store.add(commit_of("a", :present("1")))
  earlier = io.read("db/store")
  Fs.syncs_before_failure = 1  // The new file is synced, and its folder isn't.
  expect store.checkpoint() fails _
  expect io.read("db/store") != earlier

  Fs.syncs_before_failure = none
  expect_promise_to_survive(reopen(store))
}

// More than it takes to make a store, or to checkpoint one.
const max_changes = 16

test "wherever a run dies in a checkpoint, the next run's promise survives a power cut" {
  var store = new_store(1000)
  store.add(commit_of("a", :present("1")))
  before = Fs.changes_tried
  Disk.snapshot_at = each(0..max_changes)
  store.checkpoint()
  expect Fs.changes_tried - before < max_changes

  with Fs, Disk, FileInfo, FileControl = Disk.at_snapshot() {
    expect_promise_to_survive(open_store())
  }
}

test "through a link into a subfolder, a promise survives a power cut after any checkpoint" {
  create("db/inner", 1000)
  file_details.make_symlink("inner/store", "db/store")
  io.sync("db")
  var store = open_store()
  store.add(commit_of("a", :present("1")))
  before = Fs.changes_tried
  Disk.snapshot_at = each(0..max_changes)
  store.checkpoint()
  expect Fs.changes_tried - before < max_changes

  if each(false, true) { return expect_promise_to_survive(store) }
  with Fs, Disk, FileInfo, FileControl = Disk.at_snapshot() {
    expect_promise_to_survive(open_store())
  }
}

test "wherever the making of a store dies, its first promise survives a power cut" {
  Disk.snapshot_at = each(0..max_changes)
  create("db", 1000)
  expect Fs.changes_tried < max_changes

  with Fs, Disk, FileInfo, FileControl = Disk.at_snapshot() {
    if not io.exists("db/store") { create("db", 1000) }
    expect_promise_to_survive(open_store())
  }
}

test "whichever step of a checkpoint fails, the same run's promise survives a power cut" {
  var store = new_store(1000)
  store.add(commit_of("a", :present("1")))
  Fs.failing_changes = [each(0..max_changes)]
  store.checkpoint() catch e {
    if e is not Refusal(_) { store = reopen(store) }  // Only a refusal lets the run go on.
  }

  Fs.failing_changes = []
  expect_promise_to_survive(store)
}

test "a resize keeps the ledger and empties the log, and the file changes by as much" {
  var store = new_store(1000)
  store.add(promise_of("g"))
  store.checkpoint()
  file_size = Fs.files["db/store"].size
  for value in [Value.present("1"), Value.absent] { store.add(commit_of("a", value)) }

  capacity = each(400, 1000, 5000)
  store.resize(capacity)
  expect store.capacity() == capacity and store.free() == store.available()
  expect Fs.files["db/store"].size == file_size - 1000 + capacity

  if each(false, true) { store.checkpoint() }
  Disk.restart(each(0..10))
  reopened = open_store()
  expect reopened.capacity() == capacity and reopened.ledger == store.ledger
  expect reopened.ledger.promises.has("g")
}

test "a log can shrink to just what its promises and forced outcomes need, and no further" {
  var store = new_store(1000)
  store.add(promise_of("f"))
  store.settle("f", :traced_force(:abort))
  store.add(promise_of("g"))
  carried = log_file.space_for(encode(promise_of("g")))
  least = carried + ledger.reservation("g") + 3 * ledger.step_space("f")

  file = io.read("db/store")
  expect store.resize(each(1, carried, least - 1)) fails Refusal.too_small(found) and found == least
  expect store.capacity() == 1000 and io.read("db/store") == file

  store.resize(least)
  Fs.free_bytes = 0
  store = reopen(store)
  store.settle("g", :traced_force(:commit))
  for id in ["f", "g"] {
    for step in [Step.verdict(:commit), :verdict(:abort), :dismiss] { store.settle(id, step) }
  }

  expect reopen(store).ledger.values.keys() == ["g"]
}

test "a resize that the disk has no room for leaves the old log in use, and no other file" {
  var store = new_store(1000)
  Fs.free_bytes = 50_000
  expect store.resize(100_000) fails Refusal.checkpoint_failed(_)
  expect store.capacity() == 1000 and io.list_names("db") == ["store"]
  expect_promise_to_survive(store)
}

test "a resize that fails doesn't go on with a log of a third size" {
  var store = new_store(1000)
  create("other", 2000)
  Fs.files["db/store"] = io.read("other/store")
  Fs.free_bytes = 0
  expect store.resize(3000) fails Damaged { problem: "its log has changed size" }
}

test "wherever a run dies in a resize, the log has the old size or the new, and loses nothing" {
  var store = new_store(1000)
  store.add(commit_of("a", :present("1")))
  store.add(promise_of("f"))
  (capacity, before) = (each(500, 5000), Fs.changes_tried)
  Disk.snapshot_at = each(0..max_changes)
  store.resize(capacity)
  expect Fs.changes_tried - before < max_changes

  with Fs, Disk, FileInfo, FileControl = Disk.at_snapshot() {
    if each(false, true) { Disk.restart(each(0..4)) }
    reopened = open_store()
    expect [1000, capacity].has(reopened.capacity()) and reopened.ledger == store.ledger
    expect_promise_to_survive(reopened)
  }
}

test "whichever step of a resize fails, the size that the store then gives survives a power cut" {
  capacity = each(500, 5000)
  var sizes_after_refusal = Set<Int>()
  for step in 0..max_changes {
    with Fs, Disk, FileInfo, FileControl = FakeDisk.new() {
      var store = new_store(1000)
      store.add(promise_of("f"))
      Fs.failing_changes = [step]
      store.resize(capacity) catch e {
        if e is Refusal(_) {
          sizes_after_refusal.add(store.capacity())
        } else {
          store = reopen(store)
        }
      }

      Fs.failing_changes = []
      store.add(promise_of("g"))
      Disk.restart(step % 10)
      reopened = open_store()
      expect reopened.capacity() == store.capacity() and reopened.ledger == store.ledger
    }
  }

  // It can fail before its rename or after it.
  expect sizes_after_refusal == Set.of([1000, capacity])
}

test "a checkpoint removes the unfinished file that a crash left, in this release or an earlier" {
  var store = new_store(1000)
  Fs.files[each("db/.store.draft", "db/.store.44ee54ad76b0bd8e.saving~")] = [1, 2, 3]
  Fs.files["db/.store.notes"] = []
  store.checkpoint()
  expect io.list_names("db") == [".store.notes", "store"]
}
