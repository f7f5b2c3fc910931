import io
import system { FakeDisk }
import ./engine { Engine }
import ./helpers { new_engine, play, set_up }
import ./store
import ./own_file

with Fs, Disk, FileInfo, FileControl = FakeDisk.new()

// Returns an engine in which g has been wrongly forced to commit the key p.
fn after_wrong_force() -> Engine {
  var engine = new_engine()
  set_up(edit engine, "begin t; put t p 1; prepare t g; force g commit; verdict g abort")
  engine
}

// Returns the lines of g's damage report, other than p's.
fn spread(edit engine: Engine) -> List<Text> {
  play(edit engine, "verdict g abort")[1..].filter(line => not line.starts_with("    p:"))
}

fn interrupt(edit engine: Engine) {
  set_up(edit engine, each("show space", "restart", "checkpoint; restart"))
}

test "a trace follows a chain of commits, verdicts and forces through restarts and checkpoints" {
  var engine = after_wrong_force()
  set_up(edit engine, "begin u; get u p; delete u a; commit u")
  interrupt(edit engine)
  set_up(edit engine, "begin u; get u a; put u b 2; prepare u h")
  interrupt(edit engine)
  expect spread(edit engine) == ["    a: is now absent, tainted by u"]

  set_up(edit engine, each("verdict h commit", "force h commit"))
  interrupt(edit engine)
  set_up(edit engine, "begin v; put v c 3; get v b; commit v")
  expect spread(edit engine) == [
    "    a: is now absent, tainted by u",
    `    b: is now "2", tainted by prepared h`,
    `    c: is now "3", tainted by v`,
  ]
}

test "an exposure ends with its transaction, however that ends" {
  var engine = after_wrong_force()
  set_up(edit engine, "begin u; get u p; put u a 1")
  _ = play(
    edit engine,
    each(
      "abort u",
      "cancel u",
      "restart",
      "prepare u g",
      "put u a {"x".repeat(10_000)}; commit u",
      "prepare u h; verdict h abort",
      "prepare u h; force h abort; dismiss h",
      "begin v; put v k 1; get v a; get u k; abort v",
      "begin v; put v k 1; get u k; prepare u h; verdict h abort; abort v",
    ),
  )
  set_up(edit engine, "begin u; put u b 1; {each("commit u", "prepare u h; verdict h commit")}")
  expect spread(edit engine) == []
}

test "overwriting a key that was read doesn't undo the exposure, but reading one's own write is none" {
  var engine = after_wrong_force()
  is_read_first = each(false, true)
  work = if is_read_first { "get u p; put u p 2" } else { "put u p 2; get u p" }
  set_up(edit engine, "begin u; {work}; put u a 1; prepare u h")
  interrupt(edit engine)
  set_up(edit engine, "verdict h commit")
  expect spread(edit engine).size == Int(is_read_first)
}

test "an id that's forced again inherits no exposure" {
  var engine = after_wrong_force()
  set_up(edit engine, "begin u; get u p; put u a 1; begin v; get v p; put v b 1; prepare v h")
  set_up(edit engine, "dismiss g; begin t; put t q 1; prepare t g; force g commit; commit u")
  interrupt(edit engine)
  set_up(edit engine, "verdict h commit")
  expect spread(edit engine) == [`    q: was left "1", should have been absent, is now "1"`]
}

test "each of 200 outcomes keeps its own trace when the others are dismissed" {
  var engine = new_engine(100_000)
  for i in 0..200 {
    set_up(edit engine, "begin t; put t k{i} 1; prepare t g{i}; force g{i} commit")
    set_up(edit engine, "begin u; get u sum; get u k{i}; put u sum {i}; commit u")
  }

  interrupt(edit engine)
  for step in 0..200 {
    i = step * 77 % 200
    expect play(edit engine, "verdict g{i} abort; dismiss g{i}")[1..3] == [
      "    k{i}: was left \"1\", should have been absent, is now \"1\"",
      `    sum: is now "199", tainted by u`,
    ]
  }
}

test "nothing is kept of a trace once its outcome is dismissed" {
  var engine = after_wrong_force()
  set_up(
    edit engine,
    "begin u; get u p; put u a 1; commit u; begin u; get u a; put u b 1; prepare u h",
  )
  set_up(edit engine, "repair g; begin v; get v a; put v c 1; prepare v f; force f commit")
  set_up(
    edit engine,
    "begin v; get v c; put v d 1; {each("dismiss g; dismiss f", "dismiss f; dismiss g")}; commit v",
  )
  _ = take engine
  expect store.Store.open(own_file.OwnFile.open("db")).ledger.traces == Traces { last_serial: 2 }
}

// Prepares a promise that takes all the room that's left in the log.
fn fill_log(edit engine: Engine) {
  for size in reverse 1..1000 {
    replies = play(edit engine, "begin t; put t pad {"x".repeat(size)}; prepare t pad")
    if replies[2] == "t: prepared as pad" { break }
  }

  expect play(edit engine, "show space")[3..] == ["  0 to be freed by a checkpoint", "  0 free"]
}

test "a repair that has no room changes nothing, and a trace goes on without any" {
  var engine = new_engine(1000)
  set_up(edit engine, "begin t; put t p 1; prepare t g; force g commit; verdict g abort")
  set_up(edit engine, "begin u; get u p; put u a 1; commit u")
  set_up(edit engine, "begin u; get u a; put u b 1; prepare u h; checkpoint")
  fill_log(edit engine)
  Fs.free_bytes = 0
  file = io.read("db/store")
  expect play(edit engine, "repair g")
    == ["repair g: refused: it needs 21 bytes of log, and 0 are available"]
  expect io.read("db/store") == file

  set_up(edit engine, "force h commit; verdict h commit; verdict h abort; dismiss h; restart")
  expect play(edit engine, "verdict g abort")[1..] == [
    `    a: is now "1", tainted by u`,
    `    b: is now "1", tainted by prepared h`,
    `    p: was left "1", should have been absent, is now "1"`,
  ]
  set_up(edit engine, "verdict g commit; dismiss g; verdict pad abort")
}

test "a repair that needs a checkpoint is refused while the disk is full" {
  var engine = new_engine(1000)
  set_up(
    edit engine,
    "begin t; put t p 1; prepare t g; force g commit; verdict g abort; checkpoint",
  )
  set_up(edit engine, "begin t; put t pad {"x".repeat(890)}; commit t")
  Fs.free_bytes = 0
  expect play(edit engine, "repair g")
    == ["repair g: refused: the checkpoint failed (the disk is full)"]
  Fs.free_bytes = 1_000_000
  expect play(edit engine, "repair g") == ["repair g: restored 1 key, 0 still suspect"]
}

test "a repair with nothing to restore saves nothing, and minds no lock" {
  var engine = after_wrong_force()
  set_up(edit engine, "{each("repair g", "begin u; put u p 1; commit u")}; begin v; put v p 5")
  file = io.read("db/store")
  expect play(edit engine, "repair g") == ["repair g: restored 0 keys, 0 still suspect"]
  expect io.read("db/store") == file
}

test "a repair can put back more than the log holds" {
  var engine = new_engine(500)
  for key in ["a", "b", "c"] {
    set_up(edit engine, "begin t; put t {key} {key.repeat(400)}; commit t")
  }

  before = play(edit engine, "show values")
  set_up(edit engine, "begin t; delete t a; delete t b; delete t c; prepare t g; force g commit")
  set_up(edit engine, "verdict g abort; repair g")
  interrupt(edit engine)
  expect play(edit engine, "show values") == before
}

test "to another outcome, a repair is a write like any other" {
  var engine = after_wrong_force()
  set_up(
    edit engine,
    "repair g; begin t; put t p 2; prepare t h; force h abort; verdict h commit; repair h",
  )
  interrupt(edit engine)
  expect play(edit engine, "show forced")[1..] == [
    "  g: forced to commit, CONTRADICTED by its verdict",
    `    p: was left "1", should have been absent, is now "2", replaced`,
    "  h: forced to abort, CONTRADICTED by its verdict",
    `    p: was left absent, should have been "2", is now "2", repaired`,
  ]
}

test "any lock on a suspect key entangles two outcomes, until one is dismissed" {
  var engine = after_wrong_force()
  (outcome, verdict) = each(("commit", "abort"), ("abort", "commit"))
  lock = each("get u p", "put u p 1", "delete u p")
  set_up(edit engine, "begin u; {lock}; prepare u h; force h {outcome}; verdict h {verdict}")
  set_up(edit engine, "begin v; put v p 9; commit v")
  interrupt(edit engine)
  expect play(edit engine, "repair g; repair h")
    == ["repair g: refused: it's entangled with h", "repair h: refused: it's entangled with g"]

  (gone, kept) = each(("g", "h"), ("h", "g"))
  set_up(edit engine, "dismiss {gone}; begin t; put t z 1; prepare t {gone}; force {gone} commit")
  set_up(edit engine, "verdict {gone} abort; repair {gone}; repair {kept}")
}

test "a refusal names the first by id, whether it was forced earlier or later" {
  var engine = new_engine(100_000)
  ids = List.filled_by(150, i => "g{i * 77 % 150}")
  for id in ids {
    set_up(edit engine, "begin t; put t p 1; prepare t {id}; force {id} abort")
  }

  mine = ids[each(0, 70, 149)]
  set_up(edit engine, "verdict {mine} commit")
  for other in ids.filter(id => id != mine).sorted() {
    expect play(edit engine, "repair {mine}; dismiss {other}")[0]
      == "repair {mine}: refused: it's entangled with {other}"
  }

  expect play(edit engine, "repair {mine}") == ["repair {mine}: restored 1 key, 0 still suspect"]
}
