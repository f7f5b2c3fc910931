import system { FakeDisk }
import ./helpers { new_engine, play, set_up }

with Fs, Disk, FileInfo, FileControl = FakeDisk.new()

test "a transaction sees its own writes, and others see them once it commits" {
  var engine = new_engine()
  expect play(
    edit engine,
    "begin t; put t a 1; put t b 2; delete t b; get t a; get t b; show values",
  )
    == [
      "t: begun", "t: wrote a", "t: wrote b", "t: deleted b", "t: a = 1", "t: b is absent",
      "values: 0",
    ]
  expect play(edit engine, "commit t; begin u; get u a") == ["t: committed", "u: begun", "u: a = 1"]
}

test "an abort leaves no writes and no locks" {
  var engine = new_engine()
  set_up(edit engine, "begin t; put t a 1; get t b")
  expect play(edit engine, "show locks")
    == ["locks: 2", "  a: exclusive, held by t", "  b: shared, held by t"]
  expect play(edit engine, "abort t; show values; show locks")
    == ["t: aborted", "values: 0", "locks: 0"]
}

test "a restart keeps what was committed, and rolls back the rest" {
  var engine = new_engine()
  set_up(edit engine, "begin t; put t a 1; commit t; begin u; put u a 2; checkpoint")
  expect play(edit engine, "restart; commit u; show values; show locks") == [
    "u: rolled back by the restart",
    "restart: done",
    "u: refused: no transaction is open",
    "values: 1",
    "  a = 1",
    "locks: 0",
  ]
}

test "a session has one transaction at a time" {
  var engine = new_engine()
  expect play(edit engine, "begin t; begin t") == ["t: begun", "t: refused: a transaction is open"]
}

test "a commit that can't be logged is rolled back" {
  var engine = new_engine(30)
  set_up(edit engine, "begin t; put t a 0123456789")
  expect play(edit engine, "commit t; show locks")
    == ["t: refused: it needs 36 bytes of log, and 30 are available; rolled back", "locks: 0"]
}

test "a session's statements stall behind a lock, and run in order once it's released" {
  var engine = new_engine()
  set_up(edit engine, "begin t; put t a 1; begin u")
  expect play(edit engine, "get u a; put u b 2; commit u; begin u")
    == ["u: waits for a, held by t", "u: queued", "u: queued", "u: queued"]
  expect play(edit engine, "commit t")
    == ["t: committed", "u: resumed", "u: a = 1", "u: wrote b", "u: committed", "u: begun"]
}

test "waiters resume in the order that they came, whatever their keys" {
  var engine = new_engine()
  set_up(edit engine, "begin t; put t a 1; put t b 1; begin u; begin v; begin w; begin x")
  set_up(edit engine, "get u b; get v a; put w b 2; get x b")
  expect play(edit engine, "abort t").filter(line => line.ends_with("resumed"))
    == ["u: resumed", "v: resumed", "x: resumed"]
  expect play(edit engine, "commit u; commit x")
    == ["u: committed", "x: committed", "w: resumed", "w: wrote b"]
}

test "the request that would close a cycle is rolled back" {
  var engine = new_engine()
  set_up(
    edit engine,
    "begin t; begin u; begin v; put t a 1; put u b 1; put v c 1; get t b; get u c",
  )
  expect play(edit engine, "get v a; commit v") == [
    "v: refused: waiting for a would deadlock; rolled back",
    "u: resumed",
    "u: c is absent",
    "v: refused: no transaction is open",
  ]
}

test "two readers that both upgrade don't lose an update" {
  var engine = new_engine()
  set_up(edit engine, "begin t; begin u; get t a; get u a; put t a 1")
  expect play(edit engine, "put u a 2")
    == ["u: refused: waiting for a would deadlock; rolled back", "t: resumed", "t: wrote a"]
}

test "a cancel gets a session out of its wait" {
  var engine = new_engine()
  set_up(edit engine, "begin t; put t a 1; begin u; put u b 1; put u a 2; commit u")
  expect play(edit engine, "cancel u; commit t; show values; show locks") == [
    "u: canceled, with 2 stalled statements",
    "t: committed",
    "values: 1",
    "  a = 1",
    "locks: 0",
  ]
}

const promise = "begin t; get t r; get t w; put t w 1; prepare t g"

test "a prepared transaction keeps exactly its locks through restarts and checkpoints" {
  var engine = new_engine()
  set_up(edit engine, "{promise}; begin u; get u r; put u other 1")
  for _ in 0..3 {
    set_up(edit engine, each("restart", "checkpoint; restart"))
    expect play(edit engine, "show locks; show values") == [
      "locks: 2",
      "  r: shared, held by prepared g",
      "  w: exclusive, held by prepared g",
      "values: 0",
    ]
  }
}

test "a verdict ends a promise, and those who waited see its outcome" {
  var engine = new_engine()
  set_up(edit engine, "{promise}; restart; begin u")
  expect play(edit engine, "get u w") == ["u: waits for w, held by prepared g"]
  if each(true, false) {
    expect play(edit engine, "verdict g commit")
      == ["verdict g: committed", "u: resumed", "u: w = 1"]
  } else {
    expect play(edit engine, "verdict g abort")
      == ["verdict g: aborted", "u: resumed", "u: w is absent"]
  }

  expect play(edit engine, "verdict g commit")[0].starts_with("verdict g: refused")
}

test "a prepare doesn't let a waiter in" {
  var engine = new_engine()
  set_up(edit engine, "begin t; put t a 1; begin u; get u a")
  expect play(edit engine, "prepare t g; commit u") == ["t: prepared as g", "u: queued"]
}

test "its session can't end a promise" {
  var engine = new_engine()
  set_up(edit engine, "begin t; put t a 1; prepare t t")
  expect play(edit engine, each("abort t", "commit t", "cancel t"))
    == ["t: refused: no transaction is open"]
  expect play(edit engine, "begin t; get t a") == ["t: begun", "t: waits for a, held by prepared t"]
}

test "a prepare that's refused is rolled back" {
  var engine = new_engine(350)
  set_up(edit engine, "{promise}; begin u; put u a 1; begin v; put v b {"x".repeat(100)}")
  expect play(edit engine, "prepare u g") == ["u: refused: the id g is in use; rolled back"]
  expect play(edit engine, "prepare v h")[0].starts_with("v: refused: it needs")
  expect play(edit engine, "show locks")[0] == "locks: 2"
}

test "a commit or a prepare that's refused after a wait lets the next waiter in" {
  var engine = new_engine(100)
  set_up(edit engine, "begin t; put t a 1; begin u; put u b {"x".repeat(100)}; put u a 2")
  set_up(edit engine, "{each("commit u", "prepare u g")}; get u a; begin v; get v b; get v a")
  replies = play(edit engine, "commit t")
  expect replies[..3] == ["t: committed", "u: resumed", "u: wrote a"]
  expect replies[3].starts_with("u: refused: it needs")
  expect replies[4..]
    == ["u: refused: no transaction is open", "v: resumed", "v: b is absent", "v: a = 1"]
  expect play(edit engine, "commit v; show locks; show undecided; restart; show values")
    == ["v: committed", "locks: 0", "undecided: 0", "restart: done", "values: 1", "  a = 1"]
}

test "a forced outcome frees the locks, and stays on record until it's dismissed" {
  var engine = new_engine()
  set_up(edit engine, "{promise}; begin u; get u w")
  expect play(edit engine, "force g commit")
    == ["force g: committed, and on record until dismissed", "u: resumed", "u: w = 1"]
  set_up(edit engine, "restart; checkpoint; restart")
  expect play(edit engine, "show forced")
    == ["forced: 1", "  g: forced to commit, awaiting its verdict"]
  expect play(edit engine, "verdict g commit; restart; show forced") == [
    "verdict g: agrees with the forced commit",
    "restart: done",
    "forced: 1",
    "  g: forced to commit, confirmed by its verdict",
  ]
  expect play(edit engine, "dismiss g; restart; show forced") == [
    "dismiss g: done; it was forced to commit, confirmed by its verdict",
    "restart: done",
    "forced: 0",
  ]
}

test "a contradicting verdict is reported each time, with its damage, and changes no value" {
  var engine = new_engine()
  set_up(edit engine, "begin t; put t a 0; commit t; begin t; put t b 1; delete t a; prepare t g")
  set_up(edit engine, "force g abort; begin u; put u b 2; commit u; checkpoint; restart")
  damage: List<Text> = [
    `    a: was left "0", should have been absent, is now "0"`,
    `    b: was left absent, should have been "1", is now "2", replaced`,
  ]
  for _ in 0..10 {
    replies = play(edit engine, "verdict g commit")
    expect replies[0] == "verdict g: DAMAGE: told to commit, but it was forced to abort"
    expect replies[1..] == damage
  }

  set_up(edit engine, each("restart", "checkpoint; restart"))
  record = play(edit engine, "show forced")
  expect record[1] == "  g: forced to abort, CONTRADICTED by its verdict" and record[2..] == damage
}

test "a value can't pass for another part of its damage report" {
  var engine = new_engine()
  set_up(edit engine, `begin t; put t a 1", should have been "2\; prepare t g; force g abort`)
  expect play(edit engine, "verdict g commit")[1]
    == `    a: was left absent, should have been "1\", should have been \"2\\", is now absent`
}

test "a verdict that agrees doesn't hide one that contradicts, in either order" {
  var engine = new_engine()
  set_up(edit engine, "{promise}; force g commit")
  set_up(
    edit engine,
    each("verdict g commit; verdict g abort", "verdict g abort; verdict g commit"),
  )
  expect play(edit engine, "show forced")[1..] == [
    "  g: forced to commit, both CONTRADICTED and confirmed by verdicts",
    `    w: was left "1", should have been absent, is now "1"`,
  ]
}

test "a forced outcome can't be forced again or prepared over, and a promise can't be dismissed" {
  var engine = new_engine()
  set_up(edit engine, promise)
  expect play(edit engine, "dismiss g") == ["dismiss g: refused: it isn't on record as forced"]
  set_up(edit engine, "force g abort; begin u")
  expect play(edit engine, "force g commit; prepare u g")
    == ["force g: refused: it isn't undecided", "u: refused: the id g is in use; rolled back"]
  expect play(edit engine, "dismiss g")[1]
    == "  a verdict that comes now can't be checked against it"
}

test "a resize that would leave a promise no room to finish is refused, and changes nothing" {
  var engine = new_engine()
  set_up(edit engine, "begin t; put t ann 70; prepare t g; begin u; put u b 1; commit u")
  space = play(edit engine, "show space")
  expect play(edit engine, "resize {each(1, 184)}")
    == ["resize: refused: the log needs at least 185 bytes, for what's carried and reserved"]
  expect play(edit engine, "show space") == space
  expect play(edit engine, "resize 185; restart; verdict g commit")
    == ["resize: done, from 10000 to 185 bytes", "restart: done", "verdict g: committed"]
}

test "a larger log lets a prepare through that was stalled while the log was too small" {
  var engine = new_engine(100)
  set_up(edit engine, "begin t; put t a 1; begin u; put u a 2; prepare u g")
  expect play(edit engine, "resize 1K") == ["resize: done, from 100 to 1024 bytes"]
  expect play(edit engine, "abort t")
    == ["t: aborted", "u: resumed", "u: wrote a", "u: prepared as g"]
}

test "a resize that can't be saved is refused in a checkpoint's words" {
  var engine = new_engine()
  Fs.free_bytes = 0
  replies = play(edit engine, "resize {each(500, 10_000, 20_000)}; show space")
  expect replies[..2]
    == ["resize: refused: the checkpoint failed (the disk is full)", "space: 10000 bytes of log"]
}
