import system { FakeDisk }
import ./helpers { new_engine, play, set_up }

with Fs, Disk, FileInfo, FileControl = FakeDisk.new()

test "a transaction sees its own writes, and others see them once it commits" {
  var engine = new_engine()
  expect play(
    edit engine,
    "begin t; put t a 1; put t b 2; delete t b; get t a; get t b; show values",
  )
    == [
      "t: begun", "t: wrote a", "t: wrote b", "t: deleted b", "t: a = 1", "t: b is absent",
      "values: 0",
    ]
  expect play(edit engine, "commit t; begin u; get u a") == ["t: committed", "u: begun", "u: a = 1"]
}

test "an abort leaves no writes and no locks" {
  var engine = new_engine()
  set_up(edit engine, "begin t; put t a 1; get t b")
  expect play(edit engine, "show locks")
    == ["locks: 2", "  a: exclusive, held by t", "  b: shared, held by t"]
  expect play(edit engine, "abort t; show values; show locks")
    == ["t: aborted", "values: 0", "locks: 0"]
}

test "a restart keeps what was committed, and rolls back the rest" {
  var engine = new_engine()
  set_up(edit engine, "begin t; put t a 1; commit t; begin u; put u a 2; checkpoint")
  expect play(edit engine, "restart; commit u; show values; show locks") == [
    "u: rolled back by the restart",
    "restart: done",
    "u: refused: no transaction is open",
    "values: 1",
    "  a = 1",
    "locks: 0",
  ]
}

test "a session has one transaction at a time" {
  var engine = new_engine()
  expect play(edit engine, "begin t; begin t") == ["t: begun", "t: refused: a transaction is open"]
}

test "a commit that can't be logged is rolled back" {
  var engine = new_engine(30)
  set_up(edit engine, "begin t; put t a 0123456789")
  expect play(edit engine, "commit t; show locks")
    == ["t: refused: it needs 36 bytes of log, and 30 are available; rolled back", "locks: 0"]
}
