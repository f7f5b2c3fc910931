// Whole runs that trace and repair forced outcomes, with every reply.
import system { FakeDisk }
import ./helpers { run }

with Fs, Disk, FileInfo, FileControl = FakeDisk.new()

test "a wrong price is traced to its copies, and repaired" {
  expect run([
    "begin s; put s price 10; commit s; begin t; put t price 12; prepare t raise; begin o",
    "get o price; put o order 10; commit o; force raise abort; checkpoint",
    "begin b; put b bill 11; get b order; commit b; begin c; put c note hello; commit c",
    "restart; verdict raise commit",
  ])
    == [
      "s: begun",
      "s: wrote price",
      "s: committed",
      "t: begun",
      "t: wrote price",
      "t: prepared as raise",
      "o: begun",
      "o: waits for price, held by prepared raise",
      "o: queued",
      "o: queued",
      "force raise: aborted, and on record until dismissed",
      "o: resumed",
      "o: price = 10",
      "o: wrote order",
      "o: committed",
      "checkpoint: done",
      "b: begun",
      "b: wrote bill",
      "b: order = 10",
      "b: committed",
      "c: begun",
      "c: wrote note",
      "c: committed",
      "restart: done",
      "verdict raise: DAMAGE: told to commit, but it was forced to abort",
      `    bill: is now "11", tainted by b`,
      `    order: is now "10", tainted by o`,
      `    price: was left "10", should have been "12", is now "10"`,
      "exit 4",
    ]

  expect run([
    "repair raise; checkpoint; restart; show forced; begin c; get c price; put c order 12",
    "commit c; begin c; get c bill; put c bill 13; commit c; repair raise",
    "verdict raise commit; dismiss raise; show values",
  ])
    == [
      "repair raise: restored 1 key, 2 still suspect",
      "checkpoint: done",
      "restart: done",
      "forced: 1",
      "  raise: forced to abort, CONTRADICTED by its verdict",
      `    bill: is now "11", tainted by b`,
      `    order: is now "10", tainted by o`,
      `    price: was left "10", should have been "12", is now "12", repaired`,
      "c: begun",
      "c: price = 12",
      "c: wrote order",
      "c: committed",
      "c: begun",
      "c: bill = 11",
      "c: wrote bill",
      "c: committed",
      "repair raise: restored 0 keys, 1 still suspect",
      "verdict raise: DAMAGE: told to commit, but it was forced to abort",
      `    bill: is now "13", tainted by c`,
      `    price: was left "10", should have been "12", is now "12", repaired`,
      "dismiss raise: done; it was forced to abort, CONTRADICTED by its verdict",
      "values: 4",
      "  bill = 13",
      "  note = hello",
      "  order = 12",
      "  price = 12",
      "exit 4",
    ]
}

test "a repair restores only the suspect keys that nothing has written since" {
  _ = run(["begin s; put s bill 13; put s note hello; put s order 12; put s price 12; commit s"])
  expect run([
    "begin t; put t a 1; put t b 1; put t c 1; delete t note; put t price 12; prepare t g",
    "force g commit; begin u; put u a 1; get u a; get u price; put u d 1; commit u; begin u",
    "get u b; put u e 1; abort u; begin v; get v note; put v c 2; delete v bill; commit v",
    "verdict g abort; repair g; show forced; dismiss g; show values",
  ])
    == [
      "t: begun",
      "t: wrote a",
      "t: wrote b",
      "t: wrote c",
      "t: deleted note",
      "t: wrote price",
      "t: prepared as g",
      "force g: committed, and on record until dismissed",
      "u: begun",
      "u: wrote a",
      "u: a = 1",
      "u: price = 12",
      "u: wrote d",
      "u: committed",
      "u: begun",
      "u: b = 1",
      "u: wrote e",
      "u: aborted",
      "v: begun",
      "v: note is absent",
      "v: wrote c",
      "v: deleted bill",
      "v: committed",
      "verdict g: DAMAGE: told to abort, but it was forced to commit",
      `    a: was left "1", should have been absent, is now "1", replaced`,
      `    b: was left "1", should have been absent, is now "1"`,
      "    bill: is now absent, tainted by v",
      `    c: was left "1", should have been absent, is now "2", tainted by v`,
      `    note: was left absent, should have been "hello", is now absent`,
      `    price: was left "12", should have been "12", is now "12"`,
      "repair g: restored 2 keys, 2 still suspect",
      "forced: 1",
      "  g: forced to commit, CONTRADICTED by its verdict",
      `    a: was left "1", should have been absent, is now "1", replaced`,
      `    b: was left "1", should have been absent, is now absent, repaired`,
      "    bill: is now absent, tainted by v",
      `    c: was left "1", should have been absent, is now "2", tainted by v`,
      `    note: was left absent, should have been "hello", is now "hello", repaired`,
      `    price: was left "12", should have been "12", is now "12"`,
      "dismiss g: done; it was forced to commit, CONTRADICTED by its verdict",
      "values: 6",
      "  a = 1",
      "  c = 2",
      "  d = 1",
      "  note = hello",
      "  order = 12",
      "  price = 12",
      "exit 4",
    ]
}

test "a promise that read a suspect key holds off the repair, and taints what it writes" {
  expect run([
    "begin t; put t x 1; put t y 1; prepare t g2; force g2 abort",
    "begin u; get u y; put u z 1; prepare u h2; checkpoint; restart",
    "begin r; get r y; verdict g2 commit; repair g2; commit r; verdict h2 commit; restart",
    "repair g2; show forced; dismiss g2",
  ])
    == [
      "t: begun",
      "t: wrote x",
      "t: wrote y",
      "t: prepared as g2",
      "force g2: aborted, and on record until dismissed",
      "u: begun",
      "u: y is absent",
      "u: wrote z",
      "u: prepared as h2",
      "checkpoint: done",
      "restart: done",
      "r: begun",
      "r: y is absent",
      "verdict g2: DAMAGE: told to commit, but it was forced to abort",
      `    x: was left absent, should have been "1", is now absent`,
      `    y: was left absent, should have been "1", is now absent`,
      "repair g2: refused: y is held by prepared h2, r",
      "r: committed",
      "verdict h2: committed",
      "restart: done",
      "repair g2: restored 2 keys, 1 still suspect",
      "forced: 1",
      "  g2: forced to abort, CONTRADICTED by its verdict",
      `    x: was left absent, should have been "1", is now "1", repaired`,
      `    y: was left absent, should have been "1", is now "1", repaired`,
      `    z: is now "1", tainted by prepared h2`,
      "dismiss g2: done; it was forced to abort, CONTRADICTED by its verdict",
      "exit 4",
    ]
}

test "a repair needs a verdict that contradicts the outcome, and none that confirms it" {
  _ = run(["begin s; put s x 1; commit s"])
  expect run([
    "repair g3; begin t; put t x 2; prepare t g3; repair g3; force g3 commit; repair g3",
    "verdict g3 commit; repair g3; verdict g3 abort; repair g3; dismiss g3",
  ])
    == [
      "repair g3: refused: it isn't on record as forced",
      "t: begun",
      "t: wrote x",
      "t: prepared as g3",
      "repair g3: refused: it isn't on record as forced",
      "force g3: committed, and on record until dismissed",
      "repair g3: refused: no verdict contradicts it",
      "verdict g3: agrees with the forced commit",
      "repair g3: refused: no verdict contradicts it",
      "verdict g3: DAMAGE: told to abort, but it was forced to commit",
      `    x: was left "2", should have been "1", is now "2"`,
      "repair g3: refused: its verdicts disagree",
      "dismiss g3: done; it was forced to commit, both CONTRADICTED and confirmed by verdicts",
      "exit 4",
    ]
}

test "outcomes that were forced on one key are entangled" {
  expect run([
    "begin t; put t p 1; put t q 1; prepare t g4; force g4 commit",
    "begin u; put u q 2; prepare u h4; force h4 commit; verdict g4 abort; repair g4",
    "verdict h4 abort; restart; repair h4; dismiss h4; repair g4; dismiss g4",
  ])
    == [
      "t: begun",
      "t: wrote p",
      "t: wrote q",
      "t: prepared as g4",
      "force g4: committed, and on record until dismissed",
      "u: begun",
      "u: wrote q",
      "u: prepared as h4",
      "force h4: committed, and on record until dismissed",
      "verdict g4: DAMAGE: told to abort, but it was forced to commit",
      `    p: was left "1", should have been absent, is now "1"`,
      `    q: was left "1", should have been absent, is now "2", replaced`,
      "repair g4: refused: it's entangled with h4",
      "verdict h4: DAMAGE: told to abort, but it was forced to commit",
      `    q: was left "2", should have been "1", is now "2"`,
      "restart: done",
      "repair h4: refused: it's entangled with g4",
      "dismiss h4: done; it was forced to commit, CONTRADICTED by its verdict",
      "repair g4: restored 1 key, 0 still suspect",
      "dismiss g4: done; it was forced to commit, CONTRADICTED by its verdict",
      "exit 4",
    ]
}

test "each outcome is traced separately, and only until it's dismissed" {
  expect run([
    "begin t; put t i 1; prepare t g5; begin t; put t j 1; prepare t h5; force g5 commit",
    "force h5 commit; begin u; get u i; get u j; put u sum 2; commit u; begin u; get u i",
    "put u w 1; prepare u late; verdict g5 abort; verdict h5 abort; repair h5; dismiss g5",
    "begin t; put t n 1; prepare t g5; force g5 commit; verdict late commit; verdict g5 abort",
    "show forced",
  ])
    == [
      "t: begun",
      "t: wrote i",
      "t: prepared as g5",
      "t: begun",
      "t: wrote j",
      "t: prepared as h5",
      "force g5: committed, and on record until dismissed",
      "force h5: committed, and on record until dismissed",
      "u: begun",
      "u: i = 1",
      "u: j = 1",
      "u: wrote sum",
      "u: committed",
      "u: begun",
      "u: i = 1",
      "u: wrote w",
      "u: prepared as late",
      "verdict g5: DAMAGE: told to abort, but it was forced to commit",
      `    i: was left "1", should have been absent, is now "1"`,
      `    sum: is now "2", tainted by u`,
      "verdict h5: DAMAGE: told to abort, but it was forced to commit",
      `    j: was left "1", should have been absent, is now "1"`,
      `    sum: is now "2", tainted by u`,
      "repair h5: restored 1 key, 1 still suspect",
      "dismiss g5: done; it was forced to commit, CONTRADICTED by its verdict",
      "t: begun",
      "t: wrote n",
      "t: prepared as g5",
      "force g5: committed, and on record until dismissed",
      "verdict late: committed",
      "verdict g5: DAMAGE: told to abort, but it was forced to commit",
      `    n: was left "1", should have been absent, is now "1"`,
      "forced: 2",
      "  g5: forced to commit, CONTRADICTED by its verdict",
      `    n: was left "1", should have been absent, is now "1"`,
      "  h5: forced to commit, CONTRADICTED by its verdict",
      `    j: was left "1", should have been absent, is now absent, repaired`,
      `    sum: is now "2", tainted by u`,
      "exit 4",
    ]
}
