// A coordinator's abort can arrive while its prepare is still stalled behind a lock.
import random
import system { FakeDisk }
import ./helpers { new_engine, play, set_up }

with Fs, Disk, FileInfo, FileControl = FakeDisk.new()

test "an abort that overtakes its prepare cancels it, and frees the session's locks" {
  var engine = new_engine()
  set_up(edit engine, "begin t; put t k 1; prepare t g")
  set_up(edit engine, "begin u; put u m 5; put u k 2; prepare u h")
  set_up(edit engine, "begin r; get r m; commit r")
  script = "verdict h abort; show undecided; verdict g commit; restart"
  expect play(edit engine, "{script}; show undecided; show locks; show values") == [
    "verdict h: aborted before it was prepared",
    "u: canceled by the verdict, with 2 stalled statements",
    "r: resumed",
    "r: m is absent",
    "r: committed",
    "undecided: 1",
    "  1. g: stalls 0 statements in 0 sessions, has blocked 1 request, holds 1 lock",
    "verdict g: committed",
    "restart: done",
    "undecided: 0",
    "locks: 0",
    "values: 1",
    "  k = 1",
  ]
}

test "a session keeps its earlier transaction and its place in line" {
  var engine = new_engine()
  set_up(edit engine, "begin t; put t k 3; prepare t g2")
  set_up(edit engine, "begin u; put u k 4; commit u; begin u; put u m 6; prepare u h2")
  set_up(edit engine, "begin u; get u m; commit u")
  set_up(edit engine, "begin v; get v k; commit v")
  script = "verdict h2 abort; show undecided; verdict g2 abort; show values"
  expect play(edit engine, script) == [
    "verdict h2: aborted before it was prepared",
    "u: canceled by the verdict, with 3 stalled statements",
    "undecided: 1",
    "  1. g2: stalls 7 statements in 2 sessions, has blocked 2 requests, holds 1 lock",
    "verdict g2: aborted",
    "u: resumed",
    "u: wrote k",
    "u: committed",
    "u: begun",
    "u: m is absent",
    "u: committed",
    "v: resumed",
    "v: k = 4",
    "v: committed",
    "values: 1",
    "  k = 4",
  ]
}

test "a session that's rolled back resumes ahead of the other waiters" {
  var engine = new_engine()
  set_up(edit engine, "begin t; put t k 5; prepare t g3")
  set_up(edit engine, "begin u; put u m 7; get u k; prepare u h3; begin u; put u m 8; commit u")
  set_up(edit engine, "begin r; get r m; commit r")
  script = "verdict h3 abort; verdict g3 abort"
  expect play(edit engine, script) == [
    "verdict h3: aborted before it was prepared",
    "u: canceled by the verdict, with 2 stalled statements",
    "u: resumed",
    "u: begun",
    "u: wrote m",
    "u: committed",
    "r: resumed",
    "r: m = 8",
    "r: committed",
    "verdict g3: aborted",
  ]
}

test "every stalled prepare of the id is dropped, and the id isn't remembered" {
  var engine = new_engine()
  set_up(edit engine, "begin t; put t k 4; put t m 8; commit t")
  set_up(edit engine, "begin t; put t k 6; prepare t g4")
  set_up(edit engine, "begin b; put b x 1; get b k; prepare b h4")
  set_up(edit engine, "begin a; get a k; prepare a h4; begin a; get a x; commit a")
  set_up(edit engine, "begin a; put a y 1; prepare a h4")
  script = "verdict h4 abort; verdict h4 abort; verdict g4 abort; show undecided; show values"
  expect play(edit engine, script) == [
    "verdict h4: aborted before it was prepared",
    "a: canceled by the verdict, with 2 stalled statements",
    "a: canceled by the verdict, with 3 stalled statements",
    "b: canceled by the verdict, with 2 stalled statements",
    "a: resumed",
    "a: begun",
    "a: x is absent",
    "a: committed",
    "verdict h4: refused: it's neither undecided nor on record as forced",
    "verdict g4: aborted",
    "undecided: 0",
    "values: 2",
    "  k = 4",
    "  m = 8",
  ]
}

test "only an abort from the coordinator can overtake a prepare" {
  var engine = new_engine()
  set_up(edit engine, "begin t; put t k 7; prepare t g5")
  set_up(edit engine, "begin u; put u k 8; prepare u h5")
  script = "verdict h5 commit; force h5 abort; verdict g5 commit; show undecided; verdict h5 commit"
  expect play(edit engine, script) == [
    "verdict h5: refused: it's neither undecided nor on record as forced",
    "force h5: refused: it isn't undecided",
    "verdict g5: committed",
    "u: resumed",
    "u: wrote k",
    "u: prepared as h5",
    "undecided: 1",
    "  1. h5: stalls 0 statements in 0 sessions, has blocked 0 requests, holds 1 lock",
    "verdict h5: committed",
  ]
}

test "an abort of an id that's on record leaves its stalled prepares alone" {
  var engine = new_engine()
  set_up(edit engine, "begin t; put t k 8; put t m 8; commit t")
  set_up(edit engine, "begin t; put t z 1; prepare t f; force f commit")
  set_up(edit engine, "begin t; put t k 9; prepare t g6")
  set_up(edit engine, "begin u; put u k 10; prepare u f")
  script = "verdict f abort; show undecided; verdict g6 abort; dismiss f; show values"
  expect play(edit engine, script) == [
    "verdict f: DAMAGE: told to abort, but it was forced to commit",
    `    z: was left "1", should have been absent, is now "1"`,
    "undecided: 1",
    "  1. g6: stalls 2 statements in 1 session, has blocked 1 request, holds 1 lock",
    "verdict g6: aborted",
    "u: resumed",
    "u: wrote k",
    "u: refused: the id f is in use; rolled back",
    "dismiss f: done; it was forced to commit, CONTRADICTED by its verdict",
    "values: 3",
    "  k = 8",
    "  m = 8",
    "  z = 1",
  ]
}

// A client that sends transaction after transaction, and doesn't wait for the replies. Each writes
// a key of its own, and takes the shared keys in order, so that none has a reason to be refused.
fn random_transaction(edit rng: random.Rng, session: Str, id: Str) -> List<Text> {
  var lines: List<Text> = ["begin {session}"]
  for key in ["a", "b", "c"] {
    if rng.below(2) == 0 { continue }
    lines.push(if rng.below(2) == 0 { "get {session} {key}" } else { "delete {session} {key}" })
  }

  lines.insert(1 + rng.below(lines.size), "put {session} {id} 1")
  lines.push(match rng.below(6) {
    0 => "commit {session}"
    1 => "abort {session}"
    else => "prepare {session} {id}"
  })

  lines
}

// This knows nothing of locks or of what's stalled. It only holds the store to what it was told.
test "whenever the aborts arrive, each transaction ends just as it was told to" (seed: u64) {
  var engine = new_engine(100_000), rng = random.new(seed)
  var unsent = Map<Text, List<(Text, Text)>>()  // each session's statements, last first, with ids
  for session in ["s", "t", "u", "v"] {
    unsent[session] = []
    for n in 0..10 {
      id = "{session}{n}"
      for line in random_transaction(edit rng, session, id) {
        unsent[session].insert(0, (line, id))
      }
    }
  }

  var asked = List<Text>(), promised = Set<Text>(), committed = List<Text>()
  while not unsent.is_empty() or not asked.is_empty() {
    var statement = ""
    if not asked.is_empty() and (unsent.is_empty() or rng.below(10) == 0) {
      // The coordinator may abort at any time, but only commits what has been promised.
      id = asked.swap_remove(rng.below(asked.size))
      is_committed = promised.has(id) and rng.below(3) > 0
      if is_committed { committed.push(id) }
      statement = "verdict {id} {if is_committed { "commit" } else { "abort" }}"
    } else {
      session = unsent.keys()[rng.below(unsent.size)]
      (line, id) = unsent[session].pop() else panic("a session is removed once it's done")
      if unsent[session].is_empty() { unsent.swap_remove(session) }
      if line.starts_with("prepare") { asked.push(id) }
      if line.starts_with("commit") { committed.push(id) }
      statement = line
    }

    for reply in play(edit engine, statement) {
      expect not reply.contains("refused")
      if reply.cut_text(": prepared as ").1 is some(id) {
        expect asked.has(id)
        promised.add(id)
      }
    }
  }

  expect play(edit engine, "show undecided; show locks") == ["undecided: 0", "locks: 0"]
  expect play(edit engine, "show values")[1..] == committed.sorted().map(id => "  {id} = 1")
}
