import random
import system { FakeDisk }
import ./engine { Engine }
import ./helpers { new_engine, play, set_up }
import ./reports { counted }

with Fs, Disk, FileInfo, FileControl = FakeDisk.new()

fn ranking_of(edit engine: Engine) -> List<Text> { copy play(edit engine, "show undecided")[1..] }

test "work that's stalled behind other waiters counts too" {
  var engine = new_engine()
  set_up(edit engine, "begin t; put t a 1; prepare t direct; begin t; put t b 1; prepare t far")
  set_up(edit engine, "begin u; get u a; begin v; get v a")
  set_up(edit engine, "begin w; put w c 1; get w b; begin x; get x c; commit x")
  expect ranking_of(edit engine) == [
    "  1. far: stalls 3 statements in 2 sessions, has blocked 1 request, holds 1 lock",
    "  2. direct: stalls 2 statements in 2 sessions, has blocked 2 requests, holds 1 lock",
  ]
}

test "each holder of a shared lock is charged for the writer that waits" {
  var engine = new_engine()
  set_up(edit engine, "begin t; get t a; prepare t g; begin t; get t a; get t b; prepare t h")
  set_up(edit engine, "begin reader; get reader a; begin writer; put writer a 1")
  expect ranking_of(edit engine) == [
    "  1. h: stalls 1 statement in 1 session, has blocked 1 request, holds 2 locks",
    "  2. g: stalls 1 statement in 1 session, has blocked 1 request, holds 1 lock",
  ]
}

test "blocked requests are remembered until the transaction is decided" {
  var engine = new_engine()
  set_up(edit engine, "begin t; put t a 1; prepare t g; begin t; put t b 1; prepare t h")
  for _ in 0..2 {
    set_up(edit engine, "begin u; get u b; {each("restart", "checkpoint; restart")}")
  }

  expect ranking_of(edit engine)[0]
    == "  1. h: stalls 0 statements in 0 sessions, has blocked 2 requests, holds 1 lock"

  set_up(edit engine, "verdict h abort; verdict g abort; begin t; prepare t h")
  expect ranking_of(edit engine)
    == ["  1. h: stalls 0 statements in 0 sessions, has blocked 0 requests, holds 0 locks"]
}

test "requests that were already waiting when it was prepared count too" {
  var engine = new_engine()
  set_up(edit engine, "begin t; put t a 1; begin u; get u a; begin v; get v a; prepare t busy")
  set_up(edit engine, "begin t; put t b 1; prepare t quiet; begin w; get w b")
  set_up(edit engine, each("restart", "checkpoint; restart"))
  expect ranking_of(edit engine) == [
    "  1. busy: stalls 0 statements in 0 sessions, has blocked 2 requests, holds 1 lock",
    "  2. quiet: stalls 0 statements in 0 sessions, has blocked 1 request, holds 1 lock",
  ]
}

test "counting a request never takes a promise's room" {
  var engine = new_engine(190)
  set_up(edit engine, "begin t; put t a 1; prepare t g; begin u")
  replies = play(edit engine, "get u a")
  expect replies[0] == "u: waits for a, held by prepared g"
  expect replies[1].starts_with("  the wait wasn't counted: it needs")
  set_up(edit engine, "force g abort; verdict g abort; verdict g commit; dismiss g")
}

// Sessions' waits branch and join again here, far more than in the model's scripts.
test "the ranking counts each session behind a promise once, however it's reached" (seed: u64) {
  var engine = new_engine(100_000), rng = random.new(seed)

  // whom each waiting session's reply says that it waits for
  var blockers = Map<Text, List<Text>>()
  for i in 0..30 {
    // Three share each k. A session then waits only for earlier ones, so there is no deadlock.
    name = "s{i}"
    set_up(edit engine, "begin {name}; put {name} own{i} 1; get {name} k{i / 3}")
    if i < 6 { set_up(edit engine, "prepare {name} g{i}") }
  }

  for i in 6..30 {
    key = if rng.below(2) == 0 { "own{rng.below(i)}" } else { "k{rng.below(i / 3)}" }
    reply = play(edit engine, "put s{i} {key} 2; commit s{i}")[0]
    holders = reply.cut_text("held by ").1 else panic("an earlier transaction has that key")
    blockers["s{i}"] = holders.split_text(", ").map(holder => copy holder)
  }

  rows = ranking_of(edit engine)
  for promise in 0..6 {
    var behind = Set.of([copy "prepared g{promise}"])
    for session, holders in blockers {
      if holders.any(holder => behind.has(holder)) { behind.add(session) }
    }

    count = behind.size - 1
    stalls = "{counted(2 * count, "statement")} in {counted(count, "session")},"
    expect rows.any(row => row.contains("g{promise}: stalls {stalls}"))
  }
}
