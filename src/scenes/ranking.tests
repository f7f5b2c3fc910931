// Runs that rank the undecided transactions.
import server/scenarios
import ./helpers { replied, run_script, with_store }

test "promises are ranked by what's stalled behind a shared key, as verdicts free it"
    with scenarios {
  promises = [
    "begin t; get t rate; put t o1 1; prepare t p1",
    "begin t; get t rate; put t o2 1; prepare t p2",
    "begin t; put t o3 1; prepare t p3",
  ].join("; ")
  writer = "begin b; put b k1 1; put b k2 1; put b rate 2; commit b"
  readers = "begin r1; get r1 k1; commit r1; begin r2; get r2 k2; begin r3; get r3 o2"
  look = "show undecided; verdict p1 abort; show undecided"
  ending = "verdict p2 abort; verdict p3 abort; commit r2; commit r3"
  with_store(log_size: 4 << 20, scene: () => {
    expect run_script("{promises}; {writer}; {readers}; {look}; {ending}") == replied(0, [
      "t: begun",
      "t: rate is absent",
      "t: wrote o1",
      "t: prepared as p1",
      "t: begun",
      "t: rate is absent",
      "t: wrote o2",
      "t: prepared as p2",
      "t: begun",
      "t: wrote o3",
      "t: prepared as p3",
      "b: begun",
      "b: wrote k1",
      "b: wrote k2",
      "b: waits for rate, held by prepared p1, prepared p2",
      "b: queued",
      "r1: begun",
      "r1: waits for k1, held by b",
      "r1: queued",
      "r2: begun",
      "r2: waits for k2, held by b",
      "r3: begun",
      "r3: waits for o2, held by prepared p2",
      "undecided: 3",
      "  1. p2: stalls 6 statements in 4 sessions, has blocked 2 requests, holds 2 locks",
      "  2. p1: stalls 5 statements in 3 sessions, has blocked 1 request, holds 2 locks",
      "  3. p3: stalls 0 statements in 0 sessions, has blocked 0 requests, holds 1 lock",
      "verdict p1: aborted",
      "undecided: 2",
      "  1. p2: stalls 6 statements in 4 sessions, has blocked 2 requests, holds 2 locks",
      "  2. p3: stalls 0 statements in 0 sessions, has blocked 0 requests, holds 1 lock",
      "verdict p2: aborted",
      "b: resumed",
      "b: wrote rate",
      "b: committed",
      "r1: resumed",
      "r1: k1 = 1",
      "r1: committed",
      "r2: resumed",
      "r2: k2 = 1",
      "r3: resumed",
      "r3: o2 is absent",
      "verdict p3: aborted",
      "r2: committed",
      "r3: committed",
    ])

    expect run_script("show values")
      == replied(0, ["values: 3", "  k1 = 1", "  k2 = 1", "  rate = 2"])
  })
}
