// Runs that force outcomes, hear their verdicts and dismiss them.
import server/scenarios
import ./helpers { replied, run_script, with_store }

test "a trace outlasts the dismissals of its neighbors, whose ids can be used again"
    with scenarios {
  forces = [1, 2, 3]
    .map(i => "begin t; get t total; put t total {i}; prepare t g{i}; force g{i} commit")
    .join("; ")
  orders = [1, 2].map(i => "begin o; get o total; put o order{i} 1; commit o").join("; ")
  dismissals = "verdict g1 commit; dismiss g1; verdict g3 commit; dismiss g3"
  with_store(log_size: 4 << 20, scene: () => {
    expect run_script("{forces}; {orders}; checkpoint; {dismissals}") == replied(0, [
      "t: begun",
      "t: total is absent",
      "t: wrote total",
      "t: prepared as g1",
      "force g1: committed, and on record until dismissed",
      "t: begun",
      "t: total = 1",
      "t: wrote total",
      "t: prepared as g2",
      "force g2: committed, and on record until dismissed",
      "t: begun",
      "t: total = 2",
      "t: wrote total",
      "t: prepared as g3",
      "force g3: committed, and on record until dismissed",
      "o: begun",
      "o: total = 3",
      "o: wrote order1",
      "o: committed",
      "o: begun",
      "o: total = 3",
      "o: wrote order2",
      "o: committed",
      "checkpoint: done",
      "verdict g1: agrees with the forced commit",
      "dismiss g1: done; it was forced to commit, confirmed by its verdict",
      "verdict g3: agrees with the forced commit",
      "dismiss g3: done; it was forced to commit, confirmed by its verdict",
    ])

    expect run_script("verdict g2 abort; show forced") == replied(4, [
      "verdict g2: DAMAGE: told to abort, but it was forced to commit",
      `    order1: is now "1", tainted by o`,
      `    order2: is now "1", tainted by o`,
      `    total: was left "2", should have been "1", is now "3", tainted by prepared g3`,
      "forced: 1",
      "  g2: forced to commit, CONTRADICTED by its verdict",
      `    order1: is now "1", tainted by o`,
      `    order2: is now "1", tainted by o`,
      `    total: was left "2", should have been "1", is now "3", tainted by prepared g3`,
    ])

    reuse = "begin t; put t fee 5; prepare t g1; force g1 abort; restart; verdict g1 commit"
    expect run_script("{reuse}; repair g1; dismiss g2; dismiss g1") == replied(4, [
      "t: begun",
      "t: wrote fee",
      "t: prepared as g1",
      "force g1: aborted, and on record until dismissed",
      "restart: done",
      "verdict g1: DAMAGE: told to commit, but it was forced to abort",
      `    fee: was left absent, should have been "5", is now absent`,
      "repair g1: restored 1 key, 0 still suspect",
      "dismiss g2: done; it was forced to commit, CONTRADICTED by its verdict",
      "dismiss g1: done; it was forced to abort, CONTRADICTED by its verdict",
    ])

    expect run_script("show forced; resize 4K; restart; show values") == replied(0, [
      "forced: 0",
      "resize: done, from 4194304 to 4096 bytes",
      "restart: done",
      "values: 4",
      "  fee = 5",
      "  order1 = 1",
      "  order2 = 1",
      "  total = 3",
    ])
  })
}

test "a verdict that comes after its outcome's dismissal is refused" with scenarios {
  promise = "begin t; put t stock 5; begin u; get u stock; begin v; get v stock; prepare t h"
  force = "dismiss h; force h commit; show forced; dismiss h"
  with_store(() => {
    expect run_script("{promise}; restart; show undecided; {force}; verdict h abort; show values")
      == replied(1, [
        "t: begun",
        "t: wrote stock",
        "u: begun",
        "u: waits for stock, held by t",
        "v: begun",
        "v: waits for stock, held by t",
        "t: prepared as h",
        "u: rolled back by the restart",
        "v: rolled back by the restart",
        "restart: done",
        "undecided: 1",
        "  1. h: stalls 0 statements in 0 sessions, has blocked 2 requests, holds 1 lock",
        "dismiss h: refused: it isn't on record as forced",
        "force h: committed, and on record until dismissed",
        "forced: 1",
        "  h: forced to commit, awaiting its verdict",
        "dismiss h: done; it was forced to commit, awaiting its verdict",
        "  a verdict that comes now can't be checked against it",
        "verdict h: refused: it's neither undecided nor on record as forced",
        "values: 1",
        "  stock = 5",
      ])
  })
}
