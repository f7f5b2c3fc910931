// Runs that resize the log. earlier_stores.tests resizes the logs of earlier releases.
import server/scenarios { CommandResult, power_loss }
import ./helpers { replied, run_script, show_all, stopped, with_store }

// The lines that `show space` prints.
fn space(size: Int, free: Int, carried: Int = 0, reserved: Int = 0, to_free: Int = 0) -> Text {
  """
    space: {size} bytes of log
      {carried} carried for undecided transactions
      {reserved} reserved for finishing
      {to_free} to be freed by a checkpoint
      {free} free
    """
}

test "one store's log is resized up and down, run after run" with scenarios {
  with_store(log_size: 200, scene: () => {
    put_note = "begin t; put t note {"x".repeat(300)}"
    expect run_script("{put_note}; commit t; {put_note}; resize 1K; commit t; show space")
      == replied(1, [
        "t: begun",
        "t: wrote note",
        "t: refused: it needs 331 bytes of log, and 200 are available; rolled back",
        "t: begun",
        "t: wrote note",
        "resize: done, from 200 to 1024 bytes",
        "t: committed",
        space(1024, free: 693, to_free: 331),
      ])

    expect run_script("show space; resize 1024; show space; checkpoint; restart; show space")
      == replied(0, [
        space(1024, free: 693, to_free: 331),
        "resize: done, from 1024 to 1024 bytes",
        space(1024, free: 1024),
        "checkpoint: done",
        "restart: done",
        space(1024, free: 1024),
      ])

    // Open transactions and waiting sessions go on.
    busy = "begin t; put t ann 70; prepare t g; begin u; get u ann; commit u; begin v; put v bob 30"
    look = "show space; show undecided; show locks"
    expect run_script("{busy}; resize 2M; {look}; verdict g commit; commit v") == replied(0, [
      "t: begun",
      "t: wrote ann",
      "t: prepared as g",
      "u: begun",
      "u: waits for ann, held by prepared g",
      "u: queued",
      "v: begun",
      "v: wrote bob",
      "resize: done, from 1024 to 2097152 bytes",
      space(2_097_152, free: 2_096_967, carried: 45, reserved: 140),
      "undecided: 1",
      "  1. g: stalls 2 statements in 1 session, has blocked 1 request, holds 1 lock",
      "locks: 2",
      "  ann: exclusive, held by prepared g",
      "  bob: exclusive, held by v",
      "verdict g: committed",
      "u: resumed",
      "u: ann = 70",
      "u: committed",
      "v: committed",
    ])

    // So do a trace and an open transaction's exposure.
    force = "begin t; put t ann 80; prepare t h; force h abort"
    spread = "begin u; get u ann; resize 3M; put u bob 70; commit u"
    expect run_script(
      "{force}; {spread}; resize 4M; restart; verdict h commit; repair h; dismiss h"
    )
      == replied(4, [
        "t: begun",
        "t: wrote ann",
        "t: prepared as h",
        "force h: aborted, and on record until dismissed",
        "u: begun",
        "u: ann = 70",
        "resize: done, from 2097152 to 3145728 bytes",
        "u: wrote bob",
        "u: committed",
        "resize: done, from 3145728 to 4194304 bytes",
        "restart: done",
        "verdict h: DAMAGE: told to commit, but it was forced to abort",
        `    ann: was left "70", should have been "80", is now "70"`,
        `    bob: is now "70", tainted by u`,
        "repair h: restored 1 key, 1 still suspect",
        "dismiss h: done; it was forced to abort, CONTRADICTED by its verdict",
      ])

    shrink = "begin t; put t note {"y".repeat(300)}; resize 300; commit t"
    expect run_script(
      "{shrink}; begin t; delete t note; commit t; checkpoint; show space; show values"
    )
      == replied(1, [
        "t: begun",
        "t: wrote note",
        "resize: done, from 4194304 to 300 bytes",
        "t: refused: it needs 331 bytes of log, and 300 are available; rolled back",
        "t: begun",
        "t: deleted note",
        "t: committed",
        "checkpoint: done",
        space(300, free: 300),
        "values: 2",
        "  ann = 80",
        "  bob = 70",
      ])

    bad_size = "line 2: expected resize SIZE, from 1 byte to 1G"
    expect run_script("resize 600; resize 2G; resize 700")
      == stopped(2, bad_size, "resize: done, from 300 to 600 bytes\n")
    expect run_script("show space; resize 0") == stopped(2, bad_size, space(600, free: 600) + "\n")
  })
}

test "a promise and an open transaction are carried into a large log, and back out of it"
    with scenarios {
  with_store(log_size: 4 << 20, scene: () => {
    busy = "begin t; put t ann 70; prepare t h; begin u; put u bob 30"
    expect run_script("{busy}; resize 64M; commit u; restart; checkpoint") == replied(0, [
      "t: begun",
      "t: wrote ann",
      "t: prepared as h",
      "u: begun",
      "u: wrote bob",
      "resize: done, from 4194304 to 67108864 bytes",
      "u: committed",
      "restart: done",
      "checkpoint: done",
    ])

    expect run_script("resize 4K; verdict h commit; show values") == replied(0, [
      "resize: done, from 67108864 to 4096 bytes",
      "verdict h: committed",
      "values: 2",
      "  ann = 70",
      "  bob = 30",
    ])
  })
}

test "a log with just the room for a promise has room for every step, and for nothing else"
    with scenarios {
  promise = "begin t; put t ann 70; prepare t g"
  reader = "begin u; get u ann; commit u; show undecided"
  steps = "force g commit; verdict g commit; verdict g abort; dismiss g"
  with_store(log_size: 4 << 20, scene: () => {
    expect run_script("resize 184; {promise}; resize 185; {promise}; {reader}; {steps}")
      == replied(4, [
        "resize: done, from 4194304 to 184 bytes",
        "t: begun",
        "t: wrote ann",
        "t: refused: it needs 185 bytes of log, and 184 are available; rolled back",
        "resize: done, from 184 to 185 bytes",
        "t: begun",
        "t: wrote ann",
        "t: prepared as g",
        "u: begun",
        "u: waits for ann, held by prepared g",
        "  the wait wasn't counted: it needs 22 bytes of log, and 0 are available",
        "u: queued",
        "undecided: 1",
        "  1. g: stalls 2 statements in 1 session, has blocked 0 requests, holds 1 lock",
        "force g: committed, and on record until dismissed",
        "u: resumed",
        "u: ann = 70",
        "u: committed",
        "verdict g: agrees with the forced commit",
        "verdict g: DAMAGE: told to abort, but it was forced to commit",
        `    ann: was left "70", should have been absent, is now "70"`,
        "dismiss g: done; it was forced to commit, both CONTRADICTED and confirmed by verdicts",
      ])
  })
}

test "a refused resize shows in the exit code, and the run goes on" with scenarios {
  with_store(() => {
    expect run_script("begin t; put t ann 70; prepare t g").exit_code == 0
    expect run_script("resize 1; verdict g commit; resize 1") == replied(1, [
      "resize: refused: the log needs at least 185 bytes, for what's carried and reserved",
      "verdict g: committed",
      "resize: done, from 1000 to 1 bytes",
    ])
    expect run_script("show values") == replied(0, ["values: 1", "  ann = 70"])
  })
}

test "whatever fails, a resize leaves the old size or the new, and loses nothing" with scenarios {
  set_time_limit(120s)
  size = each(500, 9000)
  with_store(log_size: 5000, scene: () => {
    expect run_script("begin t; put t c 1; prepare t f; force f abort").exit_code == 0
    expect run_script("begin t; put t a 1; commit t; begin t; get t c; prepare t g").exit_code == 0
    held = run_script(show_all)

    var result = CommandResult {}
    simulate(() => {
      result = run_script("resize {size}; show space; begin t; put t z 1; commit t")
    })

    power_loss()

    // The last size that the run gave is the one that lasts.
    found = run_script("show space").stdout.lines()[0]
    expect ["space: 5000 bytes of log", "space: {size} bytes of log"].has(found)
    if result.stdout.contains("resize: done") { expect found == "space: {size} bytes of log" }
    if result.stdout.contains("space:") { expect result.stdout.contains(found) }

    is_written = run_script("show values").stdout.contains("z = 1")
    if result.stdout.contains("t: committed") { expect is_written }
    expect run_script("begin t; delete t z; commit t").exit_code == 0
    expect run_script(show_all) == held
  })
}
