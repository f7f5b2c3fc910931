// Stores that earlier builds wrote. A promise can outlive the program that made it, so never write
// the files in golden/ again.
import server/scenarios { CommandResult, read_file_bytes, write_file }
import ./helpers { run_script, show_all, with_store }

// The two formats of the file. Each has a snapshot, a promise and later records.
const format_1: [u8] = embed "../golden/format-1.store"
const format_2: [u8] = embed "../golden/format-2.store"

// The last release before tracing wrote this. The outcome e is in its snapshot, the outcome f is in
// its log, and the promise g took the last free byte.
const full_log: [u8] = embed "../golden/full-log.store"

// The first release with tracing wrote this. It has an exposure and a repair both in its snapshot
// and in its log.
const traced: [u8] = embed "../golden/traced.store"

test "a store that an earlier build wrote gives back all that it held, and goes on" with scenarios {
  sample = each(format_1, format_2)
  with_store(() => {
    write_file("db/store", sample)
    expect run_script(show_all).stdout.lines() == [
      "values: 3",
      "  ann = 100",
      "  cy = é",
      "  old = 1",
      "locks: 3",
      "  ann: exclusive, held by prepared g",
      "  old: exclusive, held by prepared g",
      "  rate: shared, held by prepared g",
      "undecided: 1",
      "  1. g: stalls 0 statements in 0 sessions, has blocked 2 requests, holds 3 locks",
      "forced: 1",
      "  f: forced to abort, CONTRADICTED by its verdict",
      `    bob: was left absent, should have been "5", is now absent`,
      "    not traced",
    ]
    expect read_file_bytes("db/store") == sample

    ending = each("verdict g commit; dismiss f", "verdict g commit; checkpoint; dismiss f")
    expect run_script(ending).exit_code == 0
    expect run_script(show_all).stdout
      == "values: 2\n  ann = 70\n  cy = é\nlocks: 0\nundecided: 0\nforced: 0\n"
  })
}

test "a full log that an earlier release wrote still has room for every step" with scenarios {
  with_store(() => {
    write_file("db/store", full_log)
    expect run_script("show space").stdout.lines() == [
      "space: 440 bytes of log",
      "  58 carried for undecided transactions",
      "  315 reserved for finishing",
      "  67 to be freed by a checkpoint",
      "  0 free",
    ]
    if each(false, true) { expect run_script("checkpoint").exit_code == 0 }

    expect run_script("force g commit; verdict g commit; verdict f commit").exit_code == 0
    expect run_script("verdict g abort; verdict f abort; verdict e abort").exit_code == 4
    expect run_script("dismiss e; dismiss f; dismiss g").exit_code == 0
    expect run_script(show_all).stdout
      == "values: 2\n  b = 2\n  c = 00000000000003\nlocks: 0\nundecided: 0\nforced: 0\n"
  })
}

test "an earlier release's outcomes aren't traced, but its promises are once they're forced"
    with scenarios {
  with_store(() => {
    write_file("db/store", full_log)
    expect run_script("force g abort; verdict g commit; verdict f abort").exit_code == 4
    if each(false, true) { expect run_script("checkpoint").exit_code == 0 }

    expect run_script("begin t; get t b; put t a 5; put t c 6; commit t").exit_code == 0
    expect run_script("repair e")
      == CommandResult { exit_code: 1, stdout: "repair e: refused: it wasn't traced\n" }
    expect run_script("show forced").stdout.lines() == [
      "forced: 3",
      "  e: forced to abort, CONTRADICTED by its verdict",
      `    a: was left absent, should have been "1", is now "5"`,
      "    not traced",
      "  f: forced to commit, CONTRADICTED by its verdict",
      `    b: was left "2", should have been absent, is now "2"`,
      "    not traced",
      "  g: forced to abort, CONTRADICTED by its verdict",
      `    c: was left absent, should have been "00000000000003", is now "6", replaced`,
    ]
  })
}

test "a store that was saved with traces gives them back, and goes on with them" with scenarios {
  with_store(() => {
    write_file("db/store", traced)
    expect run_script("verdict g commit; verdict h commit; repair f; show forced").stdout
        .lines()[2..]
      == [
        "repair f: refused: it's entangled with e",
        "forced: 3",
        "  e: forced to commit, CONTRADICTED by its verdict",
        `    a: is now "2", tainted by u`,
        `    b: is now "4", tainted by prepared g`,
        `    c: is now "5", tainted by prepared h`,
        `    d: is now "6", tainted by v`,
        `    p: was left "1", should have been absent, is now absent, repaired`,
        `    q: was left "1", should have been absent, is now absent, repaired`,
        "  f: forced to abort, CONTRADICTED by its verdict",
        `    r: was left absent, should have been "3", is now absent`,
        "  i: forced to abort, CONTRADICTED by its verdict",
        `    s: was left absent, should have been "7", is now "7", repaired`,
      ]
  })
}

test "a store that an earlier build wrote can be resized, and holds all that it held"
    with scenarios {
  sample = each(format_1, format_2, full_log, traced)
  with_store(() => {
    write_file("db/store", sample)
    held = run_script(show_all)
    expect held.exit_code == 0 and run_script("resize 5000").exit_code == 0
    expect run_script(show_all) == held
    expect run_script("show space").stdout.starts_with("space: 5000 bytes of log\n")
  })
}

test "an earlier release's full log shrinks only as far as leaves room for every step"
    with scenarios {
  with_store(() => {
    write_file("db/store", full_log)
    expect run_script("resize 372").exit_code == 1
    expect read_file_bytes("db/store") == full_log
    expect run_script("resize {each(373, 440)}").exit_code == 0

    expect run_script("force g commit; verdict g commit; verdict f commit").exit_code == 0
    expect run_script("verdict g abort; verdict f abort; verdict e abort").exit_code == 4
    expect run_script("dismiss e; dismiss f; dismiss g").exit_code == 0
  })
}
