// Runs that are killed, lose power or meet a failing disk, and files that have been damaged.
import server/scenarios {
  CommandResult, check_all_or_nothing, power_loss, read_file_bytes, run_command, write_file,
}
import ./helpers { run_script, show_all, stopped, with_store }

table Change      | has_spread: Bool | script: Str {
  commit          | false            | "begin t\nput t a 1\nput t b 2\ncommit t\n"
  prepare         | false            | "begin t\nget t a\nput t b 2\nprepare t new\n"
  verdict         | false            | "verdict g commit\n"
  force           | false            | "force g commit\n"
  late_verdict    | false            | "verdict f abort\n"
  dismiss         | false            | "dismiss f\n"
  checkpoint      | false            | "checkpoint\n"
  exposed_commit  | true             | "begin t\nget t a\nput t x 1\ndelete t b\ncommit t\n"
  exposed_verdict | true             | "verdict g commit\n"
  exposed_force   | true             | "force g commit\n"
  repair          | true             | "repair f\n"
}

// Leaves the forced outcome f, which awaits its verdict, and the promise g.
fn force_and_promise() {
  expect run_script("begin t; put t c 1; prepare t f; force f abort").exit_code == 0
  expect run_script("begin t; get t c; put t d 1; put t e 1; prepare t g").exit_code == 0
}

// Here f has been contradicted, and has spread to a key that the promise g has read.
fn spread_damage() {
  force = "begin t; put t a 1; put t b 1; put t c 1; prepare t f; force f abort"
  expect run_script(force).exit_code == 0
  expect run_script("begin t; get t c; put t d 1; commit t; verdict f commit").exit_code == 4
  expect run_script("begin t; get t d; put t e 1; prepare t g").exit_code == 0
}

test "whatever fails, a change is made whole or not at all" with scenarios {
  set_time_limit(120s)
  change = each(Change.all)
  with_store(() => {
    write_file("look", show_all)
    if change.has_spread { spread_damage() } else { force_and_promise() }
    check_all_or_nothing("run db", input: change.script, reads: ["run db look"])
  })
}

// The count is a second record, which a fault can part from the promise.
test "whatever fails, counting the requests that wait for a new promise never costs the promise"
    with scenarios {
  with_store(() => {
    var result = CommandResult {}
    simulate(() => {
      result = run_script("begin t; put t a 1; begin u; get u a; prepare t g; cancel u")
    })

    found = run_script("show locks; show undecided")
    expect found.exit_code == 0
    if result.stdout.contains("prepared as g") {
      expect found.stdout.starts_with("locks: 1\n  a: exclusive, held by prepared g\n")
    }

    if result.exit_code == 0 { expect found.stdout.contains("has blocked 1 request") }
  })
}

// Each part ends with the one statement in it that saves anything. The
// values are long enough to cross the disk's blocks, and to make the log need a checkpoint.
fn story() -> List<Text> {
  long = "x".repeat(4200)
  [
    "begin t; get t r; put t a {long}; prepare t g",
    "begin t; put t b {long}; commit t",
    "begin t; put t b 2; put t c {long}; prepare t h",
    "force g commit",
    "verdict h commit",
    "verdict g commit",
  ]
}

test "whatever fails, all that was acknowledged is kept, and the store goes on" with scenarios {
  set_time_limit(120s)
  with_store(log_size: 10_000, scene: () => {
    // A store that meets no faults says what the state is after each part.
    parts = story()
    expect run_command("init calm").exit_code == 0
    var states: List<Text> = [run_command("run calm", input: show_all).stdout]
    for part in parts {
      expect run_script(part, store: "calm").exit_code == 0
      states.push(run_command("run calm", input: show_all).stdout)
    }

    var done = 0
    simulate(() => {
      while done < parts.size and run_script(parts[done]).exit_code == 0 { done += 1 }
    })

    found = run_script(show_all)
    expect found.exit_code == 0
    at = states.find(found.stdout) else -1
    expect at == done or at == done + 1

    // What a run has seen can't be lost either.
    power_loss()
    expect run_script(show_all) == found
    for part in parts[at..] { expect run_script(part).exit_code == 0 }
    power_loss()
    expect run_script(show_all).stdout == states[parts.size]
  })
}

test "a damaged store is refused" with scenarios {
  with_store(() => {
    write_file("db/store", (read_file_bytes("db/store") else panic("init made it"))[..500])
    expect run_script("show values")
      == stopped(3, "the store's file is damaged: it has the wrong size")
  })
}

test "losing the log's last block doesn't quietly abort the promises in it" with scenarios {
  with_store(log_size: 20_000, scene: () => {
    for i in 0..100 {
      expect run_script("begin t; put t k{i} 1; prepare t g{i}").exit_code == 0
    }

    if each(false, true) { expect run_script("checkpoint").exit_code == 0 }

    var bytes = read_file_bytes("db/store") else panic("init made it")
    for at in 4096..8192 { bytes[at] = 0 }
    write_file("db/store", bytes)
    found = run_script("verdict g99 commit")
    expect found.stdout == "" and found.exit_code == 3
    expect read_file_bytes("db/store") == bytes
  })
}
