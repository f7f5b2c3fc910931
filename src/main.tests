// The command line, a script's input and the exit codes. The other tests of the real main are in
// scenes/, by subject.
import server/scenarios { CommandResult, read_file_bytes, run_command, start_command, write_file }
import ./scenes/helpers { replied, run_script, stopped, with_store }

test "what one run commits, the next one sees" with scenarios {
  with_store(() => {
    write_file("script", "# A comment\r\nbegin t\r\n\r\nput t a 1\r\ncommit t\r\n")
    expect run_command("run db script")
      == CommandResult { stdout: "t: begun\nt: wrote a\nt: committed\n" }
    expect run_script("show values") == CommandResult { stdout: "values: 1\n  a = 1\n" }
  })
}

test "a refusal doesn't stop the script, but shows in the exit code" with scenarios {
  with_store(() => {
    expect run_script("commit t; checkpoint") == CommandResult {
      exit_code: 1,
      stdout: "t: refused: no transaction is open\ncheckpoint: done\n",
    }

    expect run_script("begin t") == CommandResult {
      exit_code: 1,
      stdout: "t: begun\nt: refused: the script has ended; rolled back\n",
    }
  })
}

test "a mistyped line stops the script, so that half a transaction can't commit" with scenarios {
  with_store(() => {
    expect run_script("begin t; put t a 1; put t b; commit t")
      == stopped(2, "line 3: expected put SESSION KEY VALUE", "t: begun\nt: wrote a\n")
    expect run_script("show values").stdout == "values: 0\n"
  })
}

test "a statement that a lone CR has joined to a comment isn't skipped" with scenarios {
  with_store(() => {
    expect run_script("begin t; put t a 1; # The other half\rput t b 2; commit t")
      == stopped(2, "line 3: the line has a control character", "t: begun\nt: wrote a\n")
    expect run_script("show values").stdout == "values: 0\n"
  })
}

test "a line that a pipe cuts short isn't taken for a statement about another id" with scenarios {
  with_store(() => {
    expect run_script("begin t; prepare t g1; force g1 commit").exit_code == 0
    expect run_script("begin t; prepare t g12; force g12 abort").exit_code == 0

    // The writer dies one byte before the end of g12.
    cut = run_command("run db", input: "dismiss g1")
    expect run_script("show forced").stdout.starts_with("forced: 2\n")
    expect cut == stopped(2, "line 1: the input ended before the line did")
  })
}

test "a file's last line needs no line break" with scenarios {
  with_store(() => {
    write_file("script", "checkpoint")
    expect run_command("run db script") == CommandResult { stdout: "checkpoint: done\n" }
  })
}

test "wherever a pipe ends, just the lines that arrived whole are run" with scenarios {
  // Each kind of statement that can be cut to another is here.
  lines: List<Text> = [
    "begin tt", "get tt aa", "put tt bb 10", "delete tt cc", "prepare tt gg", "force gg abort",
    "dismiss gg", "begin t", "put t a 1", "abort tt", "cancel tt", "commit tt", "resize 2K",
  ]
  sent = lines.join(each("\n", "\r\n"))
  arrived = sent[..each(0..=sent.size)]
  whole = arrived[..(arrived.find_last('\n') else -1) + 1]
  with_store(() => {
    expect run_command("init whole --log-size 1000").exit_code == 0
    expected = run_command("run whole", input: whole)
    found = run_command("run db", input: arrived)
    expect read_file_bytes("db/store") == read_file_bytes("whole/store")
    if arrived == whole {
      expect found == expected
    } else {
      expect found.exit_code == 2 and expected.stdout.starts_with(found.stdout)
    }
  })
}

test "a store is never made by accident, or over another" with scenarios {
  with_store(() => {
    expect run_command("run elsewhere") == stopped(2, "there's no store in elsewhere")
    expect run_command("init db") == stopped(2, "\"db/store\": it already exists")
    expect run_command("init new --log-size {each("0", "2G", "lots")}")
      == stopped(2, "--log-size must be from 1 to 1G")
    expect run_command("run db missing") == stopped(2, "\"missing\": no such file or folder")
  })
}

test "naming the store's file in place of its folder isn't reported as damage" with scenarios {
  with_store(() => {
    expect run_command("run db/store") == stopped(2, "there's no store in db/store")
  })
}

test "on a sound disk, no wrong path is blamed on the disk" with scenarios {
  path = each("file", "missing", "folder", "odd", "db/store") + each("", "/", "/below")
  with_store(() => {
    for name in ["file", "folder/file", "odd/store/file"] { write_file(name, "") }
    expect run_command(each("run {path}", "run db {path}/script")).exit_code == 2

    // If there's a place for a store there, it's made and works.
    made = run_command("init {path} --log-size 100")
    expect made.exit_code is 0 | 2
    expect run_script("checkpoint", store: path).exit_code == made.exit_code
  })
}

test "nor is a path that the system can't follow" with scenarios {
  with_store(() => {
    expect run_command("{each("init", "run")} {"x".repeat(300)}{each("", "/below")}").exit_code == 2
  })
}

test "a run stops once its replies can't be delivered" with scenarios {
  with_store(() => {
    process = start_command("run db")
    process.close_output()
    process.type_text("begin t\nput t a 1\ncommit t\n")
    expect process.wait_for_exit(1m) == 3
    expect run_script("show values").stdout == "values: 0\n"
  })
}

test "a contradiction has its own exit code, which a refusal doesn't hide" with scenarios {
  with_store(() => {
    expect run_script("begin t; put t a 1; prepare t g").exit_code == 0
    expect run_script("force g commit").exit_code == 0
    expect run_script("commit nobody; verdict g abort; commit nobody").exit_code == 4
  })
}

test "an abort that overtakes its prepare isn't a refusal, and leaves no promise" with scenarios {
  with_store(() => {
    stall = "begin t; put t k 1; prepare t g; begin u; put u m 5; put u k 2; prepare u h"
    expect run_script("{stall}; verdict h abort; verdict g commit").exit_code == 0
    expect run_script("show undecided; show locks; show values").stdout
      == "undecided: 0\nlocks: 0\nvalues: 1\n  k = 1\n"
  })
}

test "one store is ranked, traced, dismissed and resized, run after run" with scenarios {
  with_store(log_size: 4 << 20, scene: () => {
    expect run_script(
      [
        "begin t; get t rate; put t o1 1; prepare t p1; begin t; get t rate; put t o2 1",
        "prepare t p2; begin t; put t o3 1; prepare t p3; begin b; put b k1 1; put b k2 1",
        "put b rate 2; commit b; begin r1; get r1 k1; commit r1; begin r2; get r2 k2; begin r3",
        "get r3 o2; show undecided; verdict p1 abort; show undecided; verdict p2 abort",
        "verdict p3 abort; commit r2; commit r3",
      ].join("; ")
    )
      == replied(0, [
        "t: begun",
        "t: rate is absent",
        "t: wrote o1",
        "t: prepared as p1",
        "t: begun",
        "t: rate is absent",
        "t: wrote o2",
        "t: prepared as p2",
        "t: begun",
        "t: wrote o3",
        "t: prepared as p3",
        "b: begun",
        "b: wrote k1",
        "b: wrote k2",
        "b: waits for rate, held by prepared p1, prepared p2",
        "b: queued",
        "r1: begun",
        "r1: waits for k1, held by b",
        "r1: queued",
        "r2: begun",
        "r2: waits for k2, held by b",
        "r3: begun",
        "r3: waits for o2, held by prepared p2",
        "undecided: 3",
        "  1. p2: stalls 6 statements in 4 sessions, has blocked 2 requests, holds 2 locks",
        "  2. p1: stalls 5 statements in 3 sessions, has blocked 1 request, holds 2 locks",
        "  3. p3: stalls 0 statements in 0 sessions, has blocked 0 requests, holds 1 lock",
        "verdict p1: aborted",
        "undecided: 2",
        "  1. p2: stalls 6 statements in 4 sessions, has blocked 2 requests, holds 2 locks",
        "  2. p3: stalls 0 statements in 0 sessions, has blocked 0 requests, holds 1 lock",
        "verdict p2: aborted",
        "b: resumed",
        "b: wrote rate",
        "b: committed",
        "r1: resumed",
        "r1: k1 = 1",
        "r1: committed",
        "r2: resumed",
        "r2: k2 = 1",
        "r3: resumed",
        "r3: o2 is absent",
        "verdict p3: aborted",
        "r2: committed",
        "r3: committed",
      ])

    expect run_script(
      [
        "begin t; get t total; put t total 1; prepare t g1; force g1 commit; begin t",
        "get t total; put t total 2; prepare t g2; force g2 commit; begin t; get t total",
        "put t total 3; prepare t g3; force g3 commit; begin o; get o total; put o order1 1",
        "commit o; begin o; get o total; put o order2 1; commit o; checkpoint",
        "verdict g1 commit; dismiss g1; verdict g3 commit; dismiss g3",
      ].join("; ")
    )
      == replied(0, [
        "t: begun",
        "t: total is absent",
        "t: wrote total",
        "t: prepared as g1",
        "force g1: committed, and on record until dismissed",
        "t: begun",
        "t: total = 1",
        "t: wrote total",
        "t: prepared as g2",
        "force g2: committed, and on record until dismissed",
        "t: begun",
        "t: total = 2",
        "t: wrote total",
        "t: prepared as g3",
        "force g3: committed, and on record until dismissed",
        "o: begun",
        "o: total = 3",
        "o: wrote order1",
        "o: committed",
        "o: begun",
        "o: total = 3",
        "o: wrote order2",
        "o: committed",
        "checkpoint: done",
        "verdict g1: agrees with the forced commit",
        "dismiss g1: done; it was forced to commit, confirmed by its verdict",
        "verdict g3: agrees with the forced commit",
        "dismiss g3: done; it was forced to commit, confirmed by its verdict",
      ])

    expect run_script(["verdict g2 abort; show forced"].join("; ")) == replied(4, [
      "verdict g2: DAMAGE: told to abort, but it was forced to commit",
      `    order1: is now "1", tainted by o`,
      `    order2: is now "1", tainted by o`,
      `    total: was left "2", should have been "1", is now "3", tainted by prepared g3`,
      "forced: 1",
      "  g2: forced to commit, CONTRADICTED by its verdict",
      `    order1: is now "1", tainted by o`,
      `    order2: is now "1", tainted by o`,
      `    total: was left "2", should have been "1", is now "3", tainted by prepared g3`,
    ])

    expect run_script(
      [
        "begin t; put t fee 5; prepare t g1; force g1 abort; restart; verdict g1 commit",
        "repair g1; dismiss g2; dismiss g1",
      ].join("; ")
    )
      == replied(4, [
        "t: begun",
        "t: wrote fee",
        "t: prepared as g1",
        "force g1: aborted, and on record until dismissed",
        "restart: done",
        "verdict g1: DAMAGE: told to commit, but it was forced to abort",
        `    fee: was left absent, should have been "5", is now absent`,
        "repair g1: restored 1 key, 0 still suspect",
        "dismiss g2: done; it was forced to commit, CONTRADICTED by its verdict",
        "dismiss g1: done; it was forced to abort, CONTRADICTED by its verdict",
      ])

    expect run_script(
      [
        "show forced; begin t; put t ann 70; prepare t h; begin u; put u bob 30; resize 64M",
        "commit u; restart; checkpoint",
      ].join("; ")
    )
      == replied(0, [
        "forced: 0",
        "t: begun",
        "t: wrote ann",
        "t: prepared as h",
        "u: begun",
        "u: wrote bob",
        "resize: done, from 4194304 to 67108864 bytes",
        "u: committed",
        "restart: done",
        "checkpoint: done",
      ])

    expect run_script(["resize 4K; verdict h commit; show values"].join("; ")) == replied(0, [
      "resize: done, from 67108864 to 4096 bytes",
      "verdict h: committed",
      "values: 9",
      "  ann = 70",
      "  bob = 30",
      "  fee = 5",
      "  k1 = 1",
      "  k2 = 1",
      "  order1 = 1",
      "  order2 = 1",
      "  rate = 2",
      "  total = 3",
    ])
  })
}
