// The command line, a script's input and the exit codes. The other tests of the real main are in
// scenes/, by subject.
import server/scenarios { CommandResult, read_file_bytes, run_command, start_command, write_file }
import ./scenes/helpers { replied, run_script, stopped, with_store }

test "what one run commits, the next one sees" with scenarios {
  with_store(() => {
    write_file("script", "# A comment\r\nbegin t\r\n\r\nput t a 1\r\ncommit t\r\n")
    expect run_command("run db script")
      == CommandResult { stdout: "t: begun\nt: wrote a\nt: committed\n" }
    expect run_script("show values") == CommandResult { stdout: "values: 1\n  a = 1\n" }
  })
}

test "a refusal doesn't stop the script, but shows in the exit code" with scenarios {
  with_store(() => {
    expect run_script("commit t; checkpoint") == CommandResult {
      exit_code: 1,
      stdout: "t: refused: no transaction is open\ncheckpoint: done\n",
    }

    expect run_script("begin t") == CommandResult {
      exit_code: 1,
      stdout: "t: begun\nt: refused: the script has ended; rolled back\n",
    }
  })
}

test "a mistyped line stops the script, so that half a transaction can't commit" with scenarios {
  with_store(() => {
    expect run_script("begin t; put t a 1; put t b; commit t")
      == stopped(2, "line 3: expected put SESSION KEY VALUE", "t: begun\nt: wrote a\n")
    expect run_script("show values").stdout == "values: 0\n"
  })
}

test "a statement that a lone CR has joined to a comment isn't skipped" with scenarios {
  with_store(() => {
    expect run_script("begin t; put t a 1; # The other half\rput t b 2; commit t")
      == stopped(2, "line 3: the line has a control character", "t: begun\nt: wrote a\n")
    expect run_script("show values").stdout == "values: 0\n"
  })
}

test "a line that a pipe cuts short isn't taken for a statement about another id" with scenarios {
  with_store(() => {
    expect run_script("begin t; prepare t g1; force g1 commit").exit_code == 0
    expect run_script("begin t; prepare t g12; force g12 abort").exit_code == 0

    // The writer dies one byte before the end of g12.
    cut = run_command("run db", input: "dismiss g1")
    expect run_script("show forced").stdout.starts_with("forced: 2\n")
    expect cut == stopped(2, "line 1: the input ended before the line did")
  })
}

test "a file's last line needs no line break" with scenarios {
  with_store(() => {
    write_file("script", "checkpoint")
    expect run_command("run db script") == CommandResult { stdout: "checkpoint: done\n" }
  })
}

test "a value keeps its inner blanks, its quotes and its #, from a file to the next run's report"
    with scenarios {
  damage = `    memo: was left absent, should have been "say \"hi\"  # twice", is now absent`
  with_store(() => {
    expect run_script("begin t; put t stock 4; commit t").exit_code == 0
    put = "# A transfer\r\nbegin t\r\n\r\n  put\tt memo  say \"hi\"  # twice \r\n"
    write_file("script", "{put}prepare t g\r\nforce g abort\r\nverdict g commit\r\nshow values")
    expect run_command("run db script") == replied(4, [
      "t: begun",
      "t: wrote memo",
      "t: prepared as g",
      "force g: aborted, and on record until dismissed",
      "verdict g: DAMAGE: told to commit, but it was forced to abort",
      damage,
      "values: 1",
      "  stock = 4",
    ])

    report = "forced: 1\n  g: forced to abort, CONTRADICTED by its verdict\n{damage}\n"
    expect run_command("run db", input: "show forced\ndismiss g")
      == stopped(2, "line 2: the input ended before the line did", report)
    expect run_script("dismiss g")
      == replied(0, ["dismiss g: done; it was forced to abort, CONTRADICTED by its verdict"])
  })
}

test "wherever a pipe ends, just the lines that arrived whole are run" with scenarios {
  // Each kind of statement that can be cut to another is here.
  lines: List<Text> = [
    "begin tt", "get tt aa", "put tt bb 10", "delete tt cc", "prepare tt gg", "force gg abort",
    "dismiss gg", "begin t", "put t a 1", "abort tt", "cancel tt", "commit tt", "resize 2K",
  ]
  sent = lines.join(each("\n", "\r\n"))
  arrived = sent[..each(0..=sent.size)]
  whole = arrived[..(arrived.find_last('\n') else -1) + 1]
  with_store(() => {
    expect run_command("init whole --log-size 1000").exit_code == 0
    expected = run_command("run whole", input: whole)
    found = run_command("run db", input: arrived)
    expect read_file_bytes("db/store") == read_file_bytes("whole/store")
    if arrived == whole {
      expect found == expected
    } else {
      expect found.exit_code == 2 and expected.stdout.starts_with(found.stdout)
    }
  })
}

test "a store is never made by accident, or over another" with scenarios {
  with_store(() => {
    expect run_command("run elsewhere") == stopped(2, "there's no store in elsewhere")
    expect run_command("init db") == stopped(2, "\"db/store\": it already exists")
    expect run_command("init new --log-size {each("0", "2G", "lots")}")
      == stopped(2, "--log-size must be from 1 to 1G")
    expect run_command("run db missing") == stopped(2, "\"missing\": no such file or folder")
  })
}

test "naming the store's file in place of its folder isn't reported as damage" with scenarios {
  with_store(() => {
    expect run_command("run db/store") == stopped(2, "there's no store in db/store")
  })
}

test "on a sound disk, no wrong path is blamed on the disk" with scenarios {
  path = each("file", "missing", "folder", "odd", "db/store") + each("", "/", "/below")
  with_store(() => {
    for name in ["file", "folder/file", "odd/store/file"] { write_file(name, "") }
    expect run_command(each("run {path}", "run db {path}/script")).exit_code == 2

    // If there's a place for a store there, it's made and works.
    made = run_command("init {path} --log-size 100")
    expect made.exit_code is 0 | 2
    expect run_script("checkpoint", store: path).exit_code == made.exit_code
  })
}

test "nor is a path that the system can't follow" with scenarios {
  with_store(() => {
    expect run_command("{each("init", "run")} {"x".repeat(300)}{each("", "/below")}").exit_code == 2
  })
}

test "a run stops once its replies can't be delivered" with scenarios {
  with_store(() => {
    process = start_command("run db")
    process.close_output()
    process.type_text("begin t\nput t a 1\ncommit t\n")
    expect process.wait_for_exit(1m) == 3
    expect run_script("show values").stdout == "values: 0\n"
  })
}

test "a contradiction has its own exit code, which a refusal doesn't hide" with scenarios {
  with_store(() => {
    expect run_script("begin t; put t a 1; prepare t g").exit_code == 0
    expect run_script("force g commit").exit_code == 0
    expect run_script("commit nobody; verdict g abort; commit nobody").exit_code == 4
  })
}

test "an abort that overtakes its prepare isn't a refusal, and leaves no promise" with scenarios {
  with_store(() => {
    stall = "begin t; put t k 1; prepare t g; begin u; put u m 5; put u k 2; prepare u h"
    expect run_script("{stall}; verdict h abort; verdict g commit").exit_code == 0
    expect run_script("show undecided; show locks; show values").stdout
      == "undecided: 0\nlocks: 0\nvalues: 1\n  k = 1\n"
  })
}
