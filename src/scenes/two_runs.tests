// Two runs that want one store, by the same name or by different ones.
import server/scenarios { check_concurrent, start_command, wait_for, write_file }
import ./helpers {
  finish_run, hard_link, link, make_two_stores, move, replied, run_script, show_all, start_run,
  stopped, turning_point, with_store,
}

test "a run answers each line as it comes, and keeps other runs out" with scenarios {
  with_store(() => {
    first = start_command("run db")
    first.type_text("begin t\n")
    wait_for(1s, () => first.stdout() == "t: begun\n")
    expect run_script("show values") == stopped(2, "the store is in use by another run")
    first.type_text("commit t\n")
    first.close_input()
    expect first.wait_for_exit(1s) == 0
  })
}

table Concurrent | script: Str {
  commit_one     | "begin t\nput t a 1\ncommit t\n"
  commit_two     | "begin t\nget t a\nput t a 2\ncommit t\n"
  checkpoint     | "checkpoint\n"
  resize         | "resize 2K\n"
}

test "two runs at once act as if one ran after the other" (first: Concurrent, second: Concurrent)
    with scenarios {
  with_store(() => {
    write_file("look", "show values\nshow space\n")
    check_concurrent(
      "run db",
      "run db",
      reads: ["run db look"],
      busy: ["in use by another run"],
      first_input: first.script,
      second_input: second.script,
    )
  })
}

test "a second run is refused through a hard link, until the first has ended" with scenarios {
  with_store(() => {
    write_file("twin/note", "")
    hard_link("db/store", at: "twin/store")
    first = start_run("db", "begin t; put t k 1")
    expect run_script("begin t; put t k 2; prepare t gb", store: "twin")
      == stopped(2, "the store is in use by another run")
    expect finish_run(first, "prepare t ga") == 0
    expect run_script("verdict ga commit", store: "twin") == replied(0, ["verdict ga: committed"])
  })
}

// Other ways to reach the file top/a/store.
table Alias      | path: Str {
  same_path      | "top/a"
  link_to_folder | "current"
  link_to_file   | "top"
  link_to_link   | "."
  hard_link      | "twin"
}

fn make_aliases() {
  link("top/store", at: "store")
  write_file("twin/note", "")
  hard_link("top/a/store", at: "twin/store")
}

test "one run has a store at a time, by any two names and whatever it has done" with scenarios {
  set_time_limit(120s)
  (mine, theirs) = (each(Alias.all), each(Alias.all))
  statements = each("", turning_point(), "checkpoint; restart")
  with_store(() => {
    make_two_stores()
    make_aliases()
    first = start_run(mine.path, statements)

    // A checkpoint parts a hard link from the other names, so it's made again.
    if mine != theirs and (mine == :hard_link or theirs == :hard_link) {
      (kept, parted): (Path, Path) = if mine == :hard_link {
        ("twin/store", "top/a/store")
      } else {
        ("top/a/store", "twin/store")
      }

      move(parted, "parted")
      hard_link(kept, at: parted)
    }

    expect run_script("verdict a abort", store: theirs.path)
      == stopped(2, "the store is in use by another run")
    expect finish_run(first, "") == 0
    expect run_script("verdict a commit", store: theirs.path).exit_code == 0
  })
}

test "two runs at once by different names act as if one ran after the other" with scenarios {
  set_time_limit(120s)
  (mine, theirs) = each(("top", "top/a"), ("top/a", "top"), ("top/a", "twin"))
  (first, second) = each(
    ("begin t\nput t x 1\ncommit t\n", "checkpoint\n"),
    ("checkpoint\nbegin t\nput t x 1\ncommit t\n", "verdict a commit\n"),
    ("restart\nbegin t\nput t x 1\ncommit t\n", "verdict a commit\n"),
  )
  with_store(() => {
    make_two_stores()
    make_aliases()
    write_file("look", show_all)
    check_concurrent(
      "run {mine}",
      "run {theirs}",
      reads: ["run top/a look", "run twin look"],
      busy: ["in use by another run"],
      first_input: first,
      second_input: second,
    )
  })
}
