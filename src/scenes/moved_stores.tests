// Runs whose folder or file is moved, linked elsewhere or copied over while they have it open.
import sim
import server/scenarios { main_host, read_file_bytes, run_command, write_file }
import ./helpers {
  finish_run, link, make_two_stores, move, replied, run_script, start_run, turning_point,
  with_store,
}

test "a resize goes to the run's own store, though another has taken its path" with scenarios {
  with_store(() => {
    first = start_run("db", "")
    move("db", "old")
    expect run_command("init db --log-size 1000").exit_code == 0
    expect run_script("begin t; put t b 2; prepare t g").exit_code == 0
    expect finish_run(first, "resize 8K") == 0
    expect run_script("verdict g commit") == replied(0, ["verdict g: committed"])
    expect run_script("show space", store: "old").stdout.starts_with("space: 8192 bytes")
  })
}

// The ways for another store to take the place of a run's. The run is started on `path`, and the
// two stores' folders are afterward `own` and `other`.
table Swap         | path: Str | own: Str | other: Str | moves_file: Bool {
  folder           | "top/a"   | "old"    | "top/a"    | false
  folder_above     | "top/a"   | "old/a"  | "top/a"    | false
  link_to_folder   | "current" | "top/a"  | "top/b"    | false
  link_to_file     | "top"     | "top/a"  | "top/b"    | false
  folder_of_linked | "top"     | "old"    | "top/a"    | false
  file             | "top/a"   | "top/b"  | "top/a"    | true
  linked_file      | "top"     | "top/b"  | "top/a"    | true
}

fn swap_stores(how: Swap) {
  match how {
    :folder | :folder_of_linked => {
      move("top/a", "old")
      move("top/b", "top/a")
    }
    :folder_above => {
      move("top", "old")
      write_file("top/note", "")
      move("old/b", "top/a")
    }
    :link_to_folder => link("top/b", at: "current")
    :link_to_file => link("b/store", at: "top/store")
    :file | :linked_file => {
      move("top/a/store", "spare")
      move("top/b/store", "top/a/store")
      move("spare", "top/b/store")
    }
  }
}

test "however another store takes its place, a run goes on with its own or stops" with scenarios {
  (how, statements) = (each(Swap.all), turning_point())
  with_store(() => {
    make_two_stores()
    other = read_file_bytes("top/b/store")
    first = start_run(how.path, "begin t; put t early 1; commit t")
    swap_stores(how)
    exit_code = finish_run(first, "{statements}; verdict a commit")
    expect read_file_bytes("{how.other}/store") == other

    kept = run_script("show values; show undecided", store: how.own).stdout
    expect kept.contains("early = 1")
    if how.moves_file {
      expect exit_code == 3 and first.stderr() == "prepared: the store was moved or replaced\n"
      expect not first.stdout().contains("verdict") and kept.contains("1. a: ")
    } else {
      expect exit_code == 0 and kept.contains("k = 1\n") and kept.contains("undecided: 0")
    }
  })
}

test "a run whose file has been lost acknowledges nothing more" with scenarios {
  statements = each(turning_point(), "verdict a commit")
  with_store(() => {
    make_two_stores()
    other = read_file_bytes("top/b/store")
    first = start_run("top/a", "")
    move("top/b/store", "top/a/store")
    expect finish_run(first, statements) == 3
    expect first.stderr() == "prepared: the store was moved or replaced\n"
    expect not ["done", "committed"].any(word => first.stdout().contains(word))
    expect read_file_bytes("top/a/store") == other
  })
}

test "a store that's copied over a run's file is left alone, however alike they are"
    with scenarios {
  statements = each(turning_point(), "verdict a commit")
  ending = "begin t; put t z 1; commit t"
  (own_history, other_history) = each(
    ("begin t; put t z 1; commit t", "begin t; put t z 2; commit t"),
    ("begin t; put t z 1; commit t; checkpoint", "begin t; put t z 2; commit t; checkpoint"),
    (
      "begin t; put t y 1; commit t; checkpoint; {ending}",
      "begin t; put t y 2; commit t; checkpoint; {ending}",
    ),
    (ending, "{ending}; {ending}"),
    (ending, ""),
    ("", "resize 5K"),
  )
  with_store(log_size: 400, scene: () => {
    expect run_script("begin t; put t k 1; prepare t a").exit_code == 0
    write_file("other/store", read_file_bytes("db/store") else panic("init made it"))
    expect run_script(other_history, store: "other").exit_code == 0
    other = read_file_bytes("other/store") else panic("it was copied there")

    first = start_run("db", own_history)
    write_file("db/store", other)  // As with cp, it's still the same file.
    expect finish_run(first, statements) == 3
    expect first.stderr() == "prepared: the store was moved or replaced\n"
    expect read_file_bytes("db/store") == other
  })
}

// More than a run takes to resize its log.
const max_operations = 60

// Whether a resize to 2K has written its new file, and has yet to rename it.
fn has_written_draft() -> Bool {
  main_host().edit_disk(disk => {
    disk.files.any((name, bytes) => name.contains("/.store") and bytes.size > 2048)
  })
}

test "a swap partway through a resize is only missed if it's of the file, and comes at the very end"
    with scenarios {
  set_time_limit(120s)
  (how, operation) = (each(Swap.folder, :link_to_file, :file), each(1..=max_operations))
  with_store(() => {
    make_two_stores()
    other = read_file_bytes("top/b/store")
    first = start_run(how.path, "")
    (exit_code, was_written) = sim.pause_at_file_operation(
      operation,
      1m,
      () => finish_run(first, "resize 2K"),
      _ => {
        swap_stores(how)
        has_written_draft()
      },
    )

    if operation == max_operations { expect was_written is none }  // So none was left out.
    if was_written is none { return }
    if not (how.moves_file and was_written == true) {
      expect read_file_bytes("{how.other}/store") == other
    }

    expect exit_code == 0 or (exit_code == 3 and how.moves_file)
    expect run_script("verdict a commit", store: how.own).exit_code == 0
  })
}
