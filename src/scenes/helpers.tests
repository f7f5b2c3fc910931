// A scene runs the real main on a simulated machine. This folder has a file of them for each
// subject, and these are the helpers that they share.
import file_details
import server/scenarios {
  CommandResult, HostProcess, main_host, run_command, start_command, wait_for,
}
import ../main

pub const show_all = "show values\nshow locks\nshow undecided\nshow forced\n"

// Runs a test's commands on a machine that has an empty store in db.
pub fn with_store(scene: fn(), log_size: Int = 1000) {
  scenarios.run(main.main, autostart: false, () => {
    expect run_command("init db --log-size {log_size}") == CommandResult {}
    scene()
  })
}

// Runs statements that have "; " between them.
pub fn run_script(statements: Str, store: Str = "db") -> CommandResult {
  run_command("run {store}", input: statements.replace("; ", "\n") + "\n")
}

pub fn replied(exit_code: Int, lines: [Text]) -> CommandResult {
  CommandResult { exit_code, stdout: lines.join("\n") + "\n" }
}

pub fn stopped(exit_code: Int, message: Str, stdout: Str = "") -> CommandResult {
  CommandResult { exit_code, stdout, stderr: "prepared: {message}\n" }
}

// Starts a run that stays open, and returns once it has answered the statements.
pub fn start_run(store: Str, statements: Str) -> HostProcess {
  process = start_command("run {store}")
  process.type_text(statements.replace("; ", "\n") + "\nshow locks\n")
  wait_for(1m, () => process.stdout().contains("locks: "))
  process
}

// Sends a run its last statements, and returns its exit code.
pub fn finish_run(process: HostProcess, statements: Str) -> Int? {
  process.type_text(statements.replace("; ", "\n") + "\n")
  process.close_input()
  process.wait_for_exit(10m)
}

// Statements that would each have a run go back to its file's name.
pub fn turning_point() -> Text {
  filling = "begin t; put t x {"x".repeat(100)}; commit t"
  each("checkpoint", "resize 2K", "restart", "{filling}; {filling}; {filling}")
}

pub fn move(from: Path, to: Path) {
  main_host().edit_disk(disk => {
    with Fs, Disk, FileInfo, FileControl = edit disk {
      expect Fs.rename(:path(from), :path(to)) is :done
    }
  })
}

// Makes a symbolic link, in place of any that has that name.
pub fn link(target: Path, at: Path) {
  main_host().edit_disk(disk => {
    with Fs, Disk, FileInfo, FileControl = edit disk {
      file_details.make_symlink(target, "new-link")
    }
  })

  move("new-link", at)
}

pub fn hard_link(from: Path, at: Path) {
  main_host().edit_disk(disk => {
    with Fs, Disk, FileInfo, FileControl = edit disk { file_details.make_hard_link(from, at) }
  })
}

// Makes the run's store in top/a and the other in top/b. They differ only in a promise's id.
pub fn make_two_stores() {
  for name in ["a", "b"] {
    expect run_command("init top/{name} --log-size 400").exit_code == 0
    expect run_script("begin t; put t k 1; prepare t {name}", store: "top/{name}").exit_code == 0
  }

  link("top/a", at: "current")
  link("a/store", at: "top/store")
}
