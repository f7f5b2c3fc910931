// A scene runs the real main on a simulated machine. This folder has a file of them for each
// subject, and these are the helpers that they share.
import server/scenarios { CommandResult, run_command }
import ../main

pub const show_all = "show values\nshow locks\nshow undecided\nshow forced\n"

// Runs a test's commands on a machine that has an empty store in db.
pub fn with_store(scene: fn(), log_size: Int = 1000) {
  scenarios.run(main.main, autostart: false, () => {
    expect run_command("init db --log-size {log_size}") == CommandResult {}
    scene()
  })
}

// Runs statements that have "; " between them.
pub fn run_script(statements: Str, store: Str = "db") -> CommandResult {
  run_command("run {store}", input: statements.replace("; ", "\n") + "\n")
}

pub fn replied(exit_code: Int, lines: [Text]) -> CommandResult {
  CommandResult { exit_code, stdout: lines.join("\n") + "\n" }
}

pub fn stopped(exit_code: Int, message: Str, stdout: Str = "") -> CommandResult {
  CommandResult { exit_code, stdout, stderr: "prepared: {message}\n" }
}
