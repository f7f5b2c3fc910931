// prepared init DIR [--log-size SIZE]
// prepared run DIR [SCRIPT]
import cli
import io
import system
import ./engine { Engine }
import ./log_file { Damaged }
import ./own_file { Moved, OwnFile }
import ./replies { Replies }
import ./script { Statement }
import ./store

// A store that takes part in distributed commit.
type Command =
  | init(dir: cli.File, Init)              // make an empty store in the folder DIR
  | run(dir: cli.File, script: cli.File?)  // run the statements in SCRIPT, or on standard input

data Init {
  log_size: Text = "4M",  // the size of the log, in bytes or with K, M or G
}

Command is cli.Cli
Init is cli.Cli { log_size as "--log-size SIZE" }

// Why a run stopped early. Replies give the exit codes of one that reaches its end.
data Stop { exit_code: u8, message: Text }

const bad_request: u8 = 2
const broken: u8 = 3

fn main() -> u8 {
  command = cli.read<Command>("prepared") catch e { return cli.report(e) }
  perform(command) catch e {
    stop = match e {
      Stop(stop) => stop
      Damaged(damage) => damaged(damage)
      Moved(_) => moved()
    }

    io.report(stop.exit_code, "prepared: {system.unquoted_line(stop.message)}")
  }
}

fn perform(command: Command) -> u8 {
  match command {
    :init(dir, options) => {
      init(dir.path(), options.log_size)
      0
    }
    :run(dir, file) => run(dir.path(), file?.path())
  }
}

fn init(folder: Path, log_size: Str) {
  capacity = script.parse_capacity(log_size)
    else fail Stop { exit_code: bad_request, message: "--log-size must be from 1 to 1G" }

  store.create(folder, capacity) catch e {
    exit_code = if e.reason is :exists | :not_folder | :invalid { bad_request } else { broken }
    fail Stop { exit_code, message: "{e}" }
  }
}

// Each line is answered before the next is read, so another program can drive this through pipes.
fn run(folder: Path, file: Path?) -> u8 {
  var input = io.reader_or_stdin(file) catch e { fail unreadable(e) }

  // An OwnFile has a lock of its own, but earlier releases only know of this one.
  _lock = io.lock("{folder}/", 0s) catch e { fail cannot_open(folder, e) }
  var engine = Engine.open(OwnFile.open(folder)) catch io.Error(e) { fail cannot_open(folder, e) }

  var replies = Replies.new(), line_number = 0
  loop {
    line_number += 1
    if (is_cut_short(edit input) catch e { fail unreadable(e) }) {
      problem = "the input ended before the line did"
      fail Stop { exit_code: bad_request, message: "line {line_number}: {problem}" }
    }

    line = (input.read_line() catch e { fail unreadable(e) }) else break
    parsed = script.parse(line) catch e {
      fail Stop { exit_code: bad_request, message: "line {line_number}: {e.problem}" }
    }

    statement = parsed else continue
    answer(edit engine, statement, edit replies) catch io.Error(e) {
      fail interrupted(line_number, e)
    }
  }

  engine.close(edit replies)
  send(edit replies)
  replies.status.exit_code
}

// Runs a statement and sends its replies. Those that came before a failure are sent too.
fn answer(edit engine: Engine, statement: Statement, edit replies: Replies) {
  engine.execute(statement, edit replies) catch e {
    send(edit replies)
    fail e
  }

  send(edit replies)
}

// Returns whether a pipe ends partway through its next line. Its writer may have died, and half a
// statement can be another statement. A file's last line may go without its line break.
fn is_cut_short(edit input: io.Reader) -> Bool {
  if input.size() is not none { return false }

  var searched = 0
  while input.fill(searched + 1) > searched {
    if input.buffered()[searched..].has('\n') { return false }
    searched = input.buffered().size
  }

  searched > 0
}

fn send(edit replies: Replies) {
  io.write_stdout(replies.take_text()) catch e {
    fail Stop { exit_code: broken, message: "a reply was lost: {e}" }
  }
}

fn unreadable(error: io.Error) -> Stop { Stop { exit_code: bad_request, message: "{error}" } }

fn cannot_open(folder: Path, error: io.Error) -> Stop {
  match error.reason {
    :missing | :not_folder | :is_folder => {
      Stop { exit_code: bad_request, message: "there's no store in {folder.display()}" }
    }
    :invalid => Stop { exit_code: bad_request, message: "{error}" }
    :busy => Stop { exit_code: bad_request, message: "the store is in use by another run" }
    else => Stop { exit_code: broken, message: "{error}" }
  }
}

fn damaged(damage: Damaged) -> Stop {
  Stop { exit_code: broken, message: "the store's file is damaged: {damage.problem}" }
}

fn moved() -> Stop {
  Stop { exit_code: broken, message: "the store was moved or replaced" }
}

fn interrupted(line_number: Int, error: io.Error) -> Stop {
  doubt = "the last change may or may not have been saved"
  Stop { exit_code: broken, message: "line {line_number}: {error}; {doubt}" }
}
