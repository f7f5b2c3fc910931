import io
import ./engine { Engine }
import ./log_file { Capacity }
import ./own_file { OwnFile }
import ./replies { Replies }
import ./script
import ./store

pub fn new_engine(log_size: Capacity = 10_000) -> Engine {
  store.create("db", log_size)
  open_engine()
}

pub fn open_engine() -> Engine { Engine.open(OwnFile.open("db")) }

fn execute_all(edit engine: Engine, statements: Str) -> Replies {
  var replies = Replies.new()
  for line in statements.split_text("; ") {
    engine.execute(script.parse(line) else panic("a statement is missing"), edit replies)
  }

  replies
}

fn lines_of(take replies: Replies) -> List<Text> {
  replies.take_text().lines().map(line => copy line)
}

// Runs statements that have "; " between them, and returns the lines of their replies.
pub fn play(edit engine: Engine, statements: Str) -> List<Text> {
  lines_of(execute_all(edit engine, statements))
}

// The same, for statements that only set a test up. None may be refused.
pub fn set_up(edit engine: Engine, statements: Str) {
  expect play(edit engine, statements).filter(line => line.contains("refused")) == []
}

// The same, as a whole run of the store, which is made if there's none. A last line gives the exit
// code.
pub fn run(statements: [Str]) -> List<Text> {
  var engine = if io.exists("db") { open_engine() } else { new_engine() }
  var replies = execute_all(edit engine, statements.join("; "))
  engine.close(edit replies)
  replies.say("exit {replies.status.exit_code}")
  lines_of(replies)
}
