import ./engine { Engine }
import ./log_file { Capacity }
import ./own_file { OwnFile }
import ./replies { Replies }
import ./script
import ./store

pub fn new_engine(log_size: Capacity = 10_000) -> Engine {
  store.create("db", log_size)
  open_engine()
}

pub fn open_engine() -> Engine { Engine.open(OwnFile.open("db")) }

// Runs statements that have "; " between them, and returns the lines of their replies.
pub fn play(edit engine: Engine, statements: Str) -> List<Text> {
  var replies = Replies.new()
  for line in statements.split_text("; ") {
    engine.execute(script.parse(line) else panic("a statement is missing"), edit replies)
  }

  replies.take_text().lines().map(line => copy line)
}

// The same, for statements that only set a test up. None may be refused.
pub fn set_up(edit engine: Engine, statements: Str) {
  expect play(edit engine, statements).filter(line => line.contains("refused")) == []
}
