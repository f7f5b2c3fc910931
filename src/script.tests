test "each statement parses" {
  expect parse("begin t") == :work("t", :begin)
  expect parse("  get\tt  clé ") == :work("t", :get("clé"))
  expect parse("delete t k") == :work("t", :delete("k"))
  expect parse("commit t") == :work("t", :commit)
  expect parse("abort t") == :work("t", :abort)
  expect parse("prepare t g") == :work("t", :prepare("g"))
  expect parse("verdict g abort") == :settle("g", :verdict(:abort))
  expect parse("force g commit") == :settle("g", :force(:commit))
  expect parse("dismiss g") == :settle("g", :dismiss)
  expect parse("repair g") == :repair("g")
  expect parse("cancel t") == :cancel("t")
  expect parse("checkpoint") == :checkpoint
  expect parse("resize 64M") == :resize(64 << 20)
  expect parse("restart") == :restart
  expect parse("show locks") == :show(:locks)
}

test "a value is the rest of its line" {
  expect parse("put  t\tk   two  words # and more ")
    == :work("t", :put("k", "two  words # and more"))
}

test "blank lines and comments are skipped" { expect parse(each("", " \t", " # begin")) is none }

test "a mistake says what was expected" {
  expect parse("put t k") fails SyntaxError { problem: "expected put SESSION KEY VALUE" }
  expect parse("restart now") fails SyntaxError { problem: "expected restart" }
  expect parse("verdict g maybe") fails SyntaxError { problem: "expected verdict ID commit|abort" }
  expect parse("repair g now") fails SyntaxError { problem: "expected repair ID" }
  expect parse("show") fails SyntaxError { .. }
  expect parse("show all") fails SyntaxError { .. }
  expect parse("start t") fails SyntaxError { problem: "there's no statement \"start\"" }
  expect parse("put t k a\rb") fails SyntaxError { problem: "the line has a control character" }
  expect parse([0xff]) fails SyntaxError { problem: "the line isn't UTF-8" }
}

test "a resize takes one word, which is a size from 1 byte to 1G" {
  expect parse("resize 1") == :resize(1)
  expect parse("resize 1.5k") == :resize(1536)
  expect parse("resize {each("1G", "1GiB", "1024M", "1073741824")}") == :resize(1 << 30)

  size = each("", "0", "-1", "0.5", "1073741825", "2G", "9".repeat(30), "lots", "1 K", "1K now")
  expect parse("resize {size}") fails SyntaxError {
    problem: "expected resize SIZE, from 1 byte to 1G",
  }
}

test "a control character between two lines gets them refused, whatever they are" {
  code = each(0..0xa0)
  if code is 0x09 | 0x20..=0x7e { return }

  control = Char.of(u32(code)) else panic("these are all characters")
  lines = ["# note", "#", "checkpoint", "begin t", "put t k v"]
  expect parse("{each(lines)}{control}{each(lines)}") fails SyntaxError {
    problem: "the line has a control character",
  }
}

test "no line makes the parser panic" (verb: Verb, rest: List<u8>) {
  _ = parse(concat([verb.name, " ", rest])) catch SyntaxError { .. } { none }
}
