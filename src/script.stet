// Parses a script, which has one statement on each line.
import settings
import ./ledger { Outcome }
import ./log_file { Capacity }

// What a session asks of its transaction.
pub type Action =
  | begin
  | get(key: Text)
  | put(key: Text, value: Text)
  | delete(key: Text)
  | commit
  | abort
  | prepare(id: Text)

// What a coordinator or an operator says about an id.
pub type Order = verdict(Outcome) | force(Outcome) | dismiss

pub type Report = values | locks | space | undecided | forced

pub type Statement =
  | work(session: Text, Action)
  | cancel(session: Text)
  | settle(id: Text, Order)
  | repair(id: Text)
  | checkpoint
  | resize(Capacity)
  | restart
  | show(Report)

pub data SyntaxError { problem: Text }

table Verb   | operands: Str {
  begin      | " SESSION"
  get        | " SESSION KEY"
  put        | " SESSION KEY VALUE"
  delete     | " SESSION KEY"
  commit     | " SESSION"
  abort      | " SESSION"
  prepare    | " SESSION ID"
  verdict    | " ID commit|abort"
  force      | " ID commit|abort"
  dismiss    | " ID"
  repair     | " ID"
  cancel     | " SESSION"
  checkpoint | ""
  resize     | " SIZE, from 1 byte to 1G"
  restart    | ""
  show       | " values|locks|space|undecided|forced"
}

// Returns none for a blank line or a comment.
pub fn parse(line: [u8]) -> Statement? {
  text = (line.utf8() else fail SyntaxError { problem: "the line isn't UTF-8" }).trim()

  // Keys and values are printed as they are, so they mustn't be able to pass for another reply.
  // Nor may a comment hide what looks like the next line.
  if text.chars.any(c => c is '\u{0}'..='\u{8}' | '\u{a}'..='\u{1f}' | '\u{7f}'..='\u{9f}') {
    fail SyntaxError { problem: "the line has a control character" }
  }

  if text.is_empty() or text.starts_with("#") { return none }

  (word, rest) = first_word(text)
  verb = Verb.from_name(word) else fail SyntaxError { problem: "there's no statement \"{word}\"" }
  statement = statement_of(verb, rest)
    else fail SyntaxError { problem: "expected {verb.name}{verb.operands}" }

  statement
}

fn statement_of(verb: Verb, operands: Str) -> Statement? {
  match (verb, operands.words().list()[..]) {
    (:begin, [session]) => :work(session, :begin)
    (:get, [session, key]) => :work(session, :get(key))
    (:put, [session, key, _, ..]) => :work(session, :put(key, first_word(first_word(operands).1).1))
    (:delete, [session, key]) => :work(session, :delete(key))
    (:commit, [session]) => :work(session, :commit)
    (:abort, [session]) => :work(session, :abort)
    (:prepare, [session, id]) => :work(session, :prepare(id))
    (:verdict, [id, outcome]) => :settle(id, :verdict(try Outcome.from_name(outcome)))
    (:force, [id, outcome]) => :settle(id, :force(try Outcome.from_name(outcome)))
    (:dismiss, [id]) => :settle(id, :dismiss)
    (:repair, [id]) => :repair(id)
    (:cancel, [session]) => :cancel(session)
    (:checkpoint, []) => :checkpoint
    (:resize, [size]) => :resize(try parse_capacity(size))
    (:restart, []) => :restart
    (:show, [report]) => :show(try Report.from_name(report))
    else => none
  }
}

// Reads a log's size, in bytes or with a unit such as K, M or G.
pub fn parse_capacity(text: Str) -> Capacity? {
  Capacity.of(try settings.SizeBase.binary.parse_size(text))
}

const blank = ascii_set(" \t")

// Splits text that doesn't start with a blank into its first word and the rest.
fn first_word(text: Str) -> (Str, Str) {
  end = text.find_in(blank) else text.size
  (text[..end], text[end..].trim_start())
}
