// Compares the engine with a slow model of it, on long random scripts. The model has no log, no
// lock table and no indexes, and a restart only makes it forget its sessions. It shares no code
// with the engine.
import random
import system { FakeDisk }
import ./helpers { new_engine, play }

with Fs, Disk, FileInfo, FileControl = FakeDisk.new()

const keys: List<Text> = ["a", "b", "c", "d"]
const sessions: List<Text> = ["s", "t", "u", "v"]
const ids: List<Text> = ["f", "g", "h"]

// `arg` is a key, an id or an outcome.
data Line { verb: Text, name: Text = "", arg: Text = "", value: Text = "" }

// An empty value stands for none. A promise's owner is "prepared ID".
data Transaction { reads: Set<Text> = Set(), writes: Map<Text, Text> = Map(), blocked: Int = 0 }
data Override { outcome: Text, heard: Set<Text> = Set() }

data Model {
  values: Map<Text, Text> = Map(),
  live: Map<Text, Transaction> = Map(),  // by owner
  forced: Map<Text, Override> = Map(),
  stalled: Map<Text, List<Line>> = Map(),  // in the order that they began to wait
  news: List<Text> = [],
}

fn Model.blockers(self, line: Line) -> List<Text> {
  if line.verb is not "get" | "put" | "delete" { return [] }
  @live.keys().filter(owner => {
    other = @live[owner]
    owner != line.name
      and (other.writes.has(line.arg) or (line.verb != "get" and other.reads.has(line.arg)))
  })
}

fn Model.waits_for(self, line: Line, owner: Str) -> Bool {
  @blockers(line).any(other => {
    other == owner or (@stalled.get(other) is some(lines) and @waits_for(lines[0], owner))
  })
}

fn Model.finish(edit self, owner: Str, outcome: Str) {
  transaction = @live.swap_remove(owner) else panic("it's live")
  if outcome == "commit" {
    for key, value in transaction.writes { @values[key] = value }
  }
}

fn Model.work(edit self, line: Line) {
  name = line.name
  if edit @stalled.get(name) is some(lines) { return lines.push(line) }
  if @live.has(name) == (line.verb == "begin") { return @news.push("{name}: refused") }
  if @waits_for(line, name) {
    @finish(name, "abort")
    return @news.push("{name}: refused")
  }

  blockers = @blockers(line)
  if not blockers.is_empty() {
    for owner in blockers {
      if owner.starts_with("prepared") { @live[owner].blocked += 1 }
    }

    @stalled[name] = [line]
    return
  }

  match line.verb[..] {
    "begin" => @live[name] = Transaction {}
    "get" => {
      @live[name].reads.add(line.arg)
      value = @live[name].writes.get(line.arg) else @values.get(line.arg) else ""
      @news.push(
        if value == "" { "{name}: {line.arg} is absent" } else { "{name}: {line.arg} = {value}" }
      )
    }
    "put" | "delete" => @live[name].writes[line.arg] = line.value
    "prepare" => {
      if @live.has("prepared {line.arg}") or @forced.has(line.arg) {
        @news.push("{name}: refused")
      } else {
        @live["prepared {line.arg}"] = copy @live[name]
      }

      @finish(name, "abort")
    }
    else => @finish(name, line.verb)
  }
}

fn Model.execute(edit self, line: Line) {
  promise = "prepared {line.name}"
  match line.verb[..] {
    "checkpoint" => {}
    "restart" => {
      @live.retain((owner, _) => owner.starts_with("prepared"))
      @stalled.clear()
    }
    "cancel" if @live.has(line.name) => {
      @finish(line.name, "abort")
      @stalled.retain((name, _) => name != line.name)
    }
    "cancel" => @news.push("{line.name}: refused")
    "verdict" | "force" if @live.has(promise) => {
      @finish(promise, line.arg)
      if line.verb == "force" { @forced[line.name] = Override { outcome: line.arg } }
    }
    "verdict" if @forced.has(line.name) => {
      @forced[line.name].heard.add(line.arg)
      if line.arg != @forced[line.name].outcome { @news.push("verdict {line.name}: DAMAGE") }
    }
    "dismiss" if @forced.has(line.name) => @forced.swap_remove(line.name)
    "verdict" | "force" | "dismiss" => @news.push("{line.verb} {line.name}: refused")
    else => @work(line)
  }

  while @stalled.values().first_where(lines => @blockers(lines[0]).is_empty()) is some(lines) {
    @stalled.retain((name, _) => name != lines[0].name)
    for next in lines { @work(next) }
  }
}

fn section(title: Str, rows: [Text]) -> List<Text> {
  var lines: List<Text> = ["{title}: {rows.size}"]
  for row in rows { lines.push("  {row}") }
  lines
}

fn Model.value_rows(self) -> List<Text> {
  keys.filter(key => (@values.get(key) else "") != "").map(key => "{key} = {@values[key]}")
}

fn Model.lock_rows(self) -> List<Text> {
  keys.filter_map(key => {
    holders = @blockers(Line { verb: "put", arg: key }).sorted()
    mode = if @live.any((_, each) => each.writes.has(key)) { "exclusive" } else { "shared" }
    if holders.is_empty() { none } else { "{key}: {mode}, held by {holders.join(", ")}" }
  })
}

fn Model.undecided_rows(self) -> List<Text> {
  var ranked = List<(Int, Int, Int, Text)>()
  for id in ids {
    promise = @live.get("prepared {id}") else continue
    behind = @stalled.values().filter(lines => @waits_for(lines[0], "prepared {id}"))
    statements = behind.sum(lines => lines.size)
    held = keys.count(key => promise.reads.has(key) or promise.writes.has(key))
    stalls = "{counted(statements, "statement")} in {counted(behind.size, "session")}"
    past = "has blocked {counted(promise.blocked, "request")}, holds {counted(held, "lock")}"
    ranked.push((-statements, -promise.blocked, -held, "{id}: stalls {stalls}, {past}"))
  }

  ranked.sort()
  List.filled_by(ranked.size, i => "{i + 1}. {ranked[i].3}")
}

fn counted(n: Int, noun: Str) -> Text {
  if n == 1 { "1 {noun}" } else { "{n} {noun}s" }
}

fn Model.forced_rows(self) -> List<Text> {
  ids.filter_map(id => {
    entry = try @forced.get(id)
    standing = match entry.heard.size {
      0 => "awaiting its verdict"
      2 => "both CONTRADICTED and confirmed by verdicts"
      _ if entry.heard.has(entry.outcome) => "confirmed by its verdict"
      else => "CONTRADICTED by its verdict"
    }

    "{id}: forced to {entry.outcome}, {standing}"
  })
}

// Keeps what was read, and which statements were refused or found damage.
fn news_in(replies: [Text]) -> List<Text> {
  replies.filter_map(reply => {
    for mark in [": refused", ": DAMAGE"] {
      if reply.cut_text(mark) is (subject, some(_)) { return "{subject}{mark}" }
    }

    if reply.contains(" = ") or reply.ends_with(" is absent") { copy reply } else { none }
  })
}

fn pick(edit rng: random.Rng, words: [Text]) -> Text { words[rng.below(words.size)] }

fn random_line(edit rng: random.Rng) -> Line {
  (name, key, id) = (pick(edit rng, sessions), pick(edit rng, keys), pick(edit rng, ids))
  outcome = pick(edit rng, ["commit", "abort"])
  match rng.below(50) {
    0..=9 => Line { verb: "begin", name }
    10..=19 => Line { verb: "get", name, arg: key }
    20..=27 => Line { verb: "put", name, arg: key, value: "{rng.below(100)}" }
    28..=29 => Line { verb: "delete", name, arg: key }
    30..=33 => Line { verb: outcome, name }
    34..=38 => Line { verb: "prepare", name, arg: id }
    39..=42 => Line { verb: "verdict", name: id, arg: outcome }
    43..=44 => Line { verb: "force", name: id, arg: outcome }
    45..=46 => Line { verb: "dismiss", name: id }
    47 => Line { verb: "cancel", name }
    48 => Line { verb: "checkpoint" }
    else => Line { verb: "restart" }
  }
}

test "the engine agrees with the model after every statement" {
  // This log always has room, though it often takes a checkpoint to make it.
  var engine = new_engine(800), model = Model {}, rng = random.new(u64(each(0..60)))
  for _ in 0..300 {
    line = random_line(edit rng)
    replies = play(edit engine, "{line.verb} {line.name} {line.arg} {line.value}")
    model.execute(line)
    expect news_in(replies) == replace(edit model.news, [])
    expect play(edit engine, "show values") == section("values", model.value_rows())
    expect play(edit engine, "show locks") == section("locks", model.lock_rows())
    expect play(edit engine, "show undecided") == section("undecided", model.undecided_rows())
    forced = play(edit engine, "show forced").filter(row => not row.starts_with("    "))
    expect forced == section("forced", model.forced_rows())
  }
}

test "in a cramped log, only new work is refused, and finishing gives all the room back" {
  log_size = each(150, 200, 330, 400)
  var engine = new_engine(log_size), rng = random.new(u64(each(0..10)))
  for _ in 0..300 {
    line = random_line(edit rng)
    replies = play(edit engine, "{line.verb} {line.name} {line.arg} {line.value}")
    if line.verb is "verdict" | "force" | "dismiss" {
      expect not replies[0].contains("bytes of log")
    }
  }

  _ = play(edit engine, "restart")
  Fs.free_bytes = 0
  for id in ids {
    _ = play(
      edit engine,
      "force {id} commit; verdict {id} abort; verdict {id} commit; dismiss {id}",
    )
  }

  expect play(edit engine, "show undecided; show forced") == ["undecided: 0", "forced: 0"]
  Fs.free_bytes = 1_000_000
  expect play(edit engine, "checkpoint; show space").last() == "  {log_size} free"
}
