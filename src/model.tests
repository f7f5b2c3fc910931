// Compares the engine with a slow model of it, on long random scripts. The model has no file, no
// lock table, no indexes and no running totals, and a restart only makes it forget its sessions.
// All that it shares with the engine is the type of a record, to find out how large one is.
import bytes
import io
import random
import system { FakeDisk }
import ./engine { Engine }
import ./helpers { new_engine, play }
import ./ledger { Outcome, Record, Step, Value, Work, Writes }
import ./locks { Held }
import ./log_file { Capacity }
import ./serials { Serial, Serials }

with Fs, Disk, FileInfo, FileControl = FakeDisk.new()

const keys: List<Text> = ["a", "b", "c", "d"]
const sessions: List<Text> = ["s", "t", "u", "v"]
const ids: List<Text> = ["f", "gg", "hhh"]
const outcomes: List<Text> = ["commit", "abort"]
const roomy_disk = 1_000_000  // free bytes

// `arg` is a key, an id, an outcome or a size.
data Line { verb: Text, name: Text = "", arg: Text = "", value: Text = "" }

fn Line.text(self) -> Text { "{@verb} {@name} {@arg} {@value}" }

// An empty value stands for none. A promise's owner is "prepared ID".
data Transaction {
  reads: Set<Text> = Set(),
  writes: Map<Text, Text> = Map(),
  blocked: Int = 0,
  exposed_to: Set<Text> = Set(),  // ids
}

// A forced outcome, with all the values as they'd have been just after each outcome.
data Override {
  outcome: Text,
  written: Set<Text>,
  after: Map<Text, Map<Text, Text>>,
  serial: Serial,
  suspects: Set<Text>,
  entangled: Set<Text> = Set(),  // ids
  heard: Set<Text> = Set(),
  endings: Map<Text, Text> = Map(),  // for each key that has been written since the force
}

data Model {
  log_size: Int,
  logged: Int = 0,  // how much of the log has been written
  is_disk_full: Bool = false,
  forces: Size = 0,
  values: Map<Text, Text> = Map(),
  live: Map<Text, Transaction> = Map(),  // by owner
  forced: Map<Text, Override> = Map(),
  stalled: Map<Text, List<Line>> = Map(),  // in the order that they began to wait
  replies: List<Text> = [],
}

fn Model.say(edit self, name: Str, reply: Str) { @replies.push("{name}: {reply}") }

fn size_of(record: Record) -> Int { 16 + bytes.encode(record).size }

fn Transaction.saved_writes(self) -> Writes {
  Map.of(@writes.keys(), key => {
    (copy key, if @writes[key] == "" { Value.absent } else { Value.present(@writes[key]) })
  })
}

fn Transaction.saved_work(self) -> Work {
  var held: Held = Map()
  for key in @reads { held[key] = :shared }
  for key, _ in @writes { held[key] = :exclusive }
  Work { held, writes: @saved_writes() }
}

fn Transaction.size_as(self, id: Str) -> Int { size_of(:prepared(id, @saved_work())) }

fn Model.saved_exposure(self, name: Str) -> Serials {
  var serials = Serials.new()
  for id in @live[name].exposed_to { serials.add_all(Serials.of(@forced[id].serial)) }
  serials
}

fn Model.commit_size(self, name: Str) -> Int {
  (writes, exposure) = (@live[name].saved_writes(), @saved_exposure(name))
  size_of(
    if exposure.is_empty() { :committed(writes) } else { :exposed_commit(writes, name, exposure) }
  )
}

fn Model.prepare_size(self, name: Str, id: Str) -> Int {
  (work, exposure) = (@live[name].saved_work(), @saved_exposure(name))
  size_of(
    if exposure.is_empty() { :prepared(id, work) } else { :exposed_prepare(id, work, exposure) }
  )
}

fn Model.carried(self) -> Int {
  ids.sum(id => @live.get("prepared {id}")?.size_as(id) else 0)
}

// A promise may yet be forced, hear a verdict each way, and be dismissed.
fn room_for_steps(id: Str, steps: Int = 4) -> Int { steps * (34 + id.size) }

fn Model.reserved(self) -> Int {
  ids.sum(id => match @forced.get(id) {
    some(entry) => room_for_steps(id, 3 - entry.heard.size)
    none => if @live.has("prepared {id}") { room_for_steps(id) } else { 0 }
  })
}

fn Model.free(self) -> Int { @log_size - @logged - @reserved() }

// This and `log` return why they were refused, if they were.
fn Model.checkpoint(edit self) -> Text? {
  if @is_disk_full { return "the checkpoint failed (the disk is full)" }
  @logged = @carried()
  none
}

fn Model.resize(edit self, size: Int) -> Text {
  least = @carried() + @reserved()
  if size < least {
    return "refused: the log needs at least {least} bytes, for what's carried and reserved"
  }

  if @checkpoint() is some(reason) { return "refused: {reason}" }
  "done, from {replace(edit @log_size, size)} to {size} bytes"
}

fn Model.log(edit self, size: Int, reservation: Int = 0) -> Text? {
  (needed, available) = (size + reservation, @log_size - @carried() - @reserved())
  if needed > available {
    return "it needs {needed} bytes of log, and {available} are available"
  }

  if needed > @free() and @checkpoint() is some(reason) { return reason }
  @logged += size
  none
}

// A step is never refused, and takes no checkpoint.
fn Model.log_step(edit self, line: Line) {
  step: Step = match Outcome.from_name(line.arg) {
    some(outcome) => if line.verb == "force" { :traced_force(outcome) } else { :verdict(outcome) }
    none => :dismiss
  }

  @logged += size_of(:settled(line.name, step))
}

fn Model.blockers(self, line: Line) -> List<Text> {
  if line.verb is not "get" | "put" | "delete" { return [] }
  @live.keys().filter(owner => {
    other = @live[owner]
    owner != line.name
      and (other.writes.has(line.arg) or (line.verb != "get" and other.reads.has(line.arg)))
  })
}

fn Model.waits_for(self, line: Line, owner: Str) -> Bool {
  @blockers(line).any(other => {
    other == owner or (@stalled.get(other) is some(lines) and @waits_for(lines[0], owner))
  })
}

fn Model.values_after(self, owner: Str, outcome: Str) -> Map<Text, Text> {
  var values = copy @values
  if outcome == "commit" {
    for key, value in @live[owner].writes { values[key] = value }
  }

  values
}

fn Model.trace(edit self, owner: Str) {
  for id in @forced.keys() {
    edit entry = @forced[id]
    for key, _ in @live[owner].writes {
      if @live[owner].exposed_to.has(id) {
        entry.suspects.add(key)
        entry.endings[key] = ", tainted by {owner}"
      } else {
        entry.suspects.swap_remove(key)
        entry.endings[key] = ", replaced"
      }
    }
  }
}

fn Model.finish(edit self, owner: Str, outcome: Str) {
  @values = @values_after(owner, outcome)
  if outcome == "commit" { @trace(owner) }
  @live.swap_remove(owner)
}

fn Model.roll_back(edit self, name: Str, reason: Str) {
  @finish(name, "abort")
  @say(name, "refused: {reason}; rolled back")
}

fn past(outcome: Str) -> Str {
  if outcome == "commit" { "committed" } else { "aborted" }
}

fn opposite(outcome: Str) -> Text {
  if outcome == "commit" { "abort" } else { "commit" }
}

fn Model.work(edit self, line: Line) {
  (name, arg) = (line.name, line.arg)
  if line.verb == "begin" and @live.has(name) {
    return @say(name, "refused: a transaction is open")
  }

  if line.verb != "begin" and not @live.has(name) {
    return @say(name, "refused: no transaction is open")
  }

  if @waits_for(line, name) { return @roll_back(name, "waiting for {arg} would deadlock") }
  if not @blockers(line).is_empty() { return @wait(line) }

  match line.verb[..] {
    "begin" => {
      @live[name] = Transaction {}
      @say(name, "begun")
    }
    "get" => {
      @live[name].reads.add(arg)
      for id, entry in @forced {
        if entry.suspects.has(arg) and not @live[name].writes.has(arg) {
          @live[name].exposed_to.add(id)
        }
      }

      value = @live[name].writes.get(arg) else @values.get(arg) else ""
      @say(name, if value == "" { "{arg} is absent" } else { "{arg} = {value}" })
    }
    "put" | "delete" => {
      @live[name].writes[arg] = line.value
      @say(name, if line.verb == "put" { "wrote {arg}" } else { "deleted {arg}" })
    }
    "prepare" => @prepare(name, arg)
    else => {
      if line.verb == "commit"
          and @live[name].writes.size > 0
          and @log(@commit_size(name)) is some(reason) {
        return @roll_back(name, reason)
      }

      @finish(name, line.verb)
      @say(name, past(line.verb))
    }
  }
}

fn Model.wait(edit self, line: Line) {
  blockers = @blockers(line).sorted()
  @stalled[line.name] = [line]
  @say(line.name, "waits for {line.arg}, held by {blockers.join(", ")}")

  promised = ids.filter(id => blockers.has("prepared {id}"))
  if promised.is_empty() { return }
  if @log(size_of(:blocked(promised))) is some(reason) {
    return @replies.push("  the wait wasn't counted: {reason}")
  }

  for id in promised { @live["prepared {id}"].blocked += 1 }
}

fn Model.prepare(edit self, name: Str, id: Str) {
  if @live.has("prepared {id}") or @forced.has(id) {
    return @roll_back(name, "the id {id} is in use")
  }

  if @log(@prepare_size(name, id), room_for_steps(id)) is some(reason) {
    return @roll_back(name, reason)
  }

  @live["prepared {id}"] = copy @live[name]
  @finish(name, "abort")
  @say(name, "prepared as {id}")

  waiting = @stalled.count((_, lines) => @blockers(lines[0]).has("prepared {id}"))
  if waiting == 0 { return }
  if @log(size_of(:inherited(id, waiting))) is some(reason) {
    return @replies.push("  the wait wasn't counted: {reason}")
  }

  @live["prepared {id}"].blocked += waiting
}

fn Line.prepares(self, id: Str) -> Bool { @verb == "prepare" and @arg == id }

fn Model.abort_early(edit self, id: Str) {
  @say("verdict {id}", "aborted before it was prepared")
  var rolled_back = List<(Text, List<Line>)>()
  for session in sessions {
    var lines = copy (@stalled.get(session) else continue)
    while lines.find_where(line => line.prepares(id)) is some(at) {
      earlier = lines[..at].find_last_where(line => line.verb is "commit" | "abort" | "prepare")
      from = (earlier else -1) + 1
      lines.remove_range(from, at + 1)
      @say(session, "canceled by the verdict, with {counted(at + 1 - from, "stalled statement")}")
      if earlier is none { @live.swap_remove(session) }
    }

    if @live.has(session) {
      @stalled[session] = lines
    } else {
      @stalled.retain((other, _) => other != session)
      if not lines.is_empty() { rolled_back.push((session, lines)) }
    }
  }

  for (session, lines) in rolled_back { @resume(session, lines) }
}

fn Model.resume(edit self, session: Str, lines: [Line]) {
  @say(session, "resumed")
  for next in lines {
    if edit @stalled.get(session) is some(queue) { queue.push(next) } else { @work(next) }
  }
}

fn Model.settle(edit self, line: Line) {
  (id, outcome) = (line.name, line.arg)
  (subject, promise) = ("{line.verb} {id}", "prepared {id}")
  match line.verb[..] {
    "verdict" if @live.has(promise) => {
      @log_step(line)
      @finish(promise, outcome)
      @say(subject, past(outcome))
    }
    "verdict" if @forced.has(id) => {
      if @forced[id].heard.add(outcome) { @log_step(line) }
      chosen = copy @forced[id].outcome
      if outcome == chosen { return @say(subject, "agrees with the forced {chosen}") }
      @say(subject, "DAMAGE: told to {outcome}, but it was forced to {chosen}")
      @replies.append(@damage_rows(id))
    }
    "verdict"
      if outcome == "abort" and @stalled.any((_, lines) => lines.any(each => each.prepares(id))) =>
        @abort_early(id)
    "verdict" => @say(subject, "refused: it's neither undecided nor on record as forced")
    "force" if @live.has(promise) => {
      @log_step(line)
      after = Map.of(outcomes, each => (copy each, @values_after(promise, each)))
      written = Set.of(@live[promise].writes.keys())
      suspects = written.filter(key => quoted(after["commit"], key) != quoted(after["abort"], key))
      @forces += 1
      var entry = Override { outcome, written, after, serial: @forces, suspects }
      for other in @forced.keys() {
        if @forced[other].suspects.has_any(written.union(@live[promise].reads)) {
          @forced[other].entangled.add(id)
          entry.entangled.add(other)
        }
      }

      @finish(promise, outcome)
      @forced[id] = entry
      @say(subject, "{past(outcome)}, and on record until dismissed")
    }
    "force" => @say(subject, "refused: it isn't undecided")
    _ if @forced.swap_remove(id) is some(entry) => {
      @log_step(line)
      for owner in @live.keys() { @live[owner].exposed_to.swap_remove(id) }
      for other in @forced.keys() { @forced[other].entangled.swap_remove(id) }
      @say(subject, "done; it was {entry.summary()}")
      if entry.heard.is_empty() {
        @replies.push("  a verdict that comes now can't be checked against it")
      }
    }
    else => @say(subject, "refused: it isn't on record as forced")
  }
}

fn Model.repair(edit self, id: Str) -> Text {
  entry = copy (@forced.get(id) else return "refused: it isn't on record as forced")
  if not entry.heard.has(opposite(entry.outcome)) { return "refused: no verdict contradicts it" }
  if entry.heard.has(entry.outcome) { return "refused: its verdicts disagree" }
  if entry.entangled.keys().min() is some(other) { return "refused: it's entangled with {other}" }

  restored = keys.filter(key => entry.suspects.has(key) and not entry.endings.has(key))
  for key in restored {
    holders = @blockers(Line { verb: "put", arg: key }).sorted()
    if not holders.is_empty() { return "refused: {key} is held by {holders.join(", ")}" }
  }

  if restored.size > 0 and @log(size_of(:repaired(id))) is some(reason) {
    return "refused: {reason}"
  }

  for key in restored {
    @values[key] = entry.after[opposite(entry.outcome)].get(key) else ""
    for other in @forced.keys() {
      @forced[other].suspects.swap_remove(key)
      @forced[other].endings[key] = if other == id { ", repaired" } else { ", replaced" }
    }
  }

  "restored {counted(restored.size, "key")}, {@forced[id].suspects.size} still suspect"
}

fn Model.execute(edit self, line: Line) -> List<Text> {
  name = line.name
  match line.verb[..] {
    "checkpoint" => {
      reply = if @checkpoint() is some(reason) { "refused: {reason}" } else { "done" }
      @say("checkpoint", reply)
    }
    "resize" => {
      reply = @resize(line.arg.to_int() else panic("a size is given in bytes"))
      @say("resize", reply)
    }
    "restart" => {
      for session in sessions {
        if @live.swap_remove(session) is not none { @say(session, "rolled back by the restart") }
      }

      @stalled.clear()
      @say("restart", "done")
    }
    "cancel" if @live.has(name) => {
      @finish(name, "abort")
      dropped = @stalled.get(name)?.size else 0
      @stalled.retain((other, _) => other != name)
      @say(name, "canceled, with {counted(dropped, "stalled statement")}")
    }
    "cancel" => @say(name, "refused: no transaction is open")
    "verdict" | "force" | "dismiss" => @settle(line)
    "repair" => {
      reply = @repair(name)
      @say("repair {name}", reply)
    }
    _ if @stalled.has(name) => {
      @stalled[name].push(line)
      @say(name, "queued")
    }
    else => @work(line)
  }

  while @stalled.values().first_where(lines => @blockers(lines[0]).is_empty()) is some(lines) {
    session = lines[0].name
    @stalled.retain((other, _) => other != session)
    @resume(session, lines)
  }

  replace(edit @replies, [])
}

fn section(title: Str, rows: [Text]) -> List<Text> {
  var lines: List<Text> = ["{title}: {rows.size}"]
  for row in rows { lines.push("  {row}") }
  lines
}

fn Model.value_rows(self) -> List<Text> {
  keys.filter(key => (@values.get(key) else "") != "").map(key => "{key} = {@values[key]}")
}

fn Model.lock_rows(self) -> List<Text> {
  keys.filter_map(key => {
    holders = @blockers(Line { verb: "put", arg: key }).sorted()
    mode = if @live.any((_, each) => each.writes.has(key)) { "exclusive" } else { "shared" }
    if holders.is_empty() { none } else { "{key}: {mode}, held by {holders.join(", ")}" }
  })
}

fn Model.undecided_rows(self) -> List<Text> {
  var ranked = List<(Int, Int, Int, Text)>()
  for id in ids {
    promise = @live.get("prepared {id}") else continue
    behind = @stalled.values().filter(lines => @waits_for(lines[0], "prepared {id}"))
    statements = behind.sum(lines => lines.size)
    held = keys.count(key => promise.reads.has(key) or promise.writes.has(key))
    stalls = "{counted(statements, "statement")} in {counted(behind.size, "session")}"
    past = "has blocked {counted(promise.blocked, "request")}, holds {counted(held, "lock")}"
    ranked.push((-statements, -promise.blocked, -held, "{id}: stalls {stalls}, {past}"))
  }

  ranked.sort()
  List.filled_by(ranked.size, i => "{i + 1}. {ranked[i].3}")
}

fn counted(n: Int, noun: Str) -> Text {
  if n == 1 { "1 {noun}" } else { "{n} {noun}s" }
}

fn Override.summary(self) -> Text {
  standing = match @heard.size {
    0 => "awaiting its verdict"
    2 => "both CONTRADICTED and confirmed by verdicts"
    _ if @heard.has(@outcome) => "confirmed by its verdict"
    else => "CONTRADICTED by its verdict"
  }

  "forced to {@outcome}, {standing}"
}

// Compares what the forced outcome left with what a verdict that contradicts it would have.
fn Model.damage_rows(self, id: Str) -> List<Text> {
  entry = @forced[id]
  verdict = entry.heard.keys().first_where(heard => heard != entry.outcome) else return []
  keys.filter(key => entry.written.has(key) or entry.suspects.has(key)).map(key => {
    (left, due) = (quoted(entry.after[entry.outcome], key), quoted(entry.after[verdict], key))
    now = "is now {quoted(@values, key)}{entry.endings.get(key) else ""}"
    if not entry.written.has(key) { return "    {key}: {now}" }
    "    {key}: was left {left}, should have been {due}, {now}"
  })
}

fn quoted(values: Map<Text, Text>, key: Str) -> Text {
  if values.get(key) is some(value) and value != "" { "\"{value}\"" } else { "absent" }
}

fn Model.forced_report(self) -> List<Text> {
  var lines: List<Text> = ["forced: {@forced.size}"]
  for id in ids {
    entry = @forced.get(id) else continue
    lines.push("  {id}: {entry.summary()}")
    lines.append(@damage_rows(id))
  }

  lines
}

fn Model.space_report(self) -> List<Text> {
  [
    "space: {@log_size} bytes of log",
    "  {@carried()} carried for undecided transactions",
    "  {@reserved()} reserved for finishing",
    "  {@logged - @carried()} to be freed by a checkpoint",
    "  {@free()} free",
  ]
}

fn pick(edit rng: random.Rng, words: [Text]) -> Text { words[rng.below(words.size)] }

fn random_line(edit rng: random.Rng) -> Line {
  (name, key, id) = (pick(edit rng, sessions), pick(edit rng, keys), pick(edit rng, ids))
  outcome = pick(edit rng, outcomes)
  match rng.below(50) {
    0..=9 => Line { verb: "begin", name }
    10..=19 => Line { verb: "get", name, arg: key }
    20..=27 => Line { verb: "put", name, arg: key, value: "{rng.below(100)}" }
    28..=29 => Line { verb: "delete", name, arg: key }
    30..=33 => Line { verb: outcome, name }
    34..=38 => Line { verb: "prepare", name, arg: id }
    39..=42 => Line { verb: "verdict", name: id, arg: outcome }
    43..=44 => Line { verb: "force", name: id, arg: outcome }
    45..=46 => Line { verb: "dismiss", name: id }
    47 => Line { verb: "cancel", name }
    48 => Line { verb: "checkpoint" }
    else => Line { verb: "restart" }
  }
}

// Wastes fewer statements than `random_line`, and has longer values, so that the log fills up.
fn eager_line(edit rng: random.Rng, model: Model) -> Line {
  line = random_line(edit rng)
  if not sessions.has(line.name) { return line }
  if not model.live.has(line.name) { return Line { verb: "begin", name: line.name } }
  if line.verb == "begin" { return Line { verb: "commit", name: line.name } }
  Line { ..line, value: line.value.repeat(1 + rng.below(30)) }
}

// Once several sessions wait, mostly sends them more transactions, and aborts those.
fn hasty_line(edit rng: random.Rng, model: Model) -> Line {
  if model.stalled.size < 2 or rng.below(5) == 0 { return eager_line(edit rng, model) }

  (name, id) = (pick(edit rng, model.stalled.keys()), pick(edit rng, ids))
  has_ended = model.stalled[name].last()?.verb is some("commit" | "abort" | "prepare")
  match rng.below(7) {
    0 => Line { verb: "verdict", name: id, arg: "abort" }
    _ if has_ended => Line { verb: "begin", name }
    1..=3 => Line { verb: "put", name, arg: pick(edit rng, keys), value: "1" }
    else => Line { verb: "prepare", name, arg: id }
  }
}

// Mostly runs short transactions, forces them, contradicts those outcomes and repairs them. There
// are few values, so that a write often leaves its key as it was.
fn forceful_line(edit rng: random.Rng, model: Model) -> Line {
  (name, key, id) =
    (pick(edit rng, ["s", "s", "s", "t"]), pick(edit rng, keys), pick(edit rng, ids))
  outcome = pick(edit rng, outcomes)
  is_prepared = model.live.has("prepared {id}")
  match rng.below(32) {
    0..=1 => random_line(edit rng)
    2..=7 if is_prepared => Line {
      verb: pick(edit rng, ["force", "force", "verdict"]),
      name: id,
      arg: outcome,
    }
    2..=4 if model.forced.get(id) is some(entry) => Line {
      verb: "verdict",
      name: id,
      arg: opposite(entry.outcome),
    }
    5..=7 => Line { verb: "repair", name: id }
    8..=9 => Line { verb: "dismiss", name: id }
    _ if model.stalled.has(name) => Line { verb: "cancel", name }
    _ if not model.live.has(name) => Line { verb: "begin", name }
    10..=16 => Line { verb: "get", name, arg: key }
    17..=22 => Line { verb: "put", name, arg: key, value: "{rng.below(3)}" }
    23 => Line { verb: "delete", name, arg: key }
    _ if not is_prepared and not model.forced.has(id) => Line { verb: "prepare", name, arg: id }
    24..=27 => Line { verb: "commit", name }
    else => Line { verb: "get", name, arg: key }
  }
}

// Half of these are within a byte of the least that the log can be.
fn resize_line(edit rng: random.Rng, model: Model) -> Line {
  least = model.carried() + model.reserved()
  size = if rng.below(2) == 0 { least - 1 + rng.below(3) } else { rng.below(1500) }
  Line { verb: "resize", arg: "{max(size, 1)}" }
}

type Style = random | eager | hasty | forceful
type DiskSpace = roomy | full | sometimes_full

// What sort of random script to run, and on what.
data Trial {
  log_size: Capacity,
  style: Style,
  disk: DiskSpace = :roomy,
  has_resizes: Bool = false,
  statements: Int = 300,
}

fn Trial.next_line(self, edit rng: random.Rng, model: Model) -> Line {
  if @has_resizes and rng.below(8) == 0 { return resize_line(edit rng, model) }
  match @style {
    :random => random_line(edit rng)
    :eager => eager_line(edit rng, model)
    :hasty => hasty_line(edit rng, model)
    :forceful => forceful_line(edit rng, model)
  }
}

// Runs a statement on both, and returns its replies.
fn compare_after(line: Line, edit engine: Engine, edit model: Model) -> List<Text> {
  replies = play(edit engine, line.text())
  expect replies == model.execute(line)
  expect play(edit engine, "show values") == section("values", model.value_rows())
  expect play(edit engine, "show locks") == section("locks", model.lock_rows())
  expect play(edit engine, "show undecided") == section("undecided", model.undecided_rows())
  expect play(edit engine, "show forced") == model.forced_report()
  expect play(edit engine, "show space") == model.space_report()
  replies
}

fn set_disk(edit model: Model, is_full: Bool) {
  io.sync("db")  // The fake disk only frees a replaced file's space at the next sync.
  model.is_disk_full = is_full
  Fs.free_bytes = if is_full { 0 } else { roomy_disk }
}

// Runs a random script on a new engine and a new model. `watch` is given each statement's replies,
// and the model as that statement left it.
fn compare(trial: Trial, seed: u64, watch: fn([Text], Model)) {
  Fs.files.clear()
  Fs.free_bytes = roomy_disk
  var engine = new_engine(trial.log_size), rng = random.new(seed)
  var model = Model { log_size: trial.log_size }
  if trial.disk == :full { set_disk(edit model, is_full: true) }
  for _ in 0..trial.statements {
    if trial.disk == :sometimes_full and rng.below(40) == 0 {
      set_disk(edit model, is_full: not model.is_disk_full)
    }

    replies = compare_after(trial.next_line(edit rng, model), edit engine, edit model)
    watch(replies, model)
  }
}

// Does that once for each seed below `count`, so that a test can count what they reach together.
fn compare_seeds(count: Size, trial_for: fn(Size) -> Trial, watch: fn([Text], Model)) {
  for seed in 0..count { compare(trial_for(seed), u64(seed), watch) }
}

test "the engine agrees with the model after every statement" {
  // This log always has room, though it often takes a checkpoint to make it.
  compare(Trial { log_size: 800, style: :random }, u64(each(0..60)), (replies, _) => {
    expect not replies.any(reply => reply.contains("bytes of log"))
  })
}

fn cramped_trial(log_size: Capacity) -> Trial {
  Trial { log_size, style: :eager, disk: :sometimes_full }
}

test "they agree in a cramped log too, on a disk that's sometimes full" {
  set_time_limit(120s)
  var all = List<Text>(), late = List<Text>()  // Late replies are to statements that were stalled.
  compare_seeds(
    80,
    seed => cramped_trial(Capacity(170 + 4 * seed)),
    (replies, _) => {
      all.extend(replies)
      if replies.find_where(reply => reply.ends_with(": resumed")) is some(at) {
        late.extend(replies[at..])
      }
    },
  )

  // The scripts have to reach the cases that are hardest to get right.
  expect late.count(reply => reply.ends_with("are available; rolled back")) >= 10
  expect late.count(reply => reply.ends_with("is full); rolled back")) >= 10
  expect all.count(reply => reply.contains("wasn't counted")) >= 10
  expect all.count(reply => reply.contains("should have been")) >= 10
}

fn hasty_trial(seed: Size) -> Trial {
  Trial {
    log_size: Capacity(if seed % 2 == 0 { 10_000 } else { 200 + 4 * seed }),
    style: :hasty,
    disk: if seed % 4 == 1 { :full } else { :roomy },
  }
}

test "they agree when aborts overtake long lines of statements, in a full log or disk too" {
  set_time_limit(120s)
  var aborts = List<List<Text>>()  // the replies to each abort that overtook a prepare
  compare_seeds(60, hasty_trial, (replies, _) => {
    if replies[0].ends_with("before it was prepared") { aborts.push(copy replies) }
  })

  // The scripts have to reach the cases that are hardest to get right.
  expect aborts.count(replies => replies.count(reply => reply.contains("canceled")) >= 3) >= 10
  expect aborts.count(replies => replies.count(reply => reply.ends_with("resumed")) >= 2) >= 10
  expect aborts.count(replies => replies.any(reply => reply.contains("waits for"))) >= 5
}

fn forceful_trial(seed: Size) -> Trial {
  Trial {
    log_size: Capacity(if seed % 2 == 0 { 2000 } else { 200 + 6 * seed }),
    style: :forceful,
    disk: if seed % 4 == 1 { :sometimes_full } else { :roomy },
    statements: 400,
  }
}

test "they agree on where forced outcomes spread and on their repairs, in a full log or disk too" {
  set_time_limit(120s)
  var all = List<Text>()
  compare_seeds(60, forceful_trial, (replies, model) => {
    all.extend(replies)
    all.append(model.forced_report())
  })

  // The scripts have to reach the cases that are hardest to get right.
  for words in [": is now", ", tainted by s", ", tainted by prepared", ", replaced", ", repaired"] {
    expect all.count(reply => reply.contains(words)) >= 100
  }

  for words in ["restored 1", "restored 0", "disagree", "entangled", "is held by"] {
    expect all.count(reply => reply.starts_with("repair") and reply.contains(words)) >= 5
  }
}

fn resizing_trial(seed: Size) -> Trial {
  Trial {
    log_size: 600,
    style: [Style.eager, :hasty, :forceful][seed % 3],
    disk: if seed % 2 == 1 { :sometimes_full } else { :roomy },
    has_resizes: true,
  }
}

test "they agree while the log is resized, on a disk that's sometimes full" {
  set_time_limit(120s)
  var all = List<Text>(), busy_resizes = 0
  compare_seeds(45, resizing_trial, (replies, model) => {
    is_busy = not model.stalled.is_empty() and not model.forced.is_empty()
    if is_busy and replies[0].starts_with("resize: done") { busy_resizes += 1 }
    all.extend(replies)
  })

  // The scripts have to reach the cases that are hardest to get right.
  expect busy_resizes >= 10
  for words in ["needs at least", "resize: refused: the checkpoint", "are available; rolled back"] {
    expect all.count(reply => reply.contains(words)) >= 50
  }
}

type SmallLog = Int where 1 <= it <= 600

test "they agree for any size of log" (log_size: SmallLog, seed: u64) {
  compare(cramped_trial(log_size), seed, (_, _) => {})
}

test "in a cramped log, only new work is refused, and finishing gives all the room back" {
  log_size = each(150, 200, 330, 400)
  var engine = new_engine(log_size), rng = random.new(u64(each(0..10)))
  for _ in 0..300 {
    line = random_line(edit rng)
    replies = play(edit engine, line.text())
    if line.verb is "verdict" | "force" | "dismiss" {
      expect not replies[0].contains("bytes of log")
    }
  }

  _ = play(edit engine, "restart")
  Fs.free_bytes = 0
  for id in ids {
    _ = play(
      edit engine,
      "force {id} commit; verdict {id} abort; verdict {id} commit; dismiss {id}",
    )
  }

  expect play(edit engine, "show undecided; show forced") == ["undecided: 0", "forced: 0"]
  Fs.free_bytes = roomy_disk
  expect play(edit engine, "checkpoint; show space").last() == "  {log_size} free"
}

// This watches who's stalled behind whom, and knows nothing of when the engine counts.
test "a promise's count is of all the requests that were ever seen waiting for it" {
  log_size = 10_000
  var engine = new_engine(log_size), model = Model { log_size }, rng = random.new(u64(each(0..40)))
  var waits = Map<Text, Int>()              // how many of each session's requests have had to wait
  var seen = Map<Text, Set<(Text, Int)>>()  // by id
  for _ in 0..300 {
    line = eager_line(edit rng, model)
    _ = model.execute(line)
    for reply in play(edit engine, line.text()) {
      if reply.contains(": waits for ") { waits.increment(reply.cut(':').0) }
      if reply.cut_text(": prepared as ").1 is some(id) { seen[id] = Set() }
    }

    for row in play(edit engine, "show undecided")[1..] {
      id = row.words().list()[1].trim_suffix(":")
      for session, lines in model.stalled {
        if model.blockers(lines[0]).has("prepared {id}") {
          seen[id].add((copy session, waits[session]))
        }
      }

      expect row.contains("has blocked {counted(seen[id].size, "request")},")
    }
  }
}
