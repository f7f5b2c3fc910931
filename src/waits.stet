// The sessions that are waiting for a lock.
import sorted { SortedMap, SortedSet }
import ./ledger { Work }
import ./locks { Held, LockTable, Mode, Owner }

// Tickets rise in order of arrival.
data Wait { ticket: Int, key: Text, mode: Mode }

// The sessions that wait for one key, by their tickets.
data Line {
  readers: SortedMap<Int, Text> = SortedMap(),
  writers: SortedMap<Int, Text> = SortedMap(),
}

fn Line.asking_for(self, mode: Mode) -> edit SortedMap<Int, Text> {
  if mode == :shared { @readers } else { @writers }
}

pub type Waits {
  by_session: Map<Text, Wait> = Map(),
  by_key: Map<Text, Line> = Map(),
  // Keys that have been released, each with a ticket that no waiter who can have it is ahead of.
  // This saves looking at every waiter after every commit.
  released: SortedSet<(Int, Text)> = SortedSet(),
  woken: Deque<Text> = Deque(),  // sessions that no longer need a lock, and have yet to resume
  last_ticket: Int = 0,
}

pub fn Waits.new() -> Waits { Waits {} }

pub fn Waits.has(self, session: Str) -> Bool { @by_session.has(session) }

// Returns the sessions that are waiting for `key` in a mode that conflicts with `held`.
pub fn Waits.kept_out_by(self, key: Str, held: Mode) -> List<Text> {
  line = @by_key.get(key) else return []
  Mode.all
    .filter(mode => locks.conflict(held, mode))
    .flat_map(mode => line.asking_for(mode).values())
}

pub fn Waits.count_kept_out_by(self, key: Str, held: Mode) -> Int {
  line = @by_key.get(key) else return 0
  Mode.all.filter(mode => locks.conflict(held, mode)).sum(mode => line.asking_for(mode).size)
}

// Returns how many sessions are waiting for one of these keys, in a mode that conflicts.
pub fn Waits.count_behind(self, held: Held) -> Size {
  var count: Size = 0
  for key, mode in held { count += @count_kept_out_by(key, mode) }
  count
}

// Returns the sessions that wait for these locks, those that wait for theirs, and so on, or none if
// that takes looking at more than `limit` locks and waiters. `open` has each session's transaction.
fn Waits.stalled_behind(self, held: Held, open: Map<Text, Work>, limit: Int) -> Set<Text>? {
  var steps: Int = held.size
  if steps > limit { return none }

  var pending = held.entry_list(), seen_keys = Set<Text>(), sessions = Set<Text>()
  while pending.pop() is some(lock) {
    if not seen_keys.add(lock.key) { continue }
    steps += @count_kept_out_by(lock.key, lock.value)
    if steps > limit { return none }

    for session in @kept_out_by(lock.key, lock.value) {
      if not sessions.add(session) { continue }
      steps += open[session].held.size
      if steps > limit { return none }
      pending.append(open[session].held.entry_list())
    }
  }

  sessions
}

pub fn Waits.add(edit self, session: Str, key: Str, mode: Mode) {
  require not @by_session.has(session)

  @last_ticket += 1
  @by_session[session] = Wait { ticket: @last_ticket, key, mode }
  _ = @by_key.get_or_insert(key, Line {}).asking_for(mode).put(@last_ticket, session)
}

// Ends a session's wait, if it has one.
pub fn Waits.remove(edit self, session: Str) {
  wait = @by_session.swap_remove(session) else return
  edit line = @by_key[wait.key]
  _ = line.asking_for(wait.mode).remove(wait.ticket) else panic("a waiter is in its key's line")
  if line.readers.is_empty() and line.writers.is_empty() { @by_key.swap_remove(wait.key) }
}

pub fn Waits.note_release(edit self, key: Str) {
  if @by_key.has(key) { _ = @released.add((0, key)) }
}

// Has a session whose wait was removed resume ahead of all the waiters.
pub fn Waits.wake(edit self, session: Str) { @woken.push_back(session) }

// Returns the session that was woken first, or else the one that has waited longest, of those that
// can now have their locks.
pub fn Waits.next_ready(edit self, table: LockTable) -> Text? {
  if @woken.pop_front() is some(session) { return session }

  while @released.pop_first() is some((bound, key)) {
    session = @first_ready(key, table) else continue
    ticket = @by_session[session].ticket
    _ = @released.add((ticket, key))  // It stays until none of its waiters can go on.
    if ticket == bound { return session }
  }

  none
}

fn Waits.first_ready(self, key: Str, table: LockTable) -> Text? {
  line = try @by_key.get(key)

  // If the first reader or writer can't go on, nor can one behind it, except a key's only holder.
  var candidates = List<Text>()
  if line.readers.first() is some(reader) { candidates.push(reader.value) }
  if line.writers.first() is some(writer) { candidates.push(writer.value) }
  if table.holder_count(key) == 1
      and table.holders(key)[0] is :session(holder)
      and @by_session.get(holder) is some(wait)
      and wait.key == key {
    candidates.push(holder)
  }

  candidates.retain(session => table.can_grant(:session(session), key, @by_session[session].mode))
  candidates.min_by(session => @by_session[session].ticket)
}

// Returns whether `session` would be waiting for itself if it waited for this lock. A prepared
// transaction waits for no lock, so it's never part of such a cycle.
pub fn Waits.would_deadlock(
  self,
  session: Str,
  key: Str,
  mode: Mode,
  table: LockTable,
  open: Map<Text, Work>,
) -> Bool {
  blockers = table.blockers(:session(session), key, mode)

  // A cycle can be found from either side, and one side can be huge while the other is tiny. So the
  // two searches take turns, with a limit that grows until one of them finishes.
  var limit = 1
  loop {
    if @leads_to(blockers, session, table, limit) is some(answer) { return answer }
    if @stalled_behind(open[session].held, open, limit) is some(behind) {
      return blockers.any(owner => owner is :session(name) and behind.has(name))
    }

    limit *= 2
  }
}

// Returns whether one of `owners` waits for `session`, directly or behind others, or none if that
// takes looking at more than `limit` holders.
fn Waits.leads_to(self, owners: [Owner], session: Str, table: LockTable, limit: Int) -> Bool? {
  var steps: Int = owners.size
  if steps > limit { return none }

  var pending = copy owners, seen_keys = Set<Text>()
  while pending.pop() is some(owner) {
    :session(name) = owner else continue
    if name == session { return true }

    wait = @by_session.get(name) else continue
    if table.can_grant(owner, wait.key, wait.mode) { continue }  // It's about to resume.
    if not seen_keys.add(wait.key) { continue }
    steps += table.holder_count(wait.key)
    if steps > limit { return none }
    pending.append(table.holders(wait.key))
  }

  false
}
