// The statements that are stalled in each session. The first of a waiting session's is the one that
// asked for the lock.
import sorted { SortedMap }
import ./script { Action }

// Statements are numbered in the order that they were sent.
pub type Backlog {
  by_session: Map<Text, SortedMap<Int, Action>> = Map(),
  prepares: Map<Text, Set<(Text, Int)>> = Map(),  // by id, the session and number of each
  last_number: Int = 0,
}

// `was_first` is whether no other transaction's statements were stalled ahead of these.
pub data Dropped { statements: Int, was_first: Bool }

pub fn Backlog.new() -> Backlog { Backlog {} }

pub fn Backlog.stalled_in(self, session: Str) -> Int { @by_session.get(session)?.size else 0 }

pub fn Backlog.first(self, session: Str) -> Action? {
  (try (try @by_session.get(session)).first()).value
}

pub fn Backlog.push(edit self, session: Str, action: Action) {
  @last_number += 1
  _ = @by_session.get_or_insert(session, SortedMap()).put(@last_number, action)
  if action is :prepare(id) {
    @prepares.get_or_insert(id, Set()).add((copy session, @last_number))
  }
}

pub fn Backlog.drop_first(edit self, session: Str) {
  first = @by_session[session].first() else panic("a session is listed only while it has some")
  @remove(session, first.key)
}

// Returns how many statements were dropped.
pub fn Backlog.drop_all(edit self, session: Str) -> Int {
  count = @stalled_in(session)
  for _ in 0..count { @drop_first(session) }
  count
}

pub fn Backlog.has_prepare(self, id: Str) -> Bool { @prepares.has(id) }

// Returns the session and number of each stalled prepare of `id`, in that order.
pub fn Backlog.prepares_of(self, id: Str) -> List<(Text, Int)> {
  (@prepares.get(id) else return []).keys().sorted()
}

// Drops a prepare, and the statements of its transaction that are stalled before it.
pub fn Backlog.drop_transaction(edit self, session: Str, prepare: Int) -> Dropped {
  @remove(session, prepare)
  var statements = 1
  while @last_before(session, prepare) is some((number, action)) {
    if action is :commit | :abort | :prepare(_) { return Dropped { statements, was_first: false } }
    @remove(session, number)
    statements += 1
  }

  Dropped { statements, was_first: true }
}

fn Backlog.last_before(self, session: Str, number: Int) -> (Int, Action)? {
  var earlier = (try @by_session.get(session)).iter().less_than(number).descending()
  last = try earlier.next()
  (last.key, last.value)
}

fn Backlog.remove(edit self, session: Str, number: Int) {
  edit actions = @by_session[session]
  action = actions.remove(number) else panic("the statement is stalled")
  if actions.is_empty() { @by_session.swap_remove(session) }
  if action is :prepare(id) {
    @prepares[id].swap_remove((copy session, number))
    if @prepares[id].is_empty() { @prepares.swap_remove(id) }
  }
}
