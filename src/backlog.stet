// The statements that are stalled in each session. The first of a waiting session's is the one that
// asked for the lock.
import sorted { SortedMap }
import ./script { Action }

// Statements are numbered in the order that they were sent.
pub type Backlog { by_session: Map<Text, SortedMap<Int, Action>> = Map(), last_number: Int = 0 }

pub fn Backlog.new() -> Backlog { Backlog {} }

pub fn Backlog.stalled_in(self, session: Str) -> Int { @by_session.get(session)?.size else 0 }

pub fn Backlog.first(self, session: Str) -> Action? {
  (try (try @by_session.get(session)).first()).value
}

pub fn Backlog.push(edit self, session: Str, action: Action) {
  @last_number += 1
  _ = @by_session.get_or_insert(session, SortedMap()).put(@last_number, action)
}

pub fn Backlog.drop_first(edit self, session: Str) {
  first = @by_session[session].first() else panic("a session is listed only while it has some")
  @remove(session, first.key)
}

// Returns how many statements were dropped.
pub fn Backlog.drop_all(edit self, session: Str) -> Int {
  count = @stalled_in(session)
  for _ in 0..count { @drop_first(session) }
  count
}

fn Backlog.remove(edit self, session: Str, number: Int) {
  edit actions = @by_session[session]
  _ = actions.remove(number) else panic("the statement is stalled")
  if actions.is_empty() { @by_session.swap_remove(session) }
}
