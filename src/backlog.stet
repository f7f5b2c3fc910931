// The statements that are stalled in each session. The first of a waiting session's is the one that
// asked for the lock.
import sorted { SortedMap }
import ./script { Action }

// Statements are numbered in the order that they were sent.
pub type Backlog {
  by_session: Map<Text, SortedMap<Int, Action>> = Map(),
  prepares: Map<Text, Set<(Text, Int)>> = Map(),  // by id, the session and number of each
  last_number: Int = 0,
}
  claim every _, actions in @by_session { actions.is_valid() }
  claim every session: Text, number: Int {
    if action_in(@by_session, session, number) is not none { number <= @last_number }
  }
  // `prepares` lists just the stalled prepares, and has no other ids.
  claim every id: Text, session: Text, number: Int {
    (action_in(@by_session, session, number) == Action.prepare(id))
      == (@prepares.get(id) is some(places) and places.has((session, number)))
  }
  claim every _, places in @prepares { not places.is_empty() }

spec fn action_in(
  by_session: Map<Text, SortedMap<Int, Action>>,
  session: Str,
  number: Int,
) -> Action? {
  if by_session.get(session) is some(actions) { actions.get(number) } else { none }
}

pub spec fn Backlog.at(self, session: Str, number: Int) -> Action? {
  action_in(@by_session, session, number)
}

pub spec fn Backlog.is_preparing(self, id: Str) -> Bool {
  any session: Text, number: Int { @at(session, number) == Action.prepare(id) }
}

// Whether no transaction ends at `from` or after it, and before `to`.
pub spec fn Backlog.is_one_transaction(self, session: Str, from: Int, to: Int) -> Bool {
  from <= to and every number in from..to { not is_ending(@at(session, number)) }
}

// Whether a statement leads up to a prepare of `id`, with no other kind of ending in between.
pub spec fn Backlog.leads_to_prepare(self, session: Str, from: Int, id: Str) -> Bool {
  any to: Int {
    from <= to and @at(session, to) == Action.prepare(id) and every number in from..to {
      @at(session, number) == Action.prepare(id) or not is_ending(@at(session, number))
    }
  }
}

// Whether this is a prepare of `id` that would end the session's open transaction.
pub spec fn Backlog.prepares_open(self, session: Str, number: Int, id: Str) -> Bool {
  @at(session, number) == Action.prepare(id) and every earlier: Int {
    if earlier < number { not is_ending(@at(session, earlier)) }
  }
}

spec fn is_ending(action: Action?) -> Bool { action is some(:commit | :abort | :prepare(_)) }

// `was_first` is whether no other transaction's statements were stalled ahead of these.
pub data Dropped { statements: Int, was_first: Bool }

pub fn Backlog.new() -> Backlog { Backlog {} }

pub fn Backlog.stalled_in(self, session: Str) -> Int { @by_session.get(session)?.size else 0 }

pub fn Backlog.first(self, session: Str) -> Action? {
  (try (try @by_session.get(session)).first()).value
}

pub fn Backlog.push(edit self, session: Str, action: Action) {
  @last_number += 1
  _ = @by_session.get_or_insert(session, SortedMap()).put(@last_number, action)
  if action is :prepare(id) {
    @prepares.get_or_insert(id, Set()).add((copy session, @last_number))
  }
}

pub fn Backlog.drop_first(edit self, session: Str) {
  first = @by_session[session].first() else panic("a session is listed only while it has some")
  @remove(session, first.key)
}

// Returns how many statements were dropped.
pub fn Backlog.drop_all(edit self, session: Str) -> Int {
  count = @stalled_in(session)
  for _ in 0..count { @drop_first(session) }
  count
}

pub fn Backlog.has_prepare(self, id: Str) -> Bool {
  claim result == @is_preparing(id)

  @prepares.has(id)
}

// Returns the session and number of each stalled prepare of `id`, in that order.
pub fn Backlog.prepares_of(self, id: Str) -> List<(Text, Int)> {
  claim every session: Text, number: Int {
    result.has((session, number)) == (@at(session, number) == Action.prepare(id))
  }

  (@prepares.get(id) else return []).keys().sorted()
}

// Drops a prepare, and the statements of its transaction that are stalled before it.
pub fn Backlog.drop_transaction(edit self, session: Str, prepare: Int) -> Dropped {
  claim every other: Text, number: Int {
    is_dropped = other == session and (old self).is_one_transaction(session, number, prepare)
    @at(other, number) == if is_dropped { none } else { (old self).at(other, number) }
  }

  claim result.was_first == every number: Int {
    if number < prepare { @at(session, number) is none }
  }

  @remove(session, prepare)
  var statements = 1
  while @last_before(session, prepare) is some((number, action)) {
    invariant @at(session, prepare) is none
    invariant every other: Text, at: Int {
      @at(other, at) == (old self).at(other, at)
        or (other == session
          and @at(other, at) is none
          and (old self).is_one_transaction(session, at, prepare))
    }

    if action is :commit | :abort | :prepare(_) { return Dropped { statements, was_first: false } }
    @remove(session, number)
    statements += 1
  }

  Dropped { statements, was_first: true }
}

fn Backlog.last_before(self, session: Str, number: Int) -> (Int, Action)? {
  claim if result is some((found, action)) { found < number and @at(session, found) == action }
  claim every at: Int {
    if at < number and @at(session, at) is not none { result is some((found, _)) and at <= found }
  }

  var earlier = (try @by_session.get(session)).iter().less_than(number).descending()
  last = try earlier.next()
  (last.key, last.value)
}

fn Backlog.remove(edit self, session: Str, number: Int) {
  claim every other: Text, at: Int {
    @at(other, at)
      == if other == session and at == number { none } else { (old self).at(other, at) }
  }

  edit actions = @by_session[session]
  action = actions.remove(number) else panic("the statement is stalled")
  if actions.is_empty() { @by_session.swap_remove(session) }
  if action is :prepare(id) {
    @prepares[id].swap_remove((copy session, number))
    if @prepares[id].is_empty() { @prepares.swap_remove(id) }
  }
}
