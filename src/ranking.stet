// Ranks the undecided transactions by how much work they block.
import ./ledger { Ledger, Work }
import ./locks { Held }
import ./waits { Waits }

pub data Blocker {
  id: Text,
  statements: Int,  // those that are stalled behind it now
  sessions: Int,    // the sessions that those are in
  requests: Int,    // those that have had to wait for its locks since it was prepared
  locks: Int,
}

// Returns the worst first. `open` has each session's transaction.
pub fn rank(ledger: Ledger, open: Map<Text, Work>, waits: Waits) -> List<Blocker> {
  blockers = ledger.promises.map((id, work) => {
    sessions = stalled_behind(work.held, open, waits).keys()
    Blocker {
      id,
      statements: sessions.sum(session => waits.stalled_in(session)),
      sessions: sessions.size,
      requests: ledger.requests_blocked_by(id),
      locks: work.held.size,
    }
  })

  blockers.sorted_by(each => (-each.statements, -each.requests, -each.locks, each.id[..]))
}

// Returns the sessions that wait for these locks, those that wait for theirs, and so on.
fn stalled_behind(held: Held, open: Map<Text, Work>, waits: Waits) -> Set<Text> {
  var pending = held.entry_list(), seen_keys = Set<Text>(), sessions = Set<Text>()
  while pending.pop() is some(lock) {
    if not seen_keys.add(lock.key) { continue }
    for session in waits.kept_out_by(lock.key, lock.value) {
      if sessions.add(session) { pending.append(open[session].held.entry_list()) }
    }
  }

  sessions
}
