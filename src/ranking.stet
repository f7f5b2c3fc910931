// Ranks the undecided transactions by how much work they block.
import ./backlog { Backlog }
import ./ledger { Ledger, Work }
import ./waits { Waits }

pub data Blocker {
  id: Text,
  statements: Int,  // those that are stalled behind it now
  sessions: Int,    // the sessions that those are in
  requests: Int,    // those that have had to wait for its locks since it was prepared
  locks: Int,
}

// Returns the worst first. `open` has each session's transaction.
pub fn rank(
  ledger: Ledger,
  open: Map<Text, Work>,
  waits: Waits,
  backlog: Backlog,
) -> List<Blocker> {
  blockers = ledger.promises.map((id, work) => {
    sessions = waits.stalled_behind(work.held, open, Int.max_value())?.keys()
      else panic("no search reaches that limit")

    Blocker {
      id,
      statements: sessions.sum(session => backlog.stalled_in(session)),
      sessions: sessions.size,
      requests: ledger.requests_blocked_by(id),
      locks: work.held.size,
    }
  })

  blockers.sorted_by(each => (-each.statements, -each.requests, -each.locks, each.id[..]))
}
