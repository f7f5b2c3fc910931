// Ranks the undecided transactions by how much work they block.
//
// Thousands of promises may stall the same sessions, so each waiter is only looked at once. It
// waits for one key, and so can only be reached in two ways through a *fork*, which is a key that
// has waiters and several holders. The forks cut the waits into branches that don't overlap. A
// promise's *trunk* is the branch that starts at its own locks. It stalls that trunk, and the
// branch of each fork that the trunk leads to, directly or through other forks.
import ./backlog { Backlog }
import ./ledger { Ledger, Work }
import ./locks { Held, LockTable }
import ./waits { Waits }

pub data Blocker {
  id: Text,
  statements: Int,  // those that are stalled behind it now
  sessions: Int,    // the sessions that those are in
  requests: Int,    // those that have had to wait for its locks since it was prepared
  locks: Int,
}

data Stalled { sessions: Int = 0, statements: Int = 0 }

// What's stalled behind some locks, up to the forks that they lead to.
data Branch { stalled: Stalled, forks: List<Int> }

type Survey {
  table: read LockTable,
  open: read Map<Text, Work>,
  waits: read Waits,
  backlog: read Backlog,
  forks: Set<Text> = Set(),  // those found so far, which go by their positions here
}

// Returns the worst first. `open` has each session's transaction.
pub fn rank(
  ledger: Ledger,
  table: LockTable,
  open: Map<Text, Work>,
  waits: Waits,
  backlog: Backlog,
) -> List<Blocker> {
  var survey = Survey { table, open, waits, backlog }
  trunks = ledger.promises.map((id, work) => (id[..], work.held.size, survey.trunk_of(work.held)))

  // Following a fork may find more of them. Each one's branch goes at its position.
  var branches = List<Branch>()
  while branches.size < survey.forks.size { branches.push(survey.branch_of(branches.size)) }

  // Thousands of trunks may lead to the same forks, so each set of forks is only added up once.
  var totals = Map<List<Int>, Stalled>(), blockers = List<Blocker>()
  for (id, lock_count, trunk) in trunks {
    beyond = totals.get_or_insert_by(trunk.forks, () => total_behind(trunk.forks, branches))
    blockers.push(Blocker {
      id,
      statements: trunk.stalled.statements + beyond.statements,
      sessions: trunk.stalled.sessions + beyond.sessions,
      requests: ledger.requests_blocked_by(id),
      locks: lock_count,
    })
  }

  blockers.sorted_by(each => (-each.statements, -each.requests, -each.locks, each.id[..]))
}

fn Survey.trunk_of(edit self, held: Held) -> Branch {
  var waiters = List<Text>(), forks = Set<Int>()
  @find_waiters(held, edit waiters, edit forks)
  @follow(waiters, forks)
}

// A key with several holders is held shared, so a fork's waiters are those that want to write it.
fn Survey.branch_of(edit self, fork: Int) -> Branch {
  @follow(@waits.kept_out_by(@forks.key_at(fork), :shared), Set())
}

// Finishes a branch, from the waiters and the forks that it's known to have.
fn Survey.follow(edit self, take waiters: List<Text>, take forks: Set<Int>) -> Branch {
  var stalled = Stalled {}
  while waiters.pop() is some(session) {
    stalled.sessions += 1
    stalled.statements += @backlog.stalled_in(session)
    @find_waiters(@open[session].held, edit waiters, edit forks)
  }

  Branch { stalled, forks: forks.keys().sorted() }
}

fn Survey.find_waiters(edit self, held: Held, edit waiters: List<Text>, edit forks: Set<Int>) {
  for key, mode in held {
    if @waits.count_kept_out_by(key, mode) == 0 { continue }
    if @table.holder_count(key) == 1 {
      waiters.append(@waits.kept_out_by(key, mode))
    } else {
      @forks.add(key)
      forks.add(@forks.position(key) else panic("it was just added"))
    }
  }
}

// Adds up the branches of these forks and of all those behind them, each once.
fn total_behind(forks: [Int], branches: [Branch]) -> Stalled {
  var total = Stalled {}, is_counted = List.filled(branches.size, false), pending = copy forks
  while pending.pop() is some(fork) {
    if replace(edit is_counted[fork], true) { continue }
    total.sessions += branches[fork].stalled.sessions
    total.statements += branches[fork].stalled.statements
    pending.extend(branches[fork].forks)
  }

  total
}
