// Ranks the undecided transactions by how much work they block.
//
// Thousands of promises may stall the same sessions, so each waiter is only looked at once. It
// waits for one key, and so can only be reached in two ways through a *fork*, which is a key that
// has waiters and several holders. The forks cut the waits into branches that don't overlap.
import ./backlog { Backlog }
import ./ledger { Ledger, Work }
import ./locks { Held, LockTable }
import ./waits { Waits }

pub data Blocker {
  id: Text,
  statements: Int,  // those that are stalled behind it now
  sessions: Int,    // the sessions that those are in
  requests: Int,    // those that have had to wait for its locks since it was prepared
  locks: Int,
}

data Stalled { sessions: Int = 0, statements: Int = 0 }

// What's stalled behind some locks, up to the forks that they lead to.
data Branch { stalled: Stalled, forks: List<Int> }

type Survey {
  table: read LockTable,
  open: read Map<Text, Work>,
  waits: read Waits,
  backlog: read Backlog,
  forks: Set<Text> = Set(),  // those found so far, which go by their positions here
}

// Returns the worst first. `open` has each session's transaction.
pub fn rank(
  ledger: Ledger,
  table: LockTable,
  open: Map<Text, Work>,
  waits: Waits,
  backlog: Backlog,
) -> List<Blocker> {
  var survey = Survey { table, open, waits, backlog }, branches = List<Branch>()
  trunks = ledger.promises.map((_, work) => survey.follow(work.held, []))
  while branches.size < survey.forks.size {
    waiters = waits.kept_out_by(survey.forks.key_at(branches.size), :shared)
    branches.push(survey.follow(Map(), waiters))
  }

  var totals = Map<List<Int>, Stalled>(), blockers = List<Blocker>()
  for id, work in ledger.promises {
    trunk = trunks[blockers.size]
    beyond = totals.get_or_insert_by(trunk.forks, () => total_behind(trunk.forks, branches))
    blockers.push(Blocker {
      id,
      statements: trunk.stalled.statements + beyond.statements,
      sessions: trunk.stalled.sessions + beyond.sessions,
      requests: ledger.requests_blocked_by(id),
      locks: work.held.size,
    })
  }

  blockers.sorted_by(each => (-each.statements, -each.requests, -each.locks, each.id[..]))
}

// Returns the branch that starts with these locks and these waiters.
fn Survey.follow(edit self, held: Held, take waiters: List<Text>) -> Branch {
  var stalled = Stalled {}, forks = Set<Int>()
  @find_waiters(held, edit waiters, edit forks)
  while waiters.pop() is some(session) {
    stalled.sessions += 1
    stalled.statements += @backlog.stalled_in(session)
    @find_waiters(@open[session].held, edit waiters, edit forks)
  }

  Branch { stalled, forks: forks.keys().sorted() }
}

fn Survey.find_waiters(edit self, held: Held, edit waiters: List<Text>, edit forks: Set<Int>) {
  for key, mode in held {
    if @waits.count_kept_out_by(key, mode) == 0 { continue }
    if @table.holder_count(key) == 1 {
      waiters.append(@waits.kept_out_by(key, mode))
    } else {
      @forks.add(key)
      forks.add(@forks.position(key) else panic("it was just added"))
    }
  }
}

// Adds up the branches of these forks and of all those behind them, each once.
fn total_behind(forks: [Int], branches: [Branch]) -> Stalled {
  var total = Stalled {}, is_counted = List.filled(branches.size, false), pending = copy forks
  while pending.pop() is some(fork) {
    if replace(edit is_counted[fork], true) { continue }
    total.sessions += branches[fork].stalled.sessions
    total.statements += branches[fork].stalled.statements
    pending.extend(branches[fork].forks)
  }

  total
}
