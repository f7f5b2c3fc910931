import random

// Follows every path, which ends because the waits have no cycle.
fn Waits.is_behind(self, owner: Owner, session: Str, table: LockTable) -> Bool {
  :session(name) = owner else return false
  wait = @by_session.get(name) else return name == session
  table.blockers(owner, wait.key, wait.mode).any(next => @is_behind(next, session, table))
}

test "both searches find just the real cycles, whichever finishes first" {
  var cycles = 0
  for seed in 0..300 {
    var rng = random.new(u64(seed)), waits = Waits.new(), table = LockTable.new()
    var open = Map<Text, Work>()
    for _ in 0..80 {
      (session, key) = ("s{rng.below(12)}", "k{rng.below(8)}")
      mode: Mode = if rng.below(3) == 0 { :exclusive } else { :shared }
      if not open.has(session) { open[session] = Work {} }
      if rng.below(8) == 0 {
        // Nobody is resumed, so this leaves waiters that could go on.
        waits.remove(session)
        table.release_all(:session(session), replace(edit open[session].held, Map()))
      } else if waits.has(session) {
        continue
      } else if table.acquire(:session(session), key, mode) {
        open[session].held[key] = table.mode(:session(session), key) else panic("it was granted")
      } else {
        blockers = table.blockers(:session(session), key, mode)
        is_cycle = blockers.any(owner => waits.is_behind(owner, session, table))
        behind =
          waits.by_session.keys().filter(name => waits.is_behind(:session(name), session, table))
        expect waits.leads_to(blockers, session, table, 1000) == is_cycle
        expect waits.stalled_behind(open[session].held, open, 1000) == Set.of(behind)
        expect waits.would_deadlock(session, key, mode, table, open) == is_cycle
        if is_cycle { cycles += 1 } else { waits.add(session, key, mode) }
      }
    }
  }

  expect cycles >= 100
}
