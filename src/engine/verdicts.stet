// What a coordinator or an operator says about an id: verdicts, forces and dismissals.
part of engine

// This, `force` and `dismiss` have to work however full the log and the disk are.
fn Engine.hear_verdict(edit self, id: Str, verdict: Outcome, edit replies: Replies) {
  claim never uses files except [Store.settle]
  claim if fails { Store.settle failed }
  claim @store.capacity() == old @store.capacity()
  claim every other: Text { keeps_forced(old @store.ledger, @store.ledger, other) }

  subject = "verdict {id}"
  if @store.ledger.promises.has(id) {
    @decide(id, :verdict(verdict))
    return replies.say("{subject}: {verdict.past}")
  }

  if verdict == :abort and not @store.ledger.knows(id) and @backlog.has_prepare(id) {
    replies.say("{subject}: aborted before it was prepared")
    return @cancel_prepares(id, edit replies)
  }

  entry = @store.ledger.forced.get(id)
    else return replies.refuse(subject, "it's neither undecided nor on record as forced")

  // A verdict that's repeated is reported again, but it's only saved once.
  if not entry.has_heard(verdict) { @store.settle(id, :verdict(verdict)) }
  if verdict == entry.outcome {
    replies.say("{subject}: agrees with the forced {verdict.name}")
  } else {
    replies.report_damage(
      subject,
      "told to {verdict.name}, but it was forced to {entry.outcome.name}",
    )
    reports.show_damage(id, @store.ledger, edit replies)
  }
}

// Drops each transaction whose prepare of `id` is stalled.
fn Engine.cancel_prepares(edit self, id: Str, edit replies: Replies) {
  claim never uses files
  claim identical(@store.ledger, old @store.ledger)
  claim not @backlog.is_preparing(id)
  claim drops_only(old @backlog, id, @backlog)
  claim every session: Text, number: Int {
    if (old @backlog).prepares_open(session, number, id) { not @transactions.has(session) }
  }

  var rolled_back = List<Text>()
  prepares = @backlog.prepares_of(id)
  for done, (session, number) in prepares {
    invariant drops_only(old @backlog, id, @backlog)
    invariant every other: Text, at: Int {
      if @backlog.at(other, at) == Action.prepare(id) { prepares[done..].has((other, at)) }
    }

    invariant every other: Text, at: Int {
      if (old @backlog).prepares_open(other, at, id) and @transactions.has(other) {
        prepares[done..].has((other, at))
      }
    }

    dropped = @backlog.drop_transaction(session, number)
    statements = reports.counted(dropped.statements, "stalled statement")
    replies.say("{session}: canceled by the verdict, with {statements}")

    // An earlier prepare of this id may have rolled the session back already.
    if dropped.was_first and @transactions.has(session) {
      @waits.remove(session)
      _ = @end(session)
      rolled_back.push(session)
    }
  }

  for session in rolled_back {
    if @backlog.stalled_in(session) > 0 { @waits.wake(session) }
  }
}

fn Engine.force(edit self, id: Str, outcome: Outcome, edit replies: Replies) {
  claim never uses files except [Store.settle]
  claim if fails { Store.settle failed }
  claim @store.capacity() == old @store.capacity()
  claim every other: Text { keeps_forced(old @store.ledger, @store.ledger, other) }

  if not @store.ledger.promises.has(id) {
    return replies.refuse("force {id}", "it isn't undecided")
  }

  @decide(id, :traced_force(outcome))
  replies.say("force {id}: {outcome.past}, and on record until dismissed")
}

fn Engine.dismiss(edit self, id: Str, edit replies: Replies) {
  claim never uses files except [Store.settle]
  claim if fails { Store.settle failed }
  claim @store.capacity() == old @store.capacity()
  claim every other: Text {
    other == id or keeps_forced(old @store.ledger, @store.ledger, other)
  }

  entry = @store.ledger.forced.get(id)
    else return replies.refuse("dismiss {id}", "it isn't on record as forced")

  if @store.ledger.traces.serial_of(id) is some(serial) { @exposed.forget(serial) }
  @store.settle(id, :dismiss)
  replies.say("dismiss {id}: done; it was {reports.forced_text(entry)}")
  if not entry.is_confirmed and not entry.is_contradicted {
    replies.say("  a verdict that comes now can't be checked against it")
  }
}

// Ends a promise, and releases its locks.
fn Engine.decide(edit self, id: Str, step: Step) {
  proved require @store.ledger.promises.has(id) and step is not :dismiss

  held = @store.ledger.promises[id].held
  @store.settle(id, step)
  release(edit @locks, edit @waits, :promise(id), held)
}

// No stalled statement has changed, but for dropping those that were to be prepared as `id`.
spec fn drops_only(before: Backlog, id: Str, after: Backlog) -> Bool {
  every session: Text, number: Int {
    after.at(session, number) == before.at(session, number)
      or (after.at(session, number) is none and before.leads_to_prepare(session, number, id))
  }
}
