// The answers to `show`, and the wording that they share with other replies.
import ./ledger { Ledger }
import ./locks { LockTable, Owner }
import ./replies { Replies }
import ./store { Refusal, Store }

pub fn refusal_text(refusal: Refusal) -> Text {
  match refusal {
    :no_room(needed, available) => "it needs {needed} bytes of log, and {available} are available"
    :checkpoint_failed(reason) => "the checkpoint failed ({reason})"
  }
}

pub fn owners_text(owners: [Owner]) -> Text {
  names = owners.map(owner => match owner {
    :session(name) => name
    :promise(id) => "prepared {id}"
  })

  names.sorted().join(", ")
}

pub fn show_values(ledger: Ledger, edit replies: Replies) {
  replies.say("values: {ledger.values.size}")
  for key in ledger.values.keys().sorted() { replies.say("  {key} = {ledger.values[key]}") }
}

pub fn show_locks(table: LockTable, edit replies: Replies) {
  keys = table.keys().sorted()
  replies.say("locks: {keys.size}")
  for key in keys {
    mode = if table.is_exclusive(key) { "exclusive" } else { "shared" }
    replies.say("  {key}: {mode}, held by {owners_text(table.holders(key))}")
  }
}

pub fn show_space(store: Store, edit replies: Replies) {
  replies.say("space: {store.capacity()} bytes of log")
  replies.say("  {store.carried} carried for undecided transactions")
  replies.say("  {store.ledger.reserved} reserved for finishing")
  replies.say("  {store.available() - store.free()} to be freed by a checkpoint")
  replies.say("  {store.free()} free")
}
