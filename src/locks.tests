const ann: Owner = :session("ann")
const bob: Owner = :session("bob")

test "only shared locks go together" {
  (first, second) = (each(Mode.all), each(Mode.all))
  var table = LockTable.new()
  expect table.acquire(ann, "k", first)
  is_shared = first == :shared and second == :shared
  expect table.blockers(bob, "k", second).has(ann) == not is_shared
  expect table.acquire(bob, "k", second) == is_shared
  expect table.mode(ann, "k") == first
}

test "a lock is upgraded once the other readers have left, and never downgraded" {
  var table = LockTable.new()
  expect table.acquire(ann, "k", :shared) and table.acquire(bob, "k", :shared)
  expect not table.acquire(ann, "k", :exclusive)
  table.release(bob, "k")
  expect table.acquire(ann, "k", :exclusive) and table.acquire(ann, "k", :shared)
  expect table.mode(ann, "k") == :exclusive
}

test "only its owner releases a lock" {
  var table = LockTable.new()
  expect table.acquire(:promise("ann"), "k", each(Mode.all))
  table.release(ann, "k")
  expect table.holders("k") == [:promise("ann")]
  table.release(:promise("ann"), "k")
  expect table.keys().is_empty()
}
