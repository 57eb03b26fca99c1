import ./inventory { Inventory }
import ./samples { backup, forked_inventory, history_of }

fn nearest_on(inventory: Inventory, branch: Str, target: Instant) -> (Instant?, Instant?) {
  nearest = find(history_of(inventory, branch), target)
  (nearest.before, nearest.after)
}

test "outside the history, its first or last instant is offered" {
  expect nearest_on(forked_inventory(), "retry", 9) == (none, 10)
  expect nearest_on(forked_inventory(), "retry", 61) == (60, none)
  expect nearest_on(forked_inventory(), "main", 61) == (40, none)
}

test "in a gap, the next instant is that of a snapshot which has its logs" {
  var inventory = forked_inventory()
  _ = inventory.logs.remove(1)
  inventory.snapshots.push(backup("main/late", 300, 320, at: 32))
  expect nearest_on(inventory, "main", each(21, 26, 31)) == (20, 32)
}

test "a gap just after a fork leaves the instant of the fork" {
  var inventory = forked_inventory()
  inventory.logs[3].start = 251
  expect nearest_on(inventory, "retry", 50) == (25, none)
}

test "without logs, only a snapshot of an idle database can be restored" {
  var inventory = forked_inventory()
  inventory.logs = []
  expect nearest_on(inventory, "main", 15) == (none, none)
  inventory.snapshots[0].start = 100
  expect nearest_on(inventory, "main", 15) == (10, none)
}
