import ./instant
import ./inventory { Inventory }
import ./samples { backup, forked_inventory, history_of, inventory_of, ms, root }

fn nearest_on(
  inventory: Inventory,
  branch: Str,
  target: Instant,
  precision: Precision = :nanoseconds,
) -> (Instant?, Instant?) {
  nearest = find(history_of(inventory, branch), target, precision)
  (nearest.before, nearest.after)
}

test "outside the history, its first or last instant is offered" {
  expect nearest_on(forked_inventory(), "retry", 9) == (none, 10)
  expect nearest_on(forked_inventory(), "retry", 61) == (60, none)
  expect nearest_on(forked_inventory(), "main", 61) == (40, none)
}

test "in a gap, the next instant is that of a snapshot which has its logs" {
  var inventory = forked_inventory()
  _ = inventory.logs.remove(1)
  inventory.snapshots.push(backup("main/late", 300, 320, at: 32))
  expect nearest_on(inventory, "main", each(21, 26, 31)) == (20, 32)
}

test "a gap just after a fork leaves the instant of the fork" {
  var inventory = forked_inventory()
  inventory.logs[3].start = 251
  expect nearest_on(inventory, "retry", 50) == (25, none)
}

test "without logs, only a snapshot of an idle database can be restored" {
  var inventory = forked_inventory()
  inventory.logs = []
  expect nearest_on(inventory, "main", 15) == (none, none)
  inventory.snapshots[0].start = 100
  expect nearest_on(inventory, "main", 15) == (10, none)
}

// Only these stretches can be restored, each from a first instant to a last, and in order.
fn restorable_in(stretches: [(Instant, Instant)]) -> Inventory {
  var inventory = inventory_of([root("main")])
  for n, (first, last) in stretches {
    inventory.snapshots.push(backup("main/{n}", n, n, at: first))
    inventory.logs.push(backup("main/{n}", n, n, at: last))
  }

  inventory
}

test "whole seconds are offered on the far side of the nearest instants" {
  inventory = restorable_in([(ms(500), ms(2900)), (ms(3000, nanos: 1), ms(9000))])
  expect nearest_on(inventory, "main", each(ms(2950), ms(3000)), :whole_seconds)
    == (ms(2000), ms(4000))
}

test "a stretch with no whole second in it is passed over, on either side" {
  inventory = restorable_in([
    (ms(500), ms(1500)),
    (ms(3000, nanos: 1), ms(4000, nanos: -1)),
    (ms(6250), ms(6750)),
    (ms(8500), ms(9500)),
  ])

  expect nearest_on(inventory, "main", ms(5000)) == (ms(4000, nanos: -1), ms(6250))
  expect nearest_on(inventory, "main", ms(5000), :whole_seconds) == (ms(1000), ms(9000))
}

test "a side is empty if no whole second on it can be restored" {
  inventory = restorable_in([(ms(3250), ms(3750)), (ms(6250), ms(6750))])
  expect nearest_on(inventory, "main", ms(5000), :whole_seconds) == (none, none)
}

test "a stretch that only touches a whole second offers it" {
  inventory = restorable_in([(ms(3000), ms(3750)), (ms(6250), ms(7000))])
  expect nearest_on(inventory, "main", ms(5000), :whole_seconds) == (ms(3000), ms(7000))
}

test "the last second of 9999 has no whole second after it" {
  inventory = restorable_in([(instant.parse("9999-12-31T23:59:59.5Z"), instant.end_of_9999)])
  expect nearest_on(inventory, "main", 0, :whole_seconds) == (none, none)
}
