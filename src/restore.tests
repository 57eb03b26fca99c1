import random
import ./samples { add_branch, backup, forked, forked_inventory, inventory_of, ms, off_by, root }

test "a plan may read as many bytes as an inventory can list" {
  var inventory = forked_inventory()
  inventory.snapshots = [backup("main/early", 90, 100, at: 10, bytes: 1)]
  inventory.logs = [backup("main/a", 0, 200, at: 20, bytes: 1), backup("main/b", 200, 300, at: 30)]
  inventory.logs[1].bytes = Int.max_value() - 2
  expect decide(inventory, "main", 30) is :planned(found) and found.bytes == Int.max_value()
}

test "the last position can be reached, at the last instant" {
  var inventory = forked_inventory()
  inventory.logs.push(backup("retry/last", 350, Int.max_value(), at: instant.end_of_9999))
  expect decide(inventory, "retry", instant.end_of_9999) is :planned(found)
    and found.steps.last()?.end == Int.max_value()
}

// The four snapshots differ only in their ids and branches, and the two logs only in their ids.
test "the inventory's order doesn't break a tie" (seed: u64) {
  var inventory = forked_inventory(), rng = random.new(seed)
  inventory.snapshots = []
  inventory.logs = []
  for id in ["x", "y"] {
    inventory.snapshots.push(Backup { ..backup("main/", 250, 250, at: 25), id })
    inventory.snapshots.push(Backup { ..backup("retry/", 250, 250, at: 25), id })
    inventory.logs.push(backup("retry/{id}", 250, 300, at: 30))
  }

  expected = decide(inventory, "retry", 30)
  expect expected is :planned(found) and found.steps.size == 1

  rng.shuffle(edit inventory.snapshots)
  rng.shuffle(edit inventory.logs)
  expect decide(inventory, "retry", 30) == expected
}

// A second restore, of this parent, shows that "main" made no change from 20 to 22.
fn twice_forked_inventory(parent: Str) -> Inventory {
  var inventory = forked_inventory()
  add_branch(edit inventory, forked("again", parent, 200, at: 22))
  inventory
}

test "a log isn't read if a restore shows that all of it came after the target" {
  inventory = twice_forked_inventory(each("main", "retry"))
  expect decide(inventory, each("again", "main", "retry"), 22) is :planned(found)
    and found.steps.map(step => step.id) == ["main/a"]
}

test "an instant that a restore went back to doesn't need the log after it" {
  var inventory = twice_forked_inventory(each("main", "retry"))
  inventory.logs.retain(log => log.id != "main/b")
  expect decide(inventory, "main", 22) is :planned(_)
  expect decide(inventory, "main", 23) is :unrecoverable(_, offered) and offered.before == 22
}

// "retry" is known to stay at 350 until 100 ms.
fn idle_inventory() -> Inventory {
  var inventory = forked_inventory()
  inventory.logs.push(backup("retry/idle", 350, 350, at: ms(100)))
  inventory
}

test "a snapshot can be used from its latest on" {
  var inventory = idle_inventory()
  inventory.snapshots = [off_by(5, backup("retry/s", 350, 350, at: ms(20)))]
  expect decide(inventory, "retry", ms(25)) is :planned(_)
  expect decide(inventory, "retry", ms(25, nanos: -1))
    == :unrecoverable(:no_snapshot, Nearest { before: none, after: ms(25) })
}

test "the listed time breaks a tie, and not the earliest or the latest" {
  (first_error, second_error) = each((9, 0), (0, 9))
  var inventory = idle_inventory()
  inventory.snapshots = [
    off_by(first_error, backup("retry/b", 350, 350, at: ms(20))),
    off_by(second_error, backup("retry/a", 350, 350, at: ms(21))),
  ]

  expect decide(inventory, "retry", ms(50)) is :planned(found) and found.snapshot.id == "retry/a"
}

const day_ms = 86_400_000

test "a branch's own record counts, even at the last position and with a latest after 9999" {
  var inventory = forked_inventory()
  last = backup("retry/last", 350, Int.max_value(), at: instant.end_of_9999)
  inventory.logs.push(off_by(day_ms, last))
  expect decide(inventory, "retry", instant.end_of_9999) is :unrecoverable(:not_archived, offered)
    and offered.before?.utc() == "9999-12-30T23:59:59.999999999Z"
}

test "no instant outside the years 0 to 9999 is offered" {
  at = each(instant.parse("0000-01-01T00:00:00Z"), instant.end_of_9999)
  snapshot = off_by(day_ms, backup("main/s", 0, 0, at))
  inventory = inventory_of([root("main")], snapshots: [snapshot])
  expect decide(inventory, "main", at)
    == :unrecoverable(:no_snapshot, Nearest { before: none, after: none })
}
