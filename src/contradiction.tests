import random
import ./instant { Instant }
import ./samples { add_branch, backup, forked, forked_inventory, history_of, root }

// Returns the entries that the refusal names, which it puts in parentheses.
fn named(inventory: Inventory, branch: Str) -> List<Text> {
  _ = history_of(inventory, branch) catch invalid {
    return invalid.message.split('(').list()[1..].map(rest => Text(rest.cut(')').0))
  }

  []
}

test "a log and a snapshot are named by their kind, id and branch" {
  var inventory = forked_inventory()
  inventory.snapshots.push(backup("retry/s", 300, 300, at: 61))
  expect named(inventory, "retry")
    == [`log "retry/d" of branch "retry"`, `snapshot "retry/s" of branch "retry"`]
}

test "a fork is named by the branch that it made" {
  var inventory = forked_inventory()
  add_branch(edit inventory, forked("odd", "main", 249, at: 25))
  expect named(inventory, each("main", "odd", "retry"))
    == [`the fork of branch "retry"`, `the fork of branch "odd"`]
}

test "an ancestor's fork is named if it's in the history only by its position" {
  var inventory = forked_inventory()
  add_branch(edit inventory, forked("odd", "retry", 251, at: 24))
  expect named(inventory, "odd") == [`the fork of branch "odd"`, `the fork of branch "retry"`]
}

test "an entry from outside the history isn't named, though it says the same" {
  var inventory = forked_inventory()
  add_branch(edit inventory, forked("odd", "main", 199, at: 21))
  add_branch(edit inventory, root("a"))
  add_branch(edit inventory, forked("b", "a", 199, at: 21))
  inventory.logs.push(backup("a/a", 0, 200, at: 20))
  expect named(inventory, "main") == [`log "main/a" of branch "main"`, `the fork of branch "odd"`]
}

test "the inventory's order doesn't decide which pair is named" (seed: u64) {
  var inventory = forked_inventory(), rng = random.new(seed)
  for id in 0..4 {
    inventory.logs.push(backup("main/{id}", 0, rng.below(3), at: Instant(20 + rng.below(2))))
    inventory.snapshots.push(backup("main/{id}", 0, rng.below(3), at: Instant(20 + rng.below(2))))
    add_branch(edit inventory, forked("{id}", "main", rng.below(3), at: Instant(20 + rng.below(2))))
  }

  expected = named(inventory, "main")
  expect expected.size == 2

  var branches = inventory.branches.map((id, branch) => (id, branch))
  rng.shuffle(edit branches)
  inventory.branches = Map.of_pairs(branches)
  rng.shuffle(edit inventory.snapshots)
  rng.shuffle(edit inventory.logs)
  expect named(inventory, "main") == expected
}
