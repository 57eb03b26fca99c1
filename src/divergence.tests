// Tests when a snapshot is passed over as suspect.
import random
import ./instant { Instant }
import ./restore
import ./samples { add_branch, backup, forked, forked_inventory, inventory_of, ms, off_by, root }

// "main/late" is listed at the fork's position, but "main/b" shows that "main" had left it by then.
test "a snapshot isn't used once its branch had made an abandoned change" {
  var inventory = forked_inventory()
  inventory.snapshots.push(backup("main/late", 250, 250, at: 45, bytes: 1))
  expect restore.decide(inventory, "retry", 50) is :planned(found)
    and found.snapshot.id == "main/early"
}

test "a snapshot from after the fork is used if its branch was idle until then" {
  var inventory = forked_inventory()
  inventory.snapshots = [backup("main/late", 250, 250, at: 29)]
  expect restore.decide(inventory, "retry", 50) is :planned(found)
    and found.snapshot.id == "main/late"
}

test "a restore from a branch shows that it had made an abandoned change too" {
  var inventory = forked_inventory()
  inventory.snapshots = [backup("main/late", 250, 250, at: 29)]
  add_branch(edit inventory, forked("sibling", "main", 251, at: each(26, 29)))
  expect restore.decide(inventory, "retry", 50) is :unrecoverable(:no_snapshot, _)
}

test "a snapshot is passed over only if an abandoned change surely came first" {
  var inventory = forked_inventory()
  inventory.snapshots = [off_by(3, backup("main/late", 250, 250, at: ms(15)))]
  inventory.logs.push(backup("retry/idle", 350, 350, at: ms(100)))
  inventory.logs.retain(log => log.branch == "retry")
  inventory.logs.insert(0, off_by(2, backup("main/abandoned", 250, 251, at: ms(10))))
  expect restore.decide(inventory, "retry", ms(50)) is :unrecoverable(:no_snapshot, _)

  inventory.logs[0].finished_at = ms(10, nanos: 1)
  expect restore.decide(inventory, "retry", ms(50)) is :planned(_)
}

// The rest draws families of restores around one snapshot whose position may be wrong, which a
// simulated world never has, and compares each branch's use of it with a slow model.

// Most entries agree that a change was made every other millisecond, so few branches are refused.
fn draw_record(edit rng: random.Rng) -> Record {
  at = rng.below(10)
  Record { at: ms(at), position: if rng.below(8) == 0 { rng.below(5) } else { at / 2 } }
}

fn draw_family(edit rng: random.Rng) -> Inventory {
  var branches: List<(Text, Branch)> = [root("b0")]
  for count in 1..3 + rng.below(6) {
    parent = if rng.below(2) == 0 { count - 1 } else { rng.below(count) }
    record = draw_record(edit rng)
    branches.push(forked("b{count}", "b{parent}", record.position, record.at))
  }

  rng.shuffle(edit branches)
  end = rng.below(5)
  snapshot = off_by(rng.below(2), backup("b{rng.below(3)}/s", end, end, ms(rng.below(12))))
  record = draw_record(edit rng)
  log = off_by(
    rng.below(2),
    backup("b{rng.below(3)}/a", record.position, record.position, record.at),
  )
  inventory_of(branches, snapshots: [snapshot], logs: [log])
}

// The forks on the way up from a branch to this ancestor, or none if it isn't one.
fn forks_between(inventory: Inventory, branch: Str, ancestor: Str) -> List<Record>? {
  if branch == ancestor { return List<Record>() }
  fork = try inventory.branches[branch].fork
  var records = try forks_between(inventory, fork.parent, ancestor)
  records.push(fork.record)
  records
}

// For each entry that rules the snapshot out, the number of forks that it passes on its way up.
fn objections(inventory: Inventory, snapshot: Backup, forks: [Record]) -> List<Int> {
  var records = (inventory.snapshots + inventory.logs)
    .filter(each => each.branch == snapshot.branch)
    .map(each => (each.record(), 0))

  for _, branch in inventory.branches {
    fork = branch.fork else continue
    passed = forks_between(inventory, fork.parent, snapshot.branch) else continue
    if passed.all(each => fork.record.at <= each.at) { records.push((fork.record, passed.size)) }
  }

  records
    .filter(((record, _)) => record.latest() <= snapshot.earliest())
    .filter(((record, _)) => forks.any(fork => record.position > fork.position))
    .map(((_, count)) => count)
}

// Checks every branch of many families. For each snapshot that was passed over, returns how many
// forks away the nearest objection was.
fn check_families(seed: u64, count: Int) -> Set<Int> {
  var rng = random.new(seed), distances = Set<Int>()
  for _ in 0..count {
    inventory = draw_family(edit rng)
    snapshot = inventory.snapshots[0]
    for chosen, _ in inventory.branches {
      forks = forks_between(inventory, chosen, snapshot.branch) else continue
      decision = restore.decide(inventory, chosen, instant.end_of_9999) catch _ { continue }
      nearest = objections(inventory, snapshot, forks).min()
      is_past_a_fork = forks.any(fork => snapshot.end > fork.position)
      expect (decision is :unrecoverable(:no_snapshot, _))
        == (is_past_a_fork or nearest is not none)

      if not is_past_a_fork and nearest is some(distance) { distances.add(distance) }
    }
  }

  distances
}

test "a snapshot is passed over just when an entry shows an abandoned change first" (seed: u64) {
  _ = check_families(seed, 100)
}

test "the families have snapshots that only a distant restore rules out" {
  expect check_families(0, 20_000).has_all(Set.of([0, 1, 2, 3]))
}
