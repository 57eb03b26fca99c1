// Draws families of restores around one snapshot whose position may be wrong, which the worlds
// never have, and compares each branch's use of it with a slow model.
import random
import ./instant { Instant }
import ./restore
import ./samples { backup, forked, ms, off_by, root }

// Most entries agree that a change was made every other millisecond, so few branches are refused.
fn draw_record(edit rng: random.Rng) -> Record {
  at = rng.below(10)
  Record { at: ms(at), position: if rng.below(8) == 0 { rng.below(5) } else { at / 2 } }
}

fn draw_family(edit rng: random.Rng) -> Inventory {
  var branches: List<(Text, Branch)> = [root("b0")]
  for count in 1..3 + rng.below(6) {
    parent = if rng.below(2) == 0 { count - 1 } else { rng.below(count) }
    record = draw_record(edit rng)
    branches.push(forked("b{count}", "b{parent}", record.position, record.at))
  }

  rng.shuffle(edit branches)
  end = rng.below(5)
  snapshot = off_by(rng.below(2), backup("b{rng.below(3)}/s", end, end, ms(rng.below(12))))
  record = draw_record(edit rng)
  log = off_by(
    rng.below(2),
    backup("b{rng.below(3)}/a", record.position, record.position, record.at),
  )
  Inventory { branches: Map.of_pairs(branches), snapshots: [snapshot], logs: [log] }
}

// The forks on the way up from a branch to this ancestor, or none if it isn't one.
fn forks_between(inventory: Inventory, branch: Str, ancestor: Str) -> List<Record>? {
  if branch == ancestor { return List<Record>() }
  fork = try inventory.branches[branch].fork
  var records = try forks_between(inventory, fork.parent, ancestor)
  records.push(fork.record)
  records
}

// For each entry that rules the snapshot out, the number of forks that it passes on its way up.
fn objections(inventory: Inventory, snapshot: Backup, forks: [Record]) -> List<Int> {
  var records = (inventory.snapshots + inventory.logs)
    .filter(each => each.branch == snapshot.branch)
    .map(each => (each.record(), 0))

  for _, branch in inventory.branches {
    fork = branch.fork else continue
    passed = forks_between(inventory, fork.parent, snapshot.branch) else continue
    if passed.all(each => fork.record.at <= each.at) { records.push((fork.record, passed.size)) }
  }

  records
    .filter(((record, _)) => record.latest() <= snapshot.earliest())
    .filter(((record, _)) => forks.any(fork => record.position > fork.position))
    .map(((_, count)) => count)
}

// Checks every branch of many families. For each snapshot that was passed over, returns how many
// forks away the nearest objection was.
fn check_families(seed: u64, count: Int) -> Set<Int> {
  var rng = random.new(seed), distances = Set<Int>()
  for _ in 0..count {
    inventory = draw_family(edit rng)
    snapshot = inventory.snapshots[0]
    for chosen, _ in inventory.branches {
      forks = forks_between(inventory, chosen, snapshot.branch) else continue
      decision = restore.decide(inventory, chosen, instant.end_of_9999) catch _ { continue }
      nearest = objections(inventory, snapshot, forks).min()
      is_past_a_fork = forks.any(fork => snapshot.end > fork.position)
      expect (decision is :unrecoverable(:no_snapshot, _))
        == (is_past_a_fork or nearest is not none)

      if not is_past_a_fork and nearest is some(distance) { distances.add(distance) }
    }
  }

  distances
}

test "a snapshot is passed over just when an entry shows an abandoned change first" (seed: u64) {
  _ = check_families(seed, 100)
}

test "the families have snapshots that only a distant restore rules out" {
  expect check_families(0, 20_000).has_all(Set.of([0, 1, 2, 3]))
}
