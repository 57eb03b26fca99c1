// Writes a world's inventory as JSON, and checks that the reader gives the same one back.
import random
import time { Timestamp }
import ../instant { Instant }
import ../inventory { Backup, Branch, Inventory }
import ../listing { ListedBackup, ListedBranch, ListedFork, listing }
import ./world { EventCount, World }

// Writes the instant with any offset from -23:59 to +23:59.
fn written(at: Instant, edit rng: random.Rng) -> Text {
  Timestamp.from_nanos(Int(i128(at))).format_with_offset(rng.below(2879) - 1439)
}

fn listed_branch(id: Str, branch: Branch, edit rng: random.Rng) -> ListedBranch {
  fork = branch.fork else return ListedBranch { id }
  restored_to = written(fork.record.at, edit rng)
  ListedBranch {
    id,
    fork: ListedFork { parent: fork.parent, position: fork.record.position, restored_to },
  }
}

fn listed_backup(backup: Backup, edit rng: random.Rng) -> ListedBackup {
  Backup { id, branch, start, end, bytes, .. } = backup
  finished_at = written(backup.finished_at, edit rng)
  ListedBackup { id, branch, start, end, finished_at, bytes, time_error_ms: backup.error_ms }
}

test "any world's inventory is read back whole, whatever its offsets" (
  seed: u64,
  events: EventCount,
) {
  world = World.play(seed, events, max_error_ms: each(0, 8))
  var rng = random.new(seed)
  source = listing(
    world.inventory.branches.map((id, branch) => listed_branch(id, branch, edit rng)),
    world.inventory.snapshots.map(snapshot => listed_backup(snapshot, edit rng)),
    world.inventory.logs.map(log => listed_backup(log, edit rng)),
  )

  expect Inventory.parse(source) == world.inventory
}
