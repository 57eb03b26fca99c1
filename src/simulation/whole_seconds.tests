// Checks --whole-seconds against the slow model. A world lasts much less than a second, so these
// tests ask about a slowed copy of its inventory.
import ../instant { Instant }
import ../inventory { Backup, Inventory }
import ../nearest { Nearest }
import ../restore
import ../samples { ms }
import ./model
import ./world { EventCount, World }

// A world that's run this much slower has a whole second at every fifth millisecond of its own.
const slowdown = 200

fn slowed(at: Instant) -> Instant { Instant(i128(at) * slowdown) }

fn slowed_backup(backup: Backup) -> Backup {
  Backup { ..backup, finished_at: slowed(backup.finished_at), error_ms: backup.error_ms * slowdown }
}

fn slowed_inventory(world: World) -> Inventory {
  Inventory {
    branches: Map.of_pairs(world.inventory.branches.map((id, branch) => {
      fork = branch.fork else return samples.root(id)
      samples.forked(id, fork.parent, fork.record.position, slowed(fork.record.at))
    })),
    snapshots: world.inventory.snapshots.map(slowed_backup),
    logs: world.inventory.logs.map(slowed_backup),
  }
}

// Checks every instant of one branch, and returns how many offers rounding alone would get wrong.
fn check_whole_seconds(world: World, branch: Str) -> Int {
  inventory = slowed_inventory(world)
  instants = List.filled_by(world.now_ms + 2, n => ms(n))
  seconds = instants
    .filter(
      at => not slowed(at).utc().contains(".") and model.fewest_bytes(world, branch, at) is not none
    )
    .map(slowed)

  instants.map(slowed).count(target => {
    decision = restore.decide(inventory, branch, target, :whole_seconds)
    usual = restore.decide(inventory, branch, target)
    :unrecoverable(obstacle, exact) = usual else {
      expect decision == usual
      return false
    }

    before = seconds.filter(at => at < target).max()
    after = seconds.filter(at => at > target).min()
    expect decision == :unrecoverable(obstacle, Nearest { before, after })
    before != exact.before?.round_down(:whole_seconds)
      or after != exact.after?.round_up(:whole_seconds)
  })
}

test "whole seconds change only the offers, to the nearest that get a plan" (
  seed: u64,
  events: EventCount,
) {
  world = World.play(seed, events, max_error_ms: each(0, 8))
  for branch in world.changes.keys() { _ = check_whole_seconds(world, branch) }
}

test "the worlds reach offers that rounding alone would get wrong" {
  max_error_ms = each(0, 8)
  var wrong = 0
  for seed in 0..100 {
    wrong += check_whole_seconds(World.play(u64(seed), 40, max_error_ms), "b0")
  }

  expect wrong > 0
}
