// A slow model of the cheapest restore. It works from the changes that a world really made, and
// calls none of the planner.
import ../instant { Instant }
import ../inventory { Backup }
import ./world { World, shifted }

// Returns none if the target can't be restored.
pub fn fewest_bytes(world: World, chosen: Str, target: Instant) -> Int? {
  needed = world.state_at(chosen, try next_known_instant(world, chosen, target))

  // The fewest bytes that bring a database to each number of the needed changes.
  var fewest = List<Int?>()
  for count in 0..=needed.size {
    from_snapshots = world.inventory.snapshots
      .filter(snapshot => {
        snapshot.start == count
          and shifted(snapshot, snapshot.error_ms) <= target
          and shares_past(world, chosen, snapshot.branch, 0)
          and agrees(world, snapshot, needed, snapshot.end)
      })
      .map(snapshot => Int(snapshot.bytes))

    from_logs = world.inventory.logs
      .filter(log => log.start < count <= log.end and agrees(world, log, needed, count))
      .flat_map(log => fewest[log.start..count].filter_map(bytes => log.bytes + try bytes))

    fewest.push((from_snapshots + from_logs).min())
  }

  fewest[needed.size]
}

// The true time of the first record that the inventory shows to be at or after the target.
fn next_known_instant(world: World, chosen: Str, target: Instant) -> Instant? {
  var known = (world.inventory.snapshots + world.inventory.logs)
    .filter(backup => {
      shifted(backup, -backup.error_ms) >= target
        and (shares_past(world, chosen, backup.branch, shifted(backup, backup.error_ms))
          or shares_change(world, chosen, backup.branch, backup.end))
    })
    .map(backup => world.true_times[backup.id])

  // A fork speaks for its own branch, and for each ancestor that had the same past until then.
  for id, branch in world.inventory.branches {
    at = branch.fork?.record.at else continue
    for other, _ in world.inventory.branches {
      if at >= target
          and shares_past(world, id, other, at)
          and shares_past(world, chosen, other, at) {
        known.push(at)
      }
    }
  }

  known.min()
}

// Whether a branch's past, up to this instant, is also the chosen branch's.
fn shares_past(world: World, chosen: Str, branch: Str, until: Instant) -> Bool {
  if branch == chosen { return true }
  fork = world.inventory.branches[chosen].fork else return false
  until <= fork.record.at and shares_past(world, fork.parent, branch, until)
}

// Whether a branch's change at this position is also the chosen branch's.
fn shares_change(world: World, chosen: Str, branch: Str, position: Int) -> Bool {
  if branch == chosen { return true }
  fork = world.inventory.branches[chosen].fork else return false
  position < fork.record.position and shares_change(world, fork.parent, branch, position)
}

// Whether a backup's branch has the same first `count` changes as these.
fn agrees(world: World, backup: Backup, needed: [Instant], count: Int) -> Bool {
  count <= needed.size and world.changes[backup.branch][..count] == needed[..count]
}
