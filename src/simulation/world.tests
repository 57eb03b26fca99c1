// Plays out a database's life at random, keeping every change that was really made.
import random
import ../instant { Instant }
import ../inventory { Backup, Branch, Fork, Inventory, Record }
import ../samples { ms }

// No two changes are made at once, so a change is known by its instant. Each branch's list begins
// with the changes that it kept from its ancestors. Everything happens on a whole millisecond.
pub data World {
  inventory: Inventory,
  changes: Map<Text, List<Instant>>,
  true_times: Map<Text, Instant> = Map(),  // when each backup really finished, by its id
  now_ms: Int = 0,
}

pub type EventCount = Int where 0 <= it <= 40

pub fn World.play(seed: u64, events: Int, max_error_ms: Int) -> World {
  var rng = random.new(seed), branch = "b0"
  var world = World {
    inventory: Inventory { branches: Map.of_pairs([samples.root("b0")]), snapshots: [], logs: [] },
    changes: Map.of_pairs([("b0", List<Instant>())]),
  }

  for _ in 0..events {
    world.now_ms += 2
    match rng.below(20) {
      0..=6 => world.changes[branch].push(ms(world.now_ms))
      7..=13 => world.inventory.logs.push(world.back_up(branch, rng.below(5), rng.below(6)))
      14..=16 => world.inventory.snapshots.push(world.back_up(branch, rng.below(2), rng.below(12)))
      17 | 18 => branch = world.restore(branch, ms(max(world.now_ms - rng.below(24), 0)))
      else => branch = "b{rng.below(world.changes.size)}"
    }
  }

  for edit log in world.inventory.logs { blur(edit log, max_error_ms, edit rng) }
  for edit snapshot in world.inventory.snapshots { blur(edit snapshot, max_error_ms, edit rng) }
  world
}

// Gives the backup an error, and lists it at any time within that.
fn blur(edit backup: Backup, max_error_ms: Int, edit rng: random.Rng) {
  backup.error_ms = rng.below(max_error_ms + 1)
  backup.finished_at = shifted(backup, rng.below(2 * backup.error_ms + 1) - backup.error_ms)
}

// The backup's listed time, moved by this many milliseconds.
pub fn shifted(backup: Backup, by_ms: Int) -> Instant {
  Instant(i128(backup.finished_at) + i128(ms(by_ms)))
}

fn World.back_up(edit self, branch: Str, length: Int, bytes: Int) -> Backup {
  end = @changes[branch].size
  first_own = @inventory.branches[branch].fork?.record.position else 0
  start = max(end - length, first_own)
  id = "{@now_ms}"
  @true_times[id] = ms(@now_ms)
  Backup { id, branch, start, end, finished_at: ms(@now_ms), bytes }
}

fn World.restore(edit self, parent: Str, to: Instant) -> Text {
  id = "b{@changes.size}"
  kept = @state_at(parent, to)
  record = Record { at: to, position: kept.size }
  @inventory.branches[id] = Branch { fork: Fork { parent, record } }
  @changes[id] = kept
  id
}

pub fn World.state_at(self, branch: Str, target: Instant) -> List<Instant> {
  @changes[branch].filter(change => change <= target)
}
