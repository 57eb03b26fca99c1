// Plays out a database's life at random, keeping every change that was really made. Plans are then
// carried out on those changes, and compared with a slow model that calls none of the planner.
import random
import time { Timestamp }
import ./instant { Instant }
import ./inventory { Backup, Branch, Fork, Inventory, Mark }
import ./nearest { Nearest }
import ./plan { Plan }
import ./restore
import ./samples

// No two changes are made at once, so a change is known by its instant. Each branch's list begins
// with the changes that it kept from its ancestors.
type World { inventory: Inventory, changes: Map<Text, List<Instant>>, now: Instant }

fn World.play(seed: u64, events: Int) -> World {
  var rng = random.new(seed), branch = "b0"
  var world = World {
    inventory: Inventory { branches: Map.of_pairs([samples.root("b0")]), snapshots: [], logs: [] },
    changes: Map.of_pairs([("b0", List<Instant>())]),
    now: 0,
  }

  for _ in 0..events {
    world.now = Instant(i128(world.now) + 2)
    match rng.below(20) {
      0..=6 => world.changes[branch].push(world.now)
      7..=13 => world.inventory.logs.push(world.back_up(branch, rng.below(5), rng.below(6)))
      14..=16 => world.inventory.snapshots.push(world.back_up(branch, rng.below(2), rng.below(12)))
      17 | 18 => branch = world.restore(branch, max(i128(world.now) - rng.below(24), 0))
      else => branch = "b{rng.below(world.changes.size)}"
    }
  }

  world
}

fn World.back_up(self, branch: Str, length: Int, bytes: Int) -> Backup {
  end = @changes[branch].size
  first_own = @inventory.branches[branch].fork?.mark.position else 0
  start = max(end - length, first_own)
  Backup { id: "{i128(@now)}", branch, start, end, finished_at: @now, bytes }
}

fn World.restore(edit self, parent: Str, to: i128) -> Text {
  id = "b{@changes.size}"
  kept = @state_at(parent, Instant(to))
  mark = Mark { at: Instant(to), position: kept.size }
  @inventory.branches[id] = Branch { fork: Fork { parent, mark } }
  @changes[id] = kept
  id
}

fn World.state_at(self, branch: Str, target: Instant) -> List<Instant> {
  @changes[branch].filter(change => change <= target)
}

// Does what an operator would, and returns the restored database's changes.
fn World.carry_out(self, plan: Plan, target: Instant) -> List<Instant> {
  expect @inventory.snapshots.has(plan.snapshot) and plan.snapshot.finished_at <= target
  var restored = copy @changes[plan.snapshot.branch][..plan.snapshot.start]
  var replayed = plan.snapshot.start, bytes = plan.snapshot.bytes
  for step in plan.steps {
    log = @inventory.logs.first_where(each => each.id == step.id) else panic("an unlisted log")
    expect step.start == replayed and log.start <= step.start < step.end <= log.end
    restored.append(@changes[log.branch][step.start..step.end].filter(change => change <= target))
    replayed = step.end
    bytes += log.bytes
  }

  expect bytes == plan.bytes
  expect restored.size >= plan.snapshot.end
  expect restored[..plan.snapshot.end] == @changes[plan.snapshot.branch][..plan.snapshot.end]
  restored
}

// Whether a branch's past, up to this instant, is also the chosen branch's.
fn World.shares_past(self, chosen: Str, branch: Str, until: Instant) -> Bool {
  if branch == chosen { return true }
  fork = @inventory.branches[chosen].fork else return false
  until <= fork.mark.at and @shares_past(fork.parent, branch, until)
}

// The first instant, from the target on, at which the inventory says where the chosen branch was.
fn World.next_known_instant(self, chosen: Str, target: Instant) -> Instant? {
  backups = @inventory.snapshots + @inventory.logs
  var known = backups.map(backup => (backup.branch, backup.finished_at))

  // A fork speaks for its own branch, and for each ancestor that had the same past until then.
  for id, branch in @inventory.branches {
    fork = branch.fork else continue
    for other, _ in @inventory.branches {
      if @shares_past(id, other, fork.mark.at) { known.push((other, fork.mark.at)) }
    }
  }

  known
    .filter(((id, at)) => at >= target and @shares_past(chosen, id, at))
    .map(pair => pair.1)
    .min()
}

// Whether a backup's branch has the same first `count` changes as these.
fn World.agrees(self, backup: Backup, needed: [Instant], count: Int) -> Bool {
  count <= needed.size and @changes[backup.branch][..count] == needed[..count]
}

fn World.fewest_bytes(self, chosen: Str, target: Instant) -> Int? {
  needed = @state_at(chosen, try @next_known_instant(chosen, target))

  // The fewest bytes that bring a database to each number of the needed changes.
  var fewest = List<Int?>()
  for count in 0..=needed.size {
    from_snapshots = @inventory.snapshots
      .filter(snapshot => {
        snapshot.start == count
          and snapshot.finished_at <= target
          and @shares_past(chosen, snapshot.branch, 0)
          and @agrees(snapshot, needed, snapshot.end)
      })
      .map(snapshot => Int(snapshot.bytes))

    from_logs = @inventory.logs
      .filter(log => log.start < count <= log.end and @agrees(log, needed, count))
      .flat_map(log => fewest[log.start..count].filter_map(bytes => log.bytes + try bytes))

    fewest.push((from_snapshots + from_logs).min())
  }

  fewest[needed.size]
}

// Checks every instant of one branch, and returns the kinds of answer that came up.
fn World.check_branch(self, branch: Str) -> List<Text> {
  backward = Inventory {
    branches: Map.of_pairs(@inventory.branches.map((id, each) => (id, each)).reversed()),
    snapshots: @inventory.snapshots.reversed(),
    logs: @inventory.logs.reversed(),
  }

  instants = List.filled_by(Int(i128(@now)) + 2, n => Instant(n))
  recoverable = instants.filter(at => @fewest_bytes(branch, at) is not none)
  instants.map(target => {
    decision = restore.decide(@inventory, branch, target)
    expect restore.decide(backward, branch, target) == decision
    match decision {
      :planned(found) => {
        expect @carry_out(found, target) == @state_at(branch, target)
        expect found.bytes == @fewest_bytes(branch, target)
        "{Set.of(found.steps.map(step => step.branch)).size} branches"
      }
      :unrecoverable(obstacle, offered) => {
        expect not recoverable.has(target)
        expect offered == Nearest {
          before: recoverable.filter(at => at < target).max(),
          after: recoverable.filter(at => at > target).min(),
        }

        Text(obstacle.name)
      }
    }
  })
}

fn World.check(self) -> List<Text> { @changes.keys().flat_map(branch => @check_branch(branch)) }

type EventCount = Int where 0 <= it <= 40

test "every answer is right, in any world" (seed: u64, events: EventCount) {
  _ = World.play(seed, events).check()
}

fn World.bytes_planned(self, branch: Str, target: Instant) -> Int? {
  if restore.decide(@inventory, branch, target) is :planned(found) { found.bytes } else { none }
}

// This needs no model, so it can't share a mistake with one.
test "until its fork, a branch is as cheap to restore as its parent" (
  seed: u64,
  events: EventCount,
) {
  world = World.play(seed, events)
  for id, branch in world.inventory.branches {
    fork = branch.fork else continue
    for nanos in 0..=Int(i128(fork.mark.at)) {
      target = Instant(nanos)
      expect world.bytes_planned(fork.parent, target) == world.bytes_planned(id, target)
    }
  }
}

test "the worlds reach every kind of answer" {
  var kinds = Set<Text>()
  for seed in 0..100 { kinds.extend(World.play(u64(seed), 40).check()) }
  expect kinds.has_all(Set.of([
    "0 branches", "3 branches", "no_snapshot", "not_archived", "log_gap",
  ]))
}

// Writes the instant with any offset from -23:59 to +23:59.
fn written(at: Instant, edit rng: random.Rng) -> Text {
  Timestamp.from_nanos(Int(i128(at))).format_with_offset(rng.below(2879) - 1439)
}

fn backups_listing(backups: [Backup], edit rng: random.Rng) -> Text {
  entries = backups.map(backup => {
    """
      \{"id": "{backup.id}", "branch": "{backup.branch}", "start": {backup.start},
      "end": {backup.end}, "finished_at": "{written(backup.finished_at, edit rng)}",
      "bytes": {backup.bytes}}
      """
  })

  entries.join(",")
}

fn World.listing(self, edit rng: random.Rng) -> Text {
  branches = @inventory.branches.map((id, branch) => {
    fork = branch.fork else return "\{\"id\": \"{id}\"}"
    """
      \{"id": "{id}", "fork": \{"parent": "{fork.parent}", "position": {fork.mark.position},
      "restored_to": "{written(fork.mark.at, edit rng)}"}}
      """
  })

  """
    \{"branches": [{branches.join(",")}],
    "snapshots": [{backups_listing(@inventory.snapshots, edit rng)}],
    "logs": [{backups_listing(@inventory.logs, edit rng)}]}
    """
}

test "any world's inventory is read back whole, whatever its offsets" (
  seed: u64,
  events: EventCount,
) {
  world = World.play(seed, events)
  var rng = random.new(seed)
  expect Inventory.parse(world.listing(edit rng)) == world.inventory
}
