// Plays out a database's life at random, keeping every change that was really made. Plans are then
// carried out on those changes, and compared with a slow model that calls none of the planner.
import random
import time { Timestamp }
import ./instant { Instant }
import ./inventory { Backup, Branch, Fork, Inventory, Record }
import ./nearest { Nearest }
import ./plan { Plan }
import ./restore
import ./samples { ms }

// No two changes are made at once, so a change is known by its instant. Each branch's list begins
// with the changes that it kept from its ancestors. Everything happens on a whole millisecond.
type World {
  inventory: Inventory,
  changes: Map<Text, List<Instant>>,
  true_times: Map<Text, Instant> = Map(),  // when each backup really finished, by its id
  now_ms: Int = 0,
}

fn World.play(seed: u64, events: Int, max_error_ms: Int) -> World {
  var rng = random.new(seed), branch = "b0"
  var world = World {
    inventory: Inventory { branches: Map.of_pairs([samples.root("b0")]), snapshots: [], logs: [] },
    changes: Map.of_pairs([("b0", List<Instant>())]),
  }

  for _ in 0..events {
    world.now_ms += 2
    match rng.below(20) {
      0..=6 => world.changes[branch].push(ms(world.now_ms))
      7..=13 => world.inventory.logs.push(world.back_up(branch, rng.below(5), rng.below(6)))
      14..=16 => world.inventory.snapshots.push(world.back_up(branch, rng.below(2), rng.below(12)))
      17 | 18 => branch = world.restore(branch, ms(max(world.now_ms - rng.below(24), 0)))
      else => branch = "b{rng.below(world.changes.size)}"
    }
  }

  for edit log in world.inventory.logs { blur(edit log, max_error_ms, edit rng) }
  for edit snapshot in world.inventory.snapshots { blur(edit snapshot, max_error_ms, edit rng) }
  world
}

// Gives the backup an error, and lists it at any time within that.
fn blur(edit backup: Backup, max_error_ms: Int, edit rng: random.Rng) {
  backup.error_ms = rng.below(max_error_ms + 1)
  backup.finished_at = shifted(backup, rng.below(2 * backup.error_ms + 1) - backup.error_ms)
}

fn shifted(backup: Backup, by_ms: Int) -> Instant {
  Instant(i128(backup.finished_at) + i128(ms(by_ms)))
}

fn World.back_up(edit self, branch: Str, length: Int, bytes: Int) -> Backup {
  end = @changes[branch].size
  first_own = @inventory.branches[branch].fork?.record.position else 0
  start = max(end - length, first_own)
  id = "{@now_ms}"
  @true_times[id] = ms(@now_ms)
  Backup { id, branch, start, end, finished_at: ms(@now_ms), bytes }
}

fn World.restore(edit self, parent: Str, to: Instant) -> Text {
  id = "b{@changes.size}"
  kept = @state_at(parent, to)
  record = Record { at: to, position: kept.size }
  @inventory.branches[id] = Branch { fork: Fork { parent, record } }
  @changes[id] = kept
  id
}

fn World.state_at(self, branch: Str, target: Instant) -> List<Instant> {
  @changes[branch].filter(change => change <= target)
}

// Does what an operator would, and returns the restored database's changes.
fn World.carry_out(self, plan: Plan, target: Instant) -> List<Instant> {
  expect @inventory.snapshots.has(plan.snapshot) and @true_times[plan.snapshot.id] <= target
  var restored = copy @changes[plan.snapshot.branch][..plan.snapshot.start]
  var replayed = plan.snapshot.start, bytes = plan.snapshot.bytes
  for step in plan.steps {
    log = @inventory.logs.first_where(each => each.id == step.id) else panic("an unlisted log")
    expect step.start == replayed and log.start <= step.start < step.end <= log.end
    restored.append(@changes[log.branch][step.start..step.end].filter(change => change <= target))
    replayed = step.end
    bytes += log.bytes
  }

  expect bytes == plan.bytes
  expect restored.size >= plan.snapshot.end
  expect restored[..plan.snapshot.end] == @changes[plan.snapshot.branch][..plan.snapshot.end]
  restored
}

// Whether a branch's past, up to this instant, is also the chosen branch's.
fn World.shares_past(self, chosen: Str, branch: Str, until: Instant) -> Bool {
  if branch == chosen { return true }
  fork = @inventory.branches[chosen].fork else return false
  until <= fork.record.at and @shares_past(fork.parent, branch, until)
}

// Whether a branch's change at this position is also the chosen branch's.
fn World.shares_change(self, chosen: Str, branch: Str, position: Int) -> Bool {
  if branch == chosen { return true }
  fork = @inventory.branches[chosen].fork else return false
  position < fork.record.position and @shares_change(fork.parent, branch, position)
}

// The true time of the first record that the inventory shows to be at or after the target.
fn World.next_known_instant(self, chosen: Str, target: Instant) -> Instant? {
  var known = (@inventory.snapshots + @inventory.logs)
    .filter(backup => {
      shifted(backup, -backup.error_ms) >= target
        and (@shares_past(chosen, backup.branch, shifted(backup, backup.error_ms))
          or @shares_change(chosen, backup.branch, backup.end))
    })
    .map(backup => @true_times[backup.id])

  // A fork speaks for its own branch, and for each ancestor that had the same past until then.
  for id, branch in @inventory.branches {
    at = branch.fork?.record.at else continue
    for other, _ in @inventory.branches {
      if at >= target and @shares_past(id, other, at) and @shares_past(chosen, other, at) {
        known.push(at)
      }
    }
  }

  known.min()
}

// Whether a backup's branch has the same first `count` changes as these.
fn World.agrees(self, backup: Backup, needed: [Instant], count: Int) -> Bool {
  count <= needed.size and @changes[backup.branch][..count] == needed[..count]
}

fn World.fewest_bytes(self, chosen: Str, target: Instant) -> Int? {
  needed = @state_at(chosen, try @next_known_instant(chosen, target))

  // The fewest bytes that bring a database to each number of the needed changes.
  var fewest = List<Int?>()
  for count in 0..=needed.size {
    from_snapshots = @inventory.snapshots
      .filter(snapshot => {
        snapshot.start == count
          and shifted(snapshot, snapshot.error_ms) <= target
          and @shares_past(chosen, snapshot.branch, 0)
          and @agrees(snapshot, needed, snapshot.end)
      })
      .map(snapshot => Int(snapshot.bytes))

    from_logs = @inventory.logs
      .filter(log => log.start < count <= log.end and @agrees(log, needed, count))
      .flat_map(log => fewest[log.start..count].filter_map(bytes => log.bytes + try bytes))

    fewest.push((from_snapshots + from_logs).min())
  }

  fewest[needed.size]
}

// Checks every instant of one branch, and returns the kinds of answer that came up.
fn World.check_branch(self, branch: Str) -> List<Text> {
  backward = Inventory {
    branches: Map.of_pairs(@inventory.branches.map((id, each) => (id, each)).reversed()),
    snapshots: @inventory.snapshots.reversed(),
    logs: @inventory.logs.reversed(),
  }

  instants = List.filled_by(@now_ms + 2, n => ms(n))
  recoverable = instants.filter(at => @fewest_bytes(branch, at) is not none)
  instants.map(target => {
    decision = restore.decide(@inventory, branch, target)
    expect restore.decide(backward, branch, target) == decision
    match decision {
      :planned(found) => {
        expect @carry_out(found, target) == @state_at(branch, target)
        expect found.bytes == @fewest_bytes(branch, target)
        "{Set.of(found.steps.map(step => step.branch)).size} branches"
      }
      :unrecoverable(obstacle, offered) => {
        expect not recoverable.has(target)
        expect offered == Nearest {
          before: recoverable.filter(at => at < target).max(),
          after: recoverable.filter(at => at > target).min(),
        }

        Text(obstacle.name)
      }
    }
  })
}

fn World.check(self) -> List<Text> { @changes.keys().flat_map(branch => @check_branch(branch)) }

type EventCount = Int where 0 <= it <= 40

test "every answer is right, in any world" (seed: u64, events: EventCount) {
  _ = World.play(seed, events, max_error_ms: each(0, 8)).check()
}

fn World.bytes_planned(self, branch: Str, target: Instant) -> Int? {
  if restore.decide(@inventory, branch, target) is :planned(found) { found.bytes } else { none }
}

// This needs no model, so it can't share a mistake with one.
test "until its fork, a branch is as cheap to restore as its parent" (
  seed: u64,
  events: EventCount,
) {
  world = World.play(seed, events, max_error_ms: each(0, 8))
  for id, branch in world.inventory.branches {
    fork = branch.fork else continue
    for count in 0..=Int(i128(fork.record.at) / i128(ms(1))) {
      target = ms(count)
      expect world.bytes_planned(fork.parent, target) == world.bytes_planned(id, target)
    }
  }
}

test "the worlds reach every kind of answer" {
  max_error_ms = each(0, 8)
  var kinds = Set<Text>()
  for seed in 0..100 {
    kinds.extend(World.play(u64(seed), 40, max_error_ms).check())
  }

  expect kinds.has_all(Set.of([
    "0 branches", "3 branches", "no_snapshot", "not_archived", "log_gap",
  ]))
}

// A world that's run this much slower has a whole second at every fifth millisecond of its own.
const slowdown = 200

fn slowed(at: Instant) -> Instant { Instant(i128(at) * slowdown) }

fn slowed_backup(backup: Backup) -> Backup {
  Backup { ..backup, finished_at: slowed(backup.finished_at), error_ms: backup.error_ms * slowdown }
}

fn World.slowed_inventory(self) -> Inventory {
  Inventory {
    branches: Map.of_pairs(@inventory.branches.map((id, branch) => {
      fork = branch.fork else return samples.root(id)
      samples.forked(id, fork.parent, fork.record.position, slowed(fork.record.at))
    })),
    snapshots: @inventory.snapshots.map(slowed_backup),
    logs: @inventory.logs.map(slowed_backup),
  }
}

// Checks every instant of one branch, and returns how many offers rounding alone would get wrong.
fn World.check_whole_seconds(self, branch: Str) -> Int {
  inventory = @slowed_inventory()
  instants = List.filled_by(@now_ms + 2, n => ms(n))
  seconds = instants
    .filter(at => not slowed(at).utc().contains(".") and @fewest_bytes(branch, at) is not none)
    .map(slowed)

  instants.map(slowed).count(target => {
    decision = restore.decide(inventory, branch, target, :whole_seconds)
    usual = restore.decide(inventory, branch, target)
    :unrecoverable(obstacle, exact) = usual else {
      expect decision == usual
      return false
    }

    before = seconds.filter(at => at < target).max()
    after = seconds.filter(at => at > target).min()
    expect decision == :unrecoverable(obstacle, Nearest { before, after })
    before != exact.before?.round_down(:whole_seconds)
      or after != exact.after?.round_up(:whole_seconds)
  })
}

test "whole seconds change only the offers, to the nearest that get a plan" (
  seed: u64,
  events: EventCount,
) {
  world = World.play(seed, events, max_error_ms: each(0, 8))
  for branch in world.changes.keys() { _ = world.check_whole_seconds(branch) }
}

test "the worlds reach offers that rounding alone would get wrong" {
  max_error_ms = each(0, 8)
  var wrong = 0
  for seed in 0..100 {
    wrong += World.play(u64(seed), 40, max_error_ms).check_whole_seconds("b0")
  }

  expect wrong > 0
}

// Writes the instant with any offset from -23:59 to +23:59.
fn written(at: Instant, edit rng: random.Rng) -> Text {
  Timestamp.from_nanos(Int(i128(at))).format_with_offset(rng.below(2879) - 1439)
}

fn backups_listing(backups: [Backup], edit rng: random.Rng) -> Text {
  entries = backups.map(backup => {
    """
      \{"id": "{backup.id}", "branch": "{backup.branch}", "start": {backup.start},
      "end": {backup.end}, "finished_at": "{written(backup.finished_at, edit rng)}",
      "time_error_ms": {backup.error_ms}, "bytes": {backup.bytes}}
      """
  })

  entries.join(",")
}

fn World.listing(self, edit rng: random.Rng) -> Text {
  branches = @inventory.branches.map((id, branch) => {
    fork = branch.fork else return "\{\"id\": \"{id}\"}"
    """
      \{"id": "{id}", "fork": \{"parent": "{fork.parent}", "position": {fork.record.position},
      "restored_to": "{written(fork.record.at, edit rng)}"}}
      """
  })

  """
    \{"branches": [{branches.join(",")}],
    "snapshots": [{backups_listing(@inventory.snapshots, edit rng)}],
    "logs": [{backups_listing(@inventory.logs, edit rng)}]}
    """
}

test "any world's inventory is read back whole, whatever its offsets" (
  seed: u64,
  events: EventCount,
) {
  world = World.play(seed, events, max_error_ms: each(0, 8))
  var rng = random.new(seed)
  expect Inventory.parse(world.listing(edit rng)) == world.inventory
}
