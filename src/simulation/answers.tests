// Carries out each plan on a world's real changes, and compares each answer with the slow model's.
import ../instant { Instant }
import ../inventory { Inventory }
import ../nearest { Nearest }
import ../plan { Plan }
import ../restore
import ../samples { ms }
import ./model
import ./world { EventCount, World }

// Does what an operator would, and returns the restored database's changes.
fn carry_out(world: World, plan: Plan, target: Instant) -> List<Instant> {
  expect world.inventory.snapshots.has(plan.snapshot)
    and world.true_times[plan.snapshot.id] <= target
  var restored = copy world.changes[plan.snapshot.branch][..plan.snapshot.start]
  var replayed = plan.snapshot.start, bytes = plan.snapshot.bytes
  for step in plan.steps {
    log = world.inventory.logs.first_where(each => each.id == step.id) else panic("an unlisted log")
    expect step.start == replayed and log.start <= step.start < step.end <= log.end
    restored.append(
      world.changes[log.branch][step.start..step.end].filter(change => change <= target)
    )
    replayed = step.end
    bytes += log.bytes
  }

  expect bytes == plan.bytes
  expect restored.size >= plan.snapshot.end
  expect restored[..plan.snapshot.end] == world.changes[plan.snapshot.branch][..plan.snapshot.end]
  restored
}

// Checks every instant of one branch, and returns the kinds of answer that came up.
fn check_branch(world: World, branch: Str) -> List<Text> {
  backward = Inventory {
    branches: Map.of_pairs(world.inventory.branches.map((id, each) => (id, each)).reversed()),
    snapshots: world.inventory.snapshots.reversed(),
    logs: world.inventory.logs.reversed(),
  }

  instants = List.filled_by(world.now_ms + 2, n => ms(n))
  recoverable = instants.filter(at => model.fewest_bytes(world, branch, at) is not none)
  instants.map(target => {
    decision = restore.decide(world.inventory, branch, target)
    expect restore.decide(backward, branch, target) == decision
    match decision {
      :planned(found) => {
        expect carry_out(world, found, target) == world.state_at(branch, target)
        expect found.bytes == model.fewest_bytes(world, branch, target)
        "{Set.of(found.steps.map(step => step.branch)).size} branches"
      }
      :unrecoverable(obstacle, offered) => {
        expect not recoverable.has(target)
        expect offered == Nearest {
          before: recoverable.filter(at => at < target).max(),
          after: recoverable.filter(at => at > target).min(),
        }

        Text(obstacle.name)
      }
    }
  })
}

fn check_world(world: World) -> List<Text> {
  world.changes.keys().flat_map(branch => check_branch(world, branch))
}

fn bytes_planned(world: World, branch: Str, target: Instant) -> Int? {
  if restore.decide(world.inventory, branch, target) is :planned(found) {
    found.bytes
  } else {
    none
  }
}

test "every answer is right, in any world" (seed: u64, events: EventCount) {
  _ = check_world(World.play(seed, events, max_error_ms: each(0, 8)))
}

test "the worlds reach every kind of answer" {
  max_error_ms = each(0, 8)
  var kinds = Set<Text>()
  for seed in 0..100 {
    kinds.extend(check_world(World.play(u64(seed), 40, max_error_ms)))
  }

  expect kinds.has_all(Set.of([
    "0 branches", "3 branches", "no_snapshot", "not_archived", "log_gap",
  ]))
}

// This needs no model, so it can't share a mistake with one.
test "until its fork, a branch is as cheap to restore as its parent" (
  seed: u64,
  events: EventCount,
) {
  world = World.play(seed, events, max_error_ms: each(0, 8))
  for id, branch in world.inventory.branches {
    fork = branch.fork else continue
    for count in 0..=Int(i128(fork.record.at) / i128(ms(1))) {
      target = ms(count)
      expect bytes_planned(world, fork.parent, target) == bytes_planned(world, id, target)
    }
  }
}
