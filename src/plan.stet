// Chooses the snapshot and the logs that restore a history to an instant.
import json { Json }
import ./history { History, Span, are_by_finish }
import ./instant { Instant }
import ./inventory { Backup, ByteCount, Position }
import ./routes { Routes, bytes_read, chain_is_covered, is_chain, is_covered, replays_each_once }

// Restore the snapshot, and replay the steps in order until the first change after the target.
pub data Plan { snapshot: Backup, steps: List<Span>, bytes: ByteCount }

pub type Obstacle =
  | no_snapshot   // None of the history's snapshots had surely finished by the target.
  | not_archived  // The history stops before the target.
  | log_gap       // Logs are missing between every snapshot and the target.

Obstacle is Json

pub type Outcome = planned(Plan) | blocked(Obstacle)

// Whether the history's own snapshot and logs bring the database to the target, with no gap.
pub spec fn is_sound(snapshot: Backup, steps: [Span], history: History, target: Instant) -> Bool {
  history.snapshots.has(snapshot)
    and snapshot.latest() <= target
    and history.position_covering(target) is some(goal)
    and snapshot.end <= goal
    and is_chain(steps, history.spans, snapshot.start, goal)
}

// Whether the snapshot finished in time, and no change is missing from there to the target.
pub spec fn can_roll_forward(snapshot: Backup, history: History, target: Instant) -> Bool {
  snapshot.latest() <= target
    and history.position_covering(target) is some(goal)
    and is_covered(history.spans, snapshot.start, goal)
}

pub spec fn is_recoverable(history: History, target: Instant) -> Bool {
  any snapshot in history.snapshots { can_roll_forward(snapshot, history, target) }
}

// Fewer bytes are better, and of two plans that read as many, the one whose snapshot is listed as
// finishing later.
pub spec fn is_no_worse(snapshot: Backup, bytes: Int, rival: Backup, rival_bytes: Int) -> Bool {
  bytes < rival_bytes or (bytes == rival_bytes and snapshot.finished_at >= rival.finished_at)
}

spec fn can_be_totaled(snapshots: [Backup], spans: [Span]) -> Bool {
  bytes_read(spans) <= Int.max_value()
    and every snapshot in snapshots { snapshot.bytes + bytes_read(spans) <= Int.max_value() }
}

pub fn find(history: History, target: Instant) -> Outcome {
  proved require can_be_totaled(history.snapshots, history.spans)
  claim (result is :planned(_)) == is_recoverable(history, target)

  claim if result is :planned(plan) {
    is_sound(plan.snapshot, plan.steps, history, target)
      and plan.bytes == plan.snapshot.bytes + bytes_read(plan.steps)
  }

  // No change between the snapshot and the target's position is lost, or replayed twice.
  claim if result is :planned(plan) and history.position_covering(target) is some(goal) {
    every change in plan.snapshot.start..goal {
      plan.steps.count(step => step.start <= change < step.end) == 1
    }
  }

  // If there's any sound plan, one is found, and no other is better.
  claim every snapshot in history.snapshots {
    every steps: List<Span> {
      if is_sound(snapshot, steps, history, target) {
        result is :planned(plan)
          and is_no_worse(plan.snapshot, plan.bytes, snapshot, snapshot.bytes + bytes_read(steps))
      }
    }
  }

  // A refusal gives the first reason that applies.
  claim if result is :blocked(obstacle) {
    obstacle
      == if every snapshot in history.snapshots { snapshot.latest() > target } {
        Obstacle.no_snapshot
      } else if every record in history.records { record.earliest() < target } {
        Obstacle.not_archived
      } else {
        Obstacle.log_gap
      }
  }

  if not history.snapshots.any(snapshot => snapshot.latest() <= target) {
    return :blocked(:no_snapshot)
  }

  goal = history.position_covering(target) else return :blocked(:not_archived)
  routes = Routes.toward(goal, history.spans)
  (snapshot, bytes) =
    cheapest_start(history.snapshots, routes, target, goal) else return :blocked(:log_gap)

  steps = routes.steps_from(snapshot.start) else panic("a start that has a price has a route")
  proof replays_each_once(steps, history.spans, snapshot.start, goal)
  proof chain_is_covered(steps, history.spans, snapshot.start, goal)
  :planned(Plan { snapshot, steps, bytes })
}

// A snapshot is only consistent once the replay has reached its end.
fn can_start_from(snapshot: Backup, target: Instant, goal: Position) -> Bool {
  snapshot.latest() <= target and snapshot.end <= goal
}

// Returns the snapshot, and the bytes of its whole plan. In a tie, the later snapshot wins.
fn cheapest_start(
  snapshots: [Backup],
  routes: Routes,
  target: Instant,
  goal: Position,
) -> (Backup, ByteCount)? {
  proved require are_by_finish(snapshots), can_be_totaled(snapshots, routes.spans)
  claim if result is some((chosen, bytes)) {
    snapshots.has(chosen)
      and can_start_from(chosen, target, goal)
      and routes.bytes_from(chosen.start) == bytes - chosen.bytes
  }

  claim every snapshot in snapshots {
    if can_start_from(snapshot, target, goal)
        and routes.bytes_from(snapshot.start) is some(log_bytes) {
      result is some((chosen, bytes))
        and is_no_worse(chosen, bytes, snapshot, snapshot.bytes + log_bytes)
    }
  }

  var best: (Backup, ByteCount)? = none
  for snapshot in snapshots {
    if not can_start_from(snapshot, target, goal) { continue }
    log_bytes = routes.bytes_from(snapshot.start) else continue
    bytes = snapshot.bytes + log_bytes
    if best is some((_, fewest)) and fewest < bytes { continue }
    best = (snapshot, bytes)
  }

  best
}
