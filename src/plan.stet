// Chooses the snapshot and the logs that restore a history to an instant.
import json { Json }
import ./history { History, Span }
import ./instant { Instant }
import ./inventory { Backup, ByteCount, Position }
import ./routes { Routes }

// Restore the snapshot, and replay the steps in order until the first change after the target.
pub data Plan { snapshot: Backup, steps: List<Span>, bytes: ByteCount }

pub type Obstacle =
  | no_snapshot   // None of the history's snapshots had finished by the target.
  | not_archived  // The history stops before the target.
  | log_gap       // Logs are missing between every snapshot and the target.

Obstacle is Json

pub type Outcome = planned(Plan) | blocked(Obstacle)

pub fn find(history: History, target: Instant) -> Outcome {
  if not history.snapshots.any(snapshot => snapshot.finished_at <= target) {
    return :blocked(:no_snapshot)
  }

  goal = history.position_covering(target) else return :blocked(:not_archived)
  routes = Routes.toward(goal, history.spans)
  (snapshot, bytes) =
    cheapest_start(history.snapshots, routes, target, goal) else return :blocked(:log_gap)

  steps = routes.steps_from(snapshot.start) else panic("a start that has a price has a route")
  :planned(Plan { snapshot, steps, bytes })
}

// A snapshot is only consistent once the replay has reached its end.
fn can_start_from(snapshot: Backup, target: Instant, goal: Position) -> Bool {
  snapshot.finished_at <= target and snapshot.end <= goal
}

// Returns the snapshot, and the bytes of its whole plan. In a tie, the later snapshot wins.
fn cheapest_start(
  snapshots: [Backup],
  routes: Routes,
  target: Instant,
  goal: Position,
) -> (Backup, ByteCount)? {
  var best: (Backup, ByteCount)? = none
  for snapshot in snapshots {
    if not can_start_from(snapshot, target, goal) { continue }
    log_bytes = routes.bytes_from(snapshot.start) else continue
    bytes = snapshot.bytes + log_bytes
    if best is some((_, fewest)) and fewest < bytes { continue }
    best = (snapshot, bytes)
  }

  best
}
