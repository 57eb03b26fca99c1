// The JSON that the command prints. Its times are in UTC, however they were written.
import json { Json }
import ./history { Span }
import ./instant { Instant }
import ./inventory { ByteCount, Position }
import ./nearest { Nearest }
import ./plan { Obstacle, Plan }

type Report = planned(Planned) | unrecoverable(Unrecoverable)

Report is Json { tag = :member("status") }

data Planned {
  branch: Text,
  target: Text,
  total_bytes: ByteCount,
  snapshot: Snapshot,
  logs: List<Span>,
}

data Snapshot { id: Text, branch: Text, start: Position, finished_at: Text, bytes: ByteCount }

data Unrecoverable {
  branch: Text,
  target: Text,
  reason: Obstacle,
  nearest_before: Text?,
  nearest_after: Text?,
}

Unrecoverable is Json { writes_null = true }

pub fn planned(branch: Str, target: Instant, plan: Plan) -> Text {
  snapshot = Snapshot {
    id: plan.snapshot.id,
    branch: plan.snapshot.branch,
    start: plan.snapshot.start,
    finished_at: plan.snapshot.finished_at.utc(),
    bytes: plan.snapshot.bytes,
  }

  write(:planned(Planned {
    branch,
    target: target.utc(),
    total_bytes: plan.bytes,
    snapshot,
    logs: plan.steps,
  }))
}

pub fn unrecoverable(branch: Str, target: Instant, reason: Obstacle, nearest: Nearest) -> Text {
  write(:unrecoverable(Unrecoverable {
    branch,
    target: target.utc(),
    reason,
    nearest_before: nearest.before?.utc(),
    nearest_after: nearest.after?.utc(),
  }))
}

fn write(report: Report) -> Text { json.pretty(json.encode(report)) + "\n" }
