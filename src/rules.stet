// What a right answer is, for an inventory and a chosen branch. Only claims use this module, and it
// calls none of the planner's code.
import ./contradiction { agree }
import ./history { Span }
import ./instant { Instant, Time }
import ./inventory { Backup, Inventory, Position, Record, has_own_fork }
import ./lineage { has_root, inherits_instant, inherits_position, shares_instant }
import ./routes { end_of }

// One branch's view of an inventory.
pub spec data Past { inventory: Inventory, chosen: Text }

// Whether all of the branch's changes before this position are the chosen branch's too.
pub spec fn Past.has_position(self, branch: Str, position: Int) -> Bool {
  inherits_position(@inventory.branches, @chosen, branch, position, @inventory.branches.size)
}

// Whether all that the branch did until this instant is the chosen branch's past too.
pub spec fn Past.has_instant(self, branch: Str, at: Time) -> Bool {
  inherits_instant(@inventory.branches, @chosen, branch, at, @inventory.branches.size)
}

// Whether a restore went back to this record in the chosen branch's past, whichever branch it made.
pub spec fn Past.has_shared_fork(self, record: Record) -> Bool {
  any branch: Text {
    has_own_fork(@inventory.branches, branch, record)
      and shares_instant(@inventory.branches, @chosen, branch, record.at, @inventory.branches.size)
  }
}

// Whether the record belongs to the history: its latest, or the change that follows it, is in the
// chosen branch's past.
pub spec fn Past.has_record(self, record: Record) -> Bool {
  @has_shared_fork(record) or any branch: Text {
    @inventory.has_backup_or_own_fork(branch, record)
      and (@has_instant(branch, record.latest()) or @has_position(branch, record.position + 1))
  }
}

// Whether the goal is the lowest position of the records that are surely at or after the target.
pub spec fn Past.is_goal(self, goal: Int, target: Instant) -> Bool {
  (any record: Record {
    @has_record(record) and record.earliest() >= target and record.position == goal
  })
    and every record: Record {
      if @has_record(record) and record.earliest() >= target { goal <= record.position }
    }
}

// Whether the branch is known to have made an abandoned change by this instant.
pub spec fn Past.had_diverged(self, branch: Str, at: Time) -> Bool {
  any record: Record {
    @inventory.has_backup_or_descendant_fork(branch, record)
      and record.latest() <= at
      and not @has_position(branch, record.position)
  }
}

// Whether the snapshot is listed, surely finished by the target, and holds nothing that was
// abandoned, going by either its position or its time.
pub spec fn Past.can_use(self, snapshot: Backup, target: Instant) -> Bool {
  @inventory.snapshots.has(snapshot)
    and snapshot.latest() <= target
    and @has_position(snapshot.branch, snapshot.end)
    and not @had_diverged(snapshot.branch, snapshot.earliest())
}

// Whether the step is a part of a listed log, and replays nothing that was abandoned.
pub spec fn Past.can_replay(self, step: Span) -> Bool {
  @has_position(step.branch, step.end) and any log in @inventory.logs {
    step.id == log.id
      and step.branch == log.branch
      and step.bytes == log.bytes
      and log.start <= step.start < step.end <= log.end
  }
}

// Rules 1 to 3 of NOTES.md.
pub spec fn Past.is_restore(self, snapshot: Backup, steps: [Span], target: Instant) -> Bool {
  goal = end_of(steps, snapshot.start)
  @can_use(snapshot, target)
    and @is_goal(goal, target)
    and snapshot.end <= goal
    and every i, step in steps {
      @can_replay(step) and step.start == end_of(steps[..i], snapshot.start)
    }
}

// Whether some log holds the chosen branch's change at this position.
pub spec fn Past.is_logged(self, change: Int) -> Bool {
  any log in @inventory.logs {
    log.start <= change < log.end and @has_position(log.branch, change + 1)
  }
}

// Whether there's a snapshot to start from, and every change from there to the target is logged.
pub spec fn Past.can_restore(self, target: Instant) -> Bool {
  any snapshot in @inventory.snapshots {
    @can_use(snapshot, target) and any goal: Position {
      @is_goal(goal, target) and every change in snapshot.start..goal { @is_logged(change) }
    }
  }
}

// Whether the branch leads back to a root, and no two records of its past contradict each other.
pub spec fn Past.makes_sense(self) -> Bool {
  has_root(@inventory.branches, @chosen, @inventory.branches.size) and every first: Record {
    every second: Record {
      if @has_record(first) and @has_record(second) { agree(first, second) }
    }
  }
}
