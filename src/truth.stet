// Rule 7 of NOTES.md: the answer is safe wherever in their ranges the true times lie. This is
// stated of what really happened, so it can't share a mistake with the rules for records and goals.
part proofs/truth

import ./contradiction { agree }
import ./instant { Instant, Precision, Time }
import ./inventory { Backup, Branch, Inventory, Record, has_own_fork }
import ./lineage { has_root, inherits_instant, inherits_position, shares_instant }
import ./restore { decide }
import ./routes { end_of }
import ./rules { Past }

// When each of a branch's changes was really made, including those that it kept from its ancestors.
pub spec data Truth { changes: Map<Text, List<Time>> }

spec fn Truth.position(self, branch: Str, at: Time) -> Int {
  opaque
  made = @changes.get(branch) else return 0
  made.count(change => change <= at)
}

// Whether each fork is where its parent was, and its branch had the parent's past until then.
spec fn Truth.has_forks(self, branches: Map<Text, Branch>) -> Bool {
  every id, branch in branches {
    if branch.fork is some(fork) {
      @position(fork.parent, fork.record.at) == fork.record.position and every at: Time {
        if at <= fork.record.at { @position(id, at) == @position(fork.parent, at) }
      }
    }
  }
}

spec fn is_within_error(at: Time, backup: Backup) -> Bool {
  error_nanos = backup.error_ms * 1_000_000
  -error_nanos <= i128(at) - i128(backup.finished_at) <= error_nanos
}

spec fn Truth.has_backups(self, backups: [Backup]) -> Bool {
  every backup in backups {
    any at: Time {
      is_within_error(at, backup) and @position(backup.branch, at) == backup.end
    }
  }
}

spec fn Truth.bears_out(self, inventory: Inventory) -> Bool {
  @has_forks(inventory.branches)
    and @has_backups(inventory.snapshots)
    and @has_backups(inventory.logs)
}

// `decide` refuses a branch exactly when its past doesn't make sense.
pub proof fn a_true_inventory_is_accepted(truth: Truth, past: Past) {
  require truth.bears_out(past.inventory)
  claim past.makes_sense()
    == has_root(past.inventory.branches, past.chosen, past.inventory.branches.size)

  prove every first: Record {
    every second: Record {
      if past.has_record(first) and past.has_record(second) { agree(first, second) }
    }
  } by {
    record_is_true(truth, past, first)
    record_is_true(truth, past, second)
  }
}

pub proof fn a_plan_is_truly_right(
  truth: Truth,
  inventory: Inventory,
  branch: Str,
  target: Instant,
  precision: Precision,
) {
  require inventory.can_be_totaled(), truth.bears_out(inventory)

  // The snapshot had finished by the target.
  claim if decide(inventory, branch, target, precision) returns :planned(plan) {
    every at: Time {
      if is_within_error(at, plan.snapshot) { at <= target }
    }
  }

  // It holds no change from after the target, and the logs reach every change made by then.
  claim if decide(inventory, branch, target, precision) returns :planned(plan) {
    plan.snapshot.end <= truth.position(branch, target) <= end_of(plan.steps, plan.snapshot.start)
  }

  spec past = Past { inventory, chosen: branch }
  snapshots_are_behind(truth, past, target)
  records_are_ahead(truth, past, target)
}

// Only a wrong entry can have a snapshot passed over, so that rule costs a true inventory no plan.
pub proof fn a_true_snapshot_is_not_passed_over(truth: Truth, past: Past, snapshot: Backup) {
  require truth.bears_out(past.inventory), past.inventory.snapshots.has(snapshot)
  claim every target: Instant {
    past.can_use(snapshot, target)
      == (snapshot.latest() <= target and past.has_position(snapshot.branch, snapshot.end))
  }

  spec branches = past.inventory.branches
  prove every record: Record {
    if past.inventory.has_backup_or_descendant_fork(snapshot.branch, record)
        and record.latest() <= snapshot.earliest()
        and past.has_position(snapshot.branch, snapshot.end) {
      past.has_position(snapshot.branch, record.position)
    }
  } by {
    backup_or_descendant_fork_is_true(truth, past.inventory, snapshot.branch, record)
    inherits_lower(
      branches, past.chosen, snapshot.branch, record.position, snapshot.end, branches.size,
    )
  }
}
