// Finds by when each ancestor was surely past its cutoff, with a change that was then abandoned.
part proofs/divergence

import ./instant { Time }
import ./inventory { Backup, Branch, Fork, Inventory, Record, has_backup }
import ./lineage { Cutoffs, inherits_instant, is_lineage, has_descendant_fork }
import ./relatives { SharedPasts, are_shared_pasts, is_shared_fork }

// An ancestor has no entry if it was never seen past its cutoff.
pub type Divergences = Map<Text, Time>

pub fn has_diverged(divergences: Divergences, branch: Str, at: Time) -> Bool {
  divergences.get(branch) is some(first) and first <= at
}

pub fn is_past_cutoff(record: Record, branch: Str, cutoffs: Cutoffs) -> Bool {
  cutoffs.get(branch) is some(cutoff) and record.position > cutoff.position
}

pub spec fn was_past_cutoff(inventory: Inventory, cutoffs: Cutoffs, branch: Str, at: Time) -> Bool {
  any record: Record {
    inventory.has_backup_or_descendant_fork(branch, record)
      and record.latest() <= at
      and is_past_cutoff(record, branch, cutoffs)
  }
}

// The history has to be checked for contradictions first.
pub fn find(inventory: Inventory, cutoffs: Cutoffs, pasts: SharedPasts) -> Divergences {
  proved require is_lineage(cutoffs, inventory.branches), forks_agree(inventory.branches, cutoffs)
  proved require are_shared_pasts(pasts, inventory.branches, cutoffs)
  claim every branch: Text {
    every at: Time {
      has_diverged(result, branch, at) == was_past_cutoff(inventory, cutoffs, branch, at)
    }
  }

  var divergences = shown_by_restores(inventory.branches, cutoffs, pasts)
  add_backups(edit divergences, inventory.logs, cutoffs)
  add_backups(edit divergences, inventory.snapshots, cutoffs)
  divergences
}

// Following each restore up through its forks would take quadratic time. So it's counted for the
// nearest of the chosen branch's ancestors, and only the earliest is carried on to that one's
// parent.
fn shown_by_restores(
  branches: Map<Text, Branch>,
  cutoffs: Cutoffs,
  pasts: SharedPasts,
) -> Divergences {
  proved require is_lineage(cutoffs, branches), forks_agree(branches, cutoffs)
  proved require are_shared_pasts(pasts, branches, cutoffs)
  claim every id: Text {
    every at: Time {
      has_diverged(result, id, at) == was_restored_past_cutoff(branches, cutoffs, id, at)
    }
  }

  var divergences = shown_where_joined(branches, cutoffs, pasts)

  proof divergence_carries_up(pasts, branches, cutoffs, 0)
  for generation in 1..cutoffs.size {
    invariant is_carried_below(generation, divergences, pasts, branches, cutoffs)

    proof divergence_carries_up(pasts, branches, cutoffs, generation)
    child = cutoffs.key_at(generation - 1)
    if divergences.get(child) is some(first) and is_no_later_than_fork(first, branches, child) {
      keep_earliest(edit divergences, cutoffs.key_at(generation), first)
    }
  }

  divergences
}

fn is_no_later_than_fork(at: Time, branches: Map<Text, Branch>, id: Str) -> Bool {
  branches.get(id)?.fork is some(fork) and at <= fork.record.at
}

// Counts each restore only for the ancestor where it joins the lineage.
fn shown_where_joined(
  branches: Map<Text, Branch>,
  cutoffs: Cutoffs,
  pasts: SharedPasts,
) -> Divergences {
  claim every id: Text {
    every at: Time {
      has_diverged(result, id, at) == was_joined_past_cutoff(pasts, branches, cutoffs, id, at)
    }
  }

  var divergences = Map<Text, Time>()
  for _, branch in branches {
    invariant every id, first in divergences {
      was_joined_past_cutoff(pasts, branches, cutoffs, id, first)
    }

    invariant every id, done in branches {
      if not _rest.has(id) and done.fork is some(fork) {
        is_counted(fork, divergences, pasts, cutoffs)
      }
    }

    if branch.fork is some(fork)
        and pasts.get(fork.parent) is some(past)
        and fork.record.at <= past.until
        and is_past_cutoff(fork.record, past.ancestor, cutoffs) {
      keep_earliest(edit divergences, past.ancestor, fork.record.latest())
    }
  }

  divergences
}

fn add_backups(edit divergences: Divergences, backups: [Backup], cutoffs: Cutoffs) {
  claim every id: Text {
    every at: Time {
      has_diverged(divergences, id, at)
        == (has_diverged(old divergences, id, at)
          or was_backed_up_past_cutoff(backups, cutoffs, id, at))
    }
  }

  for backup in backups {
    if is_past_cutoff(backup.record(), backup.branch, cutoffs) {
      keep_earliest(edit divergences, backup.branch, backup.latest())
    }
  }
}

fn keep_earliest(edit divergences: Divergences, branch: Str, at: Time) {
  if not has_diverged(divergences, branch, at) { divergences[branch] = at }
}
