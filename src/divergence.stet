// Finds by when each ancestor was surely past its cutoff, with a change that was then abandoned.
part proofs/divergence

import ./instant { Time }
import ./inventory { Backup, Branch, Inventory, Mark, has_backup_at }
import ./lineage { Cutoffs, inherits_instant, is_lineage, was_restored_from }
import ./relatives { SharedPasts, are_shared_pasts, is_shared_fork }

// An ancestor has no entry if it was never seen past its cutoff.
pub type Divergences = Map<Text, Time>

pub fn has_diverged(divergences: Divergences, branch: Str, at: Time) -> Bool {
  divergences.get(branch) is some(first) and first <= at
}

pub fn is_past_cutoff(mark: Mark, branch: Str, cutoffs: Cutoffs) -> Bool {
  cutoffs.get(branch) is some(cutoff) and mark.position > cutoff.position
}

pub spec fn was_past_cutoff(inventory: Inventory, cutoffs: Cutoffs, branch: Str, at: Time) -> Bool {
  any mark: Mark {
    inventory.saw(branch, mark) and mark.latest() <= at and is_past_cutoff(mark, branch, cutoffs)
  }
}

data Sighting { branch: Text, mark: Mark }

// The history has to be checked for contradictions first.
pub fn find(inventory: Inventory, cutoffs: Cutoffs, pasts: SharedPasts) -> Divergences {
  proved require is_lineage(cutoffs, inventory.branches), forks_agree(inventory.branches, cutoffs)
  proved require are_shared_pasts(pasts, inventory.branches, cutoffs)
  claim every branch: Text {
    every at: Time {
      has_diverged(result, branch, at) == was_past_cutoff(inventory, cutoffs, branch, at)
    }
  }

  var divergences = shown_by_restores(inventory.branches, cutoffs, pasts)
  add_sightings(edit divergences, backup_sightings(inventory.logs), cutoffs)
  add_sightings(edit divergences, backup_sightings(inventory.snapshots), cutoffs)
  divergences
}

// Following each restore up through its forks would take quadratic time. So it's counted for the
// nearest of the chosen branch's ancestors, and only the earliest is carried on to that one's
// parent.
fn shown_by_restores(
  branches: Map<Text, Branch>,
  cutoffs: Cutoffs,
  pasts: SharedPasts,
) -> Divergences {
  proved require is_lineage(cutoffs, branches), forks_agree(branches, cutoffs)
  proved require are_shared_pasts(pasts, branches, cutoffs)
  claim every id: Text {
    every at: Time {
      has_diverged(result, id, at) == was_restored_past_cutoff(branches, cutoffs, id, at)
    }
  }

  sightings = fork_sightings(branches, pasts)
  var divergences = Map<Text, Time>()
  add_sightings(edit divergences, sightings, cutoffs)

  proof divergence_carries_up(sightings, pasts, branches, cutoffs, 0)
  for generation in 1..cutoffs.size {
    invariant is_carried_below(generation, divergences, sightings, branches, cutoffs)

    proof divergence_carries_up(sightings, pasts, branches, cutoffs, generation)
    child = cutoffs.key_at(generation - 1)
    if divergences.get(child) is some(first) and is_by_fork(first, branches, child) {
      keep_earliest(edit divergences, cutoffs.key_at(generation), first)
    }
  }

  divergences
}

fn is_by_fork(at: Time, branches: Map<Text, Branch>, id: Str) -> Bool {
  branches.get(id)?.fork is some(fork) and at <= fork.mark.at
}

spec fn has_sighting(sightings: [Sighting], branch: Str, mark: Mark) -> Bool {
  any sighting in sightings { sighting.branch == branch and sighting.mark == mark }
}

fn backup_sightings(backups: [Backup]) -> List<Sighting> {
  claim every branch: Text {
    every mark: Mark {
      has_sighting(result, branch, mark) == has_backup_at(backups, branch, mark)
    }
  }

  backups.map(backup => Sighting { branch: backup.branch, mark: backup.mark() })
}

fn fork_sightings(branches: Map<Text, Branch>, pasts: SharedPasts) -> List<Sighting> {
  claim are_fork_sightings(result, pasts, branches)

  var sightings = List<Sighting>()
  for _, branch in branches {
    if branch.fork is some(fork)
        and pasts.get(fork.parent) is some(past)
        and fork.mark.at <= past.until {
      sightings.push(Sighting { branch: past.ancestor, mark: fork.mark })
    }
  }

  sightings
}

fn add_sightings(edit divergences: Divergences, sightings: [Sighting], cutoffs: Cutoffs) {
  claim every branch: Text {
    every at: Time {
      has_diverged(divergences, branch, at)
        == (has_diverged(old divergences, branch, at)
          or was_sighted_past_cutoff(sightings, cutoffs, branch, at))
    }
  }

  for sighting in sightings {
    Sighting { branch, mark } = sighting
    if is_past_cutoff(mark, branch, cutoffs) {
      keep_earliest(edit divergences, branch, mark.latest())
    }
  }
}

fn keep_earliest(edit divergences: Divergences, branch: Str, at: Time) {
  if not has_diverged(divergences, branch, at) { divergences[branch] = at }
}
