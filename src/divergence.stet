// Finds by when each ancestor was surely past its cutoff, with a change that was then abandoned.
import ./instant { Time }
import ./inventory { Backup, Branch, Inventory, Mark }
import ./lineage { Cutoffs }

// An ancestor has no entry if it was never seen past its cutoff.
pub type Divergences = Map<Text, Time>

pub fn has_diverged(divergences: Divergences, branch: Str, at: Time) -> Bool {
  divergences.get(branch) is some(first) and first <= at
}

pub fn is_past_cutoff(mark: Mark, branch: Str, cutoffs: Cutoffs) -> Bool {
  cutoffs.get(branch) is some(cutoff) and mark.position > cutoff.position
}

pub spec fn was_past_cutoff(inventory: Inventory, cutoffs: Cutoffs, branch: Str, at: Time) -> Bool {
  any mark: Mark {
    inventory.saw(branch, mark) and mark.latest() <= at and is_past_cutoff(mark, branch, cutoffs)
  }
}

data Sighting { branch: Text, mark: Mark }

pub fn find(inventory: Inventory, cutoffs: Cutoffs) -> Divergences {
  claim every branch: Text {
    every at: Time {
      has_diverged(result, branch, at) == was_past_cutoff(inventory, cutoffs, branch, at)
    }
  }

  earliest_past_cutoff(list_sightings(inventory), cutoffs)
}

spec fn has_sighting(sightings: [Sighting], branch: Str, mark: Mark) -> Bool {
  any sighting in sightings { sighting.branch == branch and sighting.mark == mark }
}

fn list_sightings(inventory: Inventory) -> List<Sighting> {
  claim every sighting in result { inventory.saw(sighting.branch, sighting.mark) }
  claim every branch: Text {
    every mark: Mark {
      if inventory.saw(branch, mark) { has_sighting(result, branch, mark) }
    }
  }

  var sightings = backup_sightings(inventory.logs)
  sightings.append(backup_sightings(inventory.snapshots))
  sightings.append(fork_sightings(inventory.branches))
  sightings
}

fn backup_sightings(backups: [Backup]) -> List<Sighting> {
  claim every backup in backups { has_sighting(result, backup.branch, backup.mark()) }

  backups.map(backup => Sighting { branch: backup.branch, mark: backup.mark() })
}

fn fork_sightings(branches: Map<Text, Branch>) -> List<Sighting> {
  claim every _, branch in branches {
    if branch.fork is some(fork) { has_sighting(result, fork.parent, fork.mark) }
  }

  var sightings = List<Sighting>()
  for _, branch in branches {
    if branch.fork is some(fork) {
      sightings.push(Sighting { branch: fork.parent, mark: fork.mark })
    }
  }

  sightings
}

fn earliest_past_cutoff(sightings: [Sighting], cutoffs: Cutoffs) -> Divergences {
  claim every branch, first in result {
    any sighting in sightings {
      sighting.branch == branch
        and sighting.mark.latest() == first
        and is_past_cutoff(sighting.mark, branch, cutoffs)
    }
  }

  claim every sighting in sightings {
    if is_past_cutoff(sighting.mark, sighting.branch, cutoffs) {
      has_diverged(result, sighting.branch, sighting.mark.latest())
    }
  }

  var divergences = Map<Text, Time>()
  for sighting in sightings {
    Sighting { branch, mark } = sighting
    if is_past_cutoff(mark, branch, cutoffs)
        and not has_diverged(divergences, branch, mark.latest()) {
      divergences[branch] = mark.latest()
    }
  }

  divergences
}
