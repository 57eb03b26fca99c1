// Finds which of the inventory's forks and backups are records of the chosen branch's history.
import ./inventory { Backup, Branch, Inventory, Mark, has_backup, has_own_fork }
import ./lineage { Cutoffs, is_lineage, keeps_instant, keeps_position }
import ./relatives { SharedPasts, are_shared_pasts, is_shared, is_shared_fork }

// The forks that are records of the history, by the branch that each one made.
pub type Forks = Map<Text, Mark>

// Whether the mark is a shared fork, or is before its branch's cutoff by either its latest or its
// next change.
pub spec fn bears_on(inventory: Inventory, cutoffs: Cutoffs, mark: Mark) -> Bool {
  is_shared_fork(mark, inventory.branches, cutoffs) or any branch: Text {
    inventory.has_backup_or_own_fork(branch, mark)
      and (keeps_instant(cutoffs, branch, mark.latest())
        or keeps_position(cutoffs, branch, mark.position + 1))
  }
}

pub spec fn are_gathered(marks: [Mark], inventory: Inventory, cutoffs: Cutoffs) -> Bool {
  every mark: Mark { marks.has(mark) == bears_on(inventory, cutoffs, mark) }
}

pub spec fn are_kept_forks(forks: Forks, branches: Map<Text, Branch>, cutoffs: Cutoffs) -> Bool {
  every mark: Mark {
    (any _, fork in forks { fork == mark })
      == (is_shared_fork(mark, branches, cutoffs) or any id: Text {
        has_own_fork(branches, id, mark) and is_kept(mark, id, cutoffs)
      })
  }
}

// An ancestor that sat idle at the fork's position says nothing of what its child did meanwhile, so
// that mark is dropped too, unless it surely came by the fork. One that's below the fork's position
// came before it, whatever its latest. One that contradicts the fork is kept so that it's reported.
pub fn is_kept(mark: Mark, branch: Str, cutoffs: Cutoffs) -> Bool {
  cutoffs.get(branch) is some(cutoff)
    and (mark.latest() <= cutoff.at or mark.position < cutoff.position)
}

// A fork belongs to the history in two cases. `is_shared` finds a restore to an instant in the
// chosen branch's past, whichever branch it made. `is_kept` adds an ancestor's own fork that's
// below its cutoff in position, but after it in time. Only a wrong inventory has such a fork, and
// leaving it out would hide the contradiction.
fn is_kept_fork(mark: Mark, branch: Str, cutoffs: Cutoffs, pasts: SharedPasts) -> Bool {
  is_shared(pasts, cutoffs, branch, mark.at) or is_kept(mark, branch, cutoffs)
}

pub fn kept_forks(branches: Map<Text, Branch>, cutoffs: Cutoffs, pasts: SharedPasts) -> Forks {
  proved require is_lineage(cutoffs, branches), are_shared_pasts(pasts, branches, cutoffs)
  claim are_kept_forks(result, branches, cutoffs)
  claim every id, mark in result { has_own_fork(branches, id, mark) }

  var forks = Map<Text, Mark>()
  for id, branch in branches {
    invariant every kept, mark in forks {
      has_own_fork(branches, kept, mark) and is_kept_fork(mark, kept, cutoffs, pasts)
    }

    invariant every done, listed in branches {
      if not _rest.has(done)
          and listed.fork is some(fork)
          and is_kept_fork(fork.mark, done, cutoffs, pasts) {
        forks.has(done)
      }
    }

    if branch.fork is some(fork) and is_kept_fork(fork.mark, id, cutoffs, pasts) {
      forks[id] = fork.mark
    }
  }

  proof relatives.pasts_are_exact(pasts, branches, cutoffs)
  forks
}

pub fn kept_marks(inventory: Inventory, cutoffs: Cutoffs, forks: Forks) -> List<Mark> {
  proved require are_kept_forks(forks, inventory.branches, cutoffs)
  claim are_gathered(result, inventory, cutoffs)
  claim every i in 1..result.size { result[i - 1].position <= result[i].position }

  var marks = gather_marks(inventory, cutoffs, forks)
  marks.sort_by(mark => (mark.position, mark.at, mark.error_ms))
  marks
}

fn gather_marks(inventory: Inventory, cutoffs: Cutoffs, forks: Forks) -> List<Mark> {
  proved require are_kept_forks(forks, inventory.branches, cutoffs)
  claim are_gathered(result, inventory, cutoffs)

  var marks = forks.values()
  marks.append(backup_marks(inventory.snapshots, cutoffs))
  marks.append(backup_marks(inventory.logs, cutoffs))
  marks
}

fn backup_marks(backups: [Backup], cutoffs: Cutoffs) -> List<Mark> {
  claim every mark in result {
    any backup in backups {
      has_backup(backups, backup.branch, mark) and is_kept(mark, backup.branch, cutoffs)
    }
  }

  claim every backup in backups {
    if is_kept(backup.mark(), backup.branch, cutoffs) { result.has(backup.mark()) }
  }

  backups.filter_map(backup => {
    if is_kept(backup.mark(), backup.branch, cutoffs) { backup.mark() } else { none }
  })
}
