// Finds which of the inventory's forks and backups are records of the chosen branch's history.
import ./inventory { Backup, Branch, Inventory, Mark, has_backup_at, has_fork_at }
import ./lineage { Cutoffs, is_lineage, keeps, keeps_instant }
import ./relatives { is_shared_fork }

// Whether the mark is a shared fork, or is before its branch's cutoff by either its latest or its
// next change.
pub spec fn bears_on(inventory: Inventory, cutoffs: Cutoffs, mark: Mark) -> Bool {
  is_shared_fork(mark, inventory.branches, cutoffs) or any branch: Text {
    inventory.records(branch, mark)
      and (keeps_instant(cutoffs, branch, mark.latest())
        or keeps(cutoffs, branch, mark.position + 1))
  }
}

pub spec fn are_gathered(marks: [Mark], inventory: Inventory, cutoffs: Cutoffs) -> Bool {
  every mark: Mark { marks.has(mark) == bears_on(inventory, cutoffs, mark) }
}

// An ancestor that sat idle at the fork's position says nothing of what its child did meanwhile, so
// that mark is dropped too, unless it surely came by the fork. One that's below the fork's position
// came before it, whatever its latest. One that contradicts the fork is kept so that it's reported.
pub fn is_kept(mark: Mark, branch: Str, cutoffs: Cutoffs) -> Bool {
  cutoffs.get(branch) is some(cutoff)
    and (mark.latest() <= cutoff.at or mark.position < cutoff.position)
}

pub fn kept_marks(inventory: Inventory, cutoffs: Cutoffs) -> List<Mark> {
  proved require is_lineage(cutoffs, inventory.branches)
  claim are_gathered(result, inventory, cutoffs)
  claim every i in 1..result.size { result[i - 1].position <= result[i].position }

  var marks = gather_marks(inventory, cutoffs)
  marks.sort_by(mark => (mark.position, mark.at, mark.error_ms))
  marks
}

fn gather_marks(inventory: Inventory, cutoffs: Cutoffs) -> List<Mark> {
  proved require is_lineage(cutoffs, inventory.branches)
  claim are_gathered(result, inventory, cutoffs)

  var marks = fork_marks(inventory.branches, cutoffs)
  marks.append(relatives.shared_forks(inventory.branches, cutoffs))
  marks.append(backup_marks(inventory.snapshots, cutoffs))
  marks.append(backup_marks(inventory.logs, cutoffs))
  marks
}

fn fork_marks(branches: Map<Text, Branch>, cutoffs: Cutoffs) -> List<Mark> {
  claim every mark in result {
    any id, _ in branches {
      has_fork_at(branches, id, mark) and is_kept(mark, id, cutoffs)
    }
  }

  claim every id, branch in branches {
    if branch.fork is some(fork) and is_kept(fork.mark, id, cutoffs) { result.has(fork.mark) }
  }

  var marks = List<Mark>()
  for id, branch in branches {
    if branch.fork is some(fork) and is_kept(fork.mark, id, cutoffs) { marks.push(fork.mark) }
  }

  marks
}

fn backup_marks(backups: [Backup], cutoffs: Cutoffs) -> List<Mark> {
  claim every mark in result {
    any backup in backups {
      has_backup_at(backups, backup.branch, mark) and is_kept(mark, backup.branch, cutoffs)
    }
  }

  claim every backup in backups {
    if is_kept(backup.mark(), backup.branch, cutoffs) { result.has(backup.mark()) }
  }

  backups.filter_map(backup => {
    if is_kept(backup.mark(), backup.branch, cutoffs) { backup.mark() } else { none }
  })
}
