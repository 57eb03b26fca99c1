// Finds which of the inventory's forks and backups are records of the chosen branch's history.
import ./inventory { Backup, Branch, Inventory, Record, has_backup, has_own_fork }
import ./lineage { Cutoffs, is_lineage, keeps_instant, keeps_position }
import ./relatives { SharedPasts, are_shared_pasts, is_shared, is_shared_fork }

// The forks that are records of the history, by the branch that each one made.
pub type Forks = Map<Text, Record>

// Whether the record is a shared fork, or is before its branch's cutoff by either its latest or its
// next change.
pub spec fn bears_on(inventory: Inventory, cutoffs: Cutoffs, record: Record) -> Bool {
  is_shared_fork(record, inventory.branches, cutoffs) or any branch: Text {
    inventory.has_backup_or_own_fork(branch, record)
      and (keeps_instant(cutoffs, branch, record.latest())
        or keeps_position(cutoffs, branch, record.position + 1))
  }
}

pub spec fn are_gathered(records: [Record], inventory: Inventory, cutoffs: Cutoffs) -> Bool {
  every record: Record { records.has(record) == bears_on(inventory, cutoffs, record) }
}

pub spec fn are_kept_forks(forks: Forks, branches: Map<Text, Branch>, cutoffs: Cutoffs) -> Bool {
  every record: Record {
    (any _, fork in forks { fork == record })
      == (is_shared_fork(record, branches, cutoffs) or any id: Text {
        has_own_fork(branches, id, record) and is_kept(record, id, cutoffs)
      })
  }
}

// An ancestor that sat idle at the fork's position says nothing of what its child did meanwhile, so
// that record is dropped too, unless it surely came by the fork. One that's below the fork's
// position came before it, whatever its latest. One that contradicts the fork is kept so that it's
// reported.
pub fn is_kept(record: Record, branch: Str, cutoffs: Cutoffs) -> Bool {
  cutoffs.get(branch) is some(cutoff)
    and (record.latest() <= cutoff.at or record.position < cutoff.position)
}

// A fork belongs to the history in two cases. `is_shared` finds a restore to an instant in the
// chosen branch's past, whichever branch it made. `is_kept` adds an ancestor's own fork that's
// below its cutoff in position, but after it in time. Only a wrong inventory has such a fork, and
// leaving it out would hide the contradiction.
fn is_kept_fork(record: Record, branch: Str, cutoffs: Cutoffs, pasts: SharedPasts) -> Bool {
  is_shared(pasts, cutoffs, branch, record.at) or is_kept(record, branch, cutoffs)
}

pub fn kept_forks(branches: Map<Text, Branch>, cutoffs: Cutoffs, pasts: SharedPasts) -> Forks {
  proved require is_lineage(cutoffs, branches), are_shared_pasts(pasts, branches, cutoffs)
  claim are_kept_forks(result, branches, cutoffs)
  claim every id, record in result { has_own_fork(branches, id, record) }

  var forks = Map<Text, Record>()
  for id, branch in branches {
    invariant every kept, record in forks {
      has_own_fork(branches, kept, record) and is_kept_fork(record, kept, cutoffs, pasts)
    }

    invariant every done, listed in branches {
      if not _rest.has(done)
          and listed.fork is some(fork)
          and is_kept_fork(fork.record, done, cutoffs, pasts) {
        forks.has(done)
      }
    }

    if branch.fork is some(fork) and is_kept_fork(fork.record, id, cutoffs, pasts) {
      forks[id] = fork.record
    }
  }

  proof relatives.pasts_are_exact(pasts, branches, cutoffs)
  forks
}

pub fn kept_records(inventory: Inventory, cutoffs: Cutoffs, forks: Forks) -> List<Record> {
  proved require are_kept_forks(forks, inventory.branches, cutoffs)
  claim are_gathered(result, inventory, cutoffs)
  claim every i in 1..result.size { result[i - 1].position <= result[i].position }

  var records = gather_records(inventory, cutoffs, forks)
  records.sort_by(record => (record.position, record.at, record.error_ms))
  records
}

fn gather_records(inventory: Inventory, cutoffs: Cutoffs, forks: Forks) -> List<Record> {
  proved require are_kept_forks(forks, inventory.branches, cutoffs)
  claim are_gathered(result, inventory, cutoffs)

  var records = forks.values()
  records.append(backup_records(inventory.snapshots, cutoffs))
  records.append(backup_records(inventory.logs, cutoffs))
  records
}

fn backup_records(backups: [Backup], cutoffs: Cutoffs) -> List<Record> {
  claim every record in result {
    any backup in backups {
      has_backup(backups, backup.branch, record) and is_kept(record, backup.branch, cutoffs)
    }
  }

  claim every backup in backups {
    if is_kept(backup.record(), backup.branch, cutoffs) { result.has(backup.record()) }
  }

  backups.filter_map(backup => {
    if is_kept(backup.record(), backup.branch, cutoffs) { backup.record() } else { none }
  })
}
