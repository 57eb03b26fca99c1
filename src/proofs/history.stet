// Why a history's records are just those that its branch kept.
part of history

// Each ancestor's cutoff is itself a record, so one that's past it in only one way disagrees with
// it.
proof fn cutoffs_are_recorded(records: [Record], inventory: Inventory, cutoffs: Cutoffs) {
  require is_lineage(cutoffs, inventory.branches)
  require all_agree(records), are_gathered(records, inventory, cutoffs)
  claim every _, cutoff in cutoffs {
    cutoff == lineage.no_cutoff or lineage.is_recorded(cutoff, records)
  }

  prove every i in 1..cutoffs.size {
    lineage.is_recorded(cutoffs.entry_list()[i].value, records)
  } by {
    lineage.cutoff_is_a_fork(cutoffs, inventory.branches, records, i)
  }
}

proof fn kept_forks_agree(records: [Record], inventory: Inventory, cutoffs: Cutoffs) {
  require is_lineage(cutoffs, inventory.branches)
  require all_agree(records), are_gathered(records, inventory, cutoffs)
  claim forks_agree(inventory.branches, cutoffs)

  cutoffs_are_recorded(records, inventory, cutoffs)
  prove every id, cutoff in cutoffs {
    if inventory.branches.get(id)?.fork is some(fork) and fork.record.position < cutoff.position {
      inventory.has_backup_or_own_fork(id, fork.record) and records.has(fork.record)
    }
  }
}

proof fn nothing_abandoned_is_recorded(records: [Record], inventory: Inventory, cutoffs: Cutoffs) {
  require is_lineage(cutoffs, inventory.branches)
  require all_agree(records), are_gathered(records, inventory, cutoffs)
  claim are_kept_records(records, inventory, cutoffs)

  cutoffs_are_recorded(records, inventory, cutoffs)
}

// If a snapshot's own record was dropped, its branch sat idle at the cutoff, which is a record too.
proof fn snapshot_is_reached(
  snapshot: Backup,
  records: [Record],
  inventory: Inventory,
  cutoffs: Cutoffs,
) {
  require is_lineage(cutoffs, inventory.branches)
  require all_agree(records), are_gathered(records, inventory, cutoffs)
  require inventory.snapshots.has(snapshot), keeps_position(cutoffs, snapshot.branch, snapshot.end)
  claim has_reached(records, snapshot.end, snapshot.latest())

  cutoffs_are_recorded(records, inventory, cutoffs)
  prove inventory.has_backup_or_own_fork(snapshot.branch, snapshot.record())
}
