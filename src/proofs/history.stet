// Why a history's marks are just those that its branch kept.
part of history

// Each ancestor's cutoff is itself a mark, so one that's past it in only one way disagrees with it.
proof fn cutoffs_are_marked(marks: [Mark], inventory: Inventory, cutoffs: Cutoffs) {
  require is_lineage(cutoffs, inventory.branches)
  require all_agree(marks), are_gathered(marks, inventory, cutoffs)
  claim every _, cutoff in cutoffs {
    cutoff == lineage.no_cutoff or lineage.is_marked(cutoff, marks)
  }

  prove every i in 1..cutoffs.size { lineage.is_marked(cutoffs.entry_list()[i].value, marks) } by {
    lineage.cutoff_is_a_fork(cutoffs, inventory.branches, marks, i)
  }
}

proof fn kept_forks_agree(marks: [Mark], inventory: Inventory, cutoffs: Cutoffs) {
  require is_lineage(cutoffs, inventory.branches)
  require all_agree(marks), are_gathered(marks, inventory, cutoffs)
  claim forks_agree(inventory.branches, cutoffs)

  cutoffs_are_marked(marks, inventory, cutoffs)
  prove every id, cutoff in cutoffs {
    if inventory.branches.get(id)?.fork is some(fork) and fork.mark.position < cutoff.position {
      inventory.has_backup_or_own_fork(id, fork.mark) and marks.has(fork.mark)
    }
  }
}

proof fn nothing_abandoned_is_marked(marks: [Mark], inventory: Inventory, cutoffs: Cutoffs) {
  require is_lineage(cutoffs, inventory.branches)
  require all_agree(marks), are_gathered(marks, inventory, cutoffs)
  claim are_kept_marks(marks, inventory, cutoffs)

  cutoffs_are_marked(marks, inventory, cutoffs)
}

// If a snapshot's own mark was dropped, its branch sat idle at the cutoff, which is a mark too.
proof fn snapshot_is_reached(
  snapshot: Backup,
  marks: [Mark],
  inventory: Inventory,
  cutoffs: Cutoffs,
) {
  require is_lineage(cutoffs, inventory.branches)
  require all_agree(marks), are_gathered(marks, inventory, cutoffs)
  require inventory.snapshots.has(snapshot), keeps_position(cutoffs, snapshot.branch, snapshot.end)
  claim has_reached(marks, snapshot.end, snapshot.latest())

  cutoffs_are_marked(marks, inventory, cutoffs)
  prove inventory.has_backup_or_own_fork(snapshot.branch, snapshot.mark())
}
