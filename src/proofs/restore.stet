// Why what's proved of a History holds of the inventory that it was cut from. A lemma with an
// `about` is used wherever a proof mentions its terms.
part of restore

spec fn is_cut_by(past: Past, cutoffs: Cutoffs) -> Bool {
  lineage.is_lineage_of(cutoffs, past.inventory.branches, past.chosen)
}

spec fn is_history_of(kept: History, past: Past, cutoffs: Cutoffs) -> Bool {
  is_cut_by(past, cutoffs)
    and history.are_kept_snapshots(kept.snapshots, past.inventory, cutoffs)
    and history.are_kept_spans(kept.spans, past.inventory, cutoffs)
    and history.are_kept_records(kept.records, past.inventory, cutoffs)
}

proof fn same_positions(past: Past, cutoffs: Cutoffs, branch: Str, position: Int) {
  require is_cut_by(past, cutoffs)

  about is_cut_by(past, cutoffs), past.has_position(branch, position)
  claim past.has_position(branch, position)
    == (branch == past.chosen or lineage.keeps_position(cutoffs, branch, position))
  claim cutoffs.get(past.chosen) == lineage.no_cutoff

  lineage.cutoff_positions_are_exact(
    cutoffs, past.inventory.branches, past.chosen, branch, position,
  )
}

proof fn same_instants(past: Past, cutoffs: Cutoffs, branch: Str, at: Time) {
  require is_cut_by(past, cutoffs)

  about is_cut_by(past, cutoffs), past.has_instant(branch, at)
  claim past.has_instant(branch, at) == lineage.keeps_instant(cutoffs, branch, at)

  lineage.cutoff_instants_are_exact(cutoffs, past.inventory.branches, past.chosen, branch, at)
}

proof fn same_contradictions(past: Past, cutoffs: Cutoffs) {
  require is_cut_by(past, cutoffs),
    lineage.has_root(past.inventory.branches, past.chosen, past.inventory.branches.size)
  claim past.makes_sense() == contradiction.is_consistent(past.inventory, cutoffs)
}

proof fn same_records(kept: History, past: Past, cutoffs: Cutoffs) {
  require is_history_of(kept, past, cutoffs)
  claim every record: Record { past.has_record(record) == kept.records.has(record) }
}

proof fn same_goals(kept: History, past: Past, cutoffs: Cutoffs, goal: Int, target: Instant) {
  require is_history_of(kept, past, cutoffs)

  about is_history_of(kept, past, cutoffs), past.is_goal(goal, target)
  claim past.is_goal(goal, target)
    == (kept.position_covering(target) is some(position) and position == goal)

  same_records(kept, past, cutoffs)
}

proof fn same_snapshots(
  kept: History,
  past: Past,
  cutoffs: Cutoffs,
  snapshot: Backup,
  target: Instant,
) {
  require is_history_of(kept, past, cutoffs)

  about is_history_of(kept, past, cutoffs), past.can_use(snapshot, target)
  claim past.can_use(snapshot, target)
    == (kept.snapshots.has(snapshot) and snapshot.latest() <= target)
}

proof fn same_steps(kept: History, past: Past, cutoffs: Cutoffs, step: Span) {
  require is_history_of(kept, past, cutoffs)

  about is_history_of(kept, past, cutoffs), past.can_replay(step)
  claim past.can_replay(step) == any span in kept.spans { routes.is_part_of(step, span) }
}

proof fn same_changes(kept: History, past: Past, cutoffs: Cutoffs, change: Int) {
  require is_history_of(kept, past, cutoffs)

  about is_history_of(kept, past, cutoffs), past.is_logged(change)
  claim past.is_logged(change) == routes.holds(kept.spans, change)
}

proof fn same_restores(
  kept: History,
  past: Past,
  cutoffs: Cutoffs,
  snapshot: Backup,
  steps: [Span],
  target: Instant,
) {
  require is_history_of(kept, past, cutoffs)

  about is_history_of(kept, past, cutoffs), past.is_restore(snapshot, steps, target)
  claim past.is_restore(snapshot, steps, target) == plan.is_sound(snapshot, steps, kept, target)
}

proof fn same_recoverable(kept: History, past: Past, cutoffs: Cutoffs) {
  require is_history_of(kept, past, cutoffs)
  claim every at: Instant { past.can_restore(at) == plan.is_recoverable(kept, at) } by {
    prove every snapshot in kept.snapshots {
      past.can_use(snapshot, at) == (snapshot.latest() <= at)
    }

    if kept.position_covering(at) is some(goal) { prove past.is_goal(goal, at) }
  }
}
