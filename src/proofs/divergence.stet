// Why carrying only the earliest restore up each fork finds all that the restores show.
part of divergence

// Whether each fork that lowers the cutoff is in the chosen branch's past, and no restore into that
// past contradicts it. A restore that goes up a fork is then past both of its cutoffs, or neither.
pub spec fn forks_agree(branches: Map<Text, Branch>, cutoffs: Cutoffs) -> Bool {
  every id, cutoff in cutoffs {
    if branches.get(id)?.fork is some(fork) and fork.record.position < cutoff.position {
      fork.record.at <= cutoff.at and every record: Record {
        if is_shared_fork(record, branches, cutoffs) and record.at <= fork.record.at {
          record.position <= fork.record.position
        }
      }
    }
  }
}

spec fn was_restored_past_cutoff(
  branches: Map<Text, Branch>,
  cutoffs: Cutoffs,
  id: Str,
  at: Time,
) -> Bool {
  any record: Record {
    has_descendant_fork(branches, id, record)
      and record.latest() <= at
      and is_past_cutoff(record, id, cutoffs)
  }
}

spec fn was_backed_up_past_cutoff(backups: [Backup], cutoffs: Cutoffs, id: Str, at: Time) -> Bool {
  any record: Record {
    has_backup(backups, id, record)
      and record.latest() <= at
      and is_past_cutoff(record, id, cutoffs)
  }
}

spec fn was_joined_past_cutoff(
  pasts: SharedPasts,
  branches: Map<Text, Branch>,
  cutoffs: Cutoffs,
  id: Str,
  at: Time,
) -> Bool {
  any record: Record {
    restore_joins_at(pasts, branches, id, record)
      and record.latest() <= at
      and is_past_cutoff(record, id, cutoffs)
  }
}

// Whether this is the branch's nearest ancestor in the lineage, and it inherited the instant.
spec fn joins_at(pasts: SharedPasts, id: Str, ancestor: Str, at: Time) -> Bool {
  pasts.get(id) is some(past) and past.ancestor == ancestor and at <= past.until
}

// Whether the record is the fork of a restore whose parent joins the lineage at this ancestor.
spec fn restore_joins_at(
  pasts: SharedPasts,
  branches: Map<Text, Branch>,
  ancestor: Str,
  record: Record,
) -> Bool {
  any _, branch in branches {
    branch.fork is some(fork)
      and fork.record == record
      and joins_at(pasts, fork.parent, ancestor, record.at)
  }
}

spec fn is_counted(
  fork: Fork,
  divergences: Divergences,
  pasts: SharedPasts,
  cutoffs: Cutoffs,
) -> Bool {
  if pasts.get(fork.parent) is some(past)
      and fork.record.at <= past.until
      and is_past_cutoff(fork.record, past.ancestor, cutoffs) {
    has_diverged(divergences, past.ancestor, fork.record.latest())
  }
}

// Whether the ancestors below this generation have all their restores, and the rest only those that
// join the lineage at them.
spec fn is_carried_below(
  generation: Int,
  divergences: Divergences,
  pasts: SharedPasts,
  branches: Map<Text, Branch>,
  cutoffs: Cutoffs,
) -> Bool {
  every id: Text {
    every at: Time {
      has_diverged(divergences, id, at)
        == if cutoffs.position(id) is some(index) and index < generation {
          was_restored_past_cutoff(branches, cutoffs, id, at)
        } else {
          was_joined_past_cutoff(pasts, branches, cutoffs, id, at)
        }
    }
  }
}

// Whether the instant goes up from the branch to the lineage, and on up to this generation.
spec fn goes_up_to(
  pasts: SharedPasts,
  branches: Map<Text, Branch>,
  cutoffs: Cutoffs,
  id: Str,
  generation: Int,
  at: Time,
) -> Bool {
  pasts.get(id) is some(past)
    and at <= past.until
    and cutoffs.position(past.ancestor) is some(nearest)
    and nearest <= generation < cutoffs.size
    and every i in nearest..generation {
      is_no_later_than_fork(at, branches, cutoffs.entry_list()[i].key)
    }
}

proof fn an_heir_goes_up(
  pasts: SharedPasts,
  branches: Map<Text, Branch>,
  cutoffs: Cutoffs,
  id: Str,
  generation: Int,
  at: Time,
  max_generations: Int,
) {
  require is_lineage(cutoffs, branches), are_shared_pasts(pasts, branches, cutoffs)
  require 0 <= generation < cutoffs.size
  claim if inherits_instant(
    branches,
    id,
    cutoffs.entry_list()[generation].key,
    at,
    max_generations,
  ) {
    goes_up_to(pasts, branches, cutoffs, id, generation, at)
  }

  goes_up_by_parent(pasts, branches, cutoffs, id, generation, at)
  if max_generations > 0 and branches.get(id)?.fork is some(fork) {
    an_heir_goes_up(pasts, branches, cutoffs, fork.parent, generation, at, max_generations - 1)
  }
}

proof fn goes_up_by_parent(
  pasts: SharedPasts,
  branches: Map<Text, Branch>,
  cutoffs: Cutoffs,
  id: Str,
  generation: Int,
  at: Time,
) {
  require is_lineage(cutoffs, branches), are_shared_pasts(pasts, branches, cutoffs)
  require 0 <= generation < cutoffs.size
  claim goes_up_to(pasts, branches, cutoffs, id, generation, at)
      == (id == cutoffs.entry_list()[generation].key
        or (branches.get(id)?.fork is some(fork)
          and at <= fork.record.at
          and goes_up_to(pasts, branches, cutoffs, fork.parent, generation, at))) by {
    cases cutoffs.has(id)
  }
}

proof fn only_an_heir_goes_up(
  pasts: SharedPasts,
  branches: Map<Text, Branch>,
  cutoffs: Cutoffs,
  id: Str,
  generation: Int,
  at: Time,
  max_generations: Int,
) {
  require is_lineage(cutoffs, branches), are_shared_pasts(pasts, branches, cutoffs)
  require 0 <= generation < cutoffs.size
  claim if goes_up_to(pasts, branches, cutoffs, id, generation, at)
      and pasts.position(id) is some(index)
      and max_generations > (if index < cutoffs.size { generation - index } else { index }) {
    inherits_instant(branches, id, cutoffs.entry_list()[generation].key, at, max_generations)
  }

  goes_up_by_parent(pasts, branches, cutoffs, id, generation, at)
  if max_generations > 0 and branches.get(id)?.fork is some(fork) {
    only_an_heir_goes_up(pasts, branches, cutoffs, fork.parent, generation, at, max_generations - 1)
  }
}

// A branch inherits an ancestor's instant either by joining the lineage there, or through the
// ancestor's child in the lineage.
proof fn instants_carry_up(
  pasts: SharedPasts,
  branches: Map<Text, Branch>,
  cutoffs: Cutoffs,
  id: Str,
  generation: Int,
  at: Time,
) {
  require is_lineage(cutoffs, branches), are_shared_pasts(pasts, branches, cutoffs)
  require 0 <= generation < cutoffs.size

  spec entries = cutoffs.entry_list()
  claim inherits_instant(branches, id, entries[generation].key, at, branches.size)
    == (joins_at(pasts, id, entries[generation].key, at)
      or (generation > 0
        and is_no_later_than_fork(at, branches, entries[generation - 1].key)
        and inherits_instant(branches, id, entries[generation - 1].key, at, branches.size)))

  relatives.all_are_branches(pasts, branches, cutoffs)
  an_heir_goes_up(pasts, branches, cutoffs, id, generation, at, branches.size)
  only_an_heir_goes_up(pasts, branches, cutoffs, id, generation, at, branches.size)
  if generation > 0 {
    an_heir_goes_up(pasts, branches, cutoffs, id, generation - 1, at, branches.size)
    only_an_heir_goes_up(pasts, branches, cutoffs, id, generation - 1, at, branches.size)
  }
}

proof fn heirs_share(
  branches: Map<Text, Branch>,
  chosen: Str,
  id: Str,
  ancestor: Str,
  at: Time,
  max_generations: Int,
) {
  claim if inherits_instant(branches, chosen, ancestor, at, branches.size)
      and inherits_instant(branches, id, ancestor, at, max_generations) {
    lineage.shares_instant(branches, chosen, id, at, max_generations)
  }

  if max_generations > 0 and branches.get(id)?.fork is some(fork) {
    heirs_share(branches, chosen, fork.parent, ancestor, at, max_generations - 1)
  }
}

proof fn early_restore_is_shared(
  pasts: SharedPasts,
  branches: Map<Text, Branch>,
  cutoffs: Cutoffs,
  ancestor: Str,
  record: Record,
) {
  require is_lineage(cutoffs, branches), are_shared_pasts(pasts, branches, cutoffs)
  require cutoffs.get(ancestor) is some(cutoff) and record.at <= cutoff.at
  claim if has_descendant_fork(branches, ancestor, record) {
    is_shared_fork(record, branches, cutoffs)
  }

  spec chosen = cutoffs.entry_list()[0].key
  lineage.cutoff_instants_are_exact(cutoffs, branches, chosen, ancestor, record.at)
  relatives.pasts_are_exact(pasts, branches, cutoffs)
  prove every id, branch in branches {
    if branch.fork is some(fork)
        and fork.record == record
        and inherits_instant(branches, fork.parent, ancestor, record.at, branches.size) {
      relatives.is_shared(pasts, cutoffs, id, record.at)
    }
  } by {
    heirs_share(branches, chosen, id, ancestor, record.at, branches.size + 1)
    relatives.none_is_missed(pasts, branches, cutoffs, id, record.at, branches.size + 1)
  }
}

proof fn restore_carries_up(
  pasts: SharedPasts,
  branches: Map<Text, Branch>,
  cutoffs: Cutoffs,
  generation: Int,
  record: Record,
) {
  require is_lineage(cutoffs, branches), are_shared_pasts(pasts, branches, cutoffs)
  require 0 <= generation < cutoffs.size

  spec entries = cutoffs.entry_list()
  claim has_descendant_fork(branches, entries[generation].key, record)
    == (restore_joins_at(pasts, branches, entries[generation].key, record)
      or (generation > 0
        and is_no_later_than_fork(record.at, branches, entries[generation - 1].key)
        and has_descendant_fork(branches, entries[generation - 1].key, record)))

  prove every id: Text {
    inherits_instant(branches, id, entries[generation].key, record.at, branches.size)
      == (joins_at(pasts, id, entries[generation].key, record.at)
        or (generation > 0
          and is_no_later_than_fork(record.at, branches, entries[generation - 1].key)
          and inherits_instant(
            branches,
            id,
            entries[generation - 1].key,
            record.at,
            branches.size,
          )))
  } by {
    instants_carry_up(pasts, branches, cutoffs, id, generation, record.at)
  }
}

proof fn past_both_cutoffs_or_neither(
  pasts: SharedPasts,
  branches: Map<Text, Branch>,
  cutoffs: Cutoffs,
  generation: Int,
  record: Record,
) {
  require is_lineage(cutoffs, branches), are_shared_pasts(pasts, branches, cutoffs)
  require forks_agree(branches, cutoffs), 0 < generation < cutoffs.size

  spec child = cutoffs.entry_list()[generation - 1]
  claim if has_descendant_fork(branches, child.key, record)
      and is_no_later_than_fork(record.at, branches, child.key) {
    is_past_cutoff(record, child.key, cutoffs)
      == is_past_cutoff(record, cutoffs.entry_list()[generation].key, cutoffs)
  }

  if record.at <= child.value.at {
    early_restore_is_shared(pasts, branches, cutoffs, child.key, record)
  }
}

// This is one step of the loop in `shown_by_restores`.
proof fn divergence_carries_up(
  pasts: SharedPasts,
  branches: Map<Text, Branch>,
  cutoffs: Cutoffs,
  generation: Int,
) {
  require is_lineage(cutoffs, branches), are_shared_pasts(pasts, branches, cutoffs)
  require forks_agree(branches, cutoffs)
  require 0 <= generation < cutoffs.size

  spec id = cutoffs.entry_list()[generation].key
  spec child = cutoffs.entry_list()[max(generation - 1, 0)].key
  claim every at: Time {
    was_restored_past_cutoff(branches, cutoffs, id, at)
      == (was_joined_past_cutoff(pasts, branches, cutoffs, id, at)
        or (generation > 0
          and branches.get(child)?.fork is some(fork)
          and was_restored_past_cutoff(branches, cutoffs, child, min(at, fork.record.at))))
  }

  prove every record: Record {
    (has_descendant_fork(branches, id, record) and is_past_cutoff(record, id, cutoffs))
      == ((restore_joins_at(pasts, branches, id, record) and is_past_cutoff(record, id, cutoffs))
        or (generation > 0
          and is_no_later_than_fork(record.latest(), branches, child)
          and has_descendant_fork(branches, child, record)
          and is_past_cutoff(record, child, cutoffs)))
  } by {
    restore_carries_up(pasts, branches, cutoffs, generation, record)
    if generation > 0 {
      past_both_cutoffs_or_neither(pasts, branches, cutoffs, generation, record)
    }
  }
}
