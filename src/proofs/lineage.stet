// Why the cutoffs let through just what the chosen branch inherited.
part of lineage

pub proof fn cutoff_positions_are_exact(
  cutoffs: Cutoffs,
  branches: Map<Text, Branch>,
  chosen: Str,
  id: Str,
  position: Int,
) {
  require is_lineage_of(cutoffs, branches, chosen)
  claim inherits_position(branches, chosen, id, position, branches.size)
    == (id == chosen or keeps_position(cutoffs, id, position))

  no_more_than_the_branches(cutoffs, branches)
  positions_are_exact_from(cutoffs, branches, 0, id, position)
}

pub proof fn cutoff_instants_are_exact(
  cutoffs: Cutoffs,
  branches: Map<Text, Branch>,
  chosen: Str,
  id: Str,
  at: Time,
) {
  require is_lineage_of(cutoffs, branches, chosen)
  claim inherits_instant(branches, chosen, id, at, branches.size) == keeps_instant(cutoffs, id, at)

  no_more_than_the_branches(cutoffs, branches)
  instants_are_exact_from(cutoffs, branches, 0, id, at)
}

// These two say the same of the ancestors from this generation back.
proof fn positions_are_exact_from(
  cutoffs: Cutoffs,
  branches: Map<Text, Branch>,
  generation: Int,
  id: Str,
  position: Int,
) {
  require is_lineage(cutoffs, branches), 0 <= generation < cutoffs.size <= branches.size
  decreases cutoffs.size - generation

  spec entries = cutoffs.entry_list()
  spec heir = entries[generation]
  claim (position <= heir.value.position
      and inherits_position(branches, heir.key, id, position, branches.size - generation))
    == any i in generation..entries.size {
      entries[i].key == id and position <= entries[i].value.position
    }

  if generation + 1 < entries.size {
    positions_are_exact_from(cutoffs, branches, generation + 1, id, position)
  }
}

proof fn instants_are_exact_from(
  cutoffs: Cutoffs,
  branches: Map<Text, Branch>,
  generation: Int,
  id: Str,
  at: Time,
) {
  require is_lineage(cutoffs, branches), 0 <= generation < cutoffs.size <= branches.size
  decreases cutoffs.size - generation

  spec entries = cutoffs.entry_list()
  spec heir = entries[generation]
  claim (at <= heir.value.at
      and inherits_instant(branches, heir.key, id, at, branches.size - generation))
    == any i in generation..entries.size { entries[i].key == id and at <= entries[i].value.at }

  if generation + 1 < entries.size {
    instants_are_exact_from(cutoffs, branches, generation + 1, id, at)
  }
}

proof fn no_more_than_the_branches(cutoffs: Cutoffs, branches: Map<Text, Branch>) {
  require every id, _ in cutoffs { branches.has(id) }
  claim cutoffs.size <= branches.size

  pigeonhole(cutoffs.entry_list(), entry => entry.key, branches.keys())
}

proof fn circle_has_no_root(
  cutoffs: Cutoffs,
  branches: Map<Text, Branch>,
  id: Str,
  max_generations: Int,
) {
  require cutoffs.has(id)
  require every child, _ in cutoffs {
    branches.get(child) is some(branch) and branch.fork is some(fork) and cutoffs.has(fork.parent)
  }

  claim not has_root(branches, id, max_generations)

  if max_generations > 0 and branches.get(id) is some(branch) and branch.fork is some(fork) {
    circle_has_no_root(cutoffs, branches, fork.parent, max_generations - 1)
  }
}

pub spec fn is_recorded(cutoff: Cutoff, records: [Record]) -> Bool {
  any record in records {
    record.at == cutoff.at and record.position == cutoff.position and record.error_ms == 0
  }
}

// A cutoff is the least time and the least position of several forks, so it might be none of their
// records. But it's one of them if the forks that weren't abandoned agree with each other.
pub proof fn cutoff_is_a_fork(
  cutoffs: Cutoffs,
  branches: Map<Text, Branch>,
  records: [Record],
  generation: Int,
) {
  require is_lineage(cutoffs, branches), 0 <= generation < cutoffs.size
  require every id, cutoff in cutoffs {
    if branches.get(id) is some(branch)
        and branch.fork is some(fork)
        and (fork.record.at <= cutoff.at or fork.record.position < cutoff.position) {
      records.has(fork.record)
    }
  }

  require every first in records {
    every second in records {
      first.latest() > second.earliest() or first.position <= second.position
    }
  }

  claim generation == 0 or is_recorded(cutoffs.entry_list()[generation].value, records)

  if generation > 0 { cutoff_is_a_fork(cutoffs, branches, records, generation - 1) }
}
