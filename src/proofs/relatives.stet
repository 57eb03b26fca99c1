// Why spreading down from the ancestors finds just the past that each relative shares.
part of relatives

spec fn is_child_of(parent: Str, child: Child, branches: Map<Text, Branch>) -> Bool {
  branches.get(child.id) is some(branch)
    and branch.fork is some(fork)
    and fork.parent == parent
    and fork.record.at == child.restored_to
}

spec fn starts_with(pasts: SharedPasts, cutoffs: Cutoffs) -> Bool {
  pasts.size >= cutoffs.size and every i in 0..cutoffs.size {
    pasts.entry_list()[i].key == cutoffs.entry_list()[i].key
      and pasts.entry_list()[i].value
        == SharedPast { ancestor: cutoffs.entry_list()[i].key, until: instant.no_time_limit }
  }
}

// Whether the cutoffs come first, and each later entry is the child of an earlier one.
spec fn grew_from(pasts: SharedPasts, cutoffs: Cutoffs, branches: Map<Text, Branch>) -> Bool {
  entries = pasts.entry_list()
  starts_with(pasts, cutoffs) and every i in cutoffs.size..entries.size {
    branches.get(entries[i].key) is some(branch) and branch.fork is some(fork) and any j in 0..i {
      entries[j].key == fork.parent and entries[i].value == entries[j].value.cut_at(fork.record.at)
    }
  }
}

// Whether every child of the first `visited` entries has an entry too.
spec fn has_children(pasts: SharedPasts, visited: Int, branches: Map<Text, Branch>) -> Bool {
  visited <= pasts.size and every id, branch in branches {
    every i in 0..visited {
      if branch.fork is some(fork) and fork.parent == pasts.entry_list()[i].key { pasts.has(id) }
    }
  }
}

pub spec fn are_shared_pasts(
  pasts: SharedPasts,
  branches: Map<Text, Branch>,
  cutoffs: Cutoffs,
) -> Bool {
  grew_from(pasts, cutoffs, branches) and has_children(pasts, pasts.size, branches)
}

pub proof fn all_are_branches(pasts: SharedPasts, branches: Map<Text, Branch>, cutoffs: Cutoffs) {
  require is_lineage(cutoffs, branches), grew_from(pasts, cutoffs, branches)
  claim pasts.size <= branches.size

  pigeonhole(pasts.entry_list(), entry => entry.key, branches.keys())
}

pub proof fn pasts_are_exact(pasts: SharedPasts, branches: Map<Text, Branch>, cutoffs: Cutoffs) {
  require is_lineage(cutoffs, branches), are_shared_pasts(pasts, branches, cutoffs)
  claim every id: Text {
    every at: Time {
      is_shared(pasts, cutoffs, id, at)
        == shares_instant(branches, cutoffs.entry_list()[0].key, id, at, branches.size)
    }
  } by {
    all_are_branches(pasts, branches, cutoffs)
    none_is_missed(pasts, branches, cutoffs, id, at, branches.size)
    if pasts.position(id) is some(index) {
      entry_is_shared(pasts, branches, cutoffs, index, at, branches.size)
    }
  }
}

proof fn entry_is_shared(
  pasts: SharedPasts,
  branches: Map<Text, Branch>,
  cutoffs: Cutoffs,
  index: Int,
  at: Time,
  max_generations: Int,
) {
  require is_lineage(cutoffs, branches), grew_from(pasts, cutoffs, branches)
  require 0 <= index < pasts.size, index < max_generations
  decreases index

  spec chosen = cutoffs.entry_list()[0].key
  spec entry = pasts.entry_list()[index]
  claim if is_shared(pasts, cutoffs, entry.key, at) {
    shares_instant(branches, chosen, entry.key, at, max_generations)
  }

  if index < cutoffs.size {
    lineage.cutoff_instants_are_exact(cutoffs, branches, chosen, entry.key, at)
  } else if branches.get(entry.key)?.fork is some(fork)
      and pasts.position(fork.parent) is some(parent) {
    entry_is_shared(pasts, branches, cutoffs, parent, at, max_generations - 1)
  }
}

pub proof fn none_is_missed(
  pasts: SharedPasts,
  branches: Map<Text, Branch>,
  cutoffs: Cutoffs,
  id: Str,
  at: Time,
  max_generations: Int,
) {
  require is_lineage(cutoffs, branches), are_shared_pasts(pasts, branches, cutoffs)

  spec chosen = cutoffs.entry_list()[0].key
  claim if shares_instant(branches, chosen, id, at, max_generations) {
    is_shared(pasts, cutoffs, id, at)
  }

  lineage.cutoff_instants_are_exact(cutoffs, branches, chosen, id, at)
  if max_generations > 0 and branches.get(id)?.fork is some(fork) {
    none_is_missed(pasts, branches, cutoffs, fork.parent, at, max_generations - 1)
  }
}
