// Finds until when each branch had the same past as the chosen one. A restore to an instant in that
// past says where the chosen branch was, even if it made a child, a sibling or a distant relative.
part proofs/relatives

import ./instant { Time }
import ./inventory { Branch, Record, has_own_fork }
import ./lineage { Cutoffs, is_lineage, shares_instant }

// A relative's nearest ancestor that has a cutoff, which may be itself, and the instant until which
// the two had the same past.
pub data SharedPast { ancestor: Text, until: Time }
pub type SharedPasts = Map<Text, SharedPast>

data Child { id: Text, restored_to: Time }

// Whether the record is a fork in the past of the branch whose cutoffs these are.
pub spec fn is_shared_fork(record: Record, branches: Map<Text, Branch>, cutoffs: Cutoffs) -> Bool {
  cutoffs.size > 0 and any id: Text {
    has_own_fork(branches, id, record)
      and shares_instant(branches, cutoffs.entry_list()[0].key, id, record.at, branches.size)
  }
}

// Whether the branch had the same past as the chosen one until this instant.
pub fn is_shared(pasts: SharedPasts, cutoffs: Cutoffs, id: Str, at: Time) -> Bool {
  pasts.get(id) is some(past)
    and cutoffs.get(past.ancestor) is some(cutoff)
    and at <= min(past.until, cutoff.at)
}

// Spreads down from the chosen branch and its ancestors, so that each relative is visited once.
pub fn find_shared_pasts(branches: Map<Text, Branch>, cutoffs: Cutoffs) -> SharedPasts {
  proved require is_lineage(cutoffs, branches)
  claim are_shared_pasts(result, branches, cutoffs)

  children = children_by_parent(branches)
  var pasts = Map.of(cutoffs.entry_list(), cutoff => {
    (cutoff.key, SharedPast { ancestor: cutoff.key, until: instant.no_time_limit })
  })

  var visited = 0
  while visited < pasts.size {
    decreases branches.size - visited
    invariant grew_from(pasts, cutoffs, branches) and has_children(pasts, visited, branches)

    proof all_are_branches(pasts, branches, cutoffs)
    if children.get(pasts.key_at(visited)) is some(found) {
      add_children(edit pasts, found, pasts.value_at(visited))
    }

    visited += 1
  }

  pasts
}

fn SharedPast.cut_at(self, at: Time) -> SharedPast { SharedPast { ..self, until: min(@until, at) } }

fn add_children(edit pasts: SharedPasts, children: [Child], past: SharedPast) {
  claim pasts.size >= (old pasts).size
  claim every i in 0..(old pasts).size { pasts.entry_list()[i] == (old pasts).entry_list()[i] }
  claim every i in (old pasts).size..pasts.size {
    entry = pasts.entry_list()[i]
    any child in children {
      entry.key == child.id and entry.value == past.cut_at(child.restored_to)
    }
  }

  claim every child in children { pasts.has(child.id) }

  for child in children {
    if not pasts.has(child.id) { pasts[child.id] = past.cut_at(child.restored_to) }
  }
}

fn children_by_parent(branches: Map<Text, Branch>) -> Map<Text, List<Child>> {
  claim every parent, children in result {
    every child in children { is_child_of(parent, child, branches) }
  }

  claim every id, branch in branches {
    if branch.fork is some(fork) {
      result.get(fork.parent) is some(children) and any child in children { child.id == id }
    }
  }

  var children = Map<Text, List<Child>>()
  for id, branch in branches {
    fork = branch.fork else continue
    children.get_or_insert(fork.parent, []).push(Child { id, restored_to: fork.record.at })
  }

  children
}
