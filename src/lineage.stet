// Follows a branch back through earlier restores, to find how much of each ancestor it kept.
part proofs/lineage

import json
import ./instant { Time }
import ./inventory { Branch, Invalid, Position, Record }

// The time and the position after which a branch's changes were abandoned.
pub data Cutoff { at: Time, position: Position }

// The chosen branch has one, and so does each of its ancestors.
pub type Cutoffs = Map<Text, Cutoff>

// The chosen branch keeps all of its own changes, and its own records whatever their errors.
pub const no_cutoff = Cutoff { at: instant.no_time_limit, position: Int.max_value() }

// Whether none of the branch's changes before this position was abandoned.
pub spec fn keeps_position(cutoffs: Cutoffs, branch: Str, position: Int) -> Bool {
  cutoffs.get(branch) is some(cutoff) and position <= cutoff.position
}

// Whether nothing that the branch did until this instant was abandoned.
pub spec fn keeps_instant(cutoffs: Cutoffs, branch: Str, at: Time) -> Bool {
  cutoffs.get(branch) is some(cutoff) and at <= cutoff.at
}

// These four say what a branch inherited from the forks alone, and know nothing of cutoffs. Each
// looks at `max_generations` branches at most, so that it ends even in a circle of forks.

// Whether the branch and its ancestors are all listed, back to one that no restore made.
pub spec fn has_root(branches: Map<Text, Branch>, id: Str, max_generations: Int) -> Bool {
  if max_generations <= 0 { return false }
  branch = branches.get(id) else return false
  fork = branch.fork else return true
  has_root(branches, fork.parent, max_generations - 1)
}

// Whether `id` is the heir or an ancestor, and no restore in between went to before the position.
pub spec fn inherits_position(
  branches: Map<Text, Branch>,
  heir: Str,
  id: Str,
  position: Int,
  max_generations: Int,
) -> Bool {
  if max_generations <= 0 { return false }
  if id == heir { return true }
  branches.get(heir) is some(branch)
    and branch.fork is some(fork)
    and position <= fork.record.position
    and inherits_position(branches, fork.parent, id, position, max_generations - 1)
}

// Whether `id` is the heir or an ancestor, and no restore in between went to before the instant.
pub spec fn inherits_instant(
  branches: Map<Text, Branch>,
  heir: Str,
  id: Str,
  at: Time,
  max_generations: Int,
) -> Bool {
  if max_generations <= 0 { return false }
  if id == heir { return true }
  branches.get(heir) is some(branch)
    and branch.fork is some(fork)
    and at <= fork.record.at
    and inherits_instant(branches, fork.parent, id, at, max_generations - 1)
}

// Whether `id` and the chosen branch inherited all of their past until the instant from one branch.
pub spec fn shares_instant(
  branches: Map<Text, Branch>,
  chosen: Str,
  id: Str,
  at: Time,
  max_generations: Int,
) -> Bool {
  if max_generations <= 0 { return false }
  if inherits_instant(branches, chosen, id, at, branches.size) { return true }
  branches.get(id) is some(branch)
    and branch.fork is some(fork)
    and at <= fork.record.at
    and shares_instant(branches, chosen, fork.parent, at, max_generations - 1)
}

// Whether a restore went back to the record in this branch's past, from the branch itself or from a
// descendant that had inherited that instant.
pub spec fn has_descendant_fork(branches: Map<Text, Branch>, id: Str, record: Record) -> Bool {
  any _, branch in branches {
    branch.fork is some(fork)
      and fork.record == record
      and inherits_instant(branches, fork.parent, id, record.at, branches.size)
  }
}

// Whether each entry after the first is the parent of the one before, cut at the earliest fork yet.
spec fn is_ancestry(entries: [MapEntry<Text, Cutoff>], branches: Map<Text, Branch>) -> Bool {
  every i in 1..entries.size {
    is_parent(entries[i].key, entries[i].value, entries[i - 1], branches)
  }
}

spec fn is_parent(
  id: Str,
  cutoff: Cutoff,
  child: MapEntry<Text, Cutoff>,
  branches: Map<Text, Branch>,
) -> Bool {
  branches.get(child.key) is some(branch)
    and branch.fork is some(fork)
    and id == fork.parent
    and cutoff.position == min(child.value.position, fork.record.position)
    and cutoff.at == min(child.value.at, fork.record.at)
}

// Whether the cutoffs run from one branch, parent by parent, to a branch that has none.
pub spec fn is_lineage(cutoffs: Cutoffs, branches: Map<Text, Branch>) -> Bool {
  entries = cutoffs.entry_list()
  entries.size > 0
    and entries[0].value == no_cutoff
    and is_ancestry(entries, branches)
    and branches.get(entries[entries.size - 1].key) == Branch { fork: none }
}

pub spec fn is_lineage_of(cutoffs: Cutoffs, branches: Map<Text, Branch>, chosen: Str) -> Bool {
  is_lineage(cutoffs, branches) and cutoffs.entry_list()[0].key == chosen
}

pub fn find_cutoffs(branches: Map<Text, Branch>, chosen: Str) -> Cutoffs {
  claim succeeds == has_root(branches, chosen, branches.size)
  claim if succeeds { is_lineage_of(result, branches, chosen) }

  // No ancestor is kept past any restore that lies between it and the chosen branch.
  claim if succeeds {
    entries = result.entry_list()
    every older in 0..entries.size {
      every younger in 0..older {
        branches.get(entries[younger].key) is some(branch)
          and branch.fork is some(fork)
          and entries[older].value.position <= fork.record.position
      }
    }
  }

  var cutoffs = Map<Text, Cutoff>(), id = Text(chosen), cutoff = no_cutoff
  loop {
    decreases branches.size - cutoffs.size
    invariant cutoffs.size <= branches.size
    invariant is_ancestry(cutoffs.entry_list(), branches)
    invariant every listed, _ in cutoffs { branches.has(listed) }
    invariant has_root(branches, chosen, branches.size)
      == has_root(branches, id, branches.size - cutoffs.size)
    invariant if cutoffs.size == 0 {
      id == chosen and cutoff == no_cutoff
    } else {
      entries = cutoffs.entry_list()
      entries[0].key == chosen
        and entries[0].value == no_cutoff
        and is_parent(id, cutoff, entries[entries.size - 1], branches)
    }

    branch = branches.get(id) else fail Invalid { message: "there's no branch {json.quote(id)}" }
    if cutoffs.has(id) {
      proof circle_has_no_root(cutoffs, branches, id, branches.size - cutoffs.size)
      fail Invalid { message: "branch {json.quote(id)} is its own ancestor" }
    }

    cutoffs[id] = cutoff
    proof no_more_than_the_branches(cutoffs, branches)

    fork = branch.fork else return cutoffs
    id = fork.parent

    // A restore may go back past its parent's own fork, which cuts the older branches shorter too.
    cutoff = Cutoff {
      at: min(cutoff.at, fork.record.at),
      position: min(cutoff.position, fork.record.position),
    }
  }
}
